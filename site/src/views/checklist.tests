import test_tabs { css }
import ../page_helpers { open_with, pick_for, score }

test "the checklist says when she has emptied it, and each need can come back" with test_tabs {
  set_time_limit(120s)
  tab = open_with("- SQL\n- Kafka", "I cut costs by 30% with SQL.")
  pick_for(tab, "Kafka", "Drop")
  expect score(tab) == "100"
  tab.click("SQL: Evidenced")
  tab.click("Not a real requirement")
  expect score(tab) == "0"
  expect tab.texts(css(".empty")) == ["You’ve dropped or set aside all that the posting asks for."]
  tab.click("Bring back SQL")
  expect score(tab) == "100"
  tab.click("Undo Dropped: Kafka")
  expect score(tab) == "50"
}
