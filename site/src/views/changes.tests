import test_tabs { css, open_tab }
import ../page_helpers { add_need, open_with, pick_for, reword, score }

with test_tabs

test "four corrections outlast a reload, and undoing them brings the example back" {
  set_time_limit(120s)
  tab = open_tab("/")
  first_rows = tab.texts(css(".need"))
  pick_for(tab, "A/B tests", "Move to Preferred")
  expect score(tab) == "27"
  pick_for(tab, "Spark", "Drop")
  expect score(tab) == "30" and tab.count(css(".paper .denied")) == 0
  add_need(tab, "preferred", "bus routes")
  expect score(tab) == "36" and tab.is_visible("bus routes: Evidenced")
  expect tab.texts(css(".paper .evidenced")).has("bus routes")
  reword(tab, "SQL and (Python or R)", "SQL and Python and R")
  expect score(tab) == "19"
  tab.reload()
  expect score(tab) == "19" and tab.count(css(".need .badge")) == 3
  changes = tab.texts(css(".change p"))
  expect tab.is_visible("Your changes")
    and changes == [
      "Moved to Preferred: A/B tests",
      "Dropped: Spark",
      "Reworded: SQL and Python and R",
      "Added to Preferred: bus routes",
    ]
  expect tab.texts(css(".change small")) == [
    "The posting asked for: A/B tests (required)",
    "The posting asked for: Spark (preferred)",
    "The posting asked for: SQL and (Python or R) (required)",
  ]
  for at in [2, 0] { tab.click("Undo {changes[at]}") }
  for _ in 0..2 { tab.press("enter") }
  expect score(tab) == "25" and tab.texts(css(".need")) == first_rows
  expect tab.texts(css(".paper .denied:not(.note)")) == ["Spark"]
  expect not tab.is_visible("Your changes") and tab.is_focused("Add a required need")
}

test "an entry says when its need is no longer in the posting" {
  set_time_limit(120s)
  tab = open_with("- SQL and Kafka\n- Excel", "I cut costs by 30% with SQL.")
  reword(tab, "SQL and Kafka", "SQL or Kafka")
  for (skill, expected) in [("Kafka", "33"), ("Flink", "0"), ("Kafka", "33")] {
    tab.click("Posting")
    tab.type("Job posting", "- Tableau\n- Excel\n- Strong knowledge of SQL and {skill}")
    tab.click("Coverage")
    expect score(tab) == expected and tab.has_text(css(".change"), "asked for: SQL and Kafka")
    expect tab.has_text(css(".change"), "no longer in the posting") == (skill == "Flink")
  }
}

test "correcting fits a phone" {
  set_time_limit(120s)
  tab = open_tab("/")
  tab.resize(320, 640)
  pick_for(tab, "Spark", "Move to Required")
  pick_for(tab, "Spark", "Reword")
  tab.type("Skills", "Spark or {"long".repeat(20)}")
  expect not tab.overflows_horizontally(css("dialog"))
  tab.click("Save")
  expect tab.has_text(css(".change"), "Reworded and moved to Required")
  expect not tab.overflows_horizontally(css("html"))
  expect not tab.overflows_horizontally(css("[role=tabpanel]"))
}
