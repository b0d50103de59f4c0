import test_tabs { css }
import ../page_helpers { open_with, score }

test "the note coaches a claim into evidence" with test_tabs {
  tab = open_with("SQL and Go", "I know SQL.")
  expect tab.is_visible("This sentence is only a claim")
  expect tab.texts(css(".verdict li")) == ["Action: say what you did", "Result: give a number"]
  tab.type("Your letter", "Olé. I tuned SQL.")
  expect tab.texts(css(".verdict li")) == ["Action: “tuned”", "Result: give a number"]
  tab.type("Your letter", "I tuned 4 SQL jobs by 30%, without Go.")
  expect tab.is_visible("This sentence is evidence")
  expect tab.texts(css(".verdict li")) == ["Action: “tuned”", "Result: “30%”"]
  tab.type("Your letter", "I lack SQL.")
  expect tab.is_visible("This sentence denies a skill")
  tab.type("Your letter", "SQL SQL")
  expect tab.is_visible("This sentence only names a skill")
  tab.type("Your letter", "I know SQL. Goodbye.")
  expect tab.count(css(".verdict")) == 0
}

test "a sentence that's stuffed with keywords is told so" with test_tabs {
  tab = open_with("SQL or Git", "I know{" SQL, Git,".repeat(9)} and more.")
  expect tab.is_visible("This sentence repeats too many keywords") and score(tab) == "0"
  tab.click("SQL: Overused")
  expect tab.has_text(css(".details"), "name each skill once")
}

test "a remark is told that it doesn't yet say anything of her" with test_tabs {
  tab = open_with("- SQL\n- Kafka", "Kafka is a popular tool.")
  expect tab.is_visible("This sentence only names a skill") and score(tab) == "0"
  expect tab.has_text(css(".verdict"), "It doesn’t yet say anything of you")
  tab.type("Your letter", "I admire how Acme cut latency by 40% with Kafka.")
  expect tab.has_text(css(".verdict"), "It doesn’t say that the skill is yours")
    and score(tab) == "0"
  tab.type("Your letter", "No experience with Kafka.")
  expect tab.is_visible("This sentence denies a skill")
  tab.type("Your letter", "Kafka is my favorite tool.")
  expect tab.is_visible("This sentence is only a claim") and score(tab) == "16"
}
