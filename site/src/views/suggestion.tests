import test_tabs { BrowserTab, css, open_tab }
import ../example
import ../page_helpers { open_with, score }

with test_tabs

fn quote(tab: BrowserTab) -> Text { tab.texts(css(".suggestion blockquote"))[0] }

test "the line that covers the most is offered, and delivers what it promised" {
  tab = open_tab("/")
  expect quote(tab).starts_with("Ran 45 A/B tests")
  expect tab.texts(css(".suggestion .skill")) == ["A/B tests", "communication"]

  // The 10 points of 39 become 20.
  expect tab.texts(css(".gain")) == ["Covers 2 more needs · 25 → 51"]
  offered = quote(tab)
  tab.click("Insert this line")
  expect tab.value("Your letter") == example.letter.replace("quickly.", "quickly. {offered}")
  expect score(tab) == "51" and tab.is_focused("Your letter")
}

test "each suggestion is from the résumé, until it has no more to give" {
  tab = open_tab("/")
  for expected in ["51", "66", "76", "84", "92"] {
    expect example.resume.contains("• {quote(tab)}\n")
    tab.click("Insert this line")
    expect score(tab) == expected
  }

  expect tab.is_visible("The rest is up to you")
  before = tab.value("Your letter")
  tab.press("ctrl+enter")
  expect tab.value("Your letter") == before
}

test "she can page through the suggestions, and insert one by keyboard" {
  tab = open_with("- mentoring\n- dbt is a plus", "Voilà 🎉.")
  tab.click("Next suggestion")
  expect quote(tab).starts_with("Rebuilt") and tab.texts(css(".pager")) == ["2 of 2"]
  tab.click("Next suggestion")
  expect quote(tab).starts_with("Coached")
  tab.click("Next suggestion")
  tab.press("ctrl+enter")
  expect tab.value("Your letter").starts_with("Voilà 🎉. Rebuilt")
  tab.press("ctrl+enter")
  expect tab.is_visible("All covered")
}

test "the notes follow the cursor, a line goes in there, and Undo takes it out" {
  tab = open_tab("/")
  low = tab.bounding_box(css(".notes")).y
  tab.press_in("Your letter", "ctrl+home")
  tab.press("down")
  expect tab.bounding_box(css(".notes")).y < low - 100.0
  tab.press("ctrl+enter")
  expect tab.value("Your letter").starts_with("Dear Fernway team,\n\nRan 45")
  tab.press("ctrl+z")
  expect tab.value("Your letter") == example.letter and score(tab) == "25"
}

test "with nothing to go on, the note leads to the posting and then to the résumé" {
  tab = open_with("", "")
  tab.click("Résumé")
  tab.type("Your résumé", "")
  tab.click("Add the posting")
  expect tab.is_focused("Job posting")
  tab.type("Job posting", "SQL")
  tab.click("Add your résumé")
  expect tab.is_focused("Your résumé")
}

test "a line is called hers only when it is, and half of an and isn't called covered" {
  tab = open_with("- SQL and Rust", "")
  expect tab.is_visible("From the example résumé")
  tab.click("Résumé")
  tab.type("Your résumé", "- Tuned 9 SQL jobs")
  expect tab.is_visible("From your résumé") and quote(tab) == "Tuned 9 SQL jobs"
  expect tab.texts(css(".gain")) == ["Goes part of the way"]
}

test "accents and emoji before the cursor don't move a line to an earlier sentence" {
  tab = open_with("- mentoring", "Voilà 🎉🎉🎉. Hi.")
  tab.click("Insert this line")
  expect tab.value("Your letter").starts_with("Voilà 🎉🎉🎉. Hi. Coached")
}

test "a line delivers what it promised, even at the start of a numbered item" {
  tab = open_with("- mentoring\n- Kafka", "2) Used Kafka")
  tab.press_in("Your letter", "ctrl+home")
  expect tab.texts(css(".gain")) == ["Covers 1 more need · 16 → 66"]
  tab.press("ctrl+enter")
  expect tab.value("Your letter").starts_with("2) Used Kafka\n\nCoached") and score(tab) == "66"
}
