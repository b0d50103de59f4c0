import test_tabs { BrowserTab, css, open_tab }
import ../example
import ../page_helpers { open_with, score }

with test_tabs

const caution = "Read it over once it’s in"

fn quote(tab: BrowserTab) -> Text { tab.texts(css(".suggestion blockquote"))[0] }

test "the line that covers the most is offered, and delivers what it promised" {
  tab = open_tab("/")
  expect quote(tab).starts_with("Ran 45 A/B tests")
  expect tab.texts(css(".suggestion .skill")) == ["A/B tests", "communication"]

  // The 10 points of 39 become 20.
  expect tab.texts(css(".gain")) == ["Covers 2 more needs · 25 → 51"]
  own = quote(tab).replace("Ran", "I ran")
  tab.click("Insert this line")
  expect tab.value("Your letter") == example.letter.replace("quickly.", "quickly. {own}")
  expect score(tab) == "51" and tab.is_focused("Your letter")
}

test "each suggestion is from the résumé, until it has no more to give" {
  tab = open_tab("/")
  for expected in ["51", "66", "76", "84", "92"] {
    expect example.resume.contains("• {quote(tab)}\n") and not tab.is_visible(caution)
    tab.click("Insert this line")
    expect score(tab) == expected
  }

  added = [
    "I ran 45 A/B tests on checkout and presented the results to executives, lifting conversion by 11%.",
    "I built 12 Looker dashboards that 300 store managers open every morning.",
    "I coached 4 junior analysts, two of whom were promoted within a year.",
    "I rebuilt the nightly reports in dbt and Airflow, cutting their run time from 6 hours to 40 minutes.",
    "I forecasted ridership in Python to within 3%, saving $420,000 in idle bus hours.",
  ]
  before = tab.value("Your letter")
  expect before == example.letter.replace("quickly.", "quickly. {added.join(" ")}")
  expect tab.is_visible("The rest is up to you")
  tab.press("ctrl+enter")
  expect tab.value("Your letter") == before
}

test "she can page through the suggestions, and insert one by keyboard" {
  tab = open_with("- mentoring\n- dbt is a plus", "Voilà 🎉.")
  tab.click("Next suggestion")
  expect quote(tab).starts_with("Rebuilt") and tab.texts(css(".pager")) == ["2 of 2"]
  tab.click("Next suggestion")
  expect quote(tab).starts_with("Coached")
  tab.click("Next suggestion")
  tab.press("ctrl+enter")
  expect tab.value("Your letter").starts_with("Voilà 🎉. I rebuilt")
  tab.press("ctrl+enter")
  expect tab.is_visible("All covered")
}

test "the notes follow the cursor, a line goes in there, and Undo takes it out" {
  tab = open_tab("/")
  low = tab.bounding_box(css(".notes")).y
  tab.press_in("Your letter", "ctrl+home")
  tab.press("down")
  expect tab.bounding_box(css(".notes")).y < low - 100.0
  tab.press("ctrl+enter")
  expect tab.value("Your letter").starts_with("Dear Fernway team,\n\nI ran 45")
  tab.press("ctrl+z")
  expect tab.value("Your letter") == example.letter and score(tab) == "25"
}

test "with nothing to go on, the note leads to the posting and then to the résumé" {
  tab = open_with("", "")
  tab.click("Résumé")
  tab.type("Your résumé", "")
  tab.click("Add the posting")
  expect tab.is_focused("Job posting")
  tab.type("Job posting", "SQL")
  tab.click("Add your résumé")
  expect tab.is_focused("Your résumé")
}

test "a line is called hers only when it is, and half of an and isn't called covered" {
  tab = open_with("- SQL and Rust", "")
  expect tab.is_visible("From the example résumé")
  tab.click("Résumé")
  tab.type("Your résumé", "- Tuned 9 SQL jobs")
  expect tab.is_visible("From your résumé") and quote(tab) == "Tuned 9 SQL jobs"
  expect tab.texts(css(".gain")) == ["Goes part of the way"]
}

test "accents and emoji before the cursor don't move a line to an earlier sentence" {
  tab = open_with("- mentoring", "Voilà 🎉🎉🎉. Hi.")
  tab.click("Insert this line")
  expect tab.value("Your letter").starts_with("Voilà 🎉🎉🎉. Hi. I coached")
}

test "a line delivers what it promised, even at the start of a numbered item" {
  tab = open_with("- mentoring\n- Kafka", "2) Used Kafka")
  tab.press_in("Your letter", "ctrl+home")
  expect tab.texts(css(".gain")) == ["Covers 1 more need · 16 → 66"]
  tab.press("ctrl+enter")
  expect tab.value("Your letter").starts_with("2) Used Kafka\n\nI coached") and score(tab) == "66"
}

// The cursor is at the letter's end.
fn open_offering(line: Str, letter: Str = "Hello.") -> BrowserTab {
  tab = open_with("- SQL\n- Kafka", "")
  tab.click("Résumé")
  tab.type("Your résumé", "• {line}")
  tab.type("Your letter", letter)
  tab
}

// Inserts the line on offer, which has to give the score that it promised, and takes it out again.
fn expect_insertion(tab: BrowserTab, longer: Str, promised: Int, has_caution: Bool = false) {
  (letter, line) = (tab.value("Your letter"), quote(tab))
  expect tab.texts(css(".gain b")) == ["0 → {promised}"]
  expect tab.is_visible(caution) == has_caution
  tab.press("ctrl+enter")
  expect tab.value("Your letter") == longer and score(tab) == "{promised}"
  tab.press("ctrl+z")
  expect tab.value("Your letter") == letter and score(tab) == "0"
  tab.click("Insert this line")
  expect tab.value("Your letter") == longer and score(tab) == "{promised}"
  expect tab.value("Your résumé") == "• {line}"
  tab.press("ctrl+z")
  expect tab.value("Your letter") == letter and score(tab) == "0"
}

test "a deed of hers goes in as her own sentence" {
  set_time_limit(120s)
  (line, own) = each(
    ("Tuned 9 SQL jobs", "I tuned 9 SQL jobs."),
    ("Co-led 3 SQL migrations", "I co-led 3 SQL migrations."),
    ("Designed and built 9 SQL jobs", "I designed and built 9 SQL jobs."),
    ("Built Kafka pipelines for 12 teams", "I built Kafka pipelines for 12 teams."),
    ("Manage 12 SQL analysts", "I manage 12 SQL analysts."),
    ("Successfully migrated 40 services to Kafka", "I successfully migrated 40 services to Kafka."),
    ("Currently maintain 9 SQL jobs", "I currently maintain 9 SQL jobs."),
  )
  tab = open_offering(line)
  expect quote(tab) == line
  expect_insertion(tab, "Hello. {own}", 50)
}

test "each of a line's deeds goes in as her own sentence" {
  tab = open_offering("Built 3 apps in SQL. Moved 40 services to Kafka.")
  expect_insertion(tab, "Hello. I built 3 apps in SQL. I moved 40 services to Kafka.", 100)
}

test "a line that's already in the first person gains only a full stop" {
  line = each("I cut costs by 30% with SQL", "My team cut latency by 40% with Kafka")
  expect_insertion(open_offering(line), "Hello. {line}.", 50)
}

test "a line that can't be made hers goes in as it's written, and she's told to read it over" {
  set_time_limit(120s)
  line = each(
    "Awarded 3 prizes for SQL reports",
    "Certified Kafka Developer with 2 awards",
    "Promoted to team lead after cutting costs 30% with SQL",
    "Mentored by 3 SQL experts",
  )
  expect_insertion(open_offering(line), "Hello. {line}.", 50, has_caution: true)
}

test "she's told to read a line over if only some of it can be made hers" {
  tab = open_offering("Built 3 apps in SQL. The Kafka pipeline cut latency by 40%.")
  longer = "Hello. I built 3 apps in SQL. The Kafka pipeline cut latency by 40%."
  expect_insertion(tab, longer, 100, has_caution: true)
}

test "the caution belongs to the line that she has paged to" {
  tab = open_offering("Tuned 9 SQL jobs\n• Awarded 3 prizes for Kafka work")
  expect not tab.is_visible(caution)
  tab.click("Next suggestion")
  expect tab.is_visible(caution)
}

test "her own sentence goes after the one that she's in, or below one that's unfinished" {
  tab = open_offering("Tuned 9 SQL jobs", letter: "One. Two.")
  tab.press("home")
  tab.press("right")
  expect_insertion(tab, "One. I tuned 9 SQL jobs. Two.", 50)
  tab.type("Your letter", "I have never")
  expect_insertion(tab, "I have never\n\nI tuned 9 SQL jobs.", 50)
}

test "she types on after the full stop, and Undo leaves what she had just typed" {
  tab = open_offering("Tuned 9 SQL jobs", letter: "Hello")
  tab.press(".")
  expect_insertion(tab, "Hello. I tuned 9 SQL jobs.", 50)
  tab.press("ctrl+enter")
  tab.press("x")
  expect tab.value("Your letter") == "Hello. I tuned 9 SQL jobs.x"
}

test "the promised score counts what the I itself adds" {
  tab = open_offering("Built 3 apps in SQL. Implement Kafka.")
  expect_insertion(tab, "Hello. I built 3 apps in SQL. I implement Kafka.", 66)
}

test "after a reload, a line follows the whole of a sentence that has initials or a short form" {
  set_time_limit(120s)
  letter = each(
    "I used SQL at J.P. Morgan for years.",
    "I used SQL with Dr. Jane Q. Smith for years.",
    "I used SQL for 5 yrs. at Acme.",
  )
  tab = open_offering("Moved 40 services to Kafka", letter: letter)
  tab.reload()
  tab.click("Insert this line")
  expect tab.value("Your letter") == "{letter} I moved 40 services to Kafka."
  expect score(tab) == "66"
}

test "initials in a line don't gain an I after them" {
  tab = open_offering("Built 9 SQL jobs for L.A. Unified School District")
  tab.click("Insert this line")
  expect tab.value("Your letter") == "Hello. I built 9 SQL jobs for L.A. Unified School District."
  expect score(tab) == "50"
}

test "a degree that she earned is offered, and credits toward one aren't" {
  tab = open_with("- Bachelor's degree", "Hello.")
  tab.click("Résumé")
  tab.type(
    "Your résumé",
    "• Completed 60 credits toward a bachelor's degree\n• Earned a bachelor's degree in 2020",
  )
  expect quote(tab) == "Earned a bachelor's degree in 2020" and tab.count(css(".pager")) == 0
}
