import test_tabs { BrowserTab, css, open_tab, role }
import ./example
import ./page_helpers { add_need, open_with, pick_for, score }

with test_tabs

fn start_own(tab: BrowserTab) {
  tab.click("Start your own")
  tab.type("Job posting", "Baker\n- Baking")
  tab.type("Your letter", "I love baking.")
}

fn titles(tab: BrowserTab) -> List<Text> {
  tab.click("Your letters")
  listed = tab.texts(role(:menuitemradio))
  tab.press("escape")
  listed
}

test "her work outlasts a reload, and each letter keeps its own score" {
  tab = open_tab("/")
  start_own(tab)
  tab.reload()
  expect tab.value("Your letter") == "I love baking." and score(tab) == "33"
  tab.click("Your letters")
  tab.click("Senior Product Analyst, Fernway")
  tab.reload()
  expect tab.value("Your letter") == example.letter and score(tab) == "25"
}

test "a new letter starts with her résumé, and never with the example's" {
  tab = open_tab("/")
  start_own(tab)
  tab.click("Résumé")
  expect tab.value("Your résumé") == ""
  tab.type("Your résumé", "Baked 200 loaves")
  tab.click("New letter")
  tab.click("New letter")
  expect titles(tab) == ["Senior Product Analyst, Fernway", "Baker", "Untitled letter"]
  tab.click("Résumé")
  expect tab.value("Your résumé") == "Baked 200 loaves" and tab.value("Your letter") == ""
}

test "a blank letter that was started earlier gets her résumé too" {
  tab = open_tab("/")
  start_own(tab)
  tab.click("New letter")
  tab.click("Your letters")
  tab.click("Baker")
  tab.click("Résumé")
  tab.type("Your résumé", "Baked 200 loaves")
  tab.click("New letter")
  tab.click("Résumé")
  expect tab.value("Your résumé") == "Baked 200 loaves"
}

test "even the only letter can be deleted, and brought back" {
  tab = open_tab("/")
  tab.click("Your letters")
  tab.click("Delete this letter")
  expect tab.value("Your letter") == "" and titles(tab) == ["Untitled letter"]
  tab.click("Undo")
  expect tab.value("Your letter") == example.letter
}

test "two tabs can work on different letters at once" {
  first = open_tab("/")
  second = open_tab("/")
  first.type("Your letter", "I know SQL.")
  start_own(second)
  first.type("Your letter", "I know R.")
  second.type("Your letter", "I bake.")
  first.reload()
  second.reload()
  expect first.value("Your letter") == "I know R." and second.value("Your letter") == "I bake."
}

test "a letter that another tab shortens can still take a suggestion" {
  first = open_tab("/")
  second = open_tab("/")
  first.type("Your letter", "A rather long opening.")
  second.type("Your letter", "Olé.")
  first.click("Insert this line")
  expect second.value("Your letter").starts_with("Olé. I ran 45")
}

test "she can go on writing when nothing can be saved, and is told" {
  tab = open_tab("/")
  tab.set_storage_full(true)
  tab.type("Your letter", "I love mentoring.")
  expect tab.value("Your letter") == "I love mentoring." and score(tab) == "5"
  expect tab.has_text(role(:alert), "save")
}

test "a letter that was saved before there were corrections opens with everything in it" {
  set_time_limit(120s)
  tab = open_tab("/")
  tab.store(
    :unsent,
    "applications",
    `{"applications":[{"id":4,"posting":"- SQL and Grit\n- Git","resume":"Tuned 9 jobs",`
      + `"letter":"I know SQL.","skills_set_aside":["Grit"]}],"next_id":5}`,
  )
  tab.reload()
  expect tab.value("Your letter") == "I know SQL." and score(tab) == "16"
  expect tab.texts(css(".wording")) == ["SQL", "Git"] and tab.is_visible("Bring back Grit")
  expect tab.count(css(".need .badge")) == 0
  tab.click("Posting")
  expect tab.value("Job posting") == "- SQL and Grit\n- Git"
  tab.click("Résumé")
  expect tab.value("Your résumé") == "Tuned 9 jobs"
}

test "two tabs can correct one letter at once, and a rewording stays with its own need" {
  set_time_limit(120s)
  first = open_tab("/")
  second = open_tab("/")
  pick_for(first, "Spark", "Reword")
  first.type("Skills", "Flink")
  pick_for(second, "dbt and Airflow", "Drop")
  add_need(second, "preferred", "Git")
  first.click("Save")
  for tab in [first, second] {
    expect tab.texts(css(".preferred .wording"))
      == ["Flink", "Forecasting or machine learning", "Git"]
  }
}

fn open_letter(tab: BrowserTab, title: Str) {
  tab.click("Your letters")
  tab.click(title)
}

fn shown_resume(tab: BrowserTab) -> Text {
  tab.click("Résumé")
  tab.value("Your résumé")
}

// Letter A is left open. Its résumé was corrected after letter B had copied it.
fn with_corrected_resume() -> BrowserTab {
  tab = open_tab("/")
  tab.click("Start your own")
  tab.type("Job posting", "Job A\n- SQL")
  tab.click("Résumé")
  tab.type("Your résumé", "• Built 90 SQL jobs")
  tab.click("New letter")
  tab.type("Job posting", "Job B\n- SQL")
  open_letter(tab, "Job A")
  tab.click("Résumé")
  tab.type("Your résumé", "• Built 9 SQL jobs")
  tab
}

test "a new letter starts with the résumé that she edited last, even after a reload" {
  set_time_limit(120s)
  tab = with_corrected_resume()
  open_letter(tab, "Job B")
  tab.reload()
  tab.click("New letter")
  expect shown_resume(tab) == "• Built 9 SQL jobs"
  open_letter(tab, "Job B")
  expect shown_resume(tab) == "• Built 90 SQL jobs"
}

test "the latest résumé goes when its letter is deleted, and comes back with it" {
  set_time_limit(120s)
  (tab, undoes) = (with_corrected_resume(), each(false, true))
  tab.click("Your letters")
  tab.click("Delete this letter")
  if undoes { tab.click("Undo") }
  tab.click("New letter")
  expect shown_resume(tab) == if undoes { "• Built 9 SQL jobs" } else { "• Built 90 SQL jobs" }
}

test "of two tabs' edits to their résumés, a new letter gets the later" {
  set_time_limit(120s)
  (first, second) = (with_corrected_resume(), open_tab("/"))
  expect shown_resume(second) == "• Built 90 SQL jobs"
  second.type("Your résumé", "• Built 19 SQL jobs")
  first.type("Your résumé", "• Built 10 SQL jobs")
  second.type("Your letter", "Hello.")
  second.click("New letter")
  expect shown_resume(second) == "• Built 10 SQL jobs"
}

test "a synonym serves all of her letters, and outlasts the one that it was added in" {
  set_time_limit(120s)
  tab = open_with("Clinic\n- Phlebotomy", "I do blood draws.")
  expect score(tab) == "0"
  tab.click("New letter")
  tab.type("Job posting", "Hospital\n- Phlebotomy")
  tab.click("Coverage")
  tab.click("Phlebotomy: Left out")
  tab.type("Also counts", "blood draw")
  tab.press("enter")
  tab.press("escape")
  tab.click("Your letters")
  tab.click("Delete this letter")
  tab.reload()
  expect titles(tab) == ["Clinic"] and tab.value("Your letter") == "I do blood draws."
  expect score(tab) == "33"
}
