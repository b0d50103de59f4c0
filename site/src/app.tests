import test_tabs { css, open_tab }
import ./example
import ./page_helpers { levels, open_with, score }

with test_tabs

test "the example is read as a person would read it" {
  tab = open_tab("/")
  expect tab.texts(css(".required .wording")) == [
    "SQL and (Python or R)",
    "A/B tests",
    "dashboards and (Tableau or Looker or Power BI)",
    "communication",
    "mentoring",
  ]
  expect tab.texts(css(".preferred .wording"))
    == ["dbt and Airflow", "Spark", "Forecasting or machine learning"]
  expect levels(tab).join(", ")
    == "Evidenced, Left out, Left out, Claimed, Claimed, Left out, Left out, Left out"
  expect tab.texts(css(".need .denied")) == ["Spark"]
  expect tab.texts(css(".group h2")) == ["Required 1 of 5 evidenced", "Preferred 0 of 3 evidenced"]
  expect tab.texts(css(".tally li")) == ["1 evidenced", "2 claimed", "5 left out"]

  // That's 6 + 2 + 2 points, out of 5 × 6 + 3 × 3.
  expect score(tab) == "25"
}

test "the README's example scores as it says" {
  set_time_limit(120s)
  letter = "I cut costs by 30% with SQL. I am good at Python. I have never used Kafka."
  tab = open_tab("/")
  tab.click("Start your own")
  tab.type(
    "Job posting",
    "Data Analyst, Acme\n\nRequirements\n- SQL\n- Python or R\n- Tableau\n\nNice to have\n- Kafka",
  )
  tab.click("Résumé")
  tab.type("Your résumé", "• Mentored 3 interns\n• Built 12 Tableau dashboards in Python")
  tab.type("Your letter", letter)
  tab.click("Coverage")
  expect tab.texts(css(".required .wording")) == ["SQL", "Python or R", "Tableau"]
  expect tab.texts(css(".preferred .wording")) == ["Kafka"] and tab.is_visible("Kafka: Denied")
  expect levels(tab) == ["Evidenced", "Claimed", "Left out", "Left out"] and score(tab) == "38"
  expect tab.texts(css(".gain")) == ["Covers 2 more needs · 38 → 85"]
  tab.click("Insert this line")
  expect tab.value("Your letter") == "{letter} I built 12 Tableau dashboards in Python."
  expect score(tab) == "85"
}

test "either skill satisfies an or, and an and needs both" {
  tab = open_with("- SQL and Git\n- R or Go", "I know SQL and Go.")
  expect levels(tab) == ["Left out", "Claimed"] and score(tab) == "16"
  tab.type("Your letter", "I saved $9k with SQL, Git and R.")
  expect levels(tab) == ["Evidenced", "Evidenced"] and score(tab) == "100"
}

test "denying a skill earns nothing, and nor does repeating one" {
  tab = open_with("- SQL\n- Go", "I know SQL. I don't know Go.")
  expect score(tab) == "16"
  tab.type("Your letter", "I know SQL SQL. I don't know Go. I love SQL. Go Go.")
  expect score(tab) == "16"
}

test "the checklist has just the posting's needs, and shows an admission as denied" {
  set_time_limit(120s)
  posting = """
    The ideal candidate will have a teaching license and two years of classroom experience.

    Requirements
    SQL

    What will set you apart
    Kafka

    What You'll Get
    Paid parental leave
    """
  tab = open_with(posting, "I cut costs by 30% with SQL, but I am a complete beginner at Kafka.")
  expect tab.texts(css(".required .wording")) == ["teaching license and classroom", "SQL"]
  expect tab.texts(css(".preferred .wording")) == ["Kafka"]
  expect tab.texts(css(".need .denied")) == ["Kafka"]

  // That's 6 points, out of 6 + 6 + 3.
  expect score(tab) == "40"
}

test "the checklist shows the skill before a bracket, which she can set aside" {
  tab = open_with("- Python (Django or Flask)", "I built 3 apps with Flask.")
  expect tab.texts(css(".required .wording")) == ["Python and (Django or Flask)"]
    and score(tab) == "0"
  tab.click("Python: Left out")
  tab.click("Not a real requirement")
  expect tab.texts(css(".required .wording")) == ["Django or Flask"] and score(tab) == "100"
}

test "the ring has an arc for each need, by its weight" {
  tab = open_with("- SQL\n- Go\n- R is a plus", "I wrote 9 R packages.")
  expect tab.count(css(".arc.left_out")) == 2
  expect tab.attribute(css(".arc.evidenced"), "stroke-dasharray") == "18.0 100"
  expect tab.attribute(css(".arc:last-child"), "stroke-dasharray") == "36.0 100"
  expect tab.attribute(css(".arc:last-child"), "stroke-dashoffset") == "-60.0"
}

test "with no posting, the page says what to do" {
  tab = open_with("", "I know SQL.")
  expect score(tab) == "0" and tab.has_text(css(".empty"), "Paste a job posting")
}

test "the page fits a phone, where the notes can be folded away" {
  tab = open_tab("/")
  tab.resize(360, 740)
  for name in ["Posting", "Résumé", "Synonyms", "Coverage"] {
    tab.click(name)
    expect not tab.overflows_horizontally(css("html"))
  }

  tab.click("Hide notes")
  expect not tab.is_visible("Insert this line")
  tab.click("Show notes")
  expect tab.is_visible("Insert this line")
}

test "a letter that's pasted in fifty times scores as it did once" {
  set_time_limit(120s)
  tab = open_tab("/")
  tab.paste("Your letter", "\n\n{example.letter}\n\n".repeat(50))
  expect tab.texts(css(".count")) == ["3,570 words"] and score(tab) == "25"
}

test "no clicking and typing at random breaks the page" {
  set_time_limit(120s)
  open_tab("/").run_random_steps(120)
}
