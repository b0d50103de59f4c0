import test_tabs { css }
import ../page_helpers { levels, open_with, score }

with test_tabs

test "a skill shows the sentence that decided it, and leads there" {
  tab = open_with("- Strong SQL", "I like SQL. I tuned 9 SQL jobs. Bye.")
  tab.click("SQL: Evidenced")
  expect tab.texts(css("q")) == ["Strong SQL", "I tuned 9 SQL jobs."]
  tab.click("Go there")
  tab.press("x")
  expect tab.value("Your letter") == "I like SQL. I tuned 9 SQL jobs.x Bye."
}

test "a synonym can be added from the skill itself" {
  tab = open_with("- Phlebotomy", "I do blood draws.")
  tab.click("Phlebotomy: Left out")
  tab.type("Also counts", "blood draw")
  tab.press("enter")
  expect score(tab) == "33"
}

test "a misread skill can be set aside, and brought back" {
  tab = open_with("- Hustle and SQL\n- Grit", "I know SQL.")
  for label in ["Hustle", "Grit"] {
    tab.click("{label}: Left out")
    tab.click("Not a real requirement")
  }

  tab.reload()
  expect tab.texts(css(".wording")) == ["SQL"] and score(tab) == "33"
  tab.click("Bring back Grit")
  expect tab.texts(css(".wording")) == ["SQL", "Grit"] and score(tab) == "16"
}

test "setting a skill aside doesn't change what the letter says of another" {
  (label, letter, level) = each(
    ("Kafka", "I know SQL, but Kafka I have never used.", "Claimed"),
    ("3D modeling", "I studied 3D modeling and SQL.", "Claimed"),
    ("Hustle", "SQL and hustle.", "Left out"),
  )
  tab = open_with("- SQL\n- {label}", letter)
  expect levels(tab)[0] == level
  tab.click(css(".need .skill", text: label))
  tab.click("Not a real requirement")
  expect levels(tab) == [level]
}

test "a sentence about a skill that's set aside gets no note" {
  tab = open_with("- SQL\n- Grit", "I lack grit.")
  expect tab.count(css(".verdict")) == 1
  tab.click("Grit: Denied")
  tab.click("Not a real requirement")
  expect tab.count(css(".verdict")) == 0
}

test "what's left of a need isn't counted again if it's already listed" {
  tab = open_with("- Hustle and SQL\n- SQL\n- Git", "I tuned 9 SQL jobs.")
  tab.click("Hustle: Left out")
  tab.click("Not a real requirement")
  expect tab.texts(css(".wording")) == ["SQL", "Git"] and score(tab) == "50"
}

test "a synonym that's added to a skill's group keeps the others" {
  tab = open_with("- Mentoring", "I enjoy tutoring.")
  tab.click("Mentoring: Left out")
  tab.type("Also counts", "tutoring")
  tab.press("enter")
  expect score(tab) == "33"
  tab.reload()
  tab.type("Your letter", "I enjoy coaching.")
  expect score(tab) == "33"
}

test "a skill is set aside in any capitals" {
  tab = open_with("- Grit and SQL\n- Git or grit", "")
  tab.click("grit: Left out")
  tab.click("Not a real requirement")
  expect tab.texts(css(".wording")) == ["SQL", "Git"]
  tab.click("Bring back grit")
  expect tab.texts(css(".wording")) == ["Grit and SQL", "Git or grit"]
}
