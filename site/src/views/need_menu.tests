import test_tabs { css, role }
import ../page_helpers { add_need, levels, open_with, pick_for, reword, score }

with test_tabs

const nursing = """
  - Current RN license in the state of Ohio
  - Ability to lift 50 pounds and stand for long periods
  - Experience with an EHR (Epic or Cerner)
  """

const nurse = "I earned my RN license. I charted 6 patients a shift in Epic."

test "she corrects a misread posting, for that letter alone" {
  set_time_limit(120s)
  tab = open_with(nursing, nurse)
  misread = tab.texts(css(".wording"))
  expect score(tab) == "0"
  reword(tab, misread[0], "RN license")
  expect score(tab) == "33"
  pick_for(tab, "lift and pounds and stand and long periods", "Drop")
  expect score(tab) == "50"
  reword(tab, misread[2], "Epic or Cerner")
  expect score(tab) == "100" and tab.texts(css(".wording")) == ["RN license", "Epic or Cerner"]
  tab.click("Posting")
  expect tab.value("Job posting") == nursing and tab.value("Your letter") == nurse

  tab.click("New letter")
  tab.type("Job posting", nursing)
  tab.type("Your letter", nurse)
  tab.click("Coverage")
  expect score(tab) == "0" and tab.texts(css(".wording")) == misread
  tab.click("Your letters")
  tab.click(css("[role=menuitemradio][aria-checked=false]"))
  expect score(tab) == "100"
  tab.click("Your letters")
  tab.click("Delete this letter")
  expect score(tab) == "0"
  tab.click("Undo")
  expect score(tab) == "100"
}

test "a name with an and in it is still one skill once it's saved unchanged" {
  set_time_limit(120s)
  is_added = each(false, true)
  tab = open_with(
    if is_added { "" } else { "- health and safety" },
    "I built 3 health apps. I ran 40 safety audits.",
  )
  if is_added { add_need(tab, "required", "“health and safety”") }
  pick_for(tab, "health and safety", "Reword")
  expect tab.value("Skills") == `"health and safety"`
  tab.click("Save")
  expect tab.count(role(:dialog)) == 0
  expect tab.texts(css(".need .skill")) == ["health and safety"] and score(tab) == "0"
  expect tab.is_visible("Yours") == is_added
}

test "a skill can be set aside from a corrected row, and then can't be added" {
  set_time_limit(120s)
  tab = open_with(
    "- Python or SQL\n- Excel\nNice to have\n- SQL or Python",
    "I cut costs by 30% with SQL.",
  )
  add_need(tab, "preferred", "sql or python")
  expect tab.texts(css(".required .wording")) == ["Python or SQL", "Excel"]
  expect levels(tab).size == 2 and score(tab) == "50"
  pick_for(tab, "Python or SQL", "Move to Preferred")
  expect score(tab) == "33"
  tab.click("SQL: Evidenced")
  tab.click("Not a real requirement")
  expect tab.texts(css(".preferred .wording")) == ["Python"] and score(tab) == "0"
  add_need(tab, "required", "SQL")
  expect tab.has_text(css("dialog [role=alert]"), "“SQL” is set aside")
  tab.click("Cancel")
  tab.click("Bring back SQL")
  expect score(tab) == "33"
}

test "by keyboard alone, the focus follows a need as it's moved, reworded and dropped" {
  set_time_limit(120s)
  tab = open_with("- SQL\n- Git", "")
  tab.focus("SQL: Left out")
  for key in ["tab", "enter", "down", "enter"] { tab.press(key) }
  expect tab.texts(css(".preferred .wording")) == ["SQL"] and tab.is_focused("Correct SQL")
  for key in ["enter", "enter", "end", "x", "escape"] { tab.press(key) }
  expect tab.is_focused("Correct SQL")
  for key in ["enter", "enter", "end", "2", "enter"] { tab.press(key) }
  expect tab.is_focused("Correct SQL2")
  for key in ["enter", "end", "enter"] { tab.press(key) }
  expect tab.is_focused("Correct Git")
  for key in ["enter", "end", "enter"] { tab.press(key) }
  expect tab.is_focused("Add a required need")
  for key in ["enter", "r", "enter"] { tab.press(key) }
  expect tab.texts(css(".wording")) == ["r"] and tab.is_focused("Add a required need")
}
