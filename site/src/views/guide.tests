import test_tabs { css, role }
import ../page_helpers { open_with }
import ../rules/first_person { needs_reading_over, reworded }
import ../rules/helpers { lexicon_of }
import ../rules/typing { read_need }

test "the guide's examples earn what it says that they do" with test_tabs {
  tab = open_with("SQL", "")
  tab.click("How it’s scored")
  (labels, samples) = (tab.texts(css("dialog .skill")), tab.texts(css("dialog q")))
  expect tab.texts(css("dialog b")) == ["3 points", "1 point", "0 points", "0 points"]
  tab.click("Got it")
  expect tab.count(role(:dialog)) == 0
  for i, written in samples {
    tab.type("Your letter", written)
    expect tab.is_visible("SQL: {labels[i]}")
  }
}

test "the guide's needs are read as it says that they are" with test_tabs {
  tab = open_with("SQL", "")
  tab.click("How it’s scored")
  (typed, meant) = (tab.texts(css("dialog dt")), tab.texts(css("dialog dd")))
  expect typed.size == 3 and typed.map(text => read_need(text).wording()) == meant
}

test "the guide's lines are inserted as it says that they are" with test_tabs {
  tab = open_with("SQL", "")
  tab.click("How it’s scored")
  (deed, other) = ("Tuned 9 SQL jobs", "Awarded 3 prizes")
  skills = lexicon_of(["SQL"])
  expect tab.has_text(role(:dialog), "“{deed}” becomes “{reworded(deed, skills)}.”")
  expect tab.has_text(role(:dialog), "“{reworded(other, skills)}”, goes in as it’s written")
  expect needs_reading_over(other)
}
