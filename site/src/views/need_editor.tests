import test_tabs { css, role }
import ../page_helpers { add_need, levels, open_with, score }

with test_tabs

test "she sees how a need is read before she adds it, even with no posting" {
  set_time_limit(120s)
  tab = open_with("", "I built 3 apps in Python and Django.")
  tab.click("Add a required need")
  expect tab.is_focused("Skills")
  tab.type("Skills", "Python and Django or Ruby and Rails")
  expect tab.texts(css("dialog .wording")) == ["Python and (Django or Ruby) and Rails"]
  tab.type("Skills", `"health and safety", Go, or Python`)
  expect tab.texts(css("dialog .skill")) == ["health and safety", "Go", "Python"]
  expect score(tab) == "0"
  tab.press("enter")
  expect tab.texts(css(".required .wording")) == ["health and safety or Go or Python"]
  expect score(tab) == "100" and tab.count(css(".arc.evidenced")) == 1
  expect tab.texts(css(".need .badge")) == ["Yours"] and tab.count(role(:dialog)) == 0
}

test "a refusal gives its reason and keeps her typing, and Escape cancels" {
  set_time_limit(120s)
  tab = open_with("", "I know Python.")
  tab.click("Add a required need")
  for (typed, reason) in [
    ("", "Type at least one skill"),
    ("???", "no letter or digit"),
    ("Python and", "A skill is missing"),
    ("or Python", "A skill is missing"),
    ("Python and or Go", "A skill is missing"),
    ("Python (Django)", "An “and” or an “or” is missing"),
    ("(Python or Go", "A bracket is unmatched"),
    (`"Python`, "A double quote is unmatched"),
  ] {
    tab.type("Skills", typed)
    expect tab.count(css("dialog [role=alert]")) == 0
    tab.click("Save")
    expect tab.has_text(css("dialog [role=alert]"), reason) and tab.value("Skills") == typed
  }

  tab.type("Skills", "Python")
  tab.press("escape")
  expect tab.count(role(:dialog)) == 0 and levels(tab) == [] and score(tab) == "0"
}

test "her skill is marked, suggested and denied through its synonyms" {
  set_time_limit(120s)
  letter = "I cut costs by 30% with SQL."
  tab = open_with("- SQL", letter)
  expect score(tab) == "100"
  add_need(tab, "preferred", "Kubernetes")
  tab.click("Résumé")
  tab.type("Your résumé", "• Moved 40 services to K8s.")
  expect tab.texts(css(".source .evidenced")) == ["K8s"]
  expect tab.texts(css("blockquote")) == ["Moved 40 services to K8s."]
  expect tab.texts(css(".gain b")) == ["66 → 100"]
  tab.click("Insert this line")
  expect score(tab) == "100"
  tab.type("Your letter", "{letter} I have never used K8s.")
  expect tab.is_visible("This sentence denies a skill")
  tab.click("Coverage")
  expect tab.is_visible("Kubernetes: Denied") and score(tab) == "66"
}

test "a need of her own is never put down to the posting" {
  set_time_limit(120s)
  tab = open_with("- SQL", "")
  add_need(tab, "required", "Git")
  tab.click("Git: Left out")
  expect tab.count(css("figure")) == 0
  tab.press("escape")
  tab.click("Posting")
  expect tab.texts(css(".hint b")) == ["1 required", "0 preferred"]
}

test "a license that she adds is denied by a failed exam, until she passes it" {
  set_time_limit(120s)
  failed = "I failed the exam for my CPA license."
  tab = open_with("", failed)
  add_need(tab, "required", "CPA license")
  expect tab.is_visible("CPA license: Denied") and score(tab) == "0"
  tab.type("Your letter", "{failed} I passed the exam for my CPA license in 2021.")
  expect tab.is_visible("CPA license: Evidenced") and score(tab) == "100"
}
