import test_tabs { css }
import ../page_helpers { open_with, score }

with test_tabs

test "a new group of synonyms counts at once, and is kept" {
  tab = open_with("- Phlebotomy", "I am trained in venipuncture.")
  expect score(tab) == "0"
  tab.click("Synonyms")
  tab.click("New group")
  tab.click("New group")
  expect tab.is_focused("Synonyms of a new skill")
  tab.type("Synonyms of a new skill", "phlebotomy,venipuncture,")
  expect score(tab) == "33"
  tab.reload()
  expect score(tab) == "33"
}

test "a synonym that's removed stops counting" {
  tab = open_with("- Mentoring", "I enjoy coaching.")
  expect score(tab) == "33"
  tab.click("Synonyms")
  tab.click(css("li:nth-child(2) .chip ~ .chip .chip-remove"))
  expect score(tab) == "0"
}

test "to deny a synonym is to deny the skill" {
  tab = open_with("- Kubernetes", "I like Kubernetes. I have never run K8s.")
  expect score(tab) == "0" and tab.texts(css(".need .denied")) == ["Kubernetes"]
}
