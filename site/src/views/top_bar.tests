import test_tabs { css }
import ../page_helpers { open_with }

test "a letter can be counted, copied and downloaded, unless it's blank" with test_tabs {
  tab = open_with("SQL", "Dear Al,  I know SQL.")
  expect tab.texts(css(".count")) == ["5 words"]
  tab.click("Copy the letter")
  expect tab.copied() == "Dear Al,  I know SQL."
  tab.click("Download the letter")
  expect tab.downloads().map(file => file.text()) == ["Dear Al,  I know SQL."]
  expect tab.downloads().map(file => file.name) == ["cover-letter.txt"]
  tab.type("Your letter", " ")
  expect tab.is_disabled("Copy the letter") and tab.is_disabled("Download the letter")
}

test "a letter is named by its posting's first line, cut short if that's long" with test_tabs {
  tab = open_with("\n  Senior Analytics Engineer, Customer Data Platform, Northwind Health", "")
  expect tab.texts(css(".letters .title")) == ["Senior Analytics Engineer, Customer Data Platfor…"]
}
