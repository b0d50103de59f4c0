import test_tabs { css }
import ../page_helpers { open_with, score }

test "a posting of only duties and benefits is said to have no skills" with test_tabs {
  tab = open_with("Responsibilities\n- Build pipelines\n\nBenefits\n- Dental", "")
  tab.click("Posting")
  expect score(tab) == "0"
  expect tab.texts(css(".hint"))
    == ["No skills were found. Try listing them under a heading such as “Requirements”."]
}
