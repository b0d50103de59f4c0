import test_tabs { BrowserTab, css, open_tab }

pub fn open_with(posting: Str, letter: Str) -> BrowserTab {
  tab = open_tab("/")
  tab.type("Your letter", letter)
  tab.click("Posting")
  tab.type("Job posting", posting)
  tab.click("Coverage")
  tab
}

pub fn score(tab: BrowserTab) -> Text { tab.texts(css("#score"))[0] }

pub fn levels(tab: BrowserTab) -> List<Text> { tab.texts(css(".need .level")) }

pub fn add_need(tab: BrowserTab, group: Str, typed: Str) {
  tab.click("Add a {group} need")
  tab.type("Skills", typed)
  tab.click("Save")
}

// Picks an item from a row's menu.
pub fn pick_for(tab: BrowserTab, need: Str, item: Str) {
  tab.click("Correct {need}")
  tab.click(item)
}

pub fn reword(tab: BrowserTab, need: Str, typed: Str) {
  pick_for(tab, need, "Reword")
  tab.type("Skills", typed)
  tab.click("Save")
}
