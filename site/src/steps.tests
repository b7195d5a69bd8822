// Steps that the page tests share.
import test_tabs { BrowserTab, open_tab, wait }

pub fn harvest_and_name(tab: BrowserTab, wheat: Str) {
  tab.click("Harvest the field")
  wait(2s)
  tab.click("Name {wheat}")
}

// Opens the page, and plays the first trial so that the rest of the story is there.
pub fn open_story() -> BrowserTab {
  tab = open_tab("/")
  harvest_and_name(tab, "Bluejay")
  tab
}
