// Working the "Species found" field of the forms that send and correct a list. It measures itself,
// so a test that uses it may run in Chromium, and is given longer.
import test_tabs { BrowserTab, css }

pub fn add_name(tab: BrowserTab, name: Str) {
  tab.type("Species found", name)
  tab.press("enter")
}

// The names that the field shows, with any remark such as "(new name)".
pub fn chips(tab: BrowserTab) -> List<Text> {
  tab.texts(css(".multi-select [role=button]:not(.chip-remove)"))
}
