// Steps that several of the page's tests take.
import test_tabs { BrowserTab, css, open_tab }

with test_tabs

pub fn add_part(tab: BrowserTab, typed: Str) {
  tab.type("Add a part", typed)
  tab.press("enter")
}

pub fn move_box(tab: BrowserTab, box: Str, to: Str) {
  tab.click("Move {box}")
  tab.type("Move it to", to)
  tab.click("Record the move")
}

// Opens the page with just these parts on the repair's list.
pub fn open_with(parts: [Str]) -> BrowserTab {
  tab = open_tab("/")
  tab.click("Clear list")
  for part in parts { add_part(tab, part) }
  tab
}

// An open card covers the page in every tab. So a change that's to reach it is made in another
// browser, and `to` then hears of it as if one of its own browser's tabs had saved it.
pub fn pass_on(key: Str, from: BrowserTab, to: BrowserTab) {
  to.store(:local, key, from.stored(:local, key) else panic("nothing was saved"))
}

pub fn style_of(tab: BrowserTab, selector: Str) -> Text {
  tab.attribute(css(selector), "style") else ""
}
