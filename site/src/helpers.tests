// Steps that several of the page's tests take.
import test_tabs { BrowserTab, css, open_tab }

with test_tabs

pub fn add_part(tab: BrowserTab, typed: Str) {
  tab.type("Add a part", typed)
  tab.press("enter")
}

pub fn move_box(tab: BrowserTab, box: Str, to: Str) {
  tab.click("Move {box}")
  tab.type("Move it to", to)
  tab.click("Record the move")
}

// Opens the page with just these parts on the repair's list.
pub fn open_with(parts: [Str]) -> BrowserTab {
  tab = open_tab("/")
  tab.click("Clear list")
  for part in parts { add_part(tab, part) }
  tab
}

pub fn style_of(tab: BrowserTab, selector: Str) -> Text {
  tab.attribute(css(selector), "style") else ""
}
