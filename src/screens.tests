// Reads and fills in the parts of a screen that several files of scenes use.
import test_tabs { BrowserTab, css }

pub fn turns(tab: BrowserTab) -> List<Text> { tab.texts(css(".turns strong, .turns span")) }

pub fn figures(tab: BrowserTab) -> List<Text> { tab.texts(css(".figures dt, .figures dd")) }

// Where an element is drawn, as its left edge and its width.
pub fn place(tab: BrowserTab, selector: Str) -> Text {
  tab.attribute(css(selector), "style") else ""
}

pub fn type_range(tab: BrowserTab, low: Str, high: Str) {
  tab.type("Lowest", low)
  tab.type("Highest", high)
}

pub fn in_fields(tab: BrowserTab) -> (Text, Text) { (tab.value("Lowest"), tab.value("Highest")) }

pub fn reopen_by_form(tab: BrowserTab, reason: Str = "New loads") {
  tab.click("Reopen by hand…")
  tab.type("Reason", reason)
  tab.click("Reopen")
}
