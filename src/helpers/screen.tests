// Reads a screen back.
import test_tabs { BrowserTab, css }

pub fn rows_of(tab: BrowserTab) -> List<Text> {
  tab.texts(css("tbody tr")).filter(row => not row.is_empty())
}

pub fn sign_of(tab: BrowserTab) -> Text { tab.texts(css(".sign p")).join(" / ") }
