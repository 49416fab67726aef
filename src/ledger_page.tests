// Reading the ledger from an open outlook.
import test_tabs { BrowserTab, css }
import server/scenarios { wait }

// Saved, Still to save and Lost, and any remark about the limit, once the page has caught up.
pub fn totals(tab: BrowserTab) -> List<Text> {
  wait(3s)
  tab.texts(css(".totals dd"))
}

pub fn explanation(tab: BrowserTab) -> Text {
  tab.texts(css(".explanation span, .explanation small")).join(" | ")
}
