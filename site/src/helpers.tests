// What the page tests share.
import test_tabs { BrowserTab, css }

// Reads which of a feature's three buttons is pressed, given a label such as "JSON for senders".
pub fn status(tab: BrowserTab, label: Str) -> Text {
  tab.texts(css("[aria-label='{label}'] [aria-pressed=true]")).join(" and ")
}
