// What the page tests share.
import json
import test_tabs { BrowserTab, css, open_blank_tab, role }
import ./rules/document { Document }

// Reads which of a feature's three buttons is pressed, given a label such as "JSON for senders".
pub fn status(tab: BrowserTab, label: Str) -> Text {
  tab.texts(css("[aria-label='{label}'] [aria-pressed=true]")).join(" and ")
}

pub fn open_document(document: Document, browser: Str = "tab") -> BrowserTab {
  tab = open_blank_tab(browser: browser)
  tab.store(:local, "document", json.encode(document))
  tab.visit("/")
  tab
}

// Picks a need in the form that's open.
pub fn add_need(tab: BrowserTab, name: Str) {
  tab.type("Needs", name)
  tab.click(role(:option, name))
}

// Imports these cells, and goes on to Checklist.
pub fn import_sheet(tab: BrowserTab, cells: Str) {
  tab.click(role(:tab, "Draft standard"))
  tab.click("Import draft")
  tab.paste("Or paste cells", cells)
  tab.click("Preview")
  tab.click("Confirm")
  tab.click(role(:tab, "Checklist"))
}
