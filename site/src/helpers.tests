// What the page tests share.
import json
import test_tabs { BrowserTab, css, open_blank_tab, open_tab, role, wait }
import ./rules/document { Document }
import ./samples { Starter }

// Opens the page in a browser that keeps this text, which needn't be a document that can be read.
pub fn open_stored(text: Str, browser: Str = "tab") -> BrowserTab {
  tab = open_blank_tab(browser: browser)
  tab.store(:local, "document", text)
  tab.visit("/")
  tab
}

pub fn open_document(document: Document, browser: Str = "tab") -> BrowserTab {
  open_stored(json.encode(document), browser: browser)
}

// Opens Draft standard. Without a starter, the browser keeps whatever it had.
pub fn open_draft(starter: Starter? = none, browser: Str = "tab") -> BrowserTab {
  tab = if starter is some(chosen) {
    open_document(chosen.document(), browser: browser)
  } else {
    open_tab("/", browser: browser)
  }

  tab.click(role(:tab, "Draft standard"))
  tab
}

pub fn open_checklist() -> BrowserTab {
  tab = open_tab("/")
  tab.click(role(:tab, "Checklist"))
  tab
}

// Reads which of a feature's three buttons is pressed, given a label such as "JSON for senders".
pub fn status(tab: BrowserTab, label: Str) -> Text {
  tab.texts(css("[aria-label='{label}'] [aria-pressed=true]")).join(" and ")
}

// Picks a need in the form that's open.
pub fn add_need(tab: BrowserTab, name: Str) {
  tab.type("Needs", name)
  tab.click(role(:option, name))
}

// Presses a button, and returns the text of the file that it downloads.
pub fn download(tab: BrowserTab, button: Str) -> Text {
  tab.click(button)
  tab.downloads().last()?.text() else panic("there's a download")
}

// Gives the toolbar's Open a file that has this text.
pub fn open_profile_file(tab: BrowserTab, text: Str) {
  tab.add_file("profile.json", "application/json", text.bytes)
  tab.type(css("input[type=file]"), "profile.json")
  wait(1s)
}

pub fn start_import(tab: BrowserTab) {
  tab.click(role(:tab, "Draft standard"))
  tab.click("Import draft")
}

// These two stop at the sheet's preview, or at its problems.
pub fn preview_file(tab: BrowserTab, bytes: [u8]) {
  start_import(tab)
  tab.add_file("draft.csv", "text/csv", bytes)
  tab.type(css("dialog input[type=file]"), "draft.csv")
  wait(1s)
}

pub fn preview_cells(tab: BrowserTab, cells: Str) {
  start_import(tab)
  tab.paste("Or paste cells", cells)
  tab.click("Preview")
}

pub fn import_cells(tab: BrowserTab, cells: Str) {
  preview_cells(tab, cells)
  tab.click("Confirm")
}
