// Every test of a second tab is here. The first tries every dialog against every kind of change,
// and checks what's saved and whether there's a warning. So for a new dialog or kind of change, add
// a row to one of its two tables. The rest check what it doesn't: the warning's words, what was
// typed, Enter, Undo, trying again, and the parts of the page that aren't dialogs.
import json
import test_tabs { BrowserTab, css, open_tab, role, wait }
import ../documents { numbered_file }
import ../helpers {
  add_need, download, import_cells, open_checklist, open_document, open_draft, open_profile_file,
  open_stored, preview_cells, start_import, status,
}
import ../rules/document { Document, Tick }
import ../rules/draft { Draft, Feature, Group }
import ../rules/profile { Decision }
import ../samples { Starter }
import ./import_dialog { with_alarms_renamed }
import ./trial_panel {
  expect_apart, expect_closed, expect_line, nothing_to_check, open_with_extras, pins, sockets,
  toggle, toggle_essential,
}

with test_tabs

// A form is about the draft and the titles, and a question is about the whole document.
table Dialog     | is_form: Bool | button: Str {
  edit_feature   | true          | "Save"
  delete_feature | true          | "Delete"
  add_feature    | true          | "Save"
  edit_group     | true          | "Save"
  delete_group   | true          | "Delete"
  add_group      | true          | "Save"
  edit_titles    | true          | "Save"
  overturn       | false         | "Go ahead"
  replace        | false         | "Replace"
  preview        | false         | "Confirm"
}

table Change       | stops_forms: Bool {
  new_name         | true
  new_need         | true
  moved            | true
  reordered        | true
  groups_reordered | true
  not_essential    | true
  retitled         | true
  draft_retitled   | true
  new_feature      | true
  feature_deleted  | true
  group_deleted    | true
  replaced         | true
  decided          | false
  ticked           | false
}

fn Dialog.open(self, tab: BrowserTab) {
  if @is_form { tab.click(role(:tab, "Draft standard")) }
  match self {
    :edit_feature | :delete_feature => {
      tab.click("Edit Uptime")
      tab.type("Note", "Typed here")
    }
    :edit_group | :delete_group => {
      tab.click("Edit group Timestamps")
      tab.type("Name", "Typed here")
    }
    :add_feature | :add_group => {
      tab.click(if self == :add_group { "Add group" } else { "Add feature to Timestamps" })
      tab.type("Name", "Typed here")
    }
    :edit_titles => {
      tab.click("Edit titles")
      tab.type("Title of the profile", "Typed here")
    }
    :overturn => tab.click("TLS 1.3: forbidden for receivers")
    :replace => {
      tab.click("New")
      tab.click("Blank draft")
    }
    :preview => preview_cells(tab, "Group,Feature\nTimestamps,Uptime")
  }
}

fn Change.made_to(self, document: Document) -> Document {
  var next = copy document
  var draft = copy document.profile.standard.draft
  uptime = copy draft.features["uptime"]
  match self {
    :new_name => draft.put_feature("uptime", Feature { ..uptime, name: "Ticks" })
    :new_need => draft.put_feature("uptime", Feature { ..uptime, needs: ["batches"] })
    :moved => draft.move_feature("uptime", "extras", none)
    :reordered => draft.move_feature("cbor", "encoding", "json")
    :groups_reordered => {
      groups = Map.of(draft.groups.keys().reversed(), id => (id, draft.groups[id]))
      draft = Draft.of(groups, draft.features) else panic("only the order differs")
    }
    :not_essential =>
      draft.put_group("timestamps", Group { name: "Timestamps", is_essential: false })
    :retitled => next.title = "Blood"
    :draft_retitled => next.draft_title = "Draft 15"
    :new_feature => draft.put_feature("quic", Feature { name: "QUIC", group: "transport" })
    :feature_deleted => draft.remove_feature("uptime")
    :group_deleted => draft.remove_group("timestamps")
    :replaced => return Starter.invoices.document()
    :ticked => next.set_tick(Tick { role: :sender, feature: "json" }, true)
    :decided => next.profile.decide(Decision { role: :sender, feature: "json", status: :required })
  }

  Document { ..next, profile: next.profile.carried_over(draft) }
}

// Returns the saved document, without the random id of anything that was added to `earlier`.
fn saved(tab: BrowserTab, earlier: Draft) -> Text {
  var text = tab.stored(:local, "document") else panic("there's a document")
  draft = json.decode<Document>(text).profile.standard.draft
  for id in draft.groups.keys() + draft.features.keys() {
    if not earlier.groups.has(id) and not earlier.features.has(id) {
      text = text.replace(id, "new")
    }
  }

  text
}

test "a dialog does nothing if what it's about has changed, and otherwise keeps both changes" {
  set_time_limit(120s)
  (dialog, change) = (each(Dialog.all), each(Change.all))
  before = Document { ..Starter.cold_chain.document(), title: "Vaccines" }
  theirs = change.made_to(before)
  tab = open_document(before)
  dialog.open(tab)
  tab.store(:local, "document", json.encode(theirs))
  wait(1s)
  if tab.is_enabled(dialog.button) { tab.click(dialog.button) }

  is_outdated = not dialog.is_form or change.stops_forms
  expect tab.has_text(css("body"), "Another tab has changed") == is_outdated
  if is_outdated {
    expect tab.stored(:local, "document") == json.encode(theirs)
  } else {
    model = open_document(theirs, browser: "in turn")
    dialog.open(model)
    model.click(dialog.button)
    expect model.stored(:local, "document") != json.encode(theirs)
    draft = theirs.profile.standard.draft
    expect saved(tab, draft) == saved(model, draft)
  }
}

// Forms.

fn expect_stopped(tab: BrowserTab, theirs: Text?) {
  expect tab.has_text(role(:alert), "Another tab has changed this")
  expect tab.count(css("dialog footer button:enabled")) == 1 and tab.is_enabled("Cancel")
  tab.press_in("Name", "enter")
  wait(1s)
  expect tab.stored(:local, "document") == theirs
}

test "a feature can't be saved into a group that another tab has deleted" {
  tab = open_draft()
  tab.click("Edit Uptime")
  other = open_draft()
  other.click("Edit group Timestamps")
  other.click("Delete")
  wait(1s)
  expect_stopped(tab, other.stored(:local, "document"))
}

test "a form that was left open doesn't take away a need that another tab has added" {
  tab = open_draft()
  tab.click("Edit Uptime")
  other = open_draft()
  other.click("Edit Uptime")
  add_need(other, "Batches")
  other.click("Save")
  wait(1s)
  tab.type("Note", "Counts from the last restart.")
  tab.press("enter")
  wait(1s)
  expect other.texts(css("[aria-label=Timestamps] small")) == ["needs Batches"]
  expect tab.has_text(role(:alert), "Another tab has changed this")
  expect tab.value("Note") == "Counts from the last restart."
}

test "a form isn't saved into a profile that another tab has opened" {
  (button, heading, can_delete) = each(
    ("Edit Batches", "Edit feature", true),
    ("Edit group Security", "Edit group", true),
    ("Add feature to Extras", "New feature", false),
    ("Add group", "New group", false),
  )
  tab = open_draft()
  tab.click(button)
  tab.type("Name", "Typed here")
  other = open_tab("/")
  other.click("New")
  other.click("Sample: invoices")
  wait(1s)
  expect tab.texts(css("h1")) == ["Building Trades Profile"]
  expect_stopped(tab, other.stored(:local, "document"))
  expect tab.texts(css("dialog h2")) == [Text(heading)] and tab.is_visible("Delete") == can_delete
}

test "a form doesn't bring back a feature that another tab has deleted" {
  tab = open_draft()
  tab.click("Edit Offline backlog")
  other = open_draft()
  other.click("Edit Offline backlog")
  other.click("Delete")
  wait(1s)
  expect_stopped(tab, other.stored(:local, "document"))
  expect not other.is_visible("Edit Offline backlog")
}

test "a form is still saved after another tab has only chosen a status, and both changes are kept" {
  tab = open_draft()
  tab.click("Edit Offline backlog")
  other = open_tab("/")
  other.click("JSON: required for senders")
  wait(1s)
  expect tab.count(role(:alert)) == 0
  tab.type("Note", "Keeps a month.")
  tab.click("Save")
  wait(1s)
  expect other.is_visible("Keeps a month.") and status(other, "JSON for senders") == "Required"
}

test "a form works again once another tab has put the draft back" {
  tab = open_draft()
  tab.click("Edit Batches")
  tab.type("Note", "Up to 50.")
  other = open_tab("/")
  other.click("New")
  other.click("Sample: invoices")
  wait(1s)
  expect tab.has_text(role(:alert), "Another tab has changed this") and tab.is_disabled("Save")
  other.click("Undo")
  wait(1s)
  expect tab.count(role(:alert)) == 0
  tab.click("Save")
  wait(1s)
  expect other.texts(css("[aria-label=Extras] .about p"))[0] == "Up to 50."
}

// Questions, and the preview of an import.

test "an import isn't tied to a draft until it's previewed, whatever another tab has opened" {
  tab = open_tab("/")
  start_import(tab)
  tab.paste("Or paste cells", "Group,Feature\nSyntax,UBL")
  other = open_tab("/")
  other.click("New")
  other.click("Sample: invoices")
  wait(1s)
  expect tab.count(role(:alert)) == 0
  tab.click("Preview")
  expect tab.is_visible("Groups removed (3)") and tab.is_visible("Features removed (11)")
  expect tab.texts(css(".withdrawn li"))
    == ["“Reverse charge required for receivers”, since Reverse charge is removed."]
  tab.click("Confirm")
  expect tab.texts(css("h1")) == ["Building Trades Profile"]
  expect tab.texts(css(".board strong")) == ["UBL"]
}

test "neither Undo nor an old question can erase another tab's work" {
  tab = open_tab("/")
  tab.click("JSON: required for senders")
  tab.click("TLS 1.3: forbidden for receivers")
  other = open_tab("/")
  other.click("HTTPS: required for receivers")
  wait(1s)
  tab.click("Go ahead")
  expect tab.has_text(css(".toast"), "Another tab has changed the profile")
  expect status(tab, "HTTPS for receivers") == "Required" and tab.is_disabled("Undo")
}

test "a yes to replacing one profile doesn't replace another that a second tab has opened" {
  tab = open_tab("/")
  tab.click("JSON: required for senders")
  tab.click("New")
  tab.click("Blank draft")
  other = open_tab("/")
  open_profile_file(other, numbered_file)
  other.click("Replace")
  wait(1s)
  expect tab.is_visible("Replace Cold Chain Profile?")
  tab.click("Replace")
  wait(1s)
  expect other.texts(css("h1")) == ["Barns"]
  expect tab.has_text(css(".toast"), "Another tab has changed the profile")
}

test "nothing is imported once another tab has changed the profile, until it's previewed again" {
  tab = open_draft(starter: :cold_chain)
  preview_cells(tab, with_alarms_renamed(download(tab, "Download draft")))
  other = open_tab("/")
  other.click("JSON: required for senders")
  theirs = other.stored(:local, "document")
  wait(1s)
  expect tab.has_text(role(:alert), "Another tab has changed the profile, so nothing will be")
  expect tab.is_disabled("Confirm") and tab.stored(:local, "document") == theirs

  tab.click("Back")
  tab.click("Preview")
  tab.click("Confirm")
  wait(1s)
  expect status(other, "JSON for senders") == "Required"
  expect status(other, "Push alarms for receivers") == "Required"
}

// Parts of the page that follow the other tab.

test "the download has what's kept now, if another tab has damaged it since" {
  tab = open_stored("damaged")
  tab.store(:local, "document", "damaged again")
  wait(1s)
  tab.click("Download what was kept")
  expect tab.downloads()[0].text() == "damaged again"
}

test "the panel follows a deleted feature, another tab's tick, and the last essential group" {
  tab = open_with_extras()
  toggle_essential(tab, "Extras")
  tab.click(role(:tab, "Draft standard"))
  tab.click("Edit XML")
  tab.click("Delete")
  tab.click(role(:tab, "Checklist"))
  expect pins(tab) == ["JSON", "Receipts"]
  expect_apart(tab, ["Extras"])

  toggle(open_checklist(), :sender, ["Batches"])
  wait(1s)
  expect_closed(tab)
  for group in ["Encoding", "Extras"] { toggle_essential(tab, group) }
  expect_line(tab, nothing_to_check)
}

test "an open panel follows another tab's changes to the draft, even to its order alone" {
  tab = open_with_extras()
  toggle_essential(tab, "Extras")
  toggle(tab, :sender, ["JSON"])
  expect_apart(tab, ["Encoding", "Extras"])
  other = open_tab("/")
  import_cells(other, "Group,Feature\nExtras,Receipts\n,Batches\nEncoding,JSON\n,XML")
  wait(1s)
  expect_apart(tab, ["Extras", "Encoding"])
  expect pins(tab) == ["Receipts", "XML"]

  import_cells(other, "Group,Feature,Was\nSyntax,JSON,\n,EXI,XML")
  wait(1s)
  expect_apart(tab, ["Syntax"])
  expect pins(tab) == ["EXI"] and sockets(tab) == ["JSON"]
}
