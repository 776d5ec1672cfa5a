// A dialog may stay open for as long as it likes, while another tab changes the document.
import json
import test_tabs { BrowserTab, css, role, wait }
import ../helpers { open_document, preview_cells }
import ../rules/document { Document, Tick }
import ../rules/draft { Draft, Feature, Group }
import ../rules/profile { Decision }
import ../samples { Starter }

with test_tabs

// A form is about the draft and the titles, and a question is about the whole document.
table Dialog     | is_form: Bool | button: Str {
  edit_feature   | true          | "Save"
  delete_feature | true          | "Delete"
  add_feature    | true          | "Save"
  edit_group     | true          | "Save"
  delete_group   | true          | "Delete"
  add_group      | true          | "Save"
  edit_titles    | true          | "Save"
  overturn       | false         | "Go ahead"
  replace        | false         | "Replace"
  preview        | false         | "Confirm"
}

table Change       | stops_forms: Bool {
  new_name         | true
  new_need         | true
  moved            | true
  reordered        | true
  groups_reordered | true
  not_essential    | true
  retitled         | true
  draft_retitled   | true
  new_feature      | true
  feature_deleted  | true
  group_deleted    | true
  replaced         | true
  decided          | false
  ticked           | false
}

fn Dialog.open(self, tab: BrowserTab) {
  if @is_form { tab.click(role(:tab, "Draft standard")) }
  match self {
    :edit_feature | :delete_feature => {
      tab.click("Edit Uptime")
      tab.type("Note", "Typed here")
    }
    :edit_group | :delete_group => {
      tab.click("Edit group Timestamps")
      tab.type("Name", "Typed here")
    }
    :add_feature | :add_group => {
      tab.click(if self == :add_group { "Add group" } else { "Add feature to Timestamps" })
      tab.type("Name", "Typed here")
    }
    :edit_titles => {
      tab.click("Edit titles")
      tab.type("Title of the profile", "Typed here")
    }
    :overturn => tab.click("TLS 1.3: forbidden for receivers")
    :replace => {
      tab.click("New")
      tab.click("Blank draft")
    }
    :preview => preview_cells(tab, "Group,Feature\nTimestamps,Uptime")
  }
}

fn Change.made_to(self, document: Document) -> Document {
  var next = copy document
  var draft = copy document.profile.standard.draft
  uptime = copy draft.features["uptime"]
  match self {
    :new_name => draft.put_feature("uptime", Feature { ..uptime, name: "Ticks" })
    :new_need => draft.put_feature("uptime", Feature { ..uptime, needs: ["batches"] })
    :moved => draft.move_feature("uptime", "extras", none)
    :reordered => draft.move_feature("cbor", "encoding", "json")
    :groups_reordered => {
      groups = Map.of(draft.groups.keys().reversed(), id => (id, draft.groups[id]))
      draft = Draft.of(groups, draft.features) else panic("only the order differs")
    }
    :not_essential =>
      draft.put_group("timestamps", Group { name: "Timestamps", is_essential: false })
    :retitled => next.title = "Blood"
    :draft_retitled => next.draft_title = "Draft 15"
    :new_feature => draft.put_feature("quic", Feature { name: "QUIC", group: "transport" })
    :feature_deleted => draft.remove_feature("uptime")
    :group_deleted => draft.remove_group("timestamps")
    :replaced => return Starter.invoices.document()
    :ticked => next.set_tick(Tick { role: :sender, feature: "json" }, true)
    :decided => next.profile.decide(Decision { role: :sender, feature: "json", status: :required })
  }

  Document { ..next, profile: next.profile.carried_over(draft) }
}

// Returns the saved document, without the random id of anything that was added to `earlier`.
fn saved(tab: BrowserTab, earlier: Draft) -> Text {
  var text = tab.stored(:local, "document") else panic("there's a document")
  draft = json.decode<Document>(text).profile.standard.draft
  for id in draft.groups.keys() + draft.features.keys() {
    if not earlier.groups.has(id) and not earlier.features.has(id) {
      text = text.replace(id, "new")
    }
  }

  text
}

test "a dialog does nothing if what it's about has changed, and otherwise keeps both changes" {
  set_time_limit(120s)
  (dialog, change) = (each(Dialog.all), each(Change.all))
  before = Document { ..Starter.cold_chain.document(), title: "Vaccines" }
  theirs = change.made_to(before)
  tab = open_document(before)
  dialog.open(tab)
  tab.store(:local, "document", json.encode(theirs))
  wait(1s)
  if tab.is_enabled(dialog.button) { tab.click(dialog.button) }

  is_outdated = not dialog.is_form or change.stops_forms
  expect tab.has_text(css("body"), "Another tab has changed") == is_outdated
  if is_outdated {
    expect tab.stored(:local, "document") == json.encode(theirs)
  } else {
    model = open_document(theirs, browser: "in turn")
    dialog.open(model)
    model.click(dialog.button)
    expect model.stored(:local, "document") != json.encode(theirs)
    draft = theirs.profile.standard.draft
    expect saved(tab, draft) == saved(model, draft)
  }
}
