// A dialog may stay open for as long as it likes, while another tab changes the document.
import json
import test_tabs { BrowserTab, css, role, wait }
import ../helpers { open_document }
import ../rules/document { Document }
import ../rules/draft { Feature, Group }
import ../rules/profile { Decision }
import ../samples { Starter }

with test_tabs

type Subject = feature | group | titles | the_rest

// A question is about the whole document, so it has no one subject.
table Dialog     | subject: Subject? | button: Str {
  edit_feature   | some(:feature)    | "Save"
  delete_feature | some(:feature)    | "Delete"
  edit_group     | some(:group)      | "Save"
  delete_group   | some(:group)      | "Delete"
  edit_titles    | some(:titles)     | "Save"
  overturn       | none              | "Go ahead"
  replace        | none              | "Replace"
  preview        | none              | "Confirm"
}

table Change    | subject: Subject {
  new_name      | :feature
  new_need      | :feature
  moved         | :feature
  not_essential | :group
  retitled      | :titles
  new_feature   | :the_rest
  decided       | :the_rest
}

fn Dialog.open(self, tab: BrowserTab) {
  if @subject is not none { tab.click(role(:tab, "Draft standard")) }
  match self {
    :edit_feature | :delete_feature => {
      tab.click("Edit Uptime")
      tab.type("Note", "Typed here")
    }
    :edit_group | :delete_group => {
      tab.click("Edit group Timestamps")
      tab.type("Name", "Typed here")
    }
    :edit_titles => {
      tab.click("Edit titles")
      tab.type("Title of the profile", "Typed here")
    }
    :overturn => tab.click("TLS 1.3: forbidden for receivers")
    :replace => {
      tab.click("New")
      tab.click("Blank draft")
    }
    :preview => {
      tab.click(role(:tab, "Draft standard"))
      tab.click("Import draft")
      tab.type("Or paste cells", "Group,Feature\nTimestamps,Uptime")
      tab.click("Preview")
    }
  }
}

fn Change.made_to(self, document: Document) -> Document {
  var next = copy document
  var draft = copy document.profile.standard.draft
  uptime = copy draft.features["uptime"]
  match self {
    :new_name => draft.put_feature("uptime", Feature { ..uptime, name: "Ticks" })
    :new_need => draft.put_feature("uptime", Feature { ..uptime, needs: ["batches"] })
    :moved => draft.move_feature("uptime", "extras", none)
    :not_essential =>
      draft.put_group("timestamps", Group { name: "Timestamps", is_essential: false })
    :retitled => next.draft_title = "Draft 15"
    :new_feature => draft.put_feature("quic", Feature { name: "QUIC", group: "transport" })
    :decided => next.profile.decide(Decision { role: :sender, feature: "json", status: :required })
  }

  Document { ..next, profile: next.profile.carried_over(draft) }
}

test "a dialog does nothing if its subject has changed, and otherwise keeps both changes" {
  set_time_limit(120s)
  (dialog, change) = (each(Dialog.all), each(Change.all))
  before = Document { ..Starter.cold_chain.document(), title: "Vaccines" }
  theirs = change.made_to(before)
  tab = open_document(before)
  dialog.open(tab)
  tab.store(:local, "document", json.encode(theirs))
  wait(1s)
  if tab.is_enabled(dialog.button) { tab.click(dialog.button) }

  is_outdated = dialog.subject is none or dialog.subject == change.subject
  expect tab.has_text(css("body"), "Another tab has changed") == is_outdated
  if is_outdated {
    expect tab.stored(:local, "document") == json.encode(theirs)
  } else {
    model = open_document(theirs, browser: "in turn")
    dialog.open(model)
    model.click(dialog.button)
    expect model.stored(:local, "document") != json.encode(theirs)
    expect tab.stored(:local, "document") == model.stored(:local, "document")
  }
}
