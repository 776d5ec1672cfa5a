// The open document, its history, and all that's worked out from it.
import browser
import storage
import extra/undo { History }
import widgets/dialog
import widgets/toasts
import ./rules/document { Basis, Document, Tick }
import ./rules/draft { Draft, FeatureId }
import ./rules/one_sided { one_sided_warning }
import ./rules/profile { Decision, Role }
import ./rules/remedies { Remedy }
import ./rules/revision { Revision }
import ./rules/ripple { decision_notice, edit_notice, overturn_warning }
import ./rules/verdict { judge }
import ./rules/wording { file_name }
import ./samples { Starter }

pub table Screen | title: Str {
  profile        | "Profile"
  requirements   | "Requirements"
  checklist      | "Checklist"
  draft          | "Draft standard"
}

const storage_key = "document"

pub var screen = Screen.profile
var history = History<Document>.new(max_steps: 200)

// Undo mustn't erase what another tab has done.
live saved =
  storage.slot(storage_key, Starter.cold_chain.document(), on.outside_change: @history.clear())

pub live document = @saved.value
pub live profile = @document.profile
pub live draft = @profile.standard.draft
pub live verdict = judge(@profile)
pub live has_essentials = not @draft.essential_groups().is_empty()
pub live warning = one_sided_warning(@profile)
pub live is_all_clear = @has_essentials and @verdict is :sound(_) and @warning is none
pub live is_unreadable = @saved.is_unreadable
pub live naming_problem = @document.naming_problem()
pub live can_undo = @history.can_undo()
pub live can_redo = @history.can_redo()

pub fn show(next: Screen) { @screen = next }

// Every change comes through here, and is one step for Undo. app.stet says who may call it.
pub fn commit(next: Document) {
  if next.is_same_as(@document) { return }
  @history.record(copy @document)
  @saved.set(next)
}

pub fn step_back() {
  var current = copy @document
  if @history.undo(edit current) { @saved.set(current) }
}

pub fn step_forward() {
  var current = copy @document
  if @history.redo(edit current) { @saved.set(current) }
}

pub fn apply(remedy: Remedy) {
  commit(Document { ..@document, profile: remedy.applied_to(@profile) })
}

fn decide(decision: Decision) {
  var next = copy @document
  next.profile.decide(decision)
  commit(next)
}

// Asks a question about the document. A yes doesn't count if that has changed in the meantime.
pub fn confirm(question: Str, detail: Str, accept: Str, is_destructive: Bool = false) -> Bool {
  before = copy @document
  is_yes =
    await dialog.confirm(question, detail: detail, accept: accept, is_destructive: is_destructive)
  if not is_yes { return false }
  if @document.is_same_as(before) { return true }
  say_outdated()
  false
}

// This is for a question or a preview, which closes once it's answered, and so can't say this
// itself. A form stays open with its own warning, so `redraft` and `retitle` only return false.
fn say_outdated() {
  toasts.show("Another tab has changed the profile, so nothing was done.", kind: :warning)
}

// Makes a decision, but asks first if it would overturn an earlier one.
pub action propose(decision: Decision) {
  skip if running

  before = copy @profile
  if overturn_warning(before, decision) is some(detail) {
    name = @draft.features[decision.feature].name
    question = "Make {name} {decision.status.name} for {decision.role.plural}?"
    if not await confirm(question, detail, "Go ahead") { return }
  }

  decide(decision)
  if decision_notice(before, @profile, decision) is some(notice) { toasts.show(notice) }
}

// Puts in place a draft that was edited from `basis`. If another tab has changed that, it returns
// false with no notice, since the form is already showing a warning.
pub fn redraft(basis: Basis, changed: Draft) -> Bool {
  claim before commit(_) { (old @document).rests_on(basis) }
  claim after commit(next) returned _ {
    if edit_notice(old @profile, next.profile) is some(notice) {
      toasts.show(text: notice, duration: 0s) called
    }
  }

  if not @document.rests_on(basis) { return false }
  after = @profile.carried_over(changed)
  news = edit_notice(@profile, after)
  commit(Document { ..@document, profile: after })
  if news is some(notice) { toasts.show(notice, kind: :warning, duration: 0s) }
  true
}

// Puts in place titles that were edited from `basis`, and returns false as `redraft` does.
pub fn retitle(basis: Basis, title: Text, draft_title: Text) -> Bool {
  claim before commit(_) { (old @document).rests_on(basis) }

  if not @document.rests_on(basis) { return false }
  commit(Document { ..@document, title, draft_title })
  true
}

// Puts in place the very document that was previewed, unless the one that it was made from has
// gone.
pub fn revise(revision: Revision) {
  claim before commit(next) { identical(next, revision.after) }
  claim before commit(_) { (old @document).is_same_as(revision.before) }

  if not @document.is_same_as(revision.before) { return say_outdated() }
  commit(revision.after)
}

pub fn tick(role: Role, feature: FeatureId, is_ticked: Bool) {
  var next = copy @document
  next.set_tick(Tick { role, feature }, is_ticked)
  commit(next)
}

pub fn clear_ticks() { commit(Document { ..@document, ticks: [] }) }

pub fn download(text: Str, extension: Str) {
  Files.download(File([text], file_name(@document.title, extension)))
}

// The open document is only the sample, so the file isn't named after that.
pub fn download_unreadable() {
  text = Storage.get(:local, storage_key) else return
  Files.download(File([text], "unreadable-profile.json"))
}
