// Saving the open document to a file, and putting another in its place.
import json
import widgets/toasts
import ./rules/document { Document }
import ./rules/draft_csv { draft_csv }
import ./rules/file_keys { key_problem }
import ./samples { Starter }
import ./workspace

pub fn save_to_file() {
  // open_file would refuse it, perhaps when that file is the only copy left.
  if workspace.naming_problem is some(problem) {
    toasts.show("Nothing was saved. {problem} Change that first.", kind: :error, duration: 0s)
    return
  }

  workspace.download(json.pretty(json.encode(workspace.document)), "json")
}

pub fn download_draft() {
  // Importing it would drop a feature that has no name, or merge two groups that share one.
  if workspace.draft.naming_problem() is some(problem) {
    toasts.show("Nothing was downloaded. {problem} Change that first.", kind: :error, duration: 0s)
    return
  }

  workspace.download(draft_csv(workspace.draft), "draft.csv")
}

pub action open_file(file: File) {
  queue if running

  text = await Files.read_text(file) else {
    toasts.show("That file isn’t a profile, or even text.", kind: :error)
    return
  }

  document = {
    // This comes first, since json.decode would report a misspelled key as one that's missing.
    if key_problem(text) is some(problem) { return refuse_file(problem) }
    json.decode<Document>(text)
  } catch problem {
    toasts.show("That file isn’t a profile: {problem}", kind: :error, duration: 0s)
    return
  }

  if document.naming_problem() is some(problem) { return refuse_file(problem) }
  await replace_with(document)
}

fn refuse_file(problem: Str) {
  toasts.show("That file can’t be opened. {problem}", kind: :error, duration: 0s)
}

pub action start_from(starter: Starter) {
  skip if running

  await replace_with(starter.document())
}

// The browser keeps one document, and Undo doesn't outlast a reload, so this asks before any work
// goes.
fn replace_with(next: Document) {
  is_untouched = Starter.all.any(starter => starter.document().is_same_as(workspace.document))
  if not is_untouched and not next.is_same_as(workspace.document) {
    question = "Replace {workspace.document.title}?"
    detail =
      "This browser keeps one profile at a time. To keep this one too, save it to a file first."
    if not await workspace.confirm(question, detail, "Replace", is_destructive: true) { return }
  }

  workspace.commit(next)
  workspace.show(if workspace.draft.features.is_empty() { :draft } else { :profile })
}
