// What the forms share: their dialog, and the steps of saving and deleting.
import widgets/dialog
import widgets/toasts
import ../rules/document { Basis }
import ../rules/draft { Draft, Refusal }
import ../workspace

// A form in a dialog. A click outside doesn't close it, since that would lose what was typed.
// `basis` is what it was opened on, and it can't be used once another tab has changed that.
pub view FormDialog(
  title: Str,
  problem: Text?,
  basis: Basis,
  can_delete: Bool = false,
  on.save,
  on.delete,
  on.close,
  children: view(),
) {
  live is_outdated = not workspace.document.rests_on(basis)

  <dialog.AlertDialog aria-label={title} on.close={on.close()}>
    <form on.submit={on.save()}>
      <h2>{title}</h2>
      children()
      if @is_outdated {
        <p class="alert warning" role="alert">
          "Another tab has changed this. Cancel, and open it again to see how it is now."
        </p>
      } else if problem is some(text) {
        <p class="alert danger" role="alert">{text}</p>
      }
      <footer>
        if can_delete {
          <button
            type="button"
            class="ghost danger delete"
            disabled={@is_outdated}
            on.click={on.delete()}
          >
            "Delete"
          </button>
        }
        <button type="button" on.click={on.close()}>"Cancel"</button>
        <button class="primary" disabled={@is_outdated}>"Save"</button>
      </footer>
    </form>
  </dialog.AlertDialog>
}

// Changes the draft that a form was opened on, and closes the form. If the draft refuses the
// change, it returns the problem for the form to show.
pub fn save_to_draft(basis: Basis, put: fn(edit Draft) fails Refusal, close: fn()) -> Text? {
  var draft = copy basis.draft
  put(edit draft) catch refusal { return refusal.sentence() }
  if workspace.redraft(basis, draft) { close() }
  none
}

// `what` names what's deleted, for the notice.
pub fn delete_from_draft(basis: Basis, what: Str, remove: fn(edit Draft), close: fn()) {
  var draft = copy basis.draft
  remove(edit draft)
  if not workspace.redraft(basis, draft) { return }
  toasts.show("Deleted {what}. Undo brings it back.")
  close()
}
