import widgets/dialog
import ../rules/document { Basis }
import ../workspace

// A form in a dialog. A click outside doesn't close it, since that would lose what was typed.
// `basis` is what it was opened on, and it can't be used once another tab has changed that.
pub view FormDialog(
  title: Str,
  problem: Text?,
  basis: Basis,
  can_delete: Bool = false,
  on.save,
  on.delete,
  on.close,
  children: view(),
) {
  live is_outdated = not workspace.document.rests_on(basis)

  <dialog.AlertDialog aria-label={title} on.close={on.close()}>
    <form on.submit={on.save()}>
      <h2>{title}</h2>
      children()
      if @is_outdated {
        <p class="alert warning" role="alert">
          "Another tab has changed this. Cancel, and open it again to see how it is now."
        </p>
      } else if problem is some(text) {
        <p class="alert danger" role="alert">{text}</p>
      }
      <footer>
        if can_delete {
          <button
            type="button"
            class="ghost danger delete"
            disabled={@is_outdated}
            on.click={on.delete()}
          >
            "Delete"
          </button>
        }
        <button type="button" on.click={on.close()}>"Cancel"</button>
        <button class="primary" disabled={@is_outdated}>"Save"</button>
      </footer>
    </form>
  </dialog.AlertDialog>
}
