import widgets/dialog

// A form in a dialog. A click outside doesn't close it, since that would lose what was typed.
// `is_outdated` says that another tab has changed what the form was filled in from, so that saving
// would put the old values back.
pub view FormDialog(
  title: Str,
  problem: Text?,
  is_outdated: Bool,
  can_delete: Bool = false,
  on.save,
  on.delete,
  on.close,
  children: view(),
) {
  <dialog.AlertDialog aria-label={title} on.close={on.close()}>
    <form on.submit={on.save()}>
      <h2>{title}</h2>
      children()
      if is_outdated {
        <p class="alert warning" role="alert">
          "Another tab has changed this. Cancel, and open it again to see how it is now."
        </p>
      } else if problem is some(text) {
        <p class="alert danger" role="alert">{text}</p>
      }
      <footer>
        if can_delete {
          <button
            type="button"
            class="ghost danger delete"
            disabled={is_outdated}
            on.click={on.delete()}
          >
            "Delete"
          </button>
        }
        <button type="button" on.click={on.close()}>"Cancel"</button>
        <button class="primary" disabled={is_outdated}>"Save"</button>
      </footer>
    </form>
  </dialog.AlertDialog>
}
