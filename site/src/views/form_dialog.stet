import widgets/dialog

// A form in a dialog. A click outside doesn't close it, since that would lose what was typed.
pub view FormDialog(
  title: Str,
  problem: Text?,
  can_delete: Bool = false,
  on.save,
  on.delete,
  on.close,
  children: view(),
) {
  <dialog.AlertDialog aria-label={title} on.close={on.close()}>
    <form on.submit={on.save()}>
      <h2>{title}</h2>
      children()
      if problem is some(text) { <p class="alert danger" role="alert">{text}</p> }
      <footer>
        if can_delete {
          <button type="button" class="ghost danger delete" on.click={on.delete()}>"Delete"</button>
        }
        <button type="button" on.click={on.close()}>"Cancel"</button>
        <button class="primary">"Save"</button>
      </footer>
    </form>
  </dialog.AlertDialog>
}
