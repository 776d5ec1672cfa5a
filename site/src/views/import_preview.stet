// What an import would do, to be confirmed or canceled.
import widgets/dialog
import ../rules/one_sided { one_sided_warning }
import ../rules/preview {
  Detail, Entry, change_parts, order_sentence, status_entries, withdrawal_sentences,
}
import ../rules/revision { Revision }
import ../rules/verdict { judge }
import ../rules/wording { assurance }
import ../workspace

// A longer list starts folded, so that what follows it isn't missed.
const max_unfolded = 12

pub view ImportPreview(revision: Revision, ignored: [Text], on.back, on.close) {
  live is_outdated = not workspace.document.is_same_as(revision.before)
  live is_empty = revision.changes_nothing()

  fn confirm() {
    workspace.revise(revision)
    on.close()
  }

  <dialog.AlertDialog class="import" aria-label="Preview of the import" on.close={on.close()}>
    <h2>
      if @is_empty { "No changes" } else { "Import this draft?" }
    </h2>
    if @is_outdated {
      <p class="alert warning" role="alert">
        "Another tab has changed the profile, so nothing will be imported. Go back, and preview the "
        "sheet again."
      </p>
    }
    <div class="scroll" role="group" aria-label="What would change" tabindex="0" autofocus>
      if @is_empty {
        <p>"The sheet matches the open draft."</p>
      } else {
        <Changes revision={revision}/>
      }
      if not ignored.is_empty() {
        <section class="ignored">
          <h3>"Columns ignored"</h3>
          <p>{ignored.join("; ")}</p>
        </section>
      }
    </div>
    <footer>
      <button class="ghost back" on.click={on.back()}>"Back"</button>
      <button on.click={on.close()}>
        if @is_empty { "Close" } else { "Cancel" }
      </button>
      if not @is_empty {
        <button class="primary" disabled={@is_outdated} on.click={confirm()}>"Confirm"</button>
      }
    </footer>
  </dialog.AlertDialog>
}

view Changes(revision: Revision) {
  live withdrawn = withdrawal_sentences(revision)
  live statuses = status_entries(revision)
  live profile = revision.after.profile

  if @withdrawn.is_empty() {
    <p>"No decision is withdrawn."</p>
  } else {
    <section class="withdrawn alert warning">
      <h3>"Decisions withdrawn ({@withdrawn.size})"</h3>
      <ul>
        for at, sentence in @withdrawn key at { <li>{sentence}</li> }
      </ul>
    </section>
  }
  for part in change_parts(revision) { <Entries title={part.title} entries={part.entries}/> }
  <p class="order">{order_sentence(revision)}</p>
  if @statuses.is_empty() {
    <p>"No remaining feature’s status changes."</p>
  } else {
    <Entries title="Statuses changed" entries={@statuses}/>
  }
  <section class="afterward">
    <h3>"The verdict afterward"</h3>
    <p>{assurance(@profile.standard.draft, judge(@profile))}</p>
    if one_sided_warning(@profile) is some(warning) { <p class="alert warning">{warning}</p> }
  </section>
}

view Entries(title: Str, entries: [Entry]) {
  <details open={entries.size <= max_unfolded}>
    <summary>"{title} ({entries.size})"</summary>
    <ul>
      for at, entry in entries key at {
        <li>
          <strong>{entry.subject}</strong>
          for detail in entry.details key detail.label { " " <DetailText detail={detail}/> }
        </li>
      }
    </ul>
  </details>
}

view DetailText(detail: Detail) {
  <span class="detail">
    <span class="muted">"{detail.label}: "</span>
    if detail.before is some(before) { <Value text={before}/> <span class="muted">" → "</span> }
    <Value text={detail.value}/>
  </span>
}

view Value(text: Str) {
  if text.is_empty() { <em>"none"</em> } else { "{text}" }
}
