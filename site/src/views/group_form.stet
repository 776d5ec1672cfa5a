import unicode
import widgets/toasts
import ../rules/document { Basis }
import ../rules/draft { Group, GroupId }
import ../workspace
import ./form_dialog { FormDialog }

pub view GroupForm(basis: Basis, id: GroupId, start: Group, on.close) {
  var name = copy start.name
  var is_essential = start.is_essential
  var problem: Text? = none
  live exists = basis.draft.groups.has(id)

  fn save() {
    var draft = copy basis.draft
    group = Group { name: unicode.trim(@name), is_essential: @is_essential }
    draft.put_group(id, group) catch refusal {
      @problem = refusal.sentence()
      return
    }

    if workspace.redraft(basis, draft) { on.close() }
  }

  fn delete() {
    var draft = copy basis.draft
    count = draft.members(id).size
    draft.remove_group(id)
    if not workspace.redraft(basis, draft) { return }
    toasts.show(
      "Deleted {start.name}, with {count.with_noun("feature", "features")}. Undo brings it back."
    )
    on.close()
  }

  <FormDialog
    title={if @exists { "Edit group" } else { "New group" }}
    problem={@problem}
    basis={basis}
    can_delete={@exists}
    on.save={save()}
    on.delete={delete()}
    on.close={on.close()}
  >
    <label>"Name" <input autofocus value={edit @name}/></label>
    <label>
      <input type="checkbox" aria-label="Essential" checked={edit @is_essential}/>
      "Essential"
      <small>
        "Every product has one of its features or more, and two products can talk only if they share one."
      </small>
    </label>
  </FormDialog>
}
