import page
import unicode
import ../rules/document { Basis }
import ../rules/draft { Group, GroupId }
import ./form_dialog { FormDialog, delete_from_draft, save_to_draft }

// `existing` is one of the basis's groups, or none for a new one.
pub view GroupForm(basis: Basis, existing: GroupId?, on.close) {
  var group = if existing is some(id) { copy basis.draft.groups[id] } else { Group { name: "" } }
  var problem: Text? = none

  fn save() {
    id = existing else page.uuid()
    typed = Group { ..@group, name: unicode.trim(@group.name) }
    @problem = save_to_draft(basis, (edit draft) => draft.put_group(id, typed), () => on.close())
  }

  fn delete() {
    id = existing else panic("a new group has no Delete button")
    features = basis.draft.members(id).size.with_noun("feature", "features")
    what = "{basis.draft.groups[id].name}, with {features}"
    delete_from_draft(basis, what, (edit draft) => draft.remove_group(id), () => on.close())
  }

  <FormDialog
    title={if existing is none { "New group" } else { "Edit group" }}
    problem={@problem}
    basis={basis}
    can_delete={existing is not none}
    on.save={save()}
    on.delete={delete()}
    on.close={on.close()}
  >
    <label>"Name" <input autofocus value={edit @group.name}/></label>
    <label>
      <input type="checkbox" aria-label="Essential" checked={edit @group.is_essential}/>
      "Essential"
      <small>
        "Every product has one of its features or more, and two products can talk only if they share one."
      </small>
    </label>
  </FormDialog>
}
