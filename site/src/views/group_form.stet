import unicode
import widgets/toasts
import ../rules/draft { Group, GroupId }
import ../workspace
import ./form_dialog { FormDialog }

pub view GroupForm(id: GroupId, start: Group, on.close) {
  var name = copy start.name
  var is_essential = start.is_essential
  var problem: Text? = none
  live exists = workspace.draft.groups.has(id)

  fn save() {
    var draft = copy workspace.draft
    group = Group { name: unicode.trim(@name), is_essential: @is_essential }
    draft.put_group(id, group) catch refusal {
      @problem = refusal.sentence()
      return
    }

    workspace.redraft(draft)
    on.close()
  }

  fn delete() {
    var draft = copy workspace.draft
    count = draft.members(id).size
    draft.remove_group(id)
    workspace.redraft(draft)
    toasts.show(
      "Deleted {start.name}, with {count.with_noun("feature", "features")}. Undo brings it back."
    )
    on.close()
  }

  <FormDialog
    title={if @exists { "Edit group" } else { "New group" }}
    problem={@problem}
    is_outdated={workspace.draft.groups.get(id) is some(now) and now != start}
    can_delete={@exists}
    on.save={save()}
    on.delete={delete()}
    on.close={on.close()}
  >
    <label>"Name" <input autofocus value={edit @name}/></label>
    <label>
      <input type="checkbox" aria-label="Essential" checked={edit @is_essential}/>
      "Essential"
      <small>
        "Every product has one of its features or more, and two products can talk only if they share one."
      </small>
    </label>
  </FormDialog>
}
