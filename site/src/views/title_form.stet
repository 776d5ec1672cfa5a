import unicode
import ../rules/naming { name_key }
import ../workspace
import ./form_dialog { FormDialog }

pub view TitleForm(start: (Text, Text), on.close) {
  var title = copy start.0
  var draft_title = copy start.1
  var problem: Text? = none

  fn save() {
    (new_title, new_draft_title) = (unicode.trim(@title), unicode.trim(@draft_title))
    if name_key(new_title).is_empty() or name_key(new_draft_title).is_empty() {
      @problem = "Give each a title."
      return
    }

    workspace.retitle(new_title, new_draft_title)
    on.close()
  }

  <FormDialog
    title="Titles"
    problem={@problem}
    is_outdated={workspace.document.titles() != start}
    on.save={save()}
    on.close={on.close()}
  >
    <label>"Title of the profile" <input autofocus value={edit @title}/></label>
    <label>"Title of the draft standard" <input value={edit @draft_title}/></label>
  </FormDialog>
}
