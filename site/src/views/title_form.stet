import unicode
import ../rules/document { Document }
import ../workspace
import ./form_dialog { FormDialog }

pub view TitleForm(on.close) {
  var title = copy workspace.document.title
  var draft_title = copy workspace.document.draft_title
  var problem: Text? = none

  fn save() {
    next = Document {
      ..workspace.document,
      title: unicode.trim(@title),
      draft_title: unicode.trim(@draft_title),
    }

    if next.title.is_empty() or next.draft_title.is_empty() {
      @problem = "Give each a title."
      return
    }

    workspace.commit(next)
    on.close()
  }

  <FormDialog title="Titles" problem={@problem} on.save={save()} on.close={on.close()}>
    <label>"Title of the profile" <input autofocus value={edit @title}/></label>
    <label>"Title of the draft standard" <input value={edit @draft_title}/></label>
  </FormDialog>
}
