import unicode
import ../rules/document { Basis, is_either_blank }
import ../workspace
import ./form_dialog { FormDialog }

pub view TitleForm(basis: Basis, on.close) {
  var title = copy basis.title
  var draft_title = copy basis.draft_title
  var problem: Text? = none

  fn save() {
    (new_title, new_draft_title) = (unicode.trim(@title), unicode.trim(@draft_title))
    if is_either_blank(new_title, new_draft_title) {
      @problem = "Give each a title."
      return
    }

    if workspace.retitle(basis, new_title, new_draft_title) { on.close() }
  }

  <FormDialog
    title="Titles"
    problem={@problem}
    basis={basis}
    on.save={save()}
    on.close={on.close()}
  >
    <label>"Title of the profile" <input autofocus value={edit @title}/></label>
    <label>"Title of the draft standard" <input value={edit @draft_title}/></label>
  </FormDialog>
}
