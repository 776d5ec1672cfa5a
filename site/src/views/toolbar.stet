import icons { Icon }
import uploads
import widgets/menus
import ../documents
import ../samples { Starter }
import ../workspace

pub view Toolbar() {
  <div class="toolbar screen-only">
    <button
      class="ghost icon"
      aria-label="Undo"
      data-tip="Undo"
      disabled={not workspace.can_undo}
      on.click={workspace.step_back()}
    >
      <Icon name={icons.undo_2}/>
    </button>
    <button
      class="ghost icon"
      aria-label="Redo"
      data-tip="Redo"
      disabled={not workspace.can_redo}
      on.click={workspace.step_forward()}
    >
      <Icon name={icons.redo_2}/>
    </button>
    <menus.Menu class="ghost">
      view label() { <Icon name={icons.file_plus}/> "New" }
      for starter in Starter.all {
        <menus.MenuItem on.click={documents.start_from(starter)}>{starter.title}</menus.MenuItem>
      }
    </menus.Menu>
    <uploads.FileButton
      class="ghost"
      accept=".json"
      multiple={false}
      on.files={for file in value { documents.open_file(file) }}
    >
      <Icon name={icons.folder_open}/>"Open"
    </uploads.FileButton>
    <button class="ghost" on.click={documents.save_to_file()}>
      <Icon name={icons.save}/>"Save to a file"
    </button>
  </div>
}
