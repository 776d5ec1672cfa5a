import site
import widgets/dialog
import widgets/shortcuts { Command }
import widgets/tabs
import widgets/toasts
import widgets/tooltips
import ./documents
import ./rules/ripple
import ./views/checklists { Checklists }
import ./views/draft_board { DraftBoard }
import ./views/editor { Editor }
import ./views/import_preview
import ./views/remedy_list
import ./views/requirements_table { RequirementsTable }
import ./views/toolbar { Toolbar }
import ./workspace { Screen }

// The built site works in any folder.
const config = site.Config { base: "./" }

// A status button doesn't overturn an earlier decision unless the editor has said yes.
claim before workspace.decide(decision) {
  ripple.overturn_warning(decision: decision) returned none or dialog.confirm returned true
}

// Nor can it go around `workspace.decide`, by committing a profile of its own or posing as a
// remedy.
claim never uses workspace.commit except [
  workspace.decide, workspace.apply, workspace.redraft, workspace.tick, workspace.clear_ticks,
  workspace.retitle, workspace.revise, documents.replace_with,
]

claim never uses workspace.apply except [remedy_list.RemedyButton]

// An import is made only from its preview.
claim never uses workspace.revise except [import_preview.ImportPreview]

// So no question that's added later can be answered about a document that has since changed.
claim never uses dialog.confirm except [workspace.confirm]

type Shortcut = undo | redo

live commands = [
  Command { id: Shortcut.undo, label: "Undo", keys: "mod+z" },
  Command { id: Shortcut.redo, label: "Redo", keys: "mod+shift+z" },
]

var listener = shortcuts.Listener()

fn hear(key: KeyEvent) {
  match @listener.press(key, @commands) else return {
    :undo => workspace.step_back()
    :redo => workspace.step_forward()
  }
}

view Page() {
  <div class="app" on.keydown={hear(event)}>
    <header>
      <hgroup>
        <p class="product">"Protocol Profile Builder"</p>
        <h1>{workspace.document.title}</h1>
        <p>"A profile of {workspace.document.draft_title}"</p>
      </hgroup>
      <Toolbar/>
    </header>
    if workspace.is_unreadable {
      <div class="unreadable alert warning" role="alert">
        <p>"The profile in this browser couldn’t be read, so this is the sample."</p>
        <button class="screen-only" on.click={workspace.download_unreadable()}>
          "Download what was kept"
        </button>
      </div>
    }
    if workspace.naming_problem is some(problem) {
      <p class="alert warning" role="alert">"{problem} Change that under Draft standard."</p>
    }
    <Screens/>
    <dialog.ConfirmDialog/>
    <toasts.ToastList/>
    <tooltips.Tooltips/>
  </div>
}

view Screens() {
  <main>
    <tabs.Tabs
      id="screens"
      class="screen-only"
      aria-label="Screens"
      items={Screen.all}
      selected={workspace.screen}
      on.select={workspace.show(value)}
    >
      view label(screen) { {screen.title} }
    </tabs.Tabs>
    <tabs.Panel id="screens">
      match workspace.screen {
        :profile => <Editor/>
        :requirements => <RequirementsTable/>
        :checklist => <Checklists/>
        :draft => <DraftBoard/>
      }
    </tabs.Panel>
  </main>
}
