import widgets/dialog
import widgets/shortcuts { Command }
import widgets/toasts
import widgets/tooltips
import ./views/editor { Editor }
import ./views/toolbar { Toolbar }
import ./workspace

type Shortcut = undo | redo

live commands = [
  Command { id: Shortcut.undo, label: "Undo", keys: "mod+z" },
  Command { id: Shortcut.redo, label: "Redo", keys: "mod+shift+z" },
]

var listener = shortcuts.Listener()

fn hear(key: KeyEvent) {
  match @listener.press(key, @commands) else return {
    :undo => workspace.step_back()
    :redo => workspace.step_forward()
  }
}

view Page() {
  <div class="app" on.keydown={hear(event)}>
    <header>
      <hgroup>
        <p class="product">"Protocol Profile Builder"</p>
        <h1>{workspace.document.title}</h1>
        <p>"A profile of {workspace.document.draft_title}"</p>
      </hgroup>
      <Toolbar/>
    </header>
    <main><Editor/></main>
    <dialog.ConfirmDialog/>
    <toasts.ToastList/>
    <tooltips.Tooltips/>
  </div>
}
