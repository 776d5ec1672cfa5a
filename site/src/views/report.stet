// The frame that the requirements and the checklist share.
import icons { Icon }
import ../rules/wording { assurance }
import ../workspace

pub view Report(title: Str, buttons: view(), children: view()) {
  <article class="sheet">
    <header>
      <h2>{title}</h2>
      <div class="toolbar screen-only">buttons()</div>
    </header>
    <p
      class="assurance alert"
      class.success={workspace.verdict is :sound(_)}
      class.warning={workspace.verdict is not :sound(_)}
    >
      {assurance(workspace.draft, workspace.verdict)}
    </p>
    children()
  </article>
}

pub view PrintButton() {
  <button on.click={Window.print()}><Icon name={icons.printer}/>"Print"</button>
}
