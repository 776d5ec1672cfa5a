// The frame that the requirements and the checklist share.
import icons { Icon }
import ../rules/markdown { to_markdown }
import ../rules/wording { assurance }
import ../workspace
import ./one_sided { OneSidedWarning }

pub view Report(title: Str, buttons: view(), children: view()) {
  <article class="sheet">
    <header>
      <h2>{title}</h2>
      <div class="toolbar screen-only">
        buttons()
        <button on.click={workspace.download(to_markdown(workspace.document), "md")}>
          <Icon name={icons.download}/>"Download Markdown"
        </button>
        <button on.click={Window.print()}><Icon name={icons.printer}/>"Print"</button>
      </div>
    </header>
    <p
      class="assurance alert"
      class.success={workspace.is_all_clear}
      class.warning={not workspace.is_all_clear}
    >
      {assurance(workspace.draft, workspace.verdict)}
    </p>
    <OneSidedWarning/>
    children()
  </article>
}
