// The frame that the requirements and the checklist share.
import icons { Icon }
import ../rules/markdown { to_markdown }
import ../rules/wording { assurance }
import ../workspace

pub view Report(title: Str, buttons: view(), children: view()) {
  live is_assured = workspace.has_essentials and workspace.verdict is :sound(_)

  <article class="sheet">
    <header>
      <h2>{title}</h2>
      <div class="toolbar screen-only">
        buttons()
        <button on.click={workspace.download(to_markdown(workspace.document), "md")}>
          <Icon name={icons.download}/>"Download Markdown"
        </button>
        <button on.click={Window.print()}><Icon name={icons.printer}/>"Print"</button>
      </div>
    </header>
    <p class="assurance alert" class.success={@is_assured} class.warning={not @is_assured}>
      {assurance(workspace.draft, workspace.verdict)}
    </p>
    children()
  </article>
}
