import ./views/editor { Editor }
import ./workspace

view Page() {
  <div class="app">
    <header>
      <hgroup>
        <p class="product">"Protocol Profile Builder"</p>
        <h1>{workspace.document.title}</h1>
        <p class="source">"A profile of {workspace.document.draft_title}"</p>
      </hgroup>
    </header>
    <main><Editor/></main>
  </div>
}
