import ./views/group_card { GroupCard }
import ./workspace

view Page() {
  <div class="app">
    <header>
      <hgroup>
        <p class="product">"Protocol Profile Builder"</p>
        <h1>{workspace.document.title}</h1>
        <p class="source">"A profile of {workspace.document.draft_title}"</p>
      </hgroup>
    </header>
    <main class="stack">
      for id, group in workspace.draft.groups key id { <GroupCard id={id} group={group}/> }
    </main>
  </div>
}
