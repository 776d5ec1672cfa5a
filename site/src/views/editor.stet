// The main screen, where the editor sets statuses and watches the plugs.
import ../workspace
import ./bench { Bench }
import ./group_card { GroupCard }

pub view Editor() {
  <div class="editor">
    <Bench/>
    <div class="groups">
      <p class="muted">
        "Mark each feature for senders and for receivers, until the plugs fit. A conforming "
        "product may pick any of the options, as long as it has something from each essential group."
      </p>
      for id, group in workspace.draft.groups key id { <GroupCard id={id} group={group}/> }
    </div>
  </div>
}
