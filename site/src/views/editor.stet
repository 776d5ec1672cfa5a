// The main screen, where the editor sets statuses and watches the plugs.
import ../workspace
import ./bench { Bench }
import ./group_card { GroupCard }
import ./one_sided { OneSidedWarning }

pub view Editor() {
  <div class="editor">
    <Bench/>
    <div class="groups">
      <p class="muted">
        "Mark each feature for senders and for receivers, until the plugs fit. A conforming "
        "product may pick any of the options, as long as it has something from each essential group. "
        "A dashed status follows from one of your other decisions."
      </p>
      if workspace.has_essentials { <Tally/> }
      for id, group in workspace.draft.groups key id { <GroupCard id={id} group={group}/> }
    </div>
  </div>
}

// Keeps the verdict in sight on a phone, where the plugs scroll away, and tells it to a screen
// reader.
view Tally() {
  <div class="tally dark">
    <div role="status">
      <span>
        match workspace.verdict {
          :leaky(gaps) => "{gaps.size.with_noun("gap", "gaps")} left"
          :sound(_) => "No gaps left"
          :unbuildable(role) => "No {role.name} can conform"
        }
      </span>
      <OneSidedWarning/>
    </div>
    <button class="link" on.click={Window.scroll_into_view("bench")}>"Show the plugs"</button>
  </div>
}
