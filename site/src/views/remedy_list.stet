import icons { Icon }
import ../rules/draft { GroupId }
import ../rules/remedies { Remedy, remedies }
import ../rules/wording { listing }
import ../workspace

const max_shown = 3

pub view RemedyList(group: GroupId) {
  live found = remedies(workspace.profile, group)

  <div class="remedies">
    <h3>"Ways to close this gap"</h3>
    if @found.is_empty() {
      <p>"No feature here is open to both sides. Lift a ban on one first."</p>
    }
    for rank, remedy in @found key rank {
      if rank < max_shown { <RemedyButton remedy={remedy}/> }
    }
  </div>
}

view RemedyButton(remedy: Remedy) {
  live others = listing(workspace.draft.names(remedy.side_effects(workspace.profile)))

  <button class="plain" on.click={workspace.apply(remedy)}>
    <span>
      <strong>{remedy.title(workspace.profile)}</strong>
      if not @others.is_empty() { <small>"Also makes {@others} {remedy.status.name}"</small> }
    </span>
    <Icon name={icons.arrow_right}/>
  </button>
}
