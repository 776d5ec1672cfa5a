// The panel beside the editor, which gives the verdict and shows a pair that bears it out.
import icons { Icon }
import ../rules/draft { GroupId }
import ../rules/product { Product, bare_group, fullest }
import ../rules/profile { Role }
import ../rules/search { Pair, trimmed }
import ../rules/verdict { Gap }
import ../rules/wording { listing }
import ../workspace
import ./one_sided { OneSidedWarning }
import ./plugs { Plugs }
import ./remedy_list { RemedyList }

var chosen_group: GroupId? = none

live gaps: List<Gap> = if workspace.verdict is :leaky(found) { found } else { [] }
live gap: Gap? = @gaps.get(@gaps.find_where(it => it.group == @chosen_group) else 0)
live evidence: Pair? = if workspace.verdict is :sound(example) { example } else { @gap?.pair }
live pair: Pair? = if @evidence is some(full) { trimmed(workspace.profile, full) } else { none }

pub fn show_gap(group: GroupId) {
  @chosen_group = group
  Window.scroll_into_view("bench")
}

pub view Bench() {
  <aside id="bench" class="bench worktop dark" aria-label="Can they talk?" tabindex="-1">
    if workspace.has_essentials {
      <Evidence/>
    } else {
      <h2>"There’s nothing to check yet"</h2>
      <OneSidedWarning/>
      <p class="finding">
        "Add an essential group under Draft standard, and the plugs will appear."
      </p>
    }
  </aside>
}

// The plugs are drawn in one place for every verdict, so that they slide when it changes.
view Evidence() {
  <Headline/>
  <OneSidedWarning/>
  if @gap is some(gap) { <GapPicker current={gap.group}/> }
  if @pair is some(pair) {
    <div class="frame">
      <Plugs draft={workspace.draft} pair={pair}/>
    </div>
  }
  match workspace.verdict {
    :leaky(_) => if @gap is some(gap) and @pair is some(pair) {
      <GapFinding group={gap.group} pair={pair}/>
    }
    :sound(_) => <SoundFinding/>
    :unbuildable(role) => <UnbuildableFinding role={role}/>
  }
}

view Headline() {
  <h2 class.good={workspace.is_all_clear}>
    match workspace.verdict {
      :leaky(_) => {
        <Icon name={icons.unplug}/> "These two conform, and can’t talk"
      }
      :sound(_) => {
        <Icon name={icons.plug_zap}/> "Any two conforming products can talk"
      }
      :unbuildable(role) => { <Icon name={icons.ban}/> "No {role.name} can conform" }
    }
  </h2>
}

view GapPicker(current: GroupId) {
  <div class="gaps" role="group" aria-label="Groups with a gap">
    <span>"Show the gap in"</span>
    for gap in @gaps {
      <button
        class="plain"
        aria-pressed={gap.group == current}
        on.click={@chosen_group = gap.group}
      >
        {workspace.draft.groups[gap.group].name}
      </button>
    }
  </div>
}

view GapFinding(group: GroupId, pair: Pair) {
  <p class="finding">
    "In {workspace.draft.groups[group].name}, the sender has only "
    <b class="role-sender">{listed_in(group, pair.sender)}</b>
    " and the receiver has only "
    <b class="role-receiver">{listed_in(group, pair.receiver)}</b>
    "."
  </p>
  <RemedyList group={group}/>
}

view SoundFinding() {
  <p class="finding">
    "Whichever options their makers pick, a sender and a receiver share a feature in every "
    "essential group. These two have nothing to spare, and they still fit."
  </p>
  <div class="next row" class.good={workspace.is_all_clear}>
    <button on.click={workspace.show(:requirements)}>"See the requirements"</button>
    <button on.click={workspace.show(:checklist)}>"See the checklist"</button>
  </div>
}

view UnbuildableFinding(role: Role) {
  group = bare_group(workspace.draft, fullest(workspace.profile, role)) else return

  <p class="finding">
    "Every product needs something from {workspace.draft.groups[group].name}, but "
    if workspace.draft.members(group).is_empty() {
      "it has no features. Add one under Draft standard."
    } else {
      "all of it is forbidden for {role.plural}. Make one of its features optional or required."
    }
  </p>
}

fn listed_in(group: GroupId, product: Product) -> Text {
  listing(workspace.draft.names(workspace.draft.members(group).filter(id => product.has(id))))
}
