// The panel under the checklists, which shows whether the two ticked products can talk.
import icons { Icon }
import ../rules/draft { GroupId }
import ../rules/profile { Role }
import ../rules/trial { try_products }
import ../rules/wording { listing, none_can_conform }
import ../workspace
import ./plugs { Plugs }

// The plugs are drawn in one place for every answer, so that they slide when it changes.
pub view TrialPanel() {
  live trial = try_products(workspace.document)

  <section class="trial worktop dark screen-only" aria-label="These two products">
    <h3>"These two products"</h3>
    <p role="status" class.good={@trial is :can_talk(_)}>
      match @trial {
        :nothing_to_check => "There’s nothing to check yet. Add an essential group under Draft standard."
        :unbuildable(role) => "{none_can_conform(role)} See why under Profile."
        :unsettled(at_fault) => "{next_step(at_fault)}"
        :only_fitting(_, at_fault) => {
          <Icon name={icons.triangle_alert}/>
          "These two share a feature in every essential group, but {blame(at_fault)}."
        }
        :can_talk(_) => { <Icon name={icons.plug_zap}/> "These two can talk." }
        :cannot_talk(_, unshared) => {
          <Icon name={icons.unplug}/>
          "These two can’t talk: they have nothing in common in {any_of(unshared)}."
        }
      }
    </p>
    if @trial.drawn() is some(pair) {
      <Plugs draft={workspace.draft} pair={pair}/>
    }
  </section>
}

fn any_of(groups: [GroupId]) -> Text {
  listing(groups.map(group => workspace.draft.groups[group].name), conjunction: "or")
}

fn blame(at_fault: [Role]) -> Text {
  if at_fault is [role] { "the {role.name} doesn’t conform" } else { "neither conforms" }
}

fn next_step(at_fault: [Role]) -> Text {
  unticked = at_fault.filter(role => workspace.document.ticked(role).is_empty())
  if unticked.is_empty() {
    "Settle {whose(at_fault)} checklist above. The plugs will appear once both products conform."
  } else {
    "Tick {whose(unticked)} features above, to see whether the two can talk."
  }
}

fn whose(roles: [Role]) -> Text { listing(roles.map(role => "the {role.name}’s")) }
