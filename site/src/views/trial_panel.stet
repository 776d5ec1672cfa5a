// The panel under the checklists, which shows whether the two ticked products can talk.
import icons { Icon }
import ../rules/draft { GroupId }
import ../rules/profile { Role }
import ../rules/search { fullest_conforming }
import ../rules/trial { try_products }
import ../rules/wording { listing }
import ../workspace
import ./plugs { Plugs }

// The plugs are drawn in one place for every answer, so that they slide when it changes.
pub view TrialPanel() {
  live trial = try_products(workspace.document)

  <section class="trial worktop dark screen-only" aria-label="These two products">
    <h3>"These two products"</h3>
    <p role="status" class.good={@trial is :drawn(_, [])}>
      match @trial {
        :nothing_to_check => "There’s nothing to check yet. Add an essential group under Draft standard."
        :unsettled(roles) => "{next_step(roles)}"
        :only_fitting(_, roles) => {
          <Icon name={icons.triangle_alert}/>
          "These two share a feature in every essential group, but {at_fault(roles)}."
        }
        :drawn(_, []) => { <Icon name={icons.plug_zap}/> "These two can talk." }
        :drawn(_, unshared) => {
          <Icon name={icons.unplug}/>
          "These two can’t talk: they have nothing in common in {any_of(unshared)}."
        }
      }
    </p>
    if @trial is :drawn(pair, _) | :only_fitting(pair, _) {
      <Plugs draft={workspace.draft} pair={pair}/>
    }
  </section>
}

fn any_of(groups: [GroupId]) -> Text {
  listing(groups.map(group => workspace.draft.groups[group].name), conjunction: "or")
}

fn at_fault(unsettled: [Role]) -> Text {
  if unsettled is [role] { "the {role.name} doesn’t conform" } else { "neither conforms" }
}

fn next_step(unsettled: [Role]) -> Text {
  for role in unsettled {
    if fullest_conforming(workspace.profile, role) is none {
      return "No {role.name} can conform to this profile as it stands. See why under Profile."
    }
  }

  unticked = unsettled.filter(role => workspace.document.ticked(role).is_empty())
  if unticked.is_empty() {
    "Settle {whose(unsettled)} checklist above. The plugs will appear once both products conform."
  } else {
    "Tick {whose(unticked)} features above, to see whether the two can talk."
  }
}

fn whose(roles: [Role]) -> Text { listing(roles.map(role => "the {role.name}’s")) }
