// Puts into words what a decision, or an edit of the draft, does beyond the feature that it's
// about.
import ./draft { FeatureId }
import ./profile { Decision, Profile, Role, Status, overturns }
import ./wording { listing }

// Lists the other statuses that changed, or is empty if none did.
pub fn ripple(before: Profile, after: Profile, decision: Decision) -> Text {
  (role, draft) = (decision.role, after.standard.draft)
  changed = draft.features.keys().filter(id => {
    id != decision.feature and before.status(role, id) != after.status(role, id)
  })

  new_statuses(after, role, changed).join(" ")
}

// Returns a sentence for each status that any of these features has.
fn new_statuses(profile: Profile, role: Role, changed: [FeatureId]) -> List<Text> {
  claim result.is_empty() == changed.is_empty()

  Status.all.filter_map(status => {
    names = profile.standard.draft.names(changed.filter(id => profile.status(role, id) == status))
    if names.is_empty() { return none }
    "Now {status.name} for {role.plural}: {listing(names)}."
  })
}

// Explains which earlier decisions this one would withdraw, or is empty if it would withdraw none.
pub fn objection(profile: Profile, decision: Decision) -> Text {
  require profile.standard.draft.features.has(decision.feature)
  claim result.is_empty() == every other in profile.decisions {
    other.feature == decision.feature or not overturns(profile.standard.draft, decision, other)
  }

  overturned = profile.overturned_by(decision)
  if overturned.is_empty() { return "" }
  features = profile.standard.draft.features
  name = features[decision.feature].name
  sentences = overturned.map(earlier => {
    other = features[earlier.feature].name
    if earlier.status == :required {
      "You required {other}, which needs {name}."
    } else {
      "You forbade {other}, which {name} needs."
    }
  })

  those = if overturned.size == 1 { "that decision" } else { "those decisions" }
  "{sentences.join(" ")} This would withdraw {those}."
}

spec fn keeps_decisions(before: Profile, after: Profile) -> Bool {
  every decision in before.decisions {
    after.decisions.has(decision) or not after.standard.draft.features.has(decision.feature)
  }
}

spec fn keeps_statuses(before: Profile, after: Profile, role: Role) -> Bool {
  every id, _ in before.standard.draft.features {
    if after.standard.draft.features.has(id) { before.status(role, id) == after.status(role, id) }
  }
}

// Says which decisions a change to the draft has withdrawn, and which statuses it has changed.
pub fn edit_notice(before: Profile, after: Profile) -> Text? {
  claim (result is none)
    == (keeps_decisions(before, after) and every role: Role { keeps_statuses(before, after, role) })

  sentences = casualties(before, after)
    + new_statuses(after, :sender, shifted(before, after, :sender))
    + new_statuses(after, :receiver, shifted(before, after, :receiver))
  if sentences.is_empty() { none } else { sentences.join(" ") }
}

fn casualties(before: Profile, after: Profile) -> List<Text> {
  claim result.is_empty() == keeps_decisions(before, after)

  features = after.standard.draft.features
  lost = before.decisions.filter(it => features.has(it.feature) and not after.decisions.has(it))
  if lost.is_empty() { return [] }
  phrases = lost.map(it => "{features[it.feature].name} {it.status.name} for {it.role.plural}")
  ["That set decisions at odds, so the earlier ones were withdrawn: {listing(phrases)}."]
}

// Returns the features that remain and get another status, in the table's new order.
pub fn shifted(before: Profile, after: Profile, role: Role) -> List<FeatureId> {
  claim every id: FeatureId {
    result.count_of(id)
      == if before.standard.draft.features.has(id)
          and after.standard.draft.features.has(id)
          and before.status(role, id) != after.status(role, id) {
            1
          } else {
            0
          }
  }

  claim result.is_empty() == keeps_statuses(before, after, role)

  after.standard.draft.in_order().filter(
    id => before.standard.draft.features.has(id)
      and before.status(role, id) != after.status(role, id)
  )
}
