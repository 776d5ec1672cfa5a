// Puts into words what a decision does beyond the feature that it's about.
import ./profile { Decision, Profile, Role, Status, overturns }
import ./wording { listing }

// Lists the other statuses that changed, or is empty if none did.
pub fn ripple(before: Profile, after: Profile, decision: Decision) -> Text {
  (role, draft) = (decision.role, after.standard.draft)
  changed = draft.features.keys().filter(id => {
    id != decision.feature and before.status(role, id) != after.status(role, id)
  })

  var sentences = List<Text>()
  for status in Status.all {
    names = draft.names(changed.filter(id => after.status(role, id) == status))
    if names.is_empty() { continue }
    sentences.push("Now {status.name} for {role.plural}: {listing(names)}.")
  }

  sentences.join(" ")
}

// Explains which earlier decisions this one would withdraw, or is empty if it would withdraw none.
pub fn objection(profile: Profile, decision: Decision) -> Text {
  require profile.standard.draft.features.has(decision.feature)
  claim result.is_empty() == every other in profile.decisions {
    other.feature == decision.feature or not overturns(profile.standard.draft, decision, other)
  }

  overturned = profile.overturned_by(decision)
  if overturned.is_empty() { return "" }
  features = profile.standard.draft.features
  name = features[decision.feature].name
  sentences = overturned.map(earlier => {
    other = features[earlier.feature].name
    if earlier.status == :required {
      "You required {other}, which needs {name}."
    } else {
      "You forbade {other}, which {name} needs."
    }
  })

  those = if overturned.size == 1 { "that decision" } else { "those decisions" }
  "{sentences.join(" ")} This would withdraw {those}."
}

spec fn keeps_decisions(before: Profile, after: Profile) -> Bool {
  every decision in before.decisions {
    after.decisions.has(decision) or not after.standard.draft.features.has(decision.feature)
  }
}

spec fn keeps_statuses(before: Profile, after: Profile) -> Bool {
  every role: Role {
    every id, _ in before.standard.draft.features {
      if after.standard.draft.features.has(id) { before.status(role, id) == after.status(role, id) }
    }
  }
}

// Lists the decisions that a change to the draft has withdrawn, or is empty if there are none.
pub fn casualties(before: Profile, after: Profile) -> Text {
  claim result.is_empty() == (keeps_decisions(before, after) and keeps_statuses(before, after))

  features = after.standard.draft.features
  lost = before.decisions.filter(it => features.has(it.feature) and not after.decisions.has(it))
  if lost.is_empty() { return "" }
  phrases = lost.map(it => "{features[it.feature].name} {it.status.name} for {it.role.plural}")
  "That set decisions at odds, so the earlier ones were withdrawn: {listing(phrases)}."
}
