// What a decision, or an edit of the draft, does beyond the feature that it's about. Each function
// that puts this into words returns none if there's nothing to say.
import ./draft { FeatureId }
import ./profile { Decision, Profile, Role, Status, overturns }
import ./wording { listing }

// The table goes group by group. A draft stores its features in one list, in the order that they
// were added, imported or rearranged, so there its groups may be mixed.
//
// A decision's notice and a remedy's side effects are `as_stored`. An edit's notice and an import's
// preview are `as_in_table`.
pub type Order = as_stored | as_in_table

spec fn has_changed(before: Profile, after: Profile, role: Role, id: FeatureId) -> Bool {
  before.standard.draft.features.has(id)
    and after.standard.draft.features.has(id)
    and before.status(role, id) != after.status(role, id)
}

spec fn keeps_statuses(before: Profile, after: Profile, role: Role) -> Bool {
  every id, _ in before.standard.draft.features {
    if after.standard.draft.features.has(id) { before.status(role, id) == after.status(role, id) }
  }
}

// Returns the features that remain and get another status for any of these roles. The order is that
// of the later draft.
pub fn changed_statuses(
  before: Profile,
  after: Profile,
  roles: [Role],
  order: Order,
) -> List<FeatureId> {
  claim every id: FeatureId {
    result.count_of(id)
      == if (any role in roles { has_changed(before, after, role, id) }) { 1 } else { 0 }
  }

  claim result.is_empty() == every role in roles { keeps_statuses(before, after, role) }

  draft = after.standard.draft
  ids = if order == :as_stored { draft.features.keys() } else { draft.in_order() }
  ids.filter(id => {
    before.standard.draft.features.has(id)
      and roles.any(role => before.status(role, id) != after.status(role, id))
  })
}

// Says which earlier decisions this one would withdraw, for the question that's asked first.
pub fn overturn_warning(profile: Profile, decision: Decision) -> Text? {
  require profile.standard.draft.features.has(decision.feature)
  claim (result is none) == every other in profile.decisions {
    other.feature == decision.feature or not overturns(profile.standard.draft, decision, other)
  }

  overturned = profile.overturned_by(decision)
  if overturned.is_empty() { return none }
  features = profile.standard.draft.features
  name = features[decision.feature].name
  sentences = overturned.map(earlier => {
    other = features[earlier.feature].name
    if earlier.status == :required {
      "You required {other}, which needs {name}."
    } else {
      "You forbade {other}, which {name} needs."
    }
  })

  those = if overturned.size == 1 { "that decision" } else { "those decisions" }
  "{sentences.join(" ")} This would withdraw {those}."
}

// Says which other features' statuses a decision has changed.
pub fn decision_notice(before: Profile, after: Profile, decision: Decision) -> Text? {
  changed = changed_statuses(before, after, [decision.role], :as_stored)
  status_news(after, decision.role, changed.filter(id => id != decision.feature))
}

// The only decisions that are lost are about features that have gone.
spec fn keeps_remaining_decisions(before: Profile, after: Profile) -> Bool {
  every decision in before.decisions {
    after.decisions.has(decision) or not after.standard.draft.features.has(decision.feature)
  }
}

// Says which decisions an edit of the draft has withdrawn, and which statuses it has changed.
pub fn edit_notice(before: Profile, after: Profile) -> Text? {
  claim (result is none)
    == (keeps_remaining_decisions(before, after)
      and every role: Role { keeps_statuses(before, after, role) })

  paragraph([
    withdrawal_news(before, after),
    status_news(after, :sender, changed_statuses(before, after, [:sender], :as_in_table)),
    status_news(after, :receiver, changed_statuses(before, after, [:receiver], :as_in_table)),
  ])
}

fn withdrawal_news(before: Profile, after: Profile) -> Text? {
  claim (result is none) == keeps_remaining_decisions(before, after)

  features = after.standard.draft.features
  lost = before.decisions.filter(it => features.has(it.feature) and not after.decisions.has(it))
  if lost.is_empty() { return none }
  phrases = lost.map(it => "{features[it.feature].name} {it.status.name} for {it.role.plural}")
  "That set decisions at odds, so the earlier ones were withdrawn: {listing(phrases)}."
}

// Has a sentence for each status that any of these features now has.
fn status_news(profile: Profile, role: Role, changed: [FeatureId]) -> Text? {
  claim (result is none) == changed.is_empty()

  paragraph(Status.all.map(status => {
    names = profile.standard.draft.names(changed.filter(id => profile.status(role, id) == status))
    if names.is_empty() { return none }
    some("Now {status.name} for {role.plural}: {listing(names)}.")
  }))
}

fn paragraph(sentences: [Text?]) -> Text? {
  claim (result is none) == every sentence in sentences { sentence is none }

  said = sentences.filter_map(sentence => sentence)
  if said.is_empty() { none } else { said.join(" ") }
}
