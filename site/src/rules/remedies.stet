// Ways to close a gap. A few likely ones are proposed, and the search decides which of them work.
import ./draft { FeatureId, GroupId }
import ./product { Product, conforms }
import ./profile { Decision, Profile, Role, Status }
import ./ripple { changed_statuses }
import ./search { Pair, fails_in, fullest_conforming, leaves_a_choice }
import ./verdict { always_meet_in, failing_pair }
import ./wording { listing }

// Gives each of the features the same status, for each of the roles.
pub data Remedy { status: Status, features: List<FeatureId>, roles: List<Role> }

pub fn Remedy.applied_to(self, profile: Profile) -> Profile {
  claim identical(result.standard, profile.standard)

  claim every made in result.decisions { profile.decisions.has(made) or made.status == @status }
  claim if requires_only_open_features(profile, self) {
    only_adds_decisions(profile, result) and every role in @roles {
      every feature in @features {
        result.decisions.has(Decision { role, feature, status: :required })
      }
    }
  }

  decisions =
    @roles.flat_map(role => @features.map(feature => Decision { role, feature, status: @status }))
  var after = copy profile
  for at, decision in decisions {
    invariant identical(after.standard, profile.standard)
    invariant every made in after.decisions {
      profile.decisions.has(made) or made.status == @status
    }

    invariant if requires_only_open_features(profile, self) {
      only_adds_decisions(profile, after)
        and every made in decisions[..at] { after.decisions.has(made) }
    }

    proof profile.standard.reliance_is_dependence()
    prove decision.status == @status and @features.has(decision.feature)
    after.decide(decision)
  }

  after
}

spec fn requires_only_open_features(profile: Profile, remedy: Remedy) -> Bool {
  remedy.status == :required and every id in remedy.features { is_open_to_both(profile, id) }
}

// Whether the remedy requires this feature of each side that doesn't have to have it yet.
spec fn agrees_on(profile: Profile, remedy: Remedy, id: FeatureId) -> Bool {
  remedy.status == :required
    and remedy.features == [id]
    and every role: Role { remedy.roles.has(role) or profile.requires(role, id) }
}

spec fn only_adds_decisions(before: Profile, after: Profile) -> Bool {
  identical(after.standard, before.standard)
    and every decision in before.decisions { after.decisions.has(decision) }
}

spec fn is_buildable(profile: Profile) -> Bool {
  every role: Role {
    any product: Product { conforms(profile, role, product) }
  }
}

spec fn closes_gap(before: Profile, after: Profile, group: GroupId) -> Bool {
  only_adds_decisions(before, after) and is_buildable(after) and always_meet_in(after, group)
}

spec fn is_open_to_both(profile: Profile, id: FeatureId) -> Bool {
  not profile.forbids(:sender, id) and not profile.forbids(:receiver, id)
}

spec fn has_open_feature(profile: Profile, group: GroupId) -> Bool {
  any id, feature in profile.standard.draft.features {
    feature.group == group and is_open_to_both(profile, id)
  }
}

// Returns the remedies that work, starting with those that take away the fewest options.
pub fn remedies(profile: Profile, group: GroupId) -> List<Remedy> {
  claim every remedy in result { closes_gap(profile, remedy.applied_to(profile), group) }

  // When there's no remedy, the page says that no feature is open to both sides.
  claim if is_buildable(profile) { result.is_empty() == not has_open_feature(profile, group) }

  cures = candidates(profile, group).filter(remedy => is_cure(profile, remedy, group))

  // The cure with the fewest roles is never left out below.
  prove if cures.min_by(remedy => remedy.roles.size) is some(least) {
    cures.has(least) and not cures.any(other => other.is_part_of(least))
  }

  cures
    .filter(remedy => not cures.any(other => other.is_part_of(remedy)))
    .sorted_by(remedy => -count_options(remedy.applied_to(profile)))
}

fn Remedy.is_part_of(self, whole: Remedy) -> Bool {
  @status == whole.status and @features == whole.features and @roles.size < whole.roles.size
}

fn is_cure(profile: Profile, remedy: Remedy, group: GroupId) -> Bool {
  claim result == closes_gap(profile, remedy.applied_to(profile), group)
  claim if result { has_open_feature(profile, group) }

  // Agreeing on an open feature always works.
  claim every id, feature in profile.standard.draft.features {
    if feature.group == group and is_open_to_both(profile, id) and agrees_on(profile, remedy, id) {
      result or not is_buildable(profile)
    }
  }

  after = remedy.applied_to(profile)

  // Requiring more forbids nothing, so something can still be built.
  prove if remedy.status == :required and is_buildable(profile) {
    every role: Role { leaves_a_choice(after, role) }
  }

  // Both sides then have to have the feature, so every pair shares it.
  prove every id, feature in profile.standard.draft.features {
    if feature.group == group and is_open_to_both(profile, id) and agrees_on(profile, remedy, id) {
      only_adds_decisions(profile, after) and always_meet_in(after, group)
    }
  } by {
    prove requires_only_open_features(profile, remedy)
    prove after.requires(:sender, id)
    prove after.requires(:receiver, id)
  }

  proof a_closed_gap_had_an_open_feature(profile, after, group)
  profile.decisions.all(decision => after.decisions.has(decision))
    and Role.all.all(role => fullest_conforming(after, role) is not none)
    and failing_pair(after, group) is none
}

fn candidates(profile: Profile, group: GroupId) -> List<Remedy> {
  claim every id, feature in profile.standard.draft.features {
    if feature.group == group {
      any remedy in result { agrees_on(profile, remedy, id) }
    }
  }

  members = profile.standard.draft.members(group)

  // Both sides can agree on one feature.
  var found = members.map(id => {
    roles = Role.all.filter(role => not profile.requires(role, id))
    Remedy { status: :required, features: [id], roles }
  })

  // Or receivers can take all that a sender might use, or senders can keep to what's sure to be
  // taken.
  risky =
    members.filter(id => not profile.forbids(:sender, id) and not profile.requires(:receiver, id))
  liberal = Remedy { status: :required, features: risky, roles: [:receiver] }
  if not found.has(liberal) { found.push(liberal) }
  found.push(Remedy { status: :forbidden, features: risky, roles: [:sender] })
  found
}

fn count_options(profile: Profile) -> Int {
  features = profile.standard.draft.features
  Role.all.sum(role => features.count((id, _) => profile.status(role, id) == :optional))
}

pub fn Remedy.title(self, profile: Profile) -> Text {
  verb = if @status == :required { "Require" } else { "Forbid" }
  whom = if @roles is [role] { role.plural } else { "both" }
  "{verb} {listing(profile.standard.draft.names(@features))} for {whom}"
}

// Returns the features that the title doesn't name, but whose statuses would change too.
pub fn Remedy.side_effects(self, profile: Profile) -> List<FeatureId> {
  changed_statuses(profile, @applied_to(profile), @roles, :as_stored)
    .filter(id => not @features.has(id))
}

// A remedy only adds decisions, so this is why it can't open another gap.
pub proof fn deciding_more_opens_no_gap(before: Profile, after: Profile, group: GroupId) {
  require only_adds_decisions(before, after)
  claim if always_meet_in(before, group) { always_meet_in(after, group) }
}

proof fn a_closed_gap_had_an_open_feature(before: Profile, after: Profile, group: GroupId) {
  claim if closes_gap(before, after, group) { has_open_feature(before, group) }

  if closes_gap(before, after, group) {
    prove any sender: Product { conforms(after, :sender, sender) }
    prove any receiver: Product { conforms(after, :receiver, receiver) }
    prove every sender: Product {
      every receiver: Product {
        if conforms(after, :sender, sender) and conforms(after, :receiver, receiver) {
          has_open_feature(after, group)
        }
      }
    } by {
      prove not fails_in(after, group, Pair { sender, receiver })
    }
  }
}
