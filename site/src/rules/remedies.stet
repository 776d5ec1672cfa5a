// Ways to close a gap. A few likely ones are proposed, and the search decides which of them work.
import ./draft { FeatureId, GroupId }
import ./profile { Decision, Profile, Role, Status }
import ./search { fullest_conforming }
import ./verdict { failing_pair }
import ./wording { listing }

// Gives each of the features the same status, for each of the roles.
pub data Remedy { status: Status, features: List<FeatureId>, roles: List<Role> }

pub fn Remedy.applied_to(self, profile: Profile) -> Profile {
  var after = copy profile
  for role in @roles {
    for feature in @features { after.decide(Decision { role, feature, status: @status }) }
  }

  after
}

// Returns the remedies that work, starting with those that take away the fewest options.
pub fn remedies(profile: Profile, group: GroupId) -> List<Remedy> {
  cures = candidates(profile, group).filter(it => is_cure(profile, it.applied_to(profile), group))
  cures
    .filter(remedy => not cures.any(other => other.is_part_of(remedy)))
    .sorted_by(remedy => -count_options(remedy.applied_to(profile)))
}

fn Remedy.is_part_of(self, whole: Remedy) -> Bool {
  @status == whole.status and @features == whole.features and @roles.size < whole.roles.size
}

fn is_cure(before: Profile, after: Profile, group: GroupId) -> Bool {
  before.decisions.all(decision => after.decisions.has(decision))
    and Role.all.all(role => fullest_conforming(after, role) is not none)
    and failing_pair(after, group) is none
}

fn candidates(profile: Profile, group: GroupId) -> List<Remedy> {
  members = profile.standard.draft.members(group)

  // Both sides can agree on one feature.
  var found = members.map(id => {
    roles = Role.all.filter(role => not profile.requires(role, id))
    Remedy { status: :required, features: [id], roles }
  })

  // Or receivers can take all that a sender might use, or senders can keep to what's sure to be
  // taken.
  risky =
    members.filter(id => not profile.forbids(:sender, id) and not profile.requires(:receiver, id))
  liberal = Remedy { status: :required, features: risky, roles: [:receiver] }
  if not found.has(liberal) { found.push(liberal) }
  found.push(Remedy { status: :forbidden, features: risky, roles: [:sender] })
  found
}

fn count_options(profile: Profile) -> Int {
  features = profile.standard.draft.features
  Role.all.sum(role => features.count((id, _) => profile.status(role, id) == :optional))
}

pub fn Remedy.title(self, profile: Profile) -> Text {
  verb = if @status == :required { "Require" } else { "Forbid" }
  whom = if @roles is [role] { role.plural } else { "both" }
  "{verb} {listing(profile.standard.draft.names(@features))} for {whom}"
}

// Returns the features that the title doesn't name, but whose statuses would change too.
pub fn Remedy.side_effects(self, profile: Profile) -> List<FeatureId> {
  after = @applied_to(profile)
  profile.standard.draft.features.keys().filter(id => {
    not @features.has(id) and @roles.any(role => after.status(role, id) != profile.status(role, id))
  })
}
