// A profile keeps only what its editor decided. Every status is worked out from those decisions, so
// withdrawing one also releases whatever it had dragged along.
import json { Json }
import ./draft { Draft, FeatureId }
import ./standard { Standard }

pub table Role | title: Str | plural: Str {
  sender       | "Sender"   | "senders"
  receiver     | "Receiver" | "receivers"
}

// The keywords are those of RFC 2119.
pub table Status | title: Str  | keyword: Str {
  required       | "Required"  | "MUST"
  optional       | "Optional"  | "MAY"
  forbidden      | "Forbidden" | "MUST NOT"
}

pub Role is Json
pub Status is Json

pub data Decision is Json { role: Role, feature: FeatureId, status: Status }

pub type Profile { pub readonly standard: Standard, pub readonly decisions: List<Decision> }
  claim every decision in @decisions { @standard.draft.features.has(decision.feature) }
  claim every a in @decisions {
    every b in @decisions { not rules_out(@standard, a, b) }
  }

pub fn Profile.new(take standard: Standard) -> Profile { Profile { standard, decisions: [] } }

// A feature can't have a stronger status than something that it relies on.
fn rules_out(standard: Standard, strong: Decision, weak: Decision) -> Bool {
  strong.role == weak.role
    and Int(strong.status) < Int(weak.status)
    and standard.relies_on(strong.feature, weak.feature)
}

fn clash(standard: Standard, a: Decision, b: Decision) -> Bool {
  rules_out(standard, a, b) or rules_out(standard, b, a)
}

// Requiring a feature reaches down to its needs, and forbidding one reaches up to what needs it.
fn Profile.follows_from(self, cause: Decision, role: Role, id: FeatureId, status: Status) -> Bool {
  if cause.role != role or cause.status != status { return false }
  match status {
    :required => @standard.relies_on(cause.feature, id)
    :optional => false
    :forbidden => @standard.relies_on(id, cause.feature)
  }
}

pub fn Profile.requires(self, role: Role, id: FeatureId) -> Bool {
  @decisions.any(cause => @follows_from(cause, role, id, :required))
}

pub fn Profile.forbids(self, role: Role, id: FeatureId) -> Bool {
  @decisions.any(cause => @follows_from(cause, role, id, :forbidden))
}

pub fn Profile.status(self, role: Role, id: FeatureId) -> Status {
  claim (result == :required) == @requires(role, id)
  claim (result == :forbidden) == @forbids(role, id)

  proof @standard.reliance_is_complete()
  if @requires(role, id) { return :required }
  if @forbids(role, id) { :forbidden } else { :optional }
}

// Returns the features whose decisions give this one its status. That may include itself.
pub fn Profile.causes(self, role: Role, id: FeatureId) -> List<FeatureId> {
  status = @status(role, id)
  @decisions.filter(cause => @follows_from(cause, role, id, status)).map(cause => cause.feature)
}

// Returns the decisions about other features that would have to give way to this one.
pub fn Profile.overturned_by(self, decision: Decision) -> List<Decision> {
  @decisions.filter(
    other => other.feature != decision.feature and clash(@standard, other, decision)
  )
}

// The newest decision wins, and any that it can't live with are withdrawn.
pub fn Profile.decide(edit self, decision: Decision) {
  require @standard.draft.features.has(decision.feature)
  claim @status(decision.role, decision.feature) == decision.status
  claim identical(@standard, old @standard)
  claim every other in old @decisions { @decisions.has(other) or other.role == decision.role }
  claim every other in old @decisions { @decisions.has(other) or clash(@standard, other, decision) }
  claim every other in @decisions { other == decision or (old @decisions).has(other) }

  var kept = @decisions.filter(other => not clash(@standard, other, decision))
  if decision.status != :optional and not kept.has(decision) { kept.push(decision) }
  @decisions = kept
}

// Makes the same decisions about a changed draft. If a new need sets two at odds, the later one
// wins.
pub fn Profile.carried_over(self, draft: Draft) -> Profile {
  var profile = Profile(Standard(draft))
  for decision in @decisions {
    if draft.features.has(decision.feature) { profile.decide(decision) }
  }

  profile
}

pub data SavedProfile is Json { draft: Draft, decisions: List<Decision> }

// A file may have been written by hand, so its decisions are made again as it's read.
pub Profile is StandIn {
  fn stand_in(self) -> SavedProfile {
    SavedProfile { draft: @standard.draft, decisions: @decisions }
  }

  rejection = "has decisions that contradict each other, or that name a feature that isn't listed"

  fn from_stand_in(take saved: SavedProfile) -> Profile? {
    var profile = Profile(Standard(saved.draft))
    for decision in saved.decisions {
      if not saved.draft.features.has(decision.feature) { return none }
      if saved.decisions.any(other => clash(profile.standard, other, decision)) { return none }
      profile.decide(decision)
    }

    profile
  }
}

pub proof fn needs_follow_their_feature(
  profile: Profile,
  role: Role,
  id: FeatureId,
  need: FeatureId,
) {
  require profile.standard.draft.features.get(id) is some(feature) and feature.needs.has(need)
  claim if profile.status(role, id) == :required { profile.status(role, need) == :required }

  // Nobody is offered an option that they couldn't legally build.
  claim if profile.status(role, need) == :forbidden { profile.status(role, id) == :forbidden }

  profile.standard.reliance_is_complete()
}

pub proof fn nothing_is_required_and_forbidden(profile: Profile, role: Role, id: FeatureId) {
  claim not (profile.requires(role, id) and profile.forbids(role, id))

  profile.standard.reliance_is_complete()
}
