// A profile keeps only what its editor decided. Every status is worked out from those decisions, so
// withdrawing one also releases whatever it had dragged along.
import json { Json }
import ./draft { Draft, FeatureId }
import ./standard { Standard, depends_on, is_self_contained }

pub table Role | title: Str | plural: Str {
  sender       | "Sender"   | "senders"
  receiver     | "Receiver" | "receivers"
}

// The keywords are those of RFC 2119.
pub table Status | title: Str  | keyword: Str {
  required       | "Required"  | "MUST"
  optional       | "Optional"  | "MAY"
  forbidden      | "Forbidden" | "MUST NOT"
}

pub Role is Json
pub Status is Json

pub data Decision is Json { role: Role, feature: FeatureId, status: Status }

pub type Profile { pub readonly standard: Standard, pub readonly decisions: List<Decision> }
  claim every decision in @decisions { @standard.draft.features.has(decision.feature) }
  claim is_tidy(@decisions)
  claim every a in @decisions {
    every b in @decisions { not rules_out(@standard, a, b) }
  }

pub fn Profile.new(take standard: Standard) -> Profile { Profile { standard, decisions: [] } }

// A feature is optional unless something says otherwise, so that isn't kept. Nor is a repeat.
spec fn is_tidy(decisions: [Decision]) -> Bool {
  every later in 0..decisions.size {
    decisions[later].status != :optional
      and every earlier in 0..later { decisions[earlier] != decisions[later] }
  }
}

// A requirement can't stand if something that it depends on is no longer required, nor a ban if
// something that depends on it is allowed. The claims use this and not `clash`, so that they would
// show up a mistake there.
pub spec fn overturns(draft: Draft, newer: Decision, older: Decision) -> Bool {
  newer.role == older.role and newer.status != older.status and match older.status {
    :required => depends_on(draft, older.feature, newer.feature)
    :optional => false
    :forbidden => depends_on(draft, newer.feature, older.feature)
  }
}

// A feature can't have a stronger status than something that it relies on.
fn rules_out(standard: Standard, strong: Decision, weak: Decision) -> Bool {
  strong.role == weak.role
    and Int(strong.status) < Int(weak.status)
    and standard.relies_on(strong.feature, weak.feature)
}

fn clash(standard: Standard, a: Decision, b: Decision) -> Bool {
  rules_out(standard, a, b) or rules_out(standard, b, a)
}

// Requiring a feature reaches down to its needs, and forbidding one reaches up to what needs it.
fn Profile.follows_from(self, cause: Decision, role: Role, id: FeatureId, status: Status) -> Bool {
  if cause.role != role or cause.status != status { return false }
  match status {
    :required => @standard.relies_on(cause.feature, id)
    :optional => false
    :forbidden => @standard.relies_on(id, cause.feature)
  }
}

pub fn Profile.requires(self, role: Role, id: FeatureId) -> Bool {
  @decisions.any(cause => @follows_from(cause, role, id, :required))
}

pub fn Profile.forbids(self, role: Role, id: FeatureId) -> Bool {
  @decisions.any(cause => @follows_from(cause, role, id, :forbidden))
}

pub fn Profile.status(self, role: Role, id: FeatureId) -> Status {
  claim (result == :required) == @requires(role, id)
  claim (result == :forbidden) == @forbids(role, id)

  proof @standard.reliance_is_complete()
  if @requires(role, id) { return :required }
  if @forbids(role, id) { :forbidden } else { :optional }
}

// Returns the features whose decisions give this one its status. That may include itself.
pub fn Profile.causes(self, role: Role, id: FeatureId) -> List<FeatureId> {
  status = @status(role, id)
  @decisions.filter(cause => @follows_from(cause, role, id, status)).map(cause => cause.feature)
}

// Returns the decisions about other features that would have to give way to this one.
pub fn Profile.overturned_by(self, decision: Decision) -> List<Decision> {
  require @standard.draft.features.has(decision.feature)
  claim every other in @decisions {
    result.has(other)
      == (other.feature != decision.feature and overturns(@standard.draft, decision, other))
  }

  claim every other in result { @decisions.has(other) }

  proof @standard.reliance_is_dependence()
  @decisions.filter(
    other => other.feature != decision.feature and clash(@standard, other, decision)
  )
}

// The newest decision wins, and any that it can't live with are withdrawn.
pub fn Profile.decide(edit self, decision: Decision) {
  require @standard.draft.features.has(decision.feature)
  claim @status(decision.role, decision.feature) == decision.status
  claim identical(@standard, old @standard)
  claim every other in old @decisions { @decisions.has(other) or other.role == decision.role }
  claim every other in old @decisions {
    @decisions.has(other) == not overturns(@standard.draft, decision, other)
  }

  claim every other in @decisions { other == decision or (old @decisions).has(other) }
  claim @decisions.has(decision) == (decision.status != :optional)

  proof @standard.reliance_is_dependence()
  var kept = @decisions.filter(other => not clash(@standard, other, decision))
  if decision.status != :optional and not kept.has(decision) { kept.push(decision) }
  @decisions = kept
}

// Keeps the same decisions about a changed draft. If a new need sets two at odds, the later one
// wins. They're taken newest first, so that one which is itself withdrawn takes no other with it.
pub fn Profile.carried_over(self, draft: Draft) -> Profile {
  claim identical(result.standard.draft, draft)

  // None is made up, and they stay in order.
  claim result.decisions == @decisions.filter(decision => result.decisions.has(decision))

  // One is lost just when its feature has gone, or a newer one that's kept overturns it.
  claim every at, older in @decisions {
    result.decisions.has(older)
      == (draft.features.has(older.feature) and every newer in @decisions[at + 1..] {
        not (result.decisions.has(newer) and overturns(draft, newer, older))
      })
  }

  standard = Standard(draft)
  proof standard.reliance_is_dependence()
  var kept = List<Decision>()
  for at, decision in reverse @decisions {
    invariant every it in kept { @decisions[at..].has(it) and draft.features.has(it.feature) }
    invariant kept == @decisions[at..].filter(it => kept.has(it))
    invariant is_tidy(kept)
    invariant every a in kept {
      every b in kept { not rules_out(standard, a, b) }
    }

    invariant every i in at..@decisions.size {
      kept.has(@decisions[i])
        == (draft.features.has(@decisions[i].feature) and every newer in @decisions[i + 1..] {
          not (kept.has(newer) and overturns(draft, newer, @decisions[i]))
        })
    }

    if not draft.features.has(decision.feature) { continue }
    if kept.any(newer => clash(standard, decision, newer)) { continue }
    spec before = kept
    kept.insert(0, decision)
    proof filter_same(@decisions[at + 1..], it => kept.has(it), it => before.has(it))
  }

  Profile { standard, decisions: kept }
}

pub data SavedProfile is Json { draft: Draft, decisions: List<Decision> }

spec fn is_consistent(saved: SavedProfile) -> Bool {
  every a in saved.decisions {
    saved.draft.features.has(a.feature)
      and every b in saved.decisions { not overturns(saved.draft, a, b) }
  }
}

// A file may have been written by hand, so its decisions are made again as it's read.
pub Profile is StandIn {
  fn stand_in(self) -> SavedProfile {
    SavedProfile { draft: @standard.draft, decisions: @decisions }
  }

  rejection = "has decisions that contradict each other, or that name a feature that isn't listed"

  fn from_stand_in(take saved: SavedProfile) -> Profile? {
    claim (result is not none) == is_consistent(saved)

    // No decision is lost or made up, and a file that the page wrote has them in their old order.
    claim if result is some(opened) {
      identical(opened.standard.draft, saved.draft) and every decision: Decision {
        opened.decisions.has(decision)
          == (saved.decisions.has(decision) and decision.status != :optional)
      }
    }

    claim if result is some(opened) and is_tidy(saved.decisions) {
      opened.decisions == saved.decisions
    }

    var profile = Profile(Standard(saved.draft))
    for at, decision in saved.decisions {
      invariant every made: Decision {
        profile.decisions.has(made)
          == (saved.decisions[..at].has(made) and made.status != :optional)
      }

      invariant if is_tidy(saved.decisions) { profile.decisions == saved.decisions[..at] }
      invariant every a in saved.decisions[..at] {
        saved.draft.features.has(a.feature)
          and every b in saved.decisions[..at] { not overturns(saved.draft, a, b) }
      }

      proof profile.standard.reliance_is_dependence()
      if not saved.draft.features.has(decision.feature) { return none }
      if saved.decisions.any(other => clash(profile.standard, other, decision)) { return none }
      profile.decide(decision)
    }

    profile
  }
}

// A copy has the same groups, features and decisions, each in the same order.
pub proof fn a_saved_profile_reads_back(saved: SavedProfile) {
  claim json.is_copy(json.try_decode<SavedProfile>(json.encode(saved)), saved)
  claim json.is_copy(json.try_decode<SavedProfile>(json.pretty(json.encode(saved))), saved)
}

pub proof fn a_saved_profile_opens_as_it_was(profile: Profile) {
  claim if Profile.from_stand_in(profile.stand_in()) returns outcome {
    outcome is some(opened)
      and identical(opened.standard.draft, profile.standard.draft)
      and opened.decisions == profile.decisions
  }
}

// Nothing is required or forbidden unless one of the editor's decisions makes it so.
pub proof fn every_status_has_a_cause(profile: Profile, role: Role, id: FeatureId) {
  require profile.standard.draft.features.has(id)
  claim (profile.status(role, id) == :required) == any cause in profile.decisions {
    cause.role == role
      and cause.status == :required
      and depends_on(profile.standard.draft, cause.feature, id)
  }

  claim (profile.status(role, id) == :forbidden) == any cause in profile.decisions {
    cause.role == role
      and cause.status == :forbidden
      and depends_on(profile.standard.draft, id, cause.feature)
  }

  profile.standard.reliance_is_dependence()
}

pub proof fn needs_follow_their_feature(
  profile: Profile,
  role: Role,
  id: FeatureId,
  need: FeatureId,
) {
  require profile.standard.draft.features.get(id) is some(feature) and feature.needs.has(need)
  claim if profile.status(role, id) == :required { profile.status(role, need) == :required }

  // Nobody is offered an option that they couldn't legally build.
  claim if profile.status(role, need) == :forbidden { profile.status(role, id) == :forbidden }

  profile.standard.reliance_is_complete()
}

pub proof fn nothing_is_required_and_forbidden(profile: Profile, role: Role, id: FeatureId) {
  claim not (profile.requires(role, id) and profile.forbids(role, id))

  // Otherwise a required feature would rely, through this one, on a forbidden one.
  profile.standard.reliance_is_complete()
}

// So renaming, moving or deleting features can't cost the editor a decision about another.
pub proof fn only_a_new_need_withdraws_a_decision(profile: Profile, changed: Draft) {
  require every id, now in changed.features {
    every need in now.needs {
      profile.standard.draft.features.get(id) is some(was) and was.needs.has(need)
    }
  }

  claim if profile.carried_over(changed) returns after {
    every decision in profile.decisions {
      after.decisions.has(decision) == changed.features.has(decision.feature)
    }
  }

  prove every ids: Set<FeatureId> {
    if is_self_contained(profile.standard.draft, ids) { is_self_contained(changed, ids) }
  }

  profile.standard.reliance_is_dependence()
  prove every a in profile.decisions {
    every b in profile.decisions { not overturns(profile.standard.draft, a, b) }
  }

  prove every a in profile.decisions {
    every b in profile.decisions { not overturns(changed, a, b) }
  }
}
