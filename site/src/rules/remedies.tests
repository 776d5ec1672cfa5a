import sim
import ./fixtures { Known, generated_profile, small_profile }
import ./generated { FeatureCount, any_profile }
import ./verdict { judge }

fn titles(profile: Profile, group: GroupId) -> List<Text> {
  remedies(profile, group).map(remedy => remedy.title(profile))
}

test "the remedy that leaves the most options comes first" {
  profile = small_profile([(:receiver, :required, "coap")])
  expect titles(profile, "transport")
    == ["Require HTTP for receivers", "Forbid HTTP for senders", "Require COAP for senders"]
}

test "a remedy isn't offered if it would leave no sender with a transport" {
  profile = small_profile([(:sender, :forbidden, "http"), (:receiver, :required, "json")])
  expect titles(profile, "encoding") == ["Require JSON for senders", "Require CBOR for receivers"]
}

test "a remedy closes its gap, opens no other, and overturns nothing" (
  choices: List<(Role, Status, Known)>,
  size: FeatureCount,
) {
  profile = each(generated_profile(choices), any_profile(size))
  :leaky(gaps) = judge(profile) else return
  for gap in gaps {
    for remedy in remedies(profile, gap.group) {
      after = remedy.applied_to(profile)
      expect profile.decisions.all(decision => after.decisions.has(decision))
      verdict = judge(after)
      expect verdict is not :unbuildable(_) and not verdict.has_gap_in(gap.group)
      if verdict is :leaky(left) {
        expect left.all(open => gaps.any(it => it.group == open.group))
      }
    }
  }
}

test "a gap has a remedy just when one of its features is open to both sides" (size: FeatureCount) {
  var profile = any_profile(size)
  draft = copy profile.standard.draft
  :leaky(gaps) = judge(profile) else return
  group = gaps[0].group
  expect remedies(profile, group).is_empty() == not is_any_open(profile, group)

  // Ban its features for one side or the other, until none is left open.
  for feature in draft.members(group) {
    profile.decide(Decision { role: sim.one_of(Role.all), feature, status: :forbidden })
    if not judge(profile).has_gap_in(group) { return }
    expect remedies(profile, group).is_empty() == not is_any_open(profile, group)
  }
}

fn is_any_open(profile: Profile, group: GroupId) -> Bool {
  members = profile.standard.draft.members(group)
  members.any(id => Role.all.all(role => profile.status(role, id) != :forbidden))
}

test "a remedy changes what its button says, and nothing else" (size: FeatureCount) {
  profile = any_profile(size)
  :leaky(gaps) = judge(profile) else return
  for remedy in gaps.flat_map(gap => remedies(profile, gap.group)) {
    after = remedy.applied_to(profile)
    named = remedy.features + remedy.side_effects(profile)
    for id, _ in profile.standard.draft.features {
      for role in Role.all {
        is_named = named.has(id) and remedy.roles.has(role)
        expect after.status(role, id)
          == if is_named { remedy.status } else { profile.status(role, id) }
      }
    }
  }
}
