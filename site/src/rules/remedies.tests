import ./fixtures { Known, generated_profile, small_profile }
import ./verdict { judge }

fn titles(profile: Profile, group: GroupId) -> List<Text> {
  remedies(profile, group).map(remedy => remedy.title(profile))
}

test "the remedy that leaves the most options comes first" {
  profile = small_profile([(:receiver, :required, "coap")])
  expect titles(profile, "transport")
    == ["Require HTTP for receivers", "Forbid HTTP for senders", "Require COAP for senders"]
}

test "a remedy isn't offered if it would leave no sender with a transport" {
  profile = small_profile([(:sender, :forbidden, "http"), (:receiver, :required, "json")])
  expect titles(profile, "encoding") == ["Require JSON for senders", "Require CBOR for receivers"]
}

test "a remedy closes its gap, opens no other, and overturns nothing" (
  choices: List<(Role, Status, Known)>,
) {
  profile = generated_profile(choices)
  :leaky(gaps) = judge(profile) else return
  for gap in gaps {
    for remedy in remedies(profile, gap.group) {
      after = remedy.applied_to(profile)
      expect profile.decisions.all(decision => after.decisions.has(decision))
      verdict = judge(after)
      expect verdict is not :unbuildable(_) and not verdict.has_gap_in(gap.group)
      if verdict is :leaky(left) {
        expect left.all(open => gaps.any(it => it.group == open.group))
      }
    }
  }
}
