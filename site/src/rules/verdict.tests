import ./draft { Draft, Group }
import ./fixtures { add, pair_of, small_profile }
import ./profile { Decision, Status }
import ./search { trimmed }
import ./standard { Standard }

fn open_groups(profile: Profile) -> List<GroupId> {
  verdict = judge(profile)
  profile.standard.draft.groups.keys().filter(group => verdict.has_gap_in(group))
}

expect open_groups(small_profile([])) == ["encoding", "transport"]

test "a trimmed pair is as bare as it can be, and meets wherever else it can" {
  profile = small_profile([(:sender, :required, "http"), (:receiver, :required, "http")])
  pair = pair_of(["http", "cbor"], ["http", "json"])
  :leaky(gaps) = judge(profile) else panic("there should be a gap")
  expect gaps.map(gap => gap.group) == ["encoding"]
  expect trimmed(profile, gaps[0].pair) == pair
}

test "a group can be safe with nothing in it required, through what another group needs" {
  profile = small_profile([(:sender, :forbidden, "http"), (:receiver, :forbidden, "http")])
  :sound(example) = judge(profile) else panic("there should be no gap")
  expect trimmed(profile, example) == pair_of(["coap", "cbor"], ["coap", "cbor"])
}

test "a receiver that takes everything closes the gap by itself" {
  profile = small_profile([(:receiver, :required, "json"), (:receiver, :required, "cbor")])
  expect open_groups(profile) == ["transport"]
}

test "a profile that nothing can conform to isn't called sound" {
  profile = small_profile([(:receiver, :forbidden, "http"), (:receiver, :forbidden, "cbor")])
  expect judge(profile) == :unbuildable(:receiver)
}

type Index = Int where 0 <= it < 6

// Features 0 to 2 are in group "a", 3 and 4 are in "b", and 5 is an extra.
fn tangled_draft(needs: [(Index, Index)]) -> Draft {
  var draft = Draft()
  for id in ["a", "b", "c"] {
    draft.put_group(id, Group { name: id, is_essential: id != "c" })
  }

  homes = ["a", "a", "a", "b", "b", "c"]
  for index, home in homes { add(edit draft, home, "{index}") }
  for index, home in homes {
    own = needs.filter(need => need.0 == index).map(need => "{need.1}")
    add(edit draft, home, "{index}", needs: own)
  }

  draft
}

// Tries all 64 products, each as a mask of bits, against the statuses that the page would show.
fn conforming_masks(profile: Profile, role: Role, needs: [(Index, Index)]) -> List<Int> {
  List.filled_by(64, mask => mask).filter(mask => {
    obeys = [0, 1, 2, 3, 4, 5].all(index => {
      profile.status(role, "{index}") != if has_bit(mask, index) { :forbidden } else { :required }
    })

    is_whole = needs.all(((from, to)) => has_bit(mask, to) or not has_bit(mask, from))
    obeys and is_whole and (mask & 0b000111) != 0 and (mask & 0b011000) != 0
  })
}

fn has_bit(mask: Int, index: Int) -> Bool { ((mask >> index) & 1) == 1 }

test "the verdict agrees with trying every pair" (
  links: List<(Index, Index)>,
  choices: List<(Role, Status, Index)>,
) {
  var profile = Profile(Standard(tangled_draft(links)))
  for (role, status, index) in choices {
    profile.decide(Decision { role, feature: "{index}", status })
  }

  senders = conforming_masks(profile, :sender, links)
  receivers = conforming_masks(profile, :receiver, links)
  verdict = judge(profile)
  expect (verdict is :unbuildable(_)) == (senders.is_empty() or receivers.is_empty())
  for (group, bits) in [("a", 0b000111), ("b", 0b011000)] {
    can_fail = senders.any(sender => receivers.any(receiver => (sender & receiver & bits) == 0))
    expect verdict.has_gap_in(group) == can_fail
  }
}
