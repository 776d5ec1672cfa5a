// These watch the search's cost. They count its dead ends, which don't depend on the machine. A
// group of 12 features has 4,096 if they're taken in the worst order.
import sim
import ./draft { Group, max_group_size }
import ./fixtures { add }
import ./profile { Decision }
import ./standard { Standard }

// Has full, essential groups of optional features. Each feature needs those at some places in the
// next group, and they take turns through the lists of places in `needs`.
fn ladder(groups: Int, needs: [List<Int>]) -> Profile {
  var draft = Draft()
  for group in 0..groups { draft.put_group("{group}", Group { name: "{group}" }) }
  for group in reverse 0..groups {
    for place in 0..max_group_size {
      next = needs[place % needs.size].map(need => "{group + 1}.{need}")
      add(
        edit draft,
        "{group}",
        "{group}.{place}",
        needs: if group + 1 < groups { next } else { [] },
      )
    }
  }

  Profile(Standard(draft))
}

data Outcome { has_gap: Bool, dead_ends: Int }

fn search_in(profile: Profile, group: GroupId) -> Outcome {
  sender = fullest_conforming(profile, :sender) else panic("a sender can conform")
  receiver = fullest_conforming(profile, :receiver) else panic("a receiver can conform")
  var dead_ends: DeadEnds = Map()
  found = pull_apart(profile, group, Pair { sender, receiver }, edit dead_ends)
  Outcome { has_gap: found is not none, dead_ends: dead_ends.values().sum() }
}

test "a required feature settles a group at once" {
  var profile = ladder(1, [[]])
  feature = "0.{each(0..max_group_size)}"
  for role in Role.all {
    profile.decide(Decision { role, feature, status: :required })
  }

  expect search_in(profile, "0") == Outcome { has_gap: false, dead_ends: 2 }
}

test "a feature that a whole group needs is soon found, wherever it's listed" {
  profile = ladder(6, [[each(0..max_group_size)]])
  expect search_in(profile, "0") == Outcome { has_gap: true, dead_ends: 1 }
  for group in 1..6 {
    outcome = search_in(profile, "{group}")
    expect not outcome.has_gap and 2 <= outcome.dead_ends <= 24
  }
}

type Place = Int where 0 <= it < max_group_size

test "so are three features of which every product needs two" (a: Place, b: Place, c: Place) {
  outcome = search_in(ladder(2, [[a, b], [b, c], [a, c]]), "1")
  expect not outcome.has_gap and outcome.dead_ends <= 64
}

test "needs that are tangled at random stay well short of the worst case" (most_needs: Place) {
  needs = List.filled_by(max_group_size, _ => {
    Set.of(List.filled_by(most_needs, _ => Sim.below(max_group_size))).keys()
  })

  expect search_in(ladder(2, needs), "1").dead_ends <= 512
}

// This was found by changing one need at a time, and keeping each change that added dead ends.
test "so does the hardest draft that's known" {
  profile = ladder(2, [
    [3, 4, 7, 9], [7, 8, 9, 11], [1, 2, 6, 7, 8], [1, 3, 8, 10, 11], [1, 7, 11], [4, 5, 7, 8, 11],
    [4, 5, 7, 10], [2, 3, 4, 11], [5, 6, 9, 11], [1, 2, 5, 9], [0, 1, 3, 4, 5, 9], [1, 3, 6, 8, 10],
  ])
  outcome = search_in(profile, "1")
  expect not outcome.has_gap and outcome.dead_ends <= 700
}
