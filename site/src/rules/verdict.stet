// The answer to the page's question: could two conforming products still fail to talk?
import ./draft { GroupId }
import ./product { Product, conforms }
import ./profile { Profile, Role }
import ./search { DeadEnds, Pair, both_conform, fails_in, fullest_conforming, pull_apart }

// Two conforming products that share nothing in an essential group.
pub data Gap { key group: GroupId, pair: Pair }

pub type Verdict = unbuildable(Role) | leaky(List<Gap>) | sound(example: Pair)

pub fn Verdict.has_gap_in(self, group: GroupId) -> Bool {
  self is :leaky(gaps) and gaps.any(gap => gap.group == group)
}

pub spec fn always_meet_in(profile: Profile, group: GroupId) -> Bool {
  every pair: Pair { not fails_in(profile, group, pair) }
}

pub fn judge(profile: Profile) -> Verdict {
  claim terminates
  claim if result is :leaky(gaps) {
    not gaps.is_empty() and every gap in gaps { is_real(profile, gap) }
  }

  claim if result is :sound(example) { both_conform(profile, example) }
  claim if result is :unbuildable(role) {
    every product: Product { not conforms(profile, role, product) }
  }

  // The editor is never told that a group is safe when it isn't.
  claim every id, group in profile.standard.draft.groups {
    if group.is_essential and not result.has_gap_in(id) { always_meet_in(profile, id) }
  }

  sender = fullest_conforming(profile, :sender) else return :unbuildable(:sender)
  receiver = fullest_conforming(profile, :receiver) else return :unbuildable(:receiver)
  gaps = find_gaps(profile, profile.standard.draft.essential_groups())
  if gaps.is_empty() { :sound(Pair { sender, receiver }) } else { :leaky(gaps) }
}

spec fn is_real(profile: Profile, gap: Gap) -> Bool {
  profile.standard.draft.groups.get(gap.group) is some(group)
    and group.is_essential
    and fails_in(profile, gap.group, gap.pair)
}

fn find_gaps(profile: Profile, groups: [GroupId]) -> List<Gap> {
  claim every gap in result {
    groups.has(gap.group) and fails_in(profile, gap.group, gap.pair)
  }

  claim every group in groups {
    result.any(gap => gap.group == group) or always_meet_in(profile, group)
  }

  var gaps = List<Gap>()
  for group in groups {
    pair = failing_pair(profile, group) else continue
    gaps.push(Gap { group, pair })
  }

  gaps
}

pub fn failing_pair(profile: Profile, group: GroupId) -> Pair? {
  claim if result is some(pair) {
    fails_in(profile, group, pair)
  } else {
    always_meet_in(profile, group)
  }

  sender = try fullest_conforming(profile, :sender)
  receiver = try fullest_conforming(profile, :receiver)
  var dead_ends: DeadEnds = Map()
  pull_apart(profile, group, Pair { sender, receiver }, edit dead_ends)
}
