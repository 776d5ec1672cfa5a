// The search for two conforming products that have nothing in common in some group.
//
// It starts from the two products that have all that they're allowed. While they still share a
// feature of the group, one of them has to give it up, so it tries both ways. The order in which it
// takes the features can't change the verdict, but it decides how long that takes.
import ./draft { Draft, FeatureId, GroupId }
import ./product { Product, conforms, fullest, is_conforming, without }
import ./profile { Profile, Role }
import ./standard { is_self_contained }

pub data Pair { sender: Product, receiver: Product }

pub fn Pair.shares(self, id: FeatureId) -> Bool { @sender.has(id) and @receiver.has(id) }

pub fn Pair.meets_in(self, draft: Draft, group: GroupId) -> Bool {
  @sender.any(id => draft.is_in(id, group) and @receiver.has(id))
}

pub spec fn both_conform(profile: Profile, pair: Pair) -> Bool {
  conforms(profile, :sender, pair.sender) and conforms(profile, :receiver, pair.receiver)
}

pub spec fn fails_in(profile: Profile, group: GroupId, pair: Pair) -> Bool {
  both_conform(profile, pair) and every id, feature in profile.standard.draft.features {
    not (feature.group == group and pair.sender.has(id) and pair.receiver.has(id))
  }
}

spec fn is_within(part: Product, whole: Product) -> Bool {
  every id in part { whole.has(id) }
}

// Whether each essential group has something that isn't forbidden.
pub spec fn leaves_a_choice(profile: Profile, role: Role) -> Bool {
  every id, group in profile.standard.draft.groups {
    if group.is_essential {
      any member, feature in profile.standard.draft.features {
        feature.group == id and not profile.forbids(role, member)
      }
    }
  }
}

// Returns none if no product at all can conform.
pub fn fullest_conforming(profile: Profile, role: Role) -> Product? {
  claim (result is not none) == leaves_a_choice(profile, role)
  claim if result is some(found) { conforms(profile, role, found) }
  claim every other: Product {
    if conforms(profile, role, other) { result is some(found) and is_within(other, found) }
  }

  product = fullest(profile, role)
  prove is_self_contained(profile.standard.draft, product) by {
    profile.standard.reliance_is_complete()
  }

  if is_conforming(profile, role, product) { product } else { none }
}

// Returns the largest part of a product that conforms without a feature, if any part does.
fn give_up(profile: Profile, role: Role, product: Product, id: FeatureId) -> Product? {
  proved require conforms(profile, role, product)
  claim if result is some(rest) {
    conforms(profile, role, rest) and is_within(rest, product) and not rest.has(id)
  }

  claim if result is some(rest) and product.has(id) { rest.size < product.size }

  claim every other: Product {
    if conforms(profile, role, other) and is_within(other, product) and not other.has(id) {
      result is some(rest) and is_within(other, rest)
    }
  }

  rest = without(profile.standard, product, id)
  prove is_self_contained(profile.standard.draft, rest) by {
    profile.standard.reliance_is_complete()
  }

  prove every other: Product {
    if conforms(profile, role, other) and is_within(other, product) and not other.has(id) {
      is_within(other, rest)
    }
  } by {
    profile.standard.reliance_is_real(other)
  }

  if is_conforming(profile, role, rest) { rest } else { none }
}

// How often a search has found that a product couldn't give up each feature.
pub type DeadEnds = Map<FeatureId, Int>

// Looks for a failing pair among the parts of these two products.
pub fn pull_apart(profile: Profile, group: GroupId, pair: Pair, edit dead_ends: DeadEnds) -> Pair? {
  proved require both_conform(profile, pair)
  claim if result is some(found) { fails_in(profile, group, found) }
  claim every other: Pair {
    if is_within(other.sender, pair.sender) and is_within(other.receiver, pair.receiver) {
      result is not none or not fails_in(profile, group, other)
    }
  }

  claim terminates
  decreases pair.sender.size + pair.receiver.size

  shared = next_to_part(profile, group, pair, dead_ends) else return pair
  if give_up(profile, :sender, pair.sender, shared) is some(sender) {
    rest = Pair { sender, receiver: copy pair.receiver }
    if pull_apart(profile, group, rest, edit dead_ends) is some(found) { return found }
  } else {
    dead_ends.increment(shared)
  }

  receiver = give_up(profile, :receiver, pair.receiver, shared) else {
    dead_ends.increment(shared)
    return none
  }

  pull_apart(profile, group, Pair { sender: copy pair.sender, receiver }, edit dead_ends)
}

// Starting with a feature that can't be given up cuts a hopeless search short. So required features
// come first, and then those that have led to the most dead ends.
fn next_to_part(profile: Profile, group: GroupId, pair: Pair, dead_ends: DeadEnds) -> FeatureId? {
  claim (result is none) == not pair.meets_in(profile.standard.draft, group)
  claim if result is some(id) { profile.standard.draft.is_in(id, group) and pair.shares(id) }

  shared = profile.standard.draft.members(group).filter(id => pair.shares(id))
  shared.max_by(
    id => (Role.all.count(role => profile.requires(role, id)), dead_ends.get(id) else 0)
  )
}

// Strips both products of all that they can do without, short of parting them in another group.
// That leaves a pair that's small enough to draw, with as few faults as the search gave it.
pub fn trimmed(profile: Profile, pair: Pair) -> Pair {
  claim if both_conform(profile, pair) { both_conform(profile, result) }
  claim every group: GroupId {
    if fails_in(profile, group, pair) { fails_in(profile, group, result) }
  }

  draft = profile.standard.draft
  joined = draft.essential_groups().filter(group => pair.meets_in(draft, group))
  var lean = pair
  for id in draft.in_order().reversed() {
    invariant if both_conform(profile, pair) { both_conform(profile, lean) }
    invariant is_within(lean.sender, pair.sender) and is_within(lean.receiver, pair.receiver)

    fewer_pins = Pair { ..lean, sender: without(profile.standard, lean.sender, id) }
    if still_serves(profile, fewer_pins, joined) { lean = fewer_pins }
    fewer_sockets = Pair { ..lean, receiver: without(profile.standard, lean.receiver, id) }
    if still_serves(profile, fewer_sockets, joined) { lean = fewer_sockets }
  }

  lean
}

fn still_serves(profile: Profile, pair: Pair, joined: [GroupId]) -> Bool {
  claim if result { both_conform(profile, pair) }

  joined.all(group => pair.meets_in(profile.standard.draft, group))
    and is_conforming(profile, :sender, pair.sender)
    and is_conforming(profile, :receiver, pair.receiver)
}
