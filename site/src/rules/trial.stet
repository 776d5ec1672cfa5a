// Tries the sender that's ticked in the checklist against the receiver that's ticked there.
import ./document { Document, Tick }
import ./draft { FeatureId, GroupId }
import ./product { Product, conforms, is_conforming }
import ./profile { Role }
import ./search { Pair, both_conform, fullest_conforming }

// `unshared` has the essential groups in which the two have nothing in common, and `at_fault` has
// the roles whose ticks don't conform.
pub type Trial =
  | nothing_to_check
  // Both conform.
  | can_talk(pair: Pair)
  | cannot_talk(pair: Pair, unshared: List<GroupId>)
  // They share a feature in every essential group, but don't both conform.
  | only_fitting(pair: Pair, at_fault: List<Role>)
  // They neither fit nor both conform. Other ticks would conform, or for this role none would.
  | unsettled(at_fault: List<Role>)
  | unbuildable(Role)

// Returns the two products, if they're to be drawn as plugs.
pub fn Trial.drawn(self) -> read Pair? {
  claim (result is none) == (self is :nothing_to_check | :unsettled(_) | :unbuildable(_))

  if self is :can_talk(pair) | :cannot_talk(pair, _) | :only_fitting(pair, _) { pair } else { none }
}

spec fn can_conform(document: Document, role: Role) -> Bool {
  any product: Product { conforms(document.profile, role, product) }
}

spec fn is_ticked(document: Document, role: Role, id: FeatureId) -> Bool {
  document.profile.standard.draft.features.has(id)
    and document.ticks.has(Tick { role, feature: id })
}

// The group is essential, and none of its features is ticked for both roles.
spec fn is_unshared(document: Document, group: GroupId) -> Bool {
  draft = document.profile.standard.draft
  draft.groups.get(group) is some(found)
    and found.is_essential
    and every id, feature in draft.features {
      not (feature.group == group
        and is_ticked(document, :sender, id)
        and is_ticked(document, :receiver, id))
    }
}

pub fn try_products(document: Document) -> Trial {
  spec groups = document.profile.standard.draft.groups
  claim (result is :nothing_to_check) == every _, group in groups { not group.is_essential }
  claim if result.drawn() is some(pair) {
    every id: FeatureId {
      pair.sender.has(id) == is_ticked(document, :sender, id)
        and pair.receiver.has(id) == is_ticked(document, :receiver, id)
    }
  }

  claim if result is :cannot_talk(_, unshared) {
    not unshared.is_empty()
      and unshared == groups.keys().filter(group => is_unshared(document, group))
  }

  // Two vendors are never told that they can talk when they can't.
  claim if result is :can_talk(pair) {
    every id, group in groups {
      if group.is_essential {
        any shared in pair.sender {
          document.profile.standard.draft.is_in(shared, id) and pair.receiver.has(shared)
        }
      }
    }
  }

  // Either answer is given only of products that conform: a pass never rests on a forbidden
  // feature, and every failing pair that's shown really conforms, as the brief asks.
  claim if result is :can_talk(pair) | :cannot_talk(pair, _) {
    both_conform(document.profile, pair)
  }

  // No answer is held back but for that rule, and the right products are blamed.
  claim if result is :unsettled(at_fault) | :only_fitting(_, at_fault) {
    not at_fault.is_empty() and every role: Role {
      at_fault.has(role) == not conforms(document.profile, role, document.ticked(role))
    }
  }

  claim if result is :unsettled(_) | :unbuildable(_) {
    any group, _ in groups { is_unshared(document, group) }
  }

  claim if result is :can_talk(_) | :only_fitting(_, _) {
    every group, _ in groups { not is_unshared(document, group) }
  }

  // Nobody is sent to settle a checklist that no ticks would settle, or turned away from one that
  // some would.
  claim if result is :unsettled(_) {
    every role: Role { can_conform(document, role) }
  }

  claim if result is :unbuildable(role) { not can_conform(document, role) }

  draft = document.profile.standard.draft
  if draft.essential_groups().is_empty() { return :nothing_to_check }
  pair = Pair { sender: document.ticked(:sender), receiver: document.ticked(:receiver) }
  unshared =
    draft.groups.keys().filter(id => draft.groups[id].is_essential and not pair.meets_in(draft, id))
  proof filter_same(
    draft.groups.keys(),
    id => draft.groups[id].is_essential and not pair.meets_in(draft, id),
    group => is_unshared(document, group),
  )

  prove if unshared.first() is some(group) { groups.has(group) and is_unshared(document, group) }
  at_fault =
    Role.all.filter(role => not is_conforming(document.profile, role, document.ticked(role)))
  if at_fault.is_empty() {
    return if unshared.is_empty() { :can_talk(pair) } else { :cannot_talk(pair, unshared) }
  }

  if unshared.is_empty() { return :only_fitting(pair, at_fault) }
  hopeless = at_fault.first_where(role => fullest_conforming(document.profile, role) is none)
  if hopeless is some(role) { :unbuildable(role) } else { :unsettled(at_fault) }
}
