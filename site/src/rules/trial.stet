// Tries the sender that's ticked in the checklist against the receiver that's ticked there.
import ./document { Document, Tick }
import ./draft { FeatureId, GroupId }
import ./product { conforms, is_conforming }
import ./profile { Role }
import ./search { Pair, both_conform }

// `drawn` is for two that conform. Its `unshared` has the essential groups in which they have
// nothing in common, so it's empty if they can talk. The other two have the roles whose ticks don't
// conform, and it's `only_fitting` if the products still share a feature in every essential group.
pub type Trial =
  | nothing_to_check
  | unsettled(List<Role>)
  | only_fitting(pair: Pair, unsettled: List<Role>)
  | drawn(pair: Pair, unshared: List<GroupId>)

spec fn is_ticked(document: Document, role: Role, id: FeatureId) -> Bool {
  document.profile.standard.draft.features.has(id)
    and document.ticks.has(Tick { role, feature: id })
}

// The group is essential, and none of its features is ticked for both roles.
spec fn is_unshared(document: Document, group: GroupId) -> Bool {
  draft = document.profile.standard.draft
  draft.groups.get(group) is some(found)
    and found.is_essential
    and every id, feature in draft.features {
      not (feature.group == group
        and is_ticked(document, :sender, id)
        and is_ticked(document, :receiver, id))
    }
}

pub fn try_products(document: Document) -> Trial {
  spec groups = document.profile.standard.draft.groups
  claim (result is :nothing_to_check) == every _, group in groups { not group.is_essential }
  claim if result is :drawn(pair, _) | :only_fitting(pair, _) {
    every id: FeatureId {
      pair.sender.has(id) == is_ticked(document, :sender, id)
        and pair.receiver.has(id) == is_ticked(document, :receiver, id)
    }
  }

  claim if result is :drawn(_, unshared) {
    unshared == groups.keys().filter(group => is_unshared(document, group))
  }

  // Two vendors are never told that they can talk when they can't.
  claim if result is :drawn(pair, unshared) and unshared.is_empty() {
    every id, group in groups {
      if group.is_essential {
        any shared in pair.sender {
          document.profile.standard.draft.is_in(shared, id) and pair.receiver.has(shared)
        }
      }
    }
  }

  // Either answer is given only of products that conform: a pass never rests on a forbidden
  // feature, and every failing pair that's shown really conforms, as the brief asks.
  claim if result is :drawn(pair, _) { both_conform(document.profile, pair) }

  // No answer is held back but for that rule, and the right products are blamed.
  claim if result is :unsettled(roles) | :only_fitting(_, roles) {
    not roles.is_empty() and every role: Role {
      roles.has(role) == not conforms(document.profile, role, document.ticked(role))
    }
  }

  claim if result is :unsettled(_) {
    any group, _ in groups { is_unshared(document, group) }
  }

  claim if result is :only_fitting(_, _) {
    every group, _ in groups { not is_unshared(document, group) }
  }

  draft = document.profile.standard.draft
  if draft.essential_groups().is_empty() { return :nothing_to_check }
  pair = Pair { sender: document.ticked(:sender), receiver: document.ticked(:receiver) }
  unshared =
    draft.groups.keys().filter(id => draft.groups[id].is_essential and not pair.meets_in(draft, id))
  proof filter_same(
    draft.groups.keys(),
    id => draft.groups[id].is_essential and not pair.meets_in(draft, id),
    group => is_unshared(document, group),
  )

  prove if unshared.first() is some(group) { groups.has(group) and is_unshared(document, group) }
  unsettled =
    Role.all.filter(role => not is_conforming(document.profile, role, document.ticked(role)))
  if unsettled.is_empty() { return :drawn(pair, unshared) }
  if unshared.is_empty() { :only_fitting(pair, unsettled) } else { :unsettled(unsettled) }
}
