// The implementer's checklist for one role, and what it has to say about the boxes that are ticked.
import ./draft { Draft, FeatureId, GroupId }
import ./product { Product }
import ./profile { Profile, Role, Status }

pub data Item { key feature: FeatureId, status: Status }
pub data Section { key group: GroupId, items: List<Item> }

pub fn checklist(profile: Profile, role: Role) -> List<Section> {
  // Each feature appears exactly once, with its status, and nothing else appears.
  claim every id, _ in profile.standard.draft.features { appearances(result, id) == 1 }
  claim every section in result {
    every item in section.items {
      profile.standard.draft.is_in(item.feature, section.group)
        and item.status == profile.status(role, item.feature)
    }
  }

  draft = profile.standard.draft
  var sections = List<Section>()
  for group, _ in draft.groups {
    invariant every id, feature in draft.features {
      appearances(sections, id) == if _rest.has(feature.group) { 0 } else { 1 }
    }

    sections.push(Section { group, items: items_in(profile, role, group) })
  }

  sections
}

spec fn appearances(sections: [Section], id: FeatureId) -> Int {
  sections.sum(section => section.items.count(item => item.feature == id))
}

fn items_in(profile: Profile, role: Role, group: GroupId) -> List<Item> {
  claim every id, feature in profile.standard.draft.features {
    result.count(item => item.feature == id) == if feature.group == group { 1 } else { 0 }
  }

  claim every item in result {
    profile.standard.draft.is_in(item.feature, group)
      and item.status == profile.status(role, item.feature)
  }

  var items = List<Item>()
  for id, feature in profile.standard.draft.features {
    if feature.group == group {
      items.push(Item { feature: id, status: profile.status(role, id) })
    }
  }

  items
}

pub type Fault = missing | not_allowed | lacks(List<FeatureId>)

pub fn Item.fault(self, draft: Draft, ticked: Product) -> Fault? {
  if not ticked.has(@feature) {
    return if @status == :required { :missing } else { none }
  }

  if @status == :forbidden { return :not_allowed }
  unmet = draft.needs_of(@feature).filter(need => not ticked.has(need))
  if unmet.is_empty() { none } else { :lacks(unmet) }
}

// Whether the implementer still has to pick something here. A required feature is a pick already.
pub fn Section.awaits_choice(self, draft: Draft, ticked: Product) -> Bool {
  draft.groups[@group].is_essential
    and not @items.any(item => item.status == :required or ticked.has(item.feature))
}

pub fn Section.count_faults(self, draft: Draft, ticked: Product) -> Int {
  in_items = @items.count(item => item.fault(draft, ticked) is not none)
  if @awaits_choice(draft, ticked) { in_items + 1 } else { in_items }
}
