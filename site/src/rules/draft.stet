// A draft standard: its features, the groups that they're in, and what each one needs.
import json { Json }

// At worst, the search for a failing pair doubles with each feature in a group.
pub const max_group_size = 12

pub type GroupId = Text
pub type FeatureId = Text

// Two products can talk only if they share a feature in every essential group.
pub data Group is Json { name: Text, is_essential: Bool = true }

pub data Feature is Json {
  name: Text,
  group: GroupId,
  note: Text = "",
  needs: List<FeatureId> = [],
}

pub type Draft {
  pub readonly groups: Map<GroupId, Group>,
  pub readonly features: Map<FeatureId, Feature>,
}
  claim every _, feature in @features { @groups.has(feature.group) },
    "has a feature in a group that isn't listed"
  claim every _, feature in @features {
    every need in feature.needs { @features.has(need) }
  },
    "has a feature that needs one that isn't listed"
  claim every group, _ in @groups {
    @features.values().count(feature => feature.group == group) <= max_group_size
  },
    "has a group of more than 12 features"

pub Draft is Json

pub type Refusal = unknown_group | unknown_need | group_is_full

pub fn Refusal.sentence(self) -> Text {
  match self {
    :unknown_group => "Its group has been deleted."
    :unknown_need => "Something that it needs has been deleted."
    :group_is_full => "A group holds at most {max_group_size} features."
  }
}

pub fn Draft.new() -> Draft { Draft { groups: Map(), features: Map() } }

pub fn Draft.essential_groups(self) -> List<GroupId> {
  @groups.keys().filter(id => @groups.get(id) is some(group) and group.is_essential)
}

// Returns a group's features, in order.
pub fn Draft.members(self, group: Str) -> List<FeatureId> {
  @features.keys().filter(id => @is_in(id, group))
}

// Returns every feature, group by group.
pub fn Draft.in_order(self) -> List<FeatureId> { @groups.keys().flat_map(group => @members(group)) }

pub fn Draft.is_in(self, id: Str, group: Str) -> Bool {
  @features.get(id) is some(feature) and feature.group == group
}

pub fn Draft.names(self, ids: [FeatureId]) -> List<Text> { ids.map(id => @features[id].name) }

// Numbers a feature by its place. The sign keeps a spreadsheet from reading §1.10 as 1.1.
pub fn Draft.clause(self, id: FeatureId) -> Text {
  group = @features[id].group
  section = @groups.keys().find(group) else panic("every feature's group is listed")
  "§{section + 1}.{@position(id) + 1}"
}

// Returns a feature's place in its group, counting from 0.
pub fn Draft.position(self, id: FeatureId) -> Int {
  @members(@features[id].group).find(id) else panic("a feature is in its own group")
}

// Adds a group, or replaces the one that has this id.
pub fn Draft.put_group(edit self, id: Str, group: Group) { @groups[id] = group }

// Adds a feature, or replaces the one that has this id.
pub fn Draft.put_feature(edit self, id: Str, feature: Feature) {
  claim if fails { identical(self, old self) } else { @features.get(id) == feature }

  if not @groups.has(feature.group) { fail Refusal.unknown_group }
  if not feature.needs.all(need => @features.has(need)) { fail Refusal.unknown_need }
  size = @features.values().count(other => other.group == feature.group)
  if size >= max_group_size and not @is_in(id, feature.group) { fail Refusal.group_is_full }
  @features[id] = feature
}

// Puts a feature in a group, ahead of `before`, or last if that's none.
pub fn Draft.move_feature(edit self, id: Str, group: Str, before: FeatureId?) {
  @put_feature(id, Feature { ..@features[id], group })
  others = @members(group).filter(other => other != id)
  place = others.find_where(other => other == before) else others.size
  @send_to_end(id)
  for other in others[place..] { @send_to_end(other) }
}

fn Draft.send_to_end(edit self, id: Str) {
  feature = copy @features[id]
  @features.retain((other, _) => other != id)
  @features[id] = feature
}

// Removes a feature. Those that needed it stay, and no longer do.
pub fn Draft.remove_feature(edit self, id: Str) {
  while @first_to_need(id) is some(needy) { @drop_need(needy, id) }
  @features.retain((other, _) => other != id)
}

fn Draft.drop_need(edit self, id: Str, dropped: Str) {
  feature = @features[id]
  @features[id] = Feature { ..feature, needs: feature.needs.filter(need => need != dropped) }
}

fn Draft.first_to_need(self, id: Str) -> FeatureId? {
  claim if result is none {
    every _, feature in @features { not feature.needs.has(id) }
  }

  for needy, feature in @features {
    if feature.needs.has(id) { return needy }
  }

  none
}

// Removes a group, with all its features.
pub fn Draft.remove_group(edit self, id: Str) {
  while @members(id).first() is some(member) { @remove_feature(member) }
  @groups.retain((other, _) => other != id)
}
