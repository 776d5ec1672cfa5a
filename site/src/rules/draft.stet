// A draft standard: its features, the groups that they're in, and what each one needs.
import json { Json }
import ./naming { name_key, name_problem }

// At worst, the search for a failing pair doubles with each feature in a group.
pub const max_group_size = 12

pub type GroupId = Text
pub type FeatureId = Text

// Two products can talk only if they share a feature in every essential group.
pub data Group is Json { name: Text, is_essential: Bool = true }

pub data Feature is Json {
  name: Text,
  group: GroupId,
  note: Text = "",
  needs: List<FeatureId> = [],
  clause: Text = "",
}

// A file may list a need twice, or have a feature need itself. `id` is the feature's own. For a
// feature that's in a draft already, use `Draft.needs_of` or `Draft.need_names`.
pub fn Feature.distinct_needs(self, id: FeatureId) -> List<FeatureId> {
  claim every need: FeatureId {
    result.count_of(need) == if need != id and @needs.has(need) { 1 } else { 0 }
  }

  Set.of(@needs).keys().filter(need => need != id)
}

pub type Draft {
  pub readonly groups: Map<GroupId, Group>,
  pub readonly features: Map<FeatureId, Feature>,
}
  claim every _, feature in @features { @groups.has(feature.group) },
    "has a feature in a group that isn't listed"
  claim every _, feature in @features {
    every need in feature.needs { @features.has(need) }
  },
    "has a feature that needs one that isn't listed"
  claim every group, _ in @groups {
    @features.values().count(feature => feature.group == group) <= max_group_size
  },
    "has a group of more than 12 features"
  // This isn't asked of every Draft, since a browser may still keep one from before files' names
  // were checked, and that has to stay readable.
  claim every method {
    if is_well_named(old self) { is_well_named(self) }
  }

pub Draft is Json

// No name is blank, and no two groups or two features share one.
pub spec fn is_well_named(draft: Draft) -> Bool {
  (every id, group in draft.groups { suits_group(draft, id, group.name) })
    and (every id, feature in draft.features { suits_feature(draft, id, feature.name) })
}

spec fn suits_group(draft: Draft, id: Str, name: Str) -> Bool {
  name_key(name) != ""
    and every other, group in draft.groups { other == id or name_key(group.name) != name_key(name) }
}

spec fn suits_feature(draft: Draft, id: Str, name: Str) -> Bool {
  name_key(name) != "" and every other, feature in draft.features {
    other == id or name_key(feature.name) != name_key(name)
  }
}

pub type Refusal = blank_name | name_is_taken | unknown_group | unknown_need | group_is_full

pub fn Refusal.sentence(self) -> Text {
  match self {
    :blank_name => "Give it a name."
    :name_is_taken => "That name is already in use."
    :unknown_group => "Its group has been deleted."
    :unknown_need => "Something that it needs has been deleted."
    :group_is_full => "A group holds at most {max_group_size} features."
  }
}

pub fn Draft.new() -> Draft { Draft { groups: Map(), features: Map() } }

// Makes a whole draft at once, or none if it would break one of the rules above.
pub fn Draft.of(
  take groups: Map<GroupId, Group>,
  take features: Map<FeatureId, Feature>,
) -> Draft? {
  claim if result is some(draft) {
    identical(draft.groups, groups) and identical(draft.features, features) and is_well_named(draft)
  }

  for _, feature in features {
    if not groups.has(feature.group) { return none }
    if not feature.needs.all(need => features.has(need)) { return none }
  }

  listed = features.values()
  for group, _ in groups {
    if listed.count(feature => feature.group == group) > max_group_size { return none }
  }

  draft = Draft { groups, features }
  if draft.naming_problem() is none { draft } else { none }
}

pub fn Draft.essential_groups(self) -> List<GroupId> {
  @groups.keys().filter(id => @groups.get(id) is some(group) and group.is_essential)
}

// Returns a group's features, in order.
pub fn Draft.members(self, group: Str) -> List<FeatureId> {
  claim every id: FeatureId {
    result.count_of(id) == if @is_in(id, group) { 1 } else { 0 }
  }

  @features.keys().filter(id => @is_in(id, group))
}

// Returns every feature, group by group.
pub fn Draft.in_order(self) -> List<FeatureId> {
  claim every id: FeatureId {
    result.count_of(id) == if @features.has(id) { 1 } else { 0 }
  }

  var ids = List<FeatureId>()
  for group, _ in @groups {
    invariant every id: FeatureId {
      ids.count_of(id)
        == if @features.get(id) is some(feature) and not _rest.has(feature.group) { 1 } else { 0 }
    }

    ids.append(@members(group))
  }

  ids
}

pub fn Draft.is_in(self, id: Str, group: Str) -> Bool {
  @features.get(id) is some(feature) and feature.group == group
}

pub fn Draft.names(self, ids: [FeatureId]) -> List<Text> { ids.map(id => @features[id].name) }

// Returns a feature's needs as every screen and download gives them.
pub fn Draft.needs_of(self, id: FeatureId) -> List<FeatureId> { @features[id].distinct_needs(id) }

pub fn Draft.need_names(self, id: FeatureId) -> List<Text> { @names(@needs_of(id)) }

pub fn Draft.naming_problem(self) -> Text? {
  claim (result is none) == is_well_named(self)

  name_problem(@groups.values().map(group => group.name), "group")
    else name_problem(@features.values().map(feature => feature.name), "feature")
}

pub fn Draft.has_clauses(self) -> Bool { @features.any((_, feature) => feature.clause != "") }

// What the table cites for a feature. The page's own numbers would be taken for the draft's, so the
// two are never mixed.
pub fn Draft.clause(self, id: FeatureId) -> Text {
  if @has_clauses() { @features[id].clause } else { @number(id) }
}

// Numbers a feature by its place. The sign keeps a spreadsheet from reading §1.10 as 1.1.
pub fn Draft.number(self, id: FeatureId) -> Text {
  "{@section(@features[id].group)}.{@position(id) + 1}"
}

pub fn Draft.section(self, group: GroupId) -> Text {
  place = @groups.keys().find(group) else panic("the group is listed")
  "§{place + 1}"
}

// Returns a feature's place in its group, counting from 0.
pub fn Draft.position(self, id: FeatureId) -> Int {
  @members(@features[id].group).find(id) else panic("a feature is in its own group")
}

// Adds a group, or replaces the one that has this id.
pub fn Draft.put_group(edit self, id: Str, group: Group) {
  claim succeeds == suits_group(old self, id, group.name)
  claim if fails { identical(self, old self) } else { @groups.get(id) == group }
  claim identical(@features, old @features)
  claim every other: GroupId {
    other == id or @groups.get(other) == (old @groups).get(other)
  }

  wanted = name_key(group.name)
  if wanted.is_empty() { fail Refusal.blank_name }
  if @groups.any((other, it) => other != id and name_key(it.name) == wanted) {
    fail Refusal.name_is_taken
  }

  @groups[id] = group
}

// Adds a feature, or replaces the one that has this id.
pub fn Draft.put_feature(edit self, id: Str, feature: Feature) {
  claim (fails Refusal.blank_name or fails Refusal.name_is_taken)
    == not suits_feature(old self, id, feature.name)
  claim if fails { identical(self, old self) } else { @features.get(id) == feature }
  claim identical(@groups, old @groups)
  claim every other: FeatureId {
    other == id or @features.get(other) == (old @features).get(other)
  }

  wanted = name_key(feature.name)
  if wanted.is_empty() { fail Refusal.blank_name }
  if @features.any((other, it) => other != id and name_key(it.name) == wanted) {
    fail Refusal.name_is_taken
  }

  if not @groups.has(feature.group) { fail Refusal.unknown_group }
  if not feature.needs.all(need => @features.has(need)) { fail Refusal.unknown_need }
  size = @features.values().count(other => other.group == feature.group)
  if size >= max_group_size and not @is_in(id, feature.group) { fail Refusal.group_is_full }
  @features[id] = feature
}

// Puts a feature in a group, ahead of `before`, or last if that's none.
pub fn Draft.move_feature(edit self, id: Str, group: Str, before: FeatureId?) {
  require @features.has(id)
  claim if fails {
    identical(self, old self)
  } else {
    @features.get(id) == Feature { ..(old @features)[id], group }
  }

  claim identical(@groups, old @groups)
  claim every other: FeatureId {
    other == id or @features.get(other) == (old @features).get(other)
  }

  @put_feature(id, Feature { ..@features[id], group })
  others = @members(group).filter(other => other != id)
  place = others.find_where(other => other == before) else others.size
  @send_to_end(id)
  for other in others[place..] { @send_to_end(other) }
}

fn Draft.send_to_end(edit self, id: Str) {
  claim identical(@groups, old @groups)
  claim every other: FeatureId { @features.get(other) == (old @features).get(other) }

  feature = copy @features[id]
  @features.retain((other, _) => other != id)
  @features[id] = feature
}

// Removes a feature. Those that needed it stay, and no longer do.
pub fn Draft.remove_feature(edit self, id: Str) {
  while @first_to_need(id) is some(needy) { @drop_need(needy, id) }
  @features.retain((other, _) => other != id)
}

fn Draft.drop_need(edit self, id: Str, dropped: Str) {
  feature = @features[id]
  @features[id] = Feature { ..feature, needs: feature.needs.filter(need => need != dropped) }
}

fn Draft.first_to_need(self, id: Str) -> FeatureId? {
  claim if result is none {
    every _, feature in @features { not feature.needs.has(id) }
  }

  for needy, feature in @features {
    if feature.needs.has(id) { return needy }
  }

  none
}

// Removes a group, with all its features.
pub fn Draft.remove_group(edit self, id: Str) {
  while @members(id).first() is some(member) { @remove_feature(member) }
  @groups.retain((other, _) => other != id)
}
