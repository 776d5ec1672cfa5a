import sim
import ./fixtures { add, order, small_draft }
import ./generated { FeatureCount, any_draft, any_feature }

expect small_draft().members("encoding") == ["json", "cbor"]

test "a feature can't name a group or a need that isn't there" {
  var draft = small_draft()
  expect draft.put_feature("x", Feature { name: "X", group: "color" }) fails Refusal.unknown_group
  needy = Feature { name: "X", group: "extras", needs: ["tls"] }
  expect draft.put_feature("x", needy) fails Refusal.unknown_need
  expect draft == small_draft() and order(draft) == order(small_draft())
}

test "a full group takes no more features, though its own can still be changed" {
  var draft = small_draft()
  for number in 2..=12 { add(edit draft, "extras", "extra {number}") }
  feature = Feature { name: "X", group: "extras" }
  expect draft.put_feature("x", feature) fails Refusal.group_is_full
  expect draft.put_feature("json", feature) fails Refusal.group_is_full
  draft.put_feature("alarms", feature)
  expect draft.members("extras").size == 12
}

test "a draft reads back from JSON, unless it names something that it doesn't list" {
  text = json.encode(small_draft())
  opened = json.decode<Draft>(text)
  expect opened == small_draft() and order(opened) == order(small_draft())
  expect json.try_decode<Draft>(text.replace(`["cbor"]`, `["xml"]`)) is none
  expect json.try_decode<Draft>(text.replace(`"group":"extras"`, `"group":"more"`)) is none
}

test "removing a group removes its features, and every need for them" {
  var draft = small_draft()
  draft.remove_group("encoding")
  expect draft.groups.keys() == ["transport", "extras"]
  expect draft.features.keys() == ["http", "coap", "alarms"]
  expect draft.features["coap"].needs == [] and draft.features["alarms"].needs == ["coap"]
}

test "a feature moves within its group or to another, and its clause follows" {
  var draft = small_draft()
  draft.move_feature("cbor", "encoding", "json")
  expect draft.members("encoding") == ["cbor", "json"]
  draft.move_feature("cbor", "transport", "coap")
  draft.move_feature("json", "transport", none)
  expect draft.members("transport") == ["http", "cbor", "coap", "json"]
  expect draft.clause("json") == "§2.4"
}

test "a name can't be blank or in use, though a feature may keep its own or share a group's" {
  var draft = small_draft()
  expect draft.put_group("x", Group { name: " " }) fails Refusal.blank_name
  expect draft.put_group("x", Group { name: "extras" }) fails Refusal.name_is_taken
  expect draft.put_feature("x", Feature { name: "", group: "extras" }) fails Refusal.blank_name
  expect draft.put_feature("x", Feature {
    name: "Json",
    group: "extras",
  }) fails Refusal.name_is_taken

  expect draft.put_feature("json", Feature { name: "Json", group: "extras" }) succeeds
  expect draft.put_feature("x", Feature { name: "Extras", group: "extras" }) succeeds
}

test "a deletion takes nothing else with it, and reorders nothing" (
  size: FeatureCount,
  is_group: Bool,
) {
  before = any_draft(max(size, 1))
  id = any_feature(before)
  group = before.features[id].group
  var after = copy before
  if is_group { after.remove_group(group) } else { after.remove_feature(id) }

  left = before.features.keys()
    .filter(other => other != id and not (is_group and before.features[other].group == group))
  expect order(after)
    == (before.groups.keys().filter(other => other != group or not is_group), left)
  for other in left {
    was = before.features[other]
    expect after.features[other]
      == Feature { ..was, needs: was.needs.filter(need => left.has(need)) }
  }
}

test "a move puts one feature where it's dropped, and leaves the rest in order" (
  size: FeatureCount,
) {
  before = any_draft(max(size, 1))
  (id, target) = (any_feature(before), sim.one_of(before.groups.keys()))
  neighbors = before.members(target).filter(other => other != id)
  place = Sim.below(neighbors.size + 1)
  var after = copy before
  after.move_feature(id, target, neighbors.get(place))

  for group, _ in before.groups {
    var wanted = before.members(group).filter(other => other != id)
    if group == target { wanted.insert(place, id) }
    expect after.members(group) == wanted
  }
}
