import ./fixtures { add, small_draft, small_profile }

fn listed(profile: Profile, role: Role, status: Status) -> List<FeatureId> {
  profile.standard.draft.features.keys().filter(id => profile.status(role, id) == status)
}

test "requiring a feature requires its whole chain, for that role alone" {
  profile = small_profile([(:sender, :required, "alarms")])
  expect listed(profile, :sender, :required) == ["cbor", "coap", "alarms"]
  expect listed(profile, :receiver, :required) == []
  expect profile.causes(:sender, "cbor") == ["alarms"]
}

test "forbidding a feature forbids all that relies on it" {
  profile = small_profile([(:receiver, :forbidden, "coap")])
  expect listed(profile, :receiver, :forbidden) == ["coap", "alarms"]
  expect profile.causes(:receiver, "alarms") == ["coap"]
}

test "withdrawing a decision releases its chain, but not what was decided separately" {
  profile = small_profile([
    (:sender, :required, "alarms"), (:sender, :required, "cbor"), (:sender, :optional, "alarms"),
  ])
  expect listed(profile, :sender, :required) == ["cbor"]
}

test "a new decision overturns only those that it can't live with" {
  var profile = small_profile([
    (:sender, :required, "alarms"), (:sender, :required, "json"), (:receiver, :required, "alarms"),
  ])
  ban = Decision { role: :sender, feature: "cbor", status: :forbidden }
  expect profile.overturned_by(ban)
    == [Decision { role: :sender, feature: "alarms", status: :required }]
  profile.decide(ban)
  expect listed(profile, :sender, :required) == ["json"]
  expect listed(profile, :sender, :forbidden) == ["cbor", "coap", "alarms"]
  expect listed(profile, :receiver, :required) == ["cbor", "coap", "alarms"]
}

test "making a feature optional lifts a ban on what it needs" {
  profile = small_profile([(:sender, :forbidden, "cbor"), (:sender, :optional, "alarms")])
  expect profile.decisions == []
}

test "decisions are carried over to a changed draft, and the later of two that now clash is kept" {
  profile = small_profile([
    (:sender, :forbidden, "json"), (:sender, :required, "http"), (:sender, :required, "alarms"),
  ])
  var draft = small_draft()
  add(edit draft, "transport", "http", needs: ["json"])
  draft.remove_feature("alarms")
  after = profile.carried_over(draft)
  expect listed(after, :sender, :required) == ["json", "http"]
  expect after.decisions.size == 1
}

test "a decision isn't lost to one that's withdrawn by the same change" {
  profile = small_profile([
    (:sender, :forbidden, "json"), (:sender, :required, "http"), (:sender, :forbidden, "alarms"),
  ])
  var draft = small_draft()
  add(edit draft, "transport", "http", needs: ["json", "alarms"])
  expect profile.carried_over(draft).decisions == [profile.decisions[0], profile.decisions[2]]
}
