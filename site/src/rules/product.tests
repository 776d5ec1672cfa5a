import ./fixtures { small_profile }

fn product(ids: List<FeatureId>) -> Product { Set.of(ids) }

test "a product can fail to conform in each of five ways" {
  profile = small_profile([(:sender, :required, "http"), (:sender, :forbidden, "alarms")])
  expect is_conforming(profile, :sender, product(["json", "http"]))

  lacks_requirement = product(["cbor", "coap"])
  has_forbidden = product(["http", "cbor", "coap", "alarms"])
  lacks_need = product(["json", "http", "coap"])
  lacks_encoding = product(["http"])
  has_stranger = product(["json", "http", "telex"])
  for faulty in [lacks_requirement, has_forbidden, lacks_need, lacks_encoding, has_stranger] {
    expect not is_conforming(profile, :sender, faulty)
  }

  expect is_conforming(profile, :receiver, lacks_requirement)
  expect is_conforming(profile, :receiver, has_forbidden)
}

test "dropping a feature drops what relies on it" {
  profile = small_profile([(:sender, :forbidden, "json")])
  expect without(profile.standard, fullest(profile, :sender), "coap") == product(["cbor", "http"])
}
