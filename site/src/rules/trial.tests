import ./draft { Draft, Group }
import ./fixtures { document_of, pair_of, small_draft, small_profile }
import ./profile { Profile, Status }
import ./standard { Standard }

fn ticking(profile: Profile, sender: [Str], receiver: [Str]) -> Document {
  ticks = sender.map(feature => Tick { role: :sender, feature })
    + receiver.map(feature => Tick { role: :receiver, feature })
  Document { ..document_of(profile), ticks }
}

test "two products keep what they could do without, and extras needn't be shared" {
  document =
    ticking(small_profile([]), ["json", "cbor", "http", "coap", "alarms"], ["json", "http"])
  expect try_products(document)
    == :can_talk(pair_of(["json", "cbor", "http", "coap", "alarms"], ["json", "http"]))
}

test "the unshared groups are in the table's order, whatever was ticked first" {
  document = ticking(small_profile([]), ["http", "json"], ["coap", "cbor"])
  expect try_products(document)
    == :cannot_talk(pair_of(["json", "http"], ["cbor", "coap"]), ["encoding", "transport"])
}

test "a tick on a feature that has gone is neither drawn nor shared" {
  document = ticking(small_profile([]), ["telex", "cbor", "http"], ["telex", "cbor", "coap"])
  expect try_products(document)
    == :cannot_talk(pair_of(["cbor", "http"], ["cbor", "coap"]), ["transport"])
}

test "two that can't talk aren't drawn unless both conform" {
  free = small_profile([])
  expect try_products(ticking(free, [], [])) == :unsettled([:sender, :receiver])
  expect try_products(ticking(free, ["json", "http"], ["json"])) == :unsettled([:receiver])

  // CoAP needs CBOR.
  expect try_products(ticking(free, ["json", "coap"], ["json", "http"])) == :unsettled([:sender])
  strict =
    small_profile([each((Role.sender, Status.forbidden, "http"), (:sender, :required, "cbor"))])
  expect try_products(ticking(strict, ["json", "http"], ["cbor", "coap"])) == :unsettled([:sender])
}

test "two that share a feature in every essential group only fit, unless both conform" {
  profile = small_profile([(:sender, :forbidden, "json"), (:receiver, :required, "alarms")])
  expect try_products(ticking(profile, ["json", "http"], ["json", "http"]))
    == :only_fitting(pair_of(["json", "http"], ["json", "http"]), [:sender, :receiver])
}

test "there's nothing to check without an essential group, whatever is ticked" {
  expect try_products(ticking(Profile(Standard(Draft())), [], [])) == :nothing_to_check
  var draft = small_draft()
  for name in ["encoding", "transport"] {
    draft.put_group(name, Group { name, is_essential: false })
  }

  expect try_products(ticking(Profile(Standard(draft)), ["json"], ["json"])) == :nothing_to_check
}

test "two products can't talk in an essential group that has no features" {
  var draft = small_draft()
  draft.put_group("security", Group { name: "Security" })
  expect try_products(ticking(Profile(Standard(draft)), ["json", "http"], ["json", "http"]))
    == :unbuildable(:sender)
}

test "a role that no ticks would settle is named, unless the two fit anyway" {
  profile = small_profile([(:receiver, :forbidden, "json"), (:receiver, :forbidden, "cbor")])
  expect try_products(ticking(profile, [], [])) == :unbuildable(:receiver)
  expect try_products(ticking(profile, ["json", "http"], ["json", "http"]))
    == :only_fitting(pair_of(["json", "http"], ["json", "http"]), [:receiver])
}
