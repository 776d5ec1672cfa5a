import ./fixtures { Known, add, small_draft }

test "a pin faces a different feature's socket only in a broken band" {
  pair = Pair {
    sender: Set.of(["json", "cbor", "coap", "alarms"]),
    receiver: Set.of(["cbor", "http"]),
  }

  found = bands(small_draft(), pair)
  expect found.map(band => (band.first_row, band.is_broken)) == [(0, false), (2, true), (3, false)]
  expect found[0].contacts == [Contact { pin: "json" }, Contact { pin: "cbor", socket: "cbor" }]
  expect found[1].contacts == [Contact { pin: "coap", socket: "http" }]
  expect found[2].contacts == [Contact { pin: "alarms" }]
}

test "a group of extras that neither product has gets no band" {
  pair = Pair { sender: Set.of(["json", "http"]), receiver: Set.of(["json", "http"]) }
  expect bands(small_draft(), pair).map(band => band.group) == ["encoding", "transport"]
}

test "the plugs have each feature of their products once, and no other" (
  pins: List<Known>,
  sockets: List<Known>,
) {
  sender = Set.of(pins.map(known => "{known.name}"))
  receiver = Set.of(sockets.map(known => "{known.name}"))
  draft = small_draft()
  contacts = bands(draft, Pair { sender, receiver }).flat_map(band => band.contacts)
  for id in draft.in_order() {
    expect contacts.count(contact => contact.pin == id) == if sender.has(id) { 1 } else { 0 }
    expect contacts.count(contact => contact.socket == id) == if receiver.has(id) { 1 } else { 0 }
  }
}

test "in tall plugs, the broken band comes first" {
  var draft = small_draft()
  for number in 0..9 { add(edit draft, "encoding", "{number}") }
  encodings = draft.members("encoding")
  pair = Pair { sender: Set.of(encodings + ["http"]), receiver: Set.of(encodings + ["coap"]) }
  expect bands(draft, pair).map(band => "{band.group} {band.first_row}")
    == ["transport 0", "encoding 1"]
}
