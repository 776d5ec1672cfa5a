import ./fixtures { small_draft }

test "a pin faces a different feature's socket only in a broken band" {
  pair = Pair {
    sender: Set.of(["json", "cbor", "coap", "alarms"]),
    receiver: Set.of(["cbor", "http"]),
  }

  found = bands(small_draft(), pair)
  expect found.map(band => (band.first_row, band.is_broken)) == [(0, false), (2, true), (3, false)]
  expect found[0].contacts == [Contact { pin: "json" }, Contact { pin: "cbor", socket: "cbor" }]
  expect found[1].contacts == [Contact { pin: "coap", socket: "http" }]
  expect found[2].contacts == [Contact { pin: "alarms" }]
}

test "a group of extras that neither product has gets no band" {
  pair = Pair { sender: Set.of(["json", "http"]), receiver: Set.of(["json", "http"]) }
  expect bands(small_draft(), pair).map(band => band.group) == ["encoding", "transport"]
}
