import ./fixtures { add, small_draft }

test "a feature relies on all that's down its chain, and on nothing else" {
  standard = Standard(small_draft())
  relied_on = standard.draft.features.keys().filter(id => standard.relies_on("alarms", id))
  expect relied_on == ["cbor", "coap", "alarms"]
  expect not standard.relies_on("cbor", "coap")
}

test "features may need each other in a circle" {
  var draft = small_draft()
  add(edit draft, "encoding", "cbor", needs: ["alarms"])
  standard = Standard(draft)
  expect standard.relies_on("cbor", "coap") and standard.relies_on("coap", "alarms")
  expect not standard.relies_on("cbor", "json")
}
