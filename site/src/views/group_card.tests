import test_tabs { css, open_tab }
import ../helpers { status }

with test_tabs

test "requiring a feature requires its needs, says why, and outlasts a reload" {
  tab = open_tab("/")
  tab.click("WebSocket: required for senders")
  tab.reload()
  for name in ["WebSocket", "HTTPS", "TLS 1.3"] {
    expect status(tab, "{name} for senders") == "Required"
  }

  expect status(tab, "HTTPS for receivers") == "Optional"
  expect tab.texts(css("[aria-label=Security] .reason"))
    == ["Needed by WebSocket", "Needed by Live alarms"]
  expect tab.count(css(".implied[aria-label='HTTPS for senders']")) == 1
  expect tab.count(css(".implied[aria-label='WebSocket for senders']")) == 0

  tab.click("WebSocket: optional for senders")
  expect status(tab, "TLS 1.3 for senders") == "Optional"
}

test "forbidding a feature forbids what needs it, and says why" {
  tab = open_tab("/")
  tab.click("CBOR: forbidden for senders")
  expect status(tab, "CoAP for senders") == "Forbidden"
  expect tab.texts(css("[aria-label=Transport] .reason"))
    == ["Needed by Live alarms", "Ruled out with CBOR"]
}

test "making a need optional asks first, and Cancel keeps what needs it" {
  tab = open_tab("/")
  tab.click("MQTT: optional for receivers")
  expect tab.is_visible("Make MQTT optional for receivers?")
  tab.click("Cancel")
  expect status(tab, "MQTT for receivers") == "Required"
  expect status(tab, "Live alarms for receivers") == "Required"
}

// In the sample, both roles must have Offline backlog, which needs Batches, and neither may have
// XML, which EXI needs.
test "each button, for each role, withdraws a decision about another feature only after a yes" {
  role = each(Role.all)
  (name, wanted, other, was) = each(
    ("EXI", Status.required, "XML", "Forbidden"),
    ("EXI", Status.optional, "XML", "Forbidden"),
    ("Batches", Status.optional, "Offline backlog", "Required"),
    ("Batches", Status.forbidden, "Offline backlog", "Required"),
  )
  tab = open_tab("/")
  tab.click("{name}: {wanted.name} for {role.plural}")
  expect tab.is_visible("Make {name} {wanted.name} for {role.plural}?")
  tab.click("Cancel")
  expect status(tab, "{other} for {role.plural}") == was and tab.stored(:local, "document") is none

  tab.click("{name}: {wanted.name} for {role.plural}")
  tab.click("Go ahead")
  expect status(tab, "{name} for {role.plural}") == wanted.title
  expect status(tab, "{other} for {role.plural}") != was
}
