import test_tabs { css, open_tab }
import ./helpers { open_checklist, status }

with test_tabs

test "the editor is told what else a decision changed" {
  tab = open_tab("/")
  tab.click("JSON: required for senders")
  expect tab.count(css(".toast")) == 0
  tab.click("CoAP: required for senders")
  expect tab.has_text(css(".toast"), "Now required for senders: CBOR and DTLS 1.3.")
}

test "forbidding what a requirement needs asks first, and can be refused" {
  tab = open_tab("/")
  tab.click("TLS 1.3: forbidden for receivers")
  expect tab.is_visible(
    "You required Live alarms, which needs TLS 1.3. This would withdraw that decision."
  )
  tab.press("escape")
  expect status(tab, "TLS 1.3 for receivers") == "Required" and tab.is_disabled("Undo")

  tab.click("TLS 1.3: forbidden for receivers")
  tab.click("Go ahead")
  for name in ["TLS 1.3", "MQTT", "Live alarms"] {
    expect status(tab, "{name} for receivers") == "Forbidden"
  }
}

test "requiring what a ban rules out lifts the ban" {
  tab = open_tab("/")
  tab.click("EXI: required for senders")
  expect tab.is_visible("You forbade XML, which EXI needs. This would withdraw that decision.")
  tab.click("Go ahead")
  expect status(tab, "XML for senders") == "Required"
  expect status(tab, "XML for receivers") == "Forbidden"
}

test "a decision is one step for Undo, even if it's made twice" {
  tab = open_tab("/")
  tab.click("CoAP: required for senders")
  tab.click("CoAP: required for senders")
  tab.click("Undo")
  expect status(tab, "CBOR for senders") == "Optional" and tab.is_disabled("Undo")
  tab.click("Redo")
  expect status(tab, "CBOR for senders") == "Required" and tab.is_disabled("Redo")
  tab.press("ctrl+z")
  expect status(tab, "CBOR for senders") == "Optional"
  tab.press("ctrl+shift+z")
  expect status(tab, "CBOR for senders") == "Required"
}

test "Undo goes back 200 steps, and no further" {
  set_time_limit(120s)
  tab = open_checklist()
  for _ in 0..201 { tab.click("Sender MAY have JSON") }
  for _ in 0..200 { tab.click("Undo") }
  expect tab.is_disabled("Undo") and tab.is_checked("Sender MAY have JSON")
}
