import test_tabs { css, open_tab }
import ../helpers { status }

with test_tabs

test "requiring a feature requires its needs, says why, and outlasts a reload" {
  tab = open_tab("/")
  tab.click("WebSocket: required for senders")
  tab.reload()
  for name in ["WebSocket", "HTTPS", "TLS 1.3"] {
    expect status(tab, "{name} for senders") == "Required"
  }

  expect status(tab, "HTTPS for receivers") == "Optional"
  expect tab.texts(css("[aria-label=Security] .reason"))
    == ["Needed by WebSocket", "Needed by Live alarms"]
  expect tab.count(css(".implied[aria-label='HTTPS for senders']")) == 1
  expect tab.count(css(".implied[aria-label='WebSocket for senders']")) == 0

  tab.click("WebSocket: optional for senders")
  expect status(tab, "TLS 1.3 for senders") == "Optional"
}

test "forbidding a feature forbids what needs it, and says why" {
  tab = open_tab("/")
  tab.click("CBOR: forbidden for senders")
  expect status(tab, "CoAP for senders") == "Forbidden"
  expect tab.texts(css("[aria-label=Transport] .reason"))
    == ["Needed by Live alarms", "Ruled out with CBOR"]
}
