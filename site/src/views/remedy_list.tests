import test_tabs { css, open_tab }
import ../helpers { status }

with test_tabs

test "a remedy does what it says, as one step" {
  tab = open_tab("/")
  tab.click("Has a gap: show Transport")
  expect tab.texts(css(".remedies strong"))[0] == "Require MQTT for senders"
  expect tab.texts(css(".remedies small"))[0] == "Also makes TLS 1.3 required"
  tab.double_click(css(".remedies button:first-of-type"))
  expect status(tab, "MQTT for senders") == "Required"
  expect status(tab, "TLS 1.3 for senders") == "Required"
  expect tab.texts(css(".gaps button")) == ["Encoding", "Identity"]
  tab.click("Undo")
  expect tab.count(css(".gaps button")) == 4
}

test "taking the first remedy each time finishes the sample" {
  tab = open_tab("/")
  for _ in 0..3 { tab.click(css(".remedies button:first-of-type")) }
  expect tab.texts(css(".bench h2")) == ["Any two conforming products can talk"]
}

test "no remedy is offered if the bans leave nothing to agree on" {
  tab = open_tab("/")
  tab.click("JSON: forbidden for senders")
  tab.click("CBOR: forbidden for receivers")
  expect tab.count(css(".remedies button")) == 0
  expect tab.has_text(css(".remedies"), "Lift a ban")
}

test "a remedy's side effects are listed as they're stored, and not in the table's order" {
  tab = open_tab("/")
  tab.click("MQTT: forbidden for senders")
  tab.click("Has a gap: show Transport")
  expect tab.texts(css(".remedies strong")) == [
    "Require HTTPS for both",
    "Require WebSocket for both",
    "Require HTTPS, CoAP and WebSocket for receivers",
  ]
  expect tab.texts(css(".remedies button:nth-of-type(2) small"))
    == ["Also makes TLS 1.3 and HTTPS required"]
}
