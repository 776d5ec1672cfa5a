import test_tabs { BrowserTab, css, open_tab, role }
import ../helpers { open_checklist, open_document }
import ../rules/generated { FeatureCount, any_document }
import ../rules/model { model_table, on_one_line }

with test_tabs

fn marked(tab: BrowserTab, whose: Str, status: Str) -> List<Text> {
  tab.texts(css(".role-{whose} .is-{status} + strong"))
}

test "each role lists every feature once, with its own status" {
  tab = open_checklist()
  everything: List<Text> = [
    "JSON", "CBOR", "XML", "EXI", "HTTPS", "MQTT", "CoAP", "WebSocket", "TLS 1.3", "DTLS 1.3",
    "Certificates", "Shared keys", "Bearer tokens", "Calendar time", "Unix time", "Uptime",
    "Batches", "Offline backlog", "Signed readings", "Live alarms",
  ]
  expect tab.texts(css(".role-sender strong")) == everything
  expect tab.texts(css(".role-receiver strong")) == everything
  expect marked(tab, "sender", "required") == ["Unix time", "Batches", "Offline backlog"]
  expect marked(tab, "sender", "forbidden") == ["XML", "EXI"]
  expect marked(tab, "receiver", "required")
    == ["MQTT", "TLS 1.3", "Unix time", "Batches", "Offline backlog", "Live alarms"]
}

test "ticking leads an implementer to a product that conforms" {
  tab = open_checklist()

  // A sender has three MUSTs and four choices, and a receiver has six and two.
  expect tab.texts(css(".checklist .badge")) == ["7 things to settle", "8 things to settle"]
  expect tab.texts(css(".role-receiver legend:has(small)"))
    == ["Encoding Choose at least one", "Identity Choose at least one"]
  for name in ["Unix time", "Batches", "Offline backlog"] { tab.click("Sender MUST have {name}") }
  for name in ["CoAP", "CBOR", "TLS 1.3", "Shared keys"] { tab.click("Sender MAY have {name}") }
  tab.click("Sender MUST NOT have XML")
  expect tab.texts(css(".fault")) == ["Take this out", "Still needs DTLS 1.3"]
  expect tab.texts(css(".checklist .badge"))[0] == "2 things to settle"

  tab.click("Sender MUST NOT have XML")
  tab.click("Sender MAY have DTLS 1.3")
  tab.reload()
  tab.click(role(:tab, "Checklist"))
  expect tab.texts(css(".checklist .badge")) == ["Conforms", "8 things to settle"]
  tab.click("Clear ticks")
  expect not tab.is_checked("Sender MAY have CoAP")
}

test "the Markdown download has the latest decisions" {
  tab = open_tab("/")
  tab.click("Uptime: forbidden for senders")
  tab.click(role(:tab, "Checklist"))
  tab.click("Download Markdown")
  file = tab.downloads()[0]
  expect file.name == "cold-chain-profile.md"
  expect file.text().contains("| §5.3 | Uptime | Timestamps | MUST NOT | MAY |")
}

test "any profile's checklists show each feature once, with its status" (size: FeatureCount) {
  document = any_document(size)
  tab = open_document(document)
  tab.click(role(:tab, "Checklist"))
  rows = model_table(document.profile)[1..].map(row => on_one_line(row))
  for (whose, column) in [("sender", 3), ("receiver", 4)] {
    expect tab.texts(css(".role-{whose} label strong")) == rows.map(row => row[1])
    expect tab.texts(css(".role-{whose} label .keyword")) == rows.map(row => row[column])
    cited = rows.filter(row => row[0] != "" and not row[0].starts_with("§"))
    expect tab.texts(css(".role-{whose} .citation")) == cited.map(row => row[0])
    expect tab.texts(css(".role-{whose} label:has(.citation) strong")) == cited.map(row => row[1])
  }
}
