import test_tabs { css, open_tab, role }
import ../helpers { open_document }
import ../rules/generated { FeatureCount, any_document }
import ../rules/model { model_table, on_one_line }

with test_tabs

test "the table has each feature's clause, statuses and needs" {
  tab = open_tab("/")
  tab.click(role(:tab, "Requirements"))
  expect tab.texts(css("tbody strong")).size == 20
  cells = tab.texts(css("tbody tr:has(strong) td"))
  expect cells[18..24] == [
    "§1.4",
    "EXI",
    "Encoding",
    "MUST NOT Ruled out with XML",
    "MUST NOT Ruled out with XML",
    "XML",
  ]
  expect cells[30..36]
    == ["§2.2", "MQTT", "Transport", "MAY", "MUST Needed by Live alarms", "TLS 1.3"]
  expect tab.has_text(css(".clause"), "Encoding, Transport, Security, Identity and Timestamps.")
}

test "the table warns of the gaps until they're closed" {
  tab = open_tab("/")
  tab.click("MQTT: required for senders")
  tab.click(role(:tab, "Requirements"))
  expect tab.texts(css(".assurance")) == [
    "Two conforming products could still fail to talk, with nothing in common in Encoding or Identity.",
  ]
  tab.click(role(:tab, "Profile"))
  tab.click("Signed readings: required for senders")
  tab.click("Signed readings: required for receivers")
  tab.click(role(:tab, "Requirements"))
  expect tab.texts(css(".assurance"))
    == ["Every conforming sender can talk to every conforming receiver."]
}

test "a search narrows the table, but not the download" {
  tab = open_tab("/")
  tab.click(role(:tab, "Requirements"))
  tab.type("Search", "cbor")
  expect tab.texts(css("tbody strong")) == ["CBOR", "CoAP", "Signed readings"]
  tab.click("Download CSV")
  file = tab.downloads()[0]
  expect file.name == "cold-chain-profile.csv"
  text = file.text().replace("\"", "")
  expect text.lines().size == 21
  expect text.lines()[6] == "§2.2,MQTT,Transport,MAY,MUST,TLS 1.3,yes"
}

test "the CSV says which groups are essential, and the page's table keeps its columns" {
  tab = open_tab("/")
  tab.click("New")
  tab.click("Sample: invoices")
  tab.click(role(:tab, "Requirements"))
  expect tab.texts(css("thead th")) == ["Clause", "Feature", "Group", "Sender", "Receiver", "Needs"]
  tab.click("Download CSV")
  lines = tab.downloads()[0].text().lines()
  expect lines.size == 13
  expect lines[0] == "Clause,Feature,Group,Sender,Receiver,Needs,Essential group"
  expect lines[1] == "§1.1,UBL,Syntax,MAY,MAY,,yes"
  expect lines[12] == "§4.3,Reverse charge,Extras,MAY,MUST,Tax number,no"
}

test "a printout has room for the names, and says if it's filtered" {
  tab = open_tab("/")
  tab.resize(720, 1000)
  tab.click(role(:tab, "Requirements"))
  tab.type("Search", "websocket")
  tab.set_printing(true)
  expect tab.is_visible("Showing only 1 of 20 features.")
  expect tab.bounding_box(css("tbody strong")).height < 30.0
  expect not tab.overflows_horizontally(css("html"))
}

test "the table can be filtered by a role's status" {
  tab = open_tab("/")
  tab.click(role(:tab, "Requirements"))
  tab.click(css("article .screen-only button", text: "Sender"))
  tab.click(css("label", showing: "MUST NOT"))
  expect tab.texts(css("tbody strong")) == ["XML", "EXI"]
}

test "any profile's table shows each feature once, with its clause, statuses and needs" (
  size: FeatureCount,
) {
  document = any_document(size)
  tab = open_document(document)
  tab.click(role(:tab, "Requirements"))
  rows = model_table(document.profile)[1..].map(row => on_one_line(row))
  expect tab.texts(css("tbody tr:has(strong) td:first-child")) == rows.map(row => row[0])
  expect tab.texts(css("tbody strong")) == rows.map(row => row[1])
  expect tab.texts(css("tbody tr:has(strong) td:last-child")) == rows.map(row => row[5])
  expect tab.texts(css("tbody .keyword")) == rows.flat_map(row => [row[3], row[4]])
}
