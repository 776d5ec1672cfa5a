import test_tabs { css, role }
import ../helpers { add_need, import_cells, open_draft, status }

with test_tabs

test "a new feature can be required, and brings its needs along" {
  tab = open_draft()
  tab.click("Add feature to Transport")
  tab.type("Name", " QUIC ")
  add_need(tab, "Certificates")
  tab.click("Save")
  tab.click(role(:tab, "Profile"))
  tab.click("QUIC: required for senders")
  expect status(tab, "Certificates for senders") == "Required"
}

test "a blank or repeated name is refused, and a canceled form leaves nothing behind" {
  tab = open_draft()
  tab.click("Add feature to Encoding")
  tab.click("Save")
  expect tab.is_visible("Give it a name.")
  tab.type("Name", "mqtt")
  tab.click("Save")
  expect tab.is_visible("That name is already in use.")
  tab.click("Cancel")
  tab.click("Edit CoAP")
  expect tab.value("Name") == "CoAP"
  tab.click("Save")
  expect tab.count(css("dialog")) == 0 and tab.is_disabled("Undo")
}

test "a group's name can't be blank or repeated either" {
  tab = open_draft()
  tab.click("Add group")
  tab.click("Save")
  expect tab.is_visible("Give it a name.")
  tab.type("Name", "ENCODING")
  tab.click("Save")
  expect tab.is_visible("That name is already in use.")
  tab.click("Cancel")
  expect tab.is_disabled("Undo")
}

test "a new need that sets two decisions at odds withdraws one, and says so" {
  tab = open_draft()
  tab.click("Edit MQTT")
  add_need(tab, "EXI")
  tab.click("Save")
  expect tab.has_text(css(".toast"), "withdrawn: XML forbidden for receivers.")
  tab.click(role(:tab, "Profile"))
  expect status(tab, "XML for receivers") == "Required"
  expect status(tab, "MQTT for senders") == "Forbidden"
}

test "deleting a group takes its features out of what others need, until it's undone" {
  tab = open_draft()
  tab.click("Edit group Security")
  tab.click("Delete")
  expect tab.texts(css("[aria-label=Transport] small")) == ["needs CBOR", "needs HTTPS"]
  tab.click("Undo")
  expect tab.texts(css("[aria-label=Security] strong")) == ["TLS 1.3", "DTLS 1.3"]
}

test "deleting a required feature releases its needs" {
  tab = open_draft()
  tab.click("Edit Live alarms")
  tab.click("Delete")
  tab.click(role(:tab, "Profile"))
  expect status(tab, "MQTT for receivers") == "Optional"
}

test "a group that's no longer essential has no gap" {
  tab = open_draft()
  tab.click("Edit group Identity")
  tab.click(role(:checkbox, "Essential"))
  tab.click("Save")
  tab.click(role(:tab, "Profile"))
  expect tab.texts(css(".gaps button")) == ["Encoding", "Transport", "Security"]
}

test "an essential group with no features says what it lacks" {
  tab = open_draft()
  tab.click("Add group")
  tab.type("Name", "Units")
  tab.press("enter")
  tab.click(role(:tab, "Profile"))
  expect tab.has_text(css(".finding"), "from Units, but it has no features.")
}

test "the titles can be changed, but not left blank" {
  tab = open_draft()
  tab.click("Edit titles")
  tab.type("Title of the profile", " ")
  tab.click("Save")
  expect tab.is_visible("Give each a title.")
  tab.type("Title of the profile", "Vaccines")
  tab.type("Title of the draft standard", "SRE 15")
  tab.click("Save")
  expect tab.texts(css("h1")) == ["Vaccines"] and tab.is_visible("A profile of SRE 15")
}

test "a feature can be moved down its group, and on to the next" {
  tab = open_draft()
  handle = css("[aria-label=Encoding] li:first-child button:not(.pencil)")
  tab.press_in(handle, "space")
  for name in ["down", "space"] { tab.press(name) }
  expect tab.texts(css("[aria-label=Encoding] strong")) == ["CBOR", "JSON", "XML", "EXI"]

  tab.press_in(handle, "space")
  for name in ["right", "space"] { tab.press(name) }
  tab.reload()
  expect tab.texts(css("[aria-label=Transport] h3"))
    == ["CBOR", "HTTPS", "MQTT", "CoAP", "WebSocket"]
}

test "a feature can be taken away by Undo while it's being moved" {
  tab = open_draft()
  tab.click("Add feature to Encoding")
  tab.type("Name", "Avro")
  add_need(tab, "JSON")
  tab.click("Save")
  tab.press_in(css("[aria-label=Encoding] li:last-child button:not(.pencil)"), "space")
  for name in ["up", "ctrl+z"] { tab.press(name) }
  expect tab.texts(css("[aria-label=Encoding] .line")) == ["JSON", "CBOR", "XML", "EXI needs XML"]
}

test "a full group says so, and no feature can be moved into it" {
  tab = open_draft(starter: :blank)
  full = List.filled_by(12, at => "Full,F{at + 1}")
  import_cells(tab, "Group,Feature\nSpare,Odd\n{full.join("\n")}")
  expect tab.texts(css(".add")) == ["Add feature", "This group is full, at 12 features."]
  tab.press_in(css("[aria-label=Spare] li button:not(.pencil)"), "space")
  for name in ["right", "space"] { tab.press(name) }
  expect tab.texts(css(".toast > span")) == ["A group holds at most 12 features."]
  expect tab.texts(css("[aria-label=Spare] strong")) == ["Odd"]
}

test "a need that's typed but not picked isn't silently lost" {
  tab = open_draft()
  tab.click("Edit Uptime")
  tab.type("Needs", "Sundial")
  tab.click("Save")
  expect tab.is_visible("Pick “Sundial” from the list of needs, or clear it.")
  add_need(tab, "Batches")
  tab.click("Save")
  expect tab.texts(css("[aria-label=Timestamps] small")) == ["needs Batches"]
}

test "a name that's pasted with a no-break space or a soft hyphen is still a repeat" {
  tab = open_draft()
  tab.click("Add feature to Security")
  tab.type("Name", each("TLS\u{a0}1.3", "Certifi\u{ad}cates"))
  tab.click("Save")
  expect tab.is_visible("That name is already in use.")
}

test "a title can't be made of characters that don't show" {
  tab = open_draft()
  tab.click("Edit titles")
  tab.type(each("Title of the profile", "Title of the draft standard"), "\u{200b}")
  tab.click("Save")
  expect tab.is_visible("Give each a title.")
}

test "a clause that's typed takes the place of the page's own numbers, until it's cleared" {
  tab = open_draft()
  for (typed, shown) in [(" 5.10 ", ",5.10,"), (" ", "§1.1,§1.2,§1.3")] {
    tab.click(role(:tab, "Draft standard"))
    tab.click("Edit CBOR")
    tab.type("Clause", typed)
    tab.click("Save")
    tab.reload()
    tab.click(role(:tab, "Requirements"))
    expect tab.texts(css("tbody tr:has(strong) td:first-child"))[..3].join(",") == shown
  }
}
