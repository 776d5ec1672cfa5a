// What the editor is told after choosing a status, or saving or deleting in a form.
import test_tabs { BrowserTab, css, open_tab, wait }
import ../helpers { add_need, open_draft }

with test_tabs

// Returns the notices that haven't gone by themselves.
fn lasting_notices(tab: BrowserTab) -> List<Text> {
  wait(1m)
  tab.texts(css(".toast > span"))
}

fn expect_one_undo(tab: BrowserTab, board: List<Text>) {
  tab.click("Undo")
  expect tab.texts(css(".board")) == board and tab.is_disabled("Undo")
}

test "deleting names the statuses that it changes, until the notice is closed" {
  (button, notice) = each(
    ("Edit XML", "Now optional for senders: EXI. Now optional for receivers: EXI."),
    ("Edit MQTT", "Now optional for receivers: TLS 1.3."),
    (
      "Edit group Extras",
      "Now optional for senders: Unix time. Now optional for receivers: MQTT, TLS 1.3 and Unix time.",
    ),
  )
  tab = open_draft()
  board = tab.texts(css(".board"))
  tab.click(button)
  tab.click("Delete")
  expect tab.has_text(css(".toast"), "Undo brings it back.")
  expect lasting_notices(tab) == [Text(notice)]
  tab.click("Dismiss")
  expect lasting_notices(tab) == []
  expect_one_undo(tab, board)
}

test "a deletion is told by the name that was saved, and not one that was typed since" {
  (button, notice) = each(
    ("Edit Uptime", "Deleted Uptime. Undo brings it back."),
    ("Edit group Identity", "Deleted Identity, with 3 features. Undo brings it back."),
  )
  tab = open_draft()
  tab.click(button)
  tab.type("Name", "Typed here")
  tab.click("Delete")
  expect tab.texts(css(".toast > span")) == [Text(notice)] and tab.count(css("dialog")) == 0
}

type Harmless = delete_uptime | change_a_note | add_what_needs_xml

test "an edit that changes no remaining feature's status lists none" {
  tab = open_draft()
  board = tab.texts(css(".board"))
  match each(Harmless.all) {
    :delete_uptime => {
      tab.click("Edit Uptime")
      tab.click("Delete")
    }
    :change_a_note => {
      tab.click("Edit XML")
      tab.type("Note", "Nobody uses it.")
      tab.click("Save")
    }
    :add_what_needs_xml => {
      tab.click("Add feature to Extras")
      tab.type("Name", "Schemas")
      add_need(tab, "XML")
      tab.click("Save")
    }
  }

  expect tab.count(css(".toast"), showing: "Now") == 0 and lasting_notices(tab) == []
  expect_one_undo(tab, board)
}

test "a new need names the statuses that it changes, and any decisions that it withdraws" {
  (button, sentences): (Str, List<Text>) = each(
    (
      "Edit JSON",
      [
        "Now forbidden for senders: JSON and Bearer tokens.",
        "Now forbidden for receivers: JSON and Bearer tokens.",
      ],
    ),
    (
      "Edit Batches",
      [
        "That set decisions at odds, so the earlier ones were withdrawn:",
        "XML forbidden for senders and XML forbidden for receivers.",
        "Now required for senders: XML. Now optional for senders: EXI.",
        "Now required for receivers: XML. Now optional for receivers: EXI.",
      ],
    ),
  )
  tab = open_draft()
  board = tab.texts(css(".board"))
  tab.click(button)
  add_need(tab, "XML")
  tab.click("Save")
  expect lasting_notices(tab) == [sentences.join(" ")]
  expect_one_undo(tab, board)
}

// The sample stores TLS 1.3 ahead of HTTPS, though the table has it after.
test "a decision's notice lists features as they're stored, and goes by itself" {
  tab = open_tab("/")
  tab.click("WebSocket: required for senders")
  expect tab.texts(css(".toast > span")) == ["Now required for senders: TLS 1.3 and HTTPS."]
  expect lasting_notices(tab) == []
}

test "an edit's notice lists features in the table's order, and stays" {
  tab = open_draft()
  tab.click("Edit Batches")
  add_need(tab, "WebSocket")
  tab.click("Save")
  expect lasting_notices(tab) == [
    "Now required for senders: HTTPS, WebSocket and TLS 1.3. "
      + "Now required for receivers: HTTPS and WebSocket.",
  ]
}

test "a question names each decision that would go, and the notice each status that changed" {
  tab = open_tab("/")
  tab.click("WebSocket: required for receivers")
  expect lasting_notices(tab) == []
  tab.click("TLS 1.3: forbidden for receivers")
  expect tab.is_visible("Make TLS 1.3 forbidden for receivers?")
  expect tab.is_visible(
    "You required Live alarms, which needs TLS 1.3. You required WebSocket, which needs TLS 1.3. "
      + "This would withdraw those decisions."
  )
  tab.click("Go ahead")
  expect tab.texts(css(".toast > span"))
    == ["Now forbidden for receivers: HTTPS, MQTT, WebSocket, Bearer tokens and Live alarms."]
}
