import test_tabs { BrowserTab, css, open_tab, role, wait }
import ../helpers { open_document }
import ../samples { Starter }

with test_tabs

const can_talk = "These two can talk."
const cannot_talk = "These two can’t talk: they have nothing in common in"

const tick_both =
  "Tick the sender’s and the receiver’s features above, to see whether the two can talk."

fn open_checklist() -> BrowserTab {
  tab = open_tab("/")
  tab.click(role(:tab, "Checklist"))
  tab
}

fn toggle(tab: BrowserTab, whose: Role, names: [Str]) {
  for name in names {
    tab.click(css(".role-{whose.name} input[aria-label$=' have {name}']"))
  }
}

fn pins(tab: BrowserTab) -> List<Text> { tab.texts(css(".trial .pin text")) }
fn sockets(tab: BrowserTab) -> List<Text> { tab.texts(css(".trial .socket text")) }

fn expect_line(tab: BrowserTab, line: Text) {
  expect tab.texts(css(".trial p")) == [line] and tab.count(css(".plugs")) == 0
}

fn expect_closed(tab: BrowserTab) {
  expect tab.texts(css(".trial p")) == [can_talk]
  expect tab.count(css(".trial .plugs")) == 1 and tab.count(css(".apart, .broken, .misfit")) == 0
}

// `groups` is one or two names.
fn expect_apart(tab: BrowserTab, groups: List<Text>) {
  expect tab.texts(css(".trial p")) == ["{cannot_talk} {groups.join(" or ")}."]
  expect tab.texts(css(".trial .apart .band.broken")) == groups
}

// The ticket's first case.
fn tick_cold_chain_pair(tab: BrowserTab) {
  for whose in Role.all {
    toggle(tab, whose, ["TLS 1.3", "Certificates", "Unix time", "Batches", "Offline backlog"])
  }

  toggle(tab, :sender, ["JSON", "HTTPS"])
  toggle(tab, :receiver, ["CBOR", "MQTT", "Live alarms"])
}

fn close_cold_chain_pair(tab: BrowserTab) {
  toggle(tab, :sender, ["CBOR"])
  toggle(tab, :receiver, ["HTTPS"])
}

test "two products that share no encoding or transport are drawn apart" {
  tab = open_checklist()
  expect tab.texts(css(".trial h3")) == ["These two products"]
  expect_line(tab, tick_both)
  tick_cold_chain_pair(tab)
  expect pins(tab)
    == ["JSON", "HTTPS", "TLS 1.3", "Certificates", "Unix time", "Batches", "Offline backlog"]
  expect sockets(tab) == [
    "CBOR", "MQTT", "TLS 1.3", "Certificates", "Unix time", "Batches", "Offline backlog",
    "Live alarms",
  ]
  expect_apart(tab, ["Encoding", "Transport"])
  expect tab.is_visible(
    "These two can’t talk: they have nothing in common in Encoding or Transport."
  )
  expect tab.count(css(".trial :is(button, a, input)")) == 0
}

test "the plugs close with their spare features on, and follow Undo, Redo and a reload" {
  tab = open_checklist()
  tick_cold_chain_pair(tab)
  toggle(tab, :sender, ["CBOR"])
  expect_apart(tab, ["Transport"])
  toggle(tab, :receiver, ["HTTPS"])
  expect_closed(tab)
  expect tab.texts(css(".pin.spare text")) == ["JSON"]
  expect tab.texts(css(".socket.spare text")) == ["MQTT", "Live alarms"]
  tab.click("Undo")
  expect_apart(tab, ["Transport"])
  tab.click("Redo")
  expect_closed(tab)
  tab.reload()
  tab.click(role(:tab, "Checklist"))
  expect_closed(tab)
  expect tab.is_disabled("Undo")
}

test "the ticked pair stays out of Profile, the download and the printout" {
  tab = open_tab("/")
  before = (tab.name_of(css(".plugs")), tab.texts(css(".bench")))
  tab.click(role(:tab, "Checklist"))
  tab.click("Download Markdown")
  tick_cold_chain_pair(tab)
  close_cold_chain_pair(tab)
  tab.click(role(:tab, "Profile"))
  expect tab.texts(css(".gaps button")) == ["Encoding", "Transport", "Security", "Identity"]
  expect (tab.name_of(css(".plugs")), tab.texts(css(".bench"))) == before

  tab.click(role(:tab, "Checklist"))
  tab.click("Download Markdown")
  expect tab.downloads()[1].text() == tab.downloads()[0].text()
  expect not tab.downloads()[1].text().contains("These two")
  for is_printing in [true, false] {
    tab.set_printing(is_printing)
    expect tab.is_visible("Checklist for implementers")
    for part in ["These two products", can_talk, css(".plugs")] {
      expect tab.is_visible(part) != is_printing
    }
  }

  tab.click("Clear ticks")
  expect_line(tab, tick_both)
}

test "two that can't talk are drawn only while both conform, and the line says whose list to settle" {
  tab = open_checklist()
  toggle(tab, :sender, ["Uptime"])
  expect_line(tab, "Tick the receiver’s features above, to see whether the two can talk.")
  tick_cold_chain_pair(tab)
  expect_apart(tab, ["Encoding", "Transport"])

  // XML is forbidden, and Live alarms is required.
  reason = "checklist above. The plugs will appear once both products conform."
  toggle(tab, :sender, ["XML"])
  expect_line(tab, "Settle the sender’s {reason}")
  toggle(tab, :receiver, ["Live alarms"])
  expect_line(tab, "Settle the sender’s and the receiver’s {reason}")
  toggle(tab, :sender, ["XML"])
  expect_line(tab, "Settle the receiver’s {reason}")
  close_cold_chain_pair(tab)
  expect_closed(tab)
}

test "the line doesn't ask for ticks if none would make a product conform" {
  tab = open_tab("/")
  for name in ["JSON", "CBOR"] { tab.click("{name}: forbidden for receivers") }
  tab.click(role(:tab, "Checklist"))
  expect_line(tab, "No receiver can conform to this profile as it stands. See why under Profile.")
}
