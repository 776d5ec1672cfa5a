import sim
import test_tabs { BrowserTab, css, open_tab, role }
import ../helpers { import_cells, open_checklist, open_document }
import ../rules/document { Tick }
import ../rules/generated { FeatureCount, any_feature, any_ticked_document }
import ../rules/model { in_words, model_ticked, model_unshared, on_one_line }
import ../samples { Starter }

with test_tabs

const can_talk = "These two can talk."
const share_but = "These two share a feature in every essential group, but"
const cannot_talk = "These two can’t talk: they have nothing in common in"

pub const nothing_to_check =
  "There’s nothing to check yet. Add an essential group under Draft standard."

const tick_both =
  "Tick the sender’s and the receiver’s features above, to see whether the two can talk."

pub fn toggle(tab: BrowserTab, whose: Role, names: [Text]) {
  for name in names {
    tab.click(css(".role-{whose.name} input[aria-label$=' have {name}']"))
  }
}

pub fn pins(tab: BrowserTab) -> List<Text> { tab.texts(css(".trial .pin text")) }
pub fn sockets(tab: BrowserTab) -> List<Text> { tab.texts(css(".trial .socket text")) }

pub fn expect_line(tab: BrowserTab, line: Text) {
  expect tab.texts(css(".trial p")) == [line] and tab.count(css(".plugs")) == 0
}

pub fn expect_closed(tab: BrowserTab, line: Str = can_talk) {
  expect tab.texts(css(".trial p")) == [Text(line)]
  expect tab.is_visible(css(".trial .good")) == (line == can_talk)
  expect tab.count(css(".trial .plugs")) == 1 and tab.count(css(".apart, .broken, .misfit")) == 0
}

// `groups` is one or two names.
pub fn expect_apart(tab: BrowserTab, groups: List<Text>) {
  expect tab.texts(css(".trial p")) == ["{cannot_talk} {groups.join(" or ")}."]
  expect tab.texts(css(".trial .apart .band.broken")) == groups
}

// Both conform, and they share nothing in Encoding or Transport.
fn tick_cold_chain_pair(tab: BrowserTab) {
  for whose in Role.all {
    toggle(tab, whose, ["TLS 1.3", "Certificates", "Unix time", "Batches", "Offline backlog"])
  }

  toggle(tab, :sender, ["JSON", "HTTPS"])
  toggle(tab, :receiver, ["CBOR", "MQTT", "Live alarms"])
}

fn close_cold_chain_pair(tab: BrowserTab) {
  toggle(tab, :sender, ["CBOR"])
  toggle(tab, :receiver, ["HTTPS"])
}

test "two products that share no encoding or transport are drawn apart" {
  tab = open_checklist()
  expect tab.texts(css(".trial h3")) == ["These two products"]
  expect_line(tab, tick_both)
  tick_cold_chain_pair(tab)
  expect pins(tab)
    == ["JSON", "HTTPS", "TLS 1.3", "Certificates", "Unix time", "Batches", "Offline backlog"]
  expect sockets(tab) == [
    "CBOR", "MQTT", "TLS 1.3", "Certificates", "Unix time", "Batches", "Offline backlog",
    "Live alarms",
  ]
  expect_apart(tab, ["Encoding", "Transport"])
  expect tab.is_visible(
    "These two can’t talk: they have nothing in common in Encoding or Transport."
  )
  expect tab.count(css(".trial :is(button, a, input)")) == 0
}

test "the plugs close with their spare features on, and follow Undo, Redo and a reload" {
  tab = open_checklist()
  tick_cold_chain_pair(tab)
  toggle(tab, :sender, ["CBOR"])
  expect_apart(tab, ["Transport"])
  toggle(tab, :receiver, ["HTTPS"])
  expect_closed(tab)
  expect tab.texts(css(".pin.spare text")) == ["JSON"]
  expect tab.texts(css(".socket.spare text")) == ["MQTT", "Live alarms"]
  tab.click("Undo")
  expect_apart(tab, ["Transport"])
  tab.click("Redo")
  expect_closed(tab)
  tab.reload()
  tab.click(role(:tab, "Checklist"))
  expect_closed(tab)
  expect tab.is_disabled("Undo")
}

test "the ticked pair stays out of Profile, the download and the printout" {
  tab = open_tab("/")
  before = (tab.name_of(css(".plugs")), tab.texts(css(".bench")))
  tab.click(role(:tab, "Checklist"))
  tab.click("Download Markdown")
  tick_cold_chain_pair(tab)
  close_cold_chain_pair(tab)
  tab.click(role(:tab, "Profile"))
  expect tab.texts(css(".gaps button")) == ["Encoding", "Transport", "Security", "Identity"]
  expect (tab.name_of(css(".plugs")), tab.texts(css(".bench"))) == before

  tab.click(role(:tab, "Checklist"))
  tab.click("Download Markdown")
  expect tab.downloads()[1].text() == tab.downloads()[0].text()
  expect not tab.downloads()[1].text().contains("These two")
  for is_printing in [true, false] {
    tab.set_printing(is_printing)
    expect tab.is_visible("Checklist for implementers")
    for part in ["These two products", can_talk, css(".plugs")] {
      expect tab.is_visible(part) != is_printing
    }
  }

  tab.click("Clear ticks")
  expect_line(tab, tick_both)
}

test "two that can't talk are drawn only while both conform, and the line says whose list to settle" {
  tab = open_checklist()
  toggle(tab, :sender, ["Uptime"])
  expect_line(tab, "Tick the receiver’s features above, to see whether the two can talk.")
  tick_cold_chain_pair(tab)
  expect_apart(tab, ["Encoding", "Transport"])

  // XML is forbidden, and Live alarms is required.
  reason = "checklist above. The plugs will appear once both products conform."
  toggle(tab, :sender, ["XML"])
  expect_line(tab, "Settle the sender’s {reason}")
  toggle(tab, :receiver, ["Live alarms"])
  expect_line(tab, "Settle the sender’s and the receiver’s {reason}")
  toggle(tab, :sender, ["XML"])
  expect_line(tab, "Settle the receiver’s {reason}")
  close_cold_chain_pair(tab)
  expect_closed(tab, line: "{share_but} the receiver doesn’t conform.")
}

test "two that share a feature in every essential group can talk only if both conform" {
  tab = open_checklist()
  for whose in Role.all {
    toggle(tab, whose, ["JSON", "MQTT", "TLS 1.3", "Certificates"])
    toggle(tab, whose, ["Unix time", "Batches", "Offline backlog"])
  }

  expect_closed(tab, line: "{share_but} the receiver doesn’t conform.")
  toggle(tab, :receiver, ["Live alarms"])
  expect_closed(tab)
  toggle(tab, :sender, ["XML"])
  expect_closed(tab, line: "{share_but} the sender doesn’t conform.")
  toggle(tab, :receiver, ["XML"])
  for whose in Role.all { toggle(tab, whose, ["JSON"]) }
  expect_closed(tab, line: "{share_but} neither conforms.")
}

test "the line doesn't ask for ticks if none would make a product conform" {
  tab = open_tab("/")
  for name in ["JSON", "CBOR"] { tab.click("{name}: forbidden for receivers") }
  tab.click(role(:tab, "Checklist"))
  expect_line(tab, "No receiver can conform to this profile as it stands. See why under Profile.")
}

pub fn toggle_essential(tab: BrowserTab, group: Str) {
  tab.click(role(:tab, "Draft standard"))
  tab.click("Edit group {group}")
  tab.click(role(:checkbox, "Essential"))
  tab.click("Save")
  tab.click(role(:tab, "Checklist"))
}

pub fn open_with_extras() -> BrowserTab {
  tab = open_document(Starter.blank.document())
  import_cells(tab, """
    Group,Feature,Essential group
    Encoding,JSON,yes
    Encoding,XML,
    Extras,Receipts,no
    Extras,Batches,
    """)
  tab.click(role(:tab, "Checklist"))
  toggle(tab, :sender, ["JSON", "XML", "Receipts"])
  toggle(tab, :receiver, ["JSON", "Batches"])
  tab
}

test "a group is marked only once it's essential" {
  tab = open_with_extras()
  expect_closed(tab)
  expect tab.texts(css(".trial .band")) == ["Encoding", "Extras"]
  toggle_essential(tab, "Extras")
  expect_apart(tab, ["Extras"])
}

const twelve: List<Text> = [
  "JSON", "CBOR", "MessagePack", "Protocol Buffers", "Avro", "Thrift",
  "FlatBuffers", "XML", "ASN.1 DER", "EDIFACT", "Amazon Ion", "Fixed-width text",
]

test "a full group's names can all be read on a phone" {
  tab = open_document(Starter.blank.document())
  import_cells(tab, "Group,Feature\nEncoding,{twelve.join("\n,")}")
  tab.click(role(:tab, "Checklist"))
  tab.resize(each(390, 360), 800)
  toggle(tab, :sender, twelve[..6])
  toggle(tab, :receiver, twelve[6..])
  expect_apart(tab, ["Encoding"])
  expect pins(tab) + sockets(tab) == twelve
  expect not tab.overflows_horizontally(css("html"))

  panel = tab.bounding_box(css(".trial"))
  labels = tab.bounding_boxes(css(".trial :is(.name, .band)"))
  expect labels.size == 13
  for place, label in labels {
    expect panel.x <= label.x and label.x + label.width <= panel.x + panel.width
    expect panel.y <= label.y and label.y + label.height <= panel.y + panel.height
    expect label.height >= 10.0 and not labels[..place].any(other => other.overlaps(label))
  }
}

test "any ticks are drawn and judged as a plain model says, and change nothing" (
  size: FeatureCount,
) {
  set_time_limit(120s)
  var document = any_ticked_document(size)
  draft = copy document.profile.standard.draft

  // One more tick often spoils a product that conformed, while the two still share all that they
  // did.
  if size > 0 and Sim.below(2) == 1 {
    document.set_tick(Tick { role: sim.one_of(Role.all), feature: any_feature(draft) }, true)
  }

  tab = open_document(document)
  before = tab.stored(:local, "document")
  tab.click(role(:tab, "Checklist"))
  expect tab.stored(:local, "document") == before and tab.is_disabled("Undo")
  if not draft.groups.any((_, group) => group.is_essential) {
    return expect_line(tab, nothing_to_check)
  }

  unshared = model_unshared(document)
  conforming = tab.texts(css(".checklist .badge")).map(badge => badge == "Conforms")
  if not unshared.is_empty() and conforming != [true, true] {
    expect tab.count(css(".plugs")) == 0 and not tab.has_text(css(".trial p"), "These two")
    return
  }

  expect pins(tab).sorted() == on_one_line(model_ticked(document, :sender)).sorted()
  expect sockets(tab).sorted() == on_one_line(model_ticked(document, :receiver)).sorted()
  if unshared.is_empty() {
    line = match (conforming[0], conforming[1]) {
      (true, true) => "{can_talk}"
      (false, true) => "{share_but} the sender doesn’t conform."
      (true, false) => "{share_but} the receiver doesn’t conform."
      (false, false) => "{share_but} neither conforms."
    }

    return expect_closed(tab, line: line)
  }

  expect tab.texts(css(".trial p"))
    == on_one_line(["{cannot_talk} {in_words(unshared, last_word: "or")}."])
  expect tab.texts(css(".trial .apart .band.broken")) == on_one_line(unshared)
}
