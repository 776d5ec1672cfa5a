// However long a name is, it hides no part of the table, a checklist or a notice.
import test_tabs { BrowserTab, css, role, wait }
import ../helpers { add_need, import_cells, open_document }
import ../rules/document { Document, Tick }
import ../rules/draft { Draft, Feature, Group }
import ../rules/profile { Decision, Profile }
import ../rules/standard { Standard }
import ../samples { Starter }

with test_tabs

const cipher = "TLS_ECDHE_ECDSA_WITH_AES_128_GCM_SHA256"

// Upright A4 is 718 pixels wide, within a browser's usual margins.
table Medium | width: Int {
  phone      | 390
  paper      | 718
  desk       | 1400
}

fn Medium.use_in(self, tab: BrowserTab) {
  tab.resize(@width, 800)
  tab.set_printing(self == :paper)
}

fn show(tab: BrowserTab, screen: Str, medium: Medium) {
  tab.set_printing(false)
  tab.click(role(:tab, screen))
  medium.use_in(tab)
}

// Nothing in these parts is cut off or spills out of them, and they're within the box of `frame`.
fn expect_within(tab: BrowserTab, parts: Str, frame: Str) {
  expect not tab.overflows_horizontally(css(parts))
  outer = tab.bounding_box(css(frame))
  for box in tab.bounding_boxes(css(parts)) {
    expect outer.x - 1.0 <= box.x and box.x + box.width <= outer.x + outer.width + 1.0
  }
}

fn expect_whole_table(tab: BrowserTab, medium: Medium) {
  expect not tab.overflows_horizontally(css("html, .data-table"))
  expect_within(tab, "article > p, tbody td, tbody td *", "article")
  if medium != :phone {
    expect tab.texts(css("th")) == ["Clause", "Feature", "Group", "Sender", "Receiver", "Needs"]
    expect_within(tab, "th", "article")
  }
}

fn expect_whole_checklists(tab: BrowserTab) {
  expect not tab.overflows_horizontally(css("html"))
  expect_within(tab, "article > p, .checklist", "article")
  for list in [".checklist.role-sender", ".checklist.role-receiver"] {
    expect_within(tab, "{list} :is(legend, label, strong, small, .citation, .keyword)", list)
  }
}

fn expect_on_one_line(tab: BrowserTab, target: Str) {
  for box in tab.bounding_boxes(target) { expect box.height < 30.0 }
}

// Closes the one notice that stays, which has to have this text.
fn read_and_close(tab: BrowserTab, medium: Medium, text: Str) {
  tab.hover(css("h1"))  // A passing notice would wait while the pointer is on it.
  wait(1m)
  expect tab.texts(css(".toast > span")) == [Text(text)]
  expect not tab.overflows_horizontally(css(".toast, .toast > span"))
  for box in tab.bounding_boxes(css(".toast, .toast > *")) {
    expect 0.0 <= box.x and box.x + box.width <= F64(medium.width)
    expect 0.0 <= box.y and box.y + box.height <= 800.0
  }

  tab.click("Dismiss")
  wait(1s)
  expect tab.count(css(".toast")) == 0
}

fn for_both_roles(status: Str, names: Str) -> Text {
  "Now {status} for senders: {names}. Now {status} for receivers: {names}."
}

fn open_ciphers() -> BrowserTab {
  tab = open_document(Starter.blank.document())
  import_cells(tab, """
    Group,Feature,Clause,Needs
    Ciphers,{cipher},9.1,
    Ciphers,ChaCha20,9.2,
    Transport of reports,Session resumption,4.2.11,{cipher}
    Transport of reports,MQTT,4.3,ChaCha20
    """)
  tab.click(role(:tab, "Profile"))
  for whose in ["senders", "receivers"] { tab.click("{cipher}: forbidden for {whose}") }
  wait(1m)
  tab
}

test "the table keeps all its columns beside a cipher's name" {
  set_time_limit(120s)
  (tab, medium) = (open_ciphers(), each(Medium.paper, Medium.phone, Medium.desk))
  show(tab, "Requirements", medium)
  expect_whole_table(tab, medium)
  expect tab.texts(css("tbody td"))[..]
    .ends_with(["MQTT", "Transport of reports", "MAY", "MAY", "ChaCha20"])
}

test "a need on a cipher doesn't squeeze a checklist's line" {
  set_time_limit(120s)
  tab = open_ciphers()
  show(tab, "Checklist", each(Medium.all))
  expect_on_one_line(tab, css("strong", text: "Session resumption"))
  expect_whole_checklists(tab)
  expect tab.count(css("label small", text: "Needs {cipher}")) == 2
}

test "a notice with a cipher's name can be read and closed on a phone" {
  set_time_limit(120s)
  tab = open_ciphers()
  show(tab, "Draft standard", :phone)
  tab.click("Edit ChaCha20")
  add_need(tab, cipher)
  tab.click("Save")
  read_and_close(tab, :phone, for_both_roles("forbidden", "ChaCha20 and MQTT"))

  tab.click("Edit {cipher}")
  tab.click("Delete")
  expect tab.has_text(css(".toast"), "Deleted {cipher}.")
  expect not tab.overflows_horizontally(css(".toast"))
  read_and_close(tab, :phone, for_both_roles("optional", "ChaCha20, Session resumption and MQTT"))
}

type Length = usual | unbroken | wordy

fn Length.name(self) -> Text {
  match self {
    :usual => "urn:oasis:names:tc:SAML:2.0:profiles:SSO:browser"
    :unbroken => "W".repeat(600)
    :wordy => "Authentication of devices ".repeat(40) + "at sea"
  }
}

type Place = feature | group | clause | everywhere

// The feature is forbidden for receivers and required for senders, and the one that needs it is
// ticked. So its name is also in a reason, a need, a fault and the warning.
fn with_long_name(name: Str, place: Place) -> Document {
  [feature, group, clause, title] = Place.all.map(it => if place == it or place == :everywhere {
    "{name}"
  } else {
    "Short"
  }) else panic("there are four places")

  var draft = Draft()
  draft.put_group("group", Group { name: group })
  draft.put_feature("long", Feature { name: feature, group: "group", clause })
  draft.put_feature("needy", Feature { name: "Resumption", group: "group", needs: ["long"] })
  draft.put_feature("free", Feature { name: "Batches", group: "group" })
  var profile = Profile(Standard(draft))
  profile.decide(Decision { role: :sender, feature: "needy", status: :required })
  profile.decide(Decision { role: :receiver, feature: "long", status: :forbidden })
  Document { title, draft_title: title, profile, ticks: [Tick { role: :sender, feature: "needy" }] }
}

test "no name, wherever it is, hides or squeezes any part of the table or a checklist" {
  set_time_limit(120s)
  tab = open_document(with_long_name(each(Length.all).name(), each(Place.all)))
  for medium in Medium.all {
    show(tab, "Requirements", medium)
    expect_whole_table(tab, medium)
    expect_on_one_line(tab, css("strong", text: "Resumption"))
    show(tab, "Checklist", medium)
    expect_whole_checklists(tab)
    expect_on_one_line(tab, css("strong", text: "Resumption"))
  }
}

test "no name hides any part of a notice, or of a question" {
  set_time_limit(120s)
  (name, medium) = (each(Length.all).name(), each(Medium.phone, Medium.desk))
  tab = open_document(with_long_name(name, :feature))
  show(tab, "Profile", medium)
  tab.click("Resumption: required for receivers")
  expect tab.has_text(css("dialog"), name)
    and not tab.overflows_horizontally(css("dialog, dialog *"))
  tab.click("Cancel")

  tab.click(role(:tab, "Draft standard"))
  tab.click("Edit Resumption")
  tab.click("Delete")
  read_and_close(tab, medium, "Now optional for senders: {name}.")
}

test "each of many notices that were left open can still be read and closed" {
  set_time_limit(120s)
  name = Length.unbroken.name()
  tab = open_document(with_long_name(name, :feature))
  for _ in 0..4 {
    show(tab, "Draft standard", :desk)
    tab.click("Edit Resumption")
    tab.click("Delete")
    tab.press("ctrl+z")
  }

  Medium.phone.use_in(tab)
  wait(1m)
  oldest = tab.bounding_box(css(".toast:last-child"))
  for _ in 0..4 {
    tab.scroll_by(css(".toast:nth-child(2) > button"), 0.0, 50.0)
  }

  wait(1s)
  expect tab.bounding_box(css(".toast:last-child")).y < oldest.y
  for left in reverse 0..4 {
    tab.click(css(".toast:last-child > button"))
    wait(1s)
    expect tab.count(css(".toast")) == left
  }
}
