import test_tabs { BrowserTab, css, open_tab, role }
import ../helpers { open_document }
import ../rules/generated { FeatureCount, any_lopsided_document }
import ../rules/model { model_warnings }
import ../rules/verdict { judge }

with test_tabs

const batches = "Senders must have Batches and Offline backlog, which receivers must not have."

// Every gap is closed, and the trouble is in a group that isn't essential.
fn open_with_batches_one_sided() -> BrowserTab {
  tab = open_tab("/")
  for name in ["JSON", "Certificates"] {
    for whom in ["senders", "receivers"] { tab.click("{name}: required for {whom}") }
  }

  tab.click("MQTT: required for senders")
  tab.click("Batches: forbidden for receivers")
  tab.click("Go ahead")
  tab.click("Unix time: required for receivers")
  tab
}

// Goes to each place that gives the verdict, and ends on Profile.
fn expect_everywhere(tab: BrowserTab, warnings: [Text], is_green: Bool) {
  for screen in ["Requirements", "Checklist"] {
    tab.click(role(:tab, screen))
    expect tab.texts(css("article .one-sided")) == warnings
    expect (tab.count(css(".assurance.success")) == 1) == is_green
  }

  tab.click("Download Markdown")
  markdown = (tab.downloads().last() else panic("it was downloaded")).text()
  expect markdown.lines().filter_map(line => line.strip_prefix("> "))[1..].map(line => "{line}")
    == warnings

  tab.click(role(:tab, "Profile"))
  expect tab.texts(css(".bench .one-sided")) == warnings
  expect tab.texts(css(".tally [role=status] .one-sided")) == warnings
  expect (tab.count(css(".bench h2.good")) == 1) == is_green
}

test "the all clear isn't green while senders must have what receivers must not" {
  tab = open_with_batches_one_sided()
  expect tab.texts(css(".bench h2")) == ["Any two conforming products can talk"]
  expect tab.count(css(".plugs")) == 1 and tab.count(css(".apart")) == 0
  expect_everywhere(tab, [batches], is_green: false)
}

test "the warning goes when the ban does, and Undo brings it back" {
  tab = open_with_batches_one_sided()
  tab.click("Batches: optional for receivers")
  expect_everywhere(tab, [], is_green: true)
  tab.click("Undo")
  expect_everywhere(tab, [batches], is_green: false)
}

test "the warning is given beside gaps too, and for no other pair of statuses" {
  tab = open_tab("/")
  tab.click("New")
  tab.click("Sample: invoices")
  tab.click("Reverse charge: forbidden for senders")
  expect_everywhere(tab, [], is_green: false)

  tab.click("Disputes: required for senders")
  tab.click("UBL: forbidden for receivers")
  expect tab.count(css("dialog")) == 0
  expect tab.texts(css(".gaps button")) == ["Syntax", "Delivery", "Party ID"]
  warning = "Senders must have UBL and Disputes, which receivers must not have."
  expect_everywhere(tab, [warning], is_green: false)
}

test "the warning is printed" {
  tab = open_with_batches_one_sided()
  tab.click(role(:tab, each("Profile", "Requirements", "Checklist")))
  tab.set_printing(true)
  expect tab.is_visible(batches)
}

test "a wide printout doesn't cut off the panel that has the warning" {
  tab = open_with_batches_one_sided()
  tab.resize(1100, 120)
  tab.set_printing(true)
  (bench, warning) = (tab.bounding_box(css(".bench")), tab.bounding_box(css(".bench .one-sided")))
  expect warning.y + warning.height <= bench.y + bench.height
}

test "on a phone, the warning stays in sight with the count of gaps, and leaves room to work" {
  tab = open_with_batches_one_sided()
  tab.resize(360, 400)
  for name in ["WebSocket", "CoAP", "Signed readings", "Shared keys", "Calendar time", "Uptime"] {
    tab.click("{name}: required for senders")
    tab.click("{name}: forbidden for receivers")
  }

  tally = tab.bounding_box(css(".tally"))
  expect 0.0 <= tally.y and tally.y + tally.height < 160.0
  expect tab.has_text(css(".tally"), "Signed readings, which receivers must not have.")
  expect not tab.overflows_horizontally(css("html"))
}

test "any verdict comes with the warning that's due, and is green only if there's none" (
  size: FeatureCount,
) {
  document = any_lopsided_document(size)
  warnings = model_warnings(document.profile)
  is_checked = not document.profile.standard.draft.essential_groups().is_empty()
  is_green = is_checked and judge(document.profile) is :sound(_) and warnings.is_empty()

  tab = open_document(document)
  expect tab.texts(css(".bench .one-sided")) == warnings
  expect (tab.count(css(".bench h2.good")) == 1) == is_green
  if is_checked { expect tab.texts(css(".tally .one-sided")) == warnings }
  tab.click(role(:tab, "Checklist"))
  expect tab.texts(css("article .one-sided")) == warnings
  expect (tab.count(css(".assurance.success")) == 1) == is_green
}
