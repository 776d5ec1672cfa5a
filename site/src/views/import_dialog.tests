import test_tabs { BrowserTab, css, open_tab, role }
import ../helpers {
  add_need, download, import_cells, open_draft, open_profile_file, preview_cells, preview_file,
  status,
}

with test_tabs

// Returns all that the preview says, a line at a time.
fn previewed(tab: BrowserTab) -> List<Text> { tab.texts(css(".scroll :is(h3, summary, li, p)")) }

const leaky = "Two conforming products could still fail to talk, with nothing in common in"

const first_sheet = """
  Clause,Group,Feature,Needs,Essential group,Owner
  5.1,Encoding,JSON,,,WG1
  5.2,,XML,,,WG1
  5.2,,EXI,xml,,WG1
  6.1,Transport,HTTPS,TLS,,WG2
  6.2,,"MQTT, v5",TLS; JSON,,WG2
  ,Security,TLS,,no,WG2
  """

fn expect_first_clauses(tab: BrowserTab) {
  tab.click(role(:tab, "Requirements"))
  lines = download(tab, "Download CSV").lines().map(line => Text(line))
  expect lines.size == 7 and lines[3] == "5.2,EXI,Encoding,MAY,MAY,XML,yes"
  expect lines[6] == ",TLS,Security,MAY,MAY,,no"
  tab.click(role(:tab, "Checklist"))
  expect tab.texts(css("label:has([aria-label$='have EXI']) .citation")) == ["5.2", "5.2"]
  expect download(tab, "Download Markdown").lines().filter(line => line.contains("** EXI"))
    == List.filled(2, "- [ ] **MAY** EXI (5.2), which needs XML")
}

test "a sheet fills a blank draft, and its clauses outlast a reload and a file" {
  tab = open_draft(starter: :blank)
  preview_file(tab, first_sheet)
  expect previewed(tab) == [
    "No decision is withdrawn.",
    "Groups added (3)",
    "Encoding Essential: yes",
    "Transport Essential: yes",
    "Security Essential: no",
    "Features added (6)",
    "JSON Group: Encoding Clause: 5.1",
    "XML Group: Encoding Clause: 5.2",
    "EXI Group: Encoding Clause: 5.2 Needs: XML",
    "HTTPS Group: Transport Clause: 6.1 Needs: TLS",
    "MQTT, v5 Group: Transport Clause: 6.2 Needs: TLS; JSON",
    "TLS Group: Security",
    "The order doesn’t change.",
    "No remaining feature’s status changes.",
    "The verdict afterward",
    "{leaky} Encoding or Transport.",
    "Columns ignored",
    "Owner",
  ]
  tab.click("Confirm")
  expect tab.texts(css(".board .badge")) == ["Essential", "Essential", "Not essential"]
  expect tab.texts(css("h1")) == ["Untitled Profile"]
  expect_first_clauses(tab)
  tab.reload()
  expect_first_clauses(tab)

  colleague = open_tab("/", browser: "colleague")
  open_profile_file(colleague, download(tab, "Save to a file"))
  expect_first_clauses(colleague)
}

test "a faulty sheet changes nothing, and can be mended where it was pasted" {
  tab = open_draft(starter: :cold_chain)
  before = tab.stored(:local, "document")
  sheet = "Group,Feature,Needs,Essential group\nEncoding,JSON,,yes\nEncoding,json,,\n,,,\nEncoding,EXI,XLM,no"
  preview_cells(tab, sheet)
  expect tab.texts(css(".problems li")) == [
    "Row 3: It repeats “JSON” under Feature, from row 2.",
    "Row 5: It disagrees with an earlier row on whether “Encoding” is essential.",
    "Row 5: It needs “XLM”, which isn’t a feature in the sheet.",
  ]
  expect tab.value("Or paste cells") == sheet and not tab.is_visible("Confirm")
  tab.type("Or paste cells", "Group,Feature\nEncoding,JSON")
  tab.click("Preview")
  expect tab.is_visible("Confirm")
  tab.click("Back")
  expect tab.count(css(".problems")) == 0
  tab.click("Cancel")
  expect tab.stored(:local, "document") == before and tab.is_disabled("Undo")
}

test "a file that isn't UTF-8 is refused" {
  tab = open_draft(starter: :cold_chain)
  var bytes = concat(["Group,Feature\nG,D"])
  bytes.push(0xe9)
  preview_file(tab, bytes)
  expect tab.has_text(css(".problems"), "can’t be read as UTF-8") and not tab.is_visible("Confirm")
}

const second_sheet = """
  Group,Feature,Was,Needs
  Encoding,JSON,,
  Encoding,XML,,
  Transport,HTTPS,,TLS 1.3
  Transport,"MQTT, v5",,TLS 1.3; XML
  Security,TLS 1.3,TLS,
  Encoding,CBOR,,
  """

fn decided_on_first_sheet() -> BrowserTab {
  tab = open_draft(starter: :blank)
  import_cells(tab, first_sheet)
  tab.click(role(:tab, "Profile"))
  tab.click("MQTT, v5: required for senders")
  tab.click("XML: forbidden for senders")
  tab.click("HTTPS: required for receivers")
  tab.click("EXI: forbidden for receivers")
  tab.click(role(:tab, "Checklist"))
  tab.click("Sender MUST have TLS")
  tab
}

test "a revision's preview says all that would change, and Cancel changes nothing" {
  tab = decided_on_first_sheet()
  before = tab.stored(:local, "document")
  preview_cells(tab, second_sheet)
  expect previewed(tab) == [
    "Decisions withdrawn (2)",
    "“MQTT, v5 required for senders”, since it clashes with the newer “XML forbidden for senders”: MQTT, v5 would depend on XML.",
    "“EXI forbidden for receivers”, since EXI is removed.",
    "Features added (1)",
    "CBOR Group: Encoding",
    "Features removed (1)",
    "EXI Group: Encoding Clause: 5.2 Needs: XML",
    "Features renamed (1)",
    "TLS 1.3 Name: TLS → TLS 1.3",
    "Features changed (1)",
    "MQTT, v5 Needs: TLS; JSON → TLS 1.3; XML",
    "The order doesn’t change.",
    "Statuses changed (3)",
    "JSON For senders: required → optional",
    "MQTT, v5 For senders: required → forbidden",
    "TLS 1.3 For senders: required → optional",
    "The verdict afterward",
    "{leaky} Encoding.",
  ]
  tab.press("ctrl+z")
  tab.click("Cancel")
  expect tab.count(css("dialog")) == 0 and tab.stored(:local, "document") == before
}

test "a revision keeps clauses, decisions and ticks, and is one step for Undo" {
  tab = decided_on_first_sheet()
  before = tab.stored(:local, "document")
  import_cells(tab, second_sheet)
  expect tab.texts(css(".board .badge")) == ["Essential", "Essential", "Not essential"]
  tab.click(role(:tab, "Requirements"))
  expect tab.texts(css("tbody strong")) == ["JSON", "XML", "CBOR", "HTTPS", "MQTT, v5", "TLS 1.3"]
  expect tab.texts(css("tbody tr:has(strong) td:first-child"))
    == ["5.1", "5.2", "", "6.1", "6.2", ""]
  tab.click(role(:tab, "Checklist"))
  expect tab.texts(css(".role-receiver .is-required + strong")) == ["HTTPS", "TLS 1.3"]
  expect tab.is_checked("Sender MAY have TLS 1.3")

  preview_cells(tab, second_sheet)
  expect tab.is_visible("No changes") and not tab.is_visible("Confirm")
  tab.click("Close")
  tab.click("Undo")
  expect tab.stored(:local, "document") == before
}

test "a download says No changes, and fills a blank draft with the same, whatever its names" {
  tab = open_draft(starter: :invoices)
  preview_file(tab, download(tab, "Download draft"))
  expect tab.is_visible("No changes")
  tab.click("Close")
  tab.click(role(:tab, "Requirements"))
  expect tab.texts(css("tbody tr:has(strong) td"))[0] == "§1.1" and tab.is_disabled("Undo")

  tab.click(role(:tab, "Draft standard"))
  tab.click("Add group")
  tab.type("Name", "Later")
  tab.click(role(:checkbox, "Essential"))
  tab.click("Save")
  for name in ["=1+1", `Débit; "net"`] {
    tab.click("Add feature to Extras")
    tab.type("Name", name)
    tab.click("Save")
    tab.click("Edit UBL")
    add_need(tab, name)
    tab.click("Save")
  }

  file = download(tab, "Download draft")
  expect file.ends_with(",Later,no,,,\r\n")
  preview_file(tab, file)
  expect tab.is_visible("No changes")
  tab.click("Close")

  blank = open_draft(starter: :blank, browser: "colleague")
  preview_file(blank, file)
  blank.click("Confirm")
  expect blank.texts(css(".line"))[0] == `UBL needs =1+1 and Débit; "net"`
  expect blank.texts(css(".board section")) == tab.texts(css(".board section"))
  expect download(blank, "Download draft") == file
}

test "new needs are judged on the finished draft, and not one at a time" {
  tab = open_draft(starter: :cold_chain)
  file = download(tab, "Download draft")
  preview_file(tab, file.replace("MQTT,TLS 1.3", "MQTT,XML").replace("alarms,MQTT", "alarms,HTTPS"))
  expect previewed(tab)[0] == "No decision is withdrawn."
  tab.click("Confirm")
  tab.click(role(:tab, "Profile"))
  expect status(tab, "MQTT for senders") == "Forbidden"
  expect status(tab, "MQTT for receivers") == "Forbidden"
  expect status(tab, "HTTPS for receivers") == "Required"
  expect status(tab, "Live alarms for receivers") == "Required"
}

pub fn with_alarms_renamed(file: Str) -> Text {
  file
      .replace("Needs,Note", "Needs,Note,Was")
      .replace("Live alarms", "Push alarms")
      .replace("gets warm.", "gets warm.,Live alarms")
    + ",Extras,,Live alarms,,,\r\n"
}

test "a renamed feature keeps its decisions, and a new one of its old name has none" {
  tab = open_draft(starter: :cold_chain)
  preview_file(tab, with_alarms_renamed(download(tab, "Download draft")))
  expect previewed(tab)[0] == "No decision is withdrawn."
  tab.click("Confirm")
  tab.click(role(:tab, "Profile"))
  expect status(tab, "Push alarms for receivers") == "Required"
  expect status(tab, "Live alarms for senders") == "Optional"
  expect status(tab, "Live alarms for receivers") == "Optional"
}

test "the verdict afterward comes with the warning that the import would bring" {
  tab = open_tab("/")
  tab.click("JSON: required for senders")
  tab.click("Uptime: forbidden for receivers")
  preview_cells(tab, "Group,Feature,Needs\nEncoding,JSON,Uptime\n,Uptime")
  expect tab.texts(css(".afterward p")) == [
    "No receiver can conform to this profile as it stands.",
    "Senders must have JSON and Uptime, which receivers must not have.",
  ]
}

test "the preview shows a note that's cleared, and a group with no features that has moved" {
  tab = open_draft(starter: :blank)
  import_cells(tab, "Group,Feature,Note\nEncoding,JSON,Old\nLater,,")
  preview_cells(tab, "Group,Feature,Note\nLater,,\nEncoding,JSON,")
  expect previewed(tab) == [
    "No decision is withdrawn.",
    "Features changed (1)",
    "JSON Note: Old → none",
    "The order of the groups changes.",
    "No remaining feature’s status changes.",
    "The verdict afterward",
    "No sender can conform to this profile as it stands.",
  ]
}

// `group_of` gives the group of each of the 240 features.
fn large_sheet(group_of: fn(Int) -> Int) -> Text {
  "FEATURE\tgroup\n" + List.filled_by(240, at => "Feature {at}\tGroup {group_of(at)}\n").join("")
}

test "240 pasted rows can be confirmed on a phone, and two full groups can exchange features" {
  set_time_limit(120s)
  tab = open_draft(starter: :blank)
  tab.resize(390, 700)
  preview_cells(tab, large_sheet(at => at / 12))
  expect tab.texts(css("summary")) == ["Groups added (20)", "Features added (240)"]
  tab.click(css("summary", text: "Features added (240)"))
  expect tab.is_visible("Feature 239") and not tab.overflows_horizontally(css(".scroll"))
  for button in ["Back", "Cancel", "Confirm"] {
    box = tab.bounding_box(button)
    expect box.x >= 0.0 and box.x + box.width <= 390.0
    expect box.y >= 0.0 and box.y + box.height <= 700.0
  }

  tab.click("Confirm")
  tab.click(role(:tab, "Profile"))
  tab.click("Feature 0: required for senders")
  preview_cells(tab, large_sheet(at => if at == 0 { 19 } else if at == 239 { 0 } else { at / 12 }))
  expect previewed(tab)[..5].join(" | ")
    == "No decision is withdrawn. | Features changed (2) | "
      + "Feature 0 Group: Group 0 → Group 19 | Feature 239 Group: Group 19 → Group 0 | "
      + "The order of the groups changes, and that of the features."
  tab.click("Confirm")
  tab.click(role(:tab, "Profile"))
  expect status(tab, "Feature 0 for senders") == "Required"
  expect tab.texts(css("[aria-label='Group 19'] h3"))[0] == "Feature 0"
}
