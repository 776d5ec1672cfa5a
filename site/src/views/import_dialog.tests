import test_tabs { BrowserTab, css, open_tab, role, wait }
import ../helpers { open_document }
import ../samples { Starter }

with test_tabs

fn open_draft(starter: Starter, browser: Str = "tab") -> BrowserTab {
  tab = open_document(starter.document(), browser: browser)
  tab.click(role(:tab, "Draft standard"))
  tab
}

fn paste(tab: BrowserTab, cells: Str) {
  tab.click(role(:tab, "Draft standard"))
  tab.click("Import draft")
  tab.type("Or paste cells", cells)
  tab.click("Preview")
}

fn choose_file(tab: BrowserTab, bytes: [u8]) {
  tab.click("Import draft")
  tab.add_file("draft.csv", "text/csv", bytes)
  tab.type(css("dialog input[type=file]"), "draft.csv")
  wait(1s)
}

fn download(tab: BrowserTab, button: Str) -> Text {
  tab.click(button)
  tab.downloads().last()?.text() else panic("there's a download")
}

// Returns all that the preview says, a line at a time.
fn previewed(tab: BrowserTab) -> List<Text> { tab.texts(css(".scroll :is(h3, summary, li, p)")) }

const leaky = "Two conforming products could still fail to talk, with nothing in common in"

const first_sheet = """
  Clause,Group,Feature,Needs,Essential group,Owner
  5.1,Encoding,JSON,,,WG1
  5.2,,XML,,,WG1
  5.2,,EXI,xml,,WG1
  6.1,Transport,HTTPS,TLS,,WG2
  6.2,,"MQTT, v5",TLS; JSON,,WG2
  ,Security,TLS,,no,WG2
  """

fn expect_first_clauses(tab: BrowserTab) {
  tab.click(role(:tab, "Requirements"))
  lines = download(tab, "Download CSV").lines().map(line => Text(line))
  expect lines.size == 7 and lines[3] == "5.2,EXI,Encoding,MAY,MAY,XML,yes"
  expect lines[6] == ",TLS,Security,MAY,MAY,,no"
  tab.click(role(:tab, "Checklist"))
  expect tab.texts(css("label:has([aria-label$='have EXI']) .citation")) == ["5.2", "5.2"]
  expect download(tab, "Download Markdown").lines().filter(line => line.contains("** EXI"))
    == List.filled(2, "- [ ] **MAY** EXI (5.2), which needs XML")
}

test "a sheet fills a blank draft, and its clauses outlast a reload and a file" {
  tab = open_draft(:blank)
  choose_file(tab, first_sheet)
  expect previewed(tab) == [
    "No decision is withdrawn.",
    "Groups added (3)",
    "Encoding Essential: yes",
    "Transport Essential: yes",
    "Security Essential: no",
    "Features added (6)",
    "JSON Group: Encoding Clause: 5.1",
    "XML Group: Encoding Clause: 5.2",
    "EXI Group: Encoding Clause: 5.2 Needs: XML",
    "HTTPS Group: Transport Clause: 6.1 Needs: TLS",
    "MQTT, v5 Group: Transport Clause: 6.2 Needs: TLS; JSON",
    "TLS Group: Security",
    "The order doesn’t change.",
    "No remaining feature’s status changes.",
    "The verdict afterward",
    "{leaky} Encoding or Transport.",
    "Columns ignored",
    "Owner",
  ]
  tab.click("Confirm")
  expect tab.texts(css(".board .badge")) == ["Essential", "Essential", "Not essential"]
  expect tab.texts(css("h1")) == ["Untitled Profile"]
  expect_first_clauses(tab)
  tab.reload()
  expect_first_clauses(tab)

  colleague = open_tab("/", browser: "colleague")
  colleague.add_file("profile.json", "application/json", download(tab, "Save to a file").bytes)
  colleague.type(css("input[type=file]"), "profile.json")
  wait(1s)
  expect_first_clauses(colleague)
}

test "a faulty sheet changes nothing, and can be mended where it was pasted" {
  tab = open_draft(:cold_chain)
  before = tab.stored(:local, "document")
  sheet = "Group,Feature,Needs,Essential group\nEncoding,JSON,,yes\nEncoding,json,,\n,,,\nEncoding,EXI,XLM,no"
  paste(tab, sheet)
  expect tab.texts(css(".problems li")) == [
    "Row 3: It repeats “JSON” under Feature, from row 2.",
    "Row 5: It disagrees with an earlier row on whether “Encoding” is essential.",
    "Row 5: It needs “XLM”, which isn’t a feature in the sheet.",
  ]
  expect tab.value("Or paste cells") == sheet and not tab.is_visible("Confirm")
  tab.type("Or paste cells", "Group,Feature\nEncoding,JSON")
  tab.click("Preview")
  expect tab.is_visible("Confirm")
  tab.click("Back")
  expect tab.count(css(".problems")) == 0
  tab.click("Cancel")
  expect tab.stored(:local, "document") == before and tab.is_disabled("Undo")
}

test "a file that isn't UTF-8 is refused" {
  tab = open_draft(:cold_chain)
  var bytes = concat(["Group,Feature\nG,D"])
  bytes.push(0xe9)
  choose_file(tab, bytes)
  expect tab.has_text(css(".problems"), "can’t be read as UTF-8") and not tab.is_visible("Confirm")
}
