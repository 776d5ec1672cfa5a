import sim
import test_tabs { css, open_tab, role }
import ./helpers { open_profile_file, open_stored, status }
import ./rules/generated { FeatureCount, any_document }

with test_tabs

test "a saved file opens in another browser" {
  tab = open_tab("/")
  tab.click("CoAP: required for senders")
  tab.click("Save to a file")
  colleague = open_tab("/", browser: "colleague")
  open_profile_file(colleague, tab.downloads()[0].text())
  expect status(colleague, "CBOR for senders") == "Required"
}

// This is written out, so that it also stands for the files that people have already. JavaScript
// would sort its ids.
pub const numbered_file = `{"title":"Barns","draft_title":"Farm Link","profile":{"draft":{`
  + `"groups":{"2":{"name":"Transport"},"1":{"name":"Encoding","is_essential":true}},`
  + `"features":{"30":{"name":"HTTP","group":"2"},"20":{"name":"JSON","group":"1"},`
  + `"4":{"name":"CoAP","group":"2","needs":["10"]},"10":{"name":"CBOR","group":"1"}}},`
  + `"decisions":[{"role":"sender","feature":"4","status":"required"}]},"ticks":[]}`

test "clause numbers follow a file's order, through a reload and on to another browser" {
  tab = open_tab("/")
  open_profile_file(tab, numbered_file)
  tab.reload()
  tab.click("Save to a file")
  colleague = open_tab("/", browser: "colleague")
  open_profile_file(colleague, tab.downloads()[0].text())
  colleague.click(role(:tab, "Checklist"))
  colleague.click("Download Markdown")
  markdown = colleague.downloads()[0].text()
  expect markdown.lines().filter(line => line.starts_with("| §")) == [
    "| §1.1 | HTTP | Transport | MAY | MAY |  |",
    "| §1.2 | CoAP | Transport | MUST | MAY | CBOR |",
    "| §2.1 | JSON | Encoding | MAY | MAY |  |",
    "| §2.2 | CBOR | Encoding | MUST | MAY |  |",
  ]
}

test "a file that isn't a profile, or contradicts itself, changes nothing" {
  tab = open_tab("/")
  sample = json.encode(Starter.cold_chain.document())
  open_profile_file(tab, sample.replace(`"feature":"xml"`, `"feature":"tls"`))
  expect tab.has_text(css(".toast"), "contradict each other")
  open_profile_file(tab, "Dear committee,")
  expect tab.count(css(".toast")) == 2 and tab.is_disabled("Undo")
}

test "a file with a blank or repeated name isn't opened, and the page says why" {
  (was, now, why) = each(
    ("CoAP", "HTTP", "Two features are named “HTTP”."),
    ("CBOR", "http", "Two features are named “http”."),
    ("CoAP", " ", "A feature has no name."),
    ("Encoding", "TRANSPORT", "Two groups are named “TRANSPORT”."),
    ("Encoding", "", "A group has no name."),
    ("Barns", " ", "A title is blank."),
    ("Farm Link", "", "A title is blank."),
  )
  tab = open_tab("/")
  open_profile_file(tab, numbered_file.replace(was, now))
  expect tab.has_text(css(".toast"), "That file can’t be opened. {why}")
  expect tab.texts(css("h1")) == ["Cold Chain Profile"] and tab.is_disabled("Undo")
}

test "such a profile that's in the browser already is kept, with a warning until it's mended" {
  tab = open_stored(numbered_file.replace("CoAP", "http"))
  warning = "Two features are named “http”. Change that under Draft standard."
  expect tab.texts(css("h1")) == ["Barns"] and tab.is_visible(warning)
  tab.click(role(:tab, "Draft standard"))
  tab.click("Edit http")
  tab.type("Name", "CoAP")
  tab.click("Save")
  expect not tab.is_visible(warning)
}

test "no sample has a name that a file couldn't" {
  expect Starter.all.all(starter => starter.document().naming_problem() is none)
}

test "a file may list a need twice, or have a feature need itself" {
  tab = open_tab("/")
  open_profile_file(tab, numbered_file.replace(`["10"]`, `["10","4","10"]`))
  expect status(tab, "CBOR for senders") == "Required"
  tab.click(role(:tab, "Draft standard"))
  tab.click("Edit CoAP")
  tab.click("Save")
  expect tab.texts(css("[aria-label=Transport] small")) == ["needs CBOR"]
}

test "starting afresh asks only if there's work to lose" {
  tab = open_tab("/")
  tab.click("New")
  tab.click("Sample: invoices")
  expect tab.texts(css("h1")) == ["Building Trades Profile"]
  expect tab.texts(css(".gaps button")) == ["Syntax", "Delivery", "Party ID"]

  tab.click("Email: forbidden for senders")
  tab.click("New")
  tab.click("Blank draft")
  tab.click("Cancel")
  expect status(tab, "Email for senders") == "Forbidden"
}

test "a blank draft has something to say on every screen, and promises nothing" {
  tab = open_tab("/")
  tab.click("New")
  tab.click("Blank draft")
  expect tab.has_text(css(".empty"), "There are no groups yet.")
  tab.click(role(:tab, "Profile"))
  expect tab.texts(css(".bench h2")) == ["There’s nothing to check yet"]
  for screen in ["Requirements", "Checklist"] {
    tab.click(role(:tab, screen))
    expect tab.texts(css(".assurance"))
      == ["No group is essential yet, so nothing has been checked."]
  }
}

test "if what was saved can't be read, the page says that it's showing the sample" {
  tab = open_stored("damaged")
  expect tab.has_text(role(:alert), "couldn’t be read")
}

test "what couldn't be read can be downloaded exactly as it was kept, until the first change" {
  kept = each(
    `{"title":"Débit`,
    "",
    "\u{feff} \{\r\n\t\"title\": \"\u{0}😀\\u00e9\r\n\n",
    numbered_file.replace(`"feature":"4"`, `"feature":"5"`),
  )
  tab = open_stored(kept)
  tab.click("Download what was kept")
  expect tab.downloads().map(file => file.name) == ["unreadable-profile.json"]
  expect tab.downloads()[0].body == kept.bytes
  expect tab.texts(css("h1")) == ["Cold Chain Profile"] and tab.stored(:local, "document") == kept
  expect tab.has_text(role(:alert), "couldn’t be read")

  tab.click("JSON: required for senders")
  expect not tab.is_visible("Download what was kept")
  expect tab.stored(:local, "document.unread") == kept
}

test "every screen survives having its whole document swapped by Undo" {
  tab = open_tab("/")
  tab.click("New")
  tab.click("Sample: invoices")
  tab.click(role(:tab, each("Profile", "Requirements", "Checklist", "Draft standard")))
  expect tab.has_text(css("main"), "EDIFACT")
  tab.click("Undo")
  expect tab.has_text(css("main"), "CBOR") and not tab.has_text(css("main"), "EDIFACT")
}

test "a profile with a repeated name isn't saved to a file that couldn't be opened again" {
  tab = open_stored(numbered_file.replace("CoAP", "http"))
  tab.click("Save to a file")
  expect tab.downloads().is_empty()
  expect tab.has_text(css(".toast"), "Nothing was saved")
}

// A browser may keep a document whose names or titles are blank or repeated.
test "any file that's saved opens as it was, and a well-named profile is always saved" (
  size: FeatureCount,
  is_misnamed: Bool,
) {
  document = any_document(size)
  var text = json.encode(document)
  if is_misnamed {
    draft = document.profile.standard.draft
    names = draft.names(draft.in_order()) + draft.groups.values().map(group => group.name)
    was = sim.one_of(names + [document.title, document.draft_title])
    text = text.replace(json.encode(was), json.encode(sim.one_of(names + [" "])))
  }

  tab = open_stored(text)
  tab.click("Save to a file")
  if tab.downloads().first() is some(file) {
    colleague = open_tab("/", browser: "colleague")
    open_profile_file(colleague, file.text())
    expect colleague.stored(:local, "document") == text
  } else {
    expect is_misnamed and tab.has_text(css(".toast"), "Nothing was saved")
  }
}

const exi_file = `{"title":"T","draft_title":"D","profile":{"draft":{`
  + `"groups":{"g":{"name":"Encoding"}},`
  + `"features":{"a":{"name":"XML","group":"g"},"b":{"name":"EXI","group":"g","needs":["a"]}}},`
  + `"decisions":[]}}`

test "a file with a key that the format doesn't have is refused, and the key is named" {
  (was, now, key) = each(
    (`"needs"`, `"need"`, "need"),
    (`"Encoding"`, `"Encoding","essential":false`, "essential"),
    (`"needs":["a"]`, `"need":["a"],"need":["b"]`, "need"),
  )
  tab = open_tab("/")
  open_profile_file(tab, exi_file.replace(was, now))
  expect tab.texts(css("h1")) == ["Cold Chain Profile"] and tab.is_disabled("Undo")
  expect tab.has_text(css(".toast"), "“{key}”")
}

test "a file may leave out a key that has a default, give null for an empty one, and use any id" {
  (was, now) = each(
    (`"T"`, `"T"`),
    (`"XML"`, `"XML","note":null,"needs":null`),
    (`"T"`, `"T","ticks":null`),
    (`"a"`, `"need"`),
    (`"g"`, `"name"`),
    (`{"title"`, "\u{feff}\{\"title\""),
  )
  tab = open_tab("/")
  open_profile_file(tab, exi_file.replace(was, now))
  expect tab.texts(css("h1")) == ["T"] and tab.texts(css(".needs")) == ["needs XML"]
}

test "a profile that the browser keeps is loaded whatever other keys it has" {
  tab = open_stored(exi_file.replace(`"needs"`, `"need"`))
  expect tab.texts(css("h1")) == ["T"] and tab.count(role(:alert)) == 0
}

// Returns the path and the keys of each object, but for the two whose keys are ids.
fn records_in(node: json.Node, path: List<Text>) -> List<(List<Text>, List<Text>)> {
  var found = List<(List<Text>, List<Text>)>()
  if node.as_object() is some(members) {
    is_by_id = path.size == 3 and path[1] == "draft"
    if not is_by_id { found.push((path, members.map(member => "{member.name}"))) }
    for member in members {
      found.append(records_in(member.value, path + ["{member.name}"]))
    }
  }

  var index = 0
  for item in node.as_list() else json.no_items {
    found.append(records_in(item, path + ["{index}"]))
    index += 1
  }

  found
}

test "any key that's added or misspelled, at any depth, is refused by name" (
  size: FeatureCount,
  is_misspelled: Bool,
) {
  var file = json.parse(json.encode(any_document(size))).tree()
  records = records_in(file.root(), [])
  (path, keys) = sim.one_of(records)
  var stray = ""
  if is_misspelled {
    meant = sim.one_of(keys)
    stray = sim.one_of([meant.upper_ascii(), "{meant}_", meant.first_bytes(meant.size - 1)])
    expect file.put_at(path + [stray], file.remove_at(path + [meant]) else panic("it's there"))
  } else {
    // A key that belongs somewhere else is as wrong as one that belongs nowhere.
    others = records.flat_map(record => record.1) + ["standard", "", "__proto__", "a \"b\".é"]
    stray = sim.one_of(others.filter(key => not keys.has(key)))
    expect file.put_at(path + [stray], if Sim.below(2) == 0 { :null } else { :bool(false) })
  }

  tab = open_tab("/")
  open_profile_file(tab, file.json())
  expect tab.stored(:local, "document") is none
  expect tab.has_text(css(".toast"), "“{stray}”")
}

test "a need that a file lists twice is named once, and a feature never needs itself" {
  tab = open_tab("/")
  open_profile_file(tab, exi_file.replace(`["a"]`, `["b","a","a"]`))
  expect tab.texts(css(".needs")) == ["needs XML"]
  tab.click(role(:tab, "Draft standard"))
  expect tab.texts(css(".line small")) == ["needs XML"]

  tab.click(role(:tab, "Requirements"))
  expect tab.texts(css("tbody tr:has(strong) td:last-child")) == ["", "XML"]
  tab.click("Download CSV")
  expect tab.downloads()[0].text().lines()[2] == "§1.2,EXI,Encoding,MAY,MAY,XML,yes"
  tab.click("Download Markdown")
  expect tab.downloads()[1].text().lines().filter(line => line.contains("** EXI"))
    == List.filled(2, "- [ ] **MAY** EXI, which needs XML")

  tab.click(role(:tab, "Checklist"))
  tab.click("Sender MAY have EXI")
  expect tab.texts(css("label small")) == ["Still needs XML", "Needs XML"]
}

test "the draft is downloaded with its own clauses, and never the page's numbers" {
  tab = open_tab("/")
  tab.click("New")
  tab.click("Sample: invoices")
  tab.click(role(:tab, "Draft standard"))
  tab.click("Edit CII")
  tab.type("Clause", "4.10")
  tab.click("Save")
  tab.click("Download draft")
  expect tab.downloads()[0].name == "building-trades-profile.draft.csv"
  lines = tab.downloads()[0].text().lines()
  expect lines.size == 13
  expect lines[0] == "Clause,Group,Essential group,Feature,Needs,Note"
  expect lines[2] == `4.10,Syntax,yes,CII,,"XML, as industry likes it."`
  expect lines[6] == ",Delivery,yes,Access point,UBL; Tax number,Through a shared network."
  expect lines[12] == ",Extras,no,Reverse charge,Tax number,The buyer accounts for tax."
}

test "a draft with a blank or repeated name isn't downloaded, since it wouldn't come back" {
  (was, now) = each(("CoAP", " "), ("CoAP", "http"), ("Encoding", ""), ("Encoding", "transport"))
  tab = open_stored(numbered_file.replace(was, now))
  tab.click(role(:tab, "Draft standard"))
  tab.click("Download draft")
  expect tab.downloads().is_empty() and tab.has_text(css(".toast"), "Nothing was downloaded")
}
