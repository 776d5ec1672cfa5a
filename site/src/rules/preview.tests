import ./fixtures { small_revision }
import ./generated { FeatureCount, any_document }
import ./model_sheet { any_sheet }
import ./profile { Status }
import ./sheet { read_sheet }

const decisions: List<(Role, Status, Str)> = [
  (:sender, :forbidden, "json"), (:sender, :required, "http"),
]

fn line(entry: Entry) -> Text {
  details =
    entry.details.map(it => "{it.label} {it.before.map(was => "{was} > ") else ""}{it.value}")
  "{entry.subject}: {details.join(", ")}"
}

fn lines(revision: Revision) -> List<Text> {
  change_parts(revision).flat_map(part => part.entries.map(entry => "{part.title} | {line(entry)}"))
}

test "each kind of change is given with its before and after" {
  revision = small_revision(decisions, """
    Group,Essential group,Feature,Was,Clause,Needs,Note
    TRANSPORT,,HTTP,,2,Text,Plain
    ,,COAP,,,CBOR
    Extras,yes
    Formats,,Text,JSON,1
    ,,Binary,CBOR
    ,,CBOR,,3,Text,Newer
    """)
  expect lines(revision) == [
    "Groups added | Formats: Essential yes",
    "Groups removed | Encoding: Essential yes",
    "Groups renamed | TRANSPORT: Name Transport > TRANSPORT",
    "Groups changed | Extras: Essential no > yes",
    "Features added | CBOR: Group Formats, Clause 3, Needs Text, Note Newer",
    "Features removed | ALARMS: Group Extras, Needs COAP",
    "Features renamed | Text: Name JSON > Text, Group Encoding > Formats, Clause  > 1",
    "Features renamed | Binary: Name CBOR > Binary, Group Encoding > Formats",
    "Features changed | HTTP: Clause  > 2, Needs  > Text, Note  > Plain",
    "Features changed | COAP: Needs CBOR > CBOR (a name now means another feature)",
  ]
  expect order_sentence(revision) == "The order of the features changes."
  expect withdrawal_sentences(revision) == [
    "“Text forbidden for senders”, since it clashes with the newer “HTTP required for senders”: HTTP would depend on Text.",
  ]
  expect status_entries(revision).map(line) == ["Text: For senders forbidden > required"]
}

test "a change of order alone is a change" {
  (rows, sentence) = each(
    (
      "Encoding,CBOR\n,JSON\nTransport,HTTP\n,COAP\nExtras,ALARMS",
      "The order of the features changes.",
    ),
    (
      "Transport,HTTP\n,COAP\nEncoding,JSON\n,CBOR\nExtras,ALARMS",
      "The order of the groups changes, and that of the features.",
    ),
  )
  revision = small_revision(decisions, "Group,Feature\n{rows}")
  expect lines(revision) == [] and not revision.changes_nothing()
  expect order_sentence(revision) == sentence
}

// Each group and feature as someone would see it, by its name. A group's has a mark before it.
fn as_seen(draft: Draft) -> Map<Text, Map<Text, Text>> {
  var seen = Map<Text, Map<Text, Text>>()
  for _, group in draft.groups {
    seen.get_or_insert("G{group.name}", Map())["Essential"] = if group.is_essential {
      "yes"
    } else {
      "no"
    }
  }

  for id, feature in draft.features {
    edit cells = seen.get_or_insert("F{feature.name}", Map())
    cells["Group"] = draft.groups[feature.group].name
    cells["Clause"] = feature.clause
    cells["Note"] = feature.note
    cells["Needs"] =
      draft.names(feature.distinct_needs(id)).map(it => it.replace(";", ";;")).join("; ")
  }

  seen
}

test "making just the changes that the preview lists gives the imported draft" (
  size: FeatureCount,
) {
  document = any_document(size)
  was = document.profile.standard.draft
  revision = Revision(document, read_sheet(any_sheet(was).text()))
  listed = change_parts(revision).flat_map(part => part.entries.map(entry => (part.title, entry)))

  // A need follows its feature's new name without being listed.
  var renames = Map<Text, Text>()
  for (title, entry) in listed {
    if title == "Features renamed" { renames[entry.details[0].before else ""] = entry.subject }
  }

  before = as_seen(was)
  var left = copy before, made = Map<Text, Map<Text, Text>>()
  for id, feature in was.features {
    names = was.names(feature.distinct_needs(id)).map(name => renames.get(name) else name)
    left["F{feature.name}"]["Needs"] = names.map(it => it.replace(";", ";;")).join("; ")
  }

  for (title, entry) in listed {
    mark = title[..1]
    source = mark
      + if title.ends_with("renamed") { entry.details[0].before else "" } else { entry.subject }
    var cells = Map<Text, Text>()
    if not title.ends_with("added") {
      cells = left.swap_remove(source) else panic("it's listed once, and was in the draft")
    } else if mark == "F" {
      for label in ["Clause", "Note", "Needs"] { cells[label] = "" }
    }

    for detail in entry.details.filter(it => it.label != "Name") {
      if detail.before is some(text) { expect before[source][detail.label] == text }
      cells[detail.label] = detail.value.replace(" (a name now means another feature)", "")
    }

    if not title.ends_with("removed") { made[mark + entry.subject] = cells }
  }

  for name, cells in left {
    expect not made.has(name)
    made[name] = cells
  }

  expect made == as_seen(revision.after.profile.standard.draft)
}
