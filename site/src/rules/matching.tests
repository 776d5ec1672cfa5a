import json
import sim
import ./document { Tick }
import ./draft_csv { draft_csv }
import ./fixtures { small_profile, undecided }
import ./generated { FeatureCount, any_document }
import ./profile { Profile }
import ./sheet { read_sheet }
import ./model_sheet { any_sheet, outline_of }
import ./standard { Standard }

fn revised(text: Str) -> Draft {
  revised_draft(undecided(small_profile([]).standard.draft), read_sheet(text))
}

test "Was comes first, then a row's own name, unless a Was has taken that" {
  draft = revised("Group,Feature,Was\nG,JSON,\nG,Text,json\nG,HTTP,COAP\nG,COAP,HTTP\nG,cbor,BSON")
  expect draft.features.keys() == ["json+", "json", "coap", "http", "cbor"]
  expect draft.names(draft.in_order()) == ["JSON", "Text", "HTTP", "COAP", "cbor"]
}

test "a column that's left out is kept, and an empty cell clears" {
  first = undecided(revised("Group,Feature,Clause,Note,Needs\nExtras,A,1,n,B; C; A; B\n,B\n,C"))
  kept = revised_draft(first, read_sheet("Group,Feature\nEXTRAS,A\n,B"))
  expect kept.features["a"]
    == Feature { name: "A", group: "extras", note: "n", needs: ["b"], clause: "1" }
  expect kept.groups.values() == [Group { name: "EXTRAS", is_essential: false }]
  cleared = revised_draft(first, read_sheet("Group,Feature,Clause,Note,Needs\nNew,A\n,B"))
  expect cleared.features["a"] == Feature { name: "A", group: "new" }
  expect cleared.groups.values() == [Group { name: "New", is_essential: true }]
}

test "a new feature doesn't get the tick of one that was deleted" {
  document = Document { ..undecided(Draft()), ticks: [Tick { role: :sender, feature: "tls" }] }
  draft = revised_draft(document, read_sheet("Group,Feature\nG,TLS"))
  expect Document { ..document, profile: Profile(Standard(draft)) }.ticked(:sender).is_empty()
}

test "an import mends a kept draft whose names are blank or repeated" {
  kept = json.encode(small_profile([]).standard.draft)
    .replace("CBOR", "json")
    .replace("HTTP", " ")
    .replace("Transport", "ENCODING")
  sheet = read_sheet("Group,Feature\nEncoding,JSON\n,COAP")
  draft = revised_draft(undecided(json.decode<Draft>(kept)), sheet)
  expect draft.names(draft.in_order()) == ["JSON", "COAP"] and draft.groups.size == 1
}

test "any sheet gives the draft that a plain model does" (size: FeatureCount) {
  document = any_document(size)
  open = document.profile.standard.draft
  sheet = any_sheet(open)
  expect outline_of(revised_draft(document, read_sheet(sheet.text())), open) == sheet.outline(open)
}

// Each of these means something to a CSV reader, a spreadsheet or the Needs column.
const pieces: List<Text> = [
  "a", "B", "7", ";", ";;", " ", ",", "\"", "'", "=", "-", "+", "@", "\t", "\n", "\r", "\r\n", "\\",
  "\u{feff}", "\u{a0}", "\u{200b}", "\u{0}", "é", "true", "Feature",
]

fn awkward_text() -> Text {
  List.filled_by(Sim.below(5), _ => sim.one_of(pieces)).join("")
}

test "importing a download changes nothing, whatever its names, clauses and notes" (
  size: FeatureCount,
  extra: Text,
) {
  var draft = any_document(size).profile.standard.draft
  for id, group in copy draft.groups {
    draft.put_group(id, Group { ..group, name: awkward_text() }) catch _ {}
  }

  for id, feature in copy draft.features {
    note = sim.one_of([awkward_text(), extra])
    draft.put_feature(id, Feature { ..feature, clause: awkward_text(), note })
    name = sim.one_of([awkward_text(), awkward_text(), extra])
    draft.put_feature(id, Feature { ..draft.features[id], name }) catch _ {}
  }

  file = draft_csv(draft)
  for text in [file, file.replace("\r\n", "\n").replace("\r", "\n")] {
    expect undecided(revised_draft(undecided(draft), read_sheet(text))).is_same_as(undecided(draft))
  }
}
