import ./fixtures { document_of, small_profile }
import ./generated { FeatureCount, any_document, any_lopsided_document }
import ./model { keyword, model_table, model_warnings, needs_of, on_one_line }

expect escaped("A|B\n<i>*") == `A\|B \<i>\*`

test "the document has the verdict, the table and both checklists" {
  profile = small_profile([(:sender, :required, "coap"), (:receiver, :forbidden, "json")])
  text = to_markdown(document_of(profile))
  expect text.starts_with("# Barns\n\nA profile of Farm Link.\n\n> Two conforming products could")
  expect text.contains("nothing in common in Transport.\n")
  expect text.lines().filter(line => line.starts_with("| §")) == [
    "| §1.1 | JSON | Encoding | MAY | MUST NOT |  |",
    "| §1.2 | CBOR | Encoding | MUST | MAY |  |",
    "| §2.1 | HTTP | Transport | MAY | MAY |  |",
    "| §2.2 | COAP | Transport | MUST | MAY | CBOR |",
    "| §3.1 | ALARMS | Extras | MAY | MAY | COAP |",
  ]
  expect text.lines().filter(line => line.starts_with("- [") or line.starts_with("## Check")) == [
    "## Checklist for senders",
    "- [ ] **MAY** JSON",
    "- [ ] **MUST** CBOR",
    "- [ ] **MAY** HTTP",
    "- [ ] **MUST** COAP, which needs CBOR",
    "- [ ] **MAY** ALARMS, which needs COAP",
    "## Checklist for receivers",
    "- [ ] **MUST NOT** JSON",
    "- [ ] **MAY** CBOR",
    "- [ ] **MAY** HTTP",
    "- [ ] **MAY** COAP, which needs CBOR",
    "- [ ] **MAY** ALARMS, which needs COAP",
  ]
}

// Reads text as Markdown would, and splits it at each bar. It's none if any would be taken as
// markup.
fn read_cells(text: Str) -> List<Text>? {
  var cells: List<Text> = [""], is_escaped = false
  for letter in text.chars {
    match letter {
      '|' if not is_escaped => cells.push("")
      '\\' if not is_escaped => {}
      '*' | '[' | '<' | '#' if not is_escaped => return none
      else => cells[cells.size - 1].push_char(letter)
    }

    is_escaped = letter == '\\' and not is_escaped
  }

  cells.map(cell => "{cell.trim()}")
}

test "the table reads back with each feature once, whatever its name" (size: FeatureCount) {
  document = any_document(size)
  var lines = to_markdown(document)
    .lines()
    .filter_map(line => { read_cells(try line.strip_prefix("| ")?.strip_suffix(" |")) })

  expect lines.remove(1) == List.filled(6, "---")
  expect lines == model_table(document.profile).map(row => on_one_line(row))
}

test "each role's checklist has each feature once, under its group" (
  size: FeatureCount,
  role: Role,
) {
  document = any_document(size)
  profile = document.profile
  draft = profile.standard.draft
  var wanted = List<(Text, Text)>()
  for group_id, group in draft.groups {
    wanted.push(("### ", group.name + if group.is_essential { " (at least one)" } else { "" }))
    for id, feature in draft.features {
      if feature.group != group_id { continue }
      names = needs_of(profile, id)
      needs = if names.is_empty() { "" } else { ", which needs {names}" }
      cited = if feature.clause.is_empty() {
        feature.name
      } else {
        "{feature.name} ({feature.clause})"
      }

      wanted.push(("- [ ] **{keyword(profile, role, id)}** ", cited + needs))
    }
  }

  text = to_markdown(document)
  parts = text.split_text("\n## ").filter(part => part.starts_with("Checklist for {role.name}s\n"))
  expect parts.size == 1
  lines = parts[0].lines().filter(line => not line.is_empty())[2..]
  expect lines.size == wanted.size
  for at, (markup, words) in wanted {
    expect lines[at].starts_with(markup)
    expect read_cells(lines[at][markup.size..]) == on_one_line([words])
  }
}

test "the verdict is followed by the warning, just when a feature is one-sided" (
  size: FeatureCount,
) {
  document = any_lopsided_document(size)
  blocks = to_markdown(document).split_text("\n\n").list()
  end = blocks.find("## Requirements") else panic("there's a table")
  expect blocks[2..end].all(block => block.starts_with("> "))
  expect blocks[3..end].flat_map(block => read_cells(block[2..]) else ["markup"])
    == model_warnings(document.profile)
}
