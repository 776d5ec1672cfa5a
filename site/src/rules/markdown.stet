// The whole profile as a Markdown document, for a working group's repository or its minutes.
import ./checklist { checklist }
import ./document { Document }
import ./one_sided { one_sided_warning }
import ./profile { Profile, Role }
import ./requirements { headings, requirements }
import ./verdict { judge }
import ./wording { assurance, conformance_clause, listing }

pub fn to_markdown(document: Document) -> Text {
  profile = document.profile
  draft = profile.standard.draft
  var blocks: List<Text> = [
    "# {escaped(document.title)}",
    "A profile of {escaped(document.draft_title)}.",
    "> {escaped(assurance(draft, judge(profile)))}",
  ]
  if one_sided_warning(profile) is some(warning) { blocks.push("> {escaped(warning)}") }
  blocks.append([
    "## Requirements",
    escaped(conformance_clause(draft)),
    requirements_table(profile),
  ])
  for role in Role.all { blocks.append(checklist_blocks(profile, role)) }
  "{blocks.join("\n\n")}\n"
}

fn requirements_table(profile: Profile) -> Text {
  var lines: List<Text> = [table_line(headings), table_line(headings.map(_ => "---"))]
  for row in requirements(profile) { lines.push(table_line(row.cells())) }
  lines.join("\n")
}

fn table_line(cells: [Text]) -> Text { "| {cells.map(escaped).join(" | ")} |" }

fn checklist_blocks(profile: Profile, role: Role) -> List<Text> {
  draft = profile.standard.draft
  var blocks: List<Text> = [
    "## Checklist for {role.plural}",
    "Tick each feature that your product implements.",
  ]
  for section in checklist(profile, role) {
    group = draft.groups[section.group]
    blocks.push(
      "### {escaped(group.name)}{if group.is_essential { " (at least one)" } else { "" }}"
    )
    lines = section.items.map(item => {
      feature = draft.features[item.feature]
      names = draft.need_names(item.feature)
      needs = if names.is_empty() { "" } else { ", which needs {listing(names)}" }
      clause = if feature.clause == "" { "" } else { " ({feature.clause})" }
      "- [ ] **{item.status.keyword}** {escaped(feature.name + clause + needs)}"
    })

    blocks.push(lines.join("\n"))
  }

  blocks
}

// A name such as "A|B" mustn't split a cell, or be read as markup.
fn escaped(text: Str) -> Text {
  var plain = ""
  for letter in text.chars {
    if letter is '\\' | '|' | '*' | '_' | '`' | '[' | ']' | '<' | '&' | '#' | '~' {
      plain.add("\\")
    }

    plain.push_char(if letter is '\n' | '\r' { ' ' } else { letter })
  }

  plain
}
