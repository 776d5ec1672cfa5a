// Writes a draft as a sheet, which sheet.stet reads back.
import ./cells { csv_line }
import ./draft { Draft }
import ./sheet_format { Heading, write_needs }

pub fn draft_csv(draft: Draft) -> Text {
  var text = "\u{feff}"  // Excel needs this mark to read UTF-8.
  text.add(csv_line(Heading.all.filter(it => it != :was).map(heading => Text(heading.title))))
  for group_id, group in draft.groups {
    essential: Text = if group.is_essential { "yes" } else { "no" }
    members = draft.members(group_id)
    if members.is_empty() { text.add(csv_line(["", group.name, essential, "", "", ""])) }
    for id in members {
      feature = draft.features[id]
      needs = write_needs(draft.need_names(id))
      text.add(csv_line([feature.clause, group.name, essential, feature.name, needs, feature.note]))
    }
  }

  text
}
