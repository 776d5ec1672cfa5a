// What implementers should be given, worked out without the code that lays it out.
import ./document { Document, Tick }
import ./profile { Profile, Role }

pub fn keyword(profile: Profile, role: Role, id: Text) -> Text {
  match profile.status(role, id) {
    :required => "MUST"
    :optional => "MAY"
    :forbidden => "MUST NOT"
  }
}

// Returns the requirements table, starting with its headings.
pub fn model_table(profile: Profile) -> List<List<Text>> {
  draft = profile.standard.draft
  var rows: List<List<Text>> = [["Clause", "Feature", "Group", "Sender", "Receiver", "Needs"]]
  is_numbered = draft.features.values().all(feature => feature.clause.is_empty())
  for section, group in draft.groups.keys() {
    var number = 0
    for id, feature in draft.features {
      if feature.group != group { continue }
      number += 1
      clause = if is_numbered { "§{section + 1}.{number}" } else { feature.clause }
      rows.push([
        clause, feature.name, draft.groups[group].name,
        keyword(profile, :sender, id), keyword(profile, :receiver, id), needs_of(profile, id),
      ])
    }
  }

  rows
}

// The CSV has one more column. No two groups share a name.
pub fn model_csv(profile: Profile) -> List<List<Text>> {
  groups = profile.standard.draft.groups
  var rows = model_table(profile)
  rows[0].push("Essential group")
  for edit row in rows[1..] {
    is_essential = groups.any((_, group) => group.name == row[2] and group.is_essential)
    row.push(if is_essential { "yes" } else { "no" })
  }

  rows
}

// Each is named once, where it's first listed, and the feature itself never is.
pub fn need_names(profile: Profile, id: Text) -> List<Text> {
  features = profile.standard.draft.features
  var names = List<Text>()
  for place, need in features[id].needs {
    if need != id and features[id].needs.find(need) == place { names.push(features[need].name) }
  }

  names
}

pub fn needs_of(profile: Profile, id: Text) -> Text { in_words(need_names(profile, id)) }

pub fn in_words(names: [Text], last_word: Str = "and") -> Text {
  var text = ""
  for place, name in names {
    if place > 0 {
      text.add(if place + 1 == names.size { " {last_word} " } else { ", " })
    }

    text.add(name)
  }

  text
}

// The page and the Markdown both show a line break as a space.
pub fn on_one_line(cells: [Text]) -> List<Text> { cells.map(cell => cell.replace("\n", " ")) }

// Returns the warning that goes with the verdict, if there is one, as the page would show it.
pub fn model_warnings(profile: Profile) -> List<Text> {
  names = model_table(profile).filter(row => row[3..5] == ["MUST", "MUST NOT"]).map(row => row[1])
  if names.is_empty() { return [] }
  on_one_line(["Senders must have {in_words(names)}, which receivers must not have."])
}

// Returns the names of the features that are ticked for a role.
pub fn model_ticked(document: Document, role: Role) -> List<Text> {
  var names = List<Text>()
  for id, feature in document.profile.standard.draft.features {
    if document.ticks.has(Tick { role, feature: id }) { names.push(feature.name) }
  }

  names
}

// Returns the names of the essential groups that have no row of the table ticked for both roles.
pub fn model_unshared(document: Document) -> List<Text> {
  both = model_ticked(document, :sender).filter(name => model_ticked(document, :receiver).has(name))
  shared = model_table(document.profile)[1..].filter(row => both.has(row[1])).map(row => row[2])
  document.profile.standard.draft.groups.values()
    .filter(group => group.is_essential and not shared.has(group.name))
    .map(group => group.name)
}
