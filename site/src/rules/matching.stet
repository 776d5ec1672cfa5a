// Makes the draft that a sheet describes. What it shares with the open draft keeps its id, and so
// its decisions and ticks.
import unicode
import ./document { Document }
import ./draft { Draft, Feature, FeatureId, Group, GroupId, is_well_named }
import ./naming { name_key }
import ./sheet { Sheet }

pub fn revised_draft(document: Document, sheet: Sheet) -> Draft {
  claim is_well_named(result)

  // Deleting a feature leaves its ticks behind, and a new one mustn't come by them.
  claim every id, _ in result.features { is_open_or_unticked(document, id) }

  open = document.profile.standard.draft
  group_ids = match_groups(open, sheet)
  var groups = Map<GroupId, Group>()
  for at, row in sheet.groups {
    was = open.groups.get(group_ids[at]) else Group { name: "" }
    groups[group_ids[at]] = Group {
      name: retyped(was.name, row.name),
      is_essential: row.is_essential else was.is_essential,
    }
  }

  ids = match_features(document, sheet)
  var features = Map<FeatureId, Feature>()
  for at, row in sheet.features {
    (id, group) = (ids[at], group_ids[row.group])
    was = open.features.get(id) else Feature { name: "", group }
    features[id] = Feature {
      name: retyped(was.name, row.name),
      group,
      note: retyped(was.note, row.note else was.note),
      needs: revised_needs(id, was, row.needs, ids),
      clause: retyped(was.clause, row.clause else was.clause),
    }
  }

  Draft.of(groups, features) else panic("a sheet that was accepted makes a valid draft")
}

spec fn is_open_or_unticked(document: Document, id: FeatureId) -> Bool {
  document.profile.standard.draft.features.has(id)
    or every tick in document.ticks { tick.feature != id }
}

// Returns an id for each of the sheet's groups.
fn match_groups(open: Draft, sheet: Sheet) -> List<GroupId> {
  by_name = Map.of(open.groups.keys(), id => (name_key(open.groups[id].name), id))
  var used = Set.of(open.groups.keys()), ids = List<GroupId>()
  for row in sheet.groups {
    ids.push(by_name.get(name_key(row.name)) else new_id(row.name, edit used))
  }

  ids
}

// Returns an id for each of the sheet's features. Every Was has its pick before any row goes by its
// own name.
fn match_features(document: Document, sheet: Sheet) -> List<FeatureId> {
  claim every id in result { is_open_or_unticked(document, id) }

  open = document.profile.standard.draft.features
  var unclaimed = Map.of(open.keys(), id => (name_key(open[id].name), id))
  var by_was = List<FeatureId?>()
  for row in sheet.features {
    invariant every _, id in unclaimed { open.has(id) }
    invariant every it in by_was {
      if it is some(id) { open.has(id) }
    }

    by_was.push(if row.was is some(was) { unclaimed.swap_remove(name_key(was)) } else { none })
  }

  var used = Set.of(open.keys() + document.ticks.map(tick => tick.feature))
  var ids = List<FeatureId>()
  for at, row in sheet.features {
    invariant every _, id in unclaimed { open.has(id) }
    invariant every tick in document.ticks { used.has(tick.feature) }

    matched = by_was[at] else unclaimed.swap_remove(name_key(row.name))
    ids.push(matched else new_id(row.name, edit used))
  }

  ids
}

fn new_id(name: Str, edit used: Set<Text>) -> Text {
  claim not (old used).has(result) and every other in old used { used.has(other) }

  var id = name_key(name)
  while not used.add(id) { id.add("+") }
  id
}

// `listed` has places among `ids`, or is none if the sheet has no Needs.
fn revised_needs(
  id: FeatureId,
  was: Feature,
  listed: List<Int>?,
  ids: [FeatureId],
) -> List<FeatureId> {
  places = listed else return was.needs.filter(need => ids.has(need))
  needs = Feature { ..was, needs: places.map(place => ids[place]) }.distinct_needs(id)

  // A file's own list may have repeats, which no download shows.
  if needs == was.distinct_needs(id) { was.needs } else { needs }
}

// A cell is trimmed, and pasting it changes its line endings. Neither is an edit.
fn retyped(was: Str, cell: Str) -> Text {
  if as_pasted(was) == as_pasted(cell) { was } else { cell }
}

fn as_pasted(text: Str) -> Text { unicode.trim(text).replace("\r\n", "\n").replace("\r", "\n") }
