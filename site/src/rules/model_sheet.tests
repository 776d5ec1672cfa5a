// Sheets that revise a draft in any way, and a plain model of what README.md says they do.
import csv
import sim
import ./draft { Draft, FeatureId }
import ./generated { shuffled }

// An empty cell is "". No two names here or in generated.tests differ only in their case.
pub data ModelRow {
  group: Text,
  essential: Text,
  feature: Text,
  was: Text = "",
  clause: Text = "",
  note: Text = "",
  needs: List<Text> = [],
}

pub data ModelSheet { headings: List<Text>, rows: List<ModelRow> }

// What someone would see of a feature, and which open feature it is, if any.
pub data Seen {
  name: Text,
  group: Text,
  clause: Text,
  note: Text,
  needs: List<Text>,
  id: FeatureId?,
}

pub data Outline { groups: List<(Text, Bool)>, features: List<Seen> }

pub fn any_sheet(open: Draft) -> ModelSheet {
  known = shuffled(open.names(open.in_order()) + ["New", "a;b", ";"])
  names = known[..max(known.size - Sim.below(5), 0)].list()
  formers = shuffled(known)
  groups = open.groups.values().map(group => group.name) + ["Fresh"]
  answers = Map.of(groups, group => (group, sim.one_of(["yes", "no"])))
  var rows = List<ModelRow>()
  for at, feature in names[..min(names.size, 12)] {
    group = sim.one_of(groups)
    essential = sim.one_of(["", answers[group]])
    if Sim.below(6) == 5 {
      rows.push(ModelRow { group: sim.one_of(groups), essential: "", feature: "" })
    }

    rows.push(ModelRow {
      group,
      essential,
      feature,
      was: if Sim.below(4) == 3 { formers[at] } else { "" },
      clause: sim.one_of(["", "5.1"]),
      note: sim.one_of(["", "See 5.1"]),
      needs: shuffled(names[..min(names.size, 12)])
        .filter(need => need != feature and Sim.below(6) == 5),
    })
  }

  optional: List<Text> = ["Clause", "Essential group", "Needs", "Note", "Was", "Owner"]
  ModelSheet {
    headings: shuffled(optional.filter(_ => Sim.below(4) != 3) + ["Group", "Feature"]),
    rows,
  }
}

pub fn ModelSheet.text(self) -> Text {
  var writer = csv.Writer.for_programs(if Sim.below(2) == 0 { ',' } else { '\t' })
  writer.write_row(@headings)
  for at, row in @rows {
    is_same_group = at > 0 and @rows[at - 1].group == row.group
    writer.write_row(@headings.map(heading => match heading {
      "Group" => if is_same_group and Sim.below(2) == 0 { "" } else { row.group }
      "Essential group" => row.essential
      "Feature" => " {row.feature} "
      "Was" => row.was.upper_ascii()
      "Clause" => row.clause
      "Note" => row.note
      "Needs" => row.needs.map(need => need.lower_ascii().replace(";", ";;")).join(" ; ")
      else => "WG1"
    }))
  }

  writer.take_text()
}

fn ModelSheet.matched(self, open: Draft, row: ModelRow) -> FeatureId? {
  has_was = @headings.has("Was")
  for id, feature in open.features {
    if has_was and feature.name == row.was { return id }
  }

  if has_was and @rows.any(other => other.was == row.feature) { return none }
  open.features.keys().first_where(id => open.features[id].name == row.feature)
}

pub fn ModelSheet.outline(self, open: Draft) -> Outline {
  var outline = Outline { groups: [], features: [] }
  for name in Set.of(@rows.map(row => row.group)) {
    rows = @rows.filter(row => row.group == name)
    var is_essential = not open.groups.any((_, it) => it.name == name and not it.is_essential)
    for row in rows {
      if @headings.has("Essential group") and row.essential != "" {
        is_essential = row.essential == "yes"
      }
    }

    outline.groups.push((name, is_essential))
    for row in rows.filter(it => it.feature != "") {
      id = @matched(open, row)
      var seen = Seen { name: row.feature, group: name, clause: "", note: "", needs: [], id }
      if id is some(kept) {
        (seen.clause, seen.note) = (open.features[kept].clause, open.features[kept].note)
        seen.needs = open.features[kept].distinct_needs(kept).filter_map(
          need => @rows.first_where(it => it.feature != "" and @matched(open, it) == need)?.feature
        )
      }

      if @headings.has("Clause") { seen.clause = row.clause }
      if @headings.has("Note") { seen.note = row.note }
      if @headings.has("Needs") { seen.needs = row.needs }
      outline.features.push(seen)
    }
  }

  outline
}

pub fn outline_of(draft: Draft, open: Draft) -> Outline {
  features = draft.in_order().map(id => {
    feature = draft.features[id]
    Seen {
      name: feature.name,
      group: draft.groups[feature.group].name,
      clause: feature.clause,
      note: feature.note,
      needs: draft.names(feature.distinct_needs(id)),
      id: if open.features.has(id) { id } else { none },
    }
  })

  Outline { groups: draft.groups.values().map(group => (group.name, group.is_essential)), features }
}
