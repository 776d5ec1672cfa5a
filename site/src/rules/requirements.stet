// The requirements table, which has a row for each feature.
import csv
import fields
import ./draft { FeatureId }
import ./profile { Profile, Status }
import ./wording { listing }

pub data Requirement {
  id: FeatureId,
  clause: Text,
  feature: Text,
  group: Text,
  sender: Status,
  receiver: Status,
  needs: Text,
}

pub Requirement is fields.Fields

pub fn requirements(profile: Profile) -> List<Requirement> {
  // Each feature has exactly one row, with its name, its group and its statuses. There are no
  // others.
  claim every id, _ in profile.standard.draft.features { result.count(row => row.id == id) == 1 }
  claim every row in result {
    profile.standard.draft.features.get(row.id) is some(feature)
      and row.feature == feature.name
      and row.group == profile.standard.draft.groups[feature.group].name
      and row.sender == profile.status(:sender, row.id)
      and row.receiver == profile.status(:receiver, row.id)
  }

  // Once any feature has a clause, every row has just what was typed for its own.
  claim if (any _, feature in profile.standard.draft.features { feature.clause != "" }) {
    every row in result { row.clause == profile.standard.draft.features[row.id].clause }
  }

  ids = profile.standard.draft.in_order()
  rows = ids.map(id => requirement(profile, id))

  // The draft lists each id once, and the rows follow it.
  prove every id, _ in profile.standard.draft.features {
    rows.count(row => row.id == id) == ids.count_of(id)
  } by {
    rows_follow_their_ids(rows, ids, id)
  }

  rows
}

proof fn rows_follow_their_ids(rows: [Requirement], ids: [FeatureId], id: FeatureId) {
  require rows.size == ids.size and every at in 0..rows.size { rows[at].id == ids[at] }
  claim rows.count(row => row.id == id) == ids.count_of(id)

  if rows.size > 0 { rows_follow_their_ids(rows[1..], ids[1..], id) }
}

fn requirement(profile: Profile, id: FeatureId) -> Requirement {
  claim result.id == id

  draft = profile.standard.draft
  feature = draft.features[id]
  Requirement {
    id,
    clause: draft.clause(id),
    feature: feature.name,
    group: draft.groups[feature.group].name,
    sender: profile.status(:sender, id),
    receiver: profile.status(:receiver, id),
    needs: listing(draft.need_names(id)),
  }
}

pub const headings: List<Text> = ["Clause", "Feature", "Group", "Sender", "Receiver", "Needs"]

pub fn Requirement.cells(self) -> List<Text> {
  [@clause, @feature, @group, @sender.keyword, @receiver.keyword, @needs]
}

// The page and the Markdown name the essential groups in a sentence, which a CSV has no place for.
pub fn requirements_csv(profile: Profile) -> Text {
  draft = profile.standard.draft
  var writer = csv.Writer.for_people(',')
  writer.write_row(headings + ["Essential group"])
  for row in requirements(profile) {
    is_essential = draft.groups[draft.features[row.id].group].is_essential
    writer.write_row(row.cells() + [if is_essential { "yes" } else { "no" }])
  }

  "\u{feff}{writer.take_text()}"  // Excel needs this mark to read UTF-8.
}
