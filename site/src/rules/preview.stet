// Puts a revision into words. Which decisions, groups and features to list is settled in
// revision.stet, and which statuses in ripple.stet.
import ./draft { Draft, Feature, FeatureId, GroupId }
import ./profile { Decision, Role }
import ./revision { Revision, changed_features, changed_groups, is_reordered }
import ./ripple { changed_statuses }
import ./sheet_format { write_needs }

// What's added or removed has just the one value, and so no `before`.
pub data Detail { label: Text, before: Text? = none, value: Text }
pub data Entry { subject: Text, details: List<Detail> }
pub data Part { key title: Text, entries: List<Entry> }

type Kind = added | removed | renamed | changed

fn drafts(revision: Revision) -> (Draft, Draft) {
  (revision.before.profile.standard.draft, revision.after.profile.standard.draft)
}

pub fn withdrawal_sentences(revision: Revision) -> List<Text> {
  (was, now) = drafts(revision)
  revision.withdrawals().map(it => {
    if it.winner is some(winner) {
      (strong, weak) = if winner.status == :required {
        (winner, it.decision)
      } else {
        (it.decision, winner)
      }

      need = "{now.features[strong.feature].name} would depend on {now.features[weak.feature].name}"
      "{phrase(now, it.decision)}, since it clashes with the newer {phrase(now, winner)}: {need}."
    } else {
      "{phrase(was, it.decision)}, since {was.features[it.decision.feature].name} is removed."
    }
  })
}

fn phrase(draft: Draft, decision: Decision) -> Text {
  "“{draft.features[decision.feature].name} {decision.status.name} for {decision.role.plural}”"
}

// Each group and feature is in one part, with all that's different about it.
pub fn change_parts(revision: Revision) -> List<Part> {
  (was, now) = drafts(revision)
  parts("Groups", changed_groups(was, now).map(id => group_entry(was, now, id)))
    + parts("Features", changed_features(was, now).map(id => feature_entry(was, now, id)))
}

fn parts(noun: Str, entries: [(Kind, Entry)]) -> List<Part> {
  Kind.all
    .map(kind => Part {
      title: "{noun} {kind.name}",
      entries: entries.filter(it => it.0 == kind).map(it => it.1),
    })
    .filter(part => not part.entries.is_empty())
}

fn group_entry(was: Draft, now: Draft, id: GroupId) -> (Kind, Entry) {
  before = was.groups.get(id) else return (:added, whole_group(now, id))
  after = now.groups.get(id) else return (:removed, whole_group(was, id))
  var details = List<Detail>()
  if before.name != after.name {
    details.push(Detail { label: "Name", before: before.name, value: after.name })
  }

  if before.is_essential != after.is_essential {
    details.push(Detail {
      label: "Essential",
      before: yes_or_no(before.is_essential),
      value: yes_or_no(after.is_essential),
    })
  }

  (
    if before.name == after.name { :changed } else { :renamed },
    Entry { subject: after.name, details },
  )
}

fn whole_group(draft: Draft, id: GroupId) -> Entry {
  group = draft.groups[id]
  Entry {
    subject: group.name,
    details: [Detail { label: "Essential", value: yes_or_no(group.is_essential) }],
  }
}

fn yes_or_no(is_so: Bool) -> Text {
  if is_so { "yes" } else { "no" }
}

// What the preview says of a feature, in the order that it says it.
table Field    | label: Str {
  feature_name | "Name"
  group        | "Group"
  clause       | "Clause"
  needs        | "Needs"
  note         | "Note"
}

fn Field.text_of(self, draft: Draft, id: FeatureId) -> Text {
  feature = draft.features[id]
  match self {
    :feature_name => feature.name
    :group => draft.groups[feature.group].name
    :clause => feature.clause
    :needs => write_needs(draft.need_names(id))
    :note => feature.note
  }
}

// A group and a need are compared by their ids, since renaming one doesn't change this feature.
fn Field.differs(self, before: Feature, after: Feature) -> Bool {
  match self {
    :feature_name => before.name != after.name
    :group => before.group != after.group
    :clause => before.clause != after.clause
    :needs => before.needs != after.needs
    :note => before.note != after.note
  }
}

fn feature_entry(was: Draft, now: Draft, id: FeatureId) -> (Kind, Entry) {
  before = was.features.get(id) else return (:added, whole_feature(now, id))
  after = now.features.get(id) else return (:removed, whole_feature(was, id))
  details = Field.all.filter(field => field.differs(before, after)).map(field => {
    (earlier, later) = (field.text_of(was, id), field.text_of(now, id))
    remark = if later == earlier { " (a name now means another feature)" } else { "" }
    Detail { label: field.label, before: earlier, value: later + remark }
  })

  (
    if before.name == after.name { :changed } else { :renamed },
    Entry { subject: after.name, details },
  )
}

// The name is the entry's subject, so it isn't a detail too.
fn whole_feature(draft: Draft, id: FeatureId) -> Entry {
  details = Field.all
    .filter(field => field != :feature_name)
    .map(field => Detail { label: field.label, value: field.text_of(draft, id) })
  Entry { subject: draft.features[id].name, details: details.filter(it => it.value != "") }
}

pub fn order_sentence(revision: Revision) -> Text {
  (was, now) = drafts(revision)
  match (
    is_reordered(was.groups.keys(), now.groups.keys()),
    is_reordered(was.in_order(), now.in_order()),
  ) {
    (true, true) => "The order of the groups changes, and that of the features."
    (true, false) => "The order of the groups changes."
    (false, true) => "The order of the features changes."
    (false, false) => "The order doesn’t change."
  }
}

pub fn status_entries(revision: Revision) -> List<Entry> {
  (was, now) = (revision.before.profile, revision.after.profile)
  Role.all.flat_map(role => changed_statuses(was, now, [role], :as_in_table).map(id => Entry {
    subject: now.standard.draft.features[id].name,
    details: [
      Detail {
        label: "For {role.plural}",
        before: Text(was.status(role, id).name),
        value: now.status(role, id).name,
      },
    ],
  }))
}
