import sim
import ./draft { Draft, Feature }
import ./generated { FeatureCount, add_any_needs, any_feature, any_profile }
import ./model { in_words, keyword }

type Edit = delete_feature | delete_group | add_needs | clear_needs | rename | add_feature

fn Edit.make(self, edit draft: Draft) {
  id = any_feature(draft)
  feature = copy draft.features[id]
  match self {
    :delete_feature => draft.remove_feature(id)
    :delete_group => draft.remove_group(feature.group)
    :add_needs => add_any_needs(edit draft, 2)
    :clear_needs => draft.put_feature(id, Feature { ..feature, needs: [] })
    :rename =>
      draft.put_feature(id, Feature { ..feature, name: "Renamed", needs: [any_feature(draft)] })
    :add_feature => {
      if draft.members(feature.group).size == 12 { return }
      draft.put_feature("new", Feature { name: "New", group: feature.group, needs: [id] })
    }
  }
}

// Compares the keywords of the two tables, a row at a time.
fn model_sentences(before: Profile, after: Profile) -> List<Text> {
  draft = after.standard.draft
  var sentences = List<Text>()
  for (role, whose) in [(Role.sender, "senders"), (:receiver, "receivers")] {
    for (now, word) in [("MUST", "required"), ("MAY", "optional"), ("MUST NOT", "forbidden")] {
      var names = List<Text>()
      for group, _ in draft.groups {
        for id, feature in draft.features {
          if feature.group != group or not before.standard.draft.features.has(id) { continue }
          if keyword(after, role, id) == now and keyword(before, role, id) != now {
            names.push(feature.name)
          }
        }
      }

      if not names.is_empty() { sentences.push("Now {word} for {whose}: {in_words(names)}.") }
    }
  }

  sentences
}

test "after any edit, the notice names just the remaining features whose status changed" (
  size: FeatureCount,
) {
  before = any_profile(max(size, 1))
  var draft = copy before.standard.draft
  each(Edit.all).make(edit draft)
  after = before.carried_over(draft)
  notice = edit_notice(before, after) else ""
  statuses = notice.bytes.find_bytes("Now ") else notice.size
  expect notice[statuses..] == model_sentences(before, after).join(" ")

  lost =
    before.decisions.filter(it => draft.features.has(it.feature) and not after.decisions.has(it))
  expect (statuses == 0) == lost.is_empty()
  for it in lost {
    name = draft.features[it.feature].name
    expect notice[..statuses].contains("{name} {it.status.name} for {it.role.plural}")
  }
}
