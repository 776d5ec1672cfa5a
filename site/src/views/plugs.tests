import sim
import test_tabs { css }
import ../helpers { open_document }
import ../rules/document { Document }
import ../rules/draft { Feature, Group }
import ../rules/profile { Decision, Profile, Role }
import ../rules/standard { Standard }

with test_tabs

type Padding = Int where 0 <= it <= 20
type NameCount = Int where 2 <= it <= 12

test "no two groups, or features of a group, get the same label, wherever their names differ" (
  before: Padding,
  after: Padding,
  count: NameCount,
) {
  letter = sim.one_of(["i", "a", "W", "語"])
  names = List.filled_by(count, number => "{letter.repeat(before)}{number}{letter.repeat(after)}")

  // The names go to the features of one group, or else to groups that have a feature each.
  are_groups = each(false, true)
  clause = sim.one_of(["", "5.2", "Annex B, the table of all the ciphers"])
  var draft = Draft()
  for number, name in names {
    group = if are_groups { name } else { "Only" }
    draft.put_group(group, Group { name: group })
    draft.put_feature(name, Feature {
      name: if are_groups { "F{number}" } else { name },
      group,
      clause,
    })
  }

  var profile = Profile(Standard(draft))
  for feature in names {
    for role in Role.all {
      profile.decide(Decision { role, feature, status: :required })
    }
  }

  tab = open_document(Document { title: "Ciphers", draft_title: "TLS", profile })
  labels = tab.texts(css(if are_groups { ".band" } else { ".pin text" }))
  expect labels.size == count and Set.of(labels).size == count
  expect tab.texts(css(".socket text")) == tab.texts(css(".pin text"))
  expect clause == "" or not labels.any(label => label.contains("§"))
  if before + after <= 4 { expect labels == names }
}
