// Every screen lists each feature's needs. The table's own tests read back those on Requirements.
import test_tabs { css, role }
import ../helpers { open_document }
import ../rules/document { Tick }
import ../rules/generated { FeatureCount, any_document, any_feature }
import ../rules/model { model_table, need_names, needs_of, on_one_line }
import ../rules/profile { Profile }

with test_tabs

test "each screen names a feature's needs once, as they're first listed, and never the feature" (
  size: FeatureCount,
) {
  var document = any_document(max(size, 1))
  profile = Profile(document.profile.standard)
  id = any_feature(profile.standard.draft)

  // With no decisions and one tick, the checklist has nothing else to say about a feature.
  document.profile = profile
  document.ticks = [Tick { role: :sender, feature: id }]
  lists = on_one_line(model_table(profile)[1..].map(row => row[5]).filter(it => not it.is_empty()))

  tab = open_document(document)
  expect tab.texts(css(".needs")) == lists.map(list => "needs {list}")

  tab.click(role(:tab, "Checklist"))
  expect tab.texts(css(".role-receiver label small")) == lists.map(list => "Needs {list}")
  unmet = on_one_line([needs_of(profile, id)]).filter(it => not it.is_empty())
  expect tab.texts(css(".fault")) == unmet.map(list => "Still needs {list}")

  tab.click(role(:tab, "Draft standard"))
  expect tab.texts(css(".line small")) == lists.map(list => "needs {list}")
  tab.click("Edit {profile.standard.draft.features[id].name.replace("\n", " ")}")
  expect tab.texts(css(".chip")) == on_one_line(need_names(profile, id)).map(name => "{name} ×")
}
