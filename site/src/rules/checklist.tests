import ./fixtures { Known, generated_profile, small_profile }
import ./generated { FeatureCount, any_profile }
import ./product { fullest, is_conforming }

test "features are listed by group, whatever order they were added in" {
  sections = checklist(small_profile([(:sender, :required, "coap")]), :sender)
  listed =
    sections.flat_map(section => section.items.map(item => "{item.status.keyword} {item.feature}"))
  expect listed == ["MAY json", "MUST cbor", "MAY http", "MUST coap", "MAY alarms"]
}

test "the checklist finds no fault just when the product conforms" (
  choices: List<(Role, Status, Known)>,
  role: Role,
  ticks: List<Known>,
) {
  profile = generated_profile(choices)
  ticked = Set.of(ticks.map(known => "{known.name}"))
  faults =
    checklist(profile, role).sum(section => section.count_faults(profile.standard.draft, ticked))
  expect (faults == 0) == is_conforming(profile, role, ticked)
}

test "on any draft, it agrees about products that conform or nearly do" (
  size: FeatureCount,
  role: Role,
) {
  profile = any_profile(size)
  draft = profile.standard.draft
  for id, _ in draft.features {
    var ticked = fullest(profile, role)
    if not ticked.swap_remove(id) { ticked.add(id) }
    faults = checklist(profile, role).sum(section => section.count_faults(draft, ticked))
    expect (faults == 0) == is_conforming(profile, role, ticked)
  }
}
