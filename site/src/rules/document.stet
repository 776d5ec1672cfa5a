// All that's saved in the browser, and in a file.
import json { Json }
import ./draft { FeatureId, is_well_named }
import ./naming { name_key }
import ./product { Product }
import ./profile { Profile, Role }

// A box that an implementer has ticked in the checklist.
pub data Tick is Json { role: Role, feature: FeatureId }

pub data Document is Json {
  title: Text,
  draft_title: Text,
  profile: Profile,
  ticks: List<Tick> = [],
}

pub fn Document.titles(self) -> (Text, Text) { (@title, @draft_title) }

// Says what's wrong if it has a title or a name that the forms would have refused.
pub fn Document.naming_problem(self) -> Text? {
  claim (result is none)
    == (name_key(@title) != ""
      and name_key(@draft_title) != ""
      and is_well_named(@profile.standard.draft))

  if name_key(@title).is_empty() or name_key(@draft_title).is_empty() { return "A title is blank." }
  @profile.standard.draft.naming_problem()
}

// A tick on a feature that isn't in the draft has no box to clear it by, so it doesn't count.
pub fn Document.ticked(self, role: Role) -> Product {
  claim every id: FeatureId {
    result.has(id)
      == (@profile.standard.draft.features.has(id) and @ticks.has(Tick { role, feature: id }))
  }

  features = @profile.standard.draft.features
  Set.of(
    @ticks
      .filter(tick => tick.role == role and features.has(tick.feature))
      .map(tick => tick.feature)
  )
}

pub fn Document.set_tick(edit self, tick: Tick, is_ticked: Bool) {
  @ticks.retain(other => other != tick)
  if is_ticked { @ticks.push(tick) }
}

// `==` ignores the order of a Map, but the order of the groups and features gives the clause
// numbers.
pub fn Document.is_same_as(self, other: Document) -> Bool {
  ours = @profile.standard.draft
  theirs = other.profile.standard.draft
  self == other
    and ours.groups.keys() == theirs.groups.keys()
    and ours.in_order() == theirs.in_order()
}
