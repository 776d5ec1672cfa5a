// All that's saved in the browser, and in a file.
import json { Json }
import ./draft { Draft, FeatureId, is_well_named }
import ./naming { name_key }
import ./product { Product }
import ./profile { Profile, Role }

// A box that an implementer has ticked in the checklist.
pub data Tick is Json { role: Role, feature: FeatureId }

pub data Document is Json {
  title: Text,
  draft_title: Text,
  profile: Profile,
  ticks: List<Tick> = [],
}

// What a form is opened on, which is all of a document but its decisions and ticks.
pub data Basis { title: Text, draft_title: Text, draft: Draft }

pub fn Document.basis(self) -> Basis {
  Basis { title: @title, draft_title: @draft_title, draft: @profile.standard.draft }
}

pub fn is_either_blank(title: Str, draft_title: Str) -> Bool {
  name_key(title).is_empty() or name_key(draft_title).is_empty()
}

// Says what's wrong if it has a title or a name that the forms would have refused.
pub fn Document.naming_problem(self) -> Text? {
  claim (result is none)
    == (name_key(@title) != ""
      and name_key(@draft_title) != ""
      and is_well_named(@profile.standard.draft))

  if is_either_blank(@title, @draft_title) { return "A title is blank." }
  @profile.standard.draft.naming_problem()
}

// A tick on a feature that isn't in the draft has no box to clear it by, so it doesn't count.
pub fn Document.ticked(self, role: Role) -> Product {
  claim every id: FeatureId {
    result.has(id)
      == (@profile.standard.draft.features.has(id) and @ticks.has(Tick { role, feature: id }))
  }

  features = @profile.standard.draft.features
  Set.of(
    @ticks
      .filter(tick => tick.role == role and features.has(tick.feature))
      .map(tick => tick.feature)
  )
}

pub fn Document.set_tick(edit self, tick: Tick, is_ticked: Bool) {
  @ticks.retain(other => other != tick)
  if is_ticked { @ticks.push(tick) }
}

// `==` ignores the order of a Map, but the order of the groups and features gives the clause
// numbers.
fn is_in_same_order(ours: Draft, theirs: Draft) -> Bool {
  ours.groups.keys() == theirs.groups.keys() and ours.in_order() == theirs.in_order()
}

pub fn Document.is_same_as(self, other: Document) -> Bool {
  self == other and is_in_same_order(@profile.standard.draft, other.profile.standard.draft)
}

pub fn Document.rests_on(self, basis: Basis) -> Bool {
  claim if result {
    @title == basis.title
      and @draft_title == basis.draft_title
      and @profile.standard.draft == basis.draft
  }

  @basis() == basis and is_in_same_order(@profile.standard.draft, basis.draft)
}
