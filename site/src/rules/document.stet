// All that's saved in the browser, and in a file.
import json { Json }
import ./draft { FeatureId }
import ./product { Product }
import ./profile { Profile, Role }

// A box that an implementer has ticked in the checklist.
pub data Tick is Json { role: Role, feature: FeatureId }

pub data Document is Json {
  title: Text,
  draft_title: Text,
  profile: Profile,
  ticks: List<Tick> = [],
}

// A tick on a feature that isn't in the draft has no box to clear it by, so it doesn't count.
pub fn Document.ticked(self, role: Role) -> Product {
  features = @profile.standard.draft.features
  Set.of(
    @ticks
      .filter(tick => tick.role == role and features.has(tick.feature))
      .map(tick => tick.feature)
  )
}

pub fn Document.set_tick(edit self, tick: Tick, is_ticked: Bool) {
  @ticks.retain(other => other != tick)
  if is_ticked { @ticks.push(tick) }
}

// `==` ignores the order of a Map, but the order of the features gives them their clause numbers.
pub fn Document.is_same_as(self, other: Document) -> Bool {
  self == other and @profile.standard.draft.in_order() == other.profile.standard.draft.in_order()
}
