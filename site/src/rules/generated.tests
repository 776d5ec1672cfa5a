// Drafts and profiles of any shape, for tests that have a parameter and so run many times.
import sim
import ./document { Document, Tick }
import ./draft { Draft, Feature, FeatureId, Group }
import ./profile { Decision, Profile, Role, Status }
import ./standard { Standard }
import ./verdict { judge }

pub type FeatureCount = Int where 0 <= it <= 12

// Ids are in no order, and some are ones that JavaScript would sort or treat specially.
const ids: List<Text> = [
  "m", "10", "z", "2", "a", "__proto__", "1", "k", "", "b c", "é", "constructor",
]

// Each of these could be mistaken for another, or for part of a CSV or Markdown file.
const names: List<Text> = [
  "TLS", "TLS 1.3", "A|B", "x, y", "say \"hi\"", "=1+1", "**MUST**", "two\nlines", "C:\\", "Débit",
  "<b>#1</b>", "- [ ] MAY",
]

const clauses: List<Text> = ["", "", "5.1", "5.10", "Annex B, 2|a", "=3"]

pub fn shuffled(items: [Text]) -> List<Text> {
  var mixed = List<Text>()
  for item in items { mixed.insert(Sim.below(mixed.size + 1), item) }
  mixed
}

// Groups may be empty, and needs may be shared or circular. As in a file that's written by hand, a
// feature may list a need twice, or list itself. Half the drafts have clauses, on some features.
pub fn any_draft(size: FeatureCount) -> Draft {
  var draft = Draft()
  groups = shuffled(ids)[..1 + Sim.below(1 + size / 3)]
  for place, name in shuffled(names)[..groups.size] {
    draft.put_group(groups[place], Group { name, is_essential: Sim.below(4) != 3 })
  }

  features = shuffled(ids)
  has_clauses = Sim.below(2) == 1
  for place, name in shuffled(names)[..size] {
    clause = if has_clauses { sim.one_of(clauses) } else { "" }
    draft.put_feature(features[place], Feature { name, group: sim.one_of(groups), clause })
  }

  add_any_needs(edit draft, Sim.below(size + 1))
  draft
}

pub fn add_any_needs(edit draft: Draft, count: Int) {
  if draft.features.is_empty() { return }
  for _ in 0..count {
    (id, need) = (any_feature(draft), any_feature(draft))
    var feature = copy draft.features[id]
    feature.needs.push(need)
    if Sim.below(4) == 3 { feature.needs.push(sim.one_of(feature.needs + [id])) }
    draft.put_feature(id, feature)
  }
}

pub fn any_feature(draft: Draft) -> FeatureId { sim.one_of(draft.features.keys()) }

pub fn any_decision(draft: Draft) -> Decision {
  Decision {
    role: sim.one_of(Role.all),
    feature: any_feature(draft),
    status: sim.one_of(Status.all),
  }
}

pub fn any_profile(size: FeatureCount) -> Profile {
  draft = any_draft(size)
  var profile = Profile(Standard(draft))
  for _ in 0..Sim.below(size + 1) { profile.decide(any_decision(draft)) }
  profile
}

pub fn any_document(size: FeatureCount) -> Document {
  profile = any_profile(size)
  var document = Document { title: sim.one_of(names), draft_title: sim.one_of(names), profile }
  for _ in 0..Sim.below(size + 1) {
    tick = Tick { role: sim.one_of(Role.all), feature: any_feature(profile.standard.draft) }
    document.set_tick(tick, true)
  }

  document
}

// Decisions that are made at random seldom set the two roles against each other.
pub fn any_lopsided_document(size: FeatureCount) -> Document {
  var document = any_document(size)
  for _ in 0..Sim.below(min(size, 3) + 1) {
    feature = any_feature(document.profile.standard.draft)
    document.profile.decide(Decision { role: :sender, feature, status: :required })
    document.profile.decide(Decision { role: :receiver, feature, status: :forbidden })
  }

  document
}

// Ticks that are made at random seldom conform, so two times in three these are a pair that does.
pub fn any_ticked_document(size: FeatureCount) -> Document {
  var document = any_document(size)
  if Sim.below(3) == 0 { return document }
  pair = match judge(document.profile) {
    :leaky(gaps) => sim.one_of(gaps).pair
    :sound(example) => example
    :unbuildable(_) => return document
  }

  document.ticks = shuffled(pair.sender.keys()).map(feature => Tick { role: :sender, feature })
    + shuffled(pair.receiver.keys()).map(feature => Tick { role: :receiver, feature })
  document
}
