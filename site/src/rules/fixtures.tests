// Drafts, profiles and documents for the tests of the rules.
import ./document { Document }
import ./draft { Draft, Feature, FeatureId, Group }
import ./profile { Decision, Profile, Role, Status }
import ./revision { Revision }
import ./search { Pair }
import ./sheet { read_sheet }
import ./standard { Standard }

pub fn add(edit draft: Draft, group: Str, id: Str, needs: List<Text> = []) {
  draft.put_feature(id, Feature { name: id.upper_ascii(), group, needs }) catch _ {
    panic("the fixture isn't a valid draft")
  }
}

// Alarms need CoAP, which needs CBOR, so one chain runs through all three groups.
pub fn small_draft() -> Draft {
  var draft = Draft()
  draft.put_group("encoding", Group { name: "Encoding" })
  draft.put_group("transport", Group { name: "Transport" })
  draft.put_group("extras", Group { name: "Extras", is_essential: false })
  add(edit draft, "encoding", "json")
  add(edit draft, "transport", "http")
  add(edit draft, "encoding", "cbor")
  add(edit draft, "transport", "coap", needs: ["cbor"])
  add(edit draft, "extras", "alarms", needs: ["coap"])
  draft
}

// `==` ignores the order of a draft's groups and features, so compare this as well.
pub fn order(draft: Draft) -> (List<Text>, List<Text>) {
  (draft.groups.keys(), draft.features.keys())
}

// Makes the decisions in order, on the small draft.
pub fn small_profile(decisions: [(Role, Status, Str)]) -> Profile {
  var profile = Profile(Standard(small_draft()))
  for (role, status, feature) in decisions { profile.decide(Decision { role, feature, status }) }
  profile
}

// The small draft's features, as a type that a test can generate.
pub type Known = json | cbor | http | coap | alarms

pub fn generated_profile(choices: [(Role, Status, Known)]) -> Profile {
  small_profile(choices.map(((role, status, known)) => (role, status, known.name)))
}

pub fn document_of(profile: Profile) -> Document {
  Document { title: "Barns", draft_title: "Farm Link", profile }
}

// Returns a document that has this draft, and no decisions.
pub fn undecided(draft: Draft) -> Document { document_of(Profile(Standard(draft))) }

// Makes the decisions on the small draft, and then imports the sheet.
pub fn small_revision(decisions: [(Role, Status, Str)], sheet: Str) -> Revision {
  Revision(document_of(small_profile(decisions)), read_sheet(sheet))
}

pub fn pair_of(sender: List<FeatureId>, receiver: List<FeatureId>) -> Pair {
  Pair { sender: Set.of(sender), receiver: Set.of(receiver) }
}
