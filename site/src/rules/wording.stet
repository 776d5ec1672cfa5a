// Phrases that the editor, the table and the checklist share.
import ./draft { Draft, FeatureId }
import ./profile { Profile, Role }
import ./verdict { Verdict }

pub fn listing(names: [Text], conjunction: Str = "and") -> Text {
  last = names.last() else return ""
  if names.size == 1 { return last }
  "{names[..names.size - 1].join(", ")} {conjunction} {last}"
}

expect listing([]) == "" and listing(["A"]) == "A"
expect listing(["A", "B", "C"], conjunction: "or") == "A, B or C"

// Says which other features give this one its status, or is empty if none does.
pub fn reason(profile: Profile, role: Role, id: FeatureId) -> Text {
  others = profile.standard.draft.names(profile.causes(role, id).filter(cause => cause != id))
  if others.is_empty() { return "" }
  opening = if profile.requires(role, id) { "Needed by" } else { "Ruled out with" }
  "{opening} {listing(others)}"
}

pub fn conformance_clause(draft: Draft) -> Text {
  essential = draft.essential_groups().map(id => draft.groups[id].name)
  rule = "A conforming product has every feature marked MUST for its role, none marked MUST NOT, "
    + "and all that its features need."
  if essential.is_empty() { return rule }
  "{rule} It has at least one feature from each essential group: {listing(essential)}."
}

pub fn none_can_conform(role: Role) -> Text {
  "No {role.name} can conform to this profile as it stands."
}

pub fn assurance(draft: Draft, verdict: Verdict) -> Text {
  match verdict {
    :sound(_) if draft.essential_groups().is_empty() =>
      "No group is essential yet, so nothing has been checked."
    :sound(_) => "Every conforming sender can talk to every conforming receiver."
    :unbuildable(role) => none_can_conform(role)
    :leaky(gaps) => {
      groups = listing(gaps.map(gap => draft.groups[gap.group].name), conjunction: "or")
      "Two conforming products could still fail to talk, with nothing in common in {groups}."
    }
  }
}

pub fn file_name(title: Str, extension: Str) -> Text {
  words = title.lower_ascii().split(' ').filter(word => not word.is_empty()).join("-")
  "{if words.is_empty() { "profile" } else { words }}.{extension}"
}

expect file_name(" Cold  Chain", "md") == "cold-chain.md" and file_name("", "md") == "profile.md"
