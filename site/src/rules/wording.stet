// Phrases that the editor, the table and the checklist share.
import ./draft { FeatureId }
import ./profile { Profile, Role }

pub fn listing(names: [Text], conjunction: Str = "and") -> Text {
  last = names.last() else return ""
  if names.size == 1 { return last }
  "{names[..names.size - 1].join(", ")} {conjunction} {last}"
}

expect listing([]) == "" and listing(["A"]) == "A"
expect listing(["A", "B", "C"], conjunction: "or") == "A, B or C"

// Says which other features give this one its status, or is empty if none does.
pub fn reason(profile: Profile, role: Role, id: FeatureId) -> Text {
  others = profile.standard.draft.names(profile.causes(role, id).filter(cause => cause != id))
  if others.is_empty() { return "" }
  opening = if profile.requires(role, id) { "Needed by" } else { "Ruled out with" }
  "{opening} {listing(others)}"
}
