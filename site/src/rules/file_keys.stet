// The keys that a profile's file may have. json.decode skips any other, so a misspelled one would
// change the profile. json.decode_strict won't do in place of this: it also refuses a null for an
// empty note or list, and doesn't always give the key in full.
import json
import ./wording { listing }

// Names a key that the format doesn't have, and fails if the text isn't JSON. Any other fault is
// left to json.decode.
pub fn key_problem(text: Str) -> Text? {
  file = json.parse_with(text, json.Options { allow_duplicates: true, keep_deeper_raw: true })
  profile = file.at("profile")
  draft = profile.at("draft")
  stray_key(file.root(), "It", ["title", "draft_title", "profile", "ticks"])
    else stray_key(profile, "Its profile", ["draft", "decisions"])
    else stray_key(draft, "Its draft", ["groups", "features"])
    else stray_key_by_id(draft.at("groups"), "group", ["name", "is_essential"])
    else stray_key_by_id(draft.at("features"), "feature", [
      "name", "group", "note", "needs", "clause",
    ])
    else stray_key_in_list(profile.at("decisions"), "A decision", ["role", "feature", "status"])
    else stray_key_in_list(file.at("ticks"), "A tick", ["role", "feature"])
}

fn stray_key_by_id(records: json.Node, kind: Str, keys: [Text]) -> Text? {
  for record in try records.as_object() {
    if stray_key(record.value, "The {kind} “{record.name}”", keys) is some(problem) {
      return problem
    }
  }

  none
}

fn stray_key_in_list(records: json.Node, subject: Str, keys: [Text]) -> Text? {
  for record in try records.as_list() {
    if stray_key(record, subject, keys) is some(problem) { return problem }
  }

  none
}

fn stray_key(record: json.Node, subject: Str, keys: [Text]) -> Text? {
  for member in try record.as_object() {
    if not keys.has(member.name) {
      return "{subject} has the key “{member.name}”, but may have only {listing(keys)}."
    }
  }

  none
}
