import unicode

// Says what's wrong with a name that was typed, given the names that are in use.
pub fn name_problem(name: Str, taken: [Text]) -> Text? {
  wanted = unicode.name_key(name)
  if wanted.is_empty() { return "Give it a name." }
  if taken.any(other => unicode.name_key(other) == wanted) { return "That name is already in use." }
  none
}

expect name_problem(" ", []) == "Give it a name."
expect name_problem(" débit", ["DÉBIT"]) == "That name is already in use."
expect name_problem("TLS 1.2", ["TLS 1.3"]) is none
