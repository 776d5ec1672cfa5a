// The page and its downloads tell features apart by their names alone.
import unicode

// Names with the same key would be taken for each other. A blank name's key is empty.
pub fn name_key(name: Str) -> Text {
  shown = unicode.split_where(name, unicode.is_default_ignorable).join("")
  unicode.words(unicode.name_key(shown)).join(" ")
}

expect name_key(" \u{a0}\n") == ""
expect name_key(" débit") == name_key("DÉBIT")
expect name_key("TLS  1.3") == name_key("TLS\n1.3")
expect name_key("TLS 1.2") != name_key("TLS 1.3") and name_key("V1 2") != name_key("V12")

// Says what's wrong if a name is blank or repeated. `kind` is what they name, such as "group".
pub fn name_problem(names: [Text], kind: Str) -> Text? {
  claim (result is none) == every later in 0..names.size {
    name_key(names[later]) != ""
      and every earlier in 0..later { name_key(names[earlier]) != name_key(names[later]) }
  }

  var seen = Set<Text>()
  for name in names {
    key = name_key(name)
    if key.is_empty() { return "A {kind} has no name." }
    if not seen.add(key) { return "Two {kind}s are named “{name}”." }
  }

  none
}
