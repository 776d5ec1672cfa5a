// The page and its downloads tell features apart by their names alone.
import unicode

// Names with the same key would be taken for each other. A blank name's key is empty.
pub fn name_key(name: Str) -> Text { unicode.name_key(name).words().list().join(" ") }

expect name_key(" \u{a0}\n") == ""
expect name_key(" débit") == name_key("DÉBIT")
expect name_key("TLS  1.3") == name_key("TLS\n1.3")
expect name_key("TLS 1.2") != name_key("TLS 1.3") and name_key("V1 2") != name_key("V12")
