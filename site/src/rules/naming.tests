// The claims about names all rely on name_key, so these check it against Unicode's own lists.

fn characters(property: Str) -> List<Char> {
  ranges = unicode.property_ranges(property) else panic("Unicode has that property")
  var found = List<Char>()
  for range in ranges.chunks(2) {
    for code in range[0]..=range[1] { found.push(Char(code)) }
  }

  found
}

test "any kind of space parts words as a plain one does, and is no name by itself" {
  space = each(characters("White_Space"))
  expect name_key("{space}TLS{space}{space}1.3{space}") == name_key("TLS 1.3")
  expect name_key("V1{space}2") != name_key("V12")
  expect name_key("{space}") == ""
}

test "a character that doesn't show makes no difference, wherever it is" {
  for hidden in characters("Default_Ignorable_Code_Point") {
    expect name_key("{hidden} De{hidden}\u{301}bit {hidden} 2{hidden}") == name_key("Débit 2")
    expect name_key("{hidden} {hidden}") == ""
  }
}

test "a character that shows does make a difference" {
  for shown in characters(each("Punctuation", "Symbol", "Number", "Uppercase_Letter")) {
    expect name_key("A{shown}B") != name_key("AB") and name_key("A{shown}B") != name_key("A B")
  }
}
