// What reading a sheet and writing one have to agree on: its headings, and its cells of needs.
import unicode
import ./naming { name_key }

pub table Heading | title: Str {
  clause          | "Clause"
  group           | "Group"
  essential       | "Essential group"
  feature         | "Feature"
  needs           | "Needs"
  note            | "Note"
  was             | "Was"
}

pub fn heading_of(cell: Str) -> Heading? {
  Heading.all.first_where(heading => name_key(heading.title) == name_key(cell))
}

// A semicolon within a name is doubled. The space keeps a separator from running into a semicolon
// that begins the next name.
pub fn write_needs(names: [Text]) -> Text { names.map(name => name.replace(";", ";;")).join("; ") }

// Undoes `write_needs`. The names are trimmed, and blank ones are left out.
pub fn read_needs(cell: Str) -> List<Text> {
  var names: List<Text> = [""]
  for at, part in cell.split_text(";;").list() {
    for cut, piece in part.split(';').list() {
      if cut > 0 { names.push("") } else if at > 0 { names[names.size - 1].add(";") }
      names[names.size - 1].add(piece)
    }
  }

  names.filter(name => name_key(name) != "").map(name => Text(unicode.trim(name)))
}

expect write_needs(["a;", ";b"]) == "a;;; ;;b" and read_needs("a;;; ;;b") == ["a;", ";b"]
