// The rows that a spreadsheet would show, to and from a CSV file or cells that were pasted.
import csv
import unicode

const cell_ends = ascii_set("\t\r\n")

// `number` is the one beside the row in a spreadsheet, so a line break in a cell doesn't count.
pub data Row { number: Int, cells: List<Text> }
pub data Problem { row: Int, sentence: Text }

// The rows aren't blank, and their cells are trimmed. They stop where the quoting is broken.
pub data Grid { rows: List<Row>, broken: Problem? = none }

pub fn read_grid(text: Str, separator: csv.Separator) -> Grid {
  unmarked = text.strip_prefix("\u{feff}") else text
  repaired = if separator == '\t' {
    csv.repair(with_bare_quotes_escaped(unmarked), separator)
  } else {
    csv.repair(unmarked, separator, csv.Leniency { trim_around_quotes: true })
  }

  var reader = csv.reader_with_blank_lines(repaired, separator)
  var rows = List<Row>(), number = 1
  loop {
    has_row = reader.next() catch error {
      sentence = "The quoting is broken: {error.kind.message()}."
      return Grid { rows, broken: Problem { row: number, sentence } }
    }

    if not has_row { return Grid { rows } }
    cells = reader.row.map(cell => Text(unicode.trim(csv.unescape_formula(cell))))
    if cells.any(cell => cell != "") { rows.push(Row { number, cells }) }
    number += 1
  }
}

// A spreadsheet copies a cell such as `5" pipe`, or a ditto mark, just as it is. Once such cells
// are quoted as they would be in a file, the reader can't take their quotes for anything else.
fn with_bare_quotes_escaped(text: Str) -> Text {
  var escaped = "", rest = text
  loop {
    quoted = quoted_size(rest)
    size = quoted else rest.bytes.find_in(cell_ends) else rest.size
    cell = rest[..size]
    is_bare = quoted is none and cell.has('"')
    escaped.add(if is_bare { "\"{cell.replace("\"", "\"\"")}\"" } else { cell })
    if size == rest.size { return escaped }
    escaped.add(rest[size..size + 1])
    rest = rest[size + 1..]
  }
}

// Returns the size of the first cell if it's quoted: it begins with a quote, its closing quote ends
// it, and there's no tab between the two.
fn quoted_size(text: Str) -> Int? {
  if not text.starts_with("\"") { return none }
  var at = 1
  while at < text.size and text[at] != '\t' {
    if text[at] != '"' {
      at += 1
    } else if text.bytes.get(at + 1) == '"' {
      at += 2
    } else {
      return if at + 1 == text.size or cell_ends.has(text[at + 1]) { at + 1 } else { none }
    }
  }

  none
}

// The writer for people keeps a cell from running as a formula, but it also quotes every cell of a
// row that has a semicolon. So it's kept for a row with a formula's sign, or with its own mark.
pub fn csv_line(cells: [Text]) -> Text {
  has_sign = cells.any(cell => cell.bytes.any(byte => byte is '=' | '+' | '-' | '@' | '\''))
  var writer = if has_sign { csv.Writer.for_people(',') } else { csv.Writer.for_programs(',') }
  writer.write_row(cells)
  writer.take_text()
}
