// The rows that a spreadsheet would show, to and from a CSV file or cells that were pasted.
import csv
import unicode

// `number` is the one beside the row in a spreadsheet, so a line break in a cell doesn't count.
pub data Row { number: Int, cells: List<Text> }
pub data Problem { row: Int, sentence: Text }

// The rows aren't blank, and their cells are trimmed. They stop where the quoting is broken.
pub data Grid { rows: List<Row>, broken: Problem? = none }

pub fn read_grid(text: Str, separator: csv.Separator) -> Grid {
  // A spreadsheet copies a cell such as `5" pipe` as it is, though it quotes it in a file.
  quotes: csv.QuoteMode = if separator == '\t' { :allow_bare } else { :strict }
  unmarked = text.strip_prefix("\u{feff}") else text
  repaired = csv.repair(unmarked, separator, csv.Leniency { quotes, trim_around_quotes: true })
  var reader = csv.reader_with_blank_lines(repaired, separator)
  var rows = List<Row>(), number = 1
  loop {
    has_row = reader.next() catch error {
      sentence = "The quoting is broken: {error.kind.message()}."
      return Grid { rows, broken: Problem { row: number, sentence } }
    }

    if not has_row { return Grid { rows } }
    cells = reader.row.map(cell => Text(unicode.trim(csv.unescape_formula(cell))))
    if cells.any(cell => cell != "") { rows.push(Row { number, cells }) }
    number += 1
  }
}

// The writer for people keeps a cell from running as a formula, but it also quotes every cell of a
// row that has a semicolon. So it's kept for a row with a formula's sign, or with its own mark.
pub fn csv_line(cells: [Text]) -> Text {
  has_sign = cells.any(cell => cell.bytes.any(byte => byte is '=' | '+' | '-' | '@' | '\''))
  var writer = if has_sign { csv.Writer.for_people(',') } else { csv.Writer.for_programs(',') }
  writer.write_row(cells)
  writer.take_text()
}
