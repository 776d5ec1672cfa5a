// Reads a draft as a spreadsheet has it. This knows nothing of the draft that's open.
import ./cells { Grid, Problem, Row, read_grid }
import ./draft { max_group_size }
import ./naming { name_key }
import ./sheet_format { Heading, heading_of, read_needs }

// In these two, none means that the sheet doesn't say. A group or a need is given by its place in
// the sheet's own lists.
pub data SheetGroup { name: Text, is_essential: Bool? = none }

pub data SheetFeature {
  name: Text,
  was: Text?,
  group: Int,
  clause: Text?,
  note: Text?,
  needs: List<Int>?,
}

pub type Sheet {
  pub readonly groups: List<SheetGroup>,
  pub readonly features: List<SheetFeature>,
  pub readonly ignored: List<Text>,
}

pub data Faulty { problems: List<Problem> }

type Columns = Map<Heading, Int>

// What one row says. A field is none if the sheet has no such column, and a name or an answer also
// if its cell is blank.
data Line {
  row: Int,
  group: Text?,
  is_essential: Bool?,
  feature: Text?,
  was: Text?,
  clause: Text?,
  note: Text?,
  needs: List<Text>?,
}

// The lines of one group, which needn't be next to each other in the sheet.
data Section { name: Text, lines: List<Line> }

// The problems are listed by row, and those of one row in the order that they're looked for here.
pub fn read_sheet(text: Str) -> Sheet fails Faulty {
  (by_commas, by_tabs) = (read_grid(text, ','), read_grid(text, '\t'))
  grid = if fit(by_tabs) > fit(by_commas) { by_tabs } else { by_commas }
  if grid.broken is some(problem) { fail Faulty { problems: [problem] } }
  top = grid.rows.first() else Row { number: 1, cells: [] }

  var problems = List<Problem>()
  columns = read_headings(top, edit problems)
  lines = grid.rows
    .filter(row => row.number != top.number and not is_blank(row, columns))
    .map(row => read_line(row, columns, edit problems))

  // Where a heading is missing, that's reported once, and not again for each row.
  sections = if columns.has(:group) { gather_sections(lines, edit problems) } else { [] }
  groups = sections.map(section => read_group(section, edit problems))
  features = if columns.has(:feature) { read_features(lines, sections, edit problems) } else { [] }
  if not problems.is_empty() { fail Faulty { problems: problems.sorted_by(it => it.row) } }
  Sheet { groups, features, ignored: ignored_columns(top, grid.rows) }
}

// How well a separator splits the first row. The right one finds the most headings, whatever the
// cells below are full of, and failing that, the most cells that were read cleanly.
data Fit is Ordered { headings: Int, clean_cells: Int }

fn fit(grid: Grid) -> Fit {
  top = grid.rows.first() else return Fit { headings: 0, clean_cells: 0 }
  Fit {
    headings: top.cells.count(cell => heading_of(cell) is not none),
    clean_cells: top.cells.count(cell => is_clean(cell)),
  }
}

// A row whose quoting is broken between commas comes out, between tabs, as one long cell that still
// begins with its quote. If that counted, the broken quoting wouldn't be reported.
fn is_clean(cell: Str) -> Bool { not cell.starts_with("\"") }

fn read_headings(top: Row, edit problems: List<Problem>) -> Columns {
  var columns: Columns = Map()
  for heading in Heading.all {
    count = top.cells.count(cell => heading_of(cell) == heading)
    if count > 1 {
      report(edit problems, top.number, "The heading “{heading.title}” is repeated.")
    }

    if top.cells.find_where(cell => heading_of(cell) == heading) is some(column) {
      columns[heading] = column
    } else if heading is :group | :feature {
      report(edit problems, top.number, "The heading “{heading.title}” is missing.")
    }
  }

  columns
}

fn read_line(row: Row, columns: Columns, edit problems: List<Problem>) -> Line {
  Line {
    row: row.number,
    group: name_in(row, columns, :group),
    is_essential: read_essential(row, columns, edit problems),
    feature: name_in(row, columns, :feature),
    was: name_in(row, columns, :was),
    clause: cell(row, columns, :clause),
    note: cell(row, columns, :note),
    needs: cell(row, columns, :needs).map(needs => read_needs(needs)),
  }
}

fn read_essential(row: Row, columns: Columns, edit problems: List<Problem>) -> Bool? {
  said = try name_in(row, columns, :essential)
  if name_key(said) is "yes" | "no" { return name_key(said) == "yes" }
  report(edit problems, row.number, "Essential group has to be yes or no, and not “{said}”.")
  none
}

// A line that names no group is in that of the line above.
fn gather_sections(lines: [Line], edit problems: List<Problem>) -> List<Section> {
  var sections = List<Section>(), place_by_name = Map<Text, Int>(), current: Int? = none
  for line in lines {
    if line.group is some(name) {
      current = place_by_name.get_or_insert(name_key(name), sections.size)
      if current == sections.size { sections.push(Section { name, lines: [] }) }
    }

    if current is some(place) {
      sections[place].lines.push(line)
    } else {
      report(edit problems, line.row, "It has no group.")
    }
  }

  sections
}

fn read_group(section: Section, edit problems: List<Problem>) -> SheetGroup {
  is_essential = settle_essential(section, edit problems)
  check_size(section, edit problems)
  SheetGroup { name: section.name, is_essential }
}

// The first answer stands, and any other has to agree with it.
fn settle_essential(section: Section, edit problems: List<Problem>) -> Bool? {
  first = try section.lines.filter_map(line => line.is_essential).first()
  for line in section.lines {
    if line.is_essential is some(answer) and answer != first {
      report(
        edit problems,
        line.row,
        "It disagrees with an earlier row on whether “{section.name}” is essential.",
      )
    }
  }

  first
}

fn check_size(section: Section, edit problems: List<Problem>) {
  rows = section.lines.filter(line => line.feature is not none).map(line => line.row)
  one_too_many = rows.get(max_group_size) else return
  report(
    edit problems,
    one_too_many,
    "It’s the {max_group_size + 1}th feature of “{section.name}”, and a group holds at most {max_group_size}.",
  )
}

fn read_features(
  lines: [Line],
  sections: [Section],
  edit problems: List<Problem>,
) -> List<SheetFeature> {
  for line in lines {
    if line.feature is none and line.needs is some([_, ..]) {
      report(edit problems, line.row, "It has needs, but no feature.")
    }
  }

  named = lines.filter(line => line.feature is not none)
  check_repeats(named, :feature, line => line.feature, edit problems)
  check_repeats(named, :was, line => line.was, edit problems)

  var feature_by_name = Map<Text, Int>(), group_by_row = Map<Int, Int>()
  for place, name in named.filter_map(line => line.feature) {
    feature_by_name[name_key(name)] = place
  }

  for place, section in sections {
    for line in section.lines { group_by_row[line.row] = place }
  }

  var features = List<SheetFeature>()
  for line in named {
    needs = find_needs(line, feature_by_name, edit problems)
    features.push(SheetFeature {
      name: line.feature else panic("these lines have one"),
      was: line.was,
      group: group_by_row.get(line.row) else continue,  // That has been reported.
      clause: line.clause,
      note: line.note,
      needs,
    })
  }

  features
}

fn check_repeats(
  lines: [Line],
  heading: Heading,
  name_of: fn(Line) -> Text?,
  edit problems: List<Problem>,
) {
  var firsts = Map<Text, (Int, Text)>()
  for line in lines {
    name = name_of(line) else continue
    (row, spelled) = firsts.get_or_insert(name_key(name), (line.row, name))
    if row != line.row {
      report(
        edit problems,
        line.row,
        "It repeats “{spelled}” under {heading.title}, from row {row}.",
      )
    }
  }
}

// Returns the places of the features that a line needs, or none if the sheet has no Needs.
fn find_needs(
  line: Line,
  feature_by_name: Map<Text, Int>,
  edit problems: List<Problem>,
) -> List<Int>? {
  var places = List<Int>()
  for need in try line.needs {
    if feature_by_name.get(name_key(need)) is some(place) {
      places.push(place)
    } else {
      report(edit problems, line.row, "It needs “{need}”, which isn’t a feature in the sheet.")
    }
  }

  places
}

// Cells that have no heading may have come from a stray comma, so their column is listed too.
fn ignored_columns(top: Row, rows: [Row]) -> List<Text> {
  var ignored = List<Text>()
  for column in 0..max(top.cells.size, rows.map(row => row.cells.size).max() else 0) {
    title = top.cells.get(column) else ""
    if title != "" {
      if heading_of(title) is none { ignored.push(title) }
    } else if rows.any(row => (row.cells.get(column) else "") != "") {
      ignored.push("column {column + 1}, which has no heading")
    }
  }

  ignored
}

// This is none only if the sheet has no such column. A row may leave off its last cells.
fn cell(row: Row, columns: Columns, heading: Heading) -> Text? {
  row.cells.get(try columns.get(heading)) else ""
}

// A name that's made of invisible characters is as blank here as it is in a form.
fn name_in(row: Row, columns: Columns, heading: Heading) -> Text? {
  name = try cell(row, columns, heading)
  if name_key(name) == "" { none } else { name }
}

// What's in the ignored columns doesn't count.
fn is_blank(row: Row, columns: Columns) -> Bool {
  columns.all((heading, _) => name_in(row, columns, heading) is none)
}

fn report(edit problems: List<Problem>, row: Int, sentence: Text) {
  problems.push(Problem { row, sentence })
}
