// Reads a draft as a spreadsheet has it. This knows nothing of the draft that's open.
import ./cells { Grid, Problem, Row, read_grid }
import ./draft { max_group_size }
import ./naming { name_key }
import ./sheet_format { Heading, heading_of, read_needs }

// In these two, none means that the sheet doesn't say. A group or a need is given by its place in
// the sheet's own lists.
pub data SheetGroup { name: Text, is_essential: Bool? = none }

pub data SheetFeature {
  name: Text,
  was: Text?,
  group: Int,
  clause: Text?,
  note: Text?,
  needs: List<Int>?,
}

pub type Sheet {
  pub readonly groups: List<SheetGroup>,
  pub readonly features: List<SheetFeature>,
  pub readonly ignored: List<Text>,
}

pub data Faulty { problems: List<Problem> }

type Columns = Map<Heading, Int>

pub fn read_sheet(text: Str) -> Sheet fails Faulty {
  (by_commas, by_tabs) = (read_grid(text, ','), read_grid(text, '\t'))
  grid = if fit(by_tabs) > fit(by_commas) { by_tabs } else { by_commas }
  if grid.broken is some(problem) { fail Faulty { problems: [problem] } }
  top = grid.rows.first() else Row { number: 1, cells: [] }

  var problems = List<Problem>()
  columns = read_headings(top, edit problems)
  rows = grid.rows.filter(
    row => row.number != top.number and columns.any((it, _) => is_filled(row, columns, it))
  )
  (groups, places) = read_groups(rows, columns, edit problems)
  features = read_features(rows, columns, places, edit problems)
  if not problems.is_empty() { fail Faulty { problems: problems.sorted_by(it => it.row) } }
  Sheet { groups, features, ignored: ignored_columns(top, grid.rows) }
}

// The right separator is the one that finds the headings, whatever the cells below are full of. A
// heading that still begins with a quote doesn't count for it, or a sheet whose quoting is broken
// between commas would pass for one long cell between tabs.
fn fit(grid: Grid) -> (Int, Int) {
  top = grid.rows.first() else return (0, 0)
  known = top.cells.count(cell => heading_of(cell) is not none)
  (known, top.cells.count(cell => not cell.starts_with("\"")))
}

fn read_headings(top: Row, edit problems: List<Problem>) -> Columns {
  var columns: Columns = Map()
  for heading in Heading.all {
    count = top.cells.count(cell => heading_of(cell) == heading)
    if count > 1 {
      report(edit problems, top, "The heading “{heading.title}” is repeated.")
    }

    if top.cells.find_where(cell => heading_of(cell) == heading) is some(column) {
      columns[heading] = column
    } else if heading is :group | :feature {
      report(edit problems, top, "The heading “{heading.title}” is missing.")
    }
  }

  columns
}

// Returns the groups, and for each row that's in one, its group's place among them.
fn read_groups(
  rows: [Row],
  columns: Columns,
  edit problems: List<Problem>,
) -> (List<SheetGroup>, Map<Int, Int>) {
  var groups = List<SheetGroup>(), places = Map<Int, Int>()
  var by_name = Map<Text, Int>(), sizes = Map<Int, Int>(), current: Int? = none
  for row in rows {
    if name_in(row, columns, :group) is some(name) {
      current = by_name.get_or_insert(name_key(name), groups.size)
      if current == groups.size { groups.push(SheetGroup { name }) }
    }

    is_essential = read_essential(row, columns, edit problems)
    place = current else {
      if columns.has(:group) { report(edit problems, row, "It has no group.") }
      continue
    }

    places[row.number] = place
    edit group = groups[place]
    if group.is_essential is none { group.is_essential = is_essential }
    if is_essential is not none and is_essential != group.is_essential {
      report(
        edit problems,
        row,
        "It disagrees with an earlier row on whether “{group.name}” is essential.",
      )
    }

    if name_in(row, columns, :feature) is none { continue }
    sizes.get_or_insert(place, 0) += 1
    if sizes[place] == max_group_size + 1 {
      report(
        edit problems,
        row,
        "It’s the {sizes[place]}th feature of “{group.name}”, and a group holds at most {max_group_size}.",
      )
    }
  }

  (groups, places)
}

fn read_essential(row: Row, columns: Columns, edit problems: List<Problem>) -> Bool? {
  said = try name_in(row, columns, :essential)
  if name_key(said) is "yes" | "no" { return name_key(said) == "yes" }
  report(edit problems, row, "Essential group has to be yes or no, and not “{said}”.")
  none
}

fn read_features(
  rows: [Row],
  columns: Columns,
  groups: Map<Int, Int>,
  edit problems: List<Problem>,
) -> List<SheetFeature> {
  // Without the heading, every need would be reported as well.
  if not columns.has(:feature) { return [] }
  for row in rows {
    if name_in(row, columns, :feature) is none and not need_names(row, columns).is_empty() {
      report(edit problems, row, "It has needs, but no feature.")
    }
  }

  named = rows.filter(row => name_in(row, columns, :feature) is not none)
  places = index_names(named, columns, :feature, edit problems)
  _ = index_names(named, columns, :was, edit problems)
  var features = List<SheetFeature>()
  for row in named {
    var needs = List<Int>()
    for need in need_names(row, columns) {
      if places.get(name_key(need)) is some(place) {
        needs.push(place)
      } else {
        report(edit problems, row, "It needs “{need}”, which isn’t a feature in the sheet.")
      }
    }

    features.push(SheetFeature {
      name: name_in(row, columns, :feature) else panic("these rows have one"),
      was: name_in(row, columns, :was),
      group: groups.get(row.number) else continue,  // That has been reported.
      clause: cell(row, columns, :clause),
      note: cell(row, columns, :note),
      needs: if columns.has(:needs) { needs } else { none },
    })
  }

  features
}

// Returns the place of each name in a column, by its key, and reports those that are repeated.
fn index_names(
  rows: [Row],
  columns: Columns,
  heading: Heading,
  edit problems: List<Problem>,
) -> Map<Text, Int> {
  var places = Map<Text, Int>()
  for place, row in rows {
    name = name_in(row, columns, heading) else continue
    first = rows[places.get_or_insert(name_key(name), place)]
    if first.number != row.number {
      spelled = name_in(first, columns, heading) else panic("that row was indexed by it")
      report(
        edit problems,
        row,
        "It repeats “{spelled}” under {heading.title}, from row {first.number}.",
      )
    }
  }

  places
}

fn need_names(row: Row, columns: Columns) -> List<Text> {
  read_needs(cell(row, columns, :needs) else "")
}

// Cells that have no heading may have come from a stray comma, so their column is listed too.
fn ignored_columns(top: Row, rows: [Row]) -> List<Text> {
  var ignored = List<Text>()
  for column in 0..max(top.cells.size, rows.map(row => row.cells.size).max() else 0) {
    title = top.cells.get(column) else ""
    if title != "" {
      if heading_of(title) is none { ignored.push(title) }
    } else if rows.any(row => (row.cells.get(column) else "") != "") {
      ignored.push("column {column + 1}, which has no heading")
    }
  }

  ignored
}

// This is none only if the sheet has no such column. A row may leave off its last cells.
fn cell(row: Row, columns: Columns, heading: Heading) -> Text? {
  row.cells.get(try columns.get(heading)) else ""
}

// A name that's made of invisible characters is as blank here as it is in a form.
fn name_in(row: Row, columns: Columns, heading: Heading) -> Text? {
  name = try cell(row, columns, heading)
  if name_key(name) == "" { none } else { name }
}

fn is_filled(row: Row, columns: Columns, heading: Heading) -> Bool {
  name_in(row, columns, heading) is not none
}

fn report(edit problems: List<Problem>, row: Row, sentence: Text) {
  problems.push(Problem { row: row.number, sentence })
}
