import csv
import ./draft_csv { draft_csv }
import ./generated { FeatureCount, any_draft }

fn problems(text: Str) -> List<Text> {
  _ = read_sheet(text) catch faulty {
    return faulty.problems.map(problem => "{problem.row}: {problem.sentence}")
  }

  []
}

fn names(sheet: Sheet) -> List<Text> { sheet.features.map(feature => feature.name) }
fn notes(sheet: Sheet) -> List<Text> { sheet.features.filter_map(feature => feature.note) }

test "headings come in any order and case, an empty group goes on, and needs look ahead" {
  sheet = read_sheet("""
    needs,Owner, FEATURE ,essential  GROUP,Group,Owner,
    tls; ; JSON;,WG1, HTTPS ,,Transport
    ,,,,
    ,WG2,,No,Security
    ,,TLS
    ,,JSON,YES,TRANSPORT,,,stray
    """)
  expect sheet.groups == [
    SheetGroup { name: "Transport", is_essential: true },
    SheetGroup { name: "Security", is_essential: false },
  ]
  expect names(sheet) == ["HTTPS", "TLS", "JSON"]
  expect sheet.features.map(feature => feature.group) == [0, 1, 0]
  expect sheet.features[0].needs == some([1, 2]) and sheet.features[1].needs == some([])
  expect sheet.features.all(feature => feature.note is none and feature.clause is none)
  expect sheet.ignored == ["Owner", "Owner", "column 8, which has no heading"]
}

test "the separator is the one between the headings" {
  (text, name) = each(
    ("Group\tFeature\nG\ta, b, c; d\n", "a, b, c; d"),
    ("Group\tFeature\r\nG\t5\" pipe", "5\" pipe"),
    ("\"Group\"\t\"Feature\"\nG\t\"a, b\"", "a, b"),
    ("\u{feff}\"Group\",\tFeature\nG,a\tb\tc", "a\tb\tc"),
    ("\n,,\nGroup,Feature\nG, \"a,b\" ", "a,b"),
    ("Group,Feature\rG,'=1+1\r", "=1+1"),
  )
  expect names(read_sheet(text)) == [name]
}

test "a doubled semicolon under Needs is part of a name" {
  sheet = read_sheet("Group,Feature,Needs\nG,a;b\nG,;c;\nG,d,a;;b; ;;c;;; d")
  expect sheet.features[2].needs == some([0, 1, 2])
}

const faulty_sheet = """
  Group,Feature,Needs,Essential group
  Encoding,JSON,,yes
  Encoding,json,,
  ,,,
  Encoding,EXI,XLM,no
  """

test "all of a sheet's problems are listed together" {
  disagrees = "5: It disagrees with an earlier row on whether “Encoding” is essential."
  expect problems(faulty_sheet) == [
    "3: It repeats “JSON” under Feature, from row 2.",
    disagrees,
    "5: It needs “XLM”, which isn’t a feature in the sheet.",
  ]
  expect problems(faulty_sheet.replace("Feature", "Name"))
    == ["1: The heading “Feature” is missing.", disagrees]
}

test "each other fault is found, at the row that a spreadsheet would show" {
  expect problems("""
    Group,Feature,Was,Needs,Essential group,Note,NOTE
    ,A,Old,,,"two
    lines"

    G,B, OLD ,A,maybe
    H,,Old,B
    """)
    == [
      "1: The heading “Note” is repeated.",
      "2: It has no group.",
      "4: Essential group has to be yes or no, and not “maybe”.",
      "4: It repeats “Old” under Was, from row 2.",
      "5: It has needs, but no feature.",
    ]
  expect problems("")
    == ["1: The heading “Group” is missing.", "1: The heading “Feature” is missing."]
  expect problems("Feature\nA\nA\u{ad}")
    == ["1: The heading “Group” is missing.", "3: It repeats “A” under Feature, from row 2."]
}

test "one row's problems come in a fixed order" {
  twelve = List.filled_by(12, number => "G,F{number},W{number},,yes\n").join("")
  expect problems("Group,Feature,Was,Needs,Essential group\n,,,F0,maybe\n{twelve}G,f0,w1,X,no") == [
    "2: Essential group has to be yes or no, and not “maybe”.",
    "2: It has no group.",
    "2: It has needs, but no feature.",
    "15: It disagrees with an earlier row on whether “G” is essential.",
    "15: It’s the 13th feature of “G”, and a group holds at most 12.",
    "15: It repeats “F0” under Feature, from row 3.",
    "15: It repeats “W1” under Was, from row 4.",
    "15: It needs “X”, which isn’t a feature in the sheet.",
  ]
}

test "a group's 13th feature is refused, wherever its rows are" {
  twelve = "Group,Feature\n" + List.filled_by(12, number => "G,F{number}\n").join("")
  full = "It’s the 13th feature of “G”, and a group holds at most 12."
  expect problems(twelve + "G,\nH,X") == []
  expect problems(twelve + "G,X") == ["14: {full}"]
  expect problems(twelve + "H,X\ng,Y\n,Z") == ["15: {full}"]
}

test "broken quoting is refused at its row" {
  (broken, why) = each(
    ("\"A\nG,B", "a quote isn't closed"),
    ("\"A\"B", "there's text after a cell's closing quote"),
    ("A\"B", "an unquoted cell contains a quote"),
  )
  expect problems("Group,Feature\nG,\"x\ny\"\n\nG,{broken}") == ["4: The quoting is broken: {why}."]
}

test "between tabs, a cell that isn't quoted from end to end keeps its quotes, and ends at a tab" {
  (cells, features): (Str, List<Text>) = each(
    ("\"A\nG\tB", ["\"A", "B"]),
    (`"A"B`, [`"A"B`]),
    (`"A" or "B"`, [`"A" or "B"`]),
    (` "A"`, [`"A"`]),
    (`"A" `, [`"A"`]),
    ("\"a\tb\"", ["\"a"]),
  )
  expect names(read_sheet("Group\tFeature\nG\t{cells}")) == features
}

test "between tabs, a line break in a quoted cell isn't counted as a row" {
  expect problems("Group\tFeature\nG\t\"x\ny\"\n\nG\t\"\nG\t\"")
    == ["5: It repeats “\"” under Feature, from row 4."]
}

// README.md gives this as a limit of the rule.
test "two ditto marks with only a line break between them are one cell, and the preview has a sign" {
  sheet = read_sheet("Group\tFeature\tNote\nEncoding\tXML\t\"\n\"\tEXI")
  expect names(sheet) == ["XML"] and sheet.ignored == ["column 4, which has no heading"]
}

fn pasted(rows: [(Str, Str)]) -> Sheet {
  lines = rows.map(((name, note)) => "Encoding\t{name}\t{note}")
  read_sheet("Group\tFeature\tNote\n{lines.join("\n")}")
}

test "pasted ditto marks and quoted words are just text" {
  json = ("JSON", `"Shall" in the draft`)
  xml = ("XML", `"`)
  exi = ("EXI", `"`)
  rows: List<(Str, Str)> = each([xml, exi], [json, xml], [json, xml, exi])
  expect names(pasted(rows)) == rows.map(row => Text(row.0))
  expect notes(pasted(rows)) == rows.map(row => Text(row.1))
}

test "a pasted cell that's quoted from end to end loses its quotes" {
  sheet =
    pasted([("JSON", `"Legacy"`), ("XML", "\"Keep for 7\n14 \"\"days\"\"\""), ("EXI", `5" pipe`)])
  expect names(sheet) == ["JSON", "XML", "EXI"]
  expect notes(sheet) == ["Legacy", "Keep for 7\n14 \"days\"", `5" pipe`]
}

table Piece  | spelled: Str {
  quote      | "\""
  word       | "a"
  space      | " "
  comma      | ","
  line_break | "\n"
}

fn joined(pieces: [Piece]) -> Text { pieces.map(piece => Text(piece.spelled)).join("") }

// A spreadsheet leaves a cell bare, whatever quotes it has, unless it would be taken for another.
fn copied(cell: Str) -> Text {
  is_wrapped = cell.size > 1 and cell.starts_with("\"") and cell.ends_with("\"")
  if is_wrapped or cell.has('\n') { "\"{cell.replace("\"", "\"\"")}\"" } else { cell }
}

test "any cells that are copied from a spreadsheet are each read into their own row and column" (
  rows: List<(List<Piece>, List<Piece>)>,
) {
  ending = each("\n", "\r\n", "\r")
  cells = rows.map(((clause, note)) => (joined(clause), joined(note)))
  var text = "Group\tFeature\tClause\tNote"
  for at, (clause, note) in cells {
    text.add("{ending}G{at}\tF{at}\t{copied(clause)}\t{copied(note)}")
  }

  sheet = read_sheet(text + each("", ending))
  expect names(sheet) == List.filled_by(rows.size, at => "F{at}")
  expect sheet.features.filter_map(it => it.clause) == cells.map(cell => Text(cell.0.trim()))
  expect notes(sheet) == cells.map(cell => Text(cell.1.trim()))
}

test "between commas, a stray quote is still refused, even among the headings" {
  after_quote = "The quoting is broken: there's text after a cell's closing quote."
  expect problems("Group,Feature,Note\nEncoding,JSON,\"Shall\" in the draft")
    == ["2: {after_quote}"]
  expect problems("\"Group\" name,Feature\nEncoding,JSON") == ["1: {after_quote}"]
  expect problems("\"Group,Feature\nEncoding,JSON")
    == ["1: The quoting is broken: a quote isn't closed."]
}

test "a download reads back with its groups and features, and has no formula" (size: FeatureCount) {
  draft = any_draft(size)
  text = draft_csv(draft)
  sheet = read_sheet(text)
  expect sheet.groups
    == draft.groups.values().map(it => SheetGroup { name: it.name, is_essential: it.is_essential })
  expect names(sheet) == draft.names(draft.in_order())
  expect not csv.rows(text, ',').any(row => row.any(cell => cell.starts_with("=")))
}
