import ./samples { csv_headings }

const headings: Str = "{csv_headings},extra"

fn refusal_of(file: Str) -> Text? {
  _ = read_entries(file) catch failure {
    expect failure.status == 400
    return failure.public_message()
  }

  none
}

fn stray_mark_at(line: Int, column: Size) -> Text {
  heading = if line == 1 { "" } else { "{headings.split(',').list()[column]}: " }
  "{heading}a cell spans lines and begins or ends with a comma, so a quotation mark may be stray, on line {line}"
}

// ## Files that are written by hand

type Line = Int where 1 <= it <= 4
type Column = Int where 0 <= it <= 11
data Mark { line: Line, column: Column, typed: Text = "\"" }

// Each mark takes the place of a cell, which may be a heading.
fn file_with(marks: [Mark], ending: Str) -> Text {
  var rows = List.filled_by(4, at => {
    row = if at == 0 { headings } else { "T{at},2025-03-03,AP,L300,force,1,Draft,,,,Weak witness," }
    row.split(',').map(cell => copy cell)
  })

  for mark in marks { rows[mark.line - 1][mark.column] = mark.typed }

  rows.map(cells => cells.join(",")).join(ending)
}

expect read_entries(file_with([], each("\n", "\r\n"))).size == 3

test "two ditto marks are refused by the line of the first, in any column" {
  (line, other_line) = each((1, 2), (1, 4), (2, 3), (2, 4), (3, 4))
  (ending, gap) = (each("\n", "\r\n"), each("", " ", "\t"))
  for column in 0..12 {
    for other_column in 0..12 {
      // These quote whole lines, so they're refused in other words.
      if (column, other_column) == (11, 0) { continue }
      marks = [
        Mark { line, column, typed: "\"{gap}" },
        Mark { line: other_line, column: other_column, typed: "{gap}\"" },
      ]
      file = file_with(marks, ending)
      expect (file, refusal_of(file)) == (file, stray_mark_at(line, column))
    }
  }
}

test "ditto marks can't turn a file's rows into headings" {
  marks = [(1, 11), (4, 0), (4, 1), (4, 2)].map(((line, column)) => Mark { line, column })
  expect refusal_of(file_with(marks[..each(2, 4)], each("\n", "\r\n")))
    == "a heading begins and ends with a line break, so a quotation mark may be stray, on line 1"
}

// A spreadsheet's heading can be wrapped.
expect read_entries(file_with([], "\n").replace("extra", "\"Hourly\nrate\n\"")).size == 3

test "no file with bare quotation marks loads" (
  places: List<(Line, Column)>,
  first: (Line, Column),
) {
  marks = (places + [first]).map(((line, column)) => Mark { line, column })
  expect refusal_of(file_with(marks, each("\n", "\r\n"))) is not none
}

// ## Files that a program writes

type Edge = plain | comma | comma_and_space | quote | line_break
type Middle = space | comma | lf | cr_lf | cr
data Cell { start: Edge, middle: Middle, end: Edge }

table Edge.typed(self) -> Str {
  :plain           => ""
  :comma           => ","
  :comma_and_space => " , "
  :quote           => "\""
  :line_break      => "\n"
}

table Middle.typed(self) -> Str {
  :space => " "
  :comma => ", "
  :lf    => ",\n,"
  :cr_lf => "\r\n"
  :cr    => "\r"
}

fn Cell.typed(self) -> Text { "{@start.typed()}Edit{@middle.typed()}brief{@end.typed()}" }

fn Cell.looks_stray(self) -> Bool {
  edges = [@start, @end]
  spans_lines = edges.has(:line_break) or @middle is :lf | :cr_lf | :cr
  spans_lines and edges.any(edge => edge is :comma | :comma_and_space)
}

test "a quoted cell is refused exactly when it spans lines and has a comma at an end" (
  cells: [Cell; 4],
) {
  var file = "{headings}\n\nT1,2025-03-03,AP,L300,force,1", expected: Text? = none
  for at, cell in cells {
    if expected is none and cell.looks_stray() {
      expected = stray_mark_at(file.count("\n") + 1, [6, 7, 10, 11][at])
    }

    file.add(if at == 2 { ",,," } else { "," })
    file.add("\"{cell.typed().replace("\"", "\"\"")}\"")
  }

  expect refusal_of(file) == expected
  if expected is not none { return }
  entry = read_entries(file)[0]
  read: List<Text> = [entry.description, entry.meeting else "", entry.note else ""]
  expect read == cells[..3].map(cell => copy cell.typed().trim_chars(" "))
}
