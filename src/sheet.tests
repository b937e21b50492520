// Checks generated sheets against what the secretary sees in them: one row on each line.

table Mark  | text: Str {
  comma     | ","
  semicolon | ";"
  tab       | "\t"
}

table Ending | text: Str {
  lf         | "\n"
  crlf       | "\r\n"
}

// Every way that Unicode has to end a line.
table Break | text: Str {
  lf        | "\n"
  crlf      | "\r\n"
  cr        | "\r"
  vertical  | "\u{b}"
  form_feed | "\u{c}"
  next_line | "\u{85}"
  line      | "\u{2028}"
  paragraph | "\u{2029}"
}

table Cell | typed: Str       | meant: Str {
  plain    | "Puka"           | "Puka"
  quoted   | `"Hill, twice;"` | "Hill, twice;"
  inches   | `"Plant 4"""`    | `Plant 4"`
}

const columns: List<Text> = ["a", "b", "c"]

type Column = Int where 0 <= it < 3

// A line that's none is blank.
data Sheet { mark: Mark, ending: Ending, lines: List<[Cell; 3]?> }

// The cells of each line, from the header on.
fn Sheet.typed(self) -> List<List<Text>> {
  var typed: List<List<Text>> = [columns]
  for line in @lines {
    typed.push(if line is some(cells) { cells.map(cell => copy cell.typed) } else { [] })
  }

  typed
}

fn Sheet.read(self, typed: [List<Text>]) -> List<List<Text>> {
  file = typed.map(cells => cells.join(@mark.text) + @ending.text).join("")
  var rows = List<List<Text>>()
  each_row(file, ["a", "b", "c"], [], row => rows.push(columns.map(name => copy row.text(name))))
  rows
}

fn Sheet.reason(self, typed: [List<Text>]) -> Text {
  _ = @read(typed) catch e { return e.message }
  "accepted"
}

test "each line of a sheet is read as one row, with its own cells" (sheet: Sheet) {
  expect sheet.read(sheet.typed())
    == sheet.lines.filter_map(line => (try line).map(cell => copy cell.meant))
}

test "a line break in any cell is refused, with the row where the cell begins" (
  sheet: Sheet,
  line_break: Break,
) {
  for at, cells in sheet.typed() {
    for column, cell in cells {
      word = cell.replace("\"", "")
      for broken in ["{word}{line_break.text}", "{line_break.text}{word}", "x{line_break.text}y"] {
        var typed = sheet.typed()
        typed[at][column] = "\"{broken}\""
        expect sheet.reason(typed).starts_with("row {at + 1}: a cell has a line break")
      }
    }
  }
}

test "a stray quote is refused at its own row, whatever closes it" (
  sheet: Sheet,
  closing: Column?,
) {
  for at, cells in sheet.typed() {
    for column in 0..cells.size {
      var typed = sheet.typed() + [copy columns]
      typed[at] = copy columns
      typed[at][column] = "\"Hill it twice"
      if closing is some(last) { typed[typed.size - 1][last] = "Plant 4\"" }
      expect sheet.reason(typed).starts_with("row {at + 1}: a cell has a line break")
    }
  }
}
