// Reads the CSV files that a spreadsheet saves.
import csv
import ./refusal { Refusal, refusal }
import ./spelling

pub type Row { cells: Map<Text, Text> }

pub fn Row.has_column(self, column: Str) -> Bool { @cells.has(column) }

// Returns "" if the cell is blank, or if the sheet leaves this column out.
pub fn Row.text(self, column: Str) -> Str {
  if @cells.get(column) is some(cell) { cell } else { "" }
}

pub fn Row.name(self, column: Str) -> Str {
  if spelling.is_blank(@text(column)) { fail refusal("{column} is blank") }
  @text(column)
}

pub fn Row.number(self, column: Str, most: Int) -> Int {
  claim if succeeds { 0 <= result <= most }

  cell = @text(column)
  if cell.to_int() is some(number) and 0 <= number <= most { return number }
  fail refusal("{column} must be a whole number from 0 to {most}, not \"{cell}\"")
}

pub fn Row.optional_number(self, column: Str, most: Int) -> Int? {
  claim if succeeds and result is some(number) { 0 <= number <= most }

  if @text(column).is_empty() { none } else { @number(column, most) }
}

// Passes each row that isn't blank to `handle`. A refusal gets the number that a spreadsheet shows
// beside that row.
pub fn each_row(file: [u8], required: [Str], optional: [Str], handle: fn(Row) fails Refusal) {
  text = file.utf8() else fail refusal("the sheet isn't UTF-8. Save it as \"CSV UTF-8\"")
  separator = csv.guess_separator(text)
  check_line_breaks(text, separator)
  {
    var reader = csv.named_reader(text, separator)
    reader.rename_columns(name => name.trim().lower_ascii())
    check_columns(reader.names, required, optional)
    while reader.next() {
      {
        row = read_row(reader.names, reader.row)
        if row.cells.any((_, cell) => not cell.is_empty()) { handle(row) }
      } catch e {
        fail refusal("row {reader.row_number}: {e.message}")
      }
    }
  } catch csv.ParseError(e) {
    fail refusal("{e}")
  }
}

// CSV lets a quoted cell run over several lines, so a stray quote would swallow the rows after it,
// private ones too. Up to the first such cell, a line's number is also its row's.
fn check_line_breaks(text: Str, separator: csv.Separator) {
  // A stray quote in the header can hide the separator that was meant.
  separators = Set.of([separator, csv.guess_separator(text.replace("\"", ""))])
  for at, line in text.lines() {
    if separators.any(each => has_broken_cell(line, each)) {
      fail refusal(
        "row {at + 1}: a cell has a line break in it, or a quote that isn't closed on its line"
      )
    }
  }
}

// Any other mistake in the line is left for the sheet's reader to report.
fn has_broken_cell(line: Str, separator: csv.Separator) -> Bool {
  rows = csv.rows(line, separator) catch e { return e.kind is :unclosed_quote }
  rows.any(cells => cells.any(cell => cell.chars.any(is_line_break)))
}

fn is_line_break(c: Char) -> Bool {
  c is '\n' | '\r' | '\u{b}' | '\u{c}' | '\u{85}' | '\u{2028}' | '\u{2029}'
}

// An unknown column is refused, since skipping one such as "private" would ignore a family's wish.
fn check_columns(columns: [Text], required: [Str], optional: [Str]) {
  for column in required {
    if not columns.has(column) { fail refusal("the sheet has no \"{column}\" column") }
  }

  for column in columns {
    if column.is_empty() or required.has(column) or optional.has(column) { continue }
    fail refusal("the sheet has an unknown column, \"{column}\"")
  }
}

fn read_row(columns: [Text], cells: [Text]) -> Row {
  var row = Row { cells: Map() }
  for at, cell in cells {
    text = spelling.tidy(csv.unescape_formula(cell))
    if columns[at].is_empty() and not text.is_empty() {
      fail refusal("\"{text}\" is in a column with no heading")
    }

    row.cells[columns[at]] = text
  }

  row
}
