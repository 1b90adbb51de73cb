// Reads the organizers' CSV files, and says where each mistake is.
import csv
import unicode
import ./texts

pub data Sheet { file: Text, text: Text }
pub data Mistake { file: Text, line: Int, message: Text }

// What's wrong with a row. `each_row` adds where the row is.
pub data BadRow { message: Text }

Mistake is Shown {
  fn text(self) -> Text { "{@file}, line {@line}: {@message}" }
}

// Passes on each row that isn't empty. Columns are found by name, and others are ignored. Those
// in `optional` may be left out, and need a default in `Row`.
pub fn Sheet.each_row<Row: csv.Csv + Owned>(
  self,
  handle: fn(Row) fails BadRow,
  optional: [Str] = [],
) {
  columns = csv.column_names<Row>()
  var line = 1
  {
    var reader = csv.named_reader(@text, ',')
    line = reader.line
    check_header(reader.names, columns, optional)
    while reader.next() {
      line = reader.line
      if reader.row.all(cell => cell.is_empty()) { continue }
      check_row(reader, columns)
      handle(decode_row<Row>(reader, optional))
    }
  } catch e {
    fail match e {
      BadRow(row) => @mistake(line, row.message)
      csv.ParseError(bad) => @mistake(bad.line, "{bad.kind.message()}")
    }
  }
}

fn Sheet.mistake(self, line: Int, message: Str) -> Mistake {
  Mistake { file: @file, line, message }
}

fn check_header(header: [Text], columns: [Text], optional: [Str]) {
  check_one_line(header)
  for column in columns {
    if not header.has(column) and not optional.has(column) {
      fail BadRow { message: "there's no column named {column}" }
    }
  }

  for column in optional { check_not_mistyped(column, header) }
}

// A slip in the name of a column that may be left out would otherwise pass for leaving it out.
fn check_not_mistyped(column: Str, header: [Text]) {
  for name in header {
    if name != column and unicode.equals_no_case(unicode.trim(name), column) {
      fail BadRow { message: "the column \"{name}\" has to be named {column}" }
    }
  }
}

// Both checks refuse a line break, for different reasons. A column that's read may be printed, so
// it can't have any control character, and the message names it. One that's ignored may have a tab,
// say, and its line break matters only because it could hide a row.
fn check_row(reader: csv.Reader, columns: [Text]) {
  for column in columns { check_printable(column, reader.get(column) else continue) }
  check_one_line(reader.row)
}

fn check_printable(column: Str, cell: Str) {
  if cell.chars.any(c => c.is_unsafe_to_print()) {
    fail BadRow { message: "{column} has a line break or another control character" }
  }
}

// CSV takes all that's between two quotes for one cell, so a pair of ditto marks would swallow a
// row. That can't be told from a note of several lines.
fn check_one_line(cells: [Text]) {
  if cells.any(cell => cell.has('\n') or cell.has('\r')) {
    fail BadRow { message: `a cell has a line break, or a " was used as a ditto mark` }
  }
}

fn decode_row<Row: csv.Csv + Owned>(reader: csv.Reader, optional: [Str]) -> Row {
  reader.decode<Row>(csv.RecordOptions { allow_missing: optional }) catch bad {
    hint = if bad.hint.is_empty() { "" } else { " ({bad.hint})" }
    fail BadRow { message: "{bad.column}: {bad.message}{hint}" }
  }
}

// Returns a cell that names something, such as an athlete or a heat, without stray spaces.
pub fn identifier(column: Str, cell: Str) -> Text {
  if cell.is_blank() { fail BadRow { message: "{column} is blank" } }
  texts.tidy(cell)
}

// Returns the parts of a cell that has | between them, apart from blank ones.
pub fn alternatives(cell: Str) -> List<Str> { cell.split('|').filter(part => not part.is_blank()) }
