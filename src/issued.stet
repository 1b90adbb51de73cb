// The record of every label that has been issued. The command only adds lines to it. People add
// their decisions to it too.
import csv
import system
import ./meet { Meet }
import ./sheets { BadRow, Sheet, identifier }

pub const file = "issued.csv"

// What the record holds before the first run.
pub const empty = "display,athlete,label\n"

pub data Row { display: Text, athlete: Text, label: Text }
Row is csv.Csv { is_saved = true }

// Labels, by the display's name and the athlete's id.
pub type Issued = Map<(Text, Text), Text>

pub fn read(text: Str, meet: Meet) -> Issued {
  ids = Set.of(meet.athletes.map(athlete => copy athlete.id))
  var labels = Issued()
  Sheet { file, text }.each_row<Row>(row => {
    // To skip an unknown name would lose a decision, or relabel a display that was renamed.
    display = identifier("display", row.display)
    athlete = identifier("athlete", row.athlete)
    if not ids.has(athlete) { fail BadRow { message: "athlete {athlete} isn't entered" } }
    if not meet.layouts.any(layout => layout.display.name == display) {
      fail BadRow { message: "display {display} isn't listed" }
    }

    if labels.has((display, athlete)) {
      fail BadRow { message: "athlete {athlete} already has a label for {display}" }
    }

    labels[(display, athlete)] = identifier("label", row.label)
  })

  labels
}

// A column that people have added is left blank.
fn Row.cell(self, column: Str) -> Text {
  match column {
    "display" => @display
    "athlete" => @athlete
    "label" => @label
    else => ""
  }
}

fn columns_of(text: Str) -> List<Text> {
  claim result.has("display") and result.has("athlete") and result.has("label")

  header = csv.named_reader(text, ',').names catch _ { panic("the record has been read") }
  if not (header.has("display") and header.has("athlete") and header.has("label")) {
    panic("the record has every column")
  }

  header
}

// Read as CSV, the lines are the rows, with each cell in its own column.
spec fn are_lines_for(lines: [u8], rows: [Row], header: [Text]) -> Bool {
  opaque
  table = csv.table_of(lines, ',')
  csv.is_table(lines, ',', system.no_limit) and table.size == rows.size and every at, row in rows {
    table[at].size == header.size
      and every position, column in header { table[at][position] == row.cell(column) }
  }
}

fn lines_for(rows: [Row], header: [Text], ending: csv.LineEnding) -> Text {
  proved require not header.is_empty()
  claim are_lines_for(result, rows, header)

  var out = csv.Writer.for_programs(',', ending)
  spec var table: List<List<Text>> = []
  for at, row in rows {
    invariant not out.escapes_formulas() and out.separator_byte() == ','
    invariant csv.is_written_table(out.pending_text(), table, ',', false)
    invariant table.size == at
      and every done, cells in table { cells == header.map(column => rows[done].cell(column)) }

    cells = header.map(column => row.cell(column))
    spec earlier = out
    out.write_row(cells)
    spec table = table + [cells]
    proof csv.written_table_grows(out.pending_text(), earlier.pending_text(), table, at, earlier)
  }

  proof csv.written_table_reads_back(out.pending_text(), table, ',', false)
  out.take_text()
}

// The record is the earlier text as it was, and then the rows, which start on a line of their own.
pub spec fn adds_rows(record: [u8], text: Str, rows: [Row]) -> Bool {
  opaque
  if rows.is_empty() { return record == text }
  any lines: Text {
    are_lines_for(lines, rows, columns_of(text))
      and if text.ends_with("\n") {
        record == text.bytes + lines
      } else {
        record == text.bytes + "\n" + lines or record == text.bytes + "\r\n" + lines
      }
  }
}

// Adds rows to a record that `read` has accepted, in its own order of columns.
pub fn with_rows(text: Str, rows: [Row]) -> Text {
  claim result.starts_with(text)
  claim adds_rows(result, text, rows)

  if rows.is_empty() { return text }

  ending: csv.LineEnding = if text.contains("\r\n") { :crlf } else { :lf }
  gap: Text = if text.ends_with("\n") { "" } else { ending.text() }
  lines = lines_for(rows, columns_of(text), ending)
  text + gap + lines
}
