// The record of every label that has been issued. The command only adds lines to it. People add
// their decisions to it too.
import csv
import ./meet { Meet }
import ./sheets { BadRow, Sheet, identifier }

pub const file = "issued.csv"

// What the record holds before the first run.
pub const empty = "display,athlete,label\n"

pub data Row { display: Text, athlete: Text, label: Text }
Row is csv.Csv { is_saved = true }

// Labels, by the display's name and the athlete's id.
pub type Issued = Map<(Text, Text), Text>

pub fn read(text: Str, event: Meet) -> Issued {
  ids = Set.of(event.athletes.map(athlete => copy athlete.id))
  var labels = Issued()
  Sheet { file, text }.each_row<Row>(row => {
    // To skip an unknown name would lose a decision, or relabel a display that was renamed.
    display = identifier("display", row.display)
    athlete = identifier("athlete", row.athlete)
    if not ids.has(athlete) { fail BadRow { message: "athlete {athlete} isn't entered" } }
    if not event.layouts.any(layout => layout.display.name == display) {
      fail BadRow { message: "display {display} isn't listed" }
    }

    if labels.has((display, athlete)) {
      fail BadRow { message: "athlete {athlete} already has a label for {display}" }
    }

    labels[(display, athlete)] = identifier("label", row.label)
  })

  labels
}

// Adds rows to a record that `read` has accepted, in its own order of columns.
pub fn with_rows(text: Str, rows: [Row]) -> Text {
  claim result.starts_with(text)

  if rows.is_empty() { return text }

  header = csv.named_reader(text, ',').names catch _ { panic("the record has been read") }
  ending: csv.LineEnding = if text.contains("\r\n") { :crlf } else { :lf }
  var out = csv.Writer.for_programs(',', ending)
  out.use_header(header)
  for row in rows {
    out.write_record(row) catch _ { panic("the record has every column") }
  }

  var record = copy text
  if not text.ends_with("\n") { record.add(ending.text()) }
  record.add(out.take_text())
  record
}
