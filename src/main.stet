// scoreboard-names [--dry-run] FOLDER
//
// Reads a meet's CSV files from the folder, and prints each athlete's label for each display.
// New labels are saved in the folder's issued.csv, so that later runs give the same ones.
import cli
import io
import system
import ./issued
import ./labels { Column }
import ./listings { no_events }
import ./meet { Meet, Sheets }
import ./sheets { Mistake, Sheet }
import ./spelling { Speller }

// Shortens athletes' names to fit each display, and keeps everyone in a heat distinguishable.
data Options {
  folder: cli.File,  // has entries.csv, heats.csv, displays.csv, substitutes.csv and any events.csv
  dry_run: Bool,     // print the labels, but don't save them in issued.csv
}

Options is cli.Cli { folder as "FOLDER" }

table Exit        | code: u8 {
  all_labeled     | 0
  needs_decisions | 1
  failed          | 2
}

// The claims on `run` cover all that's printed or saved.
claim never uses files except [files.read, run]
claim never uses Stdout except [run, cli.read, cli.report]

fn read_sheet(folder: Path, file: Str) -> Sheet {
  Sheet { file, text: io.read_text("{folder}/{file}") }
}

// A link to a missing file counts as there, so it's reported, and isn't taken to mean no events.
fn read_events_sheet(folder: Path) -> Sheet {
  file = "events.csv"
  if io.exists("{folder}/{file}") {
    read_sheet(folder, file)
  } else {
    Sheet { file, text: no_events }
  }
}

fn read_meet(folder: Path) -> Meet {
  Meet.read(Sheets {
    entries: read_sheet(folder, "entries.csv"),
    heats: read_sheet(folder, "heats.csv"),
    events: read_events_sheet(folder),
    displays: read_sheet(folder, "displays.csv"),
    substitutes: read_sheet(folder, "substitutes.csv"),
  })
}

fn preview_labels(path: Path, meet: Meet, speller: Speller) -> List<Column> {
  text = io.read_text(path) catch io.Error { reason: :missing, .. } { issued.empty }
  labels.label_meet(meet, speller, issued.read(text, meet))
}

// Runs take turns with the record, so two of them can't issue different labels to one athlete.
fn issue_labels(path: Path, meet: Meet, speller: Speller) -> List<Column> {
  claim never uses files except [io.update]
  claim io.update.calls.size <= 1

  var columns = List<Column>()
  io.update(path, saved => {
    // The labels obey the record that's being replaced, and its replacement adds just the new ones.
    claim if succeeds {
      last issued.read(text, _) returned record
        and text == (saved else issued.empty.bytes)
        and last labels.label_meet(_, _, obeyed) returned given
        and identical(obeyed, record)
        and last labels.new_rows returned rows
        and rows == labels.unsaved_rows(meet.athletes, given, record)
        and issued.adds_rows(result, text, rows)
    }

    text = (saved else issued.empty.bytes).utf8() else fail io.error(path, :not_utf8)
    record = issued.read(text, meet)
    columns = labels.label_meet(meet, speller, record)
    issued.with_rows(text, labels.new_rows(meet.athletes, columns, record)).into_bytes()
  })

  columns
}

// Returns how many cases need a human decision.
fn run(options: Options) -> Int {
  // No label is printed until it has been saved, except in a dry run, which saves nothing.
  claim before io.write_stdout(_) { options.dry_run or io.update returned _ }
  claim if options.dry_run { io.update never called }
  claim never uses files except [files.read, issue_labels]
  claim never uses Stdout except [io.write_stdout]

  // What's printed is the report of the latest labels, and none are worked out after the save.
  claim before io.write_stdout(printed) {
    last labels.label_meet(labeled, _, _) returned given
      and labels.reports(printed, labeled.athletes, given)
  }

  claim before labels.label_meet(_, _, _) { not io.update returned _ }

  // The report is always printed, and the count is 0 just if nobody is flagged or warned.
  claim if succeeds {
    io.write_stdout.calls.size == 1
      and last labels.label_meet returned given
      and (result == 0) == labels.are_all_labeled(given)
  }

  // The labels are for the meet that was read, and use its table.
  claim before labels.label_meet(labeled, used, _) {
    last Meet.read returned read
      and identical(labeled, read)
      and last Speller.new(_, table) returned made
      and identical(used, made)
      and identical(table, read.substitutes)
  }

  meet = read_meet(options.folder.path())
  speller = Speller(meet.athletes.flat_map(athlete => athlete.spellings()), meet.substitutes)
  path: Path = "{options.folder.path()}/{issued.file}"
  columns = if options.dry_run {
    preview_labels(path, meet, speller)
  } else {
    issue_labels(path, meet, speller)
  }

  io.write_stdout(labels.report(meet.athletes, columns))
  labels.count_cases(columns)
}

fn stop(exit: Exit, message: Str) -> u8 {
  io.report(exit.code, "scoreboard-names: {system.unquoted_line(message)}")
}

fn main() -> u8 {
  options = cli.read<Options>("scoreboard-names") catch e { return cli.report(e) }
  cases = run(options) catch e {
    return match e {
      Mistake(mistake) => stop(:failed, mistake.text())
      io.Error(error) => stop(:failed, "{error}")
    }
  }

  if cases == 0 { return Exit.all_labeled.code }
  stop(:needs_decisions, "{cases.with_noun("case needs", "cases need")} a human decision")
}
