// Runs the real main, and the real Python, on a simulated machine. This file has the setup, and the
// tests of the example. Those in end_to_end/ use the same setup, and have a file for each subject.
import csv
import server/scenarios { CommandResult, read_file, run_command, write_file }

const example = embed "../example/"

fn with_empty_machine(scene: fn()) { scenarios.run(main, autostart: false, () => scene()) }

// Runs a test's commands on a machine that has the example in the folder meet.
pub fn with_example(scene: fn()) {
  with_empty_machine(() => {
    for (name, bytes) in example {
      // Trying the example by hand leaves a record there.
      if name != issued.file { write_file("meet/{name}", bytes) }
    }

    scene()
  })
}

// The folder meet has these athletes, whose ids count from 1. It has no heats yet, no substitutes
// and no events.csv, and the test has to write displays.csv.
pub fn with_entries(entered: [Str], scene: fn()) {
  with_empty_machine(() => {
    write_file("meet/entries.csv", "athlete,name,preferred\n")
    for at, name in entered { add_rows("entries.csv", "{at + 1},{name},\n") }
    write_file("meet/heats.csv", "heat,athlete\n")
    write_file("meet/substitutes.csv", "letter,substitute\n")
    scene()
  })
}

// Like `with_entries`, with one display, in a file that has no column for following.
pub fn with_meet(entered: [Str], display: Str, scene: fn()) {
  with_entries(entered, () => {
    write_file("meet/displays.csv", "display,width,characters,capitals,forms\n{display}")
    scene()
  })
}

// Leaves the example with nothing to flag, and most of its labels still to issue.
pub fn decide_cases() {
  write_file("meet/issued.csv", "display,athlete,label\nbib,105,N\nbib,106,JO S\nbib,107,JA S\n")
}

pub const short_bib = `bib,8,A-Z,all_names,{family}`
pub const plain_bib = `bib,10,A-Z ,all_names,{family}|{given:1} {family}`

pub fn add_rows(file: Str, rows: Str) {
  had = read_file("meet/{file}") else panic("the file is there")
  write_file("meet/{file}", had + rows)
}

// Puts the athletes from 1 to `last` in one heat.
pub fn draw_final(last: Int) {
  for id in 1..=last { add_rows("heats.csv", "Final,{id}\n") }
}

pub fn write_events(rows: Str) { write_file("meet/events.csv", "event,athlete\n" + rows) }

// Each row ends with its cell for `follows`.
pub fn write_displays(rows: [Str]) {
  write_file(
    "meet/displays.csv",
    "display,width,characters,capitals,forms,follows\n" + rows.join("\n"),
  )
}

// The result of a run that stops with this message, and prints no labels.
pub fn stopped(message: Str) -> CommandResult {
  CommandResult { exit_code: 2, stderr: "scoreboard-names: {message}\n" }
}

// Runs a meet in which everyone is in one heat, and returns each one's label or else their problem.
pub fn shown(entered: [Str], display: Str, rows: Str = "") -> List<Text> {
  var cells = List<Text>()
  with_meet(entered, "tv,30,{display}", () => {
    draw_final(entered.size)
    add_rows("substitutes.csv", rows)
    ran = run_command("--dry-run meet")
    expect ran.exit_code != 2
    cells = csv.rows(ran.stdout, ',')[1..].map(row => "{row[3]}{row[4]}")
  })

  cells
}

pub const example_report = """
  display,athlete,name,label,problem
  bib,101,Shelly-Ann Fraser-Pryce,FRASER-P,
  bib,102,Nguyễn Thị Oanh,NGUYEN,
  bib,103,Jörg Müller,MUELLER,
  bib,104,Þór Sørensen,SORENSEN,
  bib,105,Paweł Nowak,,no approved substitute for ł (U+0142)
  bib,106,John Smith,,SMITH could also mean 107 in the same heat
  bib,107,Jane Smith,,SMITH could also mean 106 in the same heat
  bib,108,苏 炳添,SU,
  bib,110,Li Wei,LI,
  bib,111,Li Wen,LI,
  caption,101,Shelly-Ann Fraser-Pryce,SA FRASER-PRYCE,
  caption,102,Nguyễn Thị Oanh,NGUYEN Thi Oanh,
  caption,103,Jörg Müller,Jörg MÜLLER,
  caption,104,Þór Sørensen,Þór SØRENSEN,
  caption,105,Paweł Nowak,Paweł NOWAK,
  caption,106,John Smith,John SMITH,
  caption,107,Jane Smith,Jane SMITH,
  caption,108,苏 炳添,SU Bingtian,
  caption,110,Li Wei,LI Wei,
  caption,111,Li Wen,LI Wen,

  """

test "each athlete has a label or a problem on each display" with scenarios {
  with_example(() => {
    expect run_command("meet") == CommandResult {
      exit_code: 1,
      stdout: example_report,
      stderr: "scoreboard-names: 3 cases need a human decision\n",
    }
  })
}

test "a new substitute and two lines in the record settle the README's cases" with scenarios {
  with_example(() => {
    _ = run_command("meet")
    add_rows("substitutes.csv", "ł,l\n")
    add_rows("issued.csv", "bib,106,JO SMITH\nbib,107,JA SMITH\n")
    settled = example_report
      .replace(",no approved substitute for ł (U+0142)", "NOWAK,")
      .replace(",SMITH could also mean 107 in the same heat", "JO SMITH,")
      .replace(",SMITH could also mean 106 in the same heat", "JA SMITH,")
    expect run_command("meet") == CommandResult { exit_code: 0, stdout: settled }
  })
}

test "a new substitute and a preferred spelling settle the cases" with scenarios {
  with_example(() => {
    add_rows("substitutes.csv", "ł,l\n")
    entries = read_file("meet/entries.csv") else panic("the file is there")
    write_file("meet/entries.csv", entries.replace("John [Smith],", "John [Smith],Buck [Smith]"))
    ran = run_command("meet")
    expect ran.exit_code == 0 and ran.stderr == ""
    expect ran.stdout.contains("NOWAK,\nbib,106,John Smith,B SMITH,\nbib,107,Jane Smith,J SMITH,\n")
  })
}
