// These tests run the real main, and the real Python, on a simulated machine.
import csv
import server/scenarios {
  CommandResult, check_all_or_nothing, check_concurrent, read_file, remove_file, run_command,
  write_file,
}

const example = embed "../example/"

fn with_empty_machine(scene: fn()) { scenarios.run(main, autostart: false, () => scene()) }

// Runs a test's commands on a machine that has the example in the folder meet.
pub fn with_example(scene: fn()) {
  with_empty_machine(() => {
    for (name, bytes) in example {
      // Trying the example by hand leaves a record there.
      if name != issued.file { write_file("meet/{name}", bytes) }
    }

    scene()
  })
}

// The folder meet has these athletes, whose ids count from 1. It has no heats yet, no substitutes
// and no events.csv, and the test has to write displays.csv.
pub fn with_entries(entered: [Str], scene: fn()) {
  with_empty_machine(() => {
    write_file("meet/entries.csv", "athlete,name,preferred\n")
    for at, name in entered { add_rows("entries.csv", "{at + 1},{name},\n") }
    write_file("meet/heats.csv", "heat,athlete\n")
    write_file("meet/substitutes.csv", "letter,substitute\n")
    scene()
  })
}

// Like `with_entries`, with one display, in a file that has no column for following.
pub fn with_meet(entered: [Str], display: Str, scene: fn()) {
  with_entries(entered, () => {
    write_file("meet/displays.csv", "display,width,characters,capitals,forms\n{display}")
    scene()
  })
}

pub const short_bib = `bib,8,A-Z,all_names,{family}`
pub const plain_bib = `bib,10,A-Z ,all_names,{family}|{given:1} {family}`

pub fn add_rows(file: Str, rows: Str) {
  had = read_file("meet/{file}") else panic("the file is there")
  write_file("meet/{file}", had + rows)
}

pub fn write_events(rows: Str) { write_file("meet/events.csv", "event,athlete\n" + rows) }

// Each row ends with its cell for `follows`.
pub fn write_displays(rows: [Str]) {
  write_file(
    "meet/displays.csv",
    "display,width,characters,capitals,forms,follows\n" + rows.join("\n"),
  )
}

// The result of a run that stops with this message, and prints no labels.
pub fn stopped(message: Str) -> CommandResult {
  CommandResult { exit_code: 2, stderr: "scoreboard-names: {message}\n" }
}

// Runs a meet in which everyone is in one heat, and returns each one's label or else their problem.
pub fn shown(entered: [Str], display: Str, rows: Str = "") -> List<Text> {
  var cells = List<Text>()
  with_meet(entered, "tv,30,{display}", () => {
    for id in 1..=entered.size { add_rows("heats.csv", "Final,{id}\n") }
    add_rows("substitutes.csv", rows)
    ran = run_command("--dry-run meet")
    expect ran.exit_code != 2
    cells = csv.rows(ran.stdout, ',')[1..].map(row => "{row[3]}{row[4]}")
  })

  cells
}

pub const example_report = """
  display,athlete,name,label,problem
  bib,101,Shelly-Ann Fraser-Pryce,FRASER-P,
  bib,102,Nguyễn Thị Oanh,NGUYEN,
  bib,103,Jörg Müller,MUELLER,
  bib,104,Þór Sørensen,SORENSEN,
  bib,105,Paweł Nowak,,no approved substitute for ł (U+0142)
  bib,106,John Smith,,SMITH could also mean 107 in the same heat
  bib,107,Jane Smith,,SMITH could also mean 106 in the same heat
  bib,108,苏 炳添,SU,
  bib,110,Li Wei,LI,
  bib,111,Li Wen,LI,
  caption,101,Shelly-Ann Fraser-Pryce,SA FRASER-PRYCE,
  caption,102,Nguyễn Thị Oanh,NGUYEN Thi Oanh,
  caption,103,Jörg Müller,Jörg MÜLLER,
  caption,104,Þór Sørensen,Þór SØRENSEN,
  caption,105,Paweł Nowak,Paweł NOWAK,
  caption,106,John Smith,John SMITH,
  caption,107,Jane Smith,Jane SMITH,
  caption,108,苏 炳添,SU Bingtian,
  caption,110,Li Wei,LI Wei,
  caption,111,Li Wen,LI Wen,

  """

test "each athlete has a label or a problem on each display" with scenarios {
  with_example(() => {
    expect run_command("meet") == CommandResult {
      exit_code: 1,
      stdout: example_report,
      stderr: "scoreboard-names: 3 cases need a human decision\n",
    }
  })
}

test "a new substitute and a preferred spelling settle the cases" with scenarios {
  with_example(() => {
    add_rows("substitutes.csv", "ł,l\n")
    entries = read_file("meet/entries.csv") else panic("the file is there")
    write_file("meet/entries.csv", entries.replace("John [Smith],", "John [Smith],Buck [Smith]"))
    ran = run_command("meet")
    expect ran.exit_code == 0 and ran.stderr == ""
    expect ran.stdout.contains("NOWAK,\nbib,106,John Smith,B SMITH,\nbib,107,Jane Smith,J SMITH,\n")
  })
}

test "a name that no form can shorten enough is flagged" with scenarios {
  with_example(() => {
    add_rows("entries.csv", "109,Hery [Andrianampoinimerinat],\n")
    expect run_command("meet").stdout.ends_with(",,no approved form fits in 20 characters\n")
  })
}

test "a flag doesn't blame the width for a missing character or given name" with scenarios {
  with_example(() => {
    add_rows("entries.csv", "1,[Smith],\n")
    add_rows("displays.csv", "lane,14,A-Z ,all_names,\{family} \{id}\n")
    add_rows("displays.csv", "tv,14,A-Z ,all_names,\{given} \{family}\n")
    report = run_command("meet").stdout
    expect report.contains("lane,1,Smith,,SMITH 1 can't be shown: this display has no 1 (U+0031)\n")
    expect report.contains("tv,1,Smith,,every approved form has a field that would be blank\n")
  })
}

test "a mistake in a file stops the command, and says where it is" with scenarios {
  with_example(() => {
    add_rows("heats.csv", "Final,999\n")
    expect run_command("meet") == stopped("heats.csv, line 10: athlete 999 isn't entered")
    expect run_command("elsewhere") == stopped("\"elsewhere/entries.csv\": no such file or folder")
  })
}

test "ditto marks that would hide a row stop the run, and nothing is saved" with scenarios {
  (file, text) = each(
    ("heats.csv", "heat,athlete,time\nA,1,10:00\nA,3,\"\nA,2,\"\nB,2,11:00\n"),
    ("entries.csv", "athlete,name,preferred,club\n1,[Bol],,Altis\n2,[Klaver],,\"\n3,[Day],,\"\n"),
  )

  with_meet(["John [Smith]", "Jane [Smith]", "Femke [Bol]"], short_bib, () => {
    write_file("meet/{file}", text)
    expect run_command("meet")
      == stopped("{file}, line 3: a cell has a line break, or a \" was used as a ditto mark")

    expect read_file("meet/issued.csv") is none
  })
}

test "quoted cells on one line hide nothing" with scenarios {
  with_meet(["John [Smith]", "Jane [Smith]", "Femke [Bol]"], short_bib, () => {
    rows = [`A,1,"10:00, Monday"`, `A,3,""""`, `A,2,""""`, "B,2,11:00"]
    write_file("meet/heats.csv", "heat,athlete,time\n" + rows.join("\n"))
    expect run_command("meet") == CommandResult {
      exit_code: 1,
      stdout: """
        display,athlete,name,label,problem
        bib,1,John Smith,,SMITH could also mean 2 in the same heat
        bib,2,Jane Smith,,SMITH could also mean 1 in the same heat
        bib,3,Femke Bol,BOL,

        """,
      stderr: "scoreboard-names: 2 cases need a human decision\n",
    }
  })
}

test "labels are saved once, and a second run changes nothing" with scenarios {
  with_example(() => {
    first = run_command("meet")
    record = read_file("meet/issued.csv") else panic("it was saved")
    expect record.starts_with("display,athlete,label\nbib,101,FRASER-P\n")
    expect record.lines().size == 1 + 17
    expect run_command("meet") == first and read_file("meet/issued.csv") == record
  })
}

test "a dry run obeys the record, and saves nothing" with scenarios {
  with_example(() => {
    expect run_command("--dry-run meet").stdout == example_report
    expect read_file("meet/issued.csv") is none
    write_file("meet/issued.csv", "display,athlete,label\nbib,108,BINGTIAN\n")
    expect run_command("--dry-run meet").stdout == example_report.replace(",SU,", ",BINGTIAN,")
    expect read_file("meet/issued.csv") == "display,athlete,label\nbib,108,BINGTIAN\n"
  })
}

test "a late entry, a new heat and a new substitute change no label" with scenarios {
  with_example(() => {
    _ = run_command("meet")
    add_rows("entries.csv", "109,[Nguyễn] Ánh,\n")
    add_rows("heats.csv", "Final,102\nFinal,109\n")
    add_rows("substitutes.csv", "ễ,i\n")
    late = run_command("meet").stdout.lines().map(line => copy line)
    expect late.filter(line => not line.contains(",109,"))
      == example_report.lines().map(line => copy line)
    expect late.has("bib,109,Nguyễn Ánh,A NGUYIN,")
  })
}

test "a late entry with the same family name gets a longer label" with scenarios {
  with_example(() => {
    _ = run_command("meet")
    add_rows("entries.csv", "109,[Su] Wei,\n")
    expect run_command("meet").stdout.contains("""
      bib,108,苏 炳添,SU,
      bib,110,Li Wei,LI,
      bib,111,Li Wen,LI,
      bib,109,Su Wei,W SU,

      """)
  })
}

test "a person's decisions are checked, and then kept" with scenarios {
  with_example(() => {
    _ = run_command("meet")
    add_rows("issued.csv", "bib,105,NOWAK-LONG\nbib,106,J SMITH\nbib,107, J  SMITH\n")
    expect run_command("meet").stdout.contains("""
      bib,105,Paweł Nowak,,the issued label NOWAK-LONG doesn't fit this display
      bib,106,John Smith,,J SMITH was also issued to 107 in the same heat
      bib,107,Jane Smith,,J SMITH was also issued to 106 in the same heat
      """)

    record = read_file("meet/issued.csv") else panic("it was saved")
    write_file("meet/issued.csv", record.replace("-LONG", "").replace(" J  SMITH", "JA SMITH"))
    ran = run_command("meet")
    expect ran.exit_code == 0 and ran.stdout.contains("bib,107,Jane Smith,JA SMITH,\n")
  })
}

test "a final that joins two athletes with one label withholds it from both" with scenarios {
  with_example(() => {
    remove_file("meet/events.csv")
    write_file("meet/heats.csv", "heat,athlete\nHeat 1,106\nHeat 2,107\n")
    expect run_command("meet").stdout.contains("John Smith,SMITH,\nbib,107,Jane Smith,SMITH,\n")
    record = read_file("meet/issued.csv")
    add_rows("heats.csv", "Final,106\nFinal,107\n")
    expect run_command("meet").stdout.contains("""
      bib,106,John Smith,,SMITH was also issued to 107 in the same heat
      bib,107,Jane Smith,,SMITH was also issued to 106 in the same heat
      """)

    expect read_file("meet/issued.csv") == record
  })
}

test "a record that was edited in a spreadsheet keeps its layout" with scenarios {
  with_example(() => {
    edited = "\u{feff}athlete,label,by,display\r\n106,JO SMITH,Referee,bib"
    write_file("meet/issued.csv", edited)
    first = run_command("meet")
    record = read_file("meet/issued.csv") else panic("it was saved")
    expect record.starts_with(edited + "\r\n101,FRASER-P,,bib\r\n")
    expect run_command("meet") == first
  })
}

table Damage | record: Str                        | message: Str {
  emptied    | ""                                 | "line 1: there's no column named display"
  stranger   | "display,athlete,label\nbib,9,X"   | "line 2: athlete 9 isn't entered"
  misspelled | "display,athlete,label\nbob,101,X" | "line 2: display bob isn't listed"
  blank      | "display,athlete,label\nbib,101,"  | "line 2: label is blank"
  twice      | "display,athlete,label\nbib,101,X\nbib,101,Y" | "line 3: athlete 101 already has a label for bib"
}

test "a damaged record is refused, and left alone" with scenarios {
  damage = each(Damage.all)
  with_example(() => {
    write_file("meet/issued.csv", damage.record)
    expect run_command("meet") == stopped("issued.csv, {damage.message}")
    expect read_file("meet/issued.csv") == damage.record
  })
}

test "a record that isn't UTF-8 is refused, and left alone" with scenarios {
  command = each("meet", "--dry-run meet")
  with_example(() => {
    record = concat(["display,athlete,label\nbib,103,M", [0xdc], "LLER\n"])
    write_file("meet/issued.csv", record)
    ran = run_command(command)
    expect ran.exit_code == 2 and ran.stdout == "" and ran.stderr.contains("meet/issued.csv")
    expect scenarios.read_file_bytes("meet/issued.csv") == record
  })
}

// Leaves the example with nothing to flag, and most of its labels still to issue.
fn decide_cases() {
  write_file("meet/issued.csv", "display,athlete,label\nbib,105,N\nbib,106,JO S\nbib,107,JA S\n")
}

test "whatever fails, the record is the old one or the new one" with scenarios {
  with_example(() => {
    decide_cases()
    check_all_or_nothing("meet")
  })
}

test "two runs at once act as if one ran after the other" with scenarios {
  second = each("meet", "--dry-run meet")
  with_example(() => {
    decide_cases()
    check_concurrent("meet", second)
  })
}

test "a label with a comma or a quote reads back from the record" with scenarios {
  with_example(() => {
    add_rows("displays.csv", `tv,30,"A-Z,"" ",all_names,"""{family}"", {given}"`)
    first = run_command("meet")
    expect first.stdout.contains(`tv,106,John Smith,"""SMITH"", JOHN",`)
    expect run_command("meet") == first
  })
}

type MeetFile = entries | heats | events | displays | substitutes | issued

test "no file may have a line break in a column that's ignored" with scenarios {
  file = "{each(MeetFile.all)}.csv"
  command = each("meet", "--dry-run meet")
  with_example(() => {
    decide_cases()
    lines =
      (read_file("meet/{file}") else panic("the file is there")).lines().map(line => copy line)
    write_file("meet/{file}", "{lines[0]},note\n{lines[1]},\"\n{lines[2]},\"\n")
    record = read_file("meet/issued.csv")
    expect run_command(command)
      == stopped("{file}, line 2: a cell has a line break, or a \" was used as a ditto mark")

    expect read_file("meet/issued.csv") == record
  })
}

test "a damaged file gives an error or a report, and the next run agrees" (
  file: MeetFile,
  position: u16,
  replacement: Char?,
) with scenarios {
  with_example(() => {
    _ = run_command("meet")
    path = "meet/{file}.csv"
    var chars = (read_file(path) else panic("the file is there")).char_list()
    at = Int(position) % chars.size
    if replacement is some(c) { chars[at] = c } else { chars.truncate(at) }
    write_file(path, chars.map(c => "{c}").join(""))

    ran = run_command("meet")
    expect ran.exit_code <= 2 and ran.stdout.is_empty() == (ran.exit_code == 2)
    expect run_command("meet") == ran
  })
}
