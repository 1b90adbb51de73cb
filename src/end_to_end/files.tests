// Mistakes and damage in the folder's files.
import server/scenarios { CommandResult, read_file, run_command, write_file }
import ../main { add_rows, decide_cases, short_bib, stopped, with_example, with_meet }

test "a mistake in a file stops the command, and says where it is" with scenarios {
  with_example(() => {
    add_rows("heats.csv", "Final,999\n")
    expect run_command("meet") == stopped("heats.csv, line 10: athlete 999 isn't entered")
    expect run_command("elsewhere") == stopped("\"elsewhere/entries.csv\": no such file or folder")
  })
}

test "ditto marks that would hide a row stop the run, and nothing is saved" with scenarios {
  (file, text) = each(
    ("heats.csv", "heat,athlete,time\nA,1,10:00\nA,3,\"\nA,2,\"\nB,2,11:00\n"),
    ("entries.csv", "athlete,name,preferred,club\n1,[Bol],,Altis\n2,[Klaver],,\"\n3,[Day],,\"\n"),
  )

  with_meet(["John [Smith]", "Jane [Smith]", "Femke [Bol]"], short_bib, () => {
    write_file("meet/{file}", text)
    expect run_command("meet")
      == stopped("{file}, line 3: a cell has a line break, or a \" was used as a ditto mark")

    expect read_file("meet/issued.csv") is none
  })
}

test "quoted cells on one line hide nothing" with scenarios {
  with_meet(["John [Smith]", "Jane [Smith]", "Femke [Bol]"], short_bib, () => {
    rows = [`A,1,"10:00, Monday"`, `A,3,""""`, `A,2,""""`, "B,2,11:00"]
    write_file("meet/heats.csv", "heat,athlete,time\n" + rows.join("\n"))
    expect run_command("meet") == CommandResult {
      exit_code: 1,
      stdout: """
        display,athlete,name,label,problem
        bib,1,John Smith,,SMITH could also mean 2 in the same heat
        bib,2,Jane Smith,,SMITH could also mean 1 in the same heat
        bib,3,Femke Bol,BOL,

        """,
      stderr: "scoreboard-names: 2 cases need a human decision\n",
    }
  })
}

type MeetFile = entries | heats | events | displays | substitutes | issued

test "no file may have a line break in a column that's ignored" with scenarios {
  file = "{each(MeetFile.all)}.csv"
  command = each("meet", "--dry-run meet")
  with_example(() => {
    decide_cases()
    lines =
      (read_file("meet/{file}") else panic("the file is there")).lines().map(line => copy line)
    write_file("meet/{file}", "{lines[0]},note\n{lines[1]},\"\n{lines[2]},\"\n")
    record = read_file("meet/issued.csv")
    expect run_command(command)
      == stopped("{file}, line 2: a cell has a line break, or a \" was used as a ditto mark")

    expect read_file("meet/issued.csv") == record
  })
}

test "a damaged file gives an error or a report, and the next run agrees" (
  file: MeetFile,
  position: u16,
  replacement: Char?,
) with scenarios {
  with_example(() => {
    _ = run_command("meet")
    path = "meet/{file}.csv"
    var chars = (read_file(path) else panic("the file is there")).char_list()
    at = Int(position) % chars.size
    if replacement is some(c) { chars[at] = c } else { chars.truncate(at) }
    write_file(path, chars.map(c => "{c}").join(""))

    ran = run_command("meet")
    expect ran.exit_code <= 2 and ran.stdout.is_empty() == (ran.exit_code == 2)
    expect run_command("meet") == ran
  })
}
