// These tests run the real main, and the real Python, on a simulated machine.
import server/scenarios { CommandResult, read_file, run_command, write_file }

const example = embed "../example/"

// Runs a test's commands on a machine that has the example in the folder meet.
fn with_example(scene: fn()) {
  scenarios.run(main, autostart: false, files: [("meet/entries.csv", "")], () => {
    for (name, bytes) in example { write_file("meet/{name}", bytes) }
    scene()
  })
}

fn add_rows(file: Str, rows: Str) {
  had = read_file("meet/{file}") else panic("the file is there")
  write_file("meet/{file}", had + rows)
}

const example_report = """
  display,athlete,name,label,problem
  bib,101,Shelly-Ann Fraser-Pryce,FRASER-P,
  bib,102,Nguyễn Thị Oanh,NGUYEN,
  bib,103,Jörg Müller,MUELLER,
  bib,104,Þór Sørensen,SORENSEN,
  bib,105,Paweł Nowak,,no approved substitute for ł (U+0142)
  bib,106,John Smith,,SMITH could also mean 107 in the same heat
  bib,107,Jane Smith,,SMITH could also mean 106 in the same heat
  bib,108,苏 炳添,SU,
  caption,101,Shelly-Ann Fraser-Pryce,SA FRASER-PRYCE,
  caption,102,Nguyễn Thị Oanh,NGUYEN Thi Oanh,
  caption,103,Jörg Müller,Jörg MÜLLER,
  caption,104,Þór Sørensen,Þór SØRENSEN,
  caption,105,Paweł Nowak,Paweł NOWAK,
  caption,106,John Smith,John SMITH,
  caption,107,Jane Smith,Jane SMITH,
  caption,108,苏 炳添,SU Bingtian,

  """

test "each athlete has a label or a problem on each display" with scenarios {
  with_example(() => {
    expect run_command("meet") == CommandResult {
      exit_code: 1,
      stdout: example_report,
      stderr: "scoreboard-names: 3 cases need a human decision\n",
    }
  })
}

test "a new substitute and a preferred spelling settle the cases" with scenarios {
  with_example(() => {
    add_rows("substitutes.csv", "ł,l\n")
    entries = read_file("meet/entries.csv") else panic("the file is there")
    write_file("meet/entries.csv", entries.replace("John [Smith],", "John [Smith],Buck [Smith]"))
    ran = run_command("meet")
    expect ran.exit_code == 0 and ran.stderr == ""
    expect ran.stdout.contains("NOWAK,\nbib,106,John Smith,B SMITH,\nbib,107,Jane Smith,J SMITH,\n")
  })
}

test "a name that no form can shorten enough is flagged" with scenarios {
  with_example(() => {
    add_rows("entries.csv", "109,Hery [Andrianampoinimerinat],\n")
    expect run_command("meet").stdout.ends_with(",,no approved form fits in 20 characters\n")
  })
}

test "a mistake in a file stops the command, and says where it is" with scenarios {
  with_example(() => {
    add_rows("heats.csv", "Final,999\n")
    expect run_command("meet") == CommandResult {
      exit_code: 2,
      stderr: "scoreboard-names: heats.csv, line 10: athlete 999 isn't entered\n",
    }

    expect run_command("elsewhere") == CommandResult {
      exit_code: 2,
      stderr: "scoreboard-names: \"elsewhere/entries.csv\": no such file or folder\n",
    }
  })
}
