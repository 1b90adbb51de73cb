// Labels that have to do through every round of an event.
import server/scenarios { CommandResult, read_file, remove_file, run_command, write_file }
import ../main { add_rows, plain_bib, stopped, with_example, with_meet, write_events }

test "labels are kept apart within an event, before the draw and after it" with scenarios {
  with_meet(["John [Smith]", "Jane [Smith]", "Tom [Smith]", "Femke [Bol]"], plain_bib, () => {
    write_events("100 m,3\n100 m,1\nShot put,2\n")
    first = """
      display,athlete,name,label,problem
      bib,1,John Smith,J SMITH,
      bib,2,Jane Smith,SMITH,
      bib,3,Tom Smith,T SMITH,
      bib,4,Femke Bol,BOL,

      """

    expect run_command("meet") == CommandResult { exit_code: 0, stdout: first }

    add_rows("entries.csv", "5,Jim [Smith],\n6,Tim [Smith],\n")
    write_events("100 m,6\n100 m,5\n100 m,3\n100 m,1\nShot put,2\n")
    add_rows("heats.csv", "100 m heat 1,1\n100 m heat 2,3\n100 m heat 2,6\n100 m heat 3,5\n")
    expect run_command("meet") == CommandResult {
      exit_code: 1,
      stdout: first
        + "bib,5,Jim Smith,,SMITH could also mean 1 in the same event\n"
        + "bib,6,Tim Smith,,SMITH could also mean 3 in the same heat\n",
      stderr: "scoreboard-names: 2 cases need a human decision\n",
    }
  })
}

test "only a shared event or heat makes two athletes meet, however it's typed" with scenarios {
  entered = [
    "John [Smith]",
    "Jim [Smith]",
    "Jiho [Kim]",
    "Jiwoo [Kim]",
    "Wei [Li]",
    "Wen [Li]",
    "Femke [Bol]",
  ]
  with_meet(entered, plain_bib, () => {
    add_rows("heats.csv", "High jump,4\n")
    write_events("Men's 100 m,1\nMEN’S 100m,2\nHigh jump,3\nHigh jump,3\n")
    add_rows("events.csv", "200 m,5\n200 m,7\n400 m,7\n400 m,6\n")
    expect run_command("--dry-run meet") == CommandResult {
      exit_code: 1,
      stdout: """
        display,athlete,name,label,problem
        bib,1,John Smith,,SMITH could also mean 2 in the same event
        bib,2,Jim Smith,,SMITH could also mean 1 in the same event
        bib,3,Jiho Kim,KIM,
        bib,4,Jiwoo Kim,KIM,
        bib,5,Wei Li,LI,
        bib,6,Wen Li,LI,
        bib,7,Femke Bol,BOL,

        """,
      stderr: "scoreboard-names: 2 cases need a human decision\n",
    }
  })
}

test "the other reasons for a flag still apply beside events" with scenarios {
  entered = [
    "Ana [Martin]",
    "Luis [Martinez]",
    "Mary [Williams]",
    "Noah [Williamson]",
    "Paweł [Nowak]",
  ]
  with_meet(entered, `bib,6,A-Z ,all_names,{family}|{family:6}`, () => {
    add_rows("heats.csv", "Guest race,3\nGuest race,4\n")
    write_events("Mile,2\nMile,5\nDiscus,3\nHammer,4\n")
    expect run_command("meet") == CommandResult {
      exit_code: 1,
      stdout: """
        display,athlete,name,label,problem
        bib,1,Ana Martin,,MARTIN could also mean 2 once heats are drawn
        bib,2,Luis Martinez,MARTIN,
        bib,3,Mary Williams,,WILLIA could also mean 4 in the same heat
        bib,4,Noah Williamson,,WILLIA could also mean 3 in the same heat
        bib,5,Paweł Nowak,,no approved substitute for ł (U+0142)

        """,
      stderr: "scoreboard-names: 4 cases need a human decision\n",
    }
  })
}

test "one label in one event has a warning, until its holders meet or it's settled" with scenarios {
  with_meet(["John [Smith]", "Jane [Smith]", "Jim [Smith]"], plain_bib, () => {
    add_rows("heats.csv", "Heat 1,1\nHeat 2,2\nHeat 3,3\n")
    write_events("Mile,3\nMile,2\nMile,1\n")
    record = "display,athlete,label\nbib,1,SMITH\nbib,2,SMITH\nbib,3,SMITH\n"
    write_file("meet/issued.csv", record)
    expect run_command("meet") == CommandResult {
      exit_code: 1,
      stdout: """
        display,athlete,name,label,problem
        bib,1,John Smith,SMITH,SMITH was also issued to 2 in the same event
        bib,2,Jane Smith,SMITH,SMITH was also issued to 1 in the same event
        bib,3,Jim Smith,SMITH,SMITH was also issued to 1 in the same event

        """,
      stderr: "scoreboard-names: 3 cases need a human decision\n",
    }

    add_rows("heats.csv", "Semifinal,1\nSemifinal,3\n")
    expect run_command("meet") == CommandResult {
      exit_code: 1,
      stdout: """
        display,athlete,name,label,problem
        bib,1,John Smith,,SMITH was also issued to 3 in the same heat
        bib,2,Jane Smith,SMITH,SMITH was also issued to 1 in the same event
        bib,3,Jim Smith,,SMITH was also issued to 1 in the same heat

        """,
      stderr: "scoreboard-names: 3 cases need a human decision\n",
    }

    expect read_file("meet/issued.csv") == record

    write_events("Mile,3\nMile,1\n")
    write_file("meet/issued.csv", record.replace("3,SMITH", "3,JIM SMITH"))
    expect run_command("meet") == CommandResult {
      exit_code: 0,
      stdout: """
        display,athlete,name,label,problem
        bib,1,John Smith,SMITH,
        bib,2,Jane Smith,SMITH,
        bib,3,Jim Smith,JIM SMITH,

        """,
    }
  })
}

test "an events.csv with only its header is like none at all" with scenarios {
  with_example(() => {
    remove_file("meet/events.csv")
    without = run_command("--dry-run meet")
    expect without.stdout.contains("bib,110,Li Wei,,LI could also mean 111 once heats are drawn\n")
    write_events("")
    expect run_command("--dry-run meet") == without
  })
}

test "a mistake in events.csv stops the run, and nothing is saved" with scenarios {
  (text, message) = each(
    ("event,athlete\n400 m,1\n400 m,9\n", "line 3: athlete 9 isn't entered"),
    ("heat,athlete\n", "line 1: there's no column named event"),
    ("", "line 1: there's no column named event"),
  )

  with_meet(["Femke [Bol]"], plain_bib, () => {
    write_file("meet/events.csv", text)
    expect run_command("meet") == stopped("events.csv, {message}")
    expect read_file("meet/issued.csv") is none
  })
}

type Unreadable = not_utf8 | denied | folder

test "an events.csv that can't be read isn't taken for a missing one" with scenarios {
  kind = each(Unreadable.all)
  with_meet(["Femke [Bol]"], plain_bib, () => {
    match kind {
      :not_utf8 => write_file("meet/events.csv", concat(["event,athlete\nH", [0xfc], "rden,1\n"]))
      :denied => {
        write_file("meet/events.csv", "event,athlete\n")
        scenarios.main_host().edit_disk(disk => disk.denied.push("meet/events.csv"))
      }
      :folder => write_file("meet/events.csv/400 m.csv", "")
    }

    ran = run_command("meet")
    expect ran.exit_code == 2 and ran.stdout == "" and ran.stderr.contains("meet/events.csv")
    expect read_file("meet/issued.csv") is none
  })
}
