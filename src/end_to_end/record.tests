// Saving labels in issued.csv, and keeping them from run to run.
import server/scenarios {
  CommandResult, check_all_or_nothing, check_concurrent, read_file, remove_file, run_command,
  write_file,
}
import ../main {
  add_rows, decide_cases, draw_final, example_report, stopped, with_example, with_meet,
  write_displays,
}

test "labels are saved once, and a second run changes nothing" with scenarios {
  with_example(() => {
    first = run_command("meet")
    record = read_file("meet/issued.csv") else panic("it was saved")
    expect record.starts_with("display,athlete,label\nbib,101,FRASER-P\n")
    expect record.lines().size == 1 + 17
    expect run_command("meet") == first and read_file("meet/issued.csv") == record
  })
}

test "a dry run obeys the record, and saves nothing" with scenarios {
  with_example(() => {
    expect run_command("--dry-run meet").stdout == example_report
    expect read_file("meet/issued.csv") is none
    write_file("meet/issued.csv", "display,athlete,label\nbib,108,BINGTIAN\n")
    expect run_command("--dry-run meet").stdout == example_report.replace(",SU,", ",BINGTIAN,")
    expect read_file("meet/issued.csv") == "display,athlete,label\nbib,108,BINGTIAN\n"
  })
}

test "a late entry, a new heat and a new substitute change no label" with scenarios {
  with_example(() => {
    _ = run_command("meet")
    add_rows("entries.csv", "109,[Nguyễn] Ánh,\n")
    add_rows("heats.csv", "Final,102\nFinal,109\n")
    add_rows("substitutes.csv", "ễ,i\n")
    late = run_command("meet").stdout.lines().map(line => copy line)
    expect late.filter(line => not line.contains(",109,"))
      == example_report.lines().map(line => copy line)
    expect late.has("bib,109,Nguyễn Ánh,A NGUYIN,")
  })
}

test "a late entry with the same family name gets a longer label" with scenarios {
  with_example(() => {
    _ = run_command("meet")
    add_rows("entries.csv", "109,[Su] Wei,\n")
    expect run_command("meet").stdout.contains("""
      bib,108,苏 炳添,SU,
      bib,110,Li Wei,LI,
      bib,111,Li Wen,LI,
      bib,109,Su Wei,W SU,

      """)
  })
}

test "a person's decisions are checked, and then kept" with scenarios {
  with_example(() => {
    _ = run_command("meet")
    add_rows("issued.csv", "bib,105,NOWAK-LONG\nbib,106,J SMITH\nbib,107, J  SMITH\n")
    expect run_command("meet").stdout.contains("""
      bib,105,Paweł Nowak,,the issued label NOWAK-LONG doesn't fit this display
      bib,106,John Smith,,J SMITH was also issued to 107 in the same heat
      bib,107,Jane Smith,,J SMITH was also issued to 106 in the same heat
      """)

    record = read_file("meet/issued.csv") else panic("it was saved")
    write_file("meet/issued.csv", record.replace("-LONG", "").replace(" J  SMITH", "JA SMITH"))
    ran = run_command("meet")
    expect ran.exit_code == 0 and ran.stdout.contains("bib,107,Jane Smith,JA SMITH,\n")
  })
}

test "a final that joins two athletes with one label withholds it from both" with scenarios {
  with_example(() => {
    remove_file("meet/events.csv")
    write_file("meet/heats.csv", "heat,athlete\nHeat 1,106\nHeat 2,107\n")
    expect run_command("meet").stdout.contains("John Smith,SMITH,\nbib,107,Jane Smith,SMITH,\n")
    record = read_file("meet/issued.csv")
    add_rows("heats.csv", "Final,106\nFinal,107\n")
    expect run_command("meet").stdout.contains("""
      bib,106,John Smith,,SMITH was also issued to 107 in the same heat
      bib,107,Jane Smith,,SMITH was also issued to 106 in the same heat
      """)

    expect read_file("meet/issued.csv") == record
  })
}

test "a label with a comma or a quote reads back from the record" with scenarios {
  with_example(() => {
    add_rows("displays.csv", `tv,30,"A-Z,"" ",all_names,"""{family}"", {given}"`)
    first = run_command("meet")
    expect first.stdout.contains(`tv,106,John Smith,"""SMITH"", JOHN",`)
    expect run_command("meet") == first
  })
}

test "a record that was edited in a spreadsheet keeps its layout" with scenarios {
  with_example(() => {
    edited = "\u{feff}athlete,label,by,display\r\n106,JO SMITH,Referee,bib"
    write_file("meet/issued.csv", edited)
    first = run_command("meet")
    record = read_file("meet/issued.csv") else panic("it was saved")
    expect record.starts_with(edited + "\r\n101,FRASER-P,,bib\r\n")
    expect run_command("meet") == first
  })
}

test "issued labels outlast a wider display and a new name, but need their entries" with scenarios {
  entered = ["Femke [Bol]", "Eliud [Kipchumba]", "Ana [Samuel]"]
  with_meet(entered, `bib,8,A-Z ,all_names,{family}`, () => {
    draw_final(3)
    edited =
      "\u{feff}athlete,label,by,display\r\n1,F BOL,Referee,bib\r\n2,KIPCHUMBA,Referee,bib\r\n"
    write_file("meet/issued.csv", edited)
    expect run_command("meet") == CommandResult {
      exit_code: 1,
      stdout: """
        display,athlete,name,label,problem
        bib,1,Femke Bol,F BOL,
        bib,2,Eliud Kipchumba,,the issued label KIPCHUMBA doesn't fit this display
        bib,3,Ana Samuel,SAMUEL,

        """,
      stderr: "scoreboard-names: 1 case needs a human decision\n",
    }

    record = edited + "3,SAMUEL,,bib\r\n"
    expect read_file("meet/issued.csv") == record

    entries = "athlete,name,preferred\n1,Femke [Bol],\n2,Eliud [Kipchumba],\n"
    write_file("meet/entries.csv", entries + "3,Ana [Samuels],\n")
    write_displays([`bib,9,A-Z ,all_names,{family},`])
    expect run_command("meet") == CommandResult {
      exit_code: 0,
      stdout: """
        display,athlete,name,label,problem
        bib,1,Femke Bol,F BOL,
        bib,2,Eliud Kipchumba,KIPCHUMBA,
        bib,3,Ana Samuels,SAMUEL,

        """,
    }

    write_file("meet/entries.csv", entries)
    write_file("meet/heats.csv", "heat,athlete\nFinal,1\nFinal,2\n")
    expect run_command("meet") == stopped("issued.csv, line 4: athlete 3 isn't entered")
    expect read_file("meet/issued.csv") == record
  })
}

table Damage | record: Str                        | message: Str {
  emptied    | ""                                 | "line 1: there's no column named display"
  stranger   | "display,athlete,label\nbib,9,X"   | "line 2: athlete 9 isn't entered"
  misspelled | "display,athlete,label\nbob,101,X" | "line 2: display bob isn't listed"
  blank      | "display,athlete,label\nbib,101,"  | "line 2: label is blank"
  twice      | "display,athlete,label\nbib,101,X\nbib,101,Y" | "line 3: athlete 101 already has a label for bib"
}

test "a damaged record is refused, and left alone" with scenarios {
  damage = each(Damage.all)
  with_example(() => {
    write_file("meet/issued.csv", damage.record)
    expect run_command("meet") == stopped("issued.csv, {damage.message}")
    expect read_file("meet/issued.csv") == damage.record
  })
}

test "a record that isn't UTF-8 is refused, and left alone" with scenarios {
  command = each("meet", "--dry-run meet")
  with_example(() => {
    record = concat(["display,athlete,label\nbib,103,M", [0xdc], "LLER\n"])
    write_file("meet/issued.csv", record)
    ran = run_command(command)
    expect ran.exit_code == 2 and ran.stdout == "" and ran.stderr.contains("meet/issued.csv")
    expect scenarios.read_file_bytes("meet/issued.csv") == record
  })
}

test "whatever fails, the record is the old one or the new one" with scenarios {
  with_example(() => {
    decide_cases()
    check_all_or_nothing("meet")
  })
}

test "two runs at once act as if one ran after the other" with scenarios {
  second = each("meet", "--dry-run meet")
  with_example(() => {
    decide_cases()
    check_concurrent("meet", second)
  })
}
