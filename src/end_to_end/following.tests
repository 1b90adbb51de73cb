// A display that copies the labels of another.
import server/scenarios { CommandResult, read_file, run_command, write_file }
import ../main { add_rows, short_bib, stopped, with_entries, write_displays, write_events }

const leading_bib = `bib,8,A-Z -,all_names,{family}|{given:1} {family}|{family:8},`
const narrow_board = `board,14,A-Z .-,all_names,{given:1}. {family}|{family:14},`
const wide_board = `board,16,A-Za-z .-,as_entered,{name}|{given:1}. {family},`

test "a display copies the labels of the one that it follows, letter for letter" with scenarios {
  with_entries(["Shelly-Ann [Fraser-Pryce]", "Jörg [Müller]", "Femke [Bol]"], () => {
    write_displays([leading_bib, `caption,24,A-Za-zÀ-ž .-,family_name,{name},`, wide_board + "bib"])
    add_rows("heats.csv", "Relay 1,1\nRelay 1,2\n")
    add_rows("substitutes.csv", "ü,ue\n")
    expect run_command("meet") == CommandResult {
      exit_code: 0,
      stdout: """
        display,athlete,name,label,problem
        bib,1,Shelly-Ann Fraser-Pryce,FRASER-P,
        bib,2,Jörg Müller,MUELLER,
        bib,3,Femke Bol,BOL,
        caption,1,Shelly-Ann Fraser-Pryce,Shelly-Ann FRASER-PRYCE,
        caption,2,Jörg Müller,Jörg MÜLLER,
        caption,3,Femke Bol,Femke BOL,
        board,1,Shelly-Ann Fraser-Pryce,FRASER-P,
        board,2,Jörg Müller,MUELLER,
        board,3,Femke Bol,BOL,

        """,
    }
  })
}

test "cases that are settled for the bib are settled for the board, and stay so" with scenarios {
  with_entries(["John [Smith]", "Jane [Smith]", "Paweł [Nowak]", "Femke [Bol]"], () => {
    write_displays([leading_bib, narrow_board + "bib"])
    for id in 1..=4 { add_rows("heats.csv", "Relay 1,{id}\n") }
    expect run_command("meet") == CommandResult {
      exit_code: 1,
      stdout: """
        display,athlete,name,label,problem
        bib,1,John Smith,,SMITH could also mean 2 in the same heat
        bib,2,Jane Smith,,SMITH could also mean 1 in the same heat
        bib,3,Paweł Nowak,,no approved substitute for ł (U+0142)
        bib,4,Femke Bol,BOL,
        board,1,John Smith,,J. SMITH could also mean 2 in the same heat
        board,2,Jane Smith,,J. SMITH could also mean 1 in the same heat
        board,3,Paweł Nowak,,no approved substitute for ł (U+0142)
        board,4,Femke Bol,BOL,

        """,
      stderr: "scoreboard-names: 6 cases need a human decision\n",
    }

    expect read_file("meet/issued.csv") == "display,athlete,label\nbib,4,BOL\nboard,4,BOL\n"

    add_rows("issued.csv", "bib,1,JO SMITH\nbib,2,JA SMITH\nbib,3,NOWAK\n")
    settled = """
      display,athlete,name,label,problem
      bib,1,John Smith,JO SMITH,
      bib,2,Jane Smith,JA SMITH,
      bib,3,Paweł Nowak,NOWAK,
      bib,4,Femke Bol,BOL,
      board,1,John Smith,JO SMITH,
      board,2,Jane Smith,JA SMITH,
      board,3,Paweł Nowak,NOWAK,
      board,4,Femke Bol,BOL,

      """

    expect run_command("meet") == CommandResult { exit_code: 0, stdout: settled }

    // The copies outlast a change to the original, and then the loss of the column.
    record = read_file("meet/issued.csv") else panic("it was saved")
    write_file("meet/issued.csv", record.replace("bib,4,BOL", "bib,4,F BOL"))
    expect run_command("meet").stdout == settled.replace("bib,4,Femke Bol,", "bib,4,Femke Bol,F ")

    write_file("meet/issued.csv", record)
    write_file("meet/displays.csv", "display,width,characters,capitals,forms\n")
    for row in [leading_bib, narrow_board] { add_rows("displays.csv", row.trim_suffix(",") + "\n") }
    expect run_command("meet") == CommandResult { exit_code: 0, stdout: settled }
  })
}

test "an athlete with nothing to copy gets the display's own forms" with scenarios {
  with_entries(["John [Smith]", "Jane [Smith]", "Femke [Bol]", "Lieke [Klaver]"], () => {
    write_displays([leading_bib, wide_board + "bib"])
    write_events("Relay,1\nRelay,2\nRelay,3\nRelay,4\n")
    write_file("meet/issued.csv", "display,athlete,label\nboard,3,Femke Bol\n")
    expect run_command("meet") == CommandResult {
      exit_code: 1,
      stdout: """
        display,athlete,name,label,problem
        bib,1,John Smith,,SMITH could also mean 2 in the same event
        bib,2,Jane Smith,,SMITH could also mean 1 in the same event
        bib,3,Femke Bol,BOL,
        bib,4,Lieke Klaver,KLAVER,
        board,1,John Smith,John Smith,
        board,2,Jane Smith,Jane Smith,
        board,3,Femke Bol,Femke Bol,
        board,4,Lieke Klaver,KLAVER,

        """,
      stderr: "scoreboard-names: 2 cases need a human decision\n",
    }
  })
}

test "a display may follow one that follows another, and a dry run saves no copy" with scenarios {
  sign = `sign,20,A-Za-z .-,family_name,{name},board`
  with_entries(["[Li] Wei", "[Li] Wen", "Femke [Bol]"], () => {
    write_displays([leading_bib, wide_board + "bib", sign])
    write_events("100 m,1\nShot put,2\n400 m,3\n")
    write_file("meet/issued.csv", "display,athlete,label\nboard,3,F. Bol\n")
    bibs = "display,athlete,name,label,problem\nbib,1,Li Wei,LI,\nbib,2,Li Wen,LI,\n"
    expect run_command("--dry-run meet") == CommandResult {
      exit_code: 0,
      stdout: bibs + """
        bib,3,Femke Bol,BOL,
        board,1,Li Wei,LI,
        board,2,Li Wen,LI,
        board,3,Femke Bol,F. Bol,
        sign,1,Li Wei,LI,
        sign,2,Li Wen,LI,
        sign,3,Femke Bol,F. Bol,

        """,
    }

    write_displays([leading_bib, wide_board, sign])
    expect run_command("meet") == CommandResult {
      exit_code: 0,
      stdout: bibs + """
        bib,3,Femke Bol,BOL,
        board,1,Li Wei,Li Wei,
        board,2,Li Wen,Li Wen,
        board,3,Femke Bol,F. Bol,
        sign,1,Li Wei,Li Wei,
        sign,2,Li Wen,Li Wen,
        sign,3,Femke Bol,F. Bol,

        """,
    }
  })
}

test "a label that's withheld, or that a pair is warned of, isn't copied" with scenarios {
  with_entries(["John [Smith]", "Jane [Smith]", "Jin [Kim]", "Jun [Kim]", "Al [Day]"], () => {
    write_displays([leading_bib, wide_board + "bib"])
    add_rows("heats.csv", "Final,1\nFinal,2\n")
    write_events("Mile,3\nMile,4\n")
    write_file("meet/issued.csv", "display,athlete,label\nbib,1,SMITH\nbib,2,SMITH\n")
    add_rows("issued.csv", "bib,3,KIM\nbib,4,KIM\nbib,5,A. DAY\n")
    expect run_command("meet").stdout == """
      display,athlete,name,label,problem
      bib,1,John Smith,,SMITH was also issued to 2 in the same heat
      bib,2,Jane Smith,,SMITH was also issued to 1 in the same heat
      bib,3,Jin Kim,KIM,KIM was also issued to 4 in the same event
      bib,4,Jun Kim,KIM,KIM was also issued to 3 in the same event
      bib,5,Al Day,,the issued label A. DAY doesn't fit this display
      board,1,John Smith,John Smith,
      board,2,Jane Smith,Jane Smith,
      board,3,Jin Kim,Jin Kim,
      board,4,Jun Kim,Jun Kim,
      board,5,Al Day,Al Day,

      """
  })
}

test "following a display that isn't listed above stops the run" with scenarios {
  name = each("bib", "board", "sign")
  with_entries(["Femke [Bol]"], () => {
    write_displays([narrow_board + name, leading_bib])
    expect run_command("meet")
      == stopped("displays.csv, line 2: display {name} isn't listed above this one")

    expect read_file("meet/issued.csv") is none
  })
}

test "a header of Follows stops the run, where one of Notes is ignored" with scenarios {
  with_entries(["Femke [Bol]"], () => {
    header = "display,width,characters,capitals,forms"
    board = `board,14,A-Z ,all_names,{name},bib`
    write_file("meet/displays.csv", "{header},Follows\n{short_bib},\n{board}\n")
    expect run_command("meet")
      == stopped(`displays.csv, line 1: the column "Follows" has to be named follows`)

    expect read_file("meet/issued.csv") is none

    write_file(
      "meet/displays.csv",
      "{header},follows,Notes\n{short_bib},,front\n{board},north end\n",
    )
    expect run_command("meet") == CommandResult {
      exit_code: 0,
      stdout: "display,athlete,name,label,problem\nbib,1,Femke Bol,BOL,\nboard,1,Femke Bol,BOL,\n",
    }
  })
}
