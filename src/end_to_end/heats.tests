// Telling apart athletes who share a heat, and those who are unplaced.
import server/scenarios { CommandResult, read_file, run_command, write_file }
import ../main { add_rows, draw_final, example_report, plain_bib, shown, with_example, with_meet }

test "a slip in a heat's spacing doesn't give two heat-mates one label" with scenarios {
  with_example(() => {
    write_file("meet/heats.csv", "heat,athlete\n100 m heat 1,106\n100m heat 1,107\n")
    expect run_command("meet").stdout == example_report
  })
}

test "the kind of apostrophe or dash in a heat's name doesn't split it in two" with scenarios {
  entered = ["John [Smith]", "Jane [Smith]", "Jin [Kim]", "Jun [Kim]", "Jo [Lee]", "Jay [Lee]"]
  with_meet(entered, plain_bib, () => {
    add_rows("heats.csv", "Men's 100 m,1\nMen’s 100 m,2\nSemi-final 1,3\nSemi–final 1,4\n")
    add_rows("heats.csv", "Heat 1-12,5\nHeat 11-2,6\n")
    expect run_command("--dry-run meet") == CommandResult {
      exit_code: 1,
      stdout: """
        display,athlete,name,label,problem
        bib,1,John Smith,,SMITH could also mean 2 in the same heat
        bib,2,Jane Smith,,SMITH could also mean 1 in the same heat
        bib,3,Jin Kim,,KIM could also mean 4 in the same heat
        bib,4,Jun Kim,,KIM could also mean 3 in the same heat
        bib,5,Jo Lee,LEE,
        bib,6,Jay Lee,LEE,

        """,
      stderr: "scoreboard-names: 4 cases need a human decision\n",
    }
  })
}

const punctuated_caption = `caption,20,A-Za-z '’–-,family_name,{family}|{name}`

test "heat-mates aren't told apart by the kind of apostrophe, but keep theirs" with scenarios {
  entered = ["Sean [O'Day]", "Liam [O’Day]", "Pat [ODay]", "Ann [Day-Li]", "Eve [Day–Li]"]
  with_meet(entered, punctuated_caption, () => {
    draw_final(5)
    expect run_command("meet") == CommandResult {
      exit_code: 0,
      stdout: """
        display,athlete,name,label,problem
        caption,1,Sean O'Day,Sean O'DAY,
        caption,2,Liam O’Day,Liam O’DAY,
        caption,3,Pat ODay,ODAY,
        caption,4,Ann Day-Li,Ann DAY-LI,
        caption,5,Eve Day–Li,Eve DAY–LI,

        """,
    }

    expect read_file("meet/issued.csv") == """
      display,athlete,label
      caption,1,Sean O'DAY
      caption,2,Liam O’DAY
      caption,3,ODAY
      caption,4,Ann DAY-LI
      caption,5,Eve DAY–LI

      """
  })
}

test "heat-mates' issued labels are withheld if only their apostrophes differ" with scenarios {
  with_meet(["Sean [O'Day]", "Liam [O’Day]"], punctuated_caption, () => {
    draw_final(2)
    record = "display,athlete,label\ncaption,1,O'DAY\ncaption,2,O’DAY\n"
    write_file("meet/issued.csv", record)
    expect run_command("meet") == CommandResult {
      exit_code: 1,
      stdout: """
        display,athlete,name,label,problem
        caption,1,Sean O'Day,,O'DAY was also issued to 2 in the same heat
        caption,2,Liam O’Day,,O’DAY was also issued to 1 in the same heat

        """,
      stderr: "scoreboard-names: 2 cases need a human decision\n",
    }

    expect read_file("meet/issued.csv") == record
  })
}

test "heat-mates aren't told apart by an invisible character or a Greek capital" with scenarios {
  (one, other) = each(("Smith", "Smi\u{ad}th"), ("Παΐσιος", "ΠΑΪ\u{301}ΣΙΟΣ"))
  expect shown(["[{one}]", "[{other}]"], "A-Za-zΆ-ώ\u{ad}\u{301},as_entered,\{family}")
    == ["{one} could also mean 2 in the same heat", "{other} could also mean 1 in the same heat"]
}

test "a label that could mean someone else waits until the athlete is in a heat" with scenarios {
  with_meet(["John [Smith]", "Jane [Smith]", "Tom [Smith]", "Femke [Bol]"], plain_bib, () => {
    expect run_command("meet") == CommandResult {
      exit_code: 1,
      stdout: """
        display,athlete,name,label,problem
        bib,1,John Smith,,SMITH could also mean 2 once heats are drawn
        bib,2,Jane Smith,,SMITH could also mean 1 once heats are drawn
        bib,3,Tom Smith,T SMITH,
        bib,4,Femke Bol,BOL,

        """,
      stderr: "scoreboard-names: 2 cases need a human decision\n",
    }

    expect read_file("meet/issued.csv") == "display,athlete,label\nbib,3,T SMITH\nbib,4,BOL\n"

    add_rows("heats.csv", "Heat 1,1\nHeat 1,4\n")
    expect run_command("meet") == CommandResult {
      exit_code: 1,
      stdout: """
        display,athlete,name,label,problem
        bib,1,John Smith,SMITH,
        bib,2,Jane Smith,,SMITH could also mean 1 once heats are drawn
        bib,3,Tom Smith,T SMITH,
        bib,4,Femke Bol,BOL,

        """,
      stderr: "scoreboard-names: 1 case needs a human decision\n",
    }

    add_rows("heats.csv", "Heat 2,2\nHeat 2,3\n")
    expect run_command("meet") == CommandResult {
      exit_code: 0,
      stdout: """
        display,athlete,name,label,problem
        bib,1,John Smith,SMITH,
        bib,2,Jane Smith,J SMITH,
        bib,3,Tom Smith,T SMITH,
        bib,4,Femke Bol,BOL,

        """,
    }
  })
}

const narrow_bib = `bib,6,A-Z,all_names,{family}|{family:6}`

test "for the unplaced, issued labels stay, and cuts and missing letters count" with scenarios {
  entered = ["John [Smith]", "Jane [Smith]", "Ann [Martin]", "Ana [Martinez]", "Paweł [Smith]"]
  with_meet(entered, narrow_bib, () => {
    write_file("meet/issued.csv", "display,athlete,label\nbib,1,SMITH\nbib,2,SMITH\n")
    expect run_command("meet") == CommandResult {
      exit_code: 1,
      stdout: """
        display,athlete,name,label,problem
        bib,1,John Smith,SMITH,
        bib,2,Jane Smith,SMITH,
        bib,3,Ann Martin,MARTIN,
        bib,4,Ana Martinez,,MARTIN could also mean 3 once heats are drawn
        bib,5,Paweł Smith,,no approved substitute for ł (U+0142)

        """,
      stderr: "scoreboard-names: 2 cases need a human decision\n",
    }
  })
}

test "an unplaced athlete isn't given a label that the same run gives to another" with scenarios {
  with_meet(["Ann [Martin]", "Ana [Martinez]"], narrow_bib, () => {
    add_rows("heats.csv", "Heat 1,2\n")
    first = run_command("meet")
    expect first.stdout == """
      display,athlete,name,label,problem
      bib,1,Ann Martin,,MARTIN could also mean 2 once heats are drawn
      bib,2,Ana Martinez,MARTIN,

      """

    expect run_command("meet") == first
  })
}
