// What each form makes of a name, and what the flag says if no form will do.
import server/scenarios { CommandResult, run_command }
import ../main { add_rows, draw_final, with_entries, with_example, write_displays }

test "a cut leaves no hyphen dangling, and excuses no missing letter" with scenarios {
  with_entries(["Shelly-Ann Jo [Fraser-Pryce]", "Sha'Carri [Richardson]", "[Marta]"], () => {
    draw_final(3)
    write_displays([
      `caption,24,A-Za-z '-,family_name,{first} {family}|{family},`,
      `board,14,A-Z '-,all_names,{initials} {family:7}|{family},`,
      `lane,5,A-Z0-9 ,all_names,{family:3} {id},`,
    ])

    expect run_command("meet") == CommandResult {
      exit_code: 1,
      stdout: """
        display,athlete,name,label,problem
        caption,1,Shelly-Ann Jo Fraser-Pryce,Shelly-Ann FRASER-PRYCE,
        caption,2,Sha'Carri Richardson,Sha'Carri RICHARDSON,
        caption,3,Marta,MARTA,
        board,1,Shelly-Ann Jo Fraser-Pryce,SAJ FRASER,
        board,2,Sha'Carri Richardson,S RICHARD,
        board,3,Marta,MARTA,
        lane,1,Shelly-Ann Jo Fraser-Pryce,,no approved substitute for - (U+002D)
        lane,2,Sha'Carri Richardson,,no approved substitute for ' (U+0027)
        lane,3,Marta,MAR 3,

        """,
      stderr: "scoreboard-names: 2 cases need a human decision\n",
    }
  })
}

test "a flag says whether the forms are too long, give nothing or can't be shown" with scenarios {
  with_entries(["Hery [Andrianampoinimerina]", "[Marta]"], () => {
    draw_final(2)
    write_displays([
      `board,14,A-Z ,all_names,{given} {family},`,
      `lane,14,A-Z ,all_names,{family:6} {id},`,
    ])
    expect run_command("meet") == CommandResult {
      exit_code: 1,
      stdout: """
        display,athlete,name,label,problem
        board,1,Hery Andrianampoinimerina,,no approved form fits in 14 characters
        board,2,Marta,,every approved form has a field that would be blank
        lane,1,Hery Andrianampoinimerina,,ANDRIA 1 can't be shown: this display has no 1 (U+0031)
        lane,2,Marta,,MARTA 2 can't be shown: this display has no 2 (U+0032)

        """,
      stderr: "scoreboard-names: 4 cases need a human decision\n",
    }
  })
}

test "a name that no form can shorten enough is flagged" with scenarios {
  with_example(() => {
    add_rows("entries.csv", "109,Hery [Andrianampoinimerinat],\n")
    expect run_command("meet").stdout.ends_with(",,no approved form fits in 20 characters\n")
  })
}

test "a flag doesn't blame the width for a missing character or given name" with scenarios {
  with_example(() => {
    add_rows("entries.csv", "1,[Smith],\n")
    add_rows("displays.csv", "lane,14,A-Z ,all_names,\{family} \{id}\n")
    add_rows("displays.csv", "tv,14,A-Z ,all_names,\{given} \{family}\n")
    report = run_command("meet").stdout
    expect report.contains("lane,1,Smith,,SMITH 1 can't be shown: this display has no 1 (U+0031)\n")
    expect report.contains("tv,1,Smith,,every approved form has a field that would be blank\n")
  })
}
