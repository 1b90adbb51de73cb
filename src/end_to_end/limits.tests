// The slips and surprises that README.md lists under "Limits", which stay as they're built.
import server/scenarios { run_command, write_file }
import ../main {
  add_rows, draw_final, short_bib, shown, stopped, with_entries, with_meet, write_displays,
}

test "a stray space in a substitute is kept, or its row is passed over" with scenarios {
  expect shown(["[Wałęsa]"], `A-Z ,all_names,{family}`, "ł, l\n") == ["WA LESA"]
  expect shown(["[Müller]"], `A-Z,all_names,{family}`, "ü,ue \n") == ["MULLER"]
}

test "a file whose name has a capital is taken for no file" with scenarios {
  with_meet(["John [Smith]", "Jane [Smith]"], short_bib, () => {
    add_rows("heats.csv", "Heat 1,1\nHeat 2,2\n")
    without = run_command("--dry-run meet")
    write_file("meet/Events.csv", "event,athlete\nMile,1\nMile,2\n")
    write_file("meet/Issued.csv", "display,athlete,label\nbib,1,JOHN\n")
    expect without.exit_code == 0 and run_command("meet") == without
  })
}

test "a range leaves out marks, and an accent right after one widens it" with scenarios {
  expect shown(["[ใจดี]"], `ก-๙,all_names,{family}`)
    == ["no approved substitute for ดี (U+0E14 U+0E35)"]

  expect shown(["[Sørensen]"], "A-Za-z\u{301},as_entered,\{family}") == ["Sørensen"]
}

test "two ignored columns with one name stop the run" with scenarios {
  with_meet(["Femke [Bol]"], short_bib, () => {
    write_file("meet/heats.csv", "heat,athlete,date,date\n")
    expect run_command("meet") == stopped("heats.csv, line 1: two columns have the same name")
  })
}

test "a line of the record that's cut short is trusted" with scenarios {
  with_meet(["John [Smith]"], short_bib, () => {
    write_file("meet/issued.csv", "display,athlete,label\nbib,1,SMI")
    expect run_command("meet").stdout.ends_with("\nbib,1,John Smith,SMI,\n")
  })
}

test "following spreads a clash to the follower" with scenarios {
  with_entries(["John [Smith]", "Jane [Smith]"], () => {
    write_displays(["{short_bib},", `board,14,A-Z ,all_names,{name},bib`])
    add_rows("heats.csv", "Heat 1,1\nHeat 2,2\n")
    expect run_command("meet").exit_code == 0
    draw_final(2)
    expect run_command("meet").stdout == """
      display,athlete,name,label,problem
      bib,1,John Smith,,SMITH was also issued to 2 in the same heat
      bib,2,Jane Smith,,SMITH was also issued to 1 in the same heat
      board,1,John Smith,,SMITH was also issued to 2 in the same heat
      board,2,Jane Smith,,SMITH was also issued to 1 in the same heat

      """
  })
}

test "a copy may be a heat-mate's real name" with scenarios {
  with_entries(["Ana [Martinez]", "Eva [Martin]"], () => {
    write_displays(["{short_bib},", `board,14,A-Z,all_names,{family},bib`])
    write_file("meet/issued.csv", "display,athlete,label\nbib,1,MARTIN\n")
    draw_final(2)
    expect run_command("meet").stdout.ends_with("""
      board,1,Ana Martinez,MARTIN,
      board,2,Eva Martin,,MARTIN could also mean 1 in the same heat

      """)
  })
}
