import ./casing { Substitute }
import ./names { Name }
import ./sheets { Mistake }

// Makes a small meet's files, with a row added to one of them. It's on line 3.
fn with_row(file: Str, row: Str) -> Sheets {
  Sheets {
    entries: sheet("entries", "athlete,name,preferred\n1,Femke [Bol],\n", file, row),
    heats: sheet("heats", "heat,athlete\nFinal,1\n", file, row),
    events: sheet("events", "event,athlete\n400 m,1\n", file, row),
    displays: sheet(
      "displays",
      "display,width,characters,capitals,forms\nbib,8,A-Z,all_names,\{family}\n",
      file,
      row,
    ),
    substitutes: sheet("substitutes", "letter,substitute\nø,o\n", file, row),
  }
}

fn sheet(file: Str, start: Str, changed_file: Str, row: Str) -> Sheet {
  Sheet { file, text: if file == changed_file { start + row } else { start } }
}

fn refusal(file: Str, row: Str) -> Text {
  _ = Meet.read(with_row(file, row)) catch e {
    expect e.file == file and e.line == 3
    return e.message
  }

  "(accepted)"
}

test "preferred spellings replace the name as it was entered" {
  athletes = Meet.read(with_row("entries", "2,[Мюллер],[Müller] | [Mueller]")).athletes
  expect athletes[0].spellings() == [Name.read("Femke [Bol]")]
  expect athletes[1].spellings() == [Name.read("[Müller]"), Name.read("[Mueller]")]
}

test "a heat is the same heat whatever its capitals and spacing" {
  expect Meet.read(with_row("heats", " FINAL , 1")).athletes[0].heats.size == 1
  expect Meet.read(with_row("heats", "Heat 1,1")).athletes[0].heats.size == 2
}

table HeatName | cell: Str      | heat: Int {
  plain        | "100 m heat 1" | 1
  unspaced     | "100m heat 1"  | 1
  shouted      | " 100 M HEAT1" | 1
  second       | "100 m heat 2" | 2
  final        | "Final"        | 3
  quoted       | `"final "`     | 3
}

table Runner | cell: Str | at: Int {
  femke      | "1"       | 0
  spaced     | " 1 "     | 0
  gina       | "11"      | 1
}

test "two athletes share a heat just if two rows of the file say so" (
  rows: List<(HeatName, Runner)>,
) {
  lines = rows.map(((name, runner)) => "{runner.cell},,{name.cell}\n")
  heats = Sheet { file: "heats", text: "athlete,lane,heat\n" + lines.join("") }
  athletes = Meet.read(Sheets { ..with_row("entries", "11,Gina [Day],"), heats }).athletes

  heats_of = [0, 1].map(at => {
    Set.of(rows.filter(row => row.1.at == at).map(row => row.0.heat))
  })

  expect athletes.map(athlete => athlete.heats.size) == heats_of.map(own => own.size)
  expect athletes[0].heats.has_any(athletes[1].heats) == heats_of[0].has_any(heats_of[1])
}

test "events are read and compared as heats are, and kept apart from them" (
  rows: List<(HeatName, Runner)>,
) {
  lines = rows.map(((name, runner)) => "{runner.cell},,{name.cell}\n").join("")
  plain = with_row("entries", "11,Gina [Day],")
  heats = Sheet { file: "heats", text: "athlete,lane,heat\n" + lines }
  events = Sheet { file: "events", text: "athlete,lane,event\n" + lines }
  in_heats = Meet.read(Sheets { ..plain, heats }).athletes
  in_events = Meet.read(Sheets { ..plain, events }).athletes
  for at, athlete in Meet.read(plain).athletes {
    expect in_events[at] == Athlete { ..athlete, events: in_heats[at].heats }
    expect in_heats[at].events == athlete.events
  }
}

test "a spreadsheet's export is read, with its own order of columns and its blank rows" {
  text = "\u{feff}name,team,preferred,athlete\r\nFemke [Bol],\"a, b\",,1\r\n,,,\r\n"
  plain = with_row("", "")
  expect Meet.read(Sheets { ..plain, entries: Sheet { file: "entries", text } }).athletes
    == Meet.read(plain).athletes
}

test "a row that drops spaces isn't mistaken for a blank row" {
  expect Meet.read(with_row("substitutes", " ,")).substitutes.for_letter(" ") == [Substitute("")]
}

test "a display follows none if the file has no column for that" {
  expect Meet.read(with_row("", "")).layouts[0].follows is none
}

test "a missing column is refused, even in a file with no rows" {
  heats = Sheet { file: "heats", text: each("", "round,athlete\n") }
  expect Meet.read(Sheets { ..with_row("", ""), heats }) fails Mistake {
    file: "heats",
    line: 1,
    message: "there's no column named heat",
  }
}

test refusal {
  "entries", "1,[Day],"                      => "athlete 1 is entered twice"
  "entries", " ,[Day],"                      => "athlete is blank"
  "entries", "2,[],"                         => `"[]" has no letter between its brackets`
  "entries", "2,[Day],O[Day]"                => `"O[Day]" has a bracket in the middle of a word`
  "entries", "2,[D\u{1b}ay],"                => "name has a line break or another control character"
  "entries", "2,[Day]"                       => "a row has a different number of cells than the header"
  "heats", "Final,2"                         => "athlete 2 isn't entered"
  "heats", ",1"                              => "heat is blank"
  "events", "400 m,2"                        => "athlete 2 isn't entered"
  "events", " ,1"                            => "event is blank"
  "events", "400 m,"                         => "athlete is blank"
  "events", "400\u{1b}m,1"                   => "event has a line break or another control character"
  "events", "400 m"                          => "a row has a different number of cells than the header"
  "displays", `bib,9,A-Z,all_names,{family}` => "display bib is listed twice"
  "displays", `tv,0,A-Z,all_names,{family}`  => "width: must be at least 1"
  "displays", `tv,9,A-Z,upper,{family}`      => "capitals: must be one of the allowed values (all_names, family_name, as_entered)"
  "displays", `tv,9,Z-A,all_names,{family}`  => "the range Z-A runs backward"
  "displays", `tv,9,A-Z,all_names,`          => "forms is blank"
  "displays", `tv,9,A-Z,all_names,{id`       => `"{id" has an unmatched brace`
  "displays", `tv,9,A-Z,all_names,{id}.`     => `"{id}." has a character that the display doesn't`
  "substitutes", "ł,"                        => "a letter can't be deleted, so its substitute can't be blank"
}
