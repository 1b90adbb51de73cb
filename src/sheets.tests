import unicode

data NumberRow { number: Int }
NumberRow is csv.Csv

fn numbers_in(text: Str) -> List<Int> {
  var numbers = List<Int>()
  Sheet { file: "sheet", text }.each_row<NumberRow>(row => numbers.push(row.number))
  numbers
}

table Note     | text: Str | is_whole: Bool {
  blank        | ""        | true
  plain        | "a"       | true
  tabbed       | "a\tb"    | true
  quoted       | `"a, b"`  | true
  quoted_ditto | `""""`    | true
  ditto        | `"`       | false
  opened       | `"a`      | false
  closed       | `a"`      | false
}

type Notes = List<Note> where 1 <= it.size <= 5

test "every line is read as a row of its own, or else the file is refused" (notes: Notes) {
  is_note_first = each(true, false)
  lines = List.filled_by(notes.size, at => {
    number = if at == 0 { "number" } else { "{at}" }
    if is_note_first { "{notes[at].text},{number}" } else { "{number},{notes[at].text}" }
  })

  text = lines.join(each("\n", "\r\n"))
  if notes.all(note => note.is_whole) {
    expect numbers_in(text) == List.filled_by(notes.size - 1, at => at + 1)
  } else {
    expect numbers_in(text) fails Mistake { .. }
  }
}

test "any kind of line break is refused, at the line where its cell starts" {
  (template, line) = each(
    ("number,@\n1,\n", 1),
    ("\n\n@,number\n", 3),
    ("number,note\n1,@", 2),
    ("number,\n1,\n\n2,@\n3,@\n", 4),
    ("number,note\n,@\n", 2),
  )

  cell = "\"{each("", "a")}{each("\n", "\r\n", "\r")}\""
  _ = numbers_in(template.replace("@", cell)) catch e {
    expect e.line == line and e.message.contains("line break")
    return
  }

  panic("it was accepted")
}

test "a line break in a column that's read is reported first, and by the column's name" {
  expect numbers_in("note,number\n\"a\nb\",\"1\n\"\n") fails Mistake {
    file: "sheet",
    line: 2,
    message: "number has a line break or another control character",
  }
}

data LaneRow { number: Int, lane: Text = "" }
LaneRow is csv.Csv

fn lanes_in(text: Str) -> List<Text> {
  var lanes = List<Text>()
  Sheet { file: "sheet", text }.each_row<LaneRow>(row => lanes.push(row.lane), optional: ["lane"])
  lanes
}

test "a column that may be left out is read or refused, whatever its capitals and outer spaces" (
  capitals: [Bool; 4],
) {
  var name = copy each("", " ", "\u{a0} ")
  for at, letter in "lane".char_list() {
    name.push_char(if capitals[at] { unicode.upper_char(letter) } else { letter })
  }

  name.add(each("", "  ", "\u{3000}"))
  if name == "lane" {
    expect lanes_in("number,{name}\n1,4\n") == ["4"]
  } else {
    // That's so even with no rows, or beside the real column.
    (text, line) = each(("number,@\n1,4\n", 1), ("\n@,number\n", 2), ("number,lane,@\n1,,4\n", 1))
    expect lanes_in(text.replace("@", name)) fails Mistake {
      file: "sheet",
      line,
      message: "the column \"{name}\" has to be named lane",
    }
  }
}

test "any other unknown column is ignored" {
  name = each("lanes", "la ne", "lane.", "Notes", "", " ", "Number")
  expect lanes_in("number,{name}\n1,4\n") == [""]
}
