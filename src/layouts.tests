import ./sheets { Mistake }

// Reads the displays bib, big board, sign and tv, of which sign has this cell for `follows`.
fn read_following(cell: Str) -> List<Size?> {
  rows = [("bib", ""), ("big board", "bib"), ("sign", cell), ("tv", "")].map(
    ((name, follows)) => "{follows},{name},8,A-Z,all_names,\{family}\n"
  )
  text = "follows,display,width,characters,capitals,forms\n" + rows.join("")
  read_layouts(Sheet { file: "displays", text }).map(layout => layout.follows)
}

test "a display follows one that's above it, or none if its cell is blank" {
  expect read_following("bib") == [none, 0, 0, none]
  expect read_following(each("big board", " big  board ")) == [none, 0, 1, none]
  expect read_following(each("", " ", "\u{a0}")) == [none, 0, none, none]
}

test "a display can't follow itself, one that's below it or one that's unknown" {
  name = each("sign", "tv", "caption", "BIB", "bigboard")
  expect read_following(name) fails Mistake {
    file: "displays",
    line: 4,
    message: "display {name} isn't listed above this one",
  }
}

test "a control character is refused in a column that could have been left out" {
  expect read_following("bib\t") fails Mistake {
    file: "displays",
    line: 4,
    message: "follows has a line break or another control character",
  }
}
