fn listed(characters: Str) -> Set<Char> { Set.of(characters.char_list()) }

test "a hyphen makes a range only between letters or digits" {
  expect read_characters("A-C0-2") == listed("ABC012")
  expect read_characters("A-C -.'") == listed("ABC -.'")
  expect read_characters("-AB-") == listed("AB-")
  expect read_characters("Z-A") fails BackwardRange { first: 'Z', last: 'A' }
}

test "a range leaves out the symbols that Unicode has among the letters" {
  expect read_characters("Ö-Ø") == listed("ÖØ")
  expect read_characters("Y-b") == listed("YZab")
}

test "an accent that's typed by itself belongs to its letter" {
  expect read_characters("E\u{301}") == listed("É")
}

test "a label fits by its characters, and not by its bytes" {
  display = Display { name: "bib", width: 4, characters: listed("ABÉ "), capitals: :all_names }
  expect display.fits(each("A", "ÉÉÉÉ", "AB A"))
  expect not display.fits(each("", " ", "ABABA", "ABC", "ab"))
}
