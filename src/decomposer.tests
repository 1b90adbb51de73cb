import unicode

test "accents and ligatures come apart, and letters such as ø don't" {
  expect Decomposer.decompose(["é", "ễ", "ĳ", "ø", "ł", "ß"])
    == ["e\u{301}", "e\u{302}\u{303}", "ij", "ø", "ł", "ß"]
}

test "Python and Stet agree on the Latin, Greek and Cyrillic letters" {
  var letters = List<Text>()
  for (first, last) in [(0x20, 0x52f), (0x1e00, 0x1fff)] {
    for code in first..=last {
      letters.push("{Char.of(u32(code)) else panic("it's a character")}")
    }
  }

  expect Decomposer.decompose(letters) == letters.map(letter => unicode.nfkd(letter))
}
