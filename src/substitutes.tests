// A letter's substitutes, as they'd be written before a small letter.
fn Substitutes.written_for(self, letter: Str) -> List<Text> {
  @for_letter(letter).map(substitute => substitute.in_case_of(letter, in_capitals: false))
}

test "a row serves both cases of its letter" {
  var substitutes = Substitutes()
  substitutes.add("þ", "th")
  substitutes.add("Ł", "L")
  expect substitutes.written_for("þ") == ["th"] and substitutes.written_for("Þ") == ["Th"]
  expect substitutes.written_for("Ł") == ["L"] and substitutes.written_for("ł") == ["l"]
  expect substitutes.written_for("ø") == []
}

test "a row serves both cases of every letter that has them" {
  for code in 0..0x20000 {
    c = Char.of(u32(code)) else continue
    letter = unicode.nfc("{c}")
    small = unicode.nfc(unicode.lower(letter))
    capital = unicode.nfc(unicode.upper(letter))
    for (listed, wanted) in [(letter, small), (small, letter), (capital, letter)] {
      if listed == wanted or unicode.grapheme_count(listed) != 1 { continue }
      var substitutes = Substitutes()
      substitutes.add(listed, "1")
      expect substitutes.written_for(wanted) == ["1"]
    }
  }
}

test "TH, Th and th are one substitute for every letter with a case, and three for any other" {
  for code in 0..0x20000 {
    letter = unicode.nfc("{Char.of(u32(code)) else continue}")
    if unicode.grapheme_count(letter) != 1 { continue }
    is_capital = letter.chars.any(c => unicode.is_upper(c) or unicode.lower_char(c) != c)
    is_small = letter.chars.any(c => unicode.is_lower(c) or unicode.upper_char(c) != c)
    var substitutes = Substitutes()
    for written in ["TH", "Th", "th"] { substitutes.add(letter, written) }
    expect substitutes.written_for(letter).join(" ")
      == if is_capital { "Th Th Th" } else if is_small { "th th th" } else { "TH Th th" }
  }
}

test "a letter's own rows come in order, and replace those of its other case" {
  var substitutes = Substitutes()
  substitutes.add("æ", "ae")
  substitutes.add("Æ", "Ä")
  substitutes.add("Æ", "AE")
  expect substitutes.written_for("Æ") == ["Ä", "Ae"]
}

test "the table may drop punctuation, but never a letter, an accent or a digit" {
  var substitutes = Substitutes()
  expect substitutes.add(each("'", "-", " ", "’", "´"), each("", " ")) succeeds
  expect substitutes.add(
    each("ø", "ь", "ʻ", "\u{301}", "2"),
    each("", " ", "\u{200b}"),
  ) fails SubstituteError.deletes_a_letter
}

test "a letter or a digit can't become just punctuation, an accent or something invisible" {
  var substitutes = Substitutes()
  expect substitutes.add(
    each("ł", "Ł", "é", "苏", "2"),
    each("-", "'", "?", "- -", "\u{301}", "\u{ad}", "\u{3164}"),
  ) fails SubstituteError.hides_a_letter
}

test "no letter, vowel mark or numeral of any script can become a hyphen" {
  var substitutes = Substitutes()
  for code in 0..0x20000 {
    c = Char.of(u32(code)) else continue
    is_letter = unicode.category(c) is :spacing_mark | :letter_number
      or (unicode.category(c) is :nonspacing_mark and code > 0x362)
      or unicode.nfkd("{c}").chars.any(part => unicode.is_letter(part) or unicode.is_digit(part))

    if is_letter and not unicode.is_default_ignorable(c) {
      expect substitutes.add("{c}", "-") fails SubstituteError.hides_a_letter
      expect substitutes.add("{c}", "") fails SubstituteError.deletes_a_letter
      expect substitutes.add("{c}", "x") succeeds
    }
  }
}

test "an apostrophe may be part of a substitute, or stand for a letter such as ь" {
  var substitutes = Substitutes()
  expect substitutes.add("ŋ", "n'") succeeds
  expect substitutes.add(each("ь", "Ъ", "ʻ", "ʼ"), "'") succeeds
  expect substitutes.add("ъ", each("’", "''", "\"")) succeeds
}

test "a row is for one letter, however it's encoded" {
  var substitutes = Substitutes()
  expect substitutes.add(each("", "oe"), "x") fails SubstituteError.not_one_letter
  substitutes.add("u\u{308}", "ue")
  expect substitutes.written_for("\u{fc}") == ["ue"]
}
