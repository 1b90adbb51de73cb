import unicode
import ./helpers { mark_pairs }

test "a space may be left out of a heat's name, or be one that can't be seen" {
  heat = each("100m heat 1", "100 M HEAT1", "100\u{a0}m  heat 1", "100\u{200b}m heat\u{2009}1")
  expect heat_or_event_key(heat) == heat_or_event_key("100 m heat 1")
  expect heat_or_event_key(heat)
    != heat_or_event_key(each("100 m heat 2", "100 m heat 1.", "200 m heat 1"))
}

test "every letter of a heat's name may be in either case" {
  expect heat_or_event_key("Großes Finale") == heat_or_event_key("GROSSES FINALE")
  for code in 0x41..0x2000 {
    letter = "{Char.of(u32(code)) else panic("it's a character")}"
    expect heat_or_event_key(unicode.upper(letter)) == heat_or_event_key(letter)
    expect heat_or_event_key(unicode.lower(letter)) == heat_or_event_key(letter)
  }
}

test "two marks in a heat's name are the same just if both are apostrophes or both are dashes" {
  (start, end) = each(("Men", "s 100 m"), ("Heat 1 ", " 2"), ("", "Final"), ("Final", ""))
  for pair in mark_pairs() {
    retyped = unicode.upper(start + pair.other + end)
    expect (heat_or_event_key(start + pair.one + end) == heat_or_event_key(retyped))
      == pair.are_one_mark
  }
}
