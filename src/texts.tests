// What's left of a text without its spaces, in an order that doesn't depend on its encoding.
pub fn ink(text: Str) -> List<Char> {
  unicode.nfd(text).char_list().filter(c => not c.is_space()).sorted()
}

test "tidying loses nothing but spaces, and once is enough" (text: Text) {
  expect ink(tidy(text)) == ink(text)
  expect tidy(tidy(text)) == tidy(text)
}
