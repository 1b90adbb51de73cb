// Tells letters, accents and punctuation apart.
import unicode

// A letter is what a reader takes for one, so it includes its accents.
pub fn letters_of(text: Str) -> List<Text> {
  claim result.flat_map(letter => letter.bytes) == text

  var letters = List<Text>(), rest = text
  while not rest.is_empty() {
    letter = unicode.first_graphemes(rest, 1)
    letters.push(letter)
    rest = rest[letter.size..]
  }

  letters
}

// Unicode never composes these compound vowels, so a tidy name has each one as its two halves.
const tibetan_vowels: List<Text> = [
  "\u{f71}\u{f72}",
  "\u{f71}\u{f74}",
  "\u{f71}\u{f80}",
  "\u{fb2}\u{f80}",
  "\u{fb3}\u{f80}",
]

// Returns the compound vowel that tidy text starts with. That's a vowel sign that Unicode gives two
// halves, as the o of Bengali has an e and an a. No other mark in tidy text decomposes. Unicode
// counts those of Thai, Lao and Kirat Rai as letters, and not as marks.
pub fn compound_vowel_at(text: Str) -> Text? {
  claim if result is some(vowel) { text.starts_with(vowel) }

  c = try text.chars.first()
  is_mark =
    unicode.category(c).label[0] == 'M' or c is '\u{e33}' | '\u{eb3}' | '\u{16d68}'..='\u{16d6a}'

  if not is_mark { return none }
  if unicode.nfkd("{c}") != "{c}" { return "{c}" }
  tibetan_vowels.first_where(vowel => text.starts_with(vowel))
}

// Cuts a letter before and after each compound vowel, so most letters are one piece.
pub fn pieces_of(letter: Str) -> List<Text> {
  claim result.flat_map(piece => piece.bytes) == letter

  var pieces = List<Text>(), piece = "", rest = letter
  while rest.chars.first() is some(c) {
    invariant pieces.flat_map(done => done.bytes) + piece.bytes + rest.bytes == letter

    if compound_vowel_at(rest) is some(vowel) {
      if not piece.is_empty() { pieces.push(replace(edit piece, "")) }
      rest = rest[vowel.size..]
      pieces.push(vowel)
    } else {
      piece.push_char(c)
      rest = rest[c.utf8_size()..]
    }
  }

  if not piece.is_empty() { pieces.push(piece) }
  pieces
}

// Only the accents of Latin, Greek and Cyrillic may be left off. Other combining marks, such as the
// vowels of Thai or the small letters from U+0363 on, are letters in their own right.
pub fn is_accent(c: Char) -> Bool { c is '\u{300}'..='\u{344}' | '\u{346}'..='\u{362}' }

// Returns true for what a cut won't end with: a space, a punctuation mark or any symbol.
pub fn is_gap(c: Char) -> Bool { c == ' ' or unicode.is_punctuation_or_symbol(c) }

// Returns true for a space, a hyphen, an apostrophe and the like. Unlike `is_gap`, it leaves out a
// symbol that stands for a letter, such as ⓐ. This decides what spelling may delete, where a cut is
// allowed to lose letters.
pub fn is_punctuation(letter: Str) -> Bool {
  letter.char_list().all(c => is_gap(c)) and not has_letter(letter)
}

// Returns true if the text has a letter or a digit that can be seen.
pub fn is_legible(text: Str) -> Bool {
  text.char_list().any(c => {
    (unicode.is_letter(c) or unicode.is_digit(c)) and not unicode.is_default_ignorable(c)
  })
}

// Also counts what stands for a letter or a digit: a mark that isn't an accent, a numeral such as
// Ⅲ, or a symbol such as ⓐ.
pub fn has_letter(text: Str) -> Bool {
  unicode.nfkd(text).char_list().any(c => {
    unicode.category(c).label[0] is 'L' | 'M' | 'N'
      and not is_accent(c)
      and not unicode.is_default_ignorable(c)
  })
}

// Returns true for the ways in which people type an apostrophe, or a double one.
pub fn is_apostrophe(text: Str) -> Bool {
  text.char_list().all(c => c is '\'' | '‘' | '’' | '`' | '´' | '′' | '"' | '”' | '\u{2033}')
}

// Unicode counts these as letters, but Latin text writes them as apostrophes: the Cyrillic soft and
// hard signs, and those from ʹ to ʿ, which include the Hawaiian ʻokina.
pub fn is_apostrophe_letter(letter: Str) -> Bool {
  letter.char_list().all(c => c is 'ь' | 'Ь' | 'ъ' | 'Ъ' | '\u{2b9}'..='\u{2bf}')
}
