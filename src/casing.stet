// Decides the case of a substitute. That comes from the letter that it replaces, and not its row:
//
//   A letter with no case              gets its row as written   苏 is Su
//   A small letter                     gets small letters        Sæther is Saether
//   A capital before a small letter    gets one capital          Þór is Thor
//   Any other capital                  gets all capitals         ÞÓR is THOR
//
// Half a capital, such as ǅ, gets one capital whatever comes next. Where the display asks for
// capitals, everything is in capitals.
import unicode

// What a row of the table gives for its letter. It's made small once, and not at each use.
pub type Substitute { as_written: Text, small: Text }

pub fn Substitute.new(written: Str) -> Substitute {
  // The end of a substitute isn't the end of a word, where Σ would become ς.
  Substitute { as_written: unicode.nfc(written), small: in_small(written.replace("Σ", "σ")) }
}

// `in_capitals` is true if the display asks for capitals, or `needs_all_capitals` does.
pub fn Substitute.in_case_of(self, letter: Str, in_capitals: Bool) -> Text {
  if is_capital(letter) {
    capitals_if(in_capitals, with_one_capital(@small))
  } else if is_small(letter) {
    capitals_if(in_capitals, @small)
  } else {
    capitals_if(in_capitals, @as_written)
  }
}

// Returns true for a whole capital that no small letter follows.
pub fn needs_all_capitals(letters: [Text], at: Size) -> Bool {
  letters.get(at) is some(letter)
    and letter.char_list().any(c => unicode.is_upper(c))
    and not (letters.get(at + 1) is some(next) and next.char_list().any(c => unicode.is_lower(c)))
}

pub fn capitals_if(in_capitals: Bool, text: Str) -> Text {
  if in_capitals { unicode.nfc(unicode.upper(text)) } else { text }
}

pub fn in_small(text: Str) -> Text { unicode.nfc(unicode.lower(text)) }

fn is_capital(letter: Str) -> Bool {
  letter.chars.any(c => unicode.is_upper(c) or unicode.category(c) == :titlecase_letter)
}

fn is_small(letter: Str) -> Bool { letter.chars.any(c => unicode.is_lower(c)) }

// Makes a capital of the first small letter, so 'ng becomes 'Ng, and ß becomes Ss.
fn with_one_capital(small: Text) -> Text {
  (start, rest) = unicode.split_prefix_where(small, c => not unicode.is_lower(c))
  first = rest.chars.first() else return small
  capitals = unicode.upper("{first}")
  head = unicode.first_graphemes(capitals, 1)
  title = if capitals.char_count() == 1 {
    "{unicode.title_char(first)}"
  } else {
    head + unicode.lower(capitals[head.size..])
  }

  unicode.nfc(start + title + rest[first.utf8_size()..])
}
