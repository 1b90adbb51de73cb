// What a scoreboard, a bib or a caption can show.
import unicode

pub type Width = Int where 1 <= it

pub table Capitals | for_family: Bool | for_given: Bool {
  all_names        | true             | true
  family_name      | true             | false
  as_entered       | false            | false
}

pub data Display { name: Text, width: Width, characters: Set<Char>, capitals: Capitals }

pub fn Display.shows(self, text: Str) -> Bool { text.char_list().all(c => @characters.has(c)) }

pub fn Display.fits(self, label: Str) -> Bool {
  // A label fits if it isn't blank or too long, and the display has each of its characters.
  claim result
    == (not label.is_blank()
      and label.char_count() <= @width
      and every c in label.char_list() { @characters.has(c) })

  not label.is_blank() and label.char_count() <= @width and @shows(label)
}

pub data BackwardRange { first: Char, last: Char }

fn is_letter_or_digit(c: Char) -> Bool { unicode.is_letter(c) or unicode.is_digit(c) }

// Reads a list such as "A-Z0-9 .-'". A hyphen between two letters or digits stands for the letters
// and digits from one to the other. Any other character, even a space, stands for itself.
pub fn read_characters(list: Str) -> Set<Char> {
  chars = unicode.nfc(list).char_list()
  var characters = Set<Char>(), at = 0
  while at < chars.size {
    if chars[at..] is [first, '-', last, ..]
        and is_letter_or_digit(first)
        and is_letter_or_digit(last) {
      if first > last { fail BackwardRange { first, last } }
      for code in Int(first)..=Int(last) {
        if Char.of(u32(code)) is some(c) and is_letter_or_digit(c) { characters.add(c) }
      }

      at += 3
    } else {
      characters.add(chars[at])
      at += 1
    }
  }

  characters
}
