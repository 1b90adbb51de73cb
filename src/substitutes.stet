// The organizers' table of what may stand for a letter that a display doesn't have.
import unicode

pub type Substitutes { by_letter: Map<Text, List<Text>> = Map() }

pub table SubstituteError | message: Str {
  not_one_letter          | "the letter column needs exactly one letter"
  deletes_a_letter        | "a letter can't be deleted, so its substitute can't be blank"
}

pub fn Substitutes.new() -> Substitutes { Substitutes {} }

// Returns true for a space, a hyphen, an apostrophe and the like.
pub fn is_punctuation(letter: Str) -> Bool {
  letter.char_list().all(c => c == ' ' or unicode.is_punctuation_or_symbol(c))
}

// Only punctuation may become a space or nothing, as O'Brien does on a display with no apostrophe.
pub fn deletes(substitute: Str, letter: Str) -> Bool {
  substitute.is_blank() and not is_punctuation(letter)
}

// A letter may be added several times, since displays have different characters.
pub fn Substitutes.add(edit self, letter: Str, substitute: Str) {
  if unicode.grapheme_count(letter) != 1 { fail SubstituteError.not_one_letter }
  if deletes(substitute, letter) { fail SubstituteError.deletes_a_letter }
  @by_letter.get_or_insert(unicode.nfc(letter), []).push(unicode.nfc(substitute))
}

// Returns a letter's substitutes, in the table's order. If it has none of its own, those of its
// other case are used, so that a row from þ to th also takes Þ to Th.
pub fn Substitutes.for_letter(self, letter: Str) -> List<Text> {
  if @by_letter.get(letter) is some(own) { return own }
  if @by_letter.get(unicode.lower(letter)) is some(small) { return small.map(capitalized) }
  if @by_letter.get(unicode.upper(letter)) is some(capital) {
    return capital.map(substitute => unicode.lower(substitute))
  }

  []
}

fn capitalized(text: Text) -> Text {
  first = unicode.first_graphemes(text, 1)
  unicode.upper(first) + text[first.size..]
}
