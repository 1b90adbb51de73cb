// The organizers' table of what may stand for a letter that a display doesn't have.
import csv
import unicode
import ./casing { Substitute, in_small }
import ./characters { has_letter, is_apostrophe, is_legible, is_punctuation, is_apostrophe_letter }
import ./sheets { BadRow, Sheet }

pub type Substitutes {
  by_letter: Map<Text, List<Substitute>> = Map(),
  by_small_letter: Map<Text, List<Substitute>> = Map(),  // finds ẞ for ß, whose usual capital is SS
}

pub table SubstituteError | message: Str {
  not_one_letter          | "the letter column needs exactly one letter"
  deletes_a_letter        | "a letter can't be deleted, so its substitute can't be blank"
  hides_a_letter          | "a letter can't be deleted, so its substitute needs a letter or a digit"
}

pub fn Substitutes.new() -> Substitutes { Substitutes {} }

// Only punctuation may become blank, and a letter or a digit stays a letter or a digit. One such as
// ь may become an apostrophe instead.
pub spec fn survives(letter: Str, text: Str) -> Bool {
  (is_punctuation(letter) or not text.is_blank())
    and (is_apostrophe_letter(letter) and is_apostrophe(text)
      or ((if is_legible(letter) { is_legible(text) })
        and if has_letter(letter) { has_letter(text) }))
}

// Only punctuation may become a space or nothing, as O'Brien does on a display with no apostrophe.
// A letter that became punctuation would be lost too, since initials and cuts leave that out.
pub fn deletes(substitute: Str, letter: Str) -> Bool {
  claim result != survives(letter, substitute)

  if substitute.is_blank() and not is_punctuation(letter) { return true }
  if is_apostrophe_letter(letter) and is_apostrophe(substitute) { return false }
  (is_legible(letter) and not is_legible(substitute))
    or (has_letter(letter) and not has_letter(substitute))
}

// A letter may be added several times, since displays have different characters.
pub fn Substitutes.add(edit self, letter: Str, substitute: Str) {
  // This covers a row for a part of a letter too, such as a vowel that's written as a mark.
  claim succeeds == (unicode.grapheme_count(letter) == 1 and survives(letter, substitute))

  if unicode.grapheme_count(letter) != 1 { fail SubstituteError.not_one_letter }
  if deletes(substitute, letter) {
    if substitute.is_blank() { fail SubstituteError.deletes_a_letter }
    fail SubstituteError.hides_a_letter
  }

  row = Substitute(substitute)
  (own, small) = (unicode.nfc(letter), in_small(letter))

  // A row that `by_letter` finds by its small letter needn't be kept twice.
  if small != own { @by_small_letter.get_or_insert(small, []).push(row) }
  @by_letter.get_or_insert(own, []).push(row)
}

// Returns a letter's substitutes, in the table's order. If it has none of its own, those of its
// other case are used.
pub fn Substitutes.for_letter(self, letter: Str) -> [Substitute] {
  @by_letter.get(letter)
    else @by_letter.get(in_small(letter))
    else @by_letter.get(unicode.nfc(unicode.upper(letter)))
    else @by_small_letter.get(letter)
    else []
}

data SubstituteRow { letter: Text, substitute: Text }
SubstituteRow is csv.Csv

pub fn read_substitutes(sheet: Sheet) -> Substitutes {
  var approved = Substitutes()
  sheet.each_row<SubstituteRow>(row => {
    approved.add(row.letter, row.substitute) catch e { fail BadRow { message: e.message } }
  })

  approved
}
