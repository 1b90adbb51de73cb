// Spells names in the characters that a display has.
part spelling_rules

import unicode
import ./casing { capitals_if, needs_all_capitals }
import ./characters { compound_vowel_at, is_accent, is_punctuation, letters_of, pieces_of }
import ./decomposer { Decomposer }
import ./displays { Display }
import ./forms { Fields }
import ./names { Name }
import ./substitutes { Substitutes, deletes, survives }
import ./texts

// What became of one letter on a display.
pub type Letter = kept(Text) | replaced(Text) | missing(Text)

// A letter with no approved substitute stays in `name` as it was, and is listed in `missing`.
pub data Spelling { entered: Name, name: Name, missing: List<Text>, replaced_count: Int }

pub type Speller { substitutes: Substitutes, decomposed: Map<Text, Text> }

// The speller can only spell these names, since it asks Python for all of their letters at once.
pub fn Speller.new(all_names: [Name], take substitutes: Substitutes) -> Speller {
  // It uses the table that it's given, and has Python's own answer for each piece of a letter.
  claim identical(result.substitutes, old substitutes)
  claim last Decomposer.decompose(sent) returned answers
    and every piece, parts in result.decomposed {
      any at in 0..sent.size { sent[at] == piece and answers.get(at) == parts }
    }

  var letters = Set<Text>()
  for name in all_names {
    for part in [name.before, name.family, name.after] { letters.extend(letters_of(part)) }
  }

  asked = Set.of(letters.keys().flat_map(letter => pieces_of(letter))).keys()
  var decomposed = Map<Text, Text>()
  for at, parts in Decomposer.decompose(asked) { decomposed[asked[at]] = parts }
  Speller { substitutes, decomposed }
}

// Returns the letter if the display has it, or else the first substitute that the display has.
fn Speller.look_up(self, letter: Str, in_capitals: Bool, display: Display) -> Text? {
  claim if display.shows(capitals_if(in_capitals, letter)) {
    result == capitals_if(in_capitals, letter)
  }

  claim if result is some(text) {
    display.shows(text) and @approves(text, letter, in_capitals)
  } else {
    every text: Text {
      if @approves(text, letter, in_capitals) { not display.shows(text) }
    }
  }

  own = capitals_if(in_capitals, letter)
  if display.shows(own) { return own }

  @substitutes.for_letter(letter)
    .map(substitute => substitute.in_case_of(letter, in_capitals))
    .first_where(substitute => display.shows(substitute))
}

// The exception for the am of Thai: a compound vowel that can't be looked up is written as its
// halves, if the display has both, so that neither needs a row. Most other vowels' halves would be
// composed again, and so don't count.
fn Speller.is_shown_in_halves(
  self,
  vowel: Str,
  halves: Str,
  in_capitals: Bool,
  display: Display,
) -> Bool {
  @look_up(vowel, in_capitals, display) is none and display.shows(unicode.nfc(halves))
}

// Returns what's looked up for a piece of a letter: the characters that Python decomposes it to, or
// else a compound vowel as a whole, since the rows for its halves are those of other vowels.
fn Speller.parts_of(self, piece: Str, in_capitals: Bool, display: Display) -> List<Text> {
  claim (compound_vowel_at(piece) is not none and result == [piece])
    or (@decomposed.get(piece) is some(parts) and result == parts.char_list().map(c => "{c}"))

  parts = @decomposed.get(piece) else panic("the speller was given every name")
  if compound_vowel_at(piece) is none or @is_shown_in_halves(piece, parts, in_capitals, display) {
    parts.char_list().map(c => "{c}")
  } else {
    [piece]
  }
}

fn is_left_off(part: Str) -> Bool { part.chars.all(c => is_accent(c)) }

// Spells what's left of a letter without its accents. That may need the table too: ǿ is ø with an
// accent.
fn Speller.decompose(self, letter: Str, in_capitals: Bool, display: Display) -> Text? {
  spec all_parts = pieces_of(letter).flat_map(piece => @parts_of(piece, in_capitals, display))

  // Nothing but accents is left out.
  claim if result is some(text) { @spells_parts(text, all_parts, in_capitals, display) }

  // It gives up only if a part can't be shown, or if nothing would be left.
  claim if result is none { @cannot_spell(all_parts, in_capitals, display) }

  var text = ""
  for part in pieces_of(letter).flat_map(piece => @parts_of(piece, in_capitals, display)) {
    if not is_left_off(part) { text.add(try @look_up(part, in_capitals, display)) }
  }

  // The ´ in O´Brien decomposes to a space and an accent, which would lose it.
  if text.is_blank() { none } else { text }
}

fn Speller.spell_letter(self, letter: Str, in_capitals: Bool, display: Display) -> Letter {
  claim @spells_letter(result, letter, in_capitals, display)

  found = @look_up(letter, in_capitals, display) else @decompose(letter, in_capitals, display)
  text = found else return :missing(letter)
  if deletes(text, letter) { return :missing(letter) }
  if text == capitals_if(in_capitals, letter) { :kept(text) } else { :replaced(text) }
}

fn Speller.spell_part(self, part: Str, in_capitals: Bool, display: Display) -> List<Letter> {
  claim @spells_part(result, part, in_capitals, display)

  letters = letters_of(part)
  var spelled = List<Letter>()
  for at, letter in letters {
    spelled.push(@spell_letter(letter, in_capitals or needs_all_capitals(letters, at), display))
  }

  spelled
}

fn joined(letters: [Letter]) -> Text {
  claim any text: Text {
    text == letters.flat_map(letter => letter.written()) and result == texts.tidy(text)
  }

  var text = ""
  for letter in letters {
    match letter {
      :kept(piece) | :replaced(piece) | :missing(piece) => text.add(piece)
    }
  }

  texts.tidy(text)
}

fn Speller.spell(self, name: Name, display: Display) -> Spelling {
  claim @spells(result, name, display)

  before = @spell_part(name.before, display.capitals.for_given, display)
  family = @spell_part(name.family, display.capitals.for_family, display)
  after = @spell_part(name.after, display.capitals.for_given, display)
  letters = before + family + after

  Spelling {
    entered: name,
    name: Name { before: joined(before), family: joined(family), after: joined(after) },
    missing: letters.filter_map(letter => if letter is :missing(text) { text } else { none }),
    replaced_count: letters.count(letter => letter is :replaced(_)),
  }
}

// Of an athlete's spellings, returns the one that the display has to change least, or the earliest
// of those. So with Müller and then Mueller, a display that has no ü gets Mueller, and not Muller.
pub fn Speller.spell_best(self, spellings: [Name], display: Display) -> Spelling {
  claim @is_best_spelling(result, spellings, display)

  spellings
      .map(name => @spell(name, display))
      .min_by(spelling => (spelling.missing.size, spelling.replaced_count))
    else panic("an athlete has a name")
}

fn Speller.spell_given(self, words: [Text], display: Display) -> List<Text> {
  words.map(word => joined(@spell_part(word, display.capitals.for_given, display)))
}

// Given names are split before they're spelled, since the table may add or remove a space or a
// hyphen. So Jean-Pierre's first name may be JEAN PIERRE, but not JEAN.
pub fn Speller.fields(self, spelled: Spelling, display: Display) -> Fields {
  given_names = @spell_given(spelled.entered.given_names(), display)
  words = @spell_given(spelled.entered.given_words(), display)

  // If no space can be shown, that only rules out the forms that need one.
  space = @look_up(" ", display.capitals.for_given, display) else " "
  Fields {
    whole: spelled.name.whole(space),
    family: spelled.name.family,
    given: spelled.entered.given_in(spelled.name),
    first: given_names.first_where(name => not name.is_empty()) else "",
    initials: words.map(word => initial(word)).join(""),
  }
}

fn initial(word: Str) -> Text {
  letters_of(word).first_where(letter => not is_punctuation(letter)) else ""
}
