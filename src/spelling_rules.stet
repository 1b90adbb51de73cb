// Says how a name's letters get from the entry to its spelling, with none lost on the way.
part of spelling

spec fn Letter.written(self) -> [u8] {
  match self {
    :kept(text) | :replaced(text) | :missing(text) => text.bytes
  }
}

// The text is the letter itself, or is in the table for it.
spec fn Speller.approves(self, text: Str, letter: Str, in_capitals: Bool) -> Bool {
  text == capitals_if(in_capitals, letter) or any substitute in @substitutes.for_letter(letter) {
    text == substitute.in_case_of(letter, in_capitals)
  }
}

// The text has what each part of a decomposed letter becomes, in order, apart from the accents.
spec fn Speller.spells_parts(
  self,
  text: [u8],
  parts: [Text],
  in_capitals: Bool,
  display: Display,
) -> Bool {
  last = parts.last() else return text.is_empty()
  earlier = parts[..parts.size - 1]
  if is_left_off(last) { return @spells_parts(text, earlier, in_capitals, display) }
  @look_up(last, in_capitals, display) is some(piece)
    and text.ends_with(piece)
    and @spells_parts(text[..text.size - piece.size], earlier, in_capitals, display)
}

spec fn Speller.cannot_spell(self, parts: [Text], in_capitals: Bool, display: Display) -> Bool {
  (any part in parts {
    not is_left_off(part) and @look_up(part, in_capitals, display) is none
  })
    or any text: Text {
      text.is_blank() and @spells_parts(text, parts, in_capitals, display)
    }
}

// A letter is looked up, or else decomposed. It's missing unless that gives text that it survives
// in.
spec fn Speller.spells_letter(
  self,
  spelled: Letter,
  letter: Str,
  in_capitals: Bool,
  display: Display,
) -> Bool {
  opaque
  found = @look_up(letter, in_capitals, display) else @decompose(letter, in_capitals, display)
  if found is some(text) and survives(letter, text) {
    spelled is :kept(written) | :replaced(written)
      and written == text
      and (spelled is :kept(_)) == (text == capitals_if(in_capitals, letter))
  } else {
    spelled is :missing(flagged) and flagged == letter
  }
}

spec fn Speller.spells_part(
  self,
  spelled: [Letter],
  part: Str,
  in_capitals: Bool,
  display: Display,
) -> Bool {
  opaque
  spelled.size == letters_of(part).size and every at, letter in letters_of(part) {
    @spells_letter(
      spelled[at],
      letter,
      in_capitals or needs_all_capitals(letters_of(part), at),
      display,
    )
  }
}

// The spelling has what became of each of the name's letters, in order, and lists the missing ones.
pub spec fn Speller.spells(self, spelled: Spelling, name: Name, display: Display) -> Bool {
  opaque
  any before: List<Letter>, family: List<Letter>, after: List<Letter> {
    @spells_part(before, name.before, display.capitals.for_given, display)
      and @spells_part(family, name.family, display.capitals.for_family, display)
      and @spells_part(after, name.after, display.capitals.for_given, display)
      and spelled.entered == name
      and spelled.name.before == joined(before)
      and spelled.name.family == joined(family)
      and spelled.name.after == joined(after)
      and spelled.replaced_count
        == (before + family + after).count(letter => letter is :replaced(_))
      and spelled.missing
        == (before + family + after).filter_map(letter => if letter is :missing(text) {
          text
        } else {
          none
        })
  }
}

spec fn is_better(one: Spelling, other: Spelling) -> Bool {
  one.missing.size < other.missing.size
    or (one.missing.size == other.missing.size and one.replaced_count < other.replaced_count)
}

// It spells one of the names. Each earlier one would be worse, and no later one would be better.
pub spec fn Speller.is_best_spelling(
  self,
  best: Spelling,
  spellings: [Name],
  display: Display,
) -> Bool {
  opaque
  any chosen in 0..spellings.size {
    @spells(best, spellings[chosen], display) and every at, name in spellings {
      any other: Spelling {
        @spells(other, name, display)
          and if at < chosen { is_better(best, other) } else { not is_better(other, best) }
      }
    }
  }
}
