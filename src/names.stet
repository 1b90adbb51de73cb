// Athletes' names as organizers enter them, with the family name in brackets: "Femke [Bol]",
// "[Su] Bingtian" or "[Marta]".
import unicode
import ./characters { is_apostrophe, is_punctuation, letters_of }
import ./texts

// The words before the family name, the family name, and the words after it.
pub data Name { before: Text, family: Text, after: Text }

pub table NameError | message: Str {
  not_marked        | "needs one pair of brackets around the family name, as in Femke [Bol]"
  no_family_name    | "has no letter between its brackets"
  inside_a_word     | "has a bracket in the middle of a word"
}

pub fn Name.read(marked: Str) -> Name {
  text = texts.tidy(marked)
  if text.count("[") != 1 or text.count("]") != 1 { fail NameError.not_marked }
  (before, some(rest)) = text.cut('[') else fail NameError.not_marked
  (family, some(after)) = rest.cut(']') else fail NameError.not_marked
  if not family.chars.any(c => unicode.is_letter(c)) { fail NameError.no_family_name }

  starts_a_word = before.is_empty() or before.ends_with(" ")
  ends_a_word = after.is_empty() or after.starts_with(" ")
  if not (starts_a_word and ends_a_word) { fail NameError.inside_a_word }

  Name { before: before.trim(), family: family.trim(), after: after.trim() }
}

// The whole name, in the athlete's own order.
pub fn Name.whole(self, space: Str = " ") -> Text {
  texts.tidy([@before, @family, @after].filter(part => not part.is_empty()).join(space))
}

// Returns this name's given names as `spelled` writes them. The words after the family name are
// given names only if it comes first. Otherwise they're a suffix or a second surname, as in
// "Vernon [Norwood] Jr." It's this name that decides, since spelling may leave nothing of a word.
pub fn Name.given_in(self, spelled: Name) -> Text {
  if @before.is_empty() { spelled.after } else { spelled.before }
}

// The given names. It's empty for an athlete who has only one name.
fn Name.given(self) -> Text { @given_in(self) }

fn Name.split_given(self, is_break: fn(Text) -> Bool) -> List<Text> {
  letters_of(@given())
    .split_where(is_break)
    .map(word => word.join(""))
    .filter(word => not word.is_empty())
}

// Shelly-Ann Jo has two given names.
pub fn Name.given_names(self) -> List<Text> { @split_given(letter => letter == " ") }

// The words that have an initial each. Shelly-Ann is two, but Sha'Carri and Gal·la are one.
pub fn Name.given_words(self) -> List<Text> {
  @split_given(letter => is_punctuation(letter) and not is_apostrophe(letter) and letter != "·")
}
