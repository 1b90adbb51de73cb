import ./names { Name }
import ./spelling { respell }

// The name's fields on a display that has all of its characters.
fn fields(marked: Str) -> Fields {
  respell([Name.read(marked)], Set.of(marked.char_list()), :as_entered, []).fields
}

fn written(template: Str, marked: Str) -> Text {
  Form.read(template).apply(fields(marked), "417")?.label else "(skipped)"
}

test written {
  `{name}`, "Shelly-Ann [Fraser-Pryce]"           => "Shelly-Ann Fraser-Pryce"
  `{name}`, "[Su] Bingtian"                       => "Su Bingtian"
  `{family}, {given}`, "Ana Maria [Silva]"        => "Silva, Ana Maria"
  `{first} {family}`, "Ana Maria [Silva]"         => "Ana Silva"
  `{given:1}. {family}`, "[Su] Bingtian"          => "B. Su"
  `{initials} {family}`, "Shelly-Ann Jo [Fraser]" => "SAJ Fraser"
  `{initials} {family}`, "Sha'Carri 'Ana [Day]"   => "SA Day"
  `{family:3}{id}`, "Femke [Bolt]"                => "Bol417"
}

test "a cut counts characters, and leaves nothing dangling" {
  expect written(`{family:5}`, "[Dvořáková]") == "Dvořá"
  expect written(`{family:7}`, "[Fraser-Pryce]") == "Fraser"
  expect written(`{family:4}.`, "[van Dijk]") == "van."
  expect written(`{family:9}`, "[Silva Jr.]") == "Silva Jr."
}

table Glyph  | text: Str  | is_letter: Bool | splits_words: Bool {
  plain      | "A"        | true            | false
  stroked    | "ł"        | true            | false
  accented   | "q\u{301}" | true            | false
  han        | "苏"       | true            | false
  space      | " "        | false           | true
  hyphen     | "-"        | false           | true
  period     | "."        | false           | true
  apostrophe | "’"        | false           | false
}

fn text_of(glyphs: [Glyph]) -> Text { glyphs.map(glyph => glyph.text).join("") }

test "initials have the first letter of every word" (glyphs: List<Glyph>) {
  words = glyphs.split_where(glyph => glyph.splits_words)
  expect fields("{text_of(glyphs)} [Day]").initials
    == text_of(words.filter_map(word => word.first_where(glyph => glyph.is_letter)))
}

type ShortLength = Int where 1 <= it <= 8

test "a cut keeps every letter that there's room for" (glyphs: List<Glyph>, length: ShortLength) {
  var kept = copy glyphs.first_items(length)
  while glyphs.size > length and kept.last() is some(last) and not last.is_letter { _ = kept.pop() }
  expect shortened(text_of(glyphs), length) == text_of(kept)
}

test "a cut doesn't end with a symbol, even one that has an initial" {
  expect written(`{family:3}`, "[Maⓚa]") == "Ma"
  expect written(`{initials}`, "ⓚa [Day]") == "ⓚ"
}

test "a form that needs a given name is skipped for an athlete who has none" {
  expect written(each(`{given} {family}`, `{first:1}. {family}`, `{initials}`), "[Marta]")
    == "(skipped)"

  expect written(`{name}`, "[Marta]") == "Marta"
}

test "only a field that lost letters counts as cut" {
  form = Form.read(`{initials} {family:6}`)
  expect form.apply(fields("Ana [Martin]"), "1") == Candidate { label: "A Martin", cuts: 1 }
  expect form.apply(fields("Al [Martinez]"), "2") == Candidate { label: "A Martin", cuts: 2 }
}

test "a mistake in a form is refused" {
  expect Form.read(each(`{family`, `family}`, `{family}}`)) fails FormError.unmatched_brace
  expect Form.read(each(`{surname}`, `{}`, `{{family}`)) fails FormError.unknown_field
  expect Form.read(each(`{family:}`, `{family:0}`, `{family:-1}`)) fails FormError.bad_length
  expect Form.read(each("", "family")) fails FormError.no_field
}
