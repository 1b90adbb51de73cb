import ./displays { Capitals }

const rows: List<(Text, Text)> = [
  ("ø", "o"),
  ("æ", "ae"),
  ("Ж", "Zh"),
  ("þ", "th"),
  ("’", "'"),
  ("’", ""),
  ("-", " "),
  ("й", "y"),
  ("и", "i"),
]

pub data Respelled { spelling: Spelling, fields: Fields }

// Takes the spellings through a new speller that has this table. The tests of forms use it too.
pub fn respell(
  spellings: [Name],
  characters: Set<Char>,
  capitals: Capitals,
  table: [(Text, Text)],
) -> Respelled {
  var approved = Substitutes()
  for (letter, substitute) in table { approved.add(letter, substitute) }
  display = Display { name: "board", width: 9, characters, capitals }
  speller = Speller(spellings, approved)
  spelling = speller.spell_best(spellings, display)
  Respelled { spelling, fields: speller.fields(spelling, display) }
}

// Spells the best of several spellings, which have a | between them.
fn spelled(
  marked: Str,
  characters: Str = "A-Z -'",
  capitals: Capitals = :all_names,
  table: [(Text, Text)] = rows,
) -> Spelling {
  spellings = marked.split('|').map(spelling => Name.read(spelling))
  respell(spellings, displays.read_characters(characters), capitals, table).spelling
}

// The name's fields in capitals, if the table has this substitute for a space.
fn fields(name: Name, characters: Str, space: Str) -> Fields {
  table = rows + [(" ", copy space)]
  respell([name], displays.read_characters(characters), :all_names, table).fields
}

fn whole(marked: Str, characters: Str = "A-Z -'", capitals: Capitals = :all_names) -> Text {
  spelling = spelled(marked, characters, capitals)
  expect spelling.missing == []
  spelling.name.whole()
}

test "letters that decompose lose their accents, unless the display has them" {
  expect whole("[Nguyễn] Thị Oanh") == "NGUYEN THI OANH"
  expect whole("Zoë [Dvořák]", "A-ZËÁ") == "ZOË DVORÁK"
  expect whole("Ĳsbrand [Weiß]") == "IJSBRAND WEISS"
  expect whole("İpek [Işık]") == "IPEK ISIK"
}

test "letters that don't decompose come from the table" {
  expect whole("Þór [Søren]") == "THOR SOREN"
  expect whole("Þór [Søren]", "A-Za-z", :as_entered) == "Thor Soren"
  expect whole("Þór [Søren]", "A-Za-zØ", :family_name) == "Thor SØREN"
}

table Sample | entered: Str | spelled: Str {
  plain      | "b"          | "b"
  accented   | "é"          | "e"
  small_row  | "þ"          | "th"
  large_row  | "ж"          | "zh"
  both       | "ǣ"          | "ae"
}

type Case = small | title | capitals

fn Case.apply(self, word: Str) -> Text {
  first = unicode.first_graphemes(word, 1)
  match self {
    :small => word
    :title => unicode.upper(first) + word[first.size..]
    :capitals => unicode.upper(word)
  }
}

type Word = List<Sample> where 2 <= it.size <= 4
type Words = List<(Word, Case)> where 1 <= it.size <= 3

test "each word keeps its capitals as they were entered, however the rows are written" (
  words: Words,
  row_cases: [(Case, Case); 3],
) {
  var table = List<(Text, Text)>()
  for at, (letter, substitute) in [("þ", "th"), ("ж", "zh"), ("æ", "ae")] {
    table.push((row_cases[at].0.apply(letter), row_cases[at].1.apply(substitute)))
  }

  entered = words.map(((word, case)) => case.apply(word.map(letter => letter.entered).join("")))
  expected = words.map(((word, case)) => case.apply(word.map(letter => letter.spelled).join("")))
  given = expected.join(" ")
  family = expected.join("-")
  for capitals in Capitals.all {
    spelling = spelled("{entered.join(" ")} [{entered.join("-")}]", "A-Za-z -", capitals, table)
    expect spelling.missing == []
    expect spelling.name.before == if capitals.for_given { given.upper_ascii() } else { given }
    expect spelling.name.family == if capitals.for_family { family.upper_ascii() } else { family }
  }
}

table OddSubstitute | small: Str | title: Str | capitals: Str {
  after_a_quote     | "'ng"      | "'Ng"      | "'NG"
  two_words         | "t h"      | "T h"      | "T H"
  accented          | "éö"       | "Éö"       | "ÉÖ"
  with_a_sigma      | "κσ"       | "Κσ"       | "ΚΣ"
  digraph           | "ǆ"        | "ǅ"        | "Ǆ"
}

test "any substitute is small, all in capitals, or one capital and then small letters" {
  odd = each(OddSubstitute.all)
  table: List<(Text, Text)> = [(each("þ", "Þ"), each(odd.small, odd.title, odd.capitals))]
  expect spelled("[aþa-Þa-ÞA]", "A-Za-zÉÖéöΚ-σǄ-ǆ' -", :as_entered, table).name.family
    == "a{odd.small}a-{odd.title}a-{odd.capitals}A"
}

test "a substitute's one capital may be two letters, or have an accent that doesn't compose" {
  for (row, written) in [("ß", "Ss"), ("ﬂ", "Fl"), ("ǰ", "J\u{30c}"), ("İA", "İa")] {
    expect spelled("[Þa]", "A-Za-zİ\u{30c}", :as_entered, [("Þ", row)]).name.family == written + "a"
  }
}

test "the table applies to what a letter decomposes to, and comes first if it has the letter" {
  expect whole("[Hǿg]") == "HOG"
  expect whole("[Ий]") == "IY"
}

test "punctuation takes the first substitute that the display has" {
  expect whole("[O’Brien-Day]") == "O'BRIEN-DAY"
  expect whole("[O’Brien-Day]", "A-Z ") == "OBRIEN DAY"
}

test "a letter with no approved substitute is listed, and stays in the name" {
  expect spelled("Paweł [Đurić]").missing == ["ł", "Đ"]
  expect spelled("Paweł [Đurić]").name.whole() == "PAWEł ĐURIC"
  expect spelled("[苏] 炳添").missing == ["苏", "炳", "添"]
  expect spelled("[Søren]", "A-NP-Z").missing == ["ø"]
}

test "decomposing never makes a letter vanish" {
  expect spelled("[O´Brien]").missing == ["´"]
  expect spelled("[\u{301}Abe]").missing == ["\u{301}"]
  expect spelled("[Mu\u{364}ller]").missing == ["u\u{364}"]
  expect spelled("[An\u{200b}n]").missing == ["\u{200b}"]
  expect spelled("[が]", "か").missing == ["が"]
  expect spelled("[กิ]", "ก").missing == ["กิ"]
}

test "a letter isn't lost by decomposing to a mark" {
  expect spelled("[Aͺ]", "A \u{345}", :as_entered).missing == ["ͺ"]
}

test "every letter below U+2000 is spelled or flagged" {
  for code in 0x41..0x2000 {
    c = Char.of(u32(code)) else panic("it's a character")
    if not unicode.is_letter(c) { continue }
    spelling = spelled("[{c}]")
    is_spelled = spelling.name.family.chars.all(shown => shown is 'A'..='Z')
    expect not spelling.name.family.is_blank()
    expect spelling.missing == if is_spelled { [] } else { [unicode.nfc("{c}")] }
  }
}

// Finds what joins the letter before it, and has several parts. All of those are vowel signs, apart
// from one accent and some Tibetan consonants.
fn signs_with_halves() -> List<Text> {
  var signs = List<Text>()
  for code in 0x370..0x20000 {
    sign = "{Char.of(u32(code)) else continue}"
    if unicode.nfkd(sign).char_count() > 1
        and unicode.grapheme_count("k{sign}") == 1
        and code is not 0xf90..=0xfbc {
      signs.push(sign)
    }
  }

  signs
}

test "in every script, a syllable's row comes first, then its vowel sign's, and no half's" {
  signs = signs_with_halves()
  expect signs.size > 40 and ["\u{09cb}", "ำ", "\u{f73}"].all(sign => signs.has(sign))
  for sign in signs {
    var others: List<(Text, Text)> = [("\u{902}", "n")]
    for half in unicode.nfkd(sign).chars { others.push(("{half}", "x")) }
    own: List<(Text, Text)> = [(sign, "o")]
    for (start, end, written) in [("k", "", "KO"), ("", "", "O"), ("k\u{301}", "\u{902}", "KON")] {
      syllable = unicode.nfc(start + sign + end)
      for name in ["[{syllable}a]", "[{unicode.nfd(syllable)}a]"] {
        expect spelled(name, table: others).missing == [syllable]
        expect spelled(name, table: others + own).name.family == written + "A"
        expect spelled(name, table: others + [(syllable, "y")] + own).name.family == "YA"
      }
    }
  }
}

test "a vowel sign that has no row is kept if the display has it, or has its Thai halves" {
  expect spelled("[kো]", "Kো").name.family == "Kো"
  expect spelled("[kำ]", "K\u{e4d}\u{e32}").name.family == "K\u{e4d}\u{e32}"
  expect spelled("[kำ]", "KM\u{e4d}\u{e32}", table: [("ำ", "m")]).name.family == "KM"

  // These halves would be put together again.
  expect spelled("[kো]", "\u{9be}\u{9c7}K").missing == ["kো"]
}

test "the spelling that needs the fewest changes is used, or the first of those" {
  expect whole("[Müller]|[Mueller]") == "MUELLER"
  expect whole("[Müller]|[Mueller]", "A-ZÜ") == "MÜLLER"
  expect whole("[Müller-Day]|[Mueller-Day]", "A-Z ") == "MUELLER DAY"
  expect whole("[Łuk]|[Éléú]") == "ELEU"
}

test "any name is spelled in the display's characters, or flagged" (given: Text, family: Text) {
  name = Name.read("{given} [a{family}]") catch _ { return }
  spelling = spelled("{name.before} [{name.family}]".replace("|", "/"))
  is_shown = spelling.name.whole().chars.all(c => c is 'A'..='Z' | ' ' | '-' | '\'')
  expect is_shown == spelling.missing.is_empty()
  expect letter_count(spelling.name.whole()) >= letter_count(name.whole())
}

type FewWords = List<Word> where it.size <= 2

test "a name is spelled the same wherever its brackets are" (parts: [FewWords; 3]) {
  characters = each("A-Z.", "A-Z ")
  space = each("", ".")
  [before, family, after] = parts.map(words => {
    words.map(word => word.map(letter => letter.entered).join("")).join(" ")
  }) else panic("there are three parts")

  marked = fields(Name.read("{before} [{family} Roy] {after}"), characters, space)
  expect marked.whole
    == fields(Name.read("[{before} {family} Roy {after}]"), characters, space).family
  if not marked.given.is_empty() {
    given = if before.is_empty() { after } else { before }
    expect marked.given == fields(Name.read("[{given}]"), characters, space).family
  }
}

test "words after the brackets change only the whole name, if there are any before" (after: Text) {
  // The table turns ’ into nothing here, which mustn't make a given name of what comes after.
  before = each("Jo", "Þór Él-Jo", "’")
  longer = Name.read("{before} [Roy] Jr {after}") catch _ { return }
  written = fields(longer, "A-Z ", "")
  plain = fields(Name.read("{before} [Roy]"), "A-Z ", "")
  expect written == Fields { ..plain, whole: written.whole }
  expect written.whole.starts_with("{plain.whole} JR")
}

test "given names are the same on either side of the brackets" (given: Text) {
  first = Name.read("{given} [Roy]") catch _ { return }
  last = fields(Name.read("[Roy] {given}"), "A-Z ", "")
  expect fields(first, "A-Z ", "") == Fields { ..last, whole: fields(first, "A-Z ", "").whole }
}

test "any text can be split into a first name and initials" (before: Text, after: Text) {
  name = Name.read("A{before} [Roy] {after}") catch _ { return }
  written = fields(name, "A-Z -'", "")
  expect written.whole.starts_with(written.first) and not written.first.is_empty()
  expect not written.initials.is_empty()
}

fn letter_count(text: Str) -> Int { text.char_list().count(c => unicode.is_letter(c)) }
