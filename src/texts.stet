// Tidies and compares what people type: names, ids, forms, labels, and the names of heats or
// events.
import unicode
import unicode/forms as standard

// Gives text one encoding for each accented letter, and single spaces between its words.
pub fn tidy(text: Str) -> Text { unicode.nfc(unicode.words(text).join(" ")) }

fn visible(text: Str) -> Text {
  var seen = ""
  for c in text.chars {
    if not unicode.is_default_ignorable(c) { seen.push_char(c) }
  }

  tidy(seen)
}

// Writes every kind of apostrophe as ', and every kind of dash as a hyphen.
fn with_plain_marks(text: Str) -> Text {
  claim utf8_chars(result) == utf8_chars(text).map(plain_code)

  var plain = ""
  for c in text.chars {
    plain.push_char(match c {
      '‘' | '’' | 'ʻ' | 'ʼ' | '`' | '´' | '′' => '\''
      '‐'..='―' | '−' => '-'
      else => c
    })
  }

  plain
}

// Many of these marks look alike in print, so this lists them by number.
spec fn plain_code(code: Int) -> Int {
  if code is 0x2018 | 0x2019 | 0x2bb | 0x2bc | 0x60 | 0xb4 | 0x2032 { return 0x27 }
  if code is 0x2010..=0x2015 | 0x2212 { 0x2d } else { code }
}

// Gives the same key whatever the capitals, the invisible characters and the kind of apostrophe or
// dash. Folding alone would keep ı apart from its capital, I, and ΐ from its own. The marks come
// last, since the capital of ŉ has an apostrophe.
pub fn comparable(text: Str) -> Text {
  claim result == folded(text)

  seen = visible(text)
  capitals = unicode.upper(seen)
  proof standard.mapping_matches_utf8(:upper, seen)
  proof standard.form_matches_spec(:nfd, capitals)
  key = with_plain_marks(unicode.fold_full(unicode.nfd(capitals)))
  proof unicode.utf8_round_trips_text(key)
  key
}

pub spec fn folded(text: Str) -> [u8] {
  opaque
  capitals = standard.apply_mapping(:upper, utf8_chars(visible(text)))
  caseless = unicode.fold_full_spec(standard.normalize_spec(:nfd, capitals))
  unicode.utf8_of_chars(utf8_chars(caseless).map(plain_code))
}
