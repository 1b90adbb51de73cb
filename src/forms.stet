// The approved ways to write a name on a display, such as "{given:1} {family}".
import unicode
import ./characters { is_gap }
import ./texts

pub type Field = name | family | given | first | initials | id
pub type Length = Int where 1 <= it
pub type Piece = literal(Text) | field(Field) | cut(Field, Length)
pub data Form { pieces: List<Piece> }

// What the fields hold for one name, in a display's characters.
pub data Fields { whole: Text, family: Text, given: Text, first: Text, initials: Text }

// A name written in one form. `cuts` counts the fields that had letters cut off, so it's 0 for
// Martin as MARTIN, and 1 for Martinez as MARTIN.
pub data Candidate { label: Text, cuts: Size }

pub table FormError | message: Str {
  unmatched_brace   | "has an unmatched brace"
  unknown_field     | "has a field that isn't name, family, given, first, initials or id"
  bad_length        | "needs a length of 1 or more after its colon"
  no_field          | `has no field, such as {family}`
}

fn read_field(text: Str) -> Piece {
  (word, digits) = text.cut(':')
  field = Field.from_name(word) else fail FormError.unknown_field
  number = (digits else return :field(field)).parse_digits(10) else fail FormError.bad_length
  :cut(field, Length.of(number) else fail FormError.bad_length)
}

pub fn Form.read(template: Str) -> Form {
  text = texts.tidy(template)
  var pieces = List<Piece>(), rest = text[..]
  loop {
    (literal, opened) = rest.cut('{')
    if literal.has('}') { fail FormError.unmatched_brace }
    if not literal.is_empty() { pieces.push(:literal(literal)) }
    (inside, some(after)) = (opened else break).cut('}') else fail FormError.unmatched_brace
    pieces.push(read_field(inside))
    rest = after
  }

  if pieces.all(piece => piece is :literal(_)) { fail FormError.no_field }
  Form { pieces }
}

// What the form adds to every name.
pub fn Form.literal_text(self) -> Text {
  @pieces.filter_map(piece => if piece is :literal(text) { text } else { none }).join("")
}

// Keeps at most `length` characters, and leaves no space or hyphen dangling at the cut.
fn shortened(text: Str, length: Length) -> Str {
  claim text.starts_with(result)

  start = unicode.first_graphemes(text, length)
  if start.size == text.size { text } else { unicode.split_suffix_where(start, is_gap).0 }
}

fn Field.text(self, name: Fields, id: Str) -> Text {
  match self {
    :name => name.whole
    :family => name.family
    :given => name.given
    :first => name.first
    :initials => name.initials
    :id => id
  }
}

// A piece writes its own text, a whole field or, if it's a cut, the start of one.
spec fn Piece.writes(self, text: Str, name: Fields, id: Str) -> Bool {
  opaque
  match self {
    :literal(own) => text == own
    :field(field) => text == field.text(name, id)
    :cut(field, length) =>
      field.text(name, id).starts_with(text) and text == shortened(field.text(name, id), length)
  }
}

spec fn writes_pieces(label: [u8], pieces: [Piece], name: Fields, id: Str) -> Bool {
  last = pieces.last() else return label.is_empty()
  any text: Text {
    last.writes(text, name, id)
      and label.ends_with(text)
      and writes_pieces(label[..label.size - text.size], pieces[..pieces.size - 1], name, id)
  }
}

// Returns none if the form needs something that this name lacks, as a given name may be.
pub fn Form.apply(self, name: Fields, id: Str) -> Candidate? {
  claim (result is none)
    == any piece in @pieces { piece is not :literal(_) and piece.writes("", name, id) }

  // The label has each piece in order, and nothing else.
  claim if result is some(candidate) {
    any label: Text {
      writes_pieces(label, @pieces, name, id) and candidate.label == texts.tidy(label)
    }
  }

  var label = "", cuts = 0
  for at, piece in @pieces {
    invariant writes_pieces(label, @pieces[..at], name, id)

    match piece {
      :literal(text) => {
        prove piece.writes(text, name, id)
        label.add(text)
      }
      :field(field) | :cut(field, _) => {
        full = field.text(name, id)
        text = if piece is :cut(_, length) { shortened(full, length) } else { full[..] }
        if text.is_empty() { return none }
        if field == :initials or text.size < full.size { cuts += 1 }
        prove piece.writes(text, name, id)
        label.add(text)
      }
    }
  }

  Candidate { label: texts.tidy(label), cuts }
}
