import unicode
import ./helpers { mark_pairs }
import ./texts

fn board() -> Display {
  Display {
    name: "board",
    width: 8,
    characters: displays.read_characters("A-Za-z '’–-"),
    capitals: :all_names,
  }
}

// Each character of `heats` names a heat, and each of `events` an event. A label has a * after it
// for each of its cuts.
fn entrant(heats: Str, labels: Str, events: Str = "") -> Entrant {
  Entrant {
    heats: Set.of(heats.char_list().map(heat => "{heat}")),
    events: Set.of(events.char_list().map(event => "{event}")),
    missing: [],
    candidates: labels.split('|')
      .map(label => Candidate { label: label.trim_chars("*"), cuts: label.count("*") }),
  }
}

test "the first form that fits is used" {
  expect choose_labels(board(), [entrant("1", "FEMKE BOL|F. BOL*|F BOL*|BOL")])
    == [:labeled("F BOL")]
  expect choose_labels(board(), [entrant("1", "KIPCHUMBA")]) == [:flagged(:too_long)]
}

test "a flag says whether the forms are too long, can't be shown or give nothing" {
  heats = each("1", "")
  expect choose_labels(board(), [entrant(heats, "KIPCHUMBA 1|J. KIP 1|KIP 2")])
    == [:flagged(:unshown("J. KIP 1", ['.', '1']))]

  expect choose_labels(board(), [entrant(heats, " |KIPCHUMBA")]) == [:flagged(:too_long)]
  formless = each(entrant(heats, " "), Entrant { ..entrant(heats, ""), candidates: [] })
  expect choose_labels(board(), [formless]) == [:flagged(:no_form_applies)]
}

test "both heat-mates move on from a label that could mean either" {
  expect choose_labels(board(), [entrant("1", "SMITH|A SMITH*"), entrant("1", "Smith|J SMITH*")])
    == [:labeled("A SMITH"), :labeled("J SMITH")]
}

test "labels that differ only in capitals are the same, even where a capital is two letters" {
  display = Display { ..board(), characters: displays.read_characters("A-Za-zßıİéÉ") }
  (one, other) = each(("Weiß", "WEISS"), ("Kır", "KIR"), ("René", "RENÉ"))
  expect choose_labels(display, [entrant("1", one), entrant("1", other)])
    == [:flagged(:ambiguous_in_heat(one, 1)), :flagged(:ambiguous_in_heat(other, 0))]

  expect choose_labels(display, [entrant("1", "René"), entrant("1", "Rene")])
    == [:labeled("René"), :labeled("Rene")]
}

// Returns true if two heat-mates who want these labels both get them, on a display that can show
// them.
fn are_told_apart(one: Str, other: Str) -> Bool {
  labels = [texts.tidy(one), texts.tidy(other)]
  display = Display { ..board(), characters: Set.of(labels.join("").char_list()) }
  entrants = labels.map(label => entrant("1", label))
  choose_labels(display, entrants).all(outcome => outcome is :labeled(_))
}

fn every_character() -> List<Char> {
  var all = List<Char>()
  for code in 0..=0x10ffff {
    if Char.of(u32(code)) is some(c) { all.push(c) }
  }

  all
}

test "no letter's capital tells heat-mates apart, with or without an accent" {
  accent = each("", "\u{301}", "\u{307}", "\u{323}")
  for c in every_character().filter(c => unicode.is_lower(c) or unicode.is_upper(c)) {
    label = unicode.nfc("{c}{accent}")
    expect not are_told_apart(label, unicode.upper(label))
    expect not are_told_apart(label, unicode.lower(label))
  }
}

test "no invisible character tells heat-mates apart, wherever it is" {
  (start, end) = each(("", "A É"), ("A", "É"), ("A ", " É"), ("A E", "\u{301}"), ("A É ", ""))
  expect are_told_apart(start + end, "{start}B{end}")
  for c in every_character().filter(c => unicode.is_default_ignorable(c)) {
    expect not are_told_apart(start + end, "{start}{c}{end}")
  }
}

test "two marks tell heat-mates apart unless both are apostrophes or both are dashes" {
  (start, end) = each(("O", "Day"), ("", "Ana"), ("A É", ""))
  for pair in mark_pairs() {
    retyped = unicode.upper(start + pair.other + end)
    expect are_told_apart(start + pair.one + end, retyped) != pair.are_one_mark
  }
}

test "the apostrophe in the capital of ŉ is like any other" {
  expect not are_told_apart("ŉ", each("\u{2bc}N", "'n", "’N"))
}

test "heat-mates whom no form tells apart are both flagged" {
  smith = entrant("12", "J SMITH*|SMITH")
  expect choose_labels(board(), [smith, Entrant { ..smith, heats: Set.of(["2", "3"]) }])
    == [:flagged(:ambiguous_in_heat("J SMITH", 1)), :flagged(:ambiguous_in_heat("J SMITH", 0))]
}

test "a whole name has a better right to a label than one that was cut to it" {
  expect choose_labels(board(), [entrant("1", "MARTIN*|AL MARTI*"), entrant("1", "MARTIN")])
    == [:labeled("AL MARTI"), :labeled("MARTIN")]
}

test "athletes in different heats share a label only if no form tells them apart" {
  expect choose_labels(board(), [entrant("1", "SMITH|A SMITH*"), entrant("2", "SMITH|J SMITH*")])
    == [:labeled("A SMITH"), :labeled("J SMITH")]

  expect choose_labels(board(), [entrant("1", "SMITH|J SMITH*"), entrant("2", "SMITH|J SMITH*")])
    == [:labeled("SMITH"), :labeled("SMITH")]
}

test "an unplaced entrant is told the first form that fits, and the first whom it could mean" {
  smith = entrant("", "JOHN SMITH|SMITH|J SMITH*")
  entrants = [entrant("", "SMITH*"), smith, entrant("1", "Smith|J SMITH*"), smith]
  expect choose_labels(board(), entrants) == [
    :flagged(:ambiguous_while_unplaced("SMITH", 1)),
    :flagged(:ambiguous_while_unplaced("SMITH", 2)),
    :labeled("Smith"),
    :flagged(:ambiguous_while_unplaced("SMITH", 1)),
  ]
}

test "an unplaced entrant makes way for a name that's cut to theirs only if that's given" {
  martin = entrant("", "MARTIN|A MARTIN*")
  expect choose_labels(board(), [martin, entrant("1", "MARTIN*")])
    == [:labeled("A MARTIN"), :labeled("MARTIN")]

  expect choose_labels(board(), [martin, entrant("1", "MARTIN*|MARTINEZ")])
    == [:labeled("MARTIN"), :labeled("MARTINEZ")]
}

test "a letter with no substitute is flagged even if a form avoids it, and others leave room" {
  pawel = Entrant { ..entrant("1", "NOWAK|P NOWAK*"), missing: ["ł"] }
  expect choose_labels(board(), [pawel, entrant("1", "NOWAK|A NOWAK*")])
    == [:flagged(:no_substitute(["ł"])), :labeled("A NOWAK")]
}

test "someone in an event is told the first form that fits, and a heat-mate before anyone else" {
  smith = "JOHN SMITH|SMITH|J SMITH*"
  entrants = [
    entrant("", "SMITH*", events: "a"),
    entrant("1", smith, events: "b"),
    entrant("2", smith, events: "ab"),
    entrant("1", smith, events: "a"),
  ]

  expect choose_labels(board(), entrants) == [
    :flagged(:ambiguous_in_event("SMITH", 2)),
    :flagged(:ambiguous_in_heat("SMITH", 3)),
    :flagged(:ambiguous_in_event("SMITH", 1)),
    :flagged(:ambiguous_in_heat("SMITH", 1)),
  ]
}

test "an event and a heat that have one name are unrelated" {
  expect choose_labels(board(), [entrant("1", "LI"), entrant("", "LI", events: "1")])
    == [:labeled("LI"), :labeled("LI")]
}

fn holding(label: Str, heats: Str, labels: Str, events: Str = "") -> Entrant {
  Entrant { ..entrant(heats, labels, events), issued: label }
}

test "an issued label stays, and a late entry makes way for it" {
  expect choose_labels(board(), [entrant("1", "SMITH|A SMITH*"), holding("SMITH", "1", "SMITH")])
    == [:labeled("A SMITH"), :labeled("SMITH")]

  expect choose_labels(board(), [entrant("1", "MARTIN"), holding("MARTIN", "1", "MARTIN*")])
    == [:flagged(:ambiguous_in_heat("MARTIN", 1)), :labeled("MARTIN")]
}

test "a person's label settles a letter that has no substitute" {
  pawel = Entrant { ..holding("NOWAK", "1", "NOWAK"), missing: ["ł"] }
  expect choose_labels(board(), [pawel]) == [:labeled("NOWAK")]
}

test "an issued label that breaks a rule is withheld, and not replaced" {
  expect choose_labels(board(), [holding("KIPCHUMBA", "1", "KIP")])
    == [:flagged(:issued_misfit("KIPCHUMBA"))]

  expect choose_labels(board(), [holding("LI", "13", "W LI*"), holding("Li", "23", "N LI*")])
    == [:flagged(:issued_twice_in_heat("LI", 1)), :flagged(:issued_twice_in_heat("Li", 0))]
}

test "a warning names the first holder in the event, even one whose own label doesn't fit" {
  entrants = [
    holding("O'LI", "", "LI", events: "b"),
    holding("O`LI", "", "LI", events: "a"),
    holding("O’Li", "", "LI", events: "a"),
    holding("O'LI", "", "LI", events: "a"),
  ]

  expect choose_labels(board(), entrants)
    == [:labeled("O'LI"), :flagged(:issued_misfit("O`LI")), :warned("O’Li", 1), :warned("O'LI", 1)]
}

test "a copy comes before the forms and a missing letter, but after an issued label" {
  heats = each("1", "")
  pawel = Entrant { ..entrant(heats, "PAWEŁ"), missing: ["ł"] }
  entrants = [entrant(heats, "F BOL*"), pawel, holding("LI", heats, "W LI*"), entrant(heats, "WU")]
  expect follow_labels(board(), entrants, ["Bol", "NOWAK", "LI WEI", none])
    == [:labeled("Bol"), :labeled("NOWAK"), :labeled("LI"), :labeled("WU")]
}

test "a label that doesn't fit isn't copied" {
  followed = each("KIPCHUMBA", "J. KIP")
  heats = each("1", "")
  expect follow_labels(board(), [entrant(heats, "KIP")], [followed]) == [:labeled("KIP")]
  pawel = Entrant { ..entrant(heats, "KIP"), missing: ["ł"] }
  expect follow_labels(board(), [pawel], [followed]) == [:flagged(:no_substitute(["ł"]))]
}

test "a label isn't copied if it was issued to someone whom the entrant could meet" {
  (heats, events) = each(("1", ""), ("", "a"), ("", ""))
  entrants = [entrant(heats, "A O'LI*", events), holding("O’Li", heats, "WU", events)]
  expect follow_labels(board(), entrants, ["O'LI", "WU"]) == [:labeled("A O'LI"), :labeled("O’Li")]
}

test "athletes who don't meet may be given one copy, even if their forms tell them apart" {
  entrants = [entrant("1", "LI WEI|LI"), entrant("", "LI WEN|LI", "a"), holding("LI", "2", "LI")]
  expect follow_labels(board(), entrants, ["LI", "LI", "LI"])
    == [:labeled("LI"), :labeled("LI"), :labeled("LI")]
}

test "a heat-mate's forms make way for a copy" {
  entrants = [entrant("1", "SMITH|A SMITH*"), entrant("1", "SMITH|J SMITH*")]
  expect follow_labels(board(), entrants, [none, "SMITH"])
    == [:labeled("A SMITH"), :labeled("SMITH")]
}

test "a copy can't mean someone in the same event, or anyone if it's for an unplaced entrant" {
  events = each("a", "")
  entrants = [entrant("", "SMITH|A SMITH*", events), entrant("", "SMITH|J SMITH*", events)]
  expect follow_labels(board(), entrants, ["AL SMITH", "SMITH"])
    == [:labeled("AL SMITH"), :labeled("J SMITH")]
}

test "a label that two in one event have on the followed display is copied for neither" {
  events = each("a", "")
  other = each(entrant("", "LI WEN", events), holding("LI WEN", "", "LI WEN", events))
  expect follow_labels(board(), [entrant("", "LI WEI", events), other], ["LI", "Li"])
    == [:labeled("LI WEI"), :labeled("LI WEN")]
}

test "a copy has the cuts of the entrant's own form, and the worst right if none gives it" {
  martinez = entrant("", "MARTIN*|MARTINEZ", "a")
  (labels, given, theirs) = each(
    ("A MARTIN*|MARTIN*|Martin", "MARTIN", "MARTINEZ"),
    ("A MARTIN*|MARTIN*", "A MARTIN", "MARTINEZ"),
    ("A MARTIN*", "A MARTIN", "MARTIN"),
  )

  expect follow_labels(board(), [entrant("", labels, "a"), martinez], ["MARTIN", none])
    == [:labeled(given), :labeled(theirs)]
}

test "an unplaced entrant isn't given a copy that the same run gives to another" {
  martin = entrant("", "A MARTIN*|MARTIN")
  expect follow_labels(board(), [martin, entrant("1", "MARTIN*")], ["MARTIN", none])
    == [:labeled("A MARTIN"), :labeled("MARTIN")]

  expect follow_labels(board(), [martin, entrant("1", "MARTIN*")], ["MARTIN", "MARTINEZ"])
    == [:labeled("MARTIN"), :labeled("MARTINEZ")]
}

// With so few labels and heats, generated entrants often collide.
table SmallLabel | text: Str {
  li             | "LI"
  small_li       | "Li"
  wu             | "WU"
  wei_li         | "W LI"
  straight       | "O'-LI"
  curly          | "O’–Li"
  too_long       | "KIPCHUMBA"
  unshown        | "W.LI"
}

type SmallHeat = first | second | final
type FewCuts = Int where 0 <= it <= 2
type FewCandidates = List<(SmallLabel, FewCuts)> where it.size <= 4
type FewHeats = List<SmallHeat> where it.size <= 2

// An event has the name of a heat, which mustn't join them.
type SmallEvent = mile | relay | final
type FewEvents = List<SmallEvent> where it.size <= 2
type Status = fresh | unspelled | issued(SmallLabel)
data Sample { heats: FewHeats, events: FewEvents, candidates: FewCandidates, status: Status }
type Samples = List<Sample> where it.size <= 6

fn Sample.entrant(self) -> Entrant {
  Entrant {
    heats: Set.of(@heats.map(heat => "{heat}")),
    events: Set.of(@events.map(event => "{event}")),
    missing: if @status is :unspelled { ["ł"] } else { [] },
    candidates: @candidates.map(((label, cuts)) => Candidate { label: label.text, cuts }),
    issued: if @status is :issued(label) { label.text } else { none },
  }
}

// A slow model, written from the README's rules.
fn model_label(samples: [Sample], at: Int) -> Text? {
  own = samples[at]
  others = samples[..at] + samples[at + 1..]
  heat_mates = others.filter(other => other.heats.any(heat => own.heats.has(heat)))
  if own.status is :issued(label) {
    return if label.fits() and not heat_mates.any(mate => mate.holds(label)) {
      label.text
    } else {
      none
    }
  }

  if own.status is :unspelled { return none }
  fitting = own.candidates.filter(((label, _)) => label.fits())
  if own.is_unplaced() {
    return fitting.first_where(wanted => first_meant(samples, at, wanted) is none)?.0.text
  }

  may_meet = heat_mates + others.filter(other => other.shares_an_event(own))
  for among in [others, may_meet] {
    for wanted in fitting {
      if not among.any(other => other.answers_to(wanted)) { return wanted.0.text }
    }
  }

  none
}

// Finds whom else the label of an unplaced entrant could mean, once the rest have theirs.
fn first_meant(samples: [Sample], at: Int, wanted: (SmallLabel, FewCuts)) -> Int? {
  for position, other in samples {
    given: Text? = if other.is_unplaced() { none } else { model_label(samples, position) }
    is_given = SmallLabel.all.any(label => given == label.text and label.is_like(wanted.0))
    if position != at and (is_given or other.answers_to(wanted)) { return position }
  }

  none
}

// Finds whom the warning names, for someone whose label is shown.
fn model_holder(samples: [Sample], at: Int) -> Int? {
  :issued(label) = samples[at].status else return none
  for position, other in samples {
    if position != at and other.shares_an_event(samples[at]) and other.holds(label) {
      return position
    }
  }

  none
}

fn Sample.is_unplaced(self) -> Bool { @heats.is_empty() and @events.is_empty() }

fn Sample.shares_an_event(self, other: Sample) -> Bool {
  @events.any(event => other.events.has(event))
}

fn Sample.answers_to(self, wanted: (SmallLabel, FewCuts)) -> Bool {
  (label, cuts) = wanted
  @holds(label) or @candidates.any(((theirs, n)) => theirs.is_like(label) and n <= cuts)
}

fn SmallLabel.fits(self) -> Bool { self is not :too_long | :unshown }

fn SmallLabel.is_like(self, other: SmallLabel) -> Bool { @plain() == other.plain() }

fn SmallLabel.plain(self) -> Text { @text.upper_ascii().replace("’", "'").replace("–", "-") }

fn Sample.holds(self, label: SmallLabel) -> Bool { @status is :issued(own) and own.is_like(label) }

test "the labels match a slow model" (samples: Samples) {
  for at, outcome in choose_labels(board(), samples.map(sample => sample.entrant())) {
    match (model_label(samples, at), model_holder(samples, at)) {
      (some(label), none) => expect outcome == :labeled(label)
      (some(label), some(holder)) => expect outcome == :warned(label, holder)
      (none, _) => expect outcome is :flagged(_)
    }
  }
}

test "no draw takes back a label that was chosen for an unplaced entrant" (samples: Samples) {
  entrants = samples.map(sample => sample.entrant())
  outcomes = choose_labels(board(), entrants)
  var finalists = List<Entrant>()
  for at, own in entrants {
    issued = own.issued else outcomes[at].label()
    finalists.push(Entrant { ..own, heats: Set.of(["final"]), issued })
  }

  for at, outcome in choose_labels(board(), finalists) {
    was_chosen = entrants[at].issued is none and outcomes[at] is :labeled(_)
    if was_chosen and samples[at].is_unplaced() { expect outcome == outcomes[at] }
  }
}

test "no round of an event takes back a label that was chosen for someone in it" (
  samples: Samples,
) {
  entrants = samples.map(sample => sample.entrant())
  outcomes = choose_labels(board(), entrants)
  var finalists = List<Entrant>()
  for at, own in entrants {
    issued = own.issued else outcomes[at].label()
    heats = own.heats.union(Set.of(own.events.map(event => "{event} final")))
    finalists.push(Entrant { ..own, heats, issued })
  }

  for at, outcome in choose_labels(board(), finalists) {
    if entrants[at].issued is none and outcomes[at] is :labeled(_) {
      expect outcome == outcomes[at]
    }
  }
}

// Each sample comes with its label on the followed display.
type Followers = List<(Sample, SmallLabel?)> where it.size <= 6

fn follow_samples(followers: Followers, entrants: [Entrant]) -> List<Outcome> {
  follow_labels(board(), entrants, followers.map(((_, label)) => label.map(own => copy own.text)))
}

// A slow model of copying, written from the ticket and the rules that must always hold.
fn model_offer(followers: Followers, at: Int) -> SmallLabel? {
  (own, some(label)) = followers[at] else return none
  if own.status is :issued(_) or not label.fits() { return none }
  cuts: FewCuts =
    own.candidates.filter(form => form.0.is_like(label)).map(form => form.1).min() else 2
  for (other, theirs) in followers[..at] + followers[at + 1..] {
    has_it = other.holds(label) or (theirs is some(shown) and shown.is_like(label))
    if other.heats.any(heat => own.heats.has(heat)) and has_it { return none }
    if (own.is_unplaced() or other.shares_an_event(own))
        and (has_it or other.answers_to((label, cuts))) {
      return none
    }
  }

  label
}

// Issues the copies, first to those who are placed, and then one at a time to the rest.
fn model_copies(followers: Followers) -> List<Sample> {
  var samples = followers.map(follower => copy follower.0)
  for is_unplaced in [false, true] {
    for at in 0..samples.size {
      label = model_offer(followers, at) else continue
      if samples[at].is_unplaced() != is_unplaced { continue }
      is_given = List.filled_by(samples.size, other => other).any(other => {
        given = if other == at { none } else { model_label(samples, other) }
        SmallLabel.all.any(theirs => given == theirs.text and theirs.is_like(label))
      })

      if not (is_unplaced and is_given) { samples[at].status = :issued(label) }
    }
  }

  samples
}

test "a display that follows another matches a slow model" (followers: Followers) {
  samples = model_copies(followers)
  for at, outcome in follow_samples(followers, followers.map(follower => follower.0.entrant())) {
    match (model_label(samples, at), model_holder(samples, at)) {
      (some(label), none) => expect outcome == :labeled(label)
      (some(label), some(holder)) => expect outcome == :warned(label, holder)
      (none, _) => expect outcome is :flagged(_)
    }
  }
}

test "a second run changes nothing on a display that follows another" (followers: Followers) {
  var entrants = followers.map(follower => follower.0.entrant())
  outcomes = follow_samples(followers, entrants)
  for at, edit own in entrants { own.issued = own.issued else outcomes[at].label() }
  expect follow_samples(followers, entrants) == outcomes
}

test "no round of an event, and no draw, takes back a copy" (followers: Followers) {
  entrants = followers.map(follower => follower.0.entrant())
  outcomes = follow_samples(followers, entrants)
  for at, own in entrants {
    if own.issued is not none or outcomes[at] is :flagged(_) { continue }

    // Everyone whom this entrant could ever meet is drawn into one final with them.
    var finalists = List<Entrant>()
    for position, other in entrants {
      may_meet = position == at or followers[at].0.is_unplaced() or other.events.has_any(own.events)
      heats = if may_meet { other.heats.union(Set.of(["last"])) } else { other.heats }
      finalists.push(Entrant {
        ..other,
        heats,
        issued: other.issued else outcomes[position].label(),
      })
    }

    expect outcomes[at] is :labeled(_) and choose_labels(board(), finalists)[at] == outcomes[at]
  }
}
