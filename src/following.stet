// Copies labels from the display that this one follows.
//
// A copy is about to be issued, so it keeps the rules for any new label: it fits, no heat-mate has
// it, and it couldn't mean anyone in the same event. For someone in no heat and no event, it
// couldn't mean anyone at the meet. Nothing else stops a copy, so a heat-mate's forms make way.
part of choosing

// A copy is as cut as the entrant's own form that gives it. If there's no such form, any form of
// someone else's that gives it has a better right.
fn copy_bid(at: Size, entrant: Entrant, label: Str) -> Bid {
  label_key = comparable(label)
  var cuts = Int.max_value()
  for own in entrant.candidates {
    if comparable(own.label) == label_key { cuts = min(cuts, own.cuts) }
  }

  Bid { label, entrant: at, cuts }
}

// Returns false if the label is a heat-mate's, or could mean someone whom it mustn't.
fn is_clear(entrants: [Entrant], bids: Bids, at: Size, label: Str) -> Bool {
  proved require at < entrants.size and is_index(bids, entrants)

  among: Among = if entrants[at].is_unplaced() { :whole_meet } else { :own_events }
  find_rival(entrants, bids, copy_bid(at, entrants[at], label), among) is none
    and find_rival(entrants, bids, issued_bid(at, label), :own_heats) is none
}

// The entrants as the followed display shows them: each has their label there, and no other.
fn as_followed(entrants: [Entrant], followed: [Text?]) -> List<Entrant> {
  proved require followed.size == entrants.size

  List.filled_by(entrants.size, at => Entrant {
    heats: entrants[at].heats,
    events: entrants[at].events,
    missing: [],
    candidates: [],
    issued: followed[at],
  })
}

// Returns each entrant's label on the followed display, if they need one, it fits, and it's clear
// on both displays. So neither of two in one event gets a label that both have on the other.
fn find_offers(display: Display, entrants: [Entrant], followed: [Text?]) -> List<Text?> {
  proved require followed.size == entrants.size

  bids = collect_bids(entrants)
  shown = as_followed(entrants, followed)
  shown_bids = collect_bids(shown)
  List.filled_by(entrants.size, at => {
    label = try followed[at]
    is_offered = entrants[at].issued is none
      and display.fits(label)
      and is_clear(shown, shown_bids, at, label)
      and is_clear(entrants, bids, at, label)
    if is_offered { label } else { none }
  })
}

// Like `choose_labels`, but prefers the labels in `followed`, which has one place for each entrant.
pub fn follow_labels(display: Display, entrants: [Entrant], followed: [Text?]) -> List<Outcome> {
  proved require followed.size == entrants.size

  // A copy for someone in a heat or an event counts as issued while the others' forms are tried.
  offers = find_offers(display, entrants, followed)
  holders = List.filled_by(entrants.size, at => {
    entrant = entrants[at]
    if entrant.is_unplaced() {
      entrant
    } else {
      Entrant { ..entrant, issued: entrant.issued else offers[at] }
    }
  })

  outcomes = choose_labels(display, holders)

  // Anyone else's comes last, since it has to make way for what this run gives to those.
  var given = Set<Text>()
  for at, outcome in outcomes {
    if not entrants[at].is_unplaced() and outcome.label() is some(label) {
      given.add(comparable(label))
    }
  }

  List.filled_by(entrants.size, at => {
    if entrants[at].is_unplaced()
        and offers[at] is some(label)
        and not given.has(comparable(label)) {
      :labeled(label)
    } else {
      outcomes[at]
    }
  })
}
