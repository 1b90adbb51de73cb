// Copies labels from the display that this one follows.
//
// A copy is about to be issued, so it keeps the rules for any new label: it fits, no heat-mate has
// it, and it has no rival in the same event. An unplaced athlete's has no rival at the meet.
// Nothing else stops a copy, so a heat-mate's forms make way.
part of choosing

// A copy is as cut as the entrant's own form that gives it. If there's no such form, any form of
// someone else's that gives it has a better right.
fn copy_bid(at: Size, entrant: Entrant, label: Str) -> Bid {
  claim result.label == label and result.entrant == at
  claim has_fewest_cuts(result, entrant)

  label_key = comparable(label)
  var right = Right.copy_only
  for own in entrant.candidates {
    if comparable(own.label) == label_key and not right.is_as_good_as(:form(own.cuts)) {
      right = :form(own.cuts)
    }
  }

  Bid { label, entrant: at, right }
}

// Returns false if the label is a heat-mate's, or could mean someone whom it mustn't.
fn is_clear(entrants: [Entrant], bids: Bids, at: Size, label: Str) -> Bool {
  proved require at < entrants.size and is_index(bids, entrants)
  claim result == every position, other in entrants {
    position == at or not is_in_the_way(label, entrants[at], other)
  }

  among: Among = if entrants[at].is_unplaced() { :whole_meet } else { :own_events }
  bid = copy_bid(at, entrants[at], label)
  find_rival(entrants, bids, bid, among) is none
    and find_rival(entrants, bids, issued_bid(at, label), :own_heats) is none
}

// The entrants as the followed display shows them: each has their label there, and no other.
fn as_followed(entrants: [Entrant], followed: [Text?]) -> List<Entrant> {
  proved require followed.size == entrants.size

  List.filled_by(entrants.size, at => Entrant {
    heats: entrants[at].heats,
    events: entrants[at].events,
    missing: [],
    candidates: [],
    issued: followed[at],
  })
}

// Returns each entrant's label on the followed display, if they need one, it fits, and it's clear
// on both displays. So neither of two in one event gets a label that both have on the other.
fn find_offers(display: Display, entrants: [Entrant], followed: [Text?]) -> List<Text?> {
  proved require followed.size == entrants.size
  claim result.size == entrants.size
  claim every at, offer in result { offer == right_offer(display, entrants, followed, at) }

  bids = collect_bids(entrants)
  shown = as_followed(entrants, followed)
  shown_bids = collect_bids(shown)
  List.filled_by(entrants.size, at => {
    label = try followed[at]
    is_offered = entrants[at].issued is none
      and display.fits(label)
      and is_clear(shown, shown_bids, at, label)
      and is_clear(entrants, bids, at, label)
    if is_offered { label } else { none }
  })
}

// A copy for a placed athlete counts as issued while the others' forms are tried.
fn Entrant.holding(self, offer: Text?) -> Entrant {
  if @is_unplaced() { self } else { Entrant { ..self, issued: @issued else offer } }
}

// Returns the keys of the labels that placed athletes have.
fn placed_labels(entrants: [Entrant], outcomes: [Outcome]) -> Set<Text> {
  proved require outcomes.size == entrants.size
  claim every key: Text {
    result.has(key) == is_placed_label(key, entrants, outcomes, outcomes.size)
  }

  var keys = Set<Text>()
  for at, outcome in outcomes {
    invariant every key: Text {
      keys.has(key) == is_placed_label(key, entrants, outcomes, at)
    }

    if not entrants[at].is_unplaced() and outcome.label() is some(label) {
      keys.add(comparable(label))
    }
  }

  keys
}

// Like `choose_labels`, but prefers the labels in `followed`, which has one place for each entrant.
pub fn follow_labels(display: Display, entrants: [Entrant], followed: [Text?]) -> List<Outcome> {
  proved require followed.size == entrants.size
  claim result.size == entrants.size
  claim follows_rightly(result, display, entrants, followed)

  // Copies break none of the rules, and make no difference to an issued label or its warning.
  claim keeps_all_apart(result, entrants)
  claim every at, outcome in result { is_harmless(outcome, display, entrants, followed, at) }

  offers = find_offers(display, entrants, followed)
  holders = List.filled_by(entrants.size, at => entrants[at].holding(offers[at]))
  chosen = choose_labels(display, holders)

  // An unplaced athlete's copy comes last, since it has to make way for what the placed ones get.
  taken = placed_labels(holders, chosen)
  var outcomes = List<Outcome>()
  for at, outcome in chosen {
    invariant outcomes.size == at and every done, own in outcomes {
      is_copied_or_chosen(own, display, entrants, followed, holders, done)
    }

    if entrants[at].is_unplaced()
        and offers[at] is some(label)
        and not taken.has(comparable(label)) {
      outcomes.push(:labeled(label))
    } else {
      prove if is_unplaced(entrants[at]) and offers[at] is some(label) {
        is_given_out(label, display, holders)
      }

      proof held_copy_is_shown(display, entrants, followed, holders, at)
      prove is_copied_or_chosen(outcome, display, entrants, followed, holders, at)
      outcomes.push(outcome)
    }
  }

  prove every a in 0..entrants.size, b in 0..entrants.size {
    if a != b {
      are_kept_apart(entrants[a], outcomes[a], entrants[b], outcomes[b])
    }
  } by {
    followed_are_kept_apart(outcomes, display, entrants, followed, holders, a, b)
  }

  prove every at in 0..entrants.size {
    is_harmless(outcomes[at], display, entrants, followed, at)
  } by {
    followed_is_harmless(outcomes[at], display, entrants, followed, holders, at)
  }

  outcomes
}
