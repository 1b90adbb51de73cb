// Proves that the labels that choosing_rules.stet describes keep athletes apart.
part of choosing

spec fn are_settled(settled: [Outcome?], display: Display, entrants: [Entrant]) -> Bool {
  settled.size == entrants.size and every at, outcome in settled {
    if outcome is some(own) {
      own.label() == settled_label(display, entrants, at)
    } else {
      settled_label(display, entrants, at) is none
    }
  }
}

pub proof fn label_is_approved(display: Display, entrants: [Entrant], at: Size) {
  require at < entrants.size
  claim if right_label(display, entrants, at) is some(label) {
    display.fits(label)
      and if entrants[at].issued is some(issued) {
        label == issued
      } else {
        any candidate in entrants[at].candidates { candidate.label == label }
      }
  }
}

// Events have no say in whether an issued label is shown.
pub proof fn issued_label_is_shown(display: Display, entrants: [Entrant], at: Size) {
  require at < entrants.size
  claim if entrants[at].issued is some(label) {
    is_unopposed = every other in 0..entrants.size {
      if are_heat_mates(entrants, at, other) { not are_alike(entrants[other].issued, label) }
    }

    if display.fits(label) and is_unopposed {
      right_label(display, entrants, at) == label
    } else {
      right_label(display, entrants, at) is none
    }
  }

  label = entrants[at].issued else return
  prove every other in 0..entrants.size {
    if are_heat_mates(entrants, at, other)
        and entrants[other].issued is some(theirs)
        and are_alike(theirs, label) {
      challenges(issued_bid(other, theirs), issued_bid(at, label), entrants, :own_heats)
    }
  }
}

// The bid by which an entrant gets their label.
spec fn winning_bid(display: Display, entrants: [Entrant], at: Size) -> Bid? {
  opaque
  if (try entrants.get(at)).issued is some(label) { return issued_bid(at, label) }
  candidate_bid(
    at,
    try (first_choice(display, entrants, at, :whole_meet)
      else first_choice(display, entrants, at, :own_heats_and_events)),
  )
}

proof fn label_was_won(display: Display, entrants: [Entrant], at: Size) {
  claim if settled_label(display, entrants, at) is some(label) {
    winning_bid(display, entrants, at) is some(bid)
      and bid.entrant == at
      and bid.label == label
      and is_made(bid, entrants)
      and not is_contested(bid, entrants, :own_heats)
      and if entrants[at].issued is none { not is_contested(bid, entrants, :own_events) }
  }
}

pub proof fn heat_mates_differ(display: Display, entrants: [Entrant], a: Size, b: Size) {
  require a < entrants.size, b < entrants.size
  claim if a != b and share_a_heat(entrants[a].heats, entrants[b].heats) {
    not are_alike(right_label(display, entrants, a), right_label(display, entrants, b))
  }

  // Each of their labels was won by a bid that no heat-mate contests.
  label_was_won(display, entrants, a)
  label_was_won(display, entrants, b)

  // Of two heat-mates' bids for one label, one has no more cuts than the other, and so contests it.
  if winning_bid(display, entrants, a) is some(first)
      and winning_bid(display, entrants, b) is some(second) {
    prove if a != b
        and share_a_heat(entrants[a].heats, entrants[b].heats)
        and are_alike(right_label(display, entrants, a), right_label(display, entrants, b)) {
      challenges(first, second, entrants, :own_heats)
        or challenges(second, first, entrants, :own_heats)
    }
  }
}

// A label that's chosen for an unplaced entrant will do whoever they're drawn against.
pub proof fn unplaced_label_is_unique(display: Display, entrants: [Entrant], a: Size, b: Size) {
  require a < entrants.size, b < entrants.size
  claim if a != b and is_unplaced(entrants[a]) and entrants[a].issued is none {
    if right_label(display, entrants, a) is some(label) {
      not are_alike(label, right_label(display, entrants, b))
        and not are_alike(label, entrants[b].issued)
        and any wanted in entrants[a].candidates {
          wanted.label == label and not could_mean(wanted, entrants[b])
        }
    }
  }
}

// A label that's chosen for an entrant will do through every round of their events.
pub proof fn event_label_is_unique(display: Display, entrants: [Entrant], a: Size, b: Size) {
  claim if are_in_one_event(entrants, a, b) and entrants[a].issued is none {
    if right_label(display, entrants, a) is some(label) {
      not are_alike(label, right_label(display, entrants, b))
        and any wanted in entrants[a].candidates {
          wanted.label == label and not could_mean(wanted, entrants[b])
        }
    }
  }

  if not are_in_one_event(entrants, a, b) or entrants[a].issued is not none { return }
  label_was_won(display, entrants, a)
  label_was_won(display, entrants, b)
  wanted = (first_choice(display, entrants, a, :whole_meet)
      else first_choice(display, entrants, a, :own_heats_and_events))
    else return
  rival_made_a_bid(entrants, a, wanted, b)
  prove not could_mean(wanted, entrants[b])
  if winning_bid(display, entrants, b) is some(second) {
    prove if are_alike(right_label(display, entrants, a), right_label(display, entrants, b)) {
      challenges(candidate_bid(a, wanted), second, entrants, :own_events)
        or challenges(second, candidate_bid(a, wanted), entrants, :own_events)
    }
  }
}

proof fn shared_label_was_issued(display: Display, entrants: [Entrant], a: Size, b: Size) {
  claim if are_in_one_event(entrants, a, b)
      and are_alike(right_label(display, entrants, a), right_label(display, entrants, b)) {
    hold_one_label(entrants, a, b)
  }

  if not are_in_one_event(entrants, a, b) { return }
  event_label_is_unique(display, entrants, a, b)
  event_label_is_unique(display, entrants, b, a)
  label_is_approved(display, entrants, a)
  label_is_approved(display, entrants, b)
}

proof fn chosen_are_kept_apart(
  outcomes: [Outcome],
  display: Display,
  entrants: [Entrant],
  a: Size,
  b: Size,
) {
  require outcomes.size == entrants.size and a < entrants.size and b < entrants.size
  require outcomes[a].label() == right_label(display, entrants, a)
  require outcomes[b].label() == right_label(display, entrants, b)
  require has_right_warning(outcomes[a], entrants, a)
  claim if a != b {
    are_kept_apart(entrants[a], outcomes[a], entrants[b], outcomes[b])
  }

  heat_mates_differ(display, entrants, a, b)
  unplaced_label_is_unique(display, entrants, a, b)
  event_label_is_unique(display, entrants, a, b)
  shared_label_was_issued(display, entrants, a, b)
}
