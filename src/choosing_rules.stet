// Says exactly which label each entrant gets, and proves what follows from that.
part of choosing

pub spec fn share_a_heat(a: Set<Text>, b: Set<Text>) -> Bool {
  any heat in a { b.has(heat) }
}

spec fn is_made(bid: Bid, entrants: [Entrant]) -> Bool {
  if bid.entrant >= entrants.size { return false }
  entrant = entrants[bid.entrant]
  (entrant.issued is some(label) and bid == issued_bid(bid.entrant, label))
    or any candidate in entrant.candidates { bid == candidate_bid(bid.entrant, candidate) }
}

spec fn is_listed(bid: Bid, bids: Bids) -> Bool {
  any label_key, group in bids { label_key == folded(bid.label) and group.has(bid) }
}

// The index has every bid that's made, and no other.
spec fn is_index(bids: Bids, entrants: [Entrant]) -> Bool {
  (every bid: Bid {
    if is_made(bid, entrants) { is_listed(bid, bids) }
  })
    and every label_key, group in bids {
      every bid in group { label_key == folded(bid.label) and is_made(bid, entrants) }
    }
}

spec fn challenges(other: Bid, own: Bid, entrants: [Entrant], among: Among) -> Bool {
  is_made(other, entrants)
    and own.entrant < entrants.size
    and other.entrant != own.entrant
    and folded(other.label) == folded(own.label)
    and other.cuts <= own.cuts
    and (among == :whole_meet
      or share_a_heat(entrants[own.entrant].heats, entrants[other.entrant].heats))
}

spec fn is_contested(own: Bid, entrants: [Entrant], among: Among) -> Bool {
  any other: Bid { challenges(other, own, entrants, among) }
}

spec fn is_usable(
  display: Display,
  entrants: [Entrant],
  label: Str,
  bid: Bid,
  among: Among,
) -> Bool {
  display.fits(label) and not is_contested(bid, entrants, among)
}

spec fn first_choice(display: Display, entrants: [Entrant], at: Size, among: Among) -> Candidate? {
  (try entrants.get(at)).candidates.first_where(candidate => {
    is_usable(display, entrants, candidate.label, candidate_bid(at, candidate), among)
  })
}

// The entrant's label, or none if a person has to decide.
pub spec fn right_label(display: Display, entrants: [Entrant], at: Size) -> Text? {
  opaque
  entrant = try entrants.get(at)
  if entrant.issued is some(label) {
    return if is_usable(display, entrants, label, issued_bid(at, label), :own_heats) {
      label
    } else {
      none
    }
  }

  if not entrant.missing.is_empty() { return none }
  (first_choice(display, entrants, at, :whole_meet)
    else first_choice(display, entrants, at, :own_heats))?.label
}

pub spec fn flags_missing_letters(entrant: Entrant, outcome: Outcome) -> Bool {
  if entrant.issued is none and not entrant.missing.is_empty() {
    outcome is :flagged(:no_substitute(letters)) and letters == entrant.missing
  }
}

spec fn are_rivals(entrants: [Entrant], a: Size, b: Size) -> Bool {
  a < entrants.size
    and b < entrants.size
    and a != b
    and share_a_heat(entrants[a].heats, entrants[b].heats)
}

// The label was issued to the entrant, or one of their forms gives it with no more cuts.
spec fn could_mean(wanted: Candidate, entrant: Entrant) -> Bool {
  are_alike(entrant.issued, wanted.label) or any theirs in entrant.candidates {
    are_alike(theirs.label, wanted.label) and theirs.cuts <= wanted.cuts
  }
}

// What the report says of each problem is so.
pub spec fn is_true_reason(
  problem: Problem,
  display: Display,
  entrants: [Entrant],
  at: Size,
) -> Bool {
  opaque
  own = entrants.get(at) else return false
  match problem {
    :no_substitute(letters) => letters == own.missing and not letters.is_empty()
    :no_form_applies => every candidate in own.candidates { candidate.label.is_blank() }
    :too_long => (any candidate in own.candidates { not candidate.label.is_blank() })
      and every candidate in own.candidates {
        candidate.label.is_blank() or candidate.label.char_count() > display.width
      }
    :unshown(label, characters) => (any candidate in own.candidates { candidate.label == label })
      and label.char_count() <= display.width
      and not characters.is_empty()
      and characters == label.char_list().filter(c => not display.characters.has(c))
    :ambiguous(label, rival) => are_rivals(entrants, at, rival)
      and display.fits(label)
      and any wanted in own.candidates {
        wanted.label == label and could_mean(wanted, entrants[rival])
      }
    :issued_misfit(label) => own.issued == label and not display.fits(label)
    :issued_twice(label, rival) => own.issued == label
      and are_rivals(entrants, at, rival)
      and are_alike(entrants[rival].issued, label)
  }
}

// The bid by which an entrant gets their label.
spec fn winning_bid(display: Display, entrants: [Entrant], at: Size) -> Bid? {
  opaque
  if (try entrants.get(at)).issued is some(label) { return issued_bid(at, label) }
  candidate_bid(
    at,
    try (first_choice(display, entrants, at, :whole_meet)
      else first_choice(display, entrants, at, :own_heats)),
  )
}

pub proof fn label_is_approved(display: Display, entrants: [Entrant], at: Size) {
  require at < entrants.size
  claim if right_label(display, entrants, at) is some(label) {
    display.fits(label)
      and if entrants[at].issued is some(issued) {
        label == issued
      } else {
        any candidate in entrants[at].candidates { candidate.label == label }
      }
  }
}

proof fn label_was_won(display: Display, entrants: [Entrant], at: Size) {
  claim if right_label(display, entrants, at) is some(label) {
    winning_bid(display, entrants, at) is some(bid)
      and bid.entrant == at
      and bid.label == label
      and is_made(bid, entrants)
      and not is_contested(bid, entrants, :own_heats)
  }
}

pub spec fn are_alike(first: Text?, second: Text?) -> Bool {
  first is some(one) and second is some(other) and folded(one) == folded(other)
}

pub proof fn rivals_differ(display: Display, entrants: [Entrant], a: Size, b: Size) {
  require a < entrants.size, b < entrants.size
  claim if a != b and share_a_heat(entrants[a].heats, entrants[b].heats) {
    not are_alike(right_label(display, entrants, a), right_label(display, entrants, b))
  }

  // Each of their labels was won by a bid that no rival contests.
  label_was_won(display, entrants, a)
  label_was_won(display, entrants, b)

  // Of two rivals' bids for one label, one has no more cuts than the other, and so contests it.
  if winning_bid(display, entrants, a) is some(first)
      and winning_bid(display, entrants, b) is some(second) {
    prove if a != b
        and share_a_heat(entrants[a].heats, entrants[b].heats)
        and are_alike(right_label(display, entrants, a), right_label(display, entrants, b)) {
      challenges(first, second, entrants, :own_heats)
        or challenges(second, first, entrants, :own_heats)
    }
  }
}

// A label that's chosen for an entrant in no heat will do whoever they're drawn against.
pub proof fn undrawn_label_is_unique(display: Display, entrants: [Entrant], a: Size, b: Size) {
  require a < entrants.size, b < entrants.size
  claim if a != b and entrants[a].heats.is_empty() and entrants[a].issued is none {
    if right_label(display, entrants, a) is some(label) {
      not are_alike(label, right_label(display, entrants, b))
        and not are_alike(label, entrants[b].issued)
        and any wanted in entrants[a].candidates {
          wanted.label == label and not could_mean(wanted, entrants[b])
        }
    }
  }
}
