// The invariants of the index of bids, and why it's enough to look there.
part of choosing

spec fn is_made(bid: Bid, entrants: [Entrant]) -> Bool {
  if bid.entrant >= entrants.size { return false }
  entrant = entrants[bid.entrant]
  (entrant.issued is some(label) and bid == issued_bid(bid.entrant, label))
    or any candidate in entrant.candidates { bid == candidate_bid(bid.entrant, candidate) }
}

spec fn is_in_pool(entrant: Entrant, pool: Pool) -> Bool {
  match pool {
    :whole_meet => true
    :heat(heat) => entrant.heats.has(heat)
    :event(event) => entrant.events.has(event)
  }
}

spec fn is_made_in(pool: Pool, bid: Bid, entrants: [Entrant]) -> Bool {
  is_made(bid, entrants) and is_in_pool(entrants[bid.entrant], pool)
}

spec fn is_listed(bid: Bid, pool: Pool, bids: Bids) -> Bool {
  any key, group in bids {
    key.0 == pool and key.1 == folded(bid.label) and group.has(bid)
  }
}

spec fn is_in_order(bids: [Bid]) -> Bool {
  every a in 0..bids.size, b in a..bids.size { bids[a].entrant <= bids[b].entrant }
}

// Each group has only bids for its label that are made in its pool, in the entrants' order.
spec fn is_sound(bids: Bids, entrants: [Entrant]) -> Bool {
  every key, group in bids {
    is_in_order(group) and every bid in group {
      key.1 == folded(bid.label) and is_made_in(key.0, bid, entrants)
    }
  }
}

spec fn ends_by(bids: Bids, entrant: Size) -> Bool {
  every _, group in bids {
    every bid in group { bid.entrant <= entrant }
  }
}

// Each pool has every bid that's made in it, and no other.
spec fn is_index(bids: Bids, entrants: [Entrant]) -> Bool {
  is_sound(bids, entrants) and every bid: Bid, pool: Pool {
    if is_made_in(pool, bid, entrants) { is_listed(bid, pool, bids) }
  }
}

// The other bid is someone else's for the same label, and has at least as good a right to it.
spec fn outbids(other: Bid, own: Bid) -> Bool {
  other.entrant != own.entrant
    and folded(other.label) == folded(own.label)
    and other.right.is_as_good_as(own.right)
}

// The entrant has at least as good a right to the bid's label.
spec fn could_claim(entrant: Entrant, bid: Bid) -> Bool {
  are_alike(entrant.issued, bid.label) or any theirs in entrant.candidates {
    are_alike(theirs.label, bid.label) and Right.form(theirs.cuts).is_as_good_as(bid.right)
  }
}

spec fn is_rival(entrants: [Entrant], other: Size, own: Bid, among: Among) -> Bool {
  other < entrants.size
    and own.entrant < entrants.size
    and other != own.entrant
    and is_among(entrants[other], entrants[own.entrant], among)
    and could_claim(entrants[other], own)
}

// So it's enough to look for a rival in the index.
proof fn rival_made_a_bid(entrants: [Entrant], own: Bid, other: Size) {
  require other < entrants.size
  claim if other != own.entrant and could_claim(entrants[other], own) {
    any bid: Bid {
      bid.entrant == other and is_made(bid, entrants) and outbids(bid, own)
    }
  }

  if entrants[other].candidates.first_where(
    theirs => are_alike(theirs.label, own.label)
      and Right.form(theirs.cuts).is_as_good_as(own.right)
  ) is some(theirs) {
    prove is_made(candidate_bid(other, theirs), entrants)
  } else if entrants[other].issued is some(label) {
    prove is_made(issued_bid(other, label), entrants)
  }
}

spec fn rules_out(bid: Bid, wanted: Candidate, display: Display, entrants: [Entrant]) -> Bool {
  is_made(bid, entrants)
    and folded(bid.label) == folded(wanted.label)
    and (bid.right.is_as_good_as(:form(wanted.cuts))
      or settled_label(display, entrants, bid.entrant) == bid.label)
}

// So it's enough to look for such a rival in the index.
proof fn settled_rival_made_a_bid(
  display: Display,
  entrants: [Entrant],
  at: Size,
  wanted: Candidate,
  other: Size,
) {
  claim if is_rival_once_settled(display, entrants, at, wanted, other) {
    any bid: Bid {
      bid.entrant == other and rules_out(bid, wanted, display, entrants)
    }
  }

  entrant = entrants.get(other) else return
  prove every theirs in entrant.candidates {
    if are_alike(theirs.label, wanted.label)
        and (theirs.cuts <= wanted.cuts
          or settled_label(display, entrants, other) == theirs.label) {
      rules_out(candidate_bid(other, theirs), wanted, display, entrants)
    }
  }

  prove if entrant.issued is some(label) and are_alike(label, wanted.label) {
    rules_out(issued_bid(other, label), wanted, display, entrants)
  }
}

// The bid has the fewest cuts of any form that gives its label, or else no form does.
spec fn has_fewest_cuts(bid: Bid, entrant: Entrant) -> Bool {
  match bid.right {
    :issued => false
    :form(cuts) => (any own in entrant.candidates {
      are_alike(own.label, bid.label) and own.cuts == cuts
    })
      and every own in entrant.candidates {
        if are_alike(own.label, bid.label) { cuts <= own.cuts }
      }
    :copy_only => every own in entrant.candidates { not are_alike(own.label, bid.label) }
  }
}
