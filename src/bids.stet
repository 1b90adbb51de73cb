// An index of whom each label could mean, so that a rival is found without a search of the meet.
part of choosing

// An entrant's right to a label, from the best to the worst.
type Right =
  | issued
  | form(cuts: Size)  // fewer cuts are better, so Martin is MARTIN even beside a Martinez
  | copy_only         // it would be copied, but none of the entrant's own forms gives it

fn Right.is_as_good_as(self, other: Right) -> Bool {
  match (self, other) {
    (:issued, _) | (_, :copy_only) => true
    (:form(own), :form(theirs)) => own <= theirs
    else => false
  }
}

// Says that a label could mean an entrant.
data Bid { label: Text, entrant: Size, right: Right }

fn candidate_bid(entrant: Size, candidate: Candidate) -> Bid {
  Bid { label: candidate.label, entrant, right: :form(candidate.cuts) }
}

fn issued_bid(entrant: Size, label: Str) -> Bid { Bid { label, entrant, right: :issued } }

// A set of entrants in which a rival is looked for.
type Pool = whole_meet | heat(Text) | event(Text)

fn Entrant.pools(self, among: Among) -> List<Pool> {
  claim every other: Entrant {
    is_among(other, self, among) == any pool in result { is_in_pool(other, pool) }
  }

  claim every pool in result { is_in_pool(self, pool) }
  claim every pool: Pool {
    if among == :own_heats_and_events and pool != :whole_meet and is_in_pool(self, pool) {
      result.has(pool)
    }
  }

  match among {
    :whole_meet => [:whole_meet]
    :own_heats => @heats.map(heat => Pool.heat(heat))
    :own_events => @events.map(event => Pool.event(event))
    :own_heats_and_events =>
      @heats.map(heat => Pool.heat(heat)) + @events.map(event => Pool.event(event))
  }
}

// Labels that count as the same are in one group. Each heat and event has its own groups, so that
// looking for a heat-mate doesn't read the bids of thousands of namesakes in other heats.
type Bids = Map<(Pool, Text), List<Bid>>

// Adds the bid to its label's group in every pool that its entrant is in.
fn file_bid(edit index: Bids, entrants: [Entrant], bid: Bid) {
  proved require is_made(bid, entrants)
    and is_sound(index, entrants)
    and ends_by(index, bid.entrant)
  claim is_sound(index, entrants) and ends_by(index, bid.entrant)
  claim every pool: Pool {
    if is_made_in(pool, bid, entrants) { is_listed(bid, pool, index) }
  }

  claim every earlier: Bid, pool: Pool {
    if is_listed(earlier, pool, old index) { is_listed(earlier, pool, index) }
  }

  label_key = comparable(bid.label)
  pools =
    entrants[bid.entrant].pools(:whole_meet) + entrants[bid.entrant].pools(:own_heats_and_events)
  for done, pool in pools {
    invariant is_sound(index, entrants) and ends_by(index, bid.entrant)
    invariant every filed in pools[..done] { is_listed(bid, filed, index) }
    invariant every earlier: Bid, other: Pool {
      if is_listed(earlier, other, old index) { is_listed(earlier, other, index) }
    }

    index.get_or_insert((pool, label_key), []).push(bid)
  }
}

fn collect_bids(entrants: [Entrant]) -> Bids {
  claim is_index(result, entrants)

  var bids = List<Bid>()
  for at, entrant in entrants {
    invariant every bid: Bid {
      bids.has(bid) == (bid.entrant < at and is_made(bid, entrants))
    }

    invariant is_in_order(bids)

    if entrant.issued is some(label) { bids.push(issued_bid(at, label)) }
    bids.append(entrant.candidates.map(candidate => candidate_bid(at, candidate)))
  }

  var index = Bids()
  for done, bid in bids {
    invariant every earlier in bids[..done], pool: Pool {
      if is_made_in(pool, earlier, entrants) { is_listed(earlier, pool, index) }
    }

    file_bid(edit index, entrants, bid)
  }

  index
}

// Does the search of `find_rival` in one pool.
fn find_rival_in(entrants: [Entrant], bids: Bids, own: Bid, key: (Pool, Text)) -> Size? {
  proved require is_index(bids, entrants) and key.1 == folded(own.label)
  claim if result is some(rival) {
    any other: Bid {
      other.entrant == rival and is_made_in(key.0, other, entrants) and outbids(other, own)
    }
  }

  claim every other: Bid {
    if is_made_in(key.0, other, entrants) and outbids(other, own) {
      result is some(rival) and rival <= other.entrant
    }
  }

  for bid in try bids.get(key) {
    if bid.entrant != own.entrant and bid.right.is_as_good_as(own.right) { return bid.entrant }
  }

  none
}

// Finds the first other entrant with at least as good a right to the label.
fn find_rival(entrants: [Entrant], bids: Bids, own: Bid, among: Among) -> Size? {
  proved require own.entrant < entrants.size and is_index(bids, entrants)
  claim if result is some(rival) { is_rival(entrants, rival, own, among) }
  claim every other in 0..entrants.size {
    if is_rival(entrants, other, own, among) { result is some(rival) and rival <= other }
  }

  prove every other in 0..entrants.size {
    if is_rival(entrants, other, own, among) {
      any bid: Bid {
        bid.entrant == other and is_made(bid, entrants) and outbids(bid, own)
      }
    }
  } by {
    rival_made_a_bid(entrants, own, other)
  }

  label_key = comparable(own.label)
  pools = entrants[own.entrant].pools(among)
  var first: Size? = none
  for done, pool in pools {
    invariant every searched in pools[..done], other: Bid {
      if is_made_in(searched, other, entrants) and outbids(other, own) {
        first is some(rival) and rival <= other.entrant
      }
    }

    found = find_rival_in(entrants, bids, own, (pool, label_key)) else continue
    first = min(found, first else found)
  }

  first
}
