// Chooses everyone's label for one display.
//
// Nobody gets a label that could just as well mean a rival. So if John and Jane Smith share a heat,
// neither is J SMITH or SMITH, and the order of the entries makes no difference.
import unicode
import ./displays { Display }
import ./forms { Candidate }

// An athlete as one display sees them. `candidates` are in the order of the approved forms.
pub data Entrant {
  heats: Set<Text>,
  missing: List<Text>,
  candidates: List<Candidate>,
  issued: Text? = none,  // the label from an earlier run, or from a person
}

// `rival` is a position in the list of entrants.
pub type Problem =
  | no_substitute(letters: List<Text>)
  | nothing_fits
  | ambiguous(label: Text, rival: Size)
  | issued_misfit(label: Text)
  | issued_twice(label: Text, rival: Size)

pub type Outcome = labeled(Text) | flagged(Problem)

// Labels that differ only in their capitals count as the same.
fn key(label: Str) -> Text { unicode.name_key(label) }

// Says that a label could mean an entrant. The bid with the fewest cuts has the best right to it,
// so Martin is MARTIN even beside a Martinez.
data Bid { key: Text, entrant: Size, cuts: Int }

fn candidate_bid(entrant: Size, candidate: Candidate) -> Bid {
  Bid { key: key(candidate.label), entrant, cuts: candidate.cuts }
}

// An issued label has a better right than any candidate.
fn issued_bid(entrant: Size, label: Str) -> Bid { Bid { key: key(label), entrant, cuts: -1 } }

type Bids = Map<Text, List<Bid>>

fn collect_bids(entrants: [Entrant]) -> Bids {
  var bids = List<Bid>()
  for at, entrant in entrants {
    if entrant.issued is some(label) { bids.push(issued_bid(at, label)) }

    for candidate in entrant.candidates { bids.push(candidate_bid(at, candidate)) }
  }

  bids.group_by(bid => bid.key)
}

type Among = whole_meet | own_heats

// Finds someone else with at least as good a right to the label.
fn find_rival(entrants: [Entrant], bids: Bids, own: Bid, among: Among) -> Size? {
  for bid in try bids.get(own.key) {
    if bid.entrant == own.entrant or bid.cuts > own.cuts { continue }
    if among == :whole_meet or entrants[own.entrant].heats.has_any(entrants[bid.entrant].heats) {
      return bid.entrant
    }
  }

  none
}

// An issued label is never replaced. If it can't be used, it's withheld until a person changes it.
fn keep(display: Display, entrants: [Entrant], bids: Bids, at: Size, label: Str) -> Outcome {
  if not display.fits(label) { return :flagged(:issued_misfit(label)) }
  if find_rival(entrants, bids, issued_bid(at, label), :own_heats) is some(rival) {
    return :flagged(:issued_twice(label, rival))
  }

  :labeled(label)
}

fn choose(display: Display, entrants: [Entrant], bids: Bids, at: Size) -> Outcome {
  entrant = entrants[at]
  if entrant.issued is some(label) { return keep(display, entrants, bids, at, label) }
  if not entrant.missing.is_empty() { return :flagged(:no_substitute(entrant.missing)) }

  // A label that's unique in the whole meet will still do in a final that hasn't been drawn yet.
  for candidate in entrant.candidates {
    if display.fits(candidate.label)
        and find_rival(entrants, bids, candidate_bid(at, candidate), :whole_meet) is none {
      return :labeled(candidate.label)
    }
  }

  var problem = Problem.nothing_fits
  for candidate in entrant.candidates {
    if not display.fits(candidate.label) { continue }
    rival = find_rival(entrants, bids, candidate_bid(at, candidate), :own_heats)
      else return :labeled(candidate.label)
    if problem is :nothing_fits { problem = :ambiguous(candidate.label, rival) }
  }

  :flagged(problem)
}

// Returns an outcome for each entrant, in the same order.
pub fn choose_labels(display: Display, entrants: [Entrant]) -> List<Outcome> {
  bids = collect_bids(entrants)
  var outcomes = List<Outcome>()
  for at in 0..entrants.size { outcomes.push(choose(display, entrants, bids, at)) }
  outcomes
}
