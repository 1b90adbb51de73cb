// Chooses everyone's label for one display.
//
// Nobody gets a label that could just as well mean a rival. So if John and Jane Smith share a heat,
// neither is J SMITH or SMITH, and the order of the entries makes no difference.
import unicode
import ./displays { Display }
import ./forms { Candidate }

// An athlete as one display sees them. `candidates` are in the order of the approved forms.
pub data Entrant { heats: Set<Text>, missing: List<Text>, candidates: List<Candidate> }

// `rival` is a position in the list of entrants.
pub type Problem =
  | no_substitute(letters: List<Text>)
  | nothing_fits
  | ambiguous(label: Text, rival: Size)

pub type Outcome = labeled(Text) | flagged(Problem)

// Labels that differ only in their capitals count as the same.
fn key(label: Str) -> Text { unicode.name_key(label) }

// Says that a label could mean an entrant. The bid with the fewest cuts has the best right to it,
// so Martin is MARTIN even beside a Martinez.
data Bid { key: Text, entrant: Size, cuts: Int }

type Bids = Map<Text, List<Bid>>

fn collect_bids(entrants: [Entrant]) -> Bids {
  var bids = List<Bid>()
  for at, entrant in entrants {
    for candidate in entrant.candidates {
      bids.push(Bid { key: key(candidate.label), entrant: at, cuts: candidate.cuts })
    }
  }

  bids.group_by(bid => bid.key)
}

type Among = whole_meet | own_heats

// Finds someone else with at least as good a right to the label.
fn find_rival(entrants: [Entrant], bids: Bids, at: Size, wanted: Candidate, among: Among) -> Size? {
  for bid in try bids.get(key(wanted.label)) {
    if bid.entrant == at or bid.cuts > wanted.cuts { continue }
    if among == :whole_meet or entrants[at].heats.has_any(entrants[bid.entrant].heats) {
      return bid.entrant
    }
  }

  none
}

fn choose(display: Display, entrants: [Entrant], bids: Bids, at: Size) -> Outcome {
  entrant = entrants[at]
  if not entrant.missing.is_empty() { return :flagged(:no_substitute(entrant.missing)) }

  // A label that's unique in the whole meet will still do in a final that hasn't been drawn yet.
  for candidate in entrant.candidates {
    if display.fits(candidate.label)
        and find_rival(entrants, bids, at, candidate, :whole_meet) is none {
      return :labeled(candidate.label)
    }
  }

  var problem = Problem.nothing_fits
  for candidate in entrant.candidates {
    if not display.fits(candidate.label) { continue }
    rival =
      find_rival(entrants, bids, at, candidate, :own_heats) else return :labeled(candidate.label)
    if problem is :nothing_fits { problem = :ambiguous(candidate.label, rival) }
  }

  :flagged(problem)
}

// Returns an outcome for each entrant, in the same order.
pub fn choose_labels(display: Display, entrants: [Entrant]) -> List<Outcome> {
  bids = collect_bids(entrants)
  var outcomes = List<Outcome>()
  for at in 0..entrants.size { outcomes.push(choose(display, entrants, bids, at)) }
  outcomes
}
