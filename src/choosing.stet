// Chooses everyone's label for one display.
//
// A rival for a label is anyone else at the meet whom it could mean. A form isn't used if it has a
// rival who is a heat-mate or is in the same event. So if John and Jane Smith share a heat, neither
// gets J SMITH or SMITH that way, and the order of the entries makes no difference. An unplaced
// athlete could be drawn against anyone, so their form mustn't have any rival.
//
// An issued label is never chosen again, and a copy has rules of its own, in following.stet. Either
// may be a label that a heat-mate's forms give too.
part choosing_rules, choosing_proofs, bids, bids_proofs
part following, following_rules, following_proofs

import ./displays { Display }
import ./forms { Candidate }
import ./texts { comparable, folded }

// An athlete as one display sees them. `candidates` are in the order of the approved forms.
pub data Entrant {
  heats: Set<Text>,
  events: Set<Text>,
  missing: List<Text>,
  candidates: List<Candidate>,
  issued: Text? = none,  // the label from an earlier run, or from a person
}

// An athlete is placed once they're in a heat or an event.
fn Entrant.is_unplaced(self) -> Bool { @heats.is_empty() and @events.is_empty() }

// `rival` is a position in the list of entrants.
pub type Problem =
  | no_substitute(letters: List<Text>)
  | no_form_applies
  | too_long
  | unshown(label: Text, characters: List<Char>)
  | ambiguous_in_heat(label: Text, rival: Size)
  | ambiguous_in_event(label: Text, rival: Size)
  | ambiguous_while_unplaced(label: Text, rival: Size)
  | issued_misfit(label: Text)
  | issued_twice_in_heat(label: Text, rival: Size)

pub type Outcome =
  | labeled(Text)
  | warned(label: Text, holder: Size)  // someone in the same event was issued the label too
  | flagged(Problem)

pub fn Outcome.label(self) -> Text? {
  match self {
    :labeled(text) | :warned(text, _) => text
    :flagged(_) => none
  }
}

// Says whose rivalry counts against an entrant's label.
type Among = whole_meet | own_heats | own_events | own_heats_and_events

// An issued label is never replaced. If it can't be used, it's withheld until a person changes it.
fn keep(display: Display, entrants: [Entrant], bids: Bids, at: Size, label: Str) -> Outcome {
  proved require at < entrants.size and is_index(bids, entrants)
  claim if result.label() is some(kept) { kept == label }
  claim (result.label() is not none) == may_be_shown(display, entrants, at, label)
  claim if result is :flagged(problem) and entrants[at].issued == label {
    is_true_reason(problem, display, entrants, at)
  }

  claim if entrants[at].issued == label { has_right_warning(result, entrants, at) }

  if not display.fits(label) { return :flagged(:issued_misfit(label)) }
  if find_rival(entrants, bids, issued_bid(at, label), :own_heats) is some(rival) {
    return :flagged(:issued_twice_in_heat(label, rival))
  }

  // The label still serves until its holders share a heat.
  if find_rival(entrants, bids, issued_bid(at, label), :own_events) is some(holder) {
    return :warned(label, holder)
  }

  :labeled(label)
}

fn first_usable(
  display: Display,
  entrants: [Entrant],
  bids: Bids,
  at: Size,
  among: Among,
) -> Candidate? {
  proved require at < entrants.size and is_index(bids, entrants)
  claim result == first_choice(display, entrants, at, among)

  entrants[at].candidates.first_where(candidate => {
    display.fits(candidate.label)
      and find_rival(entrants, bids, candidate_bid(at, candidate), among) is none
  })
}

// Says why none of the candidates fits.
fn explain_misfit(display: Display, candidates: [Candidate]) -> Problem {
  claim every entrants: List<Entrant>, at: Size {
    if at < entrants.size
        and entrants[at].candidates == candidates
        and not candidates.any(candidate => display.fits(candidate.label)) {
      is_true_reason(result, display, entrants, at)
    }
  }

  written = candidates.filter(candidate => not candidate.label.is_blank())
  if written.is_empty() { return :no_form_applies }
  short = written.first_where(candidate => candidate.label.char_count() <= display.width)
    else return :too_long
  :unshown(short.label, short.label.char_list().filter(c => not display.characters.has(c)))
}

// Says why an entrant has no usable candidate.
fn explain(display: Display, entrants: [Entrant], bids: Bids, at: Size) -> Problem {
  proved require at < entrants.size and is_index(bids, entrants)
  claim is_true_reason(result, display, entrants, at)

  wanted = entrants[at].candidates.first_where(candidate => display.fits(candidate.label))
    else return explain_misfit(display, entrants[at].candidates)
  bid = candidate_bid(at, wanted)
  if find_rival(entrants, bids, bid, :own_heats) is some(rival) {
    return :ambiguous_in_heat(wanted.label, rival)
  }

  rival = find_rival(entrants, bids, bid, :own_events)
    else panic("a candidate that fits and has no rival is usable")
  :ambiguous_in_event(wanted.label, rival)
}

// Returns none for an unplaced entrant who needs a label, since that depends on what others get.
fn settle(display: Display, entrants: [Entrant], bids: Bids, at: Size) -> Outcome? {
  proved require at < entrants.size and is_index(bids, entrants)
  claim (result is none) == needs_unplaced_label(entrants[at])
  claim if result is some(outcome) {
    outcome.label() == settled_label(display, entrants, at)
      and is_explained(outcome, display, entrants, at)
  }

  entrant = entrants[at]
  if entrant.issued is some(label) { return keep(display, entrants, bids, at, label) }
  if not entrant.missing.is_empty() { return :flagged(:no_substitute(entrant.missing)) }
  if entrant.is_unplaced() { return none }

  // A label that's unique in the whole meet will still do in a final that hasn't been drawn yet.
  chosen = first_usable(display, entrants, bids, at, :whole_meet)
    else first_usable(display, entrants, bids, at, :own_heats_and_events)
  if chosen is some(candidate) { return :labeled(candidate.label) }
  :flagged(explain(display, entrants, bids, at))
}

// Finds the first rival in the whole meet. Someone who has just been given the label counts,
// however many cuts that took.
fn find_rival_once_settled(
  display: Display,
  entrants: [Entrant],
  bids: Bids,
  settled: [Outcome?],
  at: Size,
  wanted: Candidate,
) -> Size? {
  proved require is_index(bids, entrants) and are_settled(settled, display, entrants)
  claim if result is some(other) {
    is_first_rival_once_settled(display, entrants, at, wanted, other)
  } else {
    has_no_rival_once_settled(display, entrants, at, wanted)
  }

  prove every other in 0..entrants.size {
    if is_rival_once_settled(display, entrants, at, wanted, other) {
      any bid: Bid {
        bid.entrant == other and rules_out(bid, wanted, display, entrants)
      }
    }
  } by {
    settled_rival_made_a_bid(display, entrants, at, wanted, other)
  }

  for bid in try bids.get((:whole_meet, comparable(wanted.label))) {
    is_given = settled[bid.entrant] is some(outcome) and outcome.label() == bid.label
    if bid.entrant != at and (bid.right.is_as_good_as(:form(wanted.cuts)) or is_given) {
      return bid.entrant
    }
  }

  none
}

fn choose_for_unplaced(
  display: Display,
  entrants: [Entrant],
  bids: Bids,
  settled: [Outcome?],
  at: Size,
) -> Outcome {
  proved require at < entrants.size and is_index(bids, entrants)
  proved require are_settled(settled, display, entrants) and needs_unplaced_label(entrants[at])
  claim result.label() == right_label(display, entrants, at)
  claim is_explained(result, display, entrants, at)

  candidates = entrants[at].candidates
  chosen = candidates.first_where(candidate => {
    display.fits(candidate.label)
      and find_rival_once_settled(display, entrants, bids, settled, at, candidate) is none
  })

  if chosen is some(candidate) { return :labeled(candidate.label) }
  wanted = candidates.first_where(candidate => display.fits(candidate.label))
    else return :flagged(explain_misfit(display, candidates))
  other = find_rival_once_settled(display, entrants, bids, settled, at, wanted)
    else panic("a candidate that fits and has no rival is chosen")

  // This step keeps the proof of the reason short.
  prove is_true_reason(:ambiguous_while_unplaced(wanted.label, other), display, entrants, at) by {
    unfold is_true_reason(:ambiguous_while_unplaced(wanted.label, other), display, entrants, at)
  }

  :flagged(:ambiguous_while_unplaced(wanted.label, other))
}

// Returns an outcome for each entrant, in the same order.
pub fn choose_labels(display: Display, entrants: [Entrant]) -> List<Outcome> {
  claim result.size == entrants.size
  claim every at, outcome in result { outcome.label() == right_label(display, entrants, at) }
  claim every at, outcome in result { is_explained(outcome, display, entrants, at) }
  claim keeps_all_apart(result, entrants)
  claim every at, outcome in result { is_allowed(outcome, display, entrants[at], none) }

  bids = collect_bids(entrants)
  var settled = List<Outcome?>()
  for at in 0..entrants.size {
    invariant settled.size == at and every done, outcome in settled {
      (outcome is none) == needs_unplaced_label(entrants[done])
        and if outcome is some(own) { is_explained(own, display, entrants, done) }
    }

    settled.push(settle(display, entrants, bids, at))
  }

  var outcomes = List<Outcome>()
  for at, outcome in settled {
    invariant outcomes.size == at
      and every done, own in outcomes { is_explained(own, display, entrants, done) }

    outcomes.push(outcome else choose_for_unplaced(display, entrants, bids, settled, at))
  }

  prove every a in 0..entrants.size, b in 0..entrants.size {
    if a != b {
      are_kept_apart(entrants[a], outcomes[a], entrants[b], outcomes[b])
    }
  } by {
    chosen_are_kept_apart(outcomes, display, entrants, a, b)
  }

  outcomes
}
