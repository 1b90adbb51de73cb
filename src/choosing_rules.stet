// What a user is promised of one display: exactly which label each entrant gets, what a flag or a
// warning means, and the harm that's ruled out. Each term is defined before it's used.
// choosing_proofs.stet has the lemmas.
part of choosing

// Who meets whom, and whom a label could mean.

pub spec fn share_a_heat(a: Set<Text>, b: Set<Text>) -> Bool {
  any heat in a { b.has(heat) }
}

pub spec fn share_an_event(a: Set<Text>, b: Set<Text>) -> Bool {
  any event in a { b.has(event) }
}

spec fn are_heat_mates(entrants: [Entrant], a: Size, b: Size) -> Bool {
  a < entrants.size
    and b < entrants.size
    and a != b
    and share_a_heat(entrants[a].heats, entrants[b].heats)
}

spec fn are_in_one_event(entrants: [Entrant], a: Size, b: Size) -> Bool {
  a < entrants.size
    and b < entrants.size
    and a != b
    and share_an_event(entrants[a].events, entrants[b].events)
}

spec fn is_among(other: Entrant, own: Entrant, among: Among) -> Bool {
  match among {
    :whole_meet => true
    :own_heats => share_a_heat(own.heats, other.heats)
    :own_events => share_an_event(own.events, other.events)
    :own_heats_and_events =>
      share_a_heat(own.heats, other.heats) or share_an_event(own.events, other.events)
  }
}

spec fn is_unplaced(entrant: Entrant) -> Bool {
  entrant.heats.is_empty() and entrant.events.is_empty()
}

pub spec fn are_alike(first: Text?, second: Text?) -> Bool {
  first is some(one) and second is some(other) and folded(one) == folded(other)
}

// The label was issued to the entrant, or one of their forms gives it with no more cuts.
spec fn could_mean(wanted: Candidate, entrant: Entrant) -> Bool {
  are_alike(entrant.issued, wanted.label) or any theirs in entrant.candidates {
    are_alike(theirs.label, wanted.label) and theirs.cuts <= wanted.cuts
  }
}

// Like `could_mean`, for a label that may be a copy. It counts as cut as little as any of the
// entrant's own forms that gives it.
spec fn label_could_mean(label: Str, own: Entrant, other: Entrant) -> Bool {
  are_alike(other.issued, label) or any theirs in other.candidates {
    are_alike(theirs.label, label) and every mine in own.candidates {
      if are_alike(mine.label, label) { theirs.cuts <= mine.cuts }
    }
  }
}

spec fn has_no_rival(entrants: [Entrant], at: Size, wanted: Candidate, among: Among) -> Bool {
  at < entrants.size and every other in 0..entrants.size {
    if other != at and is_among(entrants[other], entrants[at], among) {
      not could_mean(wanted, entrants[other])
    }
  }
}

// Which label each entrant gets, by README.md's steps.

// An issued label is shown just if it fits, and no heat-mate was issued it too.
spec fn may_be_shown(display: Display, entrants: [Entrant], at: Size, label: Str) -> Bool {
  display.fits(label) and every other in 0..entrants.size {
    if are_heat_mates(entrants, at, other) { not are_alike(entrants[other].issued, label) }
  }
}

// The first form that fits, and couldn't mean anyone else among these.
spec fn first_choice(display: Display, entrants: [Entrant], at: Size, among: Among) -> Candidate? {
  (try entrants.get(at)).candidates.first_where(candidate => {
    display.fits(candidate.label) and has_no_rival(entrants, at, candidate, among)
  })
}

// The label of an entrant who's placed, or who was issued one.
spec fn settled_label(display: Display, entrants: [Entrant], at: Size) -> Text? {
  opaque
  entrant = try entrants.get(at)
  if entrant.issued is some(label) {
    return if may_be_shown(display, entrants, at, label) { label } else { none }
  }

  if not entrant.missing.is_empty() or is_unplaced(entrant) { return none }
  (first_choice(display, entrants, at, :whole_meet)
    else first_choice(display, entrants, at, :own_heats_and_events))?.label
}

// The label could mean this other entrant, or they're given it in this run.
spec fn is_rival_once_settled(
  display: Display,
  entrants: [Entrant],
  at: Size,
  wanted: Candidate,
  other: Size,
) -> Bool {
  other != at
    and other < entrants.size
    and (could_mean(wanted, entrants[other])
      or are_alike(settled_label(display, entrants, other), wanted.label))
}

spec fn has_no_rival_once_settled(
  display: Display,
  entrants: [Entrant],
  at: Size,
  wanted: Candidate,
) -> Bool {
  every other in 0..entrants.size {
    not is_rival_once_settled(display, entrants, at, wanted, other)
  }
}

spec fn is_first_rival_once_settled(
  display: Display,
  entrants: [Entrant],
  at: Size,
  wanted: Candidate,
  other: Size,
) -> Bool {
  is_rival_once_settled(display, entrants, at, wanted, other) and every earlier in 0..other {
    not is_rival_once_settled(display, entrants, at, wanted, earlier)
  }
}

// The entrant is unplaced, and a label has to be chosen for them.
spec fn needs_unplaced_label(entrant: Entrant) -> Bool {
  is_unplaced(entrant) and entrant.issued is none and entrant.missing.is_empty()
}

// The entrant's label, or none if a person has to decide.
pub spec fn right_label(display: Display, entrants: [Entrant], at: Size) -> Text? {
  opaque
  entrant = try entrants.get(at)
  if not needs_unplaced_label(entrant) { return settled_label(display, entrants, at) }
  entrant.candidates.first_where(candidate => {
    display.fits(candidate.label) and has_no_rival_once_settled(display, entrants, at, candidate)
  })?.label
}

// What a flag or a warning means.

spec fn flags_missing_letters(entrant: Entrant, outcome: Outcome) -> Bool {
  if entrant.issued is none and not entrant.missing.is_empty() {
    outcome is :flagged(:no_substitute(letters)) and letters == entrant.missing
  }
}

// The two share an event, and were issued the same label.
spec fn hold_one_label(entrants: [Entrant], a: Size, b: Size) -> Bool {
  are_in_one_event(entrants, a, b) and are_alike(entrants[a].issued, entrants[b].issued)
}

// A label that's shown has a warning just if someone in the same event was issued it too, and the
// warning names the first of them.
spec fn has_right_warning(outcome: Outcome, entrants: [Entrant], at: Size) -> Bool {
  opaque
  match outcome {
    :labeled(_) => every other in 0..entrants.size { not hold_one_label(entrants, at, other) }
    :warned(_, holder) => hold_one_label(entrants, at, holder)
      and every earlier in 0..holder { not hold_one_label(entrants, at, earlier) }
    :flagged(_) => true
  }
}

// What the report says of each problem is so.
spec fn is_true_reason(problem: Problem, display: Display, entrants: [Entrant], at: Size) -> Bool {
  opaque
  own = entrants.get(at) else return false
  match problem {
    :no_substitute(letters) => letters == own.missing and not letters.is_empty()
    :no_form_applies => every candidate in own.candidates { candidate.label.is_blank() }
    :too_long => (any candidate in own.candidates { not candidate.label.is_blank() })
      and every candidate in own.candidates {
        candidate.label.is_blank() or candidate.label.char_count() > display.width
      }
    :unshown(label, characters) => (any candidate in own.candidates { candidate.label == label })
      and label.char_count() <= display.width
      and not characters.is_empty()
      and characters == label.char_list().filter(c => not display.characters.has(c))
    :ambiguous_in_heat(label, rival) => are_heat_mates(entrants, at, rival)
      and own.candidates.first_where(candidate => display.fits(candidate.label)) is some(wanted)
      and wanted.label == label
      and could_mean(wanted, entrants[rival])
    :ambiguous_in_event(label, rival) => are_in_one_event(entrants, at, rival)
      and own.candidates.first_where(candidate => display.fits(candidate.label)) is some(wanted)
      and wanted.label == label
      and could_mean(wanted, entrants[rival])
      and every other in 0..entrants.size {
        if are_heat_mates(entrants, at, other)
            or (other < rival and are_in_one_event(entrants, at, other)) {
          not could_mean(wanted, entrants[other])
        }
      }
    :ambiguous_while_unplaced(label, rival) => needs_unplaced_label(own)
      and own.candidates.first_where(candidate => display.fits(candidate.label)) is some(wanted)
      and wanted.label == label
      and is_first_rival_once_settled(display, entrants, at, wanted, rival)
    :issued_misfit(label) => own.issued == label and not display.fits(label)
    :issued_twice_in_heat(label, rival) => own.issued == label
      and are_heat_mates(entrants, at, rival)
      and are_alike(entrants[rival].issued, label)
  }
}

// The outcome has any flag or warning that it needs, and what that says is so.
pub spec fn is_explained(
  outcome: Outcome,
  display: Display,
  entrants: [Entrant],
  at: Size,
) -> Bool {
  at < entrants.size
    and flags_missing_letters(entrants[at], outcome)
    and has_right_warning(outcome, entrants, at)
    and if outcome is :flagged(problem) { is_true_reason(problem, display, entrants, at) }
}

// What never happens, whatever the steps say.

// A label fits. It's the one that was issued, or else the followed display's, or else a form of a
// name that has all of its letters.
pub spec fn is_allowed(outcome: Outcome, display: Display, own: Entrant, followed: Text?) -> Bool {
  if outcome.label() is some(label) {
    display.fits(label)
      and if own.issued is some(earlier) {
        label == earlier
      } else {
        followed == label
          or (own.missing.is_empty()
            and any candidate in own.candidates { candidate.label == label })
      }
  }
}

// The entrant's new label mustn't even be mistaken for the other's.
spec fn must_stand_apart(own: Entrant, other: Entrant) -> Bool {
  is_unplaced(own) or share_an_event(own.events, other.events)
}

// Heat-mates' labels differ. A new label couldn't mean anyone in the same event, or anyone at all
// if the entrant is unplaced. Two in one event show one label only with a warning.
pub spec fn are_kept_apart(
  own: Entrant,
  outcome: Outcome,
  other: Entrant,
  theirs: Outcome,
) -> Bool {
  are_same = are_alike(outcome.label(), theirs.label())
  (if share_a_heat(own.heats, other.heats) { not are_same })
    and (if share_an_event(own.events, other.events) and are_same { outcome is :warned(_, _) })
    and if own.issued is none and must_stand_apart(own, other) and outcome.label() is some(label) {
      not are_same and not label_could_mean(label, own, other)
    }
}

pub spec fn keeps_all_apart(outcomes: [Outcome], entrants: [Entrant]) -> Bool {
  opaque
  outcomes.size == entrants.size and every a in 0..entrants.size, b in 0..entrants.size {
    if a != b {
      are_kept_apart(entrants[a], outcomes[a], entrants[b], outcomes[b])
    }
  }
}
