// Proves what follows from the steps in choosing_rules.stet, such as that heat-mates' labels
// differ.
part of choosing

spec fn are_settled(settled: [Outcome?], display: Display, entrants: [Entrant]) -> Bool {
  settled.size == entrants.size and every at, outcome in settled {
    if outcome is some(own) {
      own.label() == settled_label(display, entrants, at)
    } else {
      settled_label(display, entrants, at) is none
    }
  }
}

pub proof fn label_is_approved(display: Display, entrants: [Entrant], at: Size) {
  require at < entrants.size
  claim if right_label(display, entrants, at) is some(label) {
    display.fits(label)
      and if entrants[at].issued is some(issued) {
        label == issued
      } else {
        any candidate in entrants[at].candidates { candidate.label == label }
      }
  }
}

// Events have no say in whether an issued label is shown.
pub proof fn issued_label_is_shown(display: Display, entrants: [Entrant], at: Size) {
  require at < entrants.size
  claim if entrants[at].issued is some(label) {
    is_unopposed = every other in 0..entrants.size {
      if are_heat_mates(entrants, at, other) { not are_alike(entrants[other].issued, label) }
    }

    if display.fits(label) and is_unopposed {
      right_label(display, entrants, at) == label
    } else {
      right_label(display, entrants, at) is none
    }
  }
}

// A placed entrant's new label is a form of theirs that couldn't mean anyone whom they may meet.
proof fn chosen_form_has_no_rival(display: Display, entrants: [Entrant], at: Size) {
  require at < entrants.size
  claim if entrants[at].issued is none and settled_label(display, entrants, at) is some(label) {
    any wanted in entrants[at].candidates {
      wanted.label == label and has_no_rival(entrants, at, wanted, :own_heats_and_events)
    }
  }
}

pub proof fn heat_mates_differ(display: Display, entrants: [Entrant], a: Size, b: Size) {
  require a < entrants.size, b < entrants.size
  claim if a != b and share_a_heat(entrants[a].heats, entrants[b].heats) {
    not are_alike(right_label(display, entrants, a), right_label(display, entrants, b))
  }

  // Of two forms that give one label, one has no more cuts than the other, and so is its rival.
  chosen_form_has_no_rival(display, entrants, a)
  chosen_form_has_no_rival(display, entrants, b)
}

// A label that's chosen for an unplaced entrant will do whoever they're drawn against.
pub proof fn unplaced_label_is_unique(display: Display, entrants: [Entrant], a: Size, b: Size) {
  require a < entrants.size, b < entrants.size
  claim if a != b and is_unplaced(entrants[a]) and entrants[a].issued is none {
    if right_label(display, entrants, a) is some(label) {
      not are_alike(label, right_label(display, entrants, b))
        and not are_alike(label, entrants[b].issued)
        and any wanted in entrants[a].candidates {
          wanted.label == label and not could_mean(wanted, entrants[b])
        }
    }
  }
}

// A label that's chosen for an entrant will do through every round of their events.
pub proof fn event_label_is_unique(display: Display, entrants: [Entrant], a: Size, b: Size) {
  claim if are_in_one_event(entrants, a, b) and entrants[a].issued is none {
    if right_label(display, entrants, a) is some(label) {
      not are_alike(label, right_label(display, entrants, b))
        and any wanted in entrants[a].candidates {
          wanted.label == label and not could_mean(wanted, entrants[b])
        }
    }
  }

  if not are_in_one_event(entrants, a, b) or entrants[a].issued is not none { return }
  chosen_form_has_no_rival(display, entrants, a)
  chosen_form_has_no_rival(display, entrants, b)
}

proof fn shared_label_was_issued(display: Display, entrants: [Entrant], a: Size, b: Size) {
  claim if are_in_one_event(entrants, a, b)
      and are_alike(right_label(display, entrants, a), right_label(display, entrants, b)) {
    hold_one_label(entrants, a, b)
  }

  if not are_in_one_event(entrants, a, b) { return }
  event_label_is_unique(display, entrants, a, b)
  event_label_is_unique(display, entrants, b, a)
  label_is_approved(display, entrants, a)
  label_is_approved(display, entrants, b)
}

proof fn chosen_are_kept_apart(
  outcomes: [Outcome],
  display: Display,
  entrants: [Entrant],
  a: Size,
  b: Size,
) {
  require outcomes.size == entrants.size and a < entrants.size and b < entrants.size
  require outcomes[a].label() == right_label(display, entrants, a)
  require outcomes[b].label() == right_label(display, entrants, b)
  require has_right_warning(outcomes[a], entrants, a)
  claim if a != b {
    are_kept_apart(entrants[a], outcomes[a], entrants[b], outcomes[b])
  }

  heat_mates_differ(display, entrants, a, b)
  unplaced_label_is_unique(display, entrants, a, b)
  event_label_is_unique(display, entrants, a, b)
  shared_label_was_issued(display, entrants, a, b)
}
