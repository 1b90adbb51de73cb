// Says exactly who gets a copy, and what a copy mustn't harm.
part of choosing

spec fn is_in_the_way(label: Str, own: Entrant, other: Entrant) -> Bool {
  (share_a_heat(own.heats, other.heats) and are_alike(other.issued, label))
    or (must_stand_apart(own, other) and label_could_mean(label, own, other))
}

// The entrant needs a label, and theirs on the followed display fits. Nobody's in its way here, and
// nobody whom they could meet has it there too.
spec fn right_offer(display: Display, entrants: [Entrant], followed: [Text?], at: Size) -> Text? {
  opaque
  own = try entrants.get(at)
  if followed.size != entrants.size { return none }
  label = try followed[at]
  is_unopposed = every position, other in entrants {
    if position != at {
      not is_in_the_way(label, own, other)
        and if share_a_heat(own.heats, other.heats) or must_stand_apart(own, other) {
          not are_alike(followed[position], label)
        }
    }
  }

  if own.issued is none and display.fits(label) and is_unopposed { label } else { none }
}

// The holders are the entrants, except that the placed ones have been issued their copies.
spec fn are_holders(
  holders: [Entrant],
  display: Display,
  entrants: [Entrant],
  followed: [Text?],
) -> Bool {
  holders.size == entrants.size and every at, own in entrants {
    identical(holders[at], Entrant { ..own, issued: holders[at].issued })
      and if not is_unplaced(own) and right_offer(display, entrants, followed, at) is some(label) {
        holders[at].issued == label
      } else {
        holders[at].issued == own.issued
      }
  }
}

// A placed entrant gets the label in this run.
spec fn is_given_out(label: Str, display: Display, holders: [Entrant]) -> Bool {
  any at, holder in holders {
    not is_unplaced(holder) and are_alike(right_label(display, holders, at), label)
  }
}

// The entrant has their copy, if one is due. Otherwise the display's own forms decide.
spec fn is_copied_or_chosen(
  outcome: Outcome,
  display: Display,
  entrants: [Entrant],
  followed: [Text?],
  holders: [Entrant],
  at: Size,
) -> Bool {
  own = entrants.get(at) else return false
  if right_offer(display, entrants, followed, at) is some(label)
      and not (is_unplaced(own) and is_given_out(label, display, holders)) {
    outcome is :labeled(text) and text == label
  } else {
    outcome.label() == right_label(display, holders, at)
      and is_explained(outcome, display, holders, at)
  }
}

pub spec fn follows_rightly(
  outcomes: [Outcome],
  display: Display,
  entrants: [Entrant],
  followed: [Text?],
) -> Bool {
  opaque
  outcomes.size == entrants.size and any holders: List<Entrant> {
    are_holders(holders, display, entrants, followed) and every at, outcome in outcomes {
      is_copied_or_chosen(outcome, display, entrants, followed, holders, at)
    }
  }
}

// The label is allowed, and copies make no difference to an issued label or to a warning.
pub spec fn is_harmless(
  outcome: Outcome,
  display: Display,
  entrants: [Entrant],
  followed: [Text?],
  at: Size,
) -> Bool {
  at < entrants.size
    and at < followed.size
    and is_allowed(outcome, display, entrants[at], followed[at])
    and has_right_warning(outcome, entrants, at)
    and if entrants[at].issued is not none { outcome.label() == right_label(display, entrants, at) }
}
