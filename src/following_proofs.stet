// Proves that the copies that following_rules.stet describes do no harm.
part of choosing

spec fn is_placed_label(key: Str, entrants: [Entrant], outcomes: [Outcome], count: Int) -> Bool {
  any at, outcome in outcomes {
    at < count
      and entrants.get(at) is some(entrant)
      and not is_unplaced(entrant)
      and outcome.label() is some(label)
      and key == folded(label)
  }
}

// A copy that counts as issued is like no issued label, or other copy, in its heats and events.
proof fn copy_is_held_alone(
  display: Display,
  entrants: [Entrant],
  followed: [Text?],
  holders: [Entrant],
  a: Size,
  b: Size,
) {
  require are_holders(holders, display, entrants, followed)
  claim if are_heat_mates(entrants, a, b) or are_in_one_event(entrants, a, b) {
    are_alike(holders[a].issued, holders[b].issued)
      == are_alike(entrants[a].issued, entrants[b].issued)
  }
}

// A copy that counts as issued is shown, and with no warning.
proof fn held_copy_is_shown(
  display: Display,
  entrants: [Entrant],
  followed: [Text?],
  holders: [Entrant],
  at: Size,
) {
  require are_holders(holders, display, entrants, followed) and at < entrants.size
  claim if not is_unplaced(entrants[at])
      and right_offer(display, entrants, followed, at) is some(label) {
    right_label(display, holders, at) == label
      and every other in 0..entrants.size { not hold_one_label(holders, at, other) }
  }
}

// A copy for an unplaced entrant is like no label that's issued, copied or chosen.
proof fn unplaced_copy_is_unique(
  display: Display,
  entrants: [Entrant],
  followed: [Text?],
  holders: [Entrant],
  a: Size,
  b: Size,
) {
  require are_holders(holders, display, entrants, followed)
  require a < entrants.size and b < entrants.size
  claim if a != b
      and is_unplaced(entrants[a])
      and right_offer(display, entrants, followed, a) is some(label)
      and not is_given_out(label, display, holders) {
    not are_alike(label, right_offer(display, entrants, followed, b))
      and not are_alike(label, right_label(display, holders, b))
  }

  // If the other's own form gave it, that would have fewer cuts, and would be in the copy's way.
  label_is_approved(display, holders, b)
  unplaced_label_is_unique(display, holders, b, a)
}

proof fn followed_are_kept_apart(
  outcomes: [Outcome],
  display: Display,
  entrants: [Entrant],
  followed: [Text?],
  holders: [Entrant],
  a: Size,
  b: Size,
) {
  require are_holders(holders, display, entrants, followed) and outcomes.size == entrants.size
  require a < entrants.size and b < entrants.size
  require is_copied_or_chosen(outcomes[a], display, entrants, followed, holders, a)
  require is_copied_or_chosen(outcomes[b], display, entrants, followed, holders, b)
  claim if a != b {
    are_kept_apart(entrants[a], outcomes[a], entrants[b], outcomes[b])
  }

  if a == b { return }
  held_copy_is_shown(display, entrants, followed, holders, a)
  prove if share_a_heat(entrants[a].heats, entrants[b].heats) {
    not are_alike(outcomes[a].label(), outcomes[b].label())
  } by {
    heat_mates_differ(display, holders, a, b)
  }

  prove if share_an_event(entrants[a].events, entrants[b].events)
      and are_alike(outcomes[a].label(), outcomes[b].label()) {
    hold_one_label(entrants, a, b) and outcomes[a] is :warned(_, _)
  } by {
    shared_label_was_issued(display, holders, a, b)
    copy_is_held_alone(display, entrants, followed, holders, a, b)
  }

  if entrants[a].issued is not none or not must_stand_apart(entrants[a], entrants[b]) { return }
  label = outcomes[a].label() else return
  prove not label_could_mean(label, entrants[a], entrants[b]) by {
    unplaced_label_is_unique(display, holders, a, b)
    event_label_is_unique(display, holders, a, b)
  }

  prove not are_alike(label, outcomes[b].label()) by {
    unplaced_copy_is_unique(display, entrants, followed, holders, a, b)
    unplaced_copy_is_unique(display, entrants, followed, holders, b, a)
  }
}

proof fn followed_is_harmless(
  outcome: Outcome,
  display: Display,
  entrants: [Entrant],
  followed: [Text?],
  holders: [Entrant],
  at: Size,
) {
  require are_holders(holders, display, entrants, followed)
  require at < entrants.size and followed.size == entrants.size
  require is_copied_or_chosen(outcome, display, entrants, followed, holders, at)
  claim is_harmless(outcome, display, entrants, followed, at)

  label_is_approved(display, holders, at)
  prove every other in 0..entrants.size {
    hold_one_label(holders, at, other) == hold_one_label(entrants, at, other)
      and if are_heat_mates(entrants, at, other) {
        are_alike(holders[at].issued, holders[other].issued)
          == are_alike(entrants[at].issued, entrants[other].issued)
      }
  } by {
    copy_is_held_alone(display, entrants, followed, holders, at, other)
  }

  issued_label_is_shown(display, holders, at)
  issued_label_is_shown(display, entrants, at)
}
