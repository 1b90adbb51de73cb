// The terms that the claims about a whole meet use.
part of labels

spec fn tells_heat_mates_apart(column: Column, athletes: [Athlete]) -> Bool {
  column.outcomes.size == athletes.size and every a in 0..athletes.size, b in 0..athletes.size {
    if a != b and share_a_heat(athletes[a].heats, athletes[b].heats) {
      not are_alike(column.outcomes[a].label(), column.outcomes[b].label())
    }
  }
}

// A new label for an unplaced athlete is like nobody else's, whether that's printed or withheld.
spec fn tells_unplaced_apart(column: Column, athletes: [Athlete], record: Issued) -> Bool {
  column.outcomes.size == athletes.size and every a in 0..athletes.size, b in 0..athletes.size {
    if a != b
        and athletes[a].heats.is_empty()
        and athletes[a].events.is_empty()
        and not record.has((column.display.name, athletes[a].id)) {
      not are_alike(column.outcomes[a].label(), column.outcomes[b].label())
        and not are_alike(
          column.outcomes[a].label(),
          record.get((column.display.name, athletes[b].id)),
        )
    }
  }
}

spec fn warns_of_shared_labels(column: Column, athletes: [Athlete]) -> Bool {
  column.outcomes.size == athletes.size and every a in 0..athletes.size, b in 0..athletes.size {
    if a != b
        and choosing.share_an_event(athletes[a].events, athletes[b].events)
        and are_alike(column.outcomes[a].label(), column.outcomes[b].label()) {
      column.outcomes[a] is :warned(_, _)
    }
  }
}

spec fn always_fits(column: Column) -> Bool {
  every outcome in column.outcomes {
    if outcome.label() is some(label) { column.display.fits(label) }
  }
}

spec fn keeps_issued_labels(column: Column, athletes: [Athlete], record: Issued) -> Bool {
  column.outcomes.size == athletes.size and every at, athlete in athletes {
    if column.outcomes[at].label() is some(label)
        and record.get((column.display.name, athlete.id)) is some(earlier) {
      label == earlier
    }
  }
}

// The entrant has the athlete's heats, events and issued label, the letters that their best
// spelling lacks, and what the display's forms make of that spelling, in the forms' order.
spec fn stands_for(
  entrant: Entrant,
  athlete: Athlete,
  layout: Layout,
  speller: Speller,
  record: Issued,
) -> Bool {
  opaque
  identical(entrant.heats, athlete.heats)
    and identical(entrant.events, athlete.events)
    and entrant.issued == record.get((layout.display.name, athlete.id))
    and any spelled: Spelling {
      speller.is_best_spelling(spelled, athlete.spellings(), layout.display)
        and entrant.missing == spelled.missing
        and entrant.candidates == layout.forms.filter_map(
          form => form.apply(speller.fields(spelled, layout.display), athlete.id)
        )
    }
}

// These are the labels of the column that the layout follows, or none if it follows none.
spec fn is_followed(followed: List<Text?>?, layout: Layout, earlier: [Column]) -> Bool {
  position = layout.follows else return followed is none
  earlier.get(position) is some(column)
    and followed is some(labels)
    and labels.size == column.outcomes.size
    and every at, outcome in column.outcomes { labels[at] == outcome.label() }
}

spec fn copy_for(followed: List<Text?>?, at: Size) -> Text? { try (try followed).get(at) }

// Each athlete has exactly the label that the README's steps give, or else a reason that's true.
spec fn follows_the_steps(
  column: Column,
  athletes: [Athlete],
  layout: Layout,
  followed: List<Text?>?,
  speller: Speller,
  record: Issued,
) -> Bool {
  opaque
  column.outcomes.size == athletes.size and any entrants: List<Entrant> {
    entrants.size == athletes.size
      and (every at, athlete in athletes {
        stands_for(entrants[at], athlete, layout, speller, record)
      })
      and choosing.keeps_all_apart(column.outcomes, entrants)
      and if followed is some(labels) {
        choosing.follows_rightly(column.outcomes, layout.display, entrants, labels)
      } else {
        every at, outcome in column.outcomes {
          outcome.label() == choosing.right_label(layout.display, entrants, at)
            and choosing.is_explained(outcome, layout.display, entrants, at)
        }
      }
  }
}

// The label is an approved form of one of the athlete's own spellings, with no letter missing.
spec fn is_own_name(label: Str, athlete: Athlete, layout: Layout, speller: Speller) -> Bool {
  opaque
  any spelled: Spelling {
    spelled.missing.is_empty()
      and (any name in athlete.spellings() { speller.spells(spelled, name, layout.display) })
      and any form in layout.forms {
        form.apply(speller.fields(spelled, layout.display), athlete.id)?.label == label
      }
  }
}

spec fn invents_no_label(
  column: Column,
  athletes: [Athlete],
  layout: Layout,
  followed: List<Text?>?,
  speller: Speller,
  record: Issued,
) -> Bool {
  column.outcomes.size == athletes.size and every at, athlete in athletes {
    if column.outcomes[at].label() is some(label)
        and not record.has((layout.display.name, athlete.id)) {
      copy_for(followed, at) == label or is_own_name(label, athlete, layout, speller)
    }
  }
}

pub spec fn are_all_labeled(columns: [Column]) -> Bool {
  every column in columns {
    every outcome in column.outcomes { outcome is :labeled(_) }
  }
}

spec fn unsaved_in(column: Column, athletes: [Athlete], record: Issued) -> [issued.Row] {
  last = athletes.last() else return []
  earlier = unsaved_in(column, athletes[..athletes.size - 1], record)
  if column.outcomes.get(athletes.size - 1)?.label() is some(label)
      and not record.has((column.display.name, last.id)) {
    earlier + [issued.Row { display: column.display.name, athlete: last.id, label }]
  } else {
    earlier
  }
}

// A row for each label that was given and isn't in the record yet.
pub spec fn unsaved_rows(athletes: [Athlete], columns: [Column], record: Issued) -> [issued.Row] {
  columns.flat_map(column => unsaved_in(column, athletes, record))
}

// The row names the display and the athlete, and has their label, their problem, or their label
// and its warning.
spec fn is_row_for(cells: [List<u8>], column: Column, athletes: [Athlete], at: Int) -> Bool {
  opaque
  [display, id, name, label, problem] = cells else return false
  athlete = athletes.get(at) else return false
  outcome = column.outcomes.get(at) else return false
  display == column.display.name
    and id == athlete.id
    and name == athlete.name.whole()
    and match outcome {
      :labeled(text) => label == text and problem.is_empty()
      :warned(text, holder) => label == text
        and not problem.is_empty()
        and athletes.get(holder) is some(other)
        and problem == describe_warning(text, other)
      :flagged(reason) => label.is_empty()
        and not problem.is_empty()
        and problem == describe(reason, column.display, athletes)
    }
}

// Read as CSV, the text is the header, and then each display's row for each athlete.
pub spec fn reports(text: [u8], athletes: [Athlete], columns: [Column]) -> Bool {
  opaque
  rows = csv.table_of(text, ',')
  csv.is_table(text, ',', system.no_limit)
    and rows.size == 1 + columns.size * athletes.size
    and rows[0] == header.map(cell => cell.bytes)
    and every position, column in columns {
      every at in 0..athletes.size {
        is_row_for(rows[1 + position * athletes.size + at], column, athletes, at)
      }
    }
}

spec fn has_written(out: csv.Writer, table: [List<Text>]) -> Bool {
  not out.escapes_formulas()
    and out.separator_byte() == ','
    and csv.is_written_table(out.pending_text(), table, ',', false)
}

spec fn starts_report(table: [List<Text>], athletes: [Athlete], columns: [Column]) -> Bool {
  table.first() == header
    and (every row in table { row.size == 5 })
    and every position, column in columns {
      every at in 0..athletes.size {
        if table.get(1 + position * athletes.size + at) is some(row) {
          is_row_for(row.map(cell => cell.bytes), column, athletes, at)
        }
      }
    }
}

// A column depends on its own layout and on the column that it follows, and on no other.
spec fn is_column_for(
  columns: [Column],
  meet: Meet,
  speller: Speller,
  record: Issued,
  at: Size,
) -> Bool {
  at < columns.size and at < meet.layouts.size and any followed: List<Text?>? {
    is_followed(followed, meet.layouts[at], columns[..at])
      and (if followed is some(labels) { labels.size == meet.athletes.size })
      and label_display(meet.athletes, meet.layouts[at], followed, speller, record) returns _
      and identical(
        columns[at],
        label_display(meet.athletes, meet.layouts[at], followed, speller, record),
      )
  }
}

// So following a display never changes that display's own labels or problems. Two meets that differ
// only below it give it the same column.
pub proof fn later_displays_change_nothing(
  one: Meet,
  other: Meet,
  columns: [Column],
  others: [Column],
  speller: Speller,
  record: Issued,
  count: Size,
) {
  require identical(one.athletes, other.athletes)
  require every at in 0..count {
    is_column_for(columns, one, speller, record, at)
      and is_column_for(others, other, speller, record, at)
      and identical(one.layouts[at], other.layouts[at])
  }

  claim every at in 0..count { identical(columns[at], others[at]) }

  if count > 0 {
    later_displays_change_nothing(one, other, columns, others, speller, record, count - 1)
  }
}
