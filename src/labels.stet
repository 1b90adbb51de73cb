// Works out a whole meet's labels, and writes them as CSV.
part labels_rules

import csv
import system
import ./choosing { Entrant, Outcome, Problem, are_alike, share_a_heat }
import ./displays { Display }
import ./entries { Athlete }
import ./issued { Issued }
import ./layouts { Layout }
import ./meet { Meet }
import ./spelling { Speller, Spelling }

// One display's outcomes, in the order of the meet's athletes.
pub data Column { display: Display, outcomes: List<Outcome> }

fn entrant(athlete: Athlete, layout: Layout, speller: Speller, record: Issued) -> Entrant {
  claim stands_for(result, athlete, layout, speller, record)
  claim every candidate in result.candidates {
    if result.missing.is_empty() { is_own_name(candidate.label, athlete, layout, speller) }
  }

  spelled = speller.spell_best(athlete.spellings(), layout.display)
  fields = speller.fields(spelled, layout.display)
  Entrant {
    heats: athlete.heats,
    events: athlete.events,
    missing: spelled.missing,
    candidates: layout.forms.filter_map(form => form.apply(fields, athlete.id)),
    issued: record.get((layout.display.name, athlete.id)),
  }
}

// Returns what's printed for each athlete on the display that this one follows, if there is one.
fn followed_labels(layout: Layout, earlier: [Column]) -> List<Text?>? {
  claim is_followed(result, layout, earlier)

  earlier[try layout.follows].outcomes.map(outcome => outcome.label())
}

fn label_display(
  athletes: [Athlete],
  layout: Layout,
  followed: List<Text?>?,
  speller: Speller,
  record: Issued,
) -> Column {
  proved require if followed is some(labels) { labels.size == athletes.size }
  claim identical(result.display, layout.display)
  claim tells_heat_mates_apart(result, athletes), always_fits(result)
  claim tells_unplaced_apart(result, athletes, record), warns_of_shared_labels(result, athletes)
  claim keeps_issued_labels(result, athletes, record)
  claim follows_the_steps(result, athletes, layout, followed, speller, record)
  claim invents_no_label(result, athletes, layout, followed, speller, record)

  display = layout.display
  entrants = athletes.map(athlete => entrant(athlete, layout, speller, record))
  outcomes = if followed is some(labels) {
    choosing.follow_labels(display, entrants, labels)
  } else {
    choosing.choose_labels(display, entrants)
  }

  prove every at in 0..athletes.size {
    choosing.is_allowed(outcomes[at], display, entrants[at], copy_for(followed, at))
  }

  Column { display, outcomes }
}

pub fn label_meet(meet: Meet, speller: Speller, record: Issued) -> List<Column> {
  // Every athlete has an outcome on every display.
  claim result.size == meet.layouts.size
  claim every at, column in result {
    identical(column.display, meet.layouts[at].display)
      and column.outcomes.size == meet.athletes.size
  }

  // Two athletes who share a heat never get the same label.
  claim every column in result { tells_heat_mates_apart(column, meet.athletes) }

  // An unplaced athlete is never given a label that someone else has.
  claim every column in result { tells_unplaced_apart(column, meet.athletes, record) }

  // Two athletes who share an event never show the same label without a warning on both rows.
  claim every column in result { warns_of_shared_labels(column, meet.athletes) }

  // A label always fits.
  claim every column in result { always_fits(column) }

  // An athlete who has been issued a label never gets another.
  claim every column in result { keeps_issued_labels(column, meet.athletes, record) }

  // A new label is exactly the athlete's label on the followed display. Or else it's an approved
  // form of their own name, and no letter of that was deleted.
  claim every at, column in result {
    any followed: List<Text?>? {
      is_followed(followed, meet.layouts[at], result[..at])
        and invents_no_label(column, meet.athletes, meet.layouts[at], followed, speller, record)
    }
  }

  // A copy comes first, then the forms are tried in order, and nobody is flagged or warned without
  // need, or for a false reason.
  claim every at, column in result {
    any followed: List<Text?>? {
      is_followed(followed, meet.layouts[at], result[..at])
        and follows_the_steps(column, meet.athletes, meet.layouts[at], followed, speller, record)
    }
  }

  // No display's labels or problems depend on a display that follows it.
  claim every at in 0..result.size { is_column_for(result, meet, speller, record, at) }

  var columns = List<Column>()
  for layout in meet.layouts {
    followed = followed_labels(layout, columns)
    columns.push(label_display(meet.athletes, layout, followed, speller, record))
  }

  columns
}

// Returns the labels that the record doesn't have yet.
pub fn new_rows(athletes: [Athlete], columns: [Column], record: Issued) -> List<issued.Row> {
  // No label is left out of the record. The next claim covers this, but its `unsaved_rows` has the
  // shape of the loop below, and could share a slip with it.
  claim every column in columns {
    every at, athlete in athletes {
      if column.outcomes.get(at)?.label() is some(label)
          and not record.has((column.display.name, athlete.id)) {
        result.has(issued.Row { display: column.display.name, athlete: athlete.id, label })
      }
    }
  }

  // Nothing else is added, and nothing is added twice.
  claim result == unsaved_rows(athletes, columns, record)

  var rows = List<issued.Row>()
  for column in columns {
    spec earlier = rows
    for at, athlete in athletes {
      invariant rows == earlier + unsaved_in(column, athletes[..at], record)

      if column.outcomes[at].label() is some(label)
          and not record.has((column.display.name, athlete.id)) {
        rows.push(issued.Row { display: column.display.name, athlete: athlete.id, label })
      }
    }
  }

  rows
}

// Counts the flags and the warnings.
pub fn count_cases(columns: [Column]) -> Int {
  claim (result == 0) == are_all_labeled(columns)

  columns.sum(column => column.outcomes.count(outcome => outcome is not :labeled(_)))
}

// The code points identify a character that's invisible, or that looks like another.
fn describe_letter(letter: Str) -> Text {
  codes = letter.chars.map(c => "U+{Int(c).hex(4).upper_ascii()}")
  "{letter} ({codes.join(" ")})"
}

fn describe_letters(letters: [Text]) -> Text {
  Set.of(letters).map(letter => describe_letter(letter)).join(" or ")
}

fn describe(problem: Problem, display: Display, athletes: [Athlete]) -> Text {
  claim not result.is_empty()

  match problem {
    :no_substitute(letters) => "no approved substitute for {describe_letters(letters)}"
    :no_form_applies => "every approved form has a field that would be blank"
    :too_long => "no approved form fits in {display.width.with_noun("character", "characters")}"
    :unshown(label, characters) =>
      "{label} can't be shown: this display has no {describe_letters(characters.map(c => "{c}"))}"
    :ambiguous_in_heat(label, rival) =>
      "{label} could also mean {athletes[rival].id} in the same heat"
    :ambiguous_in_event(label, rival) =>
      "{label} could also mean {athletes[rival].id} in the same event"
    :ambiguous_while_unplaced(label, rival) =>
      "{label} could also mean {athletes[rival].id} once heats are drawn"
    :issued_misfit(label) => "the issued label {label} doesn't fit this display"
    :issued_twice_in_heat(label, rival) =>
      "{label} was also issued to {athletes[rival].id} in the same heat"
  }
}

fn describe_warning(label: Str, holder: Athlete) -> Text {
  claim not result.is_empty()

  "{label} was also issued to {holder.id} in the same event"
}

const header: List<Text> = ["display", "athlete", "name", "label", "problem"]

fn report_row(column: Column, athletes: [Athlete], at: Size) -> List<Text> {
  claim is_row_for(result.map(cell => cell.bytes), column, athletes, at)

  (label, problem) = match column.outcomes[at] {
    :labeled(text) => (copy text, "")
    :warned(text, holder) => (copy text, describe_warning(text, athletes[holder]))
    :flagged(reason) => ("", describe(reason, column.display, athletes))
  }

  [column.display.name, athletes[at].id, athletes[at].name.whole(), label, problem]
}

// Has a row for each athlete on each display, with a label or a problem. A warning has both.
pub fn report(athletes: [Athlete], columns: [Column]) -> Text {
  claim reports(result, athletes, columns)

  var out = csv.Writer.for_programs(',', line_ending: :lf)
  spec blank = out
  spec var table: List<List<Text>> = [header]
  out.write_row(header)
  proof csv.written_table_grows(out.pending_text(), "", table, 0, blank)
  for position, column in columns {
    invariant table.size == 1 + position * athletes.size
    invariant has_written(out, table) and starts_report(table, athletes, columns)

    for at in 0..athletes.size {
      row = report_row(column, athletes, at)
      spec earlier = out
      out.write_row(row)
      spec table = table + [row]
      proof csv.written_table_grows(
        out.pending_text(),
        earlier.pending_text(),
        table,
        table.size - 1,
        earlier,
      )
    }
  }

  proof csv.written_table_reads_back(out.pending_text(), table, ',', false)
  out.take_text()
}
