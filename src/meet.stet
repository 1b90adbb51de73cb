// A meet, as the organizers' files describe it.
import csv
import ./entries { Athlete, read_entries }
import ./layouts { Layout, read_layouts }
import ./sheets { BadRow, Sheet, identifier }
import ./substitutes { Substitutes, read_substitutes }
import ./texts

pub data Meet { athletes: List<Athlete>, layouts: List<Layout>, substitutes: Substitutes }

pub data Sheets { entries: Sheet, heats: Sheet, events: Sheet, displays: Sheet, substitutes: Sheet }

pub fn Meet.read(files: Sheets) -> Meet {
  // Everyone who was entered is there, in just the heats and events that the files put them in.
  claim if succeeds {
    read_entries(files.entries) returns entered
      and read_heats(files.heats, entered) returns heats
      and read_events(files.events, entered) returns events
      and result.athletes.size == entered.size
      and every at, athlete in result.athletes {
        has_listings(athlete, entered.values()[at], heats, events)
      }
  }

  entered = read_entries(files.entries)
  Meet {
    athletes: with_listings(
      entered.values(),
      read_heats(files.heats, entered),
      read_events(files.events, entered),
    ),
    layouts: read_layouts(files.displays),
    substitutes: read_substitutes(files.substitutes),
  }
}

// Says that an athlete is in the heat or the event that has this name.
data Listing { name: Text, athlete: Text }

fn read_listing(column: Str, cell: Str, athlete: Str, entered: Map<Text, Athlete>) -> Listing {
  name = identifier(column, cell)
  id = identifier("athlete", athlete)
  if not entered.has(id) { fail BadRow { message: "athlete {id} isn't entered" } }
  Listing { name, athlete: id }
}

data HeatRow { heat: Text, athlete: Text }
HeatRow is csv.Csv

fn read_heats(sheet: Sheet, entered: Map<Text, Athlete>) -> List<Listing> {
  var rows = List<Listing>()
  sheet.each_row<HeatRow>(row => rows.push(read_listing("heat", row.heat, row.athlete, entered)))
  rows
}

data EventRow { event: Text, athlete: Text }
EventRow is csv.Csv

// What a folder with no events.csv is taken to say.
pub const no_events = "event,athlete\n"

fn read_events(sheet: Sheet, entered: Map<Text, Athlete>) -> List<Listing> {
  var rows = List<Listing>()
  sheet.each_row<EventRow>(row => rows.push(read_listing("event", row.event, row.athlete, entered)))
  rows
}

// A slip in a name's capitals, spacing, apostrophes or dashes mustn't split a heat or an event.
fn heat_or_event_key(name: Str) -> Text {
  comparable_chars(name.char_list().filter(c => not c.is_space()))
}

fn comparable_chars(chars: [Char]) -> Text { texts.comparable(chars.map(c => "{c}").join("")) }

pub proof fn spacing_splits_no_heat_or_event(a: Str, b: Str) {
  require a.char_list().filter(c => not c.is_space()) == b.char_list().filter(c => not c.is_space())
  claim heat_or_event_key(a) == heat_or_event_key(b)
}

spec fn are_listed_for(id: Str, keys: Set<Text>, rows: [Listing]) -> Bool {
  every key: Text {
    keys.has(key) == any row in rows { row.athlete == id and heat_or_event_key(row.name) == key }
  }
}

spec fn has_listings(
  athlete: Athlete,
  entry: Athlete,
  heats: [Listing],
  events: [Listing],
) -> Bool {
  identical(athlete, Athlete { ..entry, heats: athlete.heats, events: athlete.events })
    and are_listed_for(athlete.id, athlete.heats, heats)
    and are_listed_for(athlete.id, athlete.events, events)
}

// Returns the keys of each entry's heats, or of each one's events.
fn listed_keys(entries: [Athlete], rows: [Listing]) -> List<Set<Text>> {
  claim result.size == entries.size
  claim every at, keys in result { are_listed_for(entries[at].id, keys, rows) }

  by_athlete = rows.group_by(row => copy row.athlete)
  entries.map(entry => {
    own = by_athlete.get(entry.id) else []
    Set.of(own.map(row => heat_or_event_key(row.name)))
  })
}

fn with_listings(entries: [Athlete], heats: [Listing], events: [Listing]) -> List<Athlete> {
  claim result.size == entries.size
  claim every at, athlete in result { has_listings(athlete, entries[at], heats, events) }

  own_heats = listed_keys(entries, heats)
  own_events = listed_keys(entries, events)
  List.filled_by(entries.size, at => Athlete {
    ..entries[at],
    heats: own_heats[at],
    events: own_events[at],
  })
}
