// Who's in each heat and each event, as heats.csv and events.csv list them.
import csv
import ./entries { Athlete }
import ./sheets { BadRow, Sheet, identifier }
import ./texts

// Says that an athlete is in the heat or the event that has this name.
pub data Listing { name: Text, athlete: Text }

// The two files differ only in the name of their first column.
pub trait ListingRow { listing(self) -> Listing }

pub data HeatRow { heat: Text, athlete: Text }
HeatRow is csv.Csv

pub HeatRow is ListingRow {
  fn listing(self) -> Listing { Listing { name: @heat, athlete: @athlete } }
}

pub data EventRow { event: Text, athlete: Text }
EventRow is csv.Csv

pub EventRow is ListingRow {
  fn listing(self) -> Listing { Listing { name: @event, athlete: @athlete } }
}

// What a folder with no events.csv is taken to say.
pub const no_events = "event,athlete\n"

pub fn read_listings<Row: ListingRow + csv.Csv + Owned>(
  sheet: Sheet,
  entered: Map<Text, Athlete>,
) -> List<Listing> {
  name_column = csv.column_names<Row>()[0]
  var listings = List<Listing>()
  sheet.each_row<Row>(row => {
    typed = row.listing()
    name = identifier(name_column, typed.name)
    id = identifier("athlete", typed.athlete)
    if not entered.has(id) { fail BadRow { message: "athlete {id} isn't entered" } }
    listings.push(Listing { name, athlete: id })
  })

  listings
}

// A slip in a name's capitals, spacing, apostrophes or dashes mustn't split a heat or an event.
fn heat_or_event_key(name: Str) -> Text {
  texts.comparable(name.char_list().filter(c => not c.is_space()).map(c => "{c}").join(""))
}

pub proof fn spacing_splits_no_heat_or_event(a: Str, b: Str) {
  require a.char_list().filter(c => not c.is_space()) == b.char_list().filter(c => not c.is_space())
  claim heat_or_event_key(a) == heat_or_event_key(b)
}

spec fn are_listed_for(id: Str, keys: Set<Text>, rows: [Listing]) -> Bool {
  every key: Text {
    keys.has(key) == any row in rows { row.athlete == id and heat_or_event_key(row.name) == key }
  }
}

pub spec fn has_listings(
  athlete: Athlete,
  entry: Athlete,
  heats: [Listing],
  events: [Listing],
) -> Bool {
  identical(athlete, Athlete { ..entry, heats: athlete.heats, events: athlete.events })
    and are_listed_for(athlete.id, athlete.heats, heats)
    and are_listed_for(athlete.id, athlete.events, events)
}

// Returns the keys of each entry's heats, or of each one's events.
fn listed_keys(entries: [Athlete], rows: [Listing]) -> List<Set<Text>> {
  claim result.size == entries.size
  claim every at, keys in result { are_listed_for(entries[at].id, keys, rows) }

  by_athlete = rows.group_by(row => copy row.athlete)
  entries.map(entry => {
    own = by_athlete.get(entry.id) else []
    Set.of(own.map(row => heat_or_event_key(row.name)))
  })
}

pub fn with_listings(entries: [Athlete], heats: [Listing], events: [Listing]) -> List<Athlete> {
  claim result.size == entries.size
  claim every at, athlete in result { has_listings(athlete, entries[at], heats, events) }

  own_heats = listed_keys(entries, heats)
  own_events = listed_keys(entries, events)
  List.filled_by(entries.size, at => Athlete {
    ..entries[at],
    heats: own_heats[at],
    events: own_events[at],
  })
}
