// A meet, as the organizers' files describe it.
import csv
import ./displays { Capitals, Display, Width }
import ./forms { Form }
import ./names { Name }
import ./sheets { BadRow, Sheet, identifier }
import ./substitutes { Substitutes }
import ./texts

pub data Athlete {
  id: Text,
  name: Name,
  preferred: List<Name>,
  heats: Set<Text>,
  events: Set<Text>,
}

// A display, with its approved forms in the order that they're tried. `follows` is the position of
// an earlier layout, whose labels are copied in preference to those forms.
pub data Layout { display: Display, forms: List<Form>, follows: Size? = none }

pub data Meet { athletes: List<Athlete>, layouts: List<Layout>, substitutes: Substitutes }

pub data Sheets { entries: Sheet, heats: Sheet, events: Sheet, displays: Sheet, substitutes: Sheet }

// An athlete who has said how to write their name never falls back to the name as it was entered.
pub fn Athlete.spellings(self) -> List<Name> {
  if @preferred.is_empty() { [@name] } else { @preferred }
}

pub fn Meet.read(files: Sheets) -> Meet {
  // Everyone who was entered is there, in just the heats and events that the files put them in.
  claim if succeeds {
    read_entries(files.entries) returns entered
      and read_heats(files.heats, entered) returns heats
      and read_events(files.events, entered) returns events
      and result.athletes.size == entered.size
      and every at, athlete in result.athletes {
        has_listings(athlete, entered.values()[at], heats, events)
      }
  }

  entered = read_entries(files.entries)
  Meet {
    athletes: with_listings(
      entered.values(),
      read_heats(files.heats, entered),
      read_events(files.events, entered),
    ),
    layouts: read_layouts(files.displays),
    substitutes: read_substitutes(files.substitutes),
  }
}

data EntryRow { athlete: Text, name: Text, preferred: Text }
EntryRow is csv.Csv

fn read_name(marked: Str) -> Name {
  Name.read(marked) catch e { fail BadRow { message: "\"{marked}\" {e.message}" } }
}

fn read_entries(sheet: Sheet) -> Map<Text, Athlete> {
  var athletes = Map<Text, Athlete>()
  sheet.each_row<EntryRow>(row => {
    id = identifier("athlete", row.athlete)
    if athletes.has(id) { fail BadRow { message: "athlete {id} is entered twice" } }
    name = read_name(row.name)
    preferred = alternatives(row.preferred).map(spelling => read_name(spelling))
    athletes[id] = Athlete { id, name, preferred, heats: Set(), events: Set() }
  })

  athletes
}

fn alternatives(cell: Str) -> List<Str> { cell.split('|').filter(part => not part.is_blank()) }

// Says that an athlete is in the heat or the event that has this name.
data Listing { name: Text, athlete: Text }

fn read_listing(column: Str, cell: Str, athlete: Str, entered: Map<Text, Athlete>) -> Listing {
  name = identifier(column, cell)
  id = identifier("athlete", athlete)
  if not entered.has(id) { fail BadRow { message: "athlete {id} isn't entered" } }
  Listing { name, athlete: id }
}

data HeatRow { heat: Text, athlete: Text }
HeatRow is csv.Csv

fn read_heats(sheet: Sheet, entered: Map<Text, Athlete>) -> List<Listing> {
  var rows = List<Listing>()
  sheet.each_row<HeatRow>(row => rows.push(read_listing("heat", row.heat, row.athlete, entered)))
  rows
}

data EventRow { event: Text, athlete: Text }
EventRow is csv.Csv

// What a folder with no events.csv is taken to say.
pub const no_events = "event,athlete\n"

fn read_events(sheet: Sheet, entered: Map<Text, Athlete>) -> List<Listing> {
  var rows = List<Listing>()
  sheet.each_row<EventRow>(row => rows.push(read_listing("event", row.event, row.athlete, entered)))
  rows
}

// A slip in a name's capitals, spacing, apostrophes or dashes mustn't split a heat or an event.
fn heat_or_event_key(name: Str) -> Text {
  comparable_chars(name.char_list().filter(c => not c.is_space()))
}

fn comparable_chars(chars: [Char]) -> Text { texts.comparable(chars.map(c => "{c}").join("")) }

pub proof fn spacing_splits_no_heat_or_event(a: Str, b: Str) {
  require a.char_list().filter(c => not c.is_space()) == b.char_list().filter(c => not c.is_space())
  claim heat_or_event_key(a) == heat_or_event_key(b)
}

spec fn are_listed_for(id: Str, keys: Set<Text>, rows: [Listing]) -> Bool {
  every key: Text {
    keys.has(key) == any row in rows { row.athlete == id and heat_or_event_key(row.name) == key }
  }
}

spec fn has_listings(
  athlete: Athlete,
  entry: Athlete,
  heats: [Listing],
  events: [Listing],
) -> Bool {
  identical(athlete, Athlete { ..entry, heats: athlete.heats, events: athlete.events })
    and are_listed_for(athlete.id, athlete.heats, heats)
    and are_listed_for(athlete.id, athlete.events, events)
}

// Returns the keys of each entry's heats, or of each one's events.
fn listed_keys(entries: [Athlete], rows: [Listing]) -> List<Set<Text>> {
  claim result.size == entries.size
  claim every at, keys in result { are_listed_for(entries[at].id, keys, rows) }

  by_athlete = rows.group_by(row => copy row.athlete)
  entries.map(entry => {
    own = by_athlete.get(entry.id) else []
    Set.of(own.map(row => heat_or_event_key(row.name)))
  })
}

fn with_listings(entries: [Athlete], heats: [Listing], events: [Listing]) -> List<Athlete> {
  claim result.size == entries.size
  claim every at, athlete in result { has_listings(athlete, entries[at], heats, events) }

  own_heats = listed_keys(entries, heats)
  own_events = listed_keys(entries, events)
  List.filled_by(entries.size, at => Athlete {
    ..entries[at],
    heats: own_heats[at],
    events: own_events[at],
  })
}

data DisplayRow {
  display: Text,
  width: Width,
  characters: Text,
  capitals: Capitals,
  forms: Text,
  follows: Text = "",
}

DisplayRow is csv.Csv

fn read_form(template: Str, display: Display) -> Form {
  form = Form.read(template) catch e { fail BadRow { message: "\"{template}\" {e.message}" } }
  if not display.shows(form.literal_text()) {
    fail BadRow { message: "\"{template}\" has a character that the display doesn't" }
  }

  form
}

fn read_follows(cell: Str, above: [Layout]) -> Size? {
  claim if succeeds {
    if result is some(at) {
      at < above.size and above[at].display.name == texts.tidy(cell)
    } else {
      texts.tidy(cell).is_empty()
    }
  }

  name = texts.tidy(cell)
  if name.is_empty() { return none }
  above.find_where(layout => layout.display.name == name)
    else fail BadRow { message: "display {name} isn't listed above this one" }
}

fn read_layouts(sheet: Sheet) -> List<Layout> {
  var layouts = List<Layout>()
  sheet.each_row<DisplayRow>(
    row => {
      name = identifier("display", row.display)
      if layouts.any(layout => layout.display.name == name) {
        fail BadRow { message: "display {name} is listed twice" }
      }

      characters = displays.read_characters(row.characters) catch range {
        fail BadRow { message: "the range {range.first}-{range.last} runs backward" }
      }

      display = Display { name, width: row.width, characters, capitals: row.capitals }
      approved = alternatives(row.forms).map(template => read_form(template, display))
      if approved.is_empty() { fail BadRow { message: "forms is blank" } }
      follows = read_follows(row.follows, layouts)
      layouts.push(Layout { display, forms: approved, follows })
    },
    optional: ["follows"],
  )

  layouts
}

data SubstituteRow { letter: Text, substitute: Text }
SubstituteRow is csv.Csv

fn read_substitutes(sheet: Sheet) -> Substitutes {
  var approved = Substitutes()
  sheet.each_row<SubstituteRow>(row => {
    approved.add(row.letter, row.substitute) catch e { fail BadRow { message: e.message } }
  })

  approved
}
