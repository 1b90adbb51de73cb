// The athletes, as entries.csv lists them.
import csv
import ./names { Name }
import ./sheets { BadRow, Sheet, alternatives, identifier }

pub data Athlete {
  id: Text,
  name: Name,
  preferred: List<Name>,
  heats: Set<Text>,
  events: Set<Text>,
}

// An athlete who has said how to write their name never falls back to the name as it was entered.
pub fn Athlete.spellings(self) -> List<Name> {
  if @preferred.is_empty() { [@name] } else { @preferred }
}

data EntryRow { athlete: Text, name: Text, preferred: Text }
EntryRow is csv.Csv

fn read_name(marked: Str) -> Name {
  Name.read(marked) catch e { fail BadRow { message: "\"{marked}\" {e.message}" } }
}

// Returns the athletes by their ids, in no heats or events yet.
pub fn read_entries(sheet: Sheet) -> Map<Text, Athlete> {
  var athletes = Map<Text, Athlete>()
  sheet.each_row<EntryRow>(row => {
    id = identifier("athlete", row.athlete)
    if athletes.has(id) { fail BadRow { message: "athlete {id} is entered twice" } }
    name = read_name(row.name)
    preferred = alternatives(row.preferred).map(spelling => read_name(spelling))
    athletes[id] = Athlete { id, name, preferred, heats: Set(), events: Set() }
  })

  athletes
}
