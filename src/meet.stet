// A meet, as the organizers' files describe it.
import csv
import unicode
import ./displays { Capitals, Display, Width }
import ./forms { Form }
import ./names { Name }
import ./sheets { BadRow, Sheet, identifier }
import ./substitutes { Substitutes }

pub data Athlete { id: Text, name: Name, preferred: List<Name>, heats: Set<Text> }

// A display, with its approved forms in the order that they're tried.
pub data Layout { display: Display, forms: List<Form> }

pub data Meet { athletes: List<Athlete>, layouts: List<Layout>, substitutes: Substitutes }

pub data Sheets { entries: Sheet, heats: Sheet, displays: Sheet, substitutes: Sheet }

// An athlete who has said how to write their name never falls back to the name as it was entered.
pub fn Athlete.spellings(self) -> List<Name> {
  if @preferred.is_empty() { [@name] } else { @preferred }
}

pub fn Meet.read(files: Sheets) -> Meet {
  var athletes = read_entries(files.entries)
  add_heats(files.heats, edit athletes)
  Meet {
    athletes: athletes.values(),
    layouts: read_layouts(files.displays),
    substitutes: read_substitutes(files.substitutes),
  }
}

data EntryRow { athlete: Text, name: Text, preferred: Text }
EntryRow is csv.Csv

fn read_name(marked: Str) -> Name {
  Name.read(marked) catch e { fail BadRow { message: "\"{marked}\" {e.message}" } }
}

fn read_entries(sheet: Sheet) -> Map<Text, Athlete> {
  var athletes = Map<Text, Athlete>()
  sheet.each_row<EntryRow>(row => {
    id = identifier("athlete", row.athlete)
    if athletes.has(id) { fail BadRow { message: "athlete {id} is entered twice" } }
    name = read_name(row.name)
    preferred = alternatives(row.preferred).map(spelling => read_name(spelling))
    athletes[id] = Athlete { id, name, preferred, heats: Set() }
  })

  athletes
}

fn alternatives(cell: Str) -> List<Str> { cell.split('|').filter(part => not part.is_blank()) }

data HeatRow { heat: Text, athlete: Text }
HeatRow is csv.Csv

fn is_spacing(c: Char) -> Bool { c.is_space() or unicode.is_default_ignorable(c) }

// A slip in a heat's capitals or spacing mustn't split it in two.
fn heat_key(heat: Str) -> Text {
  var unspaced = ""
  for c in heat.char_list().filter(c => not is_spacing(c)) { unspaced.push_char(c) }
  unicode.nfc(names.caseless(unicode.nfd(unspaced)))
}

fn add_heats(sheet: Sheet, edit athletes: Map<Text, Athlete>) {
  sheet.each_row<HeatRow>(row => {
    heat = heat_key(identifier("heat", row.heat))
    id = identifier("athlete", row.athlete)
    edit athlete = athletes.get(id) else fail BadRow { message: "athlete {id} isn't entered" }
    athlete.heats.add(heat)
  })
}

data DisplayRow { display: Text, width: Width, characters: Text, capitals: Capitals, forms: Text }
DisplayRow is csv.Csv

fn read_form(template: Str, display: Display) -> Form {
  form = Form.read(template) catch e { fail BadRow { message: "\"{template}\" {e.message}" } }
  if not display.shows(form.literal_text()) {
    fail BadRow { message: "\"{template}\" has a character that the display doesn't" }
  }

  form
}

fn read_layouts(sheet: Sheet) -> List<Layout> {
  var layouts = List<Layout>()
  sheet.each_row<DisplayRow>(row => {
    name = identifier("display", row.display)
    if layouts.any(layout => layout.display.name == name) {
      fail BadRow { message: "display {name} is listed twice" }
    }

    characters = displays.read_characters(row.characters) catch range {
      fail BadRow { message: "the range {range.first}-{range.last} runs backward" }
    }

    display = Display { name, width: row.width, characters, capitals: row.capitals }
    approved = alternatives(row.forms).map(template => read_form(template, display))
    if approved.is_empty() { fail BadRow { message: "forms is blank" } }
    layouts.push(Layout { display, forms: approved })
  })

  layouts
}

data SubstituteRow { letter: Text, substitute: Text }
SubstituteRow is csv.Csv

fn read_substitutes(sheet: Sheet) -> Substitutes {
  var approved = Substitutes()
  sheet.each_row<SubstituteRow>(row => {
    approved.add(row.letter, row.substitute) catch e { fail BadRow { message: e.message } }
  })

  approved
}
