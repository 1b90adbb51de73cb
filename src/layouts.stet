// The displays and their approved forms, as displays.csv lists them.
import csv
import ./displays { Capitals, Display, Width }
import ./forms { Form }
import ./sheets { BadRow, Sheet, alternatives, identifier }
import ./texts

// A display, with its approved forms in the order that they're tried. `follows` is the position of
// an earlier layout, whose labels are copied in preference to those forms.
pub data Layout { display: Display, forms: List<Form>, follows: Size? = none }

data DisplayRow {
  display: Text,
  width: Width,
  characters: Text,
  capitals: Capitals,
  forms: Text,
  follows: Text = "",
}

DisplayRow is csv.Csv

fn read_form(template: Str, display: Display) -> Form {
  form = Form.read(template) catch e { fail BadRow { message: "\"{template}\" {e.message}" } }
  if not display.shows(form.literal_text()) {
    fail BadRow { message: "\"{template}\" has a character that the display doesn't" }
  }

  form
}

fn read_follows(cell: Str, above: [Layout]) -> Size? {
  claim if succeeds {
    if result is some(at) {
      at < above.size and above[at].display.name == texts.tidy(cell)
    } else {
      texts.tidy(cell).is_empty()
    }
  }

  name = texts.tidy(cell)
  if name.is_empty() { return none }
  above.find_where(layout => layout.display.name == name)
    else fail BadRow { message: "display {name} isn't listed above this one" }
}

pub fn read_layouts(sheet: Sheet) -> List<Layout> {
  var layouts = List<Layout>()
  sheet.each_row<DisplayRow>(
    row => {
      name = identifier("display", row.display)
      if layouts.any(layout => layout.display.name == name) {
        fail BadRow { message: "display {name} is listed twice" }
      }

      characters = displays.read_characters(row.characters) catch range {
        fail BadRow { message: "the range {range.first}-{range.last} runs backward" }
      }

      display = Display { name, width: row.width, characters, capitals: row.capitals }
      approved = alternatives(row.forms).map(template => read_form(template, display))
      if approved.is_empty() { fail BadRow { message: "forms is blank" } }
      follows = read_follows(row.follows, layouts)
      layouts.push(Layout { display, forms: approved, follows })
    },
    optional: ["follows"],
  )

  layouts
}
