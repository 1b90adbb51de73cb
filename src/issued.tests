import ./displays { Display }
import ./entries { Athlete }
import ./layouts { Layout }
import ./names { Name }
import ./substitutes { Substitutes }

table Start        | text: Str {
  fresh            | "display,athlete,label\n"
  unended          | "display,athlete,label"
  from_spreadsheet | "\u{feff}label,,by,athlete,display,\r\n,,,,,\r\n"
  with_a_remark    | "athlete,display,label,why\n0,old,X,\"late, by hand\""
}

// Tidy text that a cell may have, or else none.
fn as_cell(text: Str) -> Text? {
  if text.chars.any(c => c.is_unsafe_to_print()) { return none }
  identifier("cell", text) catch _ { return none }
}

fn meet_of(rows: [Row]) -> Meet {
  name = Name { before: "", family: "Bol", after: "" }
  Meet {
    athletes: rows.map(row => Athlete {
      id: row.athlete,
      name,
      preferred: [],
      heats: Set(),
      events: Set(),
    }),
    layouts: rows.map(row => Layout {
      display: Display { name: row.display, width: 1, characters: Set(), capitals: :all_names },
      forms: [],
    }),
    substitutes: Substitutes(),
  }
}

test "rows that are added read back, beside those that were there" (
  start: Start,
  drawn: List<Row>,
) {
  var rows = List<Row>()
  for at, row in drawn {
    rows.push(Row {
      display: as_cell(row.display) else "bib",
      athlete: as_cell("{row.athlete}#{at}") else "#{at}",
      label: as_cell(row.label) else "\"A\", B",
    })
  }

  meet = meet_of(rows + [Row { display: "old", athlete: "0", label: "X" }])
  var expected = read(start.text, meet)
  for row in rows { expected[(row.display, row.athlete)] = row.label }
  half = rows.size / 2
  expect read(with_rows(with_rows(start.text, rows[..half]), rows[half..]), meet) == expected
}
