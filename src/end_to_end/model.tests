// Compares several days of runs with a slow model of a whole meet, written from the README.
import csv
import server/scenarios { read_file, run_command }
import ../issued
import ../main { add_rows, with_entries, write_displays, write_events }

// The board is narrower than the bib, and lacks its first form.
table Screen | width: Int | first_form: Int {
  bib        | 8          | 0
  board      | 7          | 1
}

const model_bib = `bib,8,A-Z -,all_names,{family}|{initials} {family}|{family:6},`
const model_board = `board,7,A-Z -,all_names,{initials} {family}|{family:6},`

// Each person's labels are worked out by hand, in the order of the bib's forms, with a * for each
// cut.
table Person | entry: Str                    | labels: Str {
  john       | "John [Smith],"               | "SMITH|J SMITH*|SMITH"
  jane       | "Jane [Smith],"               | "SMITH|J SMITH*|SMITH"
  thor       | "Þór [Smíth],"                | "SMITH|T SMITH*|SMITH"
  martin     | "[Martin],"                   | "MARTIN|MARTIN"
  martinez   | "Al [Martinez-Day],"          | "MARTINEZ-DAY|A MARTINEZ-DAY*|MARTIN*"
  su         | "[苏] 炳添,[Smith] Bing-Tian" | "SMITH|BT SMITH*|SMITH"
  lukasz     | "Łukasz [Martin],"            | "MARTIN|Ł MARTIN*|MARTIN"
}

table HeatCell | text: Str          | heat: Int {
  spaced       | "100 m heat 1"     | 1
  unspaced     | "100M Heat1"       | 1
  second       | "100 m heat 2"     | 2
  straight     | "Men's semi-final" | 3
  curly        | "Men’s semi–final" | 3
}

// The cells of heats name events too, so an event often has the name of a heat.
type Step =
  | enter(Person)
  | draw(Person, HeatCell)
  | sign_up(Person, HeatCell)
  | knock_out(Person)
  | follow(Bool)
  | run
  | dry_run

type Steps = List<Step> where it.size <= 18

data Model {
  heats: Map<Person, Set<Int>> = Map(),
  events: List<(Person, HeatCell)> = [],
  is_following: Bool = true,
  record: Map<(Screen, Person), Text> = Map(),
}

fn Person.options(self, screen: Screen) -> List<(Text, Int)> {
  labels = @labels.split('|').list()
  labels[screen.first_form..].map(label => (copy label.trim_chars("*"), label.count("*")))
}

fn Model.could_mean(self, screen: Screen, label: Str, cuts: Int, other: Person) -> Bool {
  @record.get((screen, other)) == label
    or other.options(screen).any(((theirs, n)) => theirs == label and n <= cuts)
}

fn Model.events_of(self, person: Person) -> Set<Int> {
  Set.of(@events.filter(row => row.0 == person).map(row => row.1.heat))
}

fn Model.in_same_event(self, own: Person) -> List<Person> {
  @heats.keys().filter(other => other != own and @events_of(other).has_any(@events_of(own)))
}

fn Model.is_unplaced(self, person: Person) -> Bool {
  @heats[person].is_empty() and @events_of(person).is_empty()
}

// The label that's issued, or else that the display's own forms give.
fn Model.label(self, screen: Screen, own: Person) -> Text? {
  others = @heats.keys().filter(other => other != own)
  heat_mates = others.filter(other => @heats[other].has_any(@heats[own]))
  if @record.get((screen, own)) is some(label) {
    return if heat_mates.any(mate => @record.get((screen, mate)) == label) { none } else { label }
  }

  if own == :lukasz { return none }
  is_unplaced = @is_unplaced(own)
  for among in [others, heat_mates + @in_same_event(own)] {
    for (label, cuts) in own.options(screen) {
      is_taken = among.any(other => {
        @could_mean(screen, label, cuts, other)
          or (is_unplaced and not @is_unplaced(other) and @label(screen, other) == label)
      })

      if label.size <= screen.width and not is_taken { return label }
    }

    if is_unplaced { break }
  }

  none
}

fn Model.copy_for(self, own: Person) -> Text? {
  label = try @label(:bib, own)
  if not @is_following or @record.has((:board, own)) or label.size > Screen.board.width {
    return none
  }

  cuts = own.options(:board).filter(form => form.0 == label).map(form => form.1).min() else 9
  for other in @heats.keys().filter(other => other != own) {
    if @heats[other].has_any(@heats[own]) and @record.get((:board, other)) == label { return none }
    if (@is_unplaced(own) or @in_same_event(own).has(other))
        and (@could_mean(:board, label, cuts, other) or @label(:bib, other) == label) {
      return none
    }

    if @is_unplaced(own) and @label(:board, other) == label { return none }
  }

  label
}

// Issues the copies one at a time, beginning with those for people who are placed.
fn Model.with_copies(self) -> Model {
  var model = self
  for person in @heats.keys().sorted_by(person => @is_unplaced(person)) {
    if model.copy_for(person) is some(label) { model.record[(:board, person)] = label }
  }

  model
}

fn Model.has_problem(self, screen: Screen, own: Person) -> Bool {
  label = @label(screen, own) else return true
  @in_same_event(own).any(other => @record.get((screen, other)) == label)
}

fn Model.follow(edit self, is_following: Bool) {
  @is_following = is_following
  write_displays([model_bib, model_board + if is_following { "bib" } else { "" }])
}

fn Model.write_events(self) {
  write_events(@events.map(((person, cell)) => "{cell.text},{person}\n").join(""))
}

fn Model.enter(edit self, person: Person) {
  if @heats.has(person) { return }
  @heats[person] = Set()
  add_rows("entries.csv", "{person},{person.entry}\n")
}

fn Model.check_run(edit self, is_dry: Bool) {
  copied = @with_copies()
  expected = Screen.all.flat_map(screen => {
    @heats.keys().map(person => {
      (screen, person, copied.label(screen, person), copied.has_problem(screen, person))
    })
  })

  ran = run_command(if is_dry { "--dry-run meet" } else { "meet" })
  expect ran.exit_code == if expected.any(row => row.3) { 1 } else { 0 }
  expect csv.rows(ran.stdout, ',')[1..].map(row => "{row[0]},{row[1]},{row[3]},{row[4].is_empty()}")
    == expected.map(row => "{row.0},{row.1},{row.2 else ""},{not row.3}")

  for (screen, person, label, _) in expected {
    if not is_dry and label is some(given) { @record[(screen, person)] = given }
  }

  expect (read_file("meet/issued.csv") else issued.empty)
    == "display,athlete,label\n" + @record.map((key, label) => "{key.0},{key.1},{label}\n").join("")
}

test "run after run, the report and the record match a slow model" (steps: Steps) with scenarios {
  with_entries([], () => {
    add_rows("substitutes.csv", "ø,o\nþ,th\n’,'\n")
    var model = Model {}
    model.follow(true)
    for step in steps + [:run, :run] {
      match step {
        :enter(person) => model.enter(person)
        :draw(person, cell) => {
          model.enter(person)
          model.heats[person].add(cell.heat)
          add_rows("heats.csv", "{cell.text},{person}\n")
        }
        :sign_up(person, cell) => {
          model.enter(person)
          model.events.push((person, cell))
          model.write_events()
        }
        :knock_out(person) => {
          model.events.retain(row => row.0 != person)
          model.write_events()
        }
        :follow(is_following) => model.follow(is_following)
        :run => model.check_run(is_dry: false)
        :dry_run => model.check_run(is_dry: true)
      }
    }
  })
}
