fn written(template: Str, marked: Str) -> Text {
  Form.read(template).apply(Name.read(marked), "417")?.label else "(skipped)"
}

test written {
  `{name}`, "Shelly-Ann [Fraser-Pryce]"           => "Shelly-Ann Fraser-Pryce"
  `{name}`, "[Su] Bingtian"                       => "Su Bingtian"
  `{family}, {given}`, "Ana Maria [Silva]"        => "Silva, Ana Maria"
  `{first} {family}`, "Ana Maria [Silva]"         => "Ana Silva"
  `{given:1}. {family}`, "[Su] Bingtian"          => "B. Su"
  `{initials} {family}`, "Shelly-Ann Jo [Fraser]" => "SAJ Fraser"
  `{initials} {family}`, "Sha'Carri 'Ana [Day]"   => "SA Day"
  `{family:3}{id}`, "Femke [Bolt]"                => "Bol417"
}

test "a cut counts characters, and leaves nothing dangling" {
  expect written(`{family:5}`, "[Dvořáková]") == "Dvořá"
  expect written(`{family:7}`, "[Fraser-Pryce]") == "Fraser"
  expect written(`{family:4}.`, "[van Dijk]") == "van."
  expect written(`{family:9}`, "[Silva Jr.]") == "Silva Jr."
}

test "a form that needs a given name is skipped for an athlete who has none" {
  expect written(each(`{given} {family}`, `{first:1}. {family}`, `{initials}`), "[Marta]")
    == "(skipped)"

  expect written(`{name}`, "[Marta]") == "Marta"
}

test "only a field that lost letters counts as cut" {
  form = Form.read(`{initials} {family:6}`)
  expect form.apply(Name.read("Ana [Martin]"), "1") == Candidate { label: "A Martin", cuts: 1 }
  expect form.apply(Name.read("Al [Martinez]"), "2") == Candidate { label: "A Martin", cuts: 2 }
}

test "a mistake in a form is refused" {
  expect Form.read(each(`{family`, `family}`, `{family}}`)) fails FormError.unmatched_brace
  expect Form.read(each(`{surname}`, `{}`, `{{family}`)) fails FormError.unknown_field
  expect Form.read(each(`{family:}`, `{family:0}`, `{family:-1}`)) fails FormError.bad_length
  expect Form.read(each("", "family")) fails FormError.no_field
}
