test "the family name may come last, first, in the middle or alone" {
  expect Name.read("Femke [Bol]") == Name { before: "Femke", family: "Bol", after: "" }
  expect Name.read("[Su] Bingtian") == Name { before: "", family: "Su", after: "Bingtian" }
  expect Name.read("Ana [García] López") == Name { before: "Ana", family: "García", after: "López" }
  expect Name.read("[Marta]") == Name { before: "", family: "Marta", after: "" }
}

test "a name keeps its own order" {
  name = Name.read("[Su] Bingtian")
  expect name.whole() == "Su Bingtian" and name.given() == "Bingtian"
  expect Name.read("[Marta]").given() == ""
}

test "spacing and the encoding of accents make no difference" {
  expect Name.read(" Zoe\u{308}\u{a0} [ van  Dijk ] ") == Name.read("Zo\u{eb} [van Dijk]")
}

test "a name that isn't clearly marked is refused" {
  expect Name.read(
    each("", "Femke Bol", "[Femke] [Bol]", "Femke [Bol", "Femke ]Bol[")
  ) fails NameError.not_marked

  expect Name.read(each("Femke []", "Femke [-]")) fails NameError.no_family_name
  expect Name.read(each("Mc[Leod]", "[Fraser]-Pryce")) fails NameError.inside_a_word
}
