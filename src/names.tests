import ./texts { ink }

test "the family name may come last, first, in the middle or alone" {
  expect Name.read("Femke [Bol]") == Name { before: "Femke", family: "Bol", after: "" }
  expect Name.read("[Su] Bingtian") == Name { before: "", family: "Su", after: "Bingtian" }
  expect Name.read("Ana [García] López") == Name { before: "Ana", family: "García", after: "López" }
  expect Name.read("[Marta]") == Name { before: "", family: "Marta", after: "" }
}

test "a name keeps its own order" {
  name = Name.read("[Su] Bingtian")
  expect name.whole() == "Su Bingtian" and name.given() == "Bingtian"
  expect Name.read("[Marta]").given() == ""
}

test "spacing and the encoding of accents make no difference" {
  expect Name.read(" Zoe\u{308}\u{a0} [ van  Dijk ] ") == Name.read("Zo\u{eb} [van Dijk]")
}

test "reading a name loses nothing but its brackets" (before: Text, family: Text, after: Text) {
  name = Name.read("{before} [a{family}] {after}") catch _ { return }
  expect ink(name.family) == ink("a{family}")
  expect ink(name.before) == ink(before) and ink(name.after) == ink(after)
  expect ink(name.given()) == ink(if ink(before).is_empty() { after } else { before })
  expect ink(name.whole()) == ink("{before}a{family}{after}")
}

test "a name that isn't clearly marked is refused" {
  expect Name.read(
    each("", "Femke Bol", "[Femke] [Bol]", "Femke [Bol", "Femke ]Bol[")
  ) fails NameError.not_marked

  expect Name.read(each("Femke []", "Femke [-]")) fails NameError.no_family_name
  expect Name.read(each("Mc[Leod]", "[Fraser]-Pryce")) fails NameError.inside_a_word
}
