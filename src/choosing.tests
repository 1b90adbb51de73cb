fn board() -> Display {
  Display {
    name: "board",
    width: 8,
    characters: displays.read_characters("A-Za-z "),
    capitals: :all_names,
  }
}

// Each character of `heats` names a heat. A label has a * after it for each of its cuts.
fn entrant(heats: Str, labels: Str) -> Entrant {
  Entrant {
    heats: Set.of(heats.char_list().map(heat => "{heat}")),
    missing: [],
    candidates: labels.split('|')
      .map(label => Candidate { label: label.trim_chars("*"), cuts: label.count("*") }),
  }
}

test "the first form that fits is used" {
  expect choose_labels(board(), [entrant("1", "FEMKE BOL|F. BOL*|F BOL*|BOL")])
    == [:labeled("F BOL")]
  expect choose_labels(board(), [entrant("1", "KIPCHUMBA")]) == [:flagged(:nothing_fits)]
}

test "both rivals move on from a label that could mean either" {
  expect choose_labels(board(), [entrant("1", "SMITH|A SMITH*"), entrant("1", "Smith|J SMITH*")])
    == [:labeled("A SMITH"), :labeled("J SMITH")]
}

test "rivals whom no form tells apart are both flagged" {
  smith = entrant("12", "J SMITH*|SMITH")
  expect choose_labels(board(), [smith, Entrant { ..smith, heats: Set.of(["2", "3"]) }])
    == [:flagged(:ambiguous("J SMITH", 1)), :flagged(:ambiguous("J SMITH", 0))]
}

test "a whole name has a better right to a label than one that was cut to it" {
  expect choose_labels(board(), [entrant("1", "MARTIN*|AL MARTI*"), entrant("1", "MARTIN")])
    == [:labeled("AL MARTI"), :labeled("MARTIN")]
}

test "athletes in different heats share a label only if no form tells them apart" {
  expect choose_labels(board(), [entrant("1", "SMITH|A SMITH*"), entrant("2", "SMITH|J SMITH*")])
    == [:labeled("A SMITH"), :labeled("J SMITH")]

  expect choose_labels(board(), [entrant("1", "SMITH|J SMITH*"), entrant("2", "SMITH|J SMITH*")])
    == [:labeled("SMITH"), :labeled("SMITH")]
}

test "a letter with no substitute is flagged even if a form avoids it, and rivals leave room" {
  pawel = Entrant { ..entrant("1", "NOWAK|P NOWAK*"), missing: ["ł"] }
  expect choose_labels(board(), [pawel, entrant("1", "NOWAK|A NOWAK*")])
    == [:flagged(:no_substitute(["ł"])), :labeled("A NOWAK")]
}
