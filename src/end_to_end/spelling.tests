// Substitutes, their capitals, and which words are given names.
import server/scenarios { CommandResult, run_command, write_file }
import ../main {
  add_rows, draw_final, shown, stopped, with_entries, with_example, with_meet, write_displays,
}

test "each display uses the preferred spelling that suits it, and never the entry" with scenarios {
  with_entries([], () => {
    add_rows("entries.csv", "1,Jörg [Müller],Jörg [Müller]|Joerg [Mueller]\n")
    add_rows("entries.csv", "2,[苏] 炳添,[Su] Bingtian\n3,Pawel [Nowak],Paweł [Nowak]\n")
    draw_final(3)
    write_displays([`bib,14,A-Z ,all_names,{name},`, `caption,20,A-Za-zÀ-ž ,family_name,{name},`])
    expect run_command("meet") == CommandResult {
      exit_code: 1,
      stdout: """
        display,athlete,name,label,problem
        bib,1,Jörg Müller,JOERG MUELLER,
        bib,2,苏 炳添,SU BINGTIAN,
        bib,3,Pawel Nowak,,no approved substitute for ł (U+0142)
        caption,1,Jörg Müller,Jörg MÜLLER,
        caption,2,苏 炳添,SU Bingtian,
        caption,3,Pawel Nowak,Paweł NOWAK,

        """,
      stderr: "scoreboard-names: 1 case needs a human decision\n",
    }
  })
}

test "each display uses a letter's first row that it can show, if it needs one" with scenarios {
  with_entries(["[O’Brien-Day]", "[Hǿg]", "[Weiß]", "[Nguyễn]"], () => {
    draw_final(4)
    write_displays([`board,14,A-Z '-,all_names,{family},`, `bib,14,A-Z ,all_names,{family},`])
    add_rows("substitutes.csv", "’,'\n’,\n-, \nø,o\nß,sz\n")
    expect run_command("meet") == CommandResult {
      exit_code: 0,
      stdout: """
        display,athlete,name,label,problem
        board,1,O’Brien-Day,O'BRIEN-DAY,
        board,2,Hǿg,HOG,
        board,3,Weiß,WEISS,
        board,4,Nguyễn,NGUYEN,
        bib,1,O’Brien-Day,OBRIEN DAY,
        bib,2,Hǿg,HOG,
        bib,3,Weiß,WEISS,
        bib,4,Nguyễn,NGUYEN,

        """,
    }
  })
}

const hides_a_letter = "a letter can't be deleted, so its substitute needs a letter or a digit"

test "a row that would drop a letter from the initials is refused" with scenarios {
  with_example(() => {
    add_rows("entries.csv", "109,Łukasz [Nowak],\n")
    add_rows("displays.csv", `tv,14,A-Z -,all_names,{initials} {family}`)
    add_rows("substitutes.csv", "ł,-\n")
    expect run_command("meet") == stopped("substitutes.csv, line 5: {hides_a_letter}")
  })
}

test "a row that hides a letter is refused, even if no form would show that letter" with scenarios {
  with_meet(["Łukasz [Nowak]"], `bib,8,A-Z ,all_names,{family}`, () => {
    draw_final(1)
    add_rows("substitutes.csv", "ł,-\n")
    expect run_command("meet") == stopped("substitutes.csv, line 2: {hides_a_letter}")
  })
}

test "a row can't turn a vowel into a hyphen" with scenarios {
  (name, rows) = each(("[Вълчев]", "ъ,-\nв,v\nл,l\nч,ch\nе,e\n"), ("[राम]", "ा,-\nर,r\nम,m\n"))

  with_meet([name], `tv,30,A-Z-,all_names,{family}`, () => {
    draw_final(1)
    add_rows("substitutes.csv", rows)
    expect run_command("--dry-run meet") == stopped("substitutes.csv, line 2: {hides_a_letter}")
  })
}

test "a vowel sign's own row is used, and never those of its halves" with scenarios {
  rows = "ব,b\nস,s\nন,n\nো,o\nে,e\nা,a\nค,kh\nำ,am\nด,d\nี,i\nঘ,g\nঘো,gho\nষ,sh\nக,g\nப,p\nி,i\nே,e\nா,a\n"
  expect shown(["[বোস]", "[সেন]", "[คำดี]", "[ঘোষ]", "[கோபி]"], `A-Z,all_names,{family}`, rows)
    == ["BOS", "SEN", "KHAMDI", "GHOSH", "no approved substitute for கோ (U+0B95 U+0BCB)"]
}

test "the row for a space applies beside the family name too" with scenarios {
  expect shown(["Ana Maria [Silva]"], `A-Z.,all_names,{name}`, " ,.\n") == ["ANA.MARIA.SILVA"]
}

test "a name that's entered in capitals gets its substitutes in capitals" with scenarios {
  characters = each("A-Z", "A-Za-z")
  expect shown(["[MÜLLER]", "[SÆTHER]"], "{characters},as_entered,\{family}", "ü,ue\næ,ae\n")
    == ["MUELLER", "SAETHER"]
}

test "a substitute takes the case of its letter, however its row is written" with scenarios {
  entered = ["Þór [Berg]", "Øystein [Sørensen]", "ÞÓRA [Ærø]", "Ĳsbrand [Smit]", "[苏]"]
  rows = "Þ,{each("TH", "Th", "th")}\nø,OE\nÆ,ae\n苏,Su\n"
  expect shown(entered, `A-Za-z ,family_name,{name}`, rows)
    == ["Thor BERG", "Oeystein SOERENSEN", "THORA AEROE", "IJsbrand SMIT", "SU"]

  expect shown(entered, `A-Za-z ,as_entered,{name}`, rows)
    == ["Thor Berg", "Oeystein Soerensen", "THORA Aeroe", "IJsbrand Smit", "Su"]
}

test "a table that's written in capitals serves ß too" with scenarios {
  expect shown(["[Weiß]"], `A-Za-z,as_entered,{family}`, "ẞ,SS\n") == ["Weiss"]
}

test "a row for a hyphen or an apostrophe doesn't split or join given names" with scenarios {
  entered = ["Jean-Pierre [Roy]", "Sha'Carri [Day]"]
  expect shown(entered, `A-Z ,all_names,{first} {family}`, "-, \n', \n")
    == ["JEAN PIERRE ROY", "SHA CARRI DAY"]

  expect shown(entered, `A-Z ,all_names,{initials} {family}`, "-,\n', \n") == ["JP ROY", "S DAY"]
}

// A given name is drawn as syllables, each with what joins it to the one before.
table Syllable | entered: Str | spelled: Str {
  plain        | "Jo"         | "JO"
  accented     | "Él"         | "EL"
  substituted  | "Þa"         | "THA"
  with_a_gap   | "ŋa"         | "N.GA"
  circled      | "ⓚa"         | "KA"
}

table Joint  | text: Str | starts_a_word: Bool {
  space      | " "       | true
  hyphen     | "-"       | true
  apostrophe | "'"       | false
  okina      | "‘"       | false
  middle_dot | "·"       | false
}

table Written | text: Str {
  nothing     | ""
  period      | "."
  space       | " "
}

type Syllables = List<(Joint, Syllable)> where it.size <= 4

test "the first name and the initials are those that were entered, whatever the table says" (
  start: Syllable,
  rest: Syllables,
  written: [Written; 5],
  has_spaces: Bool,
) with scenarios {
  gaps = written.map(gap => if has_spaces { copy gap.text } else { gap.text.replace(" ", "_") })
  var entered = copy start.entered, first = copy start.spelled, initials = copy start.spelled[..1]
  for at, (joint, syllable) in rest {
    entered.add(joint.text + syllable.entered)
    if rest[..at + 1].all(part => part.0 != :space) {
      first.add(gaps[Int(joint)] + syllable.spelled)
    }

    if joint.starts_a_word { initials.add(syllable.spelled[..1]) }
  }

  rows = "þ,th\nŋ,n.g\n" + Joint.all.map(joint => "{joint.text},{gaps[Int(joint)]}\n").join("")
  characters = if has_spaces { "A-Z./ " } else { "A-Z./_" }
  expect shown(["{entered} [Roy]"], "{characters},all_names,\{first}/\{initials}", rows)
    == ["{first}/{initials}"]
}

test "a suffix or a second surname isn't a given name, and issued labels stay" with scenarios {
  entered = [
    "Vernon [Norwood] Jr.",
    "Yulimar [Rojas] Rodríguez",
    "[Su] Bing Tian",
    "Marvin [Bracy] Jr.",
  ]
  with_meet(entered, `board,14,A-Z .,all_names,{initials} {family}`, () => {
    add_rows("displays.csv", "\nlist,30,A-Z .,all_names,\{given} \{family}\n")
    add_rows("displays.csv", "caption,30,A-Z .,all_names,\{name}\n")
    write_file("meet/issued.csv", "display,athlete,label\nboard,4,MJ BRACY\n")
    expect run_command("meet") == CommandResult {
      exit_code: 0,
      stdout: """
        display,athlete,name,label,problem
        board,1,Vernon Norwood Jr.,V NORWOOD,
        board,2,Yulimar Rojas Rodríguez,Y ROJAS,
        board,3,Su Bing Tian,BT SU,
        board,4,Marvin Bracy Jr.,MJ BRACY,
        list,1,Vernon Norwood Jr.,VERNON NORWOOD,
        list,2,Yulimar Rojas Rodríguez,YULIMAR ROJAS,
        list,3,Su Bing Tian,BING TIAN SU,
        list,4,Marvin Bracy Jr.,MARVIN BRACY,
        caption,1,Vernon Norwood Jr.,VERNON NORWOOD JR.,
        caption,2,Yulimar Rojas Rodríguez,YULIMAR ROJAS RODRIGUEZ,
        caption,3,Su Bing Tian,SU BING TIAN,
        caption,4,Marvin Bracy Jr.,MARVIN BRACY JR.,

        """,
    }
  })
}

test "the same goes for a preferred spelling, and a suffix still needs its letters" with scenarios {
  with_meet(["Ana [Nowak] Biała"], `board,14,A-Z ,all_names,{initials} {family}`, () => {
    add_rows("entries.csv", "2,[Rojas] Yulimar,Yulimar [Rojas] Rodríguez\n")
    expect run_command("meet").stdout == """
      display,athlete,name,label,problem
      board,1,Ana Nowak Biała,,no approved substitute for ł (U+0142)
      board,2,Rojas Yulimar,Y ROJAS,

      """
  })
}
