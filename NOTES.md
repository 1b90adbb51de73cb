# Notes

## Open questions about the spec

None.

## Rules that must always hold

1. Two athletes who share a heat never get the same label on a display, or labels that differ only
   in capitals, invisible characters, or the kind of apostrophe or dash.
2. A label always fits its display: it isn't too long, and has only characters that it can show.
3. An athlete keeps one label per display throughout the meet, however often the command is run
   and whatever entries, heats and events are added. Only a person can change it.
4. A letter with no approved substitute is flagged, unless the label is issued or copied. It's never
   simply deleted.
5. A name is only shortened in ways that the organizers approved, tried in their order. A copy from the
   followed display comes before the display's own forms.
6. Nobody is left out: on each display, every athlete has a label or a reason why a person must
   decide, and that reason is true.
7. A label that's chosen for an athlete in no heat and no event couldn't mean anyone else who's
   entered. Labels that the same run gives to athletes in heats or events count as issued.
8. A label that's chosen for an athlete couldn't mean anyone who shares an event with them.
9. Two athletes who share an event never show the same label without a warning on both rows.
10. Adding or changing events never changes or withholds an issued label.
11. A copied label is exactly what the same run prints for that athlete on the followed display.
12. Following a display never changes that display's own labels or problems.
13. No row of a file is swallowed by another: each is read, or the run stops, printing no labels and
    saving nothing.
14. For a letter with a case, the substitutes `TH`, `Th` and `th` give the same labels.

A copy counts as a chosen label, and isn't made if it would break rule 1, 2, 7, 8 or 9.

## Other rules that a user would notice

- Labels that would be the same in capitals count as the same, as `Weiß` and `Weiss` do. Labels that
  differ in an accent or in punctuation don't, unless it's just the kind of apostrophe or dash.
- Heats with the same name are one heat, so name the event too, as in "100 m heat 1". Spacing doesn't
  count, which joins "10 000 m" and "10000 m", but also "Heat 1 1" and "Heat 11".
- Athletes' ids and displays' names have to match exactly, apart from spaces at their ends and
  repeated spaces. One that doesn't match stops the run.
- Athletes who share no heat and no event are given one label, with no warning, if each form could mean
  both. So a late Jane Smith in another event is `SMITH` too, although John holds that and nobody holds
  `J SMITH`.
- If a later heat brings together two athletes who hold the same label, both labels are withheld and
  flagged, and neither is changed until a person does so.
- An athlete in no heat keeps an issued label, even if someone else holds it too.
- A case that needs a decision has a blank label meanwhile, and never a stand-in. Only an issued label
  that someone in the same event holds too is printed, with its warning. Each such row counts as a case.
- A line break is an LF or a CR. A column that's ignored may have any other character, such as a tab.
- An events.csv that's empty, with no header, stops the run. So does a link of that name to a file
  that's missing.
- An athlete with a preferred spelling never falls back to the name as it was entered. Just one
  spelling is tried on each display, so if that gives no label, the athlete is flagged.
- A letter with no substitute is flagged even if a form would have cut it off, unless the athlete
  has an issued or a copied label on that display. Any label may be copied, whether or not a person
  wrote it. Until the letter has a substitute, rivals are compared with it as it is, so Lena Nowak may
  be `L NOWAK` beside Łukasz Nowak.
- Only Latin, Greek and Cyrillic accents are dropped by decomposing. Other marks, such as Thai vowels,
  need a row in the table. But a display that lacks Thai `ำ` and has both of its halves shows those, if
  there's no row to use.
- A row for a letter with a mark, such as `ü` or `ড়`, is passed over if it has one more, as in `ǚ` or
  `ড়ি`. Each part is then looked up by itself, apart from a vowel sign's halves.
- A row of the table is obeyed even for a letter that decomposes, such as `ü` to `ue`.
- The table may turn punctuation or a space into nothing. But a row is refused unless it gives a letter
  or a digit for a letter or a digit, so `ł,-` is. That includes vowels that are written as marks, and
  the likes of `Ⅲ` and `ⓐ`.
- `ь`, `ъ` and the signs from `ʹ` to `ʿ`, such as the ʻokina, may become a single or double apostrophe.
  With the row `ʻ,'`, the initial of `ʻAna` is `A`.
- A letter may have several rows, and the first that the display can show is used. If it has rows of
  its own, those of its other case aren't tried.
- A row for `ς` doesn't serve `Σ`, which needs a row for itself or for `σ`.
- A label's only space is U+0020. Any other in a name, a form, a substitute or the record, such as the
  full-width one, becomes that, even if the display lists it.
- A variant kanji that Unicode counts as equivalent to another, such as U+FA10, is replaced by that other
  one, even if the display lists only the variant.
- Half-width katakana becomes full-width only if it's unvoiced, so `ｻﾄｳ` is `サトウ`, but `ｺﾞﾄｳ` is flagged.
- On a display that has the ʻokina, that's the initial of `ʻAna`.
- Capitals follow Unicode's default rules, so `ß` becomes `SS`, and a Turkish `i` becomes `I`. If the
  display has those capitals, a row for the letter isn't used.
- A substitute takes its case before the display is asked whether it can show it. So the row `a,A` is no
  help to an `as_entered` display that has no small letters.
- A substitute's one capital is its first letter that has a case, so the row `ŋ,'ng` makes `Ŋa` into
  `'Nga`. A letter that's half a capital, such as `ǅ`, gets one capital whatever comes next.
- Given names are told apart as they were entered, whatever the table does to their spaces and
  punctuation. The first ends at a space. Other punctuation starts a new initial too, unless it's an
  apostrophe or `·`. An initial is one letter, so that of `Thor` for `Þór` is `T`.
- Anything before a name's brackets counts as a word, even punctuation alone. So `Jr.` isn't a given name
  in `- [Singh] Jr.`, whatever the table does to the hyphen.
- A form that needs a given name is skipped for an athlete who has none. A cut leaves no space or
  other punctuation at its end, so `{given:1}` is skipped for `'Ana`, where `{initials}` gives `A`.
- The table applies to names, and not to an id. A form is skipped on a display that lacks one of the
  id's characters, or that has no way to write the space between a family name and the rest.
- Width counts Unicode characters, after each letter is composed with its accents where it can be.
  So a mark that can't be composed takes up width, although a cut counts it with its letter.
  `{family:8}` of a Thai or Yoruba name may therefore not fit in 8, and the athlete is flagged.
- An issued label stays even if the name is corrected. Delete its line to have it chosen again.
- A label that a person wrote isn't copied if it could mean someone else, since they can write the other
  display's line too. So if John and Jane Smith share an event, the bib `SMITH` stays off a board with
  the form `{family}`. `JO SMITH` and `JA SMITH` are both copied.
- Nothing says that a label wasn't copied, or why. A flag is about the display's own forms.
- A label from a display's own forms stays too, even if the followed display later has one to copy.
- A line of issued.csv for an unknown athlete or display stops the run. So take an athlete who
  withdraws out of the heats and events, and leave the entry.
- The output's cells are exact, for the displays' software. They aren't escaped for a spreadsheet.
