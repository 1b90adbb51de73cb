# Notes

## Open questions about the spec

None.

## Rules that must always hold

README.md defines *heat-mate*, *rival*, *placed* and *unplaced*.

1. Heat-mates never get the same label on a display, or labels that differ only in capitals, invisible
   characters, or the kind of apostrophe or dash.
2. A label always fits its display: it isn't too long, and has only characters that it can show.
3. An athlete keeps one label per display throughout the meet, however often the command is run and
   whatever else in the files changes. Only a person can change it, by changing or deleting its line in
   the record. Events never withhold it.
4. A letter with no approved substitute is flagged, even if a form would have cut it off, unless the
   label is issued or copied. It's never simply deleted.
5. A name is only shortened in ways that the organizers approved, tried in their order. A copy from the
   followed display comes before the display's own forms.
6. Nobody is left out: on each display, every athlete has a label or a true reason why a person must
   decide. A flagged athlete's label is blank, and never a stand-in.
7. A label that's chosen or copied has no rival in the athlete's events. For an unplaced athlete it has
   none at the meet, and labels that the same run gives to placed athletes count as issued.
8. Two athletes who share an event never show the same label without a warning on both rows.
9. A copy is exactly what the same run prints for that athlete on the followed display, whose own labels
   and problems are never changed by being followed.
10. No row of a file is swallowed by another: each is read, or the run stops, printing no labels and
    saving nothing.
11. For a letter with a case, the substitutes `TH`, `Th` and `th` give the same labels.

## Other rules that a user would notice

### Files

- Athletes' ids and displays' names have to match exactly, apart from spaces at their ends and repeated
  spaces. One that doesn't match stops the run, even in the record. So take an athlete who withdraws out
  of the heats and events, and leave the entry.
- Heats with the same name are one heat, so name the event too, as in "100 m heat 1". Since spacing
  doesn't count, "Heat 1 1" and "Heat 11" are one.
- A line break is an LF or a CR. Any other control character, such as a tab, stops the run only if it's
  in a column that's read.
- An events.csv that's empty, with no header, stops the run. So does a link of that name to a file
  that's missing.
- The output's cells are exact, for the displays' software. They aren't escaped for a spreadsheet.

### Spelling

- Just one spelling is tried on each display. If that gives no label, the athlete is flagged, and doesn't
  fall back to another or to the name as it was entered.
- A letter may have several rows, and the first that the display can show is used, even if the letter
  decomposes, as with `ü` to `ue`. If it has rows of its own, those of its other case aren't tried. A row
  for `ς` doesn't serve `Σ`.
- A row for a letter with a mark, such as `ü` or `ড়`, is passed over if it has one more, as in `ǚ` or
  `ড়ি`. Each part is then looked up by itself, apart from a vowel sign's halves.
- Only Latin, Greek and Cyrillic accents are dropped by decomposing. Other marks, such as Thai vowels,
  need a row in the table. But a display that lacks Thai `ำ` and has both of its halves shows those, if
  there's no row to use.
- What the table can't delete includes vowels that are written as marks, and the likes of `Ⅲ` and `ⓐ`.
  The letters that may become a single or double apostrophe are `ь`, `ъ` and those from `ʹ` to `ʿ`, such as
  the ʻokina.
- Capitals follow Unicode's default rules, so `ß` becomes `SS`, and a Turkish `i` becomes `I`. If the
  display has those capitals, a row for the letter isn't used.
- A substitute takes its case before the display is asked whether it can show it. So the row `a,A` is no
  help to an `as_entered` display that has no small letters.
- A substitute's one capital is its first letter that has a case, so the row `ŋ,'ng` makes `Ŋa` into
  `'Nga`. A letter that's half a capital, such as `ǅ`, gets one capital whatever comes next.
- A label's only space is U+0020. Any other in a name, a form, a substitute or the record, such as the
  full-width one, becomes that, even if the display lists it.
- A variant kanji that Unicode counts as equivalent to another, such as U+FA10, is replaced by that other
  one, even if the display lists only the variant.
- Half-width katakana becomes full-width only if it's unvoiced, so `ｻﾄｳ` is `サトウ`, but `ｺﾞﾄｳ` is flagged.

### Forms

- Given names are told apart as they were entered, whatever the table does to their spaces and
  punctuation. The first ends at a space. Other punctuation starts a new initial too, unless it's an
  apostrophe or `·`. Anything before the brackets counts as a word, even punctuation alone, so `Jr.` isn't
  a given name in `- [Singh] Jr.`
- An initial is the first letter of the word as it's spelled. So that of `Thor` for `Þór` is `T`. That of
  `ʻAna` is `A` with the row `ʻ,'`, but is the ʻokina on a display that has one.
- A cut leaves no space, punctuation or symbol at its end, even one such as `ⓐ`. So `{given:1}` is empty
  for `'Ana`, where `{initials}` gives `A`.
- The table applies to names, and not to an id. A form is skipped on a display that lacks one of the
  id's characters, or that has no way to write the space between a family name and the rest.
- Width counts Unicode characters, after each letter is composed with its accents where it can be.
  So a mark that can't be composed takes up width, although a cut counts it with its letter.
  `{family:8}` of a Thai or Yoruba name may therefore not fit in 8, and the athlete is flagged.

### Choosing and copying

- `Weiß` and `Weiss` count as one label, since they're the same in capitals. Labels that differ in an
  accent don't.
- A label that a person wrote is refused as a copy just as any other is. So if John and Jane Smith share
  an event, the bib `SMITH` stays off a board with the form `{family}`, unless its line is written too.
  `JO SMITH` and `JA SMITH` are both copied.
- Nothing says that a label wasn't copied, or why. A flag is about the display's own forms.
