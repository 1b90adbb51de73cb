# Names for the Scoreboard

Shortens athletes' names to fit each display at a meet, and keeps everyone in the same heat
distinguishable. It prints a label for each athlete on each display, or else the reason why a person
has to decide.

## Running it

Building needs Python 3.11 or later and a C compiler. Keep the program beside the `.foreign` folder
that's built with it, which holds its Python.

    stet build
    tmp/main --dry-run example

That prints this CSV, of which some rows are left out here:

    display,athlete,name,label,problem
    bib,101,Shelly-Ann Fraser-Pryce,FRASER-P,
    bib,103,Jörg Müller,MUELLER,
    bib,105,Paweł Nowak,,no approved substitute for ł (U+0142)
    bib,106,John Smith,,SMITH could also mean 107 in the same heat
    caption,101,Shelly-Ann Fraser-Pryce,SA FRASER-PRYCE,
    caption,108,苏 炳添,SU Bingtian,

Without `--dry-run`, the labels are *issued*: they're saved in the folder's `issued.csv`, and later
runs give the same ones. So use dry runs until the displays and the table are right, and then run it
again whenever entries or heats are added.

It exits with 0 if everyone has every label, 1 if some cases need a decision, and 2 if a file has a
mistake or can't be read or written.

## The folder

Each file is CSV in UTF-8, with a header row. Other columns are ignored. See [example/](example).

| File | Columns | |
|-|-|-|
| entries.csv | athlete, name, preferred | `athlete` is an id, such as a bib number. Brackets mark the family name: `Femke [Bol]`, `[Su] Bingtian`. `preferred` is blank, or has spellings to use instead, marked the same way, with `\|` between them. |
| heats.csv | heat, athlete | A row for each athlete in each heat. |
| displays.csv | display, width, characters, capitals, forms | `characters` is a list such as `A-Z0-9 .-'`, in which a space counts. `capitals` is `all_names`, `family_name` or `as_entered`. `forms` has the approved forms in order, with `\|` between them. |
| substitutes.csv | letter, substitute | Such as `ø,o`. A row serves both cases of its letter. |
| issued.csv | display, athlete, label | Written by the command, and by you. |

A form is text with fields, such as `{given:1}. {family}`. The fields are `{name}` (all of it, in the
athlete's own order), `{family}`, `{given}`, `{first}` (the first given name), `{initials}` (of the
given names) and `{id}`. A number after a colon keeps at most that many characters.

## How a label is chosen

1. An issued label stays.
2. Each letter that the display lacks is replaced from the table, or else decomposed by Python's
   `unicodedata` and written without its accents. If neither works, the athlete is flagged. Of several
   preferred spellings, the one that needs the fewest replacements is used, or the first of those.
3. The label is the first form that fits and couldn't mean anyone else at the meet, so that it will
   still do in a final. Failing that, it's the first that couldn't mean anyone in the athlete's heats.
   Failing that, the athlete is flagged.

A label *could mean* someone if it's issued to them, or if one of their forms gives it with no more
fields cut short. So John and Jane Smith in one heat are neither `SMITH` nor `J SMITH`, but Martin is
`MARTIN` even if Martinez could be cut to that.

To settle a case, add a substitute, a preferred spelling or a form, or put the label in `issued.csv`
yourself, as in `bib,106,JO SMITH`, and run the command again. An issued label that doesn't fit, or
that two athletes in a heat both hold, is left blank and flagged until you change or delete its line.

## What's proved

Given what was read from the files, for every meet:

- Two athletes who share a heat never get the same label, even if a person wrote the labels.
- Every label fits: it isn't blank or too long, and the display has all of its characters.
- An athlete with a label in the record never gets a different one. Every new label is among the rows
  to be added to the record, and adding rows leaves the earlier text as it was.
- Given the ways that the forms write each name, the label is exactly the one that steps 1 and 3 give,
  and is blank only where the steps say so. Applying the forms, and ignoring capitals, are only tested.
- Each letter is either marked as having no substitute, or becomes something that isn't blank. Only
  punctuation can become a space or nothing. An athlete with no issued label whose spelling lists such
  letters is flagged with them. Putting the letters back together, and listing those, is only tested.
- Labels are printed only after the record has been saved, except in a dry run, which doesn't save it.

Reading and writing the CSV, which substitute a letter gets, and Python's decompositions are only
tested. So is that the next run reads back the labels that were saved, even after a crash or with two
runs at once. That Python gives an answer for each letter is checked on every run. A test meet of
60,000 athletes and three displays takes about two seconds.
