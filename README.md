# Names for the Scoreboard

Shortens athletes' names to fit each display at a meet, and keeps everyone in the same heat or event
distinguishable. It prints a label for each athlete on each display, or else the reason why a person
has to decide.

## Running it

Building needs Python 3.11 or later and a C compiler. Keep the program beside the `.foreign` folder
that's built with it, which holds its Python.

    stet build
    tmp/main --dry-run example

That prints this CSV, of which some rows are left out here:

    display,athlete,name,label,problem
    bib,101,Shelly-Ann Fraser-Pryce,FRASER-P,
    bib,103,Jörg Müller,MUELLER,
    bib,105,Paweł Nowak,,no approved substitute for ł (U+0142)
    bib,106,John Smith,,SMITH could also mean 107 in the same heat
    bib,110,Li Wei,LI,
    bib,111,Li Wen,LI,
    caption,101,Shelly-Ann Fraser-Pryce,SA FRASER-PRYCE,
    caption,108,苏 炳添,SU Bingtian,

Without `--dry-run`, the labels are *issued*: they're saved in the folder's `issued.csv`, and later
runs give the same ones. So use dry runs until the displays and the table are right, and then run it
again whenever entries, events or heats are added.

It exits with 0 if everyone has every label and no warning, 1 if some cases need a decision, and 2 if a
file has a mistake or can't be read or written. If Python fails partway, it exits with 101 and saves
nothing.

## The folder

Each file is CSV in UTF-8, with a header row. Other columns are ignored. See [example/](example).

No cell may have a line break, even in a header or a column that's ignored. A note of several lines can't
be told from a pair of ditto marks (`"`), which would hide a row, so both stop the run. A quoted cell on
one line is fine.

| File | Columns | |
|-|-|-|
| entries.csv | athlete, name, preferred | `athlete` is an id, such as a bib number. Brackets mark the family name: `Femke [Bol]`, `[Su] Bingtian`. `preferred` is blank, or has spellings to use instead, marked the same way, with `\|` between them. |
| heats.csv | heat, athlete | A row for each athlete in each heat. |
| events.csv | event, athlete | A row for each athlete in each event. The file may be left out. See [Events](#events). |
| displays.csv | display, width, characters, capitals, forms, follows | `characters` is a list such as `A-Z0-9 .-'`, in which a space counts. `capitals` is `all_names`, `family_name` or `as_entered`. `forms` has the approved forms in order, with `\|` between them. `follows` may be blank or left out. See [Following another display](#following-another-display). |
| substitutes.csv | letter, substitute | Such as `ø,o`. A row serves both cases of its letter. A letter can't become nothing, or just punctuation. |
| issued.csv | display, athlete, label | Written by the command, and by you. |

A form is text with fields, such as `{given:1}. {family}`. The fields are `{name}` (all of it, in the
athlete's own order), `{family}`, `{given}`, `{first}` (the first given name), `{initials}` (of the
given names) and `{id}`. A number after a colon keeps at most that many characters, each with its
accents or other marks.

If a name or a preferred spelling has words on both sides of its brackets, only those before are given
names, for `{given}`, `{first}` and `{initials}`. So `Vernon [Norwood] Jr.` is `V NORWOOD`. Those after
still appear in `{name}` and in the output's name column, and a letter there with no substitute is
still flagged. If the brackets come first, all that follows counts as given names, even a suffix.

A substitute takes the case of the letter that it replaces, however its row is written. A small letter's
is small. A capital's is all capitals, unless a small letter comes next, so `ÞÓR` is `THOR` and `Þór` is
`Thor`. What has no case, such as `苏`, gets its row as written. A letter that's only decomposed keeps its
capitals, so `Ĳsbrand` is `IJsbrand`. The display's `capitals` applies on top of all that.

## How a label is chosen

1. An issued label stays. Failing that, a display that [follows another](#following-another-display)
   copies that one's label if it can.
2. Each letter that the display lacks is replaced from the table, or else decomposed by Python's
   `unicodedata` and written without its accents. If neither works, the athlete is flagged. Of several
   preferred spellings, the one that needs the fewest replacements is used, or the first of those.
   A vowel sign such as Bengali `ো` needs a row for its whole syllable, or else one of its own. Rows for
   the halves that Unicode splits it into never stand in for it.
3. The label is the first form that fits and couldn't mean anyone else at the meet, so that it will
   still do in a final. Failing that, it's the first that couldn't mean anyone in the athlete's heats
   or events. Failing that, the athlete is flagged.
4. An athlete who's in no heat and no event could be drawn against anyone, so only a form that couldn't
   mean anyone else at the meet will do. Labels that this run gives to athletes in heats or events
   count as issued. If forms fit but none will do, the flag names the first that fits, and the first
   athlete in `entries.csv` whom it could mean, as in `SMITH could also mean 2 once heats are drawn`.

A label *could mean* someone if it's issued to them, or if one of their forms gives it with no more
fields cut short. So John and Jane Smith in one heat are neither `SMITH` nor `J SMITH`, but Martin is
`MARTIN` even if Martinez could be cut to that.

To settle a case, add a substitute, a preferred spelling or a form, or put the label in `issued.csv`
yourself, as in `bib,106,JO SMITH`, and run the command again. An issued label that doesn't fit, or
that two athletes in a heat both hold, is left blank and flagged until you change or delete its line.

## Events

Heats say only who meets in the rounds drawn so far. List who's entered in each event in `events.csv`,
and a label that's chosen will do through every round of it. Athletes in an event also get their labels
before the draw.

Two athletes *may meet* if they share an event or a heat. Two who each share a different event with a
third don't thereby meet. In the example, Li Wei runs the 100 m and Li Wen puts the shot, so both bibs
are `LI`. An event and a heat are unrelated, even if they have one name, and a heat may have athletes
from different events or none.

If each form that fits could mean someone whom the athlete may meet, the label is blank, even if a form
would do for the heats drawn so far. The flag names the first form that fits, and a heat-mate whom it
could mean. If there's none, it names the first athlete in `entries.csv` whom it could mean and who
shares an event, as in `SMITH could also mean 2 in the same event`.

Events never change or withhold an issued label. Two athletes in one event may already hold one label,
because the file came late or a person wrote it. It still serves until they share a heat, so it's
printed with a warning:

    bib,1,John Smith,SMITH,SMITH was also issued to 2 in the same event

That names the first athlete in `entries.csv` who shares an event and was issued the label, even if that
athlete's own is withheld. No other row has both a label and a problem. It counts as a case that needs
a decision, until you change a label or take one of the two out of the event, as after a knockout.

## Following another display

To show the same name on the board as on the bib, name the bib in the board's `follows` cell:

    display,width,characters,capitals,forms,follows
    bib,8,A-Z -,all_names,{family}|{given:1} {family},
    board,14,A-Z .-,all_names,{given:1}. {family},bib

It has to be a display that's listed above, and its name is matched as in `issued.csv`. Any other name
stops the run. A display may follow one that itself follows another.

A column whose name differs from `follows` only in capitals or in spaces at its ends stops the run too.
Any other slip, such as `follow`, makes an unknown column, which is ignored.

An athlete with no issued label on the board then gets the label that this run prints for their bib,
so Femke Bol is `BOL` on both. It's copied letter for letter, whatever the board's `capitals` says.
That includes a label that a person wrote, even for a name that has a letter with no substitute, so
settling a bib usually settles the board too. A copy is issued like any other label, and stays even if
the bib's is changed. The bib's own labels and problems never depend on the board.

A copy has to keep the rules for any new label, so it isn't made if:

- it doesn't fit the board;
- someone in the same heat was issued it for the board;
- someone in the same event has it for their bib too, or it could mean them on the board;
- the athlete is in no heat and no event, and that's so of anyone else at the meet, or this run gives
  it to someone else for the board.

A copy counts as cut short just as much as the athlete's own form that gives it on the board. If none
does, it could mean anyone whose forms give it at all.

An athlete who gets no copy is labeled by the board's own forms, or flagged. The copies that this run
gives to athletes in heats or events count as issued then.

## When labels, heats or events are the same

Labels and heats' names are compared without regard to capitals or invisible characters, and heats'
names without regard to spacing. The apostrophes ``' ‘ ’ ʻ ʼ ` ´ ′`` count as one character. So do the
hyphen, the dashes from U+2010 to U+2015 and the minus sign. An apostrophe or a dash still differs from
having none. This is only for comparing: a label is spelled, fitted, printed and saved with its own
characters. Events' names are compared as heats' names are.

## Limits

Most of these give no warning, so look over a dry run before you issue labels.

- A stray space in a substitute is kept, so the row `ł, l` gives `WA LESA` for Wałęsa. If the display
  has no space, that row is passed over.
- Where file names depend on case, `Events.csv` or `Issued.csv` is taken for no file. The run then goes
  on with no events, or with no record.
- A range of characters has only letters and digits. It leaves out marks, so `ก-๙` lacks Thai's vowel
  marks until you list them. An accent right after a range joins its last letter and widens it, so `a-z`
  followed by U+0301 is read as `a-ź`.
- Two columns with one name stop the run, even if both would be ignored.
- The record is trusted. A line that's cut short to `bib,1,SMI` counts as a label that a person wrote,
  and an athlete who takes over someone's id takes over their labels.
- Following spreads a clash to the follower. If two Smiths in different heats and no event both have the
  bib `SMITH`, the board copies both. Once they meet in a final, both displays' labels are withheld.
- A copy may be a heat-mate's real name. If Ana Martinez was issued the bib `MARTIN`, and shares a heat
  but no event with Eva Martin, the board copies it. Eva then needs another form there, or is flagged.
- Any difference in a heat's name besides those [above](#when-labels-heats-or-events-are-the-same) makes
  another heat, whose athletes may be given the same labels. So "Men's 100 m" and "Mens 100 m" are two
  heats. The same goes for events.
- Letters of different alphabets count as different even if they look alike, as the Latin `KOT` and
  the Cyrillic `КОТ` do.
- No file can be a link to another folder, so meets can't share one `substitutes.csv` that way. A real
  run stops if `issued.csv` is a link at all, but a dry run takes a link to a missing file in the folder
  for an empty record.

[NOTES.md](NOTES.md) has the finer limits of spelling in other scripts.

## What's proved

The proofs hold for every meet. They start from the rows that were read from the files, and from
Python's decompositions. These gaps apply to all of them:

- Reading the files is only tested. That includes names, forms, lists of characters and issued labels,
  and refusing a line break in a cell, or an id or a display that's listed twice. So are Python's
  decompositions.
- What a form's fields hold is only tested: which words are given names and where they're split, the
  spaces between a name's parts, which letters an initial or a cut keeps, and how many fields count as
  cut short. So it's proved that no letter is deleted in spelling a name, but only tested that none is
  lost from there to the label.
- *Could mean* has just the sense given [above](#how-a-label-is-chosen). It looks at a rival's issued
  label and forms on that display, in the one spelling that's used there. A letter with no substitute is
  compared as it is, so Anna Walesa may be `WALESA` in the same event as Lech Wałęsa. Punctuation counts,
  so a copied `J SMITH` may stand beside a rival's `J. SMITH`.
- That a run never crashes is only tested. That Python gives an answer for each letter, and that the
  record has its three columns, are checked on every run.

| Proved | Only tested |
|-|-|
| Each athlete is in just the heats and events that heats.csv and events.csv list. Spaces in a heat's or an event's name make no difference. | That capitals, invisible characters and kinds of apostrophe or dash make none, and that different names stay apart. Telling a missing events.csv from one that can't be read. |
| Two athletes who share a heat never get the same label, even if a person wrote it. Labels are compared in capitals, with the apostrophes and dashes above made plain. | That this overlooks every difference in capitals or in the kind of apostrophe or dash, and that it leaves out just the invisible characters. |
| A label that's chosen or copied for an athlete in no heat and no event couldn't mean anyone else who's entered, and nobody else gets it in that run. | |
| A label that's chosen or copied for an athlete couldn't mean anyone who shares an event with them, and none of those gets it in that run. | |
| Two athletes who share an event never show the same label without a warning on both rows. A label has a warning just if someone in the same event was issued it too, and the warning is about the first of them. | Putting the warning into words, including the other athlete's id. |
| An issued label is shown just if it fits and no heat-mate was issued it too, whatever the events are. | |
| Every label fits: it isn't blank or too long, and the display has all of its characters. | |
| An athlete with a label in the record never gets a different one. | That the next run reads back what was saved, even after a crash or with two runs at once. |
| A copy is exactly the label that the same run prints for that athlete on the followed display. It's made just if the athlete has no issued label, and nothing under [Following another display](#following-another-display) rules it out. | Reading the `follows` column, and refusing a slip in its header, or a name that isn't an earlier display's. |
| Given the same record, a display's labels and problems don't depend on the displays listed below it, so following it never changes them. | That the lines saved for a display that follows it change nothing in later runs. |
| Every new label that isn't a copy is one of the display's forms, applied to one of the athlete's spellings. | Taking the preferred spellings in place of the name. |
| Spelling a name deletes no letter. Each one stays, in order, as itself, a substitute or its decomposition without accents. If that can't be done, an athlete with no issued or copied label is flagged with the missing letters. | Which characters count as letters, accents and punctuation. Capitals, including a substitute's. Finding a letter's rows in either case, and which of them is used. That a vowel sign is looked up whole. |
| A row of the table is accepted just if it's for one letter, and doesn't delete it. Only punctuation can become blank. A letter or a digit stays a letter or a digit, except that signs such as `ь` and `ʻ` may become apostrophes. | |
| A form writes its text and its fields in order, and gives nothing just if a field would be empty. | That tidying spaces and accents loses no letter. |
| The spelling and the label are exactly those that steps 1 to 4 give, with the forms in their order. So nobody is flagged who could have had a label by those steps. | |
| The reason for a flag is true: the letters are missing, the forms are too long or give nothing, the display lacks the characters, or the label could mean the other athlete or was issued to them. A flag about an event, or from step 4, names the first such athlete. | Putting the reason into words, including the other athlete's id. |
| What's printed is CSV with one row for each athlete on each display, which has their label, a reason, or their label and its warning. | The exit code. |
| A run saves the earlier record as it was, and then a line for each new label that it prints, and no other. It prints only after saving. A dry run saves nothing. | That the file is the folder's issued.csv, and that a dry run obeys it. |

The tests also compare several days of runs with a slow model. A test meet of 60,000 athletes and
four displays, one of which follows another, takes four to eight seconds, depending on the machine.
Another test checks that one event of 20,000 namesakes takes about as long as one heat of them.
