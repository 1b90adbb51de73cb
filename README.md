# Names for the Scoreboard

The bibs, scoreboards and captions at a meet each allow different lengths and characters. This command
shortens every athlete's name to a *label* that fits each of those *displays*. It keeps athletes who
share a heat or an event distinguishable, and it gives each athlete the same label from day to day. If it
can't find a safe label, it *flags* the athlete and says why, so that a person can decide.

## Running it

Building needs Stet, Python 3.11 or later and a C compiler. Keep the program beside the `.foreign` folder
that's built with it, which holds its Python. These commands build it, and make a copy of the
[example](example) meet to work on:

    stet build
    cp -r example tmp/meet

A meet is a folder of CSV files. `entries.csv` lists the athletes, with each family name in brackets and
any spellings that they prefer:

    athlete,name,preferred
    101,Shelly-Ann [Fraser-Pryce],
    102,[Nguyễn] Thị Oanh,
    103,Jörg [Müller],Jörg [Müller]|Joerg [Mueller]
    104,Þór [Sørensen],
    105,Paweł [Nowak],
    106,John [Smith],
    107,Jane [Smith],
    108,[苏] 炳添,[Su] Bingtian
    110,[Li] Wei,
    111,[Li] Wen,

`displays.csv` says what each display can show, and which *forms* of a name to try on it, in order:

    display,width,characters,capitals,forms
    bib,8,A-Z -,all_names,{family}|{given:1} {family}|{family:8}
    caption,20,A-Za-zÀ-ž .'-,family_name,{name}|{initials} {family}

`substitutes.csv` is the *table* of what may stand for a letter that a display lacks. A letter that only
has to lose its accents needs no row.

    letter,substitute
    ø,o
    þ,th
    ’,'

`heats.csv` says who's in each heat:

    heat,athlete
    Relay heat 1,101
    Relay heat 1,102
    Relay heat 1,103
    Relay heat 1,104
    Relay heat 2,105
    Relay heat 2,106
    Relay heat 2,107
    Relay heat 2,108

`events.csv`, which may be left out, says who's entered in each event:

    event,athlete
    Relay,101
    Relay,102
    Relay,103
    Relay,104
    Relay,105
    Relay,106
    Relay,107
    Relay,108
    100 m,101
    100 m,110
    Shot put,111

Start with a dry run, which saves nothing:

    tmp/main --dry-run tmp/meet

It prints a row for each athlete on each display:

    display,athlete,name,label,problem
    bib,101,Shelly-Ann Fraser-Pryce,FRASER-P,
    bib,102,Nguyễn Thị Oanh,NGUYEN,
    bib,103,Jörg Müller,MUELLER,
    bib,104,Þór Sørensen,SORENSEN,
    bib,105,Paweł Nowak,,no approved substitute for ł (U+0142)
    bib,106,John Smith,,SMITH could also mean 107 in the same heat
    bib,107,Jane Smith,,SMITH could also mean 106 in the same heat
    bib,108,苏 炳添,SU,
    bib,110,Li Wei,LI,
    bib,111,Li Wen,LI,
    caption,101,Shelly-Ann Fraser-Pryce,SA FRASER-PRYCE,
    caption,102,Nguyễn Thị Oanh,NGUYEN Thi Oanh,
    caption,103,Jörg Müller,Jörg MÜLLER,
    caption,104,Þór Sørensen,Þór SØRENSEN,
    caption,105,Paweł Nowak,Paweł NOWAK,
    caption,106,John Smith,John SMITH,
    caption,107,Jane Smith,Jane SMITH,
    caption,108,苏 炳添,SU Bingtian,
    caption,110,Li Wei,LI Wei,
    caption,111,Li Wen,LI Wen,

It also says, on standard error, that 3 cases need a human decision. The bib has no `ł`, and none of its
forms tells John Smith from Jane Smith. The two Lis can both be `LI`, since they never meet.

Once the displays and the table look right, run it without `--dry-run`:

    tmp/main tmp/meet

That prints the same rows, and *issues* their labels. They're saved in the folder's `issued.csv`, which
is called the *record*, and later runs give the same ones.

To settle the three cases, approve a substitute for `ł`, write the Smiths' bibs in the record yourself,
and run it again:

    echo 'ł,l' >> tmp/meet/substitutes.csv
    echo 'bib,106,JO SMITH' >> tmp/meet/issued.csv
    echo 'bib,107,JA SMITH' >> tmp/meet/issued.csv
    tmp/main tmp/meet

Every other row is as it was, and those three are now:

    bib,105,Paweł Nowak,NOWAK,
    bib,106,John Smith,JO SMITH,
    bib,107,Jane Smith,JA SMITH,

Run it again whenever entries, events or heats are added. It exits with 0 if everyone has every label and
no warning, 1 if some cases need a decision, and 2 if a file has a mistake or can't be read or written.
If Python fails partway, it exits with 101 and saves nothing.

## What's proved, and what's only tested

What's proved holds for every meet, and what's tested has been tried on many. The proofs start from the
rows that were read from the files, and from Python's answers about which letters have accents.

Three terms are used from here on. *Heat-mates* are athletes who share a heat. An athlete is *unplaced*
while they're in no heat and no event, and is otherwise *placed*. A *rival* for a label is anyone else at
the meet whom that label [could mean](#how-a-label-is-chosen).

**These are proved about telling athletes apart:**

- Each athlete is in just the heats and events that the files list. Spaces in a heat's or an event's name
  make no difference.
- Heat-mates never get the same label, even if a person wrote it. Labels are compared in capitals, with
  every kind of apostrophe or dash [made plain](#when-labels-heats-or-events-are-the-same).
- A label that the program chooses or copies has no rival in the athlete's events, and nobody else in
  those events gets it in that run. For an unplaced athlete, the same holds of the whole meet.
- Two athletes who share an event never show the same label without a warning on both rows. A label has a
  warning only if someone in the same event was issued it too, and the warning is about the first of them.

**These are proved about each label:**

- It fits. It isn't blank or too long, and the display has all of its characters.
- An athlete with a label in the record never gets a different one. That label is shown if it fits and no
  heat-mate was issued it too, whatever the events are. Otherwise it's withheld.
- A new label that isn't a copy is one of the display's forms, applied to one of the athlete's spellings.
  A form writes its text and its fields in order, and is skipped just when a field would be empty.
- The spelling and the label are exactly those that [the steps](#how-a-label-is-chosen) give, so nobody is
  flagged who could have had a label by those steps.
- The reason for a flag is true. If it names a rival in the same event, or an unplaced athlete's rival,
  that's the first one in `entries.csv`.
- A copy is exactly what the same run prints for that athlete on the display that's followed. It's made
  just when [the rules for following](#following-another-display) say so. Given the same record,
  following a display never changes that display's own labels or problems.

**These are proved about letters:**

- Spelling a name deletes no letter. Each one stays, in order, as itself, as a substitute, or without its
  accents. If that can't be done, an athlete with no issued or copied label is flagged with the missing
  letters.
- A row of the table is accepted just when it's for one letter and doesn't delete it. Only punctuation can
  become blank. A letter or a digit stays a letter or a digit, except that a few such as `ь` and `ʻ` may
  become apostrophes.

**These are proved about what's printed and saved:**

- The output is CSV with one row for each athlete on each display. The row has their label, a reason, or
  their label and its warning.
- A run saves the earlier record as it was, and then a line for each new label that it prints, and no
  other. It prints only after saving. A dry run saves nothing.

**These are only tested:**

- Reading the files is only tested. That includes names, preferred spellings, forms, lists of characters,
  the `follows` column and the record. It also includes refusing a mistake, and telling a missing
  `events.csv` from one that can't be read.
- It's only tested that comparing labels overlooks every difference in capitals, apostrophes, dashes and
  invisible characters. So is that those don't split a heat or an event, and that different names do.
- The details of spelling are only tested: Python's answers, which characters count as letters, accents
  or punctuation, capitals, which of the table's rows is used, and that a vowel sign is looked up whole.
- What a form's fields hold is only tested: which words are given names, the spaces between words, which
  letters an initial or a cut keeps, and how many fields count as cut short. So it's only tested that no
  letter is lost between the spelling and the label, as when spaces and accents are tidied.
- The wording of a flag or a warning is only tested, including the other athlete's id. So is the exit code.
- It's only tested that the record is the folder's `issued.csv`, that a dry run obeys it, and that the next
  run reads back what was saved, even after a crash or with two runs at once. So is that the lines saved
  for a follower change nothing on the followed display in later runs.
- It's only tested that a run never crashes. That Python gives an answer for each letter, and that the
  record has its three columns, are checked on every run.

The tests also compare several days of runs with a slow model. A test meet of 60,000 athletes and four
displays takes four to eight seconds, depending on the machine. Another test checks that one event of
20,000 athletes with one name takes about as long as one heat of them.

## The folder

Each file is CSV in UTF-8, with a header row. Other columns are ignored.

No cell may have a line break, even in a header or a column that's ignored. A note of several lines can't
be told from a pair of ditto marks (`"`), which would hide a row, so both stop the run. A quoted cell on
one line is fine.

| File | Columns | |
|-|-|-|
| entries.csv | athlete, name, preferred | `athlete` is an id, such as a bib number. Brackets mark the family name: `Femke [Bol]`, `[Su] Bingtian`. `preferred` is blank, or has spellings to use instead, marked the same way, with `\|` between them. |
| heats.csv | heat, athlete | A row for each athlete in each heat. |
| events.csv | event, athlete | A row for each athlete in each event. The file may be left out. See [Events](#events). |
| displays.csv | display, width, characters, capitals, forms, follows | `characters` is a list such as `A-Z0-9 .-'`, in which a space counts. `capitals` is `all_names`, `family_name` or `as_entered`. `forms` has the approved forms in order, with `\|` between them. `follows` may be blank or left out. See [Following another display](#following-another-display). |
| substitutes.csv | letter, substitute | Such as `ø,o`. A row serves both cases of its letter. A letter can't become nothing, or just punctuation. |
| issued.csv | display, athlete, label | Written by the command, and by you. |

A form is text with fields, such as `{given:1}. {family}`. The fields are `{name}` (all of it, in the
athlete's own order), `{family}`, `{given}`, `{first}` (the first given name), `{initials}` (of the
given names) and `{id}`. A number after a colon keeps at most that many characters, each with its
accents or other marks.

If a name or a preferred spelling has words on both sides of its brackets, only those before are given
names, for `{given}`, `{first}` and `{initials}`. So `Vernon [Norwood] Jr.` is `V NORWOOD`. Those after
still appear in `{name}` and in the output's name column, and a letter there with no substitute is
still flagged. If the brackets come first, all that follows counts as given names, even a suffix.

A substitute takes the case of the letter that it replaces, however its row is written. A small letter's
is small. A capital's is all capitals, unless a small letter comes next, so `ÞÓR` is `THOR` and `Þór` is
`Thor`. What has no case, such as `苏`, gets its row as written. A letter that's only decomposed keeps its
capitals, so `Ĳsbrand` is `IJsbrand`. The display's `capitals` applies on top of all that.

## How a label is chosen

1. An issued label stays. Failing that, a display that [follows another](#following-another-display)
   copies that one's label if it can.
2. Each letter that the display lacks is replaced from the table, or else decomposed by Python's
   `unicodedata` and written without its accents. If neither works, the athlete is flagged. Of several
   preferred spellings, the one that needs the fewest replacements is used, or the first of those.
   A vowel sign such as Bengali `ো` needs a row for its whole syllable, or else one of its own. Rows for
   the halves that Unicode splits it into never stand in for it.
3. The label is the first form that fits and has no rival at the meet, so that it will still do in a
   final. Failing that, it's the first that has no rival in the athlete's heats or events. Failing that,
   the athlete is flagged.
4. An unplaced athlete could be drawn against anyone, so only a form that has no rival at the meet will
   do. Labels that this run gives to placed athletes count as issued. If forms fit but none will do, the
   flag names the first that fits, and its first rival in `entries.csv`, as in
   `SMITH could also mean 2 once heats are drawn`.

A label *could mean* someone if it's issued to them, or if one of their forms gives it with no more
fields cut short. So John and Jane Smith in one heat are neither `SMITH` nor `J SMITH`, but Martin is
`MARTIN` even if Martinez could be cut to that.

That looks only at the same display, and at the one spelling of each name that's used there. A letter with
no substitute is compared as it is, so Anna Walesa may be `WALESA` in the same event as Lech Wałęsa.
Punctuation counts, so a copied `J SMITH` may stand beside a heat-mate's `J. SMITH`.

To settle a case, add a substitute, a preferred spelling or a form, or put the label in `issued.csv`
yourself, as in `bib,106,JO SMITH`, and run the command again. An issued label that doesn't fit, or
that two heat-mates both hold, is left blank and flagged until you change or delete its line.

## Events

Heats say only who meets in the rounds drawn so far. List who's entered in each event in `events.csv`,
and a label that's chosen will do through every round of it. An athlete in an event is placed, even
before its heats are drawn.

Two athletes *may meet* if they share an event or a heat. Two who each share a different event with a
third don't thereby meet. In the example, Li Wei runs the 100 m and Li Wen puts the shot, so both bibs
are `LI`. An event and a heat are unrelated, even if they have one name, and a heat may have athletes
from different events or none.

If each form that fits has a rival whom the athlete may meet, the label is blank, even if a form would do
for the heats drawn so far. The flag names the first form that fits, and a rival who's a heat-mate. If
there's none, it names the first rival in `entries.csv` who shares an event, as in
`SMITH could also mean 2 in the same event`.

Events never change or withhold an issued label. Two athletes in one event may already hold one label,
because the file came late or a person wrote it. It still serves until they share a heat, so it's
printed with a warning:

    bib,1,John Smith,SMITH,SMITH was also issued to 2 in the same event

That names the first athlete in `entries.csv` who shares an event and was issued the label, even if that
athlete's own is withheld. No other row has both a label and a problem. It counts as a case that needs
a decision, until you change a label or take one of the two out of the event, as after a knockout.

## Following another display

To show the same name on the board as on the bib, name the bib in the board's `follows` cell:

    display,width,characters,capitals,forms,follows
    bib,8,A-Z -,all_names,{family}|{given:1} {family},
    board,14,A-Z .-,all_names,{given:1}. {family},bib

It has to be a display that's listed above, and its name is matched as in `issued.csv`. Any other name
stops the run. A display may follow one that itself follows another.

A column whose name differs from `follows` only in capitals or in spaces at its ends stops the run too.
Any other slip, such as `follow`, makes an unknown column, which is ignored.

An athlete with no issued label on the board then gets the label that this run prints for their bib,
so Femke Bol is `BOL` on both. It's copied letter for letter, whatever the board's `capitals` says.
That includes a label that a person wrote, even for a name that has a letter with no substitute, so
settling a bib usually settles the board too. A copy is issued like any other label, and stays even if
the bib's is changed. The bib's own labels and problems never depend on the board.

A copy may be a label that a heat-mate's forms give too. But it isn't made if:

- it doesn't fit the board;
- a heat-mate was issued it for the board;
- someone in the same event has it for their bib too, or it could mean them on the board;
- the athlete is unplaced, and anyone else at the meet has it for their bib too, or it could mean them on
  the board, or this run gives it to them for the board.

A copy counts as cut short just as much as the athlete's own form that gives it on the board. If none
does, it could mean anyone whose forms give it at all.

An athlete who gets no copy is labeled by the board's own forms, or flagged. The copies that this run
gives to placed athletes count as issued then.

## When labels, heats or events are the same

Labels and heats' names are compared without regard to capitals or invisible characters, and heats'
names without regard to spacing. The apostrophes ``' ‘ ’ ʻ ʼ ` ´ ′`` count as one character. So do the
hyphen, the dashes from U+2010 to U+2015 and the minus sign. An apostrophe or a dash still differs from
having none. This is only for comparing: a label is spelled, fitted, printed and saved with its own
characters. Events' names are compared as heats' names are.

## Limits

Most of these give no warning, so look over a dry run before you issue labels.

- A stray space in a substitute is kept, so the row `ł, l` gives `WA LESA` for Wałęsa. If the display
  has no space, that row is passed over.
- Where file names depend on case, `Events.csv` or `Issued.csv` is taken for no file. The run then goes
  on with no events, or with no record.
- A range of characters has only letters and digits. It leaves out marks, so `ก-๙` lacks Thai's vowel
  marks until you list them. An accent right after a range joins its last letter and widens it, so `a-z`
  followed by U+0301 is read as `a-ź`.
- Two columns with one name stop the run, even if both would be ignored.
- The record is trusted. A line that's cut short to `bib,1,SMI` counts as a label that a person wrote,
  and an athlete who takes over someone's id takes over their labels.
- Following spreads a clash to the follower. If two Smiths in different heats and no event both have the
  bib `SMITH`, the board copies both. Once they meet in a final, both displays' labels are withheld.
- A copy may be a heat-mate's real name. If Ana Martinez was issued the bib `MARTIN`, and shares a heat
  but no event with Eva Martin, the board copies it. Eva then needs another form there, or is flagged.
- Any difference in a heat's name besides those [above](#when-labels-heats-or-events-are-the-same) makes
  another heat, whose athletes may be given the same labels. So "Men's 100 m" and "Mens 100 m" are two
  heats. The same goes for events.
- Letters of different alphabets count as different even if they look alike, as the Latin `KOT` and
  the Cyrillic `КОТ` do.
- No file can be a link to another folder, so meets can't share one `substitutes.csv` that way. A real
  run stops if `issued.csv` is a link at all, but a dry run takes a link to a missing file in the folder
  for an empty record.

[NOTES.md](NOTES.md) has the finer limits of spelling in other scripts.

## Where things are in the code

`src/main.stet` reads the folder, saves the record and prints the report. `meet.stet` puts the files'
rows together, and `labels.stet` works out each display in turn. For that, `spelling.stet` spells a name,
`forms.stet` shortens it, and `choosing.stet` picks a label, with `following.stet` for copies and
`bids.stet` to find rivals quickly.

A `_rules` file defines what the claims of its module promise, and a `_proofs` file has only what the
prover needs. Each module's tests are beside it, `src/end_to_end/` tests the whole command by subject, and
the scripts in `test/` run the built program. `stet prove` and `stet test --scripts` check it all.
