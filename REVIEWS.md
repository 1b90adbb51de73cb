# Reviews

## 2027-01-07, of commit ae6f4c3

I read the code and the claims, and ran the built program on:

- names in several scripts, with tables in either case, odd spaces and invisible characters;
- records with a byte-order mark, CR LF or extra columns, and ones that were empty, cut short or links;
- following, with late entries and labels that a person wrote;
- 1,000 random meets of three days each, comparing dry, real and repeated runs;
- eight runs at once, a full disk for the output, 20,000 namesakes, and 60,000 athletes (3 s).

I found no panic, no lost record, no slow case, and no two heat-mates with one label. The four bugs are
all in spelling, and none is about following. Files are given without their headers.

### Bugs

**1. A table that's written in capitals puts capitals in the middle of a name.**

    entries.csv      1,Þór [Berg],
    displays.csv     caption,20,A-Za-z ,family_name,{name}
    substitutes.csv  Þ,TH

The label should be `Thor BERG`. NOTES.md says that a capital's substitute is all in capitals unless a
small letter comes next, "so `Þór` is `Thor`". The program issued `THor BERG` and exited with 0, so
correcting the row afterward changes nothing. With `as_entered` and rows such as `Ж,ZH`, `Жуков` is
`ZHukov`, although the row `Ø,OE` rightly gives `Soerensen`.

**2. A display can't use any space but U+0020.** Here `_` stands for the full-width space of Japanese
text, U+3000.

    entries.csv      1,[佐藤] 健,
    displays.csv     board,8,一-龥_,as_entered,{family}_{given}

The label should be `佐藤_健`, since the display lists each of its characters. The program exited with 2,
saying that the form "has a character that the display doesn't", which is false. With the form `{name}`,
he's flagged because the display has no U+0020, even if the name is entered with `_`, or the table has a
row from the space to `_`. If a person puts `佐藤_健` in issued.csv, it "doesn't fit this display". If the
display lists both spaces, that label is printed with U+0020, against rule 3 and README.md's "printed and
saved with its own characters".

**3. A variant kanji is swapped for one that the display doesn't list.** Here `X` stands for U+FA10, the
form of 塚 (U+585A) that some Japanese family names have.

    entries.csv      1,[大X] 健,
    displays.csv     board,8,大X健,as_entered,{family}

The label should be `大X`, by rule 2. The program printed 大 and U+585A, and exited with 0. It does the same
if a person writes `大X` in issued.csv, or the table has a row from U+585A to `X`. Unicode counts the two
as equivalent, but they're drawn differently.

**4. A row for `ς` doesn't serve its capital.**

    entries.csv      1,[Σας],
    displays.csv     bib,8,A-Z,all_names,{family}
    substitutes.csv  α,a
                     ς,s

The label should be `SAS`, since README.md says that a row serves both cases of its letter. The program
flagged "no approved substitute for Σ". This one is slight, as it's flagged and one more row settles it.

### For the owner to decide

I saw each of these. They look deliberate, but could hurt a user.

- **A rival with a letter that has no substitute isn't protected.** In one event, Anna Walesa is issued
  `WALESA` while Lech Wałęsa is flagged for `ł`. Lena Nowak is issued `L NOWAK` beside Łukasz Nowak, and
  once `ł,l` is added, neither `{family}` nor `{given:1} {family}` is left for him.
- **A copy may differ from a rival's label only by a dot.** John Smith was issued the bib `J SMITH`, and
  Jane, in his heat and event, `J. SMITH` for the board. John's is copied, so the board shows both, with
  no warning.
- **A copy may be a heat-mate's real name.** Ana Martinez was issued the bib `MARTIN`, and then Eva
  Martin joins her heat, with no event. A wider board with the form `{family}` that now follows the bib
  shows Martinez as `MARTIN`, and flags Martin.
- **Following spreads a clash.** John and Jane Smith, in different heats and no event, both get the bib
  `SMITH`. A board with the form `{name}` copies both, so in a final both displays are withheld.
- **A person's label may not be copied.** NOTES.md's open question is as it describes.
- **A header of `Follows`, or `follows` after a space, is ignored.** The board's own forms are issued for
  good, with exit code 0. The same slip in any other column's name stops the run.
- **An accent listed after a range widens it.** `A-Za-z` and then U+0301 is read as `A-Za-ź`, so `Paweł
  Sørensen` is issued unchanged. A range also leaves out marks, so `ก-๙` lacks Thai's vowel marks, and
  `ใจดี` is flagged. README.md mentions neither.
- **The record is trusted.** A last line that's cut short to `bib,1,SMI` counts as a person's label. And
  if Lieke Klaver takes over Femke Bol's id, she's `BOL`, with no warning.
- **README.md's two limits give no warning.** `Men's 100 m` and `Mens 100 m` each get a `SMITH`, and one
  heat gets both `KOT` and `КОТ`.
- **issued.csv can't be a link.** A real run exits with 2. But a dry run takes a link to a missing file in
  the folder for an empty record, and prints fresh labels with exit code 0.

## 2027-01-07, a second look, of commit 7b9093a

The code is as it was for the review above, so its four bugs are still open. I looked elsewhere, and ran
the built program on:

- 144,680 characters, each inside a name, and compared the labels with Python's decompositions;
- tables for Indian scripts, Thai and pinyin, and 300 random meets of odd letters and marks, each run twice;
- CSV with ragged rows, stray quotes, lone CRs, repeated columns, blank-looking cells and huge numbers;
- a line added to issued.csv during a run, runs killed partway, and the output fed back as the record;
- odd folder names, links, and a Python environment that's set wrongly;
- a chain of 200 displays (7 s), 100 heats for each athlete, and a table of 20,000 rows.

I found no panic, no damaged record and no slow case. There are two more bugs, and the first is the one
that matters.

### Bugs

**5. The table's row for a vowel such as Bengali `ো` is ignored, and a wrong name is issued.**

    entries.csv      1,[বোস],
    displays.csv     bib,8,A-Z,all_names,{family}
    substitutes.csv  ব,b
                     স,s
                     ো,o      (U+09CB)
                     ে,e      (U+09C7)
                     া,a      (U+09BE)

The label should be `BOS`. NOTES.md says that such a mark needs a row, and that "a row of the table is
obeyed even for a letter that decomposes". The program issued `BEAS` and exited with 0, so mending the
table afterward changes nothing. The last two rows are ordinary ones, which give `SEN` for `সেন` and `DAS`
for `দাস`. With tables like it, Ghosh (`ঘোষ`) is `GHEASH`, and Gopi is `GEAPI` in Tamil (`கோபி`) and in
Malayalam (`ഗോപി`). Hindi's `जोशी` is rightly `JOSHI`.

Without those two rows, he's flagged with "no approved substitute for বো", although `ব` and `ো` each have
one. So is Thai `คำดี` with the rows `ค,kh`, `ำ,am`, `ด,d` and `ี,i`, which should give `KHAMDI`. A row for
the whole syllable, such as `বো,bo`, does work.

**6. Two columns that the program doesn't read stop the run, if they have one name.**

    entries.csv      athlete,name,preferred,PB,date,SB,date
                     1,Femke [Bol],,50.95,2024-07-14,51.30,2026-07-20

With the display above, the label should be `BOL`, since README.md says that other columns are ignored.
The program exited with 2, saying "two columns have the same name". This one is slight, as renaming a
column settles it.

### For the owner to decide

- **A stray space in a substitute is kept.** The row `ł, l` issues `WA LESA` for Wałęsa, with exit code 0,
  though stray spaces in a name, an id or a width do no harm. If the display has no space, the row is
  passed over without a word, so `ü,ue` with a space after it issues `MULLER`.
- **Ditto marks in a column that's ignored can hide a row.** CSV takes all that's between two `"` for one
  cell. So if heats.csv has a `time` column, and the rows `A,1,10:00`, `A,3,"`, `A,2,"` and `B,2,11:00`,
  athlete 2 isn't in heat A. John and Jane Smith, who are 1 and 2, were both issued `SMITH`, with exit
  code 0. In issued.csv, the same slip hid a person's label, and another was issued.
- **A file named `Events.csv` is taken for no events,** where file names depend on case. Two Smiths in one
  event and different heats were both issued `SMITH`, with no warning.
- **One more accent loses a letter's row.** With `ü,yu`, `Lü` is `LYU`, but `Lǚ`, the same name with its
  tone, is `LU`. With `ї,yi`, `Київ` becomes `KYIV` if its `ї` has a stress mark, and not `KYYIV`.
- **An initial may be a suffix or a sign.** With `{initials} {family}`, `Marvin [Bracy] Jr.` is
  `MJ BRACY`. On a display that has the ʻokina, `ʻAna [Fifita]` is `ʻ FIFITA`.
- **Half-width katakana works only if it's unvoiced.** On a display with `ァ-ヶ`, `ｻﾄｳ` is `サトウ`, but
  `ｺﾞﾄｳ` is flagged, although the display has `ゴ`.
- **No file can be a link to another folder,** so meets can't share one substitutes.csv that way. The run
  exits with 2, and tells the organizer to edit package.stet. README.md doesn't mention it.
