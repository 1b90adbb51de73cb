# Reviews

## 2027-01-07, of commit ae6f4c3

I read the code and the claims, and ran the built program on:

- names in several scripts, with tables in either case, odd spaces and invisible characters;
- records with a byte-order mark, CR LF or extra columns, and ones that were empty, cut short or links;
- following, with late entries and labels that a person wrote;
- 1,000 random meets of three days each, comparing dry, real and repeated runs;
- eight runs at once, a full disk for the output, 20,000 namesakes, and 60,000 athletes (3 s).

I found no panic, no lost record, no slow case, and no two heat-mates with one label. The four bugs are
all in spelling, and none is about following. Files are given without their headers.

### Bugs

**1. A table that's written in capitals puts capitals in the middle of a name.**

    entries.csv      1,Þór [Berg],
    displays.csv     caption,20,A-Za-z ,family_name,{name}
    substitutes.csv  Þ,TH

The label should be `Thor BERG`. NOTES.md says that a capital's substitute is all in capitals unless a
small letter comes next, "so `Þór` is `Thor`". The program issued `THor BERG` and exited with 0, so
correcting the row afterward changes nothing. With `as_entered` and rows such as `Ж,ZH`, `Жуков` is
`ZHukov`, although the row `Ø,OE` rightly gives `Soerensen`.

**2. A display can't use any space but U+0020.** Here `_` stands for the full-width space of Japanese
text, U+3000.

    entries.csv      1,[佐藤] 健,
    displays.csv     board,8,一-龥_,as_entered,{family}_{given}

The label should be `佐藤_健`, since the display lists each of its characters. The program exited with 2,
saying that the form "has a character that the display doesn't", which is false. With the form `{name}`,
he's flagged because the display has no U+0020, even if the name is entered with `_`, or the table has a
row from the space to `_`. If a person puts `佐藤_健` in issued.csv, it "doesn't fit this display". If the
display lists both spaces, that label is printed with U+0020, against rule 3 and README.md's "printed and
saved with its own characters".

**3. A variant kanji is swapped for one that the display doesn't list.** Here `X` stands for U+FA10, the
form of 塚 (U+585A) that some Japanese family names have.

    entries.csv      1,[大X] 健,
    displays.csv     board,8,大X健,as_entered,{family}

The label should be `大X`, by rule 2. The program printed 大 and U+585A, and exited with 0. It does the same
if a person writes `大X` in issued.csv, or the table has a row from U+585A to `X`. Unicode counts the two
as equivalent, but they're drawn differently.

**4. A row for `ς` doesn't serve its capital.**

    entries.csv      1,[Σας],
    displays.csv     bib,8,A-Z,all_names,{family}
    substitutes.csv  α,a
                     ς,s

The label should be `SAS`, since README.md says that a row serves both cases of its letter. The program
flagged "no approved substitute for Σ". This one is slight, as it's flagged and one more row settles it.

### For the owner to decide

I saw each of these. They look deliberate, but could hurt a user.

- **A rival with a letter that has no substitute isn't protected.** In one event, Anna Walesa is issued
  `WALESA` while Lech Wałęsa is flagged for `ł`. Lena Nowak is issued `L NOWAK` beside Łukasz Nowak, and
  once `ł,l` is added, neither `{family}` nor `{given:1} {family}` is left for him.
- **A copy may differ from a rival's label only by a dot.** John Smith was issued the bib `J SMITH`, and
  Jane, in his heat and event, `J. SMITH` for the board. John's is copied, so the board shows both, with
  no warning.
- **A copy may be a heat-mate's real name.** Ana Martinez was issued the bib `MARTIN`, and then Eva
  Martin joins her heat, with no event. A wider board with the form `{family}` that now follows the bib
  shows Martinez as `MARTIN`, and flags Martin.
- **Following spreads a clash.** John and Jane Smith, in different heats and no event, both get the bib
  `SMITH`. A board with the form `{name}` copies both, so in a final both displays are withheld.
- **A person's label may not be copied.** NOTES.md's open question is as it describes.
- **A header of `Follows`, or `follows` after a space, is ignored.** The board's own forms are issued for
  good, with exit code 0. The same slip in any other column's name stops the run.
- **An accent listed after a range widens it.** `A-Za-z` and then U+0301 is read as `A-Za-ź`, so `Paweł
  Sørensen` is issued unchanged. A range also leaves out marks, so `ก-๙` lacks Thai's vowel marks, and
  `ใจดี` is flagged. README.md mentions neither.
- **The record is trusted.** A last line that's cut short to `bib,1,SMI` counts as a person's label. And
  if Lieke Klaver takes over Femke Bol's id, she's `BOL`, with no warning.
- **README.md's two limits give no warning.** `Men's 100 m` and `Mens 100 m` each get a `SMITH`, and one
  heat gets both `KOT` and `КОТ`.
- **issued.csv can't be a link.** A real run exits with 2. But a dry run takes a link to a missing file in
  the folder for an empty record, and prints fresh labels with exit code 0.
