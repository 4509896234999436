# Reviews

Since these reviews, the second one's bugs 1 to 3 have been mended, and so have two of the gaps: a lost
tag that's written `?`, and a bull's forgotten move. The rest still stand.

## 2027-01-08, at 146c9a0

Three bugs were found. None of them gives a wrong verdict on a parent.

### What was tried
- 20,000 random herds with yard records and varied limits, against a new model that tries every day.
  No exclusion was unfair, no conflict of the model's was missed, and no animal that fits was left off
  a list. Shuffled rows changed no verdict or list, and placeholders gave the same report as blanks.
  Those herds had no loops or replaced tags. Blame was only looked at in a few small herds.
- Repeated rows, files that are empty, cut short or linked, byte-order marks, other line ends, UTF-16,
  stray quotes, the years 0000 and 9999, and placeholders where they don't count.
- The station of 30,000 with its dam and sire columns swapped, its tags shuffled, every sire mistyped,
  or 16,000 calves under one stand-in cow. Each took under 12 seconds. Nothing panicked.

### Bugs, worst first

**1. A repeated row in tags.csv names an animal by a tag that has come off.**

    animals.csv                           tags.csv
    tag,sex,born_from,born_to,dam,sire    old_tag,new_tag,date
    B40,M,,,,                             B1,B17,2020-01-01
    K,F,,,,X                              B1,B17,2020-01-01
                                          B17,B40,

- Right: the bull who could fit K is `B40 (was B17, B1)`, as he is without the repeat. NOTES.md says that
  the report names an animal by its current tag, and the repeat adds nothing.
- Seen: `B17 (was B40, B1)`, with no warning, so people would look for a tag that no animal wears.
  The rows `A,B`, `B,C`, `A,B` likewise give `B (was A, C)`, if they're all undated or all of one day.

**2. Two half-read results that agree stop the whole check.** With an animal S, and this markers.csv:

    tag,marker,allele1,allele2
    S,M1,178,?
    S,M1,?,182
    S,M1,178,182

- Right: S has 178/182, and the herd is checked. NOTES.md keeps the fuller result, and refuses those that
  contradict. None of these do, and the same rows are accepted if the full one comes first.
- Seen: `markers.csv line 3: S has a different result for this marker on line 2`, no report, and exit 2.
  It's the same without the last row.

**3. A station that rotates its paddocks can take minutes.** Take 4,500 cows and 180 bulls in four mobs.
Each mob moves every 14 days for 8 years, around 12 paddocks of its own, which makes 978,000 moves.
There are 25,000 calves, each with a sire from its dam's mob. For 1,214 of them the dam's tag is
mistyped, and `born_from` and `born_to` are `?`.

- Right: seconds. README.md gives about one for a station of this size. These moves take 1 s with no
  wrong dams, and with one move a year the very same report takes 6 s.
- Seen: 203 s, with a release on four cores. If every calf is dated to four months it takes 12 s, and
  with weekly moves and calves dated by year, 51 s.

### For the owner to decide
Each of these was seen, and could mislead a user, though it may be what's wanted.

A true parent is excluded, or an unknown one is named:
- **One lost tag written `?` changes every `?` parent.** With the row `?,S,` in tags.csv, a sire of `?`
  becomes "Sire S (was ?) is not in doubt". If the lost tag was a cow's, that sire is excluded as female.
  A stand-in row called Unknown likewise gets every `unknown` dam's calves, and they clash. NOTES.md
  asks about this already. As it stands, the ticket's first "must hold" fails in such a herd.
- **Numbers are only compared by value in a marker's copies.** A bull in paddock `7.0` is excluded as
  never with a cow in `7`, and a sire `101.0` isn't `101`. Rule 11 in NOTES.md doesn't give that limit.
  A doubled space in a paddock's name, or a last line cut short to `Nor`, also makes a new paddock.
- **A failed test written `N` or `#N/A` is taken for a real copy,** and excludes the parent.
- **Two ditto marks lose rows.** If a notes column has `"` on two rows, all that's between them is read as
  one cell, as CSV allows. A bull's move was dropped that way with no warning, and he was excluded.

Impossible records pass, with exit 0:
- One cow has eight calves dated 2023, all marked as twins. Or she has three, with just one marked.
- An undated calf died in 2015, and its sire was born in 2020. Or a calf was born five years before its
  granddam, and its dam is undated.
- One cow has two calves dated 2023, though she tested empty on 2022-12-31, or their sire died on
  2022-06-01. They would have to be twins.
- A calf has P/P, and both parents have p/p. Case is ignored, so the marker even counts in their favor.

Others:
- A cow with unmarked twins born on 1 March is listed, with no note, as fitting a calf born on 1 June,
  since the search ignores calves that are in conflict. So is a cow whose March calf is backed by 12
  markers, if a wrong guess clashes with that calf.
- A calf backed by 12 markers has its dam entry blamed once 11 other calves clash with it.
- A movements.csv that's a link to a file outside the folder is refused with "access is denied", and
  with advice that's meant for a programmer. README.md doesn't mention that.

## 2027-01-08, a second review, at 0bf310c

This one looked at blame, loops and replaced tags, and found six more bugs. The first three follow
README.md's rule for choosing the likeliest mistake, but no owner would accept their answers. The code
hasn't changed since the review above, so its bugs and questions still stand.

### What was tried
- 20,000 random herds of up to 16, with limits from 1 to 9,999 days. About 13,800 had loops. Every link
  on a loop was shown, every loop was real, and the evidence cited rows of the right animal. Using old
  tags changed only the names, and doubled moves, results and yard records changed no verdict. `--animal`
  gave the full report's verdicts and lists. Bugs 4 and 5 came from these herds. Nothing panicked.
- Blame, on herds bred from a known pedigree for 9 to 40 years and then given wrong parents, and by hand.
- 140,000 animals over 40 years, 1,500 overlapping loops, 200 markers on each of 31,000 animals, and
  50,000 markers on each of 183. Each took under 7 s and 2 GB. A stand-in cow with 16,000 calves dated by
  year took up to 15 s. Those times are from `stet build`.
- Odd folder names and options, and line numbers after a cell that spans lines.

### Bugs, worst first
Below, animals.csv has the columns `tag,sex,born_from,born_to,dam,sire`, and the other files have theirs
in README.md's order.

**1. A true sire is excluded for never being with a "dam" that's a steer.** Cow 417's tag was copied as
471 for her five calves.

    animals.csv                          movements.csv            events.csv
    471,M,,,,                            471,2015-01-01,Steers    471,2015-01-01,castrated
    417,F,,,,                            417,2015-01-01,North
    S,M,,,,                              S,2015-01-01,North
    C0,F,2019-03-01,2019-03-31,471,S
    C1,F,2020-03-01,2020-03-31,471,S
    C2,F,2021-03-01,2021-03-31,471,S
    C3,F,2022-03-01,2022-03-31,471,S
    C4,F,2023-03-01,2023-03-31,471,S

- Right: the dam entries are blamed, and S is only doubtful, as he is with four calves. All that's against
  him is a dam whom the same report excludes. With 417 as the dam, the herd has no conflict.
- Seen: under each calf, "Dam 471 is excluded" as male, and then "Sire S is excluded", since "S was never
  with the dam, 471". Yet 417 is listed "with S as the other parent". No dam entry is blamed, but the
  steer's sex and a move are. A recorded dam who died in 2012, in another paddock, excludes sires likewise.

**2. A true sire is blamed for loops that an impossible dam makes.** G's dam is ten years younger than G.

    G,F,2010-03-01,2010-03-31,K,
    A,F,2013-03-01,2013-03-31,G,
    B,M,2014-03-01,2014-03-31,G,
    S,M,2017-03-01,2017-03-31,A,B
    K,F,2020-03-01,2020-03-31,,S

- Right: the dam of G is blamed alone. SPEC.md asks for the entry most likely to be wrong, and blanking
  that one cell settles all three conflicts. Nothing else is against K's sire.
- Seen: "1. the sire of K, recorded as S: explains 2 conflicts", and "2. the dam of G: explains 1
  conflict". A, B, S and K all point to K's sire alone. In a closed herd of 3,600, a true entry came first
  for 6 of 300 wrong dams that each made a loop.

**3. A working bull's sex is blamed for three cells in the wrong column.** Take `S,M,,,,`, then 100 rows
like `C3,F,2019-03-01,2019-03-31,,S`, and three calves, of March 2019, 2020 and 2021, with S as their dam.

- Right: those three dam entries are blamed. A hundred calves bear out that he's male.
- Seen: the only entry blamed is "the sex of S". Making that correction turns 3 doubts into 100.

**4. Replacing one calf's ear tag, or changing its case, changes the verdict on another's dam.**

    D,F,,,,
    X,F,2022-12-01,2022-12-01,D,
    C,F,2023-01-01,2023-12-31,D,
    Y1,F,2024-03-01,2024-03-01,D,
    Y2,F,2024-05-01,2024-05-01,D,

In markers.csv, all but Y2 have 1/1 at M0, M1 and M2. Run it, add `Y1,Z1,` to tags.csv, and run it again.

- Right: the same verdicts and blame. SPEC.md keeps an animal's identity through every tag change, and
  README.md says that case doesn't matter. NOTES.md lets the tags' order choose which sibling is named,
  but doesn't say that a verdict may hang on it.
- Seen: C's dam is doubtful, and only Y2's dam is blamed. After the change C's dam is excluded, and three
  birth ranges are blamed too, as a tie. Writing `y1` for `Y1` does the same. Giving every animal a new
  tag changed a verdict in 31 of the 20,000 random herds.

**5. `--animal` can leave out that the animal's own entry is blamed.** Here animals.csv has `died` too.

    D,F,2020-01-01,2020-01-01,,,2022-01-01
    W,F,2022-05-01,2022-05-01,D,,
    A,F,,2021-06-01,D,,
    B,F,2021-09-01,2021-09-01,D,,

- Right: `--animal B` says that B's dam is among the entries most likely to be wrong, and shows the clash
  with A that it's blamed for. The full report lists that entry as no. 2.
- Seen: it names only the dam of W, and shows no clash with A, so B's own entry looks cleared. B's part of
  the full report has the same omission.

**6. A tag that's put back on a day with two changes isn't taken for the current one.** With the animals
`A,M,,,,` and `K,F,,,,X`, tags.csv has `A,B,2020-01-01`, `C,A,2021-01-01` and `B,C,2021-01-01`.

- Right: `A (was B, C)`, as when the last two rows are swapped. The changes only chain as A, B, C, A.
- Seen: `C (was A, B)`. This is like the first review's bug 1, but no row is repeated.

### For the owner to decide
- **One forgotten move of a bull is put down to every calf that he then sired.** He has 10 calves from
  North in 2022, and 30 from South in 2023, but his move to South wasn't written down. All 30 sire entries
  are excluded and blamed, and no move is suggested. README.md says that calves add trust to a move, but
  also that a dozen odd calves point to the bull's own record. The first 10 don't show that he stayed.
- **One misread marker takes the true sire off the list.** A bull who agrees at 199 of 200 is left out,
  with no note, while an untested one is listed. A recorded sire who agrees at 198 of 200 is blamed as a
  wrong guess, and the report doesn't say that any agree. Large panels usually have such errors.
- **A calf's mixed-up sample is put down to both parents.** If it fails each at all 12 markers, the two
  parent entries are blamed, and the sample isn't mentioned.
- **A tag change after its animal's death is accepted.** Cow 101 died in 2012. The row `101,202,2022-01-01`,
  about a later wearer who isn't listed, renames her, and the report says that "202 died on 2012-01-01".
- **`Movements.csv` and `Events.csv` aren't read** where file names are case-sensitive, though README.md
  says that case doesn't matter. A castrated sire who was elsewhere passed with exit 0. The only signs
  are "0 with movements", and no count of yard records.
