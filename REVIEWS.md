# Reviews

## 2027-01-08, at 146c9a0

Three bugs were found. None of them gives a wrong verdict on a parent.

### What was tried
- 20,000 random herds with yard records and varied limits, against a new model that tries every day.
  No exclusion was unfair, no conflict of the model's was missed, and no animal that fits was left off
  a list. Shuffled rows changed no verdict or list, and placeholders gave the same report as blanks.
  Those herds had no loops or replaced tags. Blame was only looked at in a few small herds.
- Repeated rows, files that are empty, cut short or linked, byte-order marks, other line ends, UTF-16,
  stray quotes, the years 0000 and 9999, and placeholders where they don't count.
- The station of 30,000 with its dam and sire columns swapped, its tags shuffled, every sire mistyped,
  or 16,000 calves under one stand-in cow. Each took under 12 seconds. Nothing panicked.

### Bugs, worst first

**1. A repeated row in tags.csv names an animal by a tag that has come off.**

    animals.csv                           tags.csv
    tag,sex,born_from,born_to,dam,sire    old_tag,new_tag,date
    B40,M,,,,                             B1,B17,2020-01-01
    K,F,,,,X                              B1,B17,2020-01-01
                                          B17,B40,

- Right: the bull who could fit K is `B40 (was B17, B1)`, as he is without the repeat. NOTES.md says that
  the report names an animal by its current tag, and the repeat adds nothing.
- Seen: `B17 (was B40, B1)`, with no warning, so people would look for a tag that no animal wears.
  The rows `A,B`, `B,C`, `A,B` likewise give `B (was A, C)`, if they're all undated or all of one day.

**2. Two half-read results that agree stop the whole check.** With an animal S, and this markers.csv:

    tag,marker,allele1,allele2
    S,M1,178,?
    S,M1,?,182
    S,M1,178,182

- Right: S has 178/182, and the herd is checked. NOTES.md keeps the fuller result, and refuses those that
  contradict. None of these do, and the same rows are accepted if the full one comes first.
- Seen: `markers.csv line 3: S has a different result for this marker on line 2`, no report, and exit 2.
  It's the same without the last row.

**3. A station that rotates its paddocks can take minutes.** Take 4,500 cows and 180 bulls in four mobs.
Each mob moves every 14 days for 8 years, around 12 paddocks of its own, which makes 978,000 moves.
There are 25,000 calves, each with a sire from its dam's mob. For 1,214 of them the dam's tag is
mistyped, and `born_from` and `born_to` are `?`.

- Right: seconds. README.md gives about one for a station of this size. These moves take 1 s with no
  wrong dams, and with one move a year the very same report takes 6 s.
- Seen: 203 s, with a release on four cores. If every calf is dated to four months it takes 12 s, and
  with weekly moves and calves dated by year, 51 s.

### For the owner to decide
Each of these was seen, and could mislead a user, though it may be what's wanted.

A true parent is excluded, or an unknown one is named:
- **One lost tag written `?` changes every `?` parent.** With the row `?,S,` in tags.csv, a sire of `?`
  becomes "Sire S (was ?) is not in doubt". If the lost tag was a cow's, that sire is excluded as female.
  A stand-in row called Unknown likewise gets every `unknown` dam's calves, and they clash. NOTES.md
  asks about this already. As it stands, the ticket's first "must hold" fails in such a herd.
- **Numbers are only compared by value in a marker's copies.** A bull in paddock `7.0` is excluded as
  never with a cow in `7`, and a sire `101.0` isn't `101`. Rule 11 in NOTES.md doesn't give that limit.
  A doubled space in a paddock's name, or a last line cut short to `Nor`, also makes a new paddock.
- **A failed test written `N` or `#N/A` is taken for a real copy,** and excludes the parent.
- **Two ditto marks lose rows.** If a notes column has `"` on two rows, all that's between them is read as
  one cell, as CSV allows. A bull's move was dropped that way with no warning, and he was excluded.

Impossible records pass, with exit 0:
- One cow has eight calves dated 2023, all marked as twins. Or she has three, with just one marked.
- An undated calf died in 2015, and its sire was born in 2020. Or a calf was born five years before its
  granddam, and its dam is undated.
- One cow has two calves dated 2023, though she tested empty on 2022-12-31, or their sire died on
  2022-06-01. They would have to be twins.
- A calf has P/P, and both parents have p/p. Case is ignored, so the marker even counts in their favor.

Others:
- A cow with unmarked twins born on 1 March is listed, with no note, as fitting a calf born on 1 June,
  since the search ignores calves that are in conflict. So is a cow whose March calf is backed by 12
  markers, if a wrong guess clashes with that calf.
- A calf backed by 12 markers has its dam entry blamed once 11 other calves clash with it.
- A movements.csv that's a link to a file outside the folder is refused with "access is denied", and
  with advice that's meant for a programmer. README.md doesn't mention that.
