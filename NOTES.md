# Notes

## Rules that must always hold
1. An animal keeps one identity through every tag change, and two listed animals are never taken for one.
   No animal is given a tag by a change that's dated before its birth range.
2. A parent is excluded on dates or yard records only if no day in the calf's birth range works together
   with a day of conception.
3. A marker agrees only when the calf could have received one copy from each parent.
4. How a number is written in a marker's copy never changes a verdict, a blame or who could fit.
5. What wasn't recorded proves nothing. An untested marker neither excludes a parent nor backs one,
   and an animal whose whereabouts are unknown is never "elsewhere".
6. Writing a placeholder for something that isn't known gives the same report as leaving it blank.
   A placeholder for a parent is never taken for an animal.
7. Every recorded parent that makes an animal its own ancestor is reported.
8. A cow whose calves, marked twins aside, can't all be spaced is always reported, and calves that can
   all be spaced are never called too close.
9. The dates shown for a crowded group of up to ten are enough to see that its calves can't be spaced.
10. A parent that the yard records rule out is always in doubt.
11. A `pregnant` test never raises a doubt.
12. No parent is excluded on the strength of another recorded parent that's blamed, and no sire for never
    being with a dam who is excluded for that calf.
13. Every doubt is put down to an entry that has a part in it, or to a tie that includes one.
14. No entry is blamed, even in a tie, when the other untied entries that are blamed explain all that it does.
15. The animals listed for a doubtful parent are all of those that could still fit, and no others. So one
    that the yard records rule out is never listed.

## Other rules

### Reading
- A breeding limit is from 1 to 9,999 days.
- The default breeding limits are wide, so that they don't exclude a true parent.
- With `--animal`, the exit code is about that animal's parents alone.
- A broken link in place of an optional file is an error, and not a file that was left out.
- A column that's read may only appear once. A stray quote ends the reading of its file.
- A row with only blanks, and placeholders in columns that take them, is skipped as an empty one is.
- The sex may also be female, cow, heifer, male, bull or steer. A steer whose castration isn't in
  events.csv counts as any other male, since he may have bred before it.
- Tags are matched to animals once every row of animals.csv and tags.csv can be read. A change that's
  dated before a birth is listed then, among any that join two animals or belong to none.
- A parent's tag that no animal has is a doubt to report. In any other file, such a tag is refused.
- The report names an animal by a tag that was put on more often than it came off, or else by the one from
  its last change. If all its changes are dated, only those of the latest day can give that tag.
- If just one copy of a marker was read, it can disagree, but it never counts in a parent's favor.
- A copy's first spelling is the first in all of markers.csv, even at another marker.
- Of two results for one animal and marker, the one that includes the other is kept. If neither does,
  the later row is refused.
- A yard record may be dated after its animal's death. A row that's refused contradicts no later one.
- A repeated yard record counts as a row that was read, but it's one entry with the first for blame.

### Conflicts
- An animal is in both paddocks on the day of a move.
- Moves on one day have no order, so the animal could be in any of those paddocks until a later move.
- A calf's own movements aren't compared with its dam's.
- A dam may die on the day that she calves, and a sire on the day of conception.
- A dam has to be of breeding age on the day that she conceives by the sire, and not merely the
  shortest pregnancy before the birth. If they only met before then, each could be right with another
  mate, so both are doubtful, and neither is excluded for it.
- A cow that was spayed before she was of breeding age has no breeding life at all.
- A castration only counts against a sire, and a spaying or a test against a dam, even where the
  recorded parent is of the wrong sex.
- Twins are born on the same day or on consecutive days, and may have different sires.
- Two calves that only fit as twins make their dam doubtful, until both are marked as twins.
- A sire who leaves only days on which the calf would be a twin raises no doubt, even if it takes him
  and the dam's yard records together to rule out the other days.
- A calf that's already in conflict with its dam's breeding life or her other calves is in no crowded
  group. Her remaining calves are still spaced. A conflict that takes a pregnancy test doesn't count
  here, so the groups are the same with her tests as without them.
- A crowded group is narrowed to the stretch of time that's crowded. A calf is left out if it can be
  born a full gap clear of the group's ranges, along with the others that are left out. One that can't
  is in the group, even if the rest would be crowded without it.
- Every recorded parent on a loop is shown in at least one loop, but not every loop is listed.
  Where loops overlap, the order of the rows decides which are, and so may move the blame.

### Evidence
- A crowded group is one conflict, whose evidence lists the births in the file's order. With more than ten
  calves, only their recorded dam can be blamed.
- A calf that clashes with more than ten others of its dam's gets one conflict, which counts them.
  It makes the dam doubtful, and never excludes her. Her tests are shown if they cost the calf a day,
  but aren't suspected.
- A conflict that takes several records together names just the siblings that it needs, so correcting one
  may bring up another.
- A conflict that names a calf's siblings shows the dam's tests only if it would be milder or gone
  without them.
- A spaying also costs a day, and is shown, where it only does so along with her age or a test.
- If one parent fails a marker alone, those that only the two together fail aren't shown.

### Blame
- The trust placed in each kind of entry is a judgment, and isn't fitted to a real station's records.
- Of two entries that explain as much for their trust, the one that's trusted less is blamed first.
- A `pregnant` test is a yard record, so the cow's sex isn't blamed. If the blame would then reach a parent
  who's in no doubt without such tests, it's chosen again without those parents, to keep rule 11.
- A calf with a blank `born_to` vouches for a move for good, and one with a blank `born_from` is never later.
- A move that's blamed in spite of the calves that bear it out explains earlier and later calves alike.
  If it's blamed that way in a tie, it may also be listed for the later calves alone.
- Where either of two that are trusted alike could be left out, a tie goes first, then the entry with a
  part in fewer conflicts, and then the one whose wording sorts last. The rest keep their order.
- One needless entry does leave a tie. The conflicts that untied entries explain count for those, and the
  tie's other conflicts are weighed again. So if three of a cow's calves clash, and one's birth range is
  blamed anyway, the tie is between the dam entries of the other two.

### The animals that could still fit
- An animal could still fit if its sex, dates, yard records, paddocks and markers do, and it isn't the
  calf's own descendant. The search ignores recorded parents that are blamed or in conflict by
  themselves, and takes every other record as it stands. The recorded parent isn't listed again.
- A cow that the calf would crowd is left out if no twins would make room. She's still listed when it's
  two of her other calves that would have to be the twins. That goes by the calf's whole birth range,
  whatever days its sire leaves open.
- The animals are ranked by markers that agree, up to ten. Then come cows that wouldn't need the
  calf to be a twin, then cows that tested pregnant, then animals recorded in the other parent's
  paddock, then the file's order.
- "In the same paddock" doesn't count a day on which the yard records rule out the calf's conception.
