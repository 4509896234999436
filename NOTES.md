# Notes

## Open questions
- **Are tag numbers reused?** The spec only speaks of replaced tags, so a tag names one animal for
  good. Records that give one tag to two animals are refused, and never merged or guessed at.
- **Which breeding limits suit this herd?** The spec gives none. The defaults are wide, so that they
  don't exclude a true parent, and each has an option.
- **Should two calves that could be twins be reported?** A day works for them, so their dam isn't
  excluded. But a guessed dam is commoner than twins, so she's doubtful until both are marked as twins.
- **What makes an entry "most likely" to be wrong?** The spec doesn't say. The checker weighs how much
  an entry would explain against how far it's trusted. The weights are a judgment, and weren't fitted
  to a real station's records.

## Rules that must always hold
1. An animal keeps one identity through every tag change, and two animals are never taken for one.
2. A parent is excluded on dates only if no day in the calf's birth range works.
3. A marker agrees only when the calf could have received one copy from each parent.
4. What wasn't recorded proves nothing. An untested marker neither excludes a parent nor backs one,
   and an animal whose whereabouts are unknown is never "elsewhere".
5. Every recorded parent that makes an animal its own ancestor is reported.
6. The animals listed for a doubtful parent are all of those that could still fit, and no others.
7. Every doubt is put down to an entry that has a part in it.
