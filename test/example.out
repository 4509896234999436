Read 12 animals: 1 with a replaced tag, 7 with movements and 6 with marker results.
Found 6 doubtful parents.

Entries most likely to be wrong
  1. the dam of D1, recorded as K5 (animals.csv line 5): explains 2 conflicts
  2. the dam of K3, recorded as D1 (animals.csv line 11): explains 2 conflicts
  3. the sire of K2, recorded as B2 (animals.csv line 10): explains 1 conflict
  4. the sire of K4, recorded as B2 (animals.csv line 12): explains 1 conflict

Ancestry loops
  1. D1's dam is K5, whose dam is D1.

D1, born between 2017-09-01 and 2017-11-30 (animals.csv line 5)
  Dam K5 is excluded.
    - This makes the calf its own ancestor: see loop 1.
    - No day in the birth range falls in the dam's breeding life.
        K5 was born between 2021-09-01 and 2021-11-30 (animals.csv line 13), and was too young to calve before 2022-11-15.
    Most likely wrong: this entry.
    No other animal could fit.

K1, born between 2023-09-01 and 2023-11-30 (animals.csv line 9)
  Dam D1 is doubtful.
    - No day in the birth range is 280 days clear of her other calves.
        K3 was born between 2024-02-01 and 2024-03-31 (animals.csv line 11).
    Most likely wrong: the dam of K3, recorded as D1 (animals.csv line 11).
    3 other animals could still fit, with B17 as the other parent:
      D3: in the same paddock
      K5
      D2: in the same paddock, only if the calf is a twin

K2, born between 2023-09-01 and 2023-10-31 (animals.csv line 10)
  Sire B2 is excluded.
    - B2 was never with the dam, D2, while he could have sired the calf: between 2022-10-31 and 2023-02-13.
        B2 was in River on or after 2022-10-01 (movements.csv line 4).
        D2 was in North on or after 2022-06-01 (movements.csv line 7).
    Most likely wrong: this entry.
    1 other animal could still fit, with D2 as the other parent:
      B17 (was B1): in the same paddock

K3, born between 2024-02-01 and 2024-03-31 (animals.csv line 11)
  Dam D1 is excluded.
    - No day in the birth range is 280 days clear of her other calves.
        K1 was born between 2023-09-01 and 2023-11-30 (animals.csv line 9).
    Most likely wrong: this entry.
    2 other animals could still fit, with B17 as the other parent:
      D3: in the same paddock
      K5

K4, born between 2023-10-01 and 2023-12-31 (animals.csv line 12)
  Sire B2 is excluded.
    - At 1 marker, the calf has no copy that could have come from this parent.
        BM1824: K4 has 178/188 (markers.csv line 12), B2 has 180/180 (markers.csv line 4).
    Most likely wrong: this entry.
    1 other animal could still fit, with D4 as the other parent:
      B3: 1 marker agrees, in the same paddock

K5, born between 2021-09-01 and 2021-11-30 (animals.csv line 13)
  Dam D1 is doubtful.
    - This makes the calf its own ancestor: see loop 1.
    Most likely wrong: the dam of D1, recorded as K5 (animals.csv line 5).
    3 other animals could still fit, with B17 as the other parent:
      D2
      D3
      D4
