import ./conflicts { find_conflicts }
import ./helpers { herd_of, link_name }

// Every line of evidence in the herd. Each conflict begins with the parents that it doubts.
fn findings(herd: Herd) -> List<Text> {
  find_conflicts(herd, Limits {}).flat_map(conflict => {
    var lines = describe(herd, conflict, Limits {})
    lines[0] = "{conflict.links.map(link => link_name(herd, link)).join(", ")}: {lines[0]}"
    lines
  })
}

test "a parent has to be in the herd, and of the right sex" {
  expect findings(herd_of("D,F,,,,,,\nC,M,,,X,D,,")) == [
    "dam of C: No animal has this tag, or ever had it.",
    "sire of C: D is female (animals.csv line 2).",
  ]
}

test "a parent that's left blank isn't in doubt" {
  expect findings(herd_of("D,F,,,,,,\nC,M,,,D,,,")).is_empty()
}

test "a loop puts all of its links in doubt" {
  herd = herd_of("A,F,,,,B,,\nB,M,,,A,,,")
  expect findings(herd)
    == ["sire of A, dam of B: This makes the calf its own ancestor: see loop 1."]
  expect describe_loop(herd, find_conflicts(herd, Limits {})[0].links)
    == "A's sire is B, whose dam is A."
}

test "a dam has to be old enough, and alive" {
  herd = herd_of("""
    D,F,2020-01-01,2020-03-01,,,2023-01-01,
    A,F,2021-01-01,2021-03-15,D,,,
    B,F,2023-01-02,2023-03-01,D,,,
    """)
  expect findings(herd) == [
    "dam of A: No day in the birth range falls in the dam's breeding life.",
    "D was born between 2020-01-01 and 2020-03-01 (animals.csv line 2), and was too young to calve before 2021-03-16.",
    "dam of B: No day in the birth range falls in the dam's breeding life.",
    "D died on 2023-01-01 (animals.csv line 2).",
  ]
}

test "two calves that are too close put each other in doubt" {
  herd = herd_of("D,F,,,,,,\nA,F,2024-01-01,2024-01-31,D,,,\nB,F,2024-06-01,2024-06-30,D,,,")
  expect findings(herd) == [
    "dam of A: No day in the birth range is 280 days clear of her other calves.",
    "B was born between 2024-06-01 and 2024-06-30 (animals.csv line 4).",
    "dam of B: No day in the birth range is 280 days clear of her other calves.",
    "A was born between 2024-01-01 and 2024-01-31 (animals.csv line 3).",
  ]
}

test "calves that could be twins exclude nobody, and are in doubt until both are marked" {
  first = "D,F,,,,,,\nA,F,2024-01-01,2024-01-31,D,,,yes\n"
  herd = herd_of("{first}B,F,2024-01-20,2024-02-20,D,,,")
  expect findings(herd)[0]
    == "dam of A: The calf is too close to another of hers, unless they're twins."
  expect find_conflicts(herd, Limits {}).map(conflict => conflict.excludes(conflict.links[0]))
    == [false, false]
  expect findings(herd_of("{first}B,F,2024-01-20,2024-02-20,D,,,yes")).is_empty()
}

test "a calf may be squeezed out between two others" {
  herd = herd_of("""
    D,F,,,,,,
    A,F,2023-01-01,2023-01-01,D,,,
    B,F,2023-07-01,2024-01-01,D,,,
    C,F,2024-06-01,2024-06-01,D,,,
    """)
  expect findings(herd) == [
    "dam of B: No day in the birth range is 280 days clear of her other calves.",
    "A was born on 2023-01-01 (animals.csv line 3).",
    "C was born on 2024-06-01 (animals.csv line 5).",
  ]
}

test "a sire has to be old enough, and alive" {
  herd = herd_of("""
    S,M,2020-01-01,2020-03-01,,,2023-01-01,
    A,F,2021-01-01,2021-03-15,,S,,
    B,F,2023-11-03,2023-12-01,,S,,
    """)
  expect findings(herd) == [
    "sire of A: The calf was conceived between 2020-03-02 and 2020-06-28, outside the sire's breeding life.",
    "S was born between 2020-01-01 and 2020-03-01 (animals.csv line 2), and was too young to breed before 2020-06-29.",
    "sire of B: The calf was conceived between 2023-01-02 and 2023-03-16, outside the sire's breeding life.",
    "S died on 2023-01-01 (animals.csv line 2).",
  ]
}

test "a bull that was elsewhere is shown with both animals' stays" {
  herd = herd_of(
    "D,F,,,,,,\nS,M,,,,,,\nC,F,2024-01-01,2024-01-31,D,S,,",
    "D,2022-01-01,North\nS,2022-01-01,North\nS,2023-02-01,River\nS,2023-04-01,Hill",
  )
  expect findings(herd) == [
    "sire of C: S was never with the dam, D, while he could have sired the calf: between 2023-03-02 and 2023-05-16.",
    "S was in River between 2023-02-01 and 2023-04-01 (movements.csv line 4).",
    "S was in Hill on or after 2023-04-01 (movements.csv line 5).",
    "D was in North on or after 2022-01-01 (movements.csv line 2).",
  ]
}

test "parents that fit different days are both in doubt" {
  herd = herd_of(
    "D,F,,,,,,\nS,M,,,,,,\nA,F,2023-06-01,2023-06-01,D,,,\nC,F,2024-01-01,2024-04-30,D,S,,",
    "D,2022-01-01,North\nS,2022-01-01,North\nS,2023-04-01,Hill",
  )
  expect findings(herd) == [
    "dam of C, sire of C: The dam could only have calved between 2024-03-07 and 2024-04-30, but a calf by this sire was born between 2024-01-01 and 2024-01-31.",
    "A was born on 2023-06-01 (animals.csv line 4).",
    "S was in North between 2022-01-01 and 2023-04-01 (movements.csv line 3).",
    "S was in Hill on or after 2023-04-01 (movements.csv line 4).",
    "D was in North on or after 2022-01-01 (movements.csv line 2).",
  ]
}

test "parents that only met before the dam was old enough are both in doubt" {
  herd = herd_of(
    "D,F,2020-01-01,2020-01-01,,,,\nS,M,,,,,,\nC,F,2021-03-01,2021-03-31,D,S,,",
    "D,2020-01-01,North\nS,2020-01-01,North\nS,2020-06-28,Hill",
  )
  expect findings(herd) == [
    "dam of C, sire of C: The dam could only have had this calf by this sire if she conceived too young.",
    "D was born on 2020-01-01 (animals.csv line 2), and was too young to breed before 2020-06-29.",
    "S was in North between 2020-01-01 and 2020-06-28 (movements.csv line 3).",
    "S was in Hill on or after 2020-06-28 (movements.csv line 4).",
    "D was in North on or after 2020-01-01 (movements.csv line 2).",
  ]
}

test "a heifer's age is shown ahead of a sibling that rules out her later matings" {
  herd = herd_of(
    "D,F,2020-01-01,2020-01-01,,,,\nS,M,,,,,,\nC,F,2021-03-01,2021-12-31,D,S,,\nA,F,2022-03-01,2022-03-01,D,,,",
    "D,2020-01-01,North\nS,2020-01-01,North\nS,2020-06-28,Hill\nS,2021-02-01,North",
  )
  expect findings(herd)[..3] == [
    "dam of C, sire of C: The dam could only have had this calf by this sire if she conceived too young.",
    "D was born on 2020-01-01 (animals.csv line 2), and was too young to breed before 2020-06-29.",
    "A was born on 2022-03-01 (animals.csv line 5).",
  ]
}

const trio = "D,F,,,,,,\nS,M,,,,,,\nC,F,,,D,S,,"

test "a marker that excludes one parent leaves the other alone" {
  markers = "C,M1,A,B\nD,M1,A,A\nS,M1,C,C\nC,M2,A,B\nD,M2,A,A\nS,M2,A,A"
  expect findings(herd_of(trio, markers: markers)) == [
    "sire of C: At 1 marker, the calf has no copy that could have come from this parent.",
    "M1: C has A/B (markers.csv line 2), S has C/C (markers.csv line 4).",
  ]
}

test "parents that can only have given the same copy are both in doubt" {
  expect findings(herd_of(trio, markers: "C,M1,A,\nD,M1,B,B\nS,M1,B,C")) == [
    "dam of C, sire of C: Either parent could fit, but at 1 marker the calf can't have one copy from each.",
    "M1: C has A/? (markers.csv line 2), D has B/B (markers.csv line 3), S has B/C (markers.csv line 4).",
  ]
}

test "a marker that wasn't read is no conflict" {
  blank = each("", "0", "-", "?", "NA")
  expect findings(herd_of(trio, markers: "C,M1,A,B\nD,M1,A,A\nS,M1,{blank},{blank}")).is_empty()
}

test "a calf that clashes with a great many gets one conflict for them all" {
  calves = List.filled_by(12, at => "C{at},F,2024-01-01,2024-01-31,D,,,\n").join("")
  herd = herd_of("D,F,,,,,,\n{calves}")
  expect findings(herd).size == 12
  expect findings(herd)[0] == "dam of C0: The calf is too close to 11 other calves of hers."
  expect find_conflicts(herd, Limits {}).all(conflict => not conflict.excludes(conflict.links[0]))

  later = find_conflicts(herd_of("D,F,,,,,,\n{calves}L,F,2024-06-01,2024-06-01,D,,,"), Limits {})
  expect later.size == 13 and later.all(conflict => not conflict.excludes(conflict.links[0]))
}

test "a calf that clashes with just ten others has a conflict with each" {
  calves = List.filled_by(11, at => "C{at},F,2024-01-01,2024-01-31,D,,,\n").join("")
  expect find_conflicts(herd_of("D,F,,,,,,\n{calves}"), Limits {}).size == 11 * 10
}

// Rows for calves of D that were born at some time in one year.
fn born_in(year: Int, tags: Str) -> Text {
  tags.words().map(tag => "{tag},M,{year}-01-01,{year}-12-31,D,,,\n").join("")
}

fn summaries(herd: Herd) -> List<Text> { findings(herd).filter(line => line.starts_with("dam of")) }

test "a crowded group's births are in the file's order, unless there are more than ten" {
  herd = herd_of("D,F,,,,,,\n{born_in(2023, "A")}{born_in(2022, "B C")}{born_in(2023, "E")}")
  expect findings(herd) == [
    "dam of A, dam of B, dam of C, dam of E: These 4 calves of hers can't all be 280 days apart.",
    "A was born between 2023-01-01 and 2023-12-31 (animals.csv line 3).",
    "B was born between 2022-01-01 and 2022-12-31 (animals.csv line 4).",
    "C was born between 2022-01-01 and 2022-12-31 (animals.csv line 5).",
    "E was born between 2023-01-01 and 2023-12-31 (animals.csv line 6).",
  ]

  ten = "D,F,,,,,,\n{born_in(2023, "1 2 3 4 5 6 7 8 9 10")}"
  expect findings(herd_of(ten)).size == 11
  eleven = findings(herd_of(ten + born_in(2023, "11")))
  expect eleven.size == 1
  expect eleven[0].ends_with("11: These 11 calves of hers can't all be 280 days apart.")
}

test "a crowded group shows its dam's dates if they cost any calf a day, and her birth first" {
  calves =
    "A,M,2023-02-01,2023-12-31,D,,,\nB,M,2023-01-02,2023-12-30,D,,,\nC,M,2023-01-01,2023-12-30,D,,,"
  expect findings(herd_of("D,F,2021-10-18,,,,2023-12-31,\n{calves}")).size == 4

  dam = "D,F,2021-10-19,,,,2023-12-30,\n"
  expect findings(herd_of("{dam}{calves}"))[4..] == [
    "D was born on or after 2021-10-19 (animals.csv line 2), and was too young to calve before 2023-01-02.",
    "D died on 2023-12-30 (animals.csv line 2).",
  ]

  ten = "{dam}{born_in(2023, "1 2 3 4 5 6 7 8 9 10")}"
  expect findings(herd_of(ten)).size == 13
  expect findings(herd_of(ten + born_in(2023, "11"))).size == 1
}

test "a crowded group is judged by the calving gap that's in use" {
  herd = herd_of("D,F,,,,,,\n{born_in(2023, "A B C")}")
  expect find_conflicts(herd, Limits { calving_gap: 182 }).is_empty()

  limits = Limits { calving_gap: 183 }
  expect find_conflicts(herd, limits).map(conflict => describe(herd, conflict, limits)[0])
    == ["These 3 calves of hers can't all be 183 days apart."]
}

test "a calving gap above the usual one crowds calves too" {
  herd = herd_of(
    "D,F,,,,,,\n{born_in(2021, "A")}{born_in(2022, "B")}{born_in(2023, "C")}{born_in(2024, "E")}"
  )
  expect find_conflicts(herd, Limits { calving_gap: 486 }).is_empty()

  limits = Limits { calving_gap: 487 }
  expect find_conflicts(herd, limits).map(conflict => describe(herd, conflict, limits)[0])
    == ["These 4 calves of hers can't all be 487 days apart."]
}

test "calves have to fit in their dam's breeding life, dated or not" {
  undated = "A,M,,,D,,,\nB,M,,,D,,,\nC,M,,,D,,,"
  expect summaries(herd_of("D,F,2020-01-01,2020-12-31,,,2022-09-26,\n{undated}"))
    == ["dam of A, dam of B, dam of C: These 3 calves of hers can't all be 280 days apart."]
  expect findings(herd_of("D,F,2020-01-01,2020-12-31,,,2022-09-27,\n{undated}")).is_empty()
  expect findings(herd_of("D,F,2020-01-01,2020-12-31,,,,\n{undated}")).is_empty()
  expect findings(herd_of("D,F,,,,,2022-09-26,\n{undated}")).is_empty()
}

test "a pair that's too close doesn't hide a crowded group, and isn't reported twice" {
  pair = "P,M,2021-03-01,2021-03-01,D,,,\nQ,M,2021-06-01,2021-06-01,D,,,\n"
  expect summaries(herd_of("D,F,,,,,,\n{pair}{born_in(2022, "K")}{born_in(2023, "A B C")}")) == [
    "dam of P: No day in the birth range is 280 days clear of her other calves.",
    "dam of Q: No day in the birth range is 280 days clear of her other calves.",
    "dam of A, dam of B, dam of C: These 3 calves of hers can't all be 280 days apart.",
  ]
}

test "one cow may have two crowded groups" {
  expect summaries(herd_of("D,F,,,,,,\n{born_in(2020, "A B C")}{born_in(2023, "X Y Z")}")) == [
    "dam of A, dam of B, dam of C: These 3 calves of hers can't all be 280 days apart.",
    "dam of X, dam of Y, dam of Z: These 3 calves of hers can't all be 280 days apart.",
  ]
}

test "a calf's own death doesn't narrow its birth range" {
  expect findings(
    herd_of("S,M,2022-06-01,2022-06-01,,,,\nC,F,2023-01-01,2023-12-31,,S,2023-02-01,")
  ).is_empty()
}

test "a sire who leaves only days on which the calf would be a twin raises no doubt" {
  herd = herd_of("""
    D,F,,,,,,
    S,M,,,,,2023-03-15,
    A,F,2024-01-01,2024-01-01,D,,,
    C,F,2024-01-01,2024-12-31,D,S,,
    """)
  expect findings(herd).is_empty()
}

test "a castration is shown just before a death, if it costs a day" {
  animals = "D,F,,,,,,\nS,M,,,,,2023-05-15,\nC,F,2024-01-01,2024-01-31,D,S,,"
  movements = "D,2022-01-01,North\nS,2022-01-01,Hill"
  expect findings(herd_of(animals, movements, events: "S,2023-05-15,castrated"))[1..3] == [
    "S was castrated on 2023-05-15 (events.csv line 2).",
    "S died on 2023-05-15 (animals.csv line 3).",
  ]
  expect findings(herd_of(animals, movements, events: "S,2023-05-16,castrated"))
    == findings(herd_of(animals, movements))
}

test "a heifer that was spayed before she could breed has no calf, and both dates are shown" {
  animals = "D,F,2020-01-01,2020-01-01,,,,\nC,F,2021-04-01,2021-04-01,D,,,"
  expect findings(herd_of(animals, events: "D,2020-06-29,spayed")).is_empty()
  expect findings(herd_of(animals, events: "D,2020-06-28,spayed")) == [
    "dam of C: No day in the birth range falls in the dam's breeding life.",
    "D was born on 2020-01-01 (animals.csv line 2), and was too young to breed before 2020-06-29.",
    "D was spayed on 2020-06-28 (events.csv line 2).",
  ]
}

test "a spaying can crowd a cow's calves, and is shown just before her death" {
  calves = ["A", "B", "C"].map(tag => "{tag},M,2022-01-01,2023-12-31,D,,,\n").join("")
  animals = "D,F,,,,,2023-12-01,\n{calves}"
  expect findings(herd_of(animals, events: "D,2022-09-13,spayed")).is_empty()
  expect findings(herd_of(animals, events: "D,2022-09-12,spayed"))[4..] == [
    "D was spayed on 2022-09-12 (events.csv line 2).",
    "D died on 2023-12-01 (animals.csv line 2).",
  ]
}

test "parents that only met after the dam was spayed are both in doubt" {
  animals = "D,F,,,,,,\nS,M,,,,,,\nC,F,2024-01-01,2024-01-31,D,S,,"
  movements = "D,2022-01-01,North\nS,2022-01-01,Hill\nS,2023-04-15,North"
  expect findings(herd_of(animals, movements, events: "D,2023-04-15,spayed")).is_empty()
  expect findings(herd_of(animals, movements, events: "D,2023-04-14,spayed")) == [
    "dam of C, sire of C: The dam's yard records leave no day on which she could have conceived this calf by this sire.",
    "D was spayed on 2023-04-14 (events.csv line 2).",
    "S was in Hill between 2022-01-01 and 2023-04-15 (movements.csv line 3).",
    "S was in North on or after 2023-04-15 (movements.csv line 4).",
    "D was in North on or after 2022-01-01 (movements.csv line 2).",
  ]
}

test "parents in each other's column are only of the wrong sex, whatever was done to them" {
  animals = "D,F,,,,,,\nS,M,,,,,,\nC,F,2024-01-01,2024-01-31,S,D,,"
  expect findings(herd_of(animals, events: "D,2020-01-01,spayed\nS,2020-01-01,castrated"))
    == findings(herd_of(animals))
}

test "each test that rules out some pregnancy is shown, and then the dates that cost a day" {
  animals = "D,F,2022-10-20,,,,2024-01-30,\nC,F,2024-01-01,2024-01-31,D,,,"
  events = """
    D,2024-01-31,empty
    D,2024-01-30,empty
    D,2023-10-01,empty
    D,2023-05-01,empty
    D,2023-04-30,empty
    D,2023-12-01,spayed
    """
  expect findings(herd_of(animals, events: events)) == [
    "dam of C: No day in the birth range fits her pregnancy tests.",
    "D tested empty on 2023-05-01 (events.csv line 5).",
    "D tested empty on 2023-10-01 (events.csv line 4).",
    "D tested empty on 2024-01-30 (events.csv line 3).",
    "D was born on or after 2022-10-20 (animals.csv line 2), and was too young to calve before 2024-01-03.",
    "D died on 2024-01-30 (animals.csv line 2).",
  ]
}

test "one day of conception has to suit both a spaying and a test" {
  animals = "D,F,,,,,,\nC,F,2024-01-01,2024-01-31,D,,,"
  spaying = "D,2023-04-15,spayed\n"
  expect findings(herd_of(animals, events: "{spaying}D,2023-06-13,empty")).is_empty()
  expect findings(herd_of(animals, events: "{spaying}D,2023-06-14,empty")) == [
    "dam of C: No day in the birth range fits her pregnancy tests.",
    "D tested empty on 2023-06-14 (events.csv line 3).",
    "D was spayed on 2023-04-15 (events.csv line 2).",
  ]
}

test "a test may leave only days that are too close to another calf, or that need twins" {
  animals = "D,F,,,,,,\nC,F,2023-01-01,2023-12-31,D,,,\n"
  events = "D,2022-12-01,empty"
  expect findings(herd_of("{animals}A,F,2024-02-01,2024-02-01,D,,,", events: events)) == [
    "dam of C: No day that fits her pregnancy tests is 280 days clear of her other calves.",
    "A was born on 2024-02-01 (animals.csv line 4).",
    "D tested empty on 2022-12-01 (events.csv line 2).",
  ]
  expect findings(herd_of("{animals}A,F,2023-12-01,2023-12-01,D,,,", events: events)) == [
    "dam of C: Her pregnancy tests leave the calf too close to another of hers, unless they're twins.",
    "A was born on 2023-12-01 (animals.csv line 4).",
    "D tested empty on 2022-12-01 (events.csv line 2).",
  ]

  many = List.filled_by(11, at => "A{at},F,2024-02-01,2024-02-01,D,,,yes\n").join("")
  expect findings(herd_of(animals + many, events: events)) == [
    "dam of C: The calf is too close to 11 other calves of hers.",
    "D tested empty on 2022-12-01 (events.csv line 2).",
  ]

  anyway = "{animals}A,F,2023-07-01,2023-07-01,D,,,"
  expect findings(herd_of(anyway, events: events)) == findings(herd_of(anyway))
}

test "a test neither crowds a cow's calves, nor takes one out of a crowded group" {
  events = "D,2022-12-01,empty\n"
  expect findings(herd_of("D,F,,,,,,\n{born_in(2023, "A B")}", events: events)).is_empty()

  animals = "D,F,,,,,,\n{born_in(2023, "A B")}C,M,2022-12-02,2023-06-01,D,,,"
  expect summaries(herd_of(animals, events: events)) == [
    "dam of C: No day in the birth range fits her pregnancy tests.",
    "dam of A, dam of B, dam of C: These 3 calves of hers can't all be 280 days apart.",
  ]
}
