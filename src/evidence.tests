import ./conflicts { find_conflicts }
import ./helpers { herd_of, link_name }

// Every line of evidence in the herd. Each conflict begins with the parents that it doubts.
fn findings(herd: Herd) -> List<Text> {
  find_conflicts(herd, Limits {}).flat_map(conflict => {
    var lines = describe(herd, conflict, Limits {})
    lines[0] = "{conflict.links.map(link => link_name(herd, link)).join(", ")}: {lines[0]}"
    lines
  })
}

test "a parent has to be in the herd, and of the right sex" {
  expect findings(herd_of("D,F,,,,,,\nC,M,,,X,D,,")) == [
    "dam of C: No animal has this tag, or ever had it.",
    "sire of C: D is female (animals.csv line 2).",
  ]
}

test "a parent that's left blank isn't in doubt" {
  expect findings(herd_of("D,F,,,,,,\nC,M,,,D,,,")).is_empty()
}

test "a loop puts all of its links in doubt" {
  herd = herd_of("A,F,,,,B,,\nB,M,,,A,,,")
  expect findings(herd)
    == ["sire of A, dam of B: This makes the calf its own ancestor: see loop 1."]
  expect describe_loop(herd, find_conflicts(herd, Limits {})[0].links)
    == "A's sire is B, whose dam is A."
}

test "a dam has to be old enough, and alive" {
  herd = herd_of("""
    D,F,2020-01-01,2020-03-01,,,2023-01-01,
    A,F,2021-01-01,2021-03-15,D,,,
    B,F,2023-01-02,2023-03-01,D,,,
    """)
  expect findings(herd) == [
    "dam of A: No day in the birth range falls in her breeding life.",
    "D was born between 2020-01-01 and 2020-03-01 (animals.csv line 2), and was too young to calve before 2021-03-16.",
    "dam of B: No day in the birth range falls in her breeding life.",
    "D died on 2023-01-01 (animals.csv line 2).",
  ]
}

test "two calves that are too close put each other in doubt" {
  herd = herd_of("D,F,,,,,,\nA,F,2024-01-01,2024-01-31,D,,,\nB,F,2024-06-01,2024-06-30,D,,,")
  expect findings(herd) == [
    "dam of A: No day in the birth range is 280 days clear of her other calves.",
    "B was born between 2024-06-01 and 2024-06-30 (animals.csv line 4).",
    "dam of B: No day in the birth range is 280 days clear of her other calves.",
    "A was born between 2024-01-01 and 2024-01-31 (animals.csv line 3).",
  ]
}

test "calves that could be twins exclude nobody, and are in doubt until both are marked" {
  first = "D,F,,,,,,\nA,F,2024-01-01,2024-01-31,D,,,yes\n"
  herd = herd_of("{first}B,F,2024-01-20,2024-02-20,D,,,")
  expect findings(herd)[0]
    == "dam of A: The calf is too close to another of hers, unless they're twins."
  expect find_conflicts(herd, Limits {}).map(conflict => conflict.excludes()) == [false, false]
  expect findings(herd_of("{first}B,F,2024-01-20,2024-02-20,D,,,yes")).is_empty()
}

test "a calf may be squeezed out between two others" {
  herd = herd_of("""
    D,F,,,,,,
    A,F,2023-01-01,2023-01-01,D,,,
    B,F,2023-07-01,2024-01-01,D,,,
    C,F,2024-06-01,2024-06-01,D,,,
    """)
  expect findings(herd) == [
    "dam of B: No day in the birth range is 280 days clear of her other calves.",
    "A was born on 2023-01-01 (animals.csv line 3).",
    "C was born on 2024-06-01 (animals.csv line 5).",
  ]
}
