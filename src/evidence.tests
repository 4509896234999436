import ./conflicts { find_conflicts }
import ./helpers { herd_of, link_name }

// Every line of evidence in the herd. Each conflict begins with the parents that it doubts.
fn findings(herd: Herd) -> List<Text> {
  find_conflicts(herd).flat_map(conflict => {
    var lines = describe(herd, conflict)
    lines[0] = "{conflict.links.map(link => link_name(herd, link)).join(", ")}: {lines[0]}"
    lines
  })
}

test "a parent has to be in the herd, and of the right sex" {
  expect findings(herd_of("D,F,,,,,,\nC,M,,,X,D,,")) == [
    "dam of C: No animal has this tag, or ever had it.",
    "sire of C: D is female (animals.csv line 2).",
  ]
}

test "a parent that's left blank isn't in doubt" {
  expect findings(herd_of("D,F,,,,,,\nC,M,,,D,,,")).is_empty()
}

test "a loop puts all of its links in doubt" {
  herd = herd_of("A,F,,,,B,,\nB,M,,,A,,,")
  expect findings(herd)
    == ["sire of A, dam of B: This makes the calf its own ancestor: see loop 1."]
  expect describe_loop(herd, find_conflicts(herd)[0].links) == "A's sire is B, whose dam is A."
}
