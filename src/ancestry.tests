import ./helpers { herd_of, link_name }

fn loop_names(animals: Str) -> List<Text> {
  herd = herd_of(animals)
  find_loops(herd).map(links => links.map(link => link_name(herd, link)).join(", "))
}

test "an animal may be its own parent, or a remote ancestor" {
  expect loop_names("A,F,,,A,,,") == ["dam of A"]
  expect loop_names("A,F,,,B,,,\nB,F,,,,C,,\nC,M,,,A,,,\nD,F,,,A,C,,")
    == ["dam of A, sire of B, dam of C"]
}

test "inbreeding isn't a loop" {
  expect loop_names("S,M,,,,,,\nD,F,,,,S,,\nC,F,,,D,S,,").is_empty()
}

type Tag = Int where 0 <= it < 6

fn leads_to(herd: Herd, from: AnimalId, to: AnimalId, steps: Int) -> Bool {
  from == to
    or (steps > 0 and Role.all.any(role => {
      herd.parent(Link { calf: from, role }) is some(next) and leads_to(herd, next, to, steps - 1)
    }))
}

test "every link on a loop is shown, and every loop is real" (parents: [(Tag?, Tag?); 6]) {
  var rows = ""
  for tag, (dam, sire) in parents { rows += "T{tag},F,,,T{dam else -1},T{sire else -1},,\n" }
  herd = herd_of(rows)
  loops = find_loops(herd)
  for link in herd.links() {
    is_on_loop = herd.parent(link) is some(parent) and leads_to(herd, parent, link.calf, 6)
    expect loops.any(links => links.has(link)) == is_on_loop
  }

  for links in loops {
    for at, link in links {
      expect herd.parent(link) == links[(at + 1) % links.size].calf
    }
  }
}
