import ./conflicts { find_conflicts }
import ./helpers { herd_of, id_of }
import ./paddocks { PaddockId }

fn trust_in(herd: Herd, entry: Entry) -> Int {
  Trust(herd, find_conflicts(herd, Limits {}), Limits {}).of(Suspect { entry })
}

test "markers that agree add no trust once two others fail" {
  sire_and_calf = "S,M,,,,,,\nC,F,,,,S,,"
  agreeing = "S,M1,A,A\nC,M1,A,A\n"
  backed = herd_of(sire_and_calf, markers: agreeing)
  failing = herd_of(sire_and_calf, markers: "{agreeing}S,M2,A,A\nC,M2,B,B\nS,M3,A,A\nC,M3,B,B")
  entry = Entry.parent(Link { calf: id_of(backed, "C"), role: :sire })
  expect trust_in(backed, entry) > base_trust(entry)
  expect trust_in(failing, entry) == base_trust(entry)
}

test "a move is only borne out by the calves that a bull sired beyond doubt" {
  animals = "D,F,,,,,,\nS,M,,,,,,\nC,F,2024-01-01,2024-01-31,D,S,,"
  movements = "S,2022-01-01,North\nD,2022-01-01,North"
  herd = herd_of(animals, movements)
  his = Entry.move(id_of(herd, "S"), 2, PaddockId(0))
  hers = Entry.move(id_of(herd, "D"), 3, PaddockId(0))
  expect trust_in(herd, his) > base_trust(his)
  expect trust_in(herd, hers) == base_trust(hers)
  expect trust_in(herd_of(animals, movements, "S,M1,A,A\nC,M1,B,B"), his) == base_trust(his)
}
