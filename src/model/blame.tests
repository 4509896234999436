// Checks the suspects and the blame in random herds.
import random
import ../blame { assign_blame, blamable }
import ../breeding { Limits }
import ../conflicts { Conflict, find_conflicts }
import ../days { all_time }
import ../entries { Entry, suspected_entries }
import ../grounds { grounds_of }
import ../herd { AnimalId, Herd, Link }
import ../paddocks { Move, Stay }
import ../review { Review }
import ../trust { Suspect }
import ./findings { kind_of }
import ./drawing { draw_either }
import ./rules { everyone }
import ./writing { as_herd }

// Corrects an entry as generously as a user could, which is mostly to leave it blank.
fn correct(edit herd: Herd, entry: Entry) {
  match entry {
    :parent(Link { calf, role: :dam }) => herd.animals[calf].dam = :blank
    :parent(Link { calf, role: :sire }) => herd.animals[calf].sire = :blank
    :twin_marks(one, other) => for id in [one, other] { herd.animals[id].is_twin = true }
    :birth(id) => herd.animals[id].life.born = all_time
    :sex(id) => herd.animals[id].sex = if herd.animals[id].sex is :male { :female } else { :male }
    :death(id) => herd.animals[id].life.died = none
    :event(id, event) => {
      edit animal = herd.animals[id]
      match event.kind {
        :castrated => animal.life.castrated = none
        :spayed => animal.life.spayed = none
        :empty => animal.life.empty_tests.retain(test => test.day != event.day)
        :pregnant => animal.pregnant_tests.retain(test => test.day != event.day)
      }
    }
    :move(id, line, paddock) => {
      edit stays = herd.animals[id].stays
      days = stays.first_where(stay => stay.move?.line == line)?.days else panic("it's his move")
      stays.push(Stay { days, move: Move { day: days.first, paddock, line } })
    }
    :sample(id) => herd.animals[id].readings = Map()
    :reading(id, marker) => _ = herd.animals[id].readings.swap_remove(marker)
  }
}

// A calf that the evidence doesn't name may be a second cause, so those are left out.
pub fn is_settled_by(
  take herd: Herd,
  conflict: Conflict,
  entries: [Entry],
  limits: Limits,
) -> Bool {
  grounds = grounds_of(herd, conflict, limits)
  for link in herd.links() {
    if link.calf != conflict.links[0].calf and not grounds.has(:sibling(link.calf)) {
      correct(edit herd, :parent(link))
    }
  }

  for entry in entries { correct(edit herd, entry) }
  not find_conflicts(herd, limits).any(left => {
    left.links == conflict.links and kind_of(left) == kind_of(conflict)
  })
}

pub fn dates_of(herd: Herd, id: AnimalId) -> List<Entry> {
  animal = herd.animals[id]
  events = [animal.life.castrated, animal.life.spayed].filter_map(event => event)
    + animal.life.empty_tests
    + animal.pregnant_tests
  [Entry.birth(id), Entry.death(id)] + events.map(event => Entry.event(id, event))
}

test "correcting a suspect settles a calf's conflict, and no other date would" (seed: u64) {
  model = draw_either(seed)
  herd = as_herd(model, seed)
  dates =
    everyone.map(number => AnimalId.at(herd.animals, number)).flat_map(id => dates_of(herd, id))
  for conflict in find_conflicts(herd, model.limits) {
    if conflict.reason is :ancestry_loop(_) | :crowded_group { continue }
    suspected = suspected_entries(herd, conflict, model.limits)
    for entry in suspected.keys() + dates {
      expect suspected.has(entry) == is_settled_by(herd, conflict, [entry], model.limits)
    }
  }
}

test "every conflict is put down to just one entry or tie, which has a part in it" (seed: u64) {
  model = draw_either(seed)
  herd = as_herd(model, seed)
  review = Review(herd, model.limits)
  for at, conflict in review.conflicts {
    expect review.blames.count(blame => blame.explains.has(at)) == 1
    blame = review.blames[review.blame_for[at]]
    expect blame.explains.has(at)
    expect suspected_entries(herd, conflict, model.limits).has_any(Set.of(blame.entries()))
  }

  involved = blamable(herd, review.conflicts, review.limits)
  for blame in review.blames {
    for suspect in blame.suspects {
      expect blame.explains.count(at => involved[at].has(suspect)) == blame.count
    }
  }

  for link, positions in review.doubts {
    suspect = Suspect { entry: :parent(link) }
    expect not positions.is_empty() and positions.all(at => involved[at].has(suspect))
  }
}

test "nothing is blamed if the other untied entries explain all that it does" (seed: u64) {
  model = draw_either(seed)
  herd = as_herd(model, seed)
  review = Review(herd, model.limits)
  untied = review.blames.filter(blame => not blame.is_tie()).map(blame => blame.suspects[0])
  involved = blamable(herd, review.conflicts, review.limits)
  for blame in review.blames {
    others = Set.of(untied.filter(suspect => suspect != blame.suspects[0]))
    for suspect in blame.suspects {
      expect blame.explains.any(
        at => involved[at].has(suspect) and not involved[at].has_any(others)
      )
    }

    // A conflict that no tie has counts for the first entry that explains it.
    if blame.is_tie() { continue }
    for at in blame.explains {
      expect untied.first_where(suspect => involved[at].has(suspect)) == blame.suspects[0]
    }
  }
}

// Each suspect that's blamed, with how many others it ties with.
fn tie_counts(herd: Herd, conflicts: [Conflict], limits: Limits) -> Map<Suspect, Int> {
  var counts = Map<Suspect, Int>()
  for blame in assign_blame(herd, conflicts, limits) {
    for suspect in blame.suspects { counts[suspect] = blame.suspects.size - 1 }
  }

  counts
}

test "the same entries are blamed, and the same ones tie, whatever the order" (seed: u64) {
  model = draw_either(seed)
  herd = as_herd(model, seed)
  var conflicts = find_conflicts(herd, model.limits), rng = random.new(seed)
  in_order = tie_counts(herd, conflicts, model.limits)
  rng.shuffle(edit conflicts)
  expect tie_counts(herd, conflicts, model.limits) == in_order
}
