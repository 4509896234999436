// How far each entry in the records is trusted.
import ./breeding { Limits, conception_window }
import ./conflicts { Conflict }
import ./days { Span }
import ./entries { Entry }
import ./herd { AnimalId, Herd, Link }
import ./markers { ample_backing, count_backing }

// An entry, as it's weighed for blame. Calves only vouch for a bull's move up to the last of their
// births, so for later calves the same move is also weighed as `is_unvouched`.
pub data Suspect { entry: Entry, is_unvouched: Bool = false }

// Parents are often a guess, and births an estimate. The rest is seen or measured.
fn base_trust(entry: Entry) -> Int {
  match entry {
    :parent(link) => if link.role is :sire { 2 } else { 3 }
    :twin_marks(_, _) => 4
    :birth(_) => 5
    :sex(_) => 6
    :death(_) | :event(_, _) | :move(_, _, _) | :sample(_) => 7
    :reading(_, _) => 9
  }
}

// The calves that bear out a bull's move, and the last day on which any of them could be born.
data Matings { count: Int, until: Int }

// What the rest of the records say in favor of each entry.
pub type Trust {
  extra: Map<Entry, Int> = Map(),
  matings: Map<Int, Matings> = Map(),  // by the line of movements.csv
  // How many more calves name each animal as the parent that suits its sex than as the other.
  sex_margins: Map<AnimalId, Int> = Map(),
}

pub fn Trust.new(herd: Herd, conflicts: [Conflict], limits: Limits) -> Trust {
  var doubted = Set<Link>(), failed_markers = Map<Link, Int>()
  for conflict in conflicts {
    doubted.extend(conflict.links)
    :markers(failed) = conflict.reason else continue
    for link in conflict.links { failed_markers[link] = failed.size }
  }

  var trust = Trust {}
  for link in herd.links() {
    parent = herd.parent(link) else continue
    suits_sex = herd.animals[parent].sex == link.role.sex
    trust.sex_margins.get_or_insert(parent, 0) += if suits_sex { 1 } else { -1 }

    backing = count_backing(herd.animals[link.calf].readings, herd.animals[parent].readings)
    trust.weigh_markers(link, parent, backing, failed_markers.get(link) else 0)
    if link.role is :sire and not doubted.has(link) {
      trust.weigh_mating(herd, link.calf, parent, limits)
    }
  }

  trust
}

pub fn Trust.of(self, suspect: Suspect) -> Int {
  entry = suspect.entry
  if entry is :move(_, line, _) and not suspect.is_unvouched {
    return base_trust(entry) * (1 + (@matings.get(line)?.count else 0))
  }

  base_trust(entry) + (@extra.get(entry) else 0)
}

// Takes the entries behind a conflict, and its calf's birth range. If the calf is later than all
// that bear a move out, the bull may also have moved on after them.
pub fn Trust.ways_to_weigh(self, entries: Set<Entry>, born: Span) -> List<Suspect> {
  var found = entries.map(entry => Suspect { entry })
  for entry in entries {
    if entry is :move(_, line, _)
        and @matings.get(line) is some(matings)
        and born.first > matings.until {
      found.push(Suspect { entry, is_unvouched: true })
    }
  }

  found
}

// What shows that an animal's recorded sex is right.
pub type Confirmation = pregnant_test_alone | other_records

// Any yard record confirms a sex, and so do at least half of the calves that name the animal.
pub fn Trust.confirmation_of_sex(self, herd: Herd, parent: AnimalId) -> Confirmation? {
  animal = herd.animals[parent]
  if @sex_margins[parent] >= 0 or animal.life.has_yard_record() { return :other_records }
  if animal.pregnant_tests.is_empty() { none } else { :pregnant_test_alone }
}

fn Trust.raise(edit self, entry: Entry, points: Int) { @extra.get_or_insert(entry, 0) += points }

// Markers that agree back the parent, and also show that neither sample was mixed up.
fn Trust.weigh_markers(edit self, link: Link, parent: AnimalId, backing: Int, failed: Int) {
  if backing == 0 or failed > 1 { return }

  // A lone failure only looks like a misreading when a great many markers agree.
  points = min(if failed == 1 { backing / 10 } else { backing }, ample_backing)
  @raise(:parent(link), points)
  @raise(:sample(link.calf), points)
  @raise(:sample(parent), points)
}

// A bull's move is borne out by each calf whose dam was in the same paddock at conception.
fn Trust.weigh_mating(edit self, herd: Herd, calf: AnimalId, sire: AnimalId, limits: Limits) {
  dam = herd.parent(Link { calf, role: :dam }) else return
  born = herd.animals[calf].life.born
  window = conception_window(born, limits)
  for stay in herd.animals[sire].stays {
    if stay.move is some(move) and stay.is_shared(herd.animals[dam].stays, window) {
      edit matings = @matings.get_or_insert(move.line, Matings { count: 0, until: born.last })
      matings.count += 1
      matings.until = max(matings.until, born.last)
    }
  }
}
