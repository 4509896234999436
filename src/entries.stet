// The entries in the records that could be wrong, and how far each is trusted.
import ./breeding { Limits, conception_window, could_be_twins }
import ./conflicts { Conflict }
import ./corrections { could_settle }
import ./grounds { Ground, age_grounds, grounds_of, most_listed }
import ./herd { AnimalId, Event, Herd, Link }
import ./markers { MarkerId, ample_backing, count_backing }
import ./paddocks { PaddockId, Stay }

pub type Entry =
  | parent(Link)
  | twin_marks(AnimalId, AnimalId)  // that these two aren't marked as twins
  | birth(AnimalId)
  | sex(AnimalId)
  | death(AnimalId)
  | event(AnimalId, Event)
  | move(AnimalId, line: Int, instead: PaddockId)  // it was really in `instead`, then or later
  | later_move(AnimalId, line: Int, instead: PaddockId)  // after the calves that bear it out
  | sample(AnimalId)  // all of an animal's marker results
  | reading(AnimalId, MarkerId)

// The entries that could each be the mistake behind a conflict.
pub fn suspects(herd: Herd, conflict: Conflict, limits: Limits) -> Set<Entry> {
  link = conflict.links[0]
  var found = Set.of(conflict.links.map(each => Entry.parent(each)))
  match conflict.reason {
    :unknown_tag | :ancestry_loop(_) | :crowded(_) | :markers(_) => {}
    :wrong_sex => found.extend([:sex(herd.known_parent(link))])
    :wrong_age
      | :tested_empty
      | :too_close(_)
      | :no_shared_day(_)
      | :dam_too_young(_)
      | :dam_events(_) => found.extend([:birth(link.calf)])
    :elsewhere => found.extend([:parent(Link { ..link, role: :dam }), :birth(link.calf)])
    :only_as_twin(siblings) => {
      found.extend([:birth(link.calf)])
      found.extend(
        siblings.map(other => Entry.twin_marks(min(link.calf, other), max(link.calf, other)))
      )
    }
    :crowded_group => found.extend(group_suspects(herd, conflict.links, limits))
  }

  grounds = grounds_of(herd, conflict, limits)
  for ground in grounds { found.extend(entries_behind(ground, grounds)) }

  found.retain(entry => could_settle(herd, conflict, entry, limits))
  found
}

// The twin column, and the dam's own dates, which a tie lists ahead of her calves'. As for a calf
// that clashes with a great many others, only the recorded dams are suspected in a large group.
fn group_suspects(herd: Herd, links: [Link], limits: Limits) -> List<Entry> {
  if links.size > most_listed { return [] }
  var found = List<Entry>()
  for at, link in links {
    for other in links[at + 1..] {
      if could_be_twins(herd.animals[link.calf].life.born, herd.animals[other.calf].life.born) {
        found.push(:twin_marks(link.calf, other.calf))
      }
    }

    grounds = age_grounds(herd, link, limits)
    found += grounds.flat_map(ground => entries_behind(ground, grounds))
  }

  found
}

fn entries_behind(ground: Ground, all: [Ground]) -> List<Entry> {
  match ground {
    :too_young(parent, _, _) => [:birth(parent)]
    :event(parent, event) => [:event(parent, event)]
    :dead(parent, _) => [:death(parent)]
    :sibling(other) => [:parent(Link { calf: other, role: :dam }), :birth(other)]
    :stay(animal, stay) => moves_to_meet(animal, stay, all)
    :marker(marker, animals) => {
      // A misreading could explain one marker that disagrees, but not several.
      readings = if all.size == 1 {
        animals.map(animal => Entry.reading(animal, marker))
      } else {
        []
      }

      animals.map(animal => Entry.sample(animal)) + readings
    }
  }
}

// A wrong or missing move only explains the calves of one paddock. Otherwise a bull's stay in the
// bull camp would take the blame for every wrong guess that names him.
fn moves_to_meet(animal: AnimalId, stay: Stay, grounds: [Ground]) -> List<Entry> {
  move = stay.move else return []
  grounds.filter_map(ground => {
    :stay(mate, theirs) = ground else return none
    paddock = try theirs.paddock()
    if mate == animal or paddock == move.paddock or not theirs.days.overlaps(stay.days) {
      return none
    }

    Entry.move(animal, move.line, paddock)
  })
}

// Parents are often a guess, and births an estimate. The rest is seen or measured.
fn base_trust(entry: Entry) -> Int {
  match entry {
    :parent(link) => if link.role is :sire { 2 } else { 3 }
    :twin_marks(_, _) => 4
    :birth(_) => 5
    :sex(_) => 6
    :death(_) | :event(_, _) | :move(_, _, _) | :later_move(_, _, _) | :sample(_) => 7
    :reading(_, _) => 9
  }
}

// The calves that bear out a bull's move, and the last day on which any of them could be born.
data Matings { count: Int, until: Int }

// What the rest of the records say in favor of each entry.
pub type Trust {
  extra: Map<Entry, Int> = Map(),
  matings: Map<Int, Matings> = Map(),  // by the line of movements.csv
  // How many more calves name each animal as the parent that suits its sex than as the other.
  sex_margins: Map<AnimalId, Int> = Map(),
}

pub fn Trust.new(herd: Herd, conflicts: [Conflict], limits: Limits) -> Trust {
  var doubted = Set<Link>(), failed_markers = Map<Link, Int>()
  for conflict in conflicts {
    doubted.extend(conflict.links)
    :markers(failed) = conflict.reason else continue
    for link in conflict.links { failed_markers[link] = failed.size }
  }

  var trust = Trust {}
  for link in herd.links() {
    parent = herd.parent(link) else continue
    suits_sex = herd.animals[parent].sex == link.role.sex
    trust.sex_margins.get_or_insert(parent, 0) += if suits_sex { 1 } else { -1 }

    backing = count_backing(herd.animals[link.calf].readings, herd.animals[parent].readings)
    trust.weigh_markers(link, parent, backing, failed_markers.get(link) else 0)
    if link.role is :sire and not doubted.has(link) {
      trust.weigh_mating(herd, link.calf, parent, limits)
    }
  }

  trust
}

pub fn Trust.of(self, entry: Entry) -> Int {
  if entry is :move(_, line, _) {
    return base_trust(entry) * (1 + (@matings.get(line)?.count else 0))
  }

  base_trust(entry) + (@extra.get(entry) else 0)
}

// The conflict's suspects, apart from a sex that the other records bear out. If the calf is later
// than all that bear a move out, the bull may also have moved on after them.
pub fn Trust.blamable(self, herd: Herd, conflict: Conflict, limits: Limits) -> Set<Entry> {
  var found = suspects(herd, conflict, limits)
  found.retain(entry => {
    :sex(id) = entry else return true
    @sex_margins[id] < 0 and not herd.animals[id].has_yard_record()
  })

  born = herd.animals[conflict.links[0].calf].life.born
  for entry in found.keys() {
    if entry is :move(id, line, instead)
        and @matings.get(line) is some(matings)
        and born.first > matings.until {
      found.add(:later_move(id, line, instead))
    }
  }

  found
}

fn Trust.raise(edit self, entry: Entry, points: Int) { @extra.get_or_insert(entry, 0) += points }

// Markers that agree back the parent, and also show that neither sample was mixed up.
fn Trust.weigh_markers(edit self, link: Link, parent: AnimalId, backing: Int, failed: Int) {
  if backing == 0 or failed > 1 { return }

  // A lone failure only looks like a misreading when a great many markers agree.
  points = min(if failed == 1 { backing / 10 } else { backing }, ample_backing)
  @raise(:parent(link), points)
  @raise(:sample(link.calf), points)
  @raise(:sample(parent), points)
}

// A bull's move is borne out by each calf whose dam was in the same paddock at conception.
fn Trust.weigh_mating(edit self, herd: Herd, calf: AnimalId, sire: AnimalId, limits: Limits) {
  dam = herd.parent(Link { calf, role: :dam }) else return
  born = herd.animals[calf].life.born
  window = conception_window(born, limits)
  for stay in herd.animals[sire].stays {
    if stay.move is some(move) and stay.is_shared(herd.animals[dam].stays, window) {
      edit matings = @matings.get_or_insert(move.line, Matings { count: 0, until: born.last })
      matings.count += 1
      matings.until = max(matings.until, born.last)
    }
  }
}
