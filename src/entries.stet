// The entries in the records that could be wrong.
import ./breeding { Limits, could_be_twins }
import ./conflicts { Conflict }
import ./corrections { could_settle }
import ./grounds { Ground, ParentRecords, grounds_of, most_listed }
import ./herd { AnimalId, Event, Herd, Link }
import ./markers { MarkerId }
import ./paddocks { PaddockId, Stay }

pub type Entry =
  | parent(Link)
  | twin_marks(AnimalId, AnimalId)  // that these two aren't marked as twins
  | birth(AnimalId)
  | sex(AnimalId)
  | death(AnimalId)
  | event(AnimalId, Event)
  | move(AnimalId, line: Int, instead: PaddockId)  // it was really in `instead`, then or later
  | sample(AnimalId)                               // all of an animal's marker results
  | reading(AnimalId, MarkerId)

// The entries that could each be the mistake behind a conflict.
pub fn suspected_entries(herd: Herd, conflict: Conflict, limits: Limits) -> Set<Entry> {
  link = conflict.links[0]
  var found = Set.of(conflict.links.map(each => Entry.parent(each)))
  match conflict.reason {
    :unknown_tag | :ancestry_loop(_) | :too_close_to_many(_) | :markers(_) => {}
    :wrong_sex => found.extend([:sex(herd.known_parent(link))])
    :outside_breeding_life
      | :tested_empty
      | :too_close(_)
      | :no_shared_day(_)
      | :dam_too_young(_)
      | :dam_events(_) => found.extend([:birth(link.calf)])
    :elsewhere => found.extend([:parent(Link { ..link, role: :dam }), :birth(link.calf)])
    :only_as_twin(siblings) => {
      found.extend([:birth(link.calf)])
      found.extend(
        siblings.map(other => Entry.twin_marks(min(link.calf, other), max(link.calf, other)))
      )
    }
    :crowded_group => found.extend(group_suspects(herd, conflict.links, limits))
  }

  grounds = grounds_of(herd, conflict, limits)
  for ground in grounds { found.extend(entries_behind(ground, grounds)) }

  found.retain(entry => could_settle(herd, conflict, entry, limits))
  found
}

// The twin column, and the dam's own dates, which a tie lists ahead of her calves'. As for a calf
// that clashes with a great many others, only the recorded dams are suspected in a large group.
fn group_suspects(herd: Herd, links: [Link], limits: Limits) -> List<Entry> {
  if links.size > most_listed { return [] }
  var found = List<Entry>()
  for at, link in links {
    for other in links[at + 1..] {
      if could_be_twins(herd.animals[link.calf].life.born, herd.animals[other.calf].life.born) {
        found.push(:twin_marks(link.calf, other.calf))
      }
    }

    grounds = ParentRecords(herd, link, limits).breeding_life_dates()
    found += grounds.flat_map(ground => entries_behind(ground, grounds))
  }

  found
}

fn entries_behind(ground: Ground, all: [Ground]) -> List<Entry> {
  match ground {
    :too_young(parent, _, _) => [:birth(parent)]
    :event(parent, event) => [:event(parent, event)]
    :dead(parent, _) => [:death(parent)]
    :sibling(other) => [:parent(Link { calf: other, role: :dam }), :birth(other)]
    :stay(animal, stay) => moves_to_meet(animal, stay, all)
    :marker(marker, animals) => {
      // A misreading could explain one marker that disagrees, but not several.
      readings = if all.size == 1 {
        animals.map(animal => Entry.reading(animal, marker))
      } else {
        []
      }

      animals.map(animal => Entry.sample(animal)) + readings
    }
  }
}

// A wrong or missing move only explains the calves of one paddock. Otherwise a bull's stay in the
// bull camp would take the blame for every wrong guess that names him.
fn moves_to_meet(animal: AnimalId, stay: Stay, grounds: [Ground]) -> List<Entry> {
  move = stay.move else return []
  grounds.filter_map(ground => {
    :stay(mate, theirs) = ground else return none
    paddock = try theirs.paddock()
    if mate == animal or paddock == move.paddock or not theirs.days.overlaps(stay.days) {
      return none
    }

    Entry.move(animal, move.line, paddock)
  })
}
