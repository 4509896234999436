// Chooses the entries that are most likely to be wrong.
import ./breeding { Limits }
import ./conflicts { Conflict }
import ./entries { Entry, Trust, suspects }
import ./herd { Herd, Link }

pub data Blame {
  entry: Entry,
  explains: List<Int>,  // positions in the list of conflicts
  ties: List<Entry>,    // the other entries that explain the same, and are trusted no more
}

// The recorded parents among the entries that are blamed.
pub fn Blame.links(self) -> List<Link> {
  ([@entry] + @ties).filter_map(entry => if entry is :parent(link) { link } else { none })
}

data Suspect { entry: Entry, trust: Int, count: Int, order: Int }

// Compares conflicts explained for each point of trust.
fn is_likelier(one: Suspect, other: Suspect) -> Bool {
  (one.count * other.trust, other.order) > (other.count * one.trust, one.order)
}

// Takes the likeliest entry, sets aside the conflicts that it explains, and repeats until none are
// left. The result has the likeliest first, and any that had to break a tie last.
pub fn assign_blame(herd: Herd, conflicts: [Conflict], limits: Limits) -> List<Blame> {
  trust = Trust(herd, conflicts, limits)
  involved = conflicts.map(conflict => suspects(herd, conflict, limits))
  var conflicts_of = Map<Entry, List<Int>>()
  for at, entries in involved {
    for entry in entries { conflicts_of.get_or_insert(entry, []).push(at) }
  }

  var queue = Heap<Suspect>()
  for entry, positions in conflicts_of {
    suspect = Suspect { entry, trust: trust.of(entry), count: positions.size, order: queue.size }
    queue.push(suspect, is_likelier)
  }

  var is_explained = List.filled(conflicts.size, false), blames = List<Blame>()
  while queue.pop(is_likelier) is some(suspect) {
    explains = conflicts_of[suspect.entry].filter(at => not is_explained[at])
    if explains.is_empty() { continue }

    // A count only ever falls, so it's enough to bring one up to date when it reaches the front.
    if explains.size < suspect.count {
      queue.push(Suspect { ..suspect, count: explains.size }, is_likelier)
      continue
    }

    for at in explains { is_explained[at] = true }
    ties = involved[explains[0]].keys().filter(other => {
      other != suspect.entry
        and trust.of(other) == suspect.trust
        and explains.all(at => involved[at].has(other))
    })

    blames.push(Blame { entry: suspect.entry, explains, ties })
  }

  blames.sorted_by(blame => not blame.ties.is_empty())
}
