// Chooses the entries that are most likely to be wrong.
import ./breeding { Limits }
import ./conflicts { Conflict }
import ./entries { Entry, Trust }
import ./herd { Herd, Link }

pub data Blame {
  entry: Entry,
  ties: List<Entry>,    // the other entries that are just as likely
  count: Int,           // how many conflicts each of them explains
  explains: List<Int>,  // the positions of the conflicts that any of them explains
}

// The recorded parents among the entries that are blamed.
pub fn Blame.links(self) -> List<Link> {
  ([@entry] + @ties).filter_map(entry => if entry is :parent(link) { link } else { none })
}

data Suspect { entry: Entry, trust: Int, count: Int, order: Int }

// Compares conflicts explained for each point of trust, and then trust alone.
fn is_likelier(one: Suspect, other: Suspect) -> Bool {
  (one.count * other.trust, other.trust, other.order)
    > (other.count * one.trust, one.trust, one.order)
}

// Which conflicts are still to be explained, and by what.
type Tally {
  trust: Trust,
  involved: List<Set<Entry>>,  // each conflict's suspects
  unexplained: Map<Entry, Set<Int>>,
}

fn Tally.new(herd: Herd, conflicts: [Conflict], limits: Limits) -> Tally {
  trust = Trust(herd, conflicts, limits)
  involved = conflicts.map(conflict => trust.blamable(herd, conflict, limits))
  var unexplained = Map<Entry, Set<Int>>()
  for at, entries in involved {
    for entry in entries { unexplained.get_or_insert(entry, Set()).add(at) }
  }

  Tally { trust, involved, unexplained }
}

fn Tally.standing(self, entry: Entry) -> (Int, Int) { (@unexplained[entry].size, @trust.of(entry)) }

// This entry, and those of the same standing that shared conflicts lead to.
fn Tally.equals_of(self, first: Entry) -> Set<Entry> {
  standing = @standing(first)
  var equals = Set.of([first]), waiting: List<Entry> = [first], seen = Set<Int>()
  while waiting.pop() is some(entry) {
    for at in @unexplained[entry] {
      if not seen.add(at) { continue }
      for other in @involved[at] {
        if @standing(other) == standing and equals.add(other) { waiting.push(other) }
      }
    }
  }

  equals
}

// Whether the entry explains a conflict that none of its equals does.
fn Tally.is_needed(self, entry: Entry, equals: Set<Entry>) -> Bool {
  @unexplained[entry].any(at => @involved[at].all(other => other == entry or not equals.has(other)))
}

fn Tally.blame(edit self, tied: [Entry]) -> Blame {
  count = @unexplained[tied[0]].size
  explains = Set.of(tied.flat_map(entry => @unexplained[entry].keys())).keys().sorted()
  for at in explains {
    for entry in @involved[at] { _ = @unexplained[entry].swap_remove(at) }
  }

  Blame { entry: tied[0], ties: tied[1..], count, explains }
}

// Takes the likeliest entry, sets aside the conflicts that it explains, and repeats until none are
// left. The result has the likeliest first, and any ties last.
pub fn assign_blame(herd: Herd, conflicts: [Conflict], limits: Limits) -> List<Blame> {
  var tally = Tally(herd, conflicts, limits), queue = Heap<Suspect>(), blames = List<Blame>()
  for entry, _ in tally.unexplained {
    (count, trust) = tally.standing(entry)
    queue.push(Suspect { entry, trust, count, order: queue.size }, is_likelier)
  }

  while queue.pop(is_likelier) is some(suspect) {
    count = tally.unexplained[suspect.entry].size
    if count == 0 { continue }

    // A count only ever falls, so it's enough to bring one up to date when it reaches the front.
    queue.push(Suspect { ..suspect, count }, is_likelier)
    if count < suspect.count { continue }

    // Equals are judged together, or the order of the rows would choose between them.
    equals = tally.equals_of(suspect.entry)
    needed = equals.keys().filter(entry => tally.is_needed(entry, equals))
    if needed.is_empty() { blames.push(tally.blame(equals.keys())) }
    for entry in needed { blames.push(tally.blame([entry])) }
  }

  blames.sorted_by(blame => not blame.ties.is_empty())
}
