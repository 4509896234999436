// Chooses the entries that are most likely to be wrong.
import ./breeding { Limits }
import ./conflicts { Conflict }
import ./entries { Entry }
import ./evidence { describe_entry }
import ./herd { Herd, Link }
import ./trust { Trust }

pub data Blame {
  entry: Entry,
  ties: List<Entry>,    // the other entries that are just as likely
  count: Int,           // how many conflicts each of them explains
  explains: List<Int>,  // the positions of the conflicts that any of them explains
}

fn Blame.entries(self) -> List<Entry> { [@entry] + @ties }

// The recorded parents among the entries that are blamed.
pub fn Blame.links(self) -> List<Link> {
  @entries().filter_map(entry => if entry is :parent(link) { link } else { none })
}

data Suspect { entry: Entry, trust: Int, count: Int, order: Int }

// Compares conflicts explained for each point of trust, and then trust alone.
fn is_likelier(one: Suspect, other: Suspect) -> Bool {
  (one.count * other.trust, other.trust, other.order)
    > (other.count * one.trust, one.trust, one.order)
}

// Which conflicts are still to be explained, and by what.
type Tally {
  trust: Trust,
  involved: List<Set<Entry>>,  // each conflict's suspects
  unexplained: Map<Entry, Set<Int>>,
}

fn Tally.new(herd: Herd, conflicts: [Conflict], limits: Limits, spared: Set<Entry>) -> Tally {
  trust = Trust(herd, conflicts, limits)
  involved = conflicts.map(conflict => trust.blamable(herd, conflict, limits).difference(spared))
  var unexplained = Map<Entry, Set<Int>>()
  for at, entries in involved {
    for entry in entries { unexplained.get_or_insert(entry, Set()).add(at) }
  }

  Tally { trust, involved, unexplained }
}

fn Tally.standing(self, entry: Entry) -> (Int, Int) { (@unexplained[entry].size, @trust.of(entry)) }

// This entry, and those of the same standing that shared conflicts lead to.
fn Tally.equals_of(self, first: Entry) -> Set<Entry> {
  standing = @standing(first)
  var equals = Set.of([first]), waiting: List<Entry> = [first], seen = Set<Int>()
  while waiting.pop() is some(entry) {
    for at in @unexplained[entry] {
      if not seen.add(at) { continue }
      for other in @involved[at] {
        if @standing(other) == standing and equals.add(other) { waiting.push(other) }
      }
    }
  }

  equals
}

// Whether the entry explains a conflict that none of its equals does.
fn Tally.is_needed(self, entry: Entry, equals: Set<Entry>) -> Bool {
  @unexplained[entry].any(at => @involved[at].all(other => other == entry or not equals.has(other)))
}

fn Tally.blame(edit self, tied: [Entry]) -> Blame {
  count = @unexplained[tied[0]].size
  explains = Set.of(tied.flat_map(entry => @unexplained[entry].keys())).keys().sorted()
  for at in explains {
    for entry in @involved[at] { _ = @unexplained[entry].swap_remove(at) }
  }

  Blame { entry: tied[0], ties: tied[1..], count, explains }
}

// Takes the likeliest entry, sets aside the conflicts that it explains, and repeats until none are
// left.
fn Tally.blame_the_rest(edit self) -> List<Blame> {
  var queue = Heap<Suspect>(), blames = List<Blame>()
  for entry, _ in @unexplained {
    (count, trust) = @standing(entry)
    queue.push(Suspect { entry, trust, count, order: queue.size }, is_likelier)
  }

  while queue.pop(is_likelier) is some(suspect) {
    count = @unexplained[suspect.entry].size
    if count == 0 { continue }

    // A count only ever falls, so it's enough to bring one up to date when it reaches the front.
    queue.push(Suspect { ..suspect, count }, is_likelier)
    if count < suspect.count { continue }

    // Equals are judged together, or the order of the rows would choose between them.
    equals = @equals_of(suspect.entry)
    needed = equals.keys().filter(entry => @is_needed(entry, equals))
    if needed.is_empty() { blames.push(@blame(equals.keys())) }
    for entry in needed { blames.push(@blame([entry])) }
  }

  blames
}

// The positions of the blames, with the first to be left out last. Among those that are trusted
// alike, the order of the rows mustn't choose.
fn Tally.by_trust(self, herd: Herd, blames: [Blame]) -> List<Int> {
  var parts = Map<Entry, Int>()
  for entries in @involved {
    for entry in entries { parts.increment(entry) }
  }

  keys = blames.map(blame => {
    entry = blame.entry
    (@trust.of(entry), not blame.ties.is_empty(), -parts[entry], describe_entry(herd, entry))
  })

  List.filled_by(blames.size, rank => rank).sorted_by(rank => keys[rank])
}

// The first blame that explains the conflict, among the `untied` ones other than this `rank`.
fn Tally.heir_to(self, at: Int, rank: Int, untied: Map<Entry, Int>) -> Int? {
  @involved[at].filter_map(entry => untied.get(entry)).filter(other => other != rank).min()
}

// Leaves out each blame with an entry that explains nothing but what other untied ones do, and
// gives them its conflicts. Any that only the rest of its tie explained become unexplained again.
fn Tally.leave_out_needless(edit self, herd: Herd, edit blames: List<Blame>) {
  var untied = Map<Entry, Int>()
  for rank, blame in blames {
    if blame.ties.is_empty() { untied[blame.entry] = rank }
  }

  for rank in reverse @by_trust(herd, blames) {
    own = blames[rank].explains.filter(at => @heir_to(at, rank, untied) is none)
    needed = Set.of(own.flat_map(at => @involved[at].keys()))
    if blames[rank].entries().all(entry => needed.has(entry)) { continue }

    _ = untied.swap_remove(blames[rank].entry)
    for at in replace(edit blames[rank].explains, []) {
      if @heir_to(at, rank, untied) is some(heir) {
        blames[heir].explains.push(at)
        blames[heir].count += 1
      } else {
        for entry in @involved[at] { @unexplained[entry].add(at) }
      }
    }
  }

  blames.retain(blame => not blame.explains.is_empty())
  for edit blame in blames { blame.explains.sort() }
}

fn blame_all(
  herd: Herd,
  conflicts: [Conflict],
  limits: Limits,
  spared: Set<Entry> = Set(),
) -> List<Blame> {
  var tally = Tally(herd, conflicts, limits, spared), blames = List<Blame>()

  // Only a tie gives conflicts back, and fewer than it took, so this ends.
  while tally.unexplained.any((_, positions) => not positions.is_empty()) {
    blames += tally.blame_the_rest()
    tally.leave_out_needless(herd, edit blames)
  }

  blames.sorted_by(blame => not blame.ties.is_empty())
}

fn has_pregnant_sire(herd: Herd, conflict: Conflict) -> Bool {
  conflict.reason is :wrong_sex
    and not herd.animals[herd.known_parent(conflict.links[0])].pregnant_tests.is_empty()
}

// The result has the likeliest first, and any ties last.
pub fn assign_blame(herd: Herd, conflicts: [Conflict], limits: Limits) -> List<Blame> {
  blames = blame_all(herd, conflicts, limits)
  if not conflicts.any(conflict => has_pregnant_sire(herd, conflict)) { return blames }

  // Testing pregnant keeps a cow's sex from being blamed. The blame that then falls elsewhere
  // mustn't reach a parent who'd otherwise be in no doubt.
  var untested = herd
  for edit animal in untested.animals { animal.pregnant_tests.clear() }

  var doubted = Set.of(conflicts.flat_map(conflict => conflict.links))
  doubted.extend(blame_all(untested, conflicts, limits).flat_map(blame => blame.links()))
  if blames.all(blame => blame.links().all(link => doubted.has(link))) { return blames }

  spared = herd.links().filter(link => not doubted.has(link)).map(link => Entry.parent(link))
  blame_all(herd, conflicts, limits, Set.of(spared))
}
