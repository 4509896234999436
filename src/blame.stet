// Chooses the entries that are most likely to be wrong.
import ./breeding { Limits }
import ./conflicts { Conflict }
import ./entries { Entry, suspected_entries }
import ./herd { Herd, Link }
import ./needless { leave_out_needless }
import ./trust { Suspect, Trust }

pub data Blame {
  suspects: List<Suspect>,  // just one, or several that are as likely as each other
  count: Int,               // how many conflicts each of them explains
  explains: List<Int>,      // the positions of the conflicts that any of them explains
}

pub fn Blame.is_tie(self) -> Bool { @suspects.size > 1 }

pub fn Blame.entries(self) -> List<Entry> { @suspects.map(suspect => suspect.entry) }

// The recorded parents among the entries that are blamed.
pub fn Blame.links(self) -> List<Link> {
  @entries().filter_map(entry => if entry is :parent(link) { link } else { none })
}

data Queued { suspect: Suspect, trust: Int, count: Int, order: Int }

// Compares conflicts explained for each point of trust, and then trust alone.
fn is_likelier(one: Queued, other: Queued) -> Bool {
  (one.count * other.trust, other.trust, other.order)
    > (other.count * one.trust, one.trust, one.order)
}

// Which conflicts are still to be explained, and by what.
type Tally {
  trust: Trust,
  involved: List<Set<Suspect>>,  // each conflict's suspects
  unexplained: Map<Suspect, Set<Int>>,
}

// The suspects that could be blamed for each conflict.
pub fn line_up(
  herd: Herd,
  conflicts: [Conflict],
  trust: Trust,
  limits: Limits,
) -> List<Set<Suspect>> {
  conflicts.map(conflict => {
    entries =
      suspected_entries(herd, conflict, limits).filter(entry => not trust.confirms(herd, entry))
    Set.of(trust.ways_to_weigh(entries, herd.animals[conflict.links[0].calf].life.born))
  })
}

fn Tally.new(herd: Herd, conflicts: [Conflict], limits: Limits, spared: Set<Entry>) -> Tally {
  trust = Trust(herd, conflicts, limits)
  involved = line_up(herd, conflicts, trust, limits)
    .map(suspects => suspects.filter(suspect => not spared.has(suspect.entry)))
  var unexplained = Map<Suspect, Set<Int>>()
  for at, suspects in involved {
    for suspect in suspects { unexplained.get_or_insert(suspect, Set()).add(at) }
  }

  Tally { trust, involved, unexplained }
}

fn Tally.standing(self, suspect: Suspect) -> (Int, Int) {
  (@unexplained[suspect].size, @trust.of(suspect))
}

// This suspect, and those of the same standing that shared conflicts lead to.
fn Tally.equals_of(self, first: Suspect) -> Set<Suspect> {
  standing = @standing(first)
  var equals = Set.of([first]), waiting: List<Suspect> = [first], seen = Set<Int>()
  while waiting.pop() is some(suspect) {
    for at in @unexplained[suspect] {
      if not seen.add(at) { continue }
      for other in @involved[at] {
        if @standing(other) == standing and equals.add(other) { waiting.push(other) }
      }
    }
  }

  equals
}

// Whether the suspect explains a conflict that none of its equals does.
fn Tally.is_needed(self, suspect: Suspect, equals: Set<Suspect>) -> Bool {
  @unexplained[suspect].any(
    at => @involved[at].all(other => other == suspect or not equals.has(other))
  )
}

fn Tally.blame(edit self, suspects: [Suspect]) -> Blame {
  count = @unexplained[suspects[0]].size
  explains = Set.of(suspects.flat_map(suspect => @unexplained[suspect].keys())).keys().sorted()
  for at in explains {
    for suspect in @involved[at] { _ = @unexplained[suspect].swap_remove(at) }
  }

  Blame { suspects, count, explains }
}

// Takes the likeliest suspect, sets aside the conflicts that it explains, and repeats until none
// are left.
fn Tally.blame_the_rest(edit self) -> List<Blame> {
  var queue = Heap<Queued>(), blames = List<Blame>()
  for suspect, _ in @unexplained {
    (count, trust) = @standing(suspect)
    queue.push(Queued { suspect, trust, count, order: queue.size }, is_likelier)
  }

  while queue.pop(is_likelier) is some(next) {
    count = @unexplained[next.suspect].size
    if count == 0 { continue }

    // A count only ever falls, so it's enough to bring one up to date when it reaches the front.
    queue.push(Queued { ..next, count }, is_likelier)
    if count < next.count { continue }

    // Equals are judged together, or the order of the rows would choose between them.
    equals = @equals_of(next.suspect)
    needed = equals.keys().filter(suspect => @is_needed(suspect, equals))
    if needed.is_empty() { blames.push(@blame(equals.keys())) }
    for suspect in needed { blames.push(@blame([suspect])) }
  }

  blames
}

// Takes the positions of conflicts that have lost their blame.
fn Tally.reopen(edit self, positions: [Int]) {
  for at in positions {
    for suspect in @involved[at] { @unexplained[suspect].add(at) }
  }
}

fn blame_all(
  herd: Herd,
  conflicts: [Conflict],
  limits: Limits,
  spared: Set<Entry> = Set(),
) -> List<Blame> {
  var tally = Tally(herd, conflicts, limits, spared), blames = List<Blame>()

  // Only a tie gives conflicts back, and fewer than it took, so this ends.
  while tally.unexplained.any((_, positions) => not positions.is_empty()) {
    blames += tally.blame_the_rest()
    orphans = leave_out_needless(edit blames, tally.involved, herd, tally.trust)
    tally.reopen(orphans)
  }

  blames.sorted_by(blame => blame.is_tie())
}

fn has_pregnant_sire(herd: Herd, conflict: Conflict) -> Bool {
  conflict.reason is :wrong_sex
    and not herd.animals[herd.known_parent(conflict.links[0])].pregnant_tests.is_empty()
}

// The result has the likeliest first, and any ties last.
pub fn assign_blame(herd: Herd, conflicts: [Conflict], limits: Limits) -> List<Blame> {
  blames = blame_all(herd, conflicts, limits)
  if not conflicts.any(conflict => has_pregnant_sire(herd, conflict)) { return blames }

  // Testing pregnant keeps a cow's sex from being blamed. The blame that then falls elsewhere
  // mustn't reach a parent who'd otherwise be in no doubt.
  var untested = herd
  for edit animal in untested.animals { animal.pregnant_tests.clear() }

  var doubted = Set.of(conflicts.flat_map(conflict => conflict.links))
  doubted.extend(blame_all(untested, conflicts, limits).flat_map(blame => blame.links()))
  if blames.all(blame => blame.links().all(link => doubted.has(link))) { return blames }

  spared = herd.links().filter(link => not doubted.has(link)).map(link => Entry.parent(link))
  blame_all(herd, conflicts, limits, Set.of(spared))
}
