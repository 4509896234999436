// Chooses the entries that are most likely to be wrong.
import ./breeding { Limits }
import ./conflicts { Conflict }
import ./entries { Entry, suspected_entries }
import ./evidence { describe_entry }
import ./herd { Herd, Link }
import ./trust { Suspect, Trust }

pub data Blame {
  suspects: List<Suspect>,  // just one, or several that are as likely as each other
  count: Int,               // how many conflicts each of them explains
  explains: List<Int>,      // the positions of the conflicts that any of them explains
}

pub fn Blame.is_tie(self) -> Bool { @suspects.size > 1 }

pub fn Blame.entries(self) -> List<Entry> { @suspects.map(suspect => suspect.entry) }

// The recorded parents among the entries that are blamed.
pub fn Blame.links(self) -> List<Link> {
  @entries().filter_map(entry => if entry is :parent(link) { link } else { none })
}

data Queued { suspect: Suspect, trust: Int, count: Int, order: Int }

// Compares conflicts explained for each point of trust, and then trust alone.
fn is_likelier(one: Queued, other: Queued) -> Bool {
  (one.count * other.trust, other.trust, other.order)
    > (other.count * one.trust, one.trust, one.order)
}

// Which conflicts are still to be explained, and by what.
type Tally {
  trust: Trust,
  involved: List<Set<Suspect>>,  // each conflict's suspects
  unexplained: Map<Suspect, Set<Int>>,
}

// The suspects that could be blamed for each conflict.
pub fn line_up(
  herd: Herd,
  conflicts: [Conflict],
  trust: Trust,
  limits: Limits,
) -> List<Set<Suspect>> {
  conflicts.map(conflict => {
    entries =
      suspected_entries(herd, conflict, limits).filter(entry => not trust.confirms(herd, entry))
    Set.of(trust.ways_to_weigh(entries, herd.animals[conflict.links[0].calf].life.born))
  })
}

fn Tally.new(herd: Herd, conflicts: [Conflict], limits: Limits, spared: Set<Entry>) -> Tally {
  trust = Trust(herd, conflicts, limits)
  involved = line_up(herd, conflicts, trust, limits)
    .map(suspects => suspects.filter(suspect => not spared.has(suspect.entry)))
  var unexplained = Map<Suspect, Set<Int>>()
  for at, suspects in involved {
    for suspect in suspects { unexplained.get_or_insert(suspect, Set()).add(at) }
  }

  Tally { trust, involved, unexplained }
}

fn Tally.standing(self, suspect: Suspect) -> (Int, Int) {
  (@unexplained[suspect].size, @trust.of(suspect))
}

// This suspect, and those of the same standing that shared conflicts lead to.
fn Tally.equals_of(self, first: Suspect) -> Set<Suspect> {
  standing = @standing(first)
  var equals = Set.of([first]), waiting: List<Suspect> = [first], seen = Set<Int>()
  while waiting.pop() is some(suspect) {
    for at in @unexplained[suspect] {
      if not seen.add(at) { continue }
      for other in @involved[at] {
        if @standing(other) == standing and equals.add(other) { waiting.push(other) }
      }
    }
  }

  equals
}

// Whether the suspect explains a conflict that none of its equals does.
fn Tally.is_needed(self, suspect: Suspect, equals: Set<Suspect>) -> Bool {
  @unexplained[suspect].any(
    at => @involved[at].all(other => other == suspect or not equals.has(other))
  )
}

fn Tally.blame(edit self, suspects: [Suspect]) -> Blame {
  count = @unexplained[suspects[0]].size
  explains = Set.of(suspects.flat_map(suspect => @unexplained[suspect].keys())).keys().sorted()
  for at in explains {
    for suspect in @involved[at] { _ = @unexplained[suspect].swap_remove(at) }
  }

  Blame { suspects, count, explains }
}

// Takes the likeliest suspect, sets aside the conflicts that it explains, and repeats until none
// are left.
fn Tally.blame_the_rest(edit self) -> List<Blame> {
  var queue = Heap<Queued>(), blames = List<Blame>()
  for suspect, _ in @unexplained {
    (count, trust) = @standing(suspect)
    queue.push(Queued { suspect, trust, count, order: queue.size }, is_likelier)
  }

  while queue.pop(is_likelier) is some(next) {
    count = @unexplained[next.suspect].size
    if count == 0 { continue }

    // A count only ever falls, so it's enough to bring one up to date when it reaches the front.
    queue.push(Queued { ..next, count }, is_likelier)
    if count < next.count { continue }

    // Equals are judged together, or the order of the rows would choose between them.
    equals = @equals_of(next.suspect)
    needed = equals.keys().filter(suspect => @is_needed(suspect, equals))
    if needed.is_empty() { blames.push(@blame(equals.keys())) }
    for suspect in needed { blames.push(@blame([suspect])) }
  }

  blames
}

// The positions of the blames, with the first to be left out last. Among those that are trusted
// alike, the order of the rows mustn't choose.
fn Tally.by_trust(self, herd: Herd, blames: [Blame]) -> List<Int> {
  var parts = Map<Suspect, Int>()
  for suspects in @involved {
    for suspect in suspects { parts.increment(suspect) }
  }

  keys = blames.map(blame => {
    first = blame.suspects[0]
    (@trust.of(first), blame.is_tie(), -parts[first], describe_entry(herd, first.entry))
  })

  List.filled_by(blames.size, rank => rank).sorted_by(rank => keys[rank])
}

// The first blame that explains the conflict, among the `untied` ones other than this `rank`.
fn Tally.heir_to(self, at: Int, rank: Int, untied: Map<Suspect, Int>) -> Int? {
  @involved[at].filter_map(suspect => untied.get(suspect)).filter(other => other != rank).min()
}

// Leaves out each blame with an entry that explains nothing but what other untied ones do, and
// gives them its conflicts. Any that only the rest of its tie explained become unexplained again.
fn Tally.leave_out_needless(edit self, herd: Herd, edit blames: List<Blame>) {
  var untied = Map<Suspect, Int>()
  for rank, blame in blames {
    if blame.suspects is [only] { untied[only] = rank }
  }

  for rank in reverse @by_trust(herd, blames) {
    own = blames[rank].explains.filter(at => @heir_to(at, rank, untied) is none)
    needed = Set.of(own.flat_map(at => @involved[at].keys()))
    if blames[rank].suspects.all(suspect => needed.has(suspect)) { continue }

    _ = untied.swap_remove(blames[rank].suspects[0])
    for at in replace(edit blames[rank].explains, []) {
      if @heir_to(at, rank, untied) is some(heir) {
        blames[heir].explains.push(at)
        blames[heir].count += 1
      } else {
        for suspect in @involved[at] { @unexplained[suspect].add(at) }
      }
    }
  }

  blames.retain(blame => not blame.explains.is_empty())
  for edit blame in blames { blame.explains.sort() }
}

fn blame_all(
  herd: Herd,
  conflicts: [Conflict],
  limits: Limits,
  spared: Set<Entry> = Set(),
) -> List<Blame> {
  var tally = Tally(herd, conflicts, limits, spared), blames = List<Blame>()

  // Only a tie gives conflicts back, and fewer than it took, so this ends.
  while tally.unexplained.any((_, positions) => not positions.is_empty()) {
    blames += tally.blame_the_rest()
    tally.leave_out_needless(herd, edit blames)
  }

  blames.sorted_by(blame => blame.is_tie())
}

fn has_pregnant_sire(herd: Herd, conflict: Conflict) -> Bool {
  conflict.reason is :wrong_sex
    and not herd.animals[herd.known_parent(conflict.links[0])].pregnant_tests.is_empty()
}

// The result has the likeliest first, and any ties last.
pub fn assign_blame(herd: Herd, conflicts: [Conflict], limits: Limits) -> List<Blame> {
  blames = blame_all(herd, conflicts, limits)
  if not conflicts.any(conflict => has_pregnant_sire(herd, conflict)) { return blames }

  // Testing pregnant keeps a cow's sex from being blamed. The blame that then falls elsewhere
  // mustn't reach a parent who'd otherwise be in no doubt.
  var untested = herd
  for edit animal in untested.animals { animal.pregnant_tests.clear() }

  var doubted = Set.of(conflicts.flat_map(conflict => conflict.links))
  doubted.extend(blame_all(untested, conflicts, limits).flat_map(blame => blame.links()))
  if blames.all(blame => blame.links().all(link => doubted.has(link))) { return blames }

  spared = herd.links().filter(link => not doubted.has(link)).map(link => Entry.parent(link))
  blame_all(herd, conflicts, limits, Set.of(spared))
}
