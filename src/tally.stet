// Picks suspects, the likeliest first, until every conflict is explained.
import ./blame { Blame }
import ./herd { Herd }
import ./needless { leave_out_needless }
import ./trust { Suspect, Trust }

// `involved` has each conflict's suspects. The result has the likeliest first, and any ties last.
pub fn explain_all(involved: [Set<Suspect>], herd: Herd, trust: Trust) -> List<Blame> {
  var tally = Tally(involved, trust), blames = List<Blame>()

  // Only a tie gives conflicts back, and fewer than it took, so this ends.
  while tally.unexplained.any((_, positions) => not positions.is_empty()) {
    blames += tally.blame_the_rest()
    orphans = leave_out_needless(edit blames, involved, herd, trust)
    tally.reopen(orphans)
  }

  blames.sorted_by(blame => blame.is_tie())
}

data Queued { suspect: Suspect, trust: Int, count: Int, order: Int }

// Compares conflicts explained for each point of trust, and then trust alone.
fn is_likelier(one: Queued, other: Queued) -> Bool {
  (one.count * other.trust, other.trust, other.order)
    > (other.count * one.trust, one.trust, one.order)
}

// Which conflicts are still to be explained, and by what.
type Tally { trust: read Trust, involved: [Set<Suspect>], unexplained: Map<Suspect, Set<Int>> }

fn Tally.new(involved: [Set<Suspect>], trust: Trust) -> Tally {
  var unexplained = Map<Suspect, Set<Int>>()
  for at, suspects in involved {
    for suspect in suspects { unexplained.get_or_insert(suspect, Set()).add(at) }
  }

  Tally { trust, involved, unexplained }
}

fn Tally.standing(self, suspect: Suspect) -> (Int, Int) {
  (@unexplained[suspect].size, @trust.of(suspect))
}

// This suspect, and those of the same standing that shared conflicts lead to.
fn Tally.equals_of(self, first: Suspect) -> Set<Suspect> {
  standing = @standing(first)
  var equals = Set.of([first]), waiting: List<Suspect> = [first], seen = Set<Int>()
  while waiting.pop() is some(suspect) {
    for at in @unexplained[suspect] {
      if not seen.add(at) { continue }
      for other in @involved[at] {
        if @standing(other) == standing and equals.add(other) { waiting.push(other) }
      }
    }
  }

  equals
}

// Whether the suspect explains a conflict that none of its equals does.
fn Tally.is_needed(self, suspect: Suspect, equals: Set<Suspect>) -> Bool {
  @unexplained[suspect].any(
    at => @involved[at].all(other => other == suspect or not equals.has(other))
  )
}

fn Tally.blame(edit self, suspects: [Suspect]) -> Blame {
  count = @unexplained[suspects[0]].size
  explains = Set.of(suspects.flat_map(suspect => @unexplained[suspect].keys())).keys().sorted()
  for at in explains {
    for suspect in @involved[at] { _ = @unexplained[suspect].swap_remove(at) }
  }

  Blame { suspects, count, explains }
}

// Takes the likeliest suspect, sets aside the conflicts that it explains, and repeats until none
// are left.
fn Tally.blame_the_rest(edit self) -> List<Blame> {
  var queue = Heap<Queued>(), blames = List<Blame>()
  for suspect, _ in @unexplained {
    (count, trust) = @standing(suspect)
    queue.push(Queued { suspect, trust, count, order: queue.size }, is_likelier)
  }

  while queue.pop(is_likelier) is some(next) {
    count = @unexplained[next.suspect].size
    if count == 0 { continue }

    // A count only ever falls, so it's enough to bring one up to date when it reaches the front.
    queue.push(Queued { ..next, count }, is_likelier)
    if count < next.count { continue }

    // Equals are judged together, or the order of the rows would choose between them.
    equals = @equals_of(next.suspect)
    needed = equals.keys().filter(suspect => @is_needed(suspect, equals))
    if needed.is_empty() { blames.push(@blame(equals.keys())) }
    for suspect in needed { blames.push(@blame([suspect])) }
  }

  blames
}

// Takes the positions of conflicts that have lost their blame.
fn Tally.reopen(edit self, positions: [Int]) {
  for at in positions {
    for suspect in @involved[at] { @unexplained[suspect].add(at) }
  }
}
