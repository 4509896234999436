// Leaves out the blames that the others make needless.
import ./blame { Blame }
import ./evidence { describe_entry }
import ./herd { Herd }
import ./trust { Suspect, Trust }

// `involved` has each conflict's suspects. This returns the positions of the conflicts that are
// left with no blame, which only happens when a tie is left out.
pub fn leave_out_needless(
  edit blames: List<Blame>,
  involved: [Set<Suspect>],
  herd: Herd,
  trust: Trust,
) -> List<Int> {
  var heirs = Heirs(blames, involved), orphans = List<Int>()
  for rank in most_trusted_first(blames, involved, herd, trust) {
    if is_needless(blames[rank], rank, heirs) { orphans += heirs.take_over(edit blames, rank) }
  }

  blames.retain(blame => not blame.explains.is_empty())
  for edit blame in blames { blame.explains.sort() }
  orphans
}

// The ranks of the blames, which are their positions. Among those that are trusted alike, the order
// of the rows mustn't choose.
fn most_trusted_first(
  blames: [Blame],
  involved: [Set<Suspect>],
  herd: Herd,
  trust: Trust,
) -> List<Int> {
  var parts = Map<Suspect, Int>()
  for suspects in involved {
    for suspect in suspects { parts.increment(suspect) }
  }

  keys = blames.map(blame => {
    first = blame.suspects[0]
    (trust.of(first), blame.is_tie(), -parts[first], describe_entry(herd, first.entry))
  })

  List.filled_by(blames.size, rank => rank).sorted_by(rank => keys[rank]).reversed()
}

// The blames that can take over another's conflicts: those that aren't ties, and aren't left out.
type Heirs { ranks: Map<Suspect, Int>, involved: [Set<Suspect>] }

fn Heirs.new(blames: [Blame], involved: [Set<Suspect>]) -> Heirs {
  from involved

  var ranks = Map<Suspect, Int>()
  for rank, blame in blames {
    if blame.suspects is [only] { ranks[only] = rank }
  }

  Heirs { ranks, involved }
}

// The rank of the first heir that explains the conflict, other than the blame that holds it now.
fn Heirs.first_for(self, at: Int, holder: Int) -> Int? {
  @involved[at].filter_map(suspect => @ranks.get(suspect)).filter(rank => rank != holder).min()
}

// Whether one of the blame's suspects explains nothing but what the other heirs do.
fn is_needless(blame: Blame, rank: Int, heirs: Heirs) -> Bool {
  own = blame.explains.filter(at => heirs.first_for(at, rank) is none)
  needed = Set.of(own.flat_map(at => heirs.involved[at].keys()))
  not blame.suspects.all(suspect => needed.has(suspect))
}

// Empties a blame, and gives each of its conflicts to an heir. It returns those that have none.
fn Heirs.take_over(edit self, edit blames: List<Blame>, rank: Int) -> List<Int> {
  _ = @ranks.swap_remove(blames[rank].suspects[0])
  var orphans = List<Int>()
  for at in replace(edit blames[rank].explains, []) {
    if @first_for(at, rank) is some(heir) {
      blames[heir].explains.push(at)
      blames[heir].count += 1
    } else {
      orphans.push(at)
    }
  }

  orphans
}
