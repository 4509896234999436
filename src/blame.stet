// Chooses the entries that are most likely to be wrong.
import ./breeding { Limits }
import ./conflicts { Conflict }
import ./entries { Entry, suspected_entries }
import ./herd { Herd, Link }
import ./tally { explain_all }
import ./trust { Confirmation, Suspect, Trust }

pub data Blame {
  suspects: List<Suspect>,  // just one, or several that are as likely as each other
  count: Int,               // how many conflicts each of them explains
  explains: List<Int>,      // the positions of the conflicts that any of them explains
}

pub fn Blame.is_tie(self) -> Bool { @suspects.size > 1 }

pub fn Blame.entries(self) -> List<Entry> { @suspects.map(suspect => suspect.entry) }

// The recorded parents among the entries that are blamed.
pub fn Blame.links(self) -> List<Link> {
  @entries().filter_map(entry => if entry is :parent(link) { link } else { none })
}

// The result has the likeliest first, and any ties last.
pub fn assign_blame(herd: Herd, conflicts: [Conflict], limits: Limits) -> List<Blame> {
  lineup = Lineup(herd, conflicts, limits)
  blames = lineup.blame_without(herd, entry => lineup.confirmed.has(entry))

  // A pregnant test mustn't raise a doubt, so the blame is chosen again if it reaches a protected
  // parent. They can't be left out from the start, since even one that ends up needless affects how
  // the others are ranked.
  protected = lineup.protected_parents(herd, conflicts)
  if not blames.any(blame => blame.entries().any(entry => protected.has(entry))) { return blames }
  lineup.blame_without(herd, entry => lineup.confirmed.has(entry) or protected.has(entry))
}

// Each conflict's suspects, and what the other records say for them.
type Lineup {
  suspects: List<List<Suspect>>,
  trust: Trust,
  confirmed: Map<Entry, Confirmation>,  // the sexes among the suspects that are never blamed
}

fn Lineup.new(herd: Herd, conflicts: [Conflict], limits: Limits) -> Lineup {
  trust = Trust(herd, conflicts, limits)
  var suspects = List<List<Suspect>>(), confirmed = Map<Entry, Confirmation>()
  for conflict in conflicts {
    entries = suspected_entries(herd, conflict, limits)
    suspects.push(trust.ways_to_weigh(entries, herd.animals[conflict.links[0].calf].life.born))
    for entry in entries {
      if entry is :sex(id) and trust.confirmation_of_sex(herd, id) is some(confirmation) {
        confirmed[entry] = confirmation
      }
    }
  }

  Lineup { suspects, trust, confirmed }
}

fn Lineup.without(self, is_excused: fn(Entry) -> Bool) -> List<Set<Suspect>> {
  @suspects.map(all => Set.of(all.filter(suspect => not is_excused(suspect.entry))))
}

fn Lineup.blame_without(self, herd: Herd, is_excused: fn(Entry) -> Bool) -> List<Blame> {
  explain_all(@without(is_excused), herd, @trust)
}

// If a cow is recorded as a sire, and only a pregnant test confirms her sex, that test moves the
// blame elsewhere. These are the parents that it mustn't reach: those in no doubt without such
// tests.
fn Lineup.protected_parents(self, herd: Herd, conflicts: [Conflict]) -> Set<Entry> {
  if not @confirmed.values().has(:pregnant_test_alone) { return Set() }

  if_untested = @blame_without(herd, entry => @confirmed.get(entry) == :other_records)
  var doubted = Set.of(conflicts.flat_map(conflict => conflict.links))
  doubted.extend(if_untested.flat_map(blame => blame.links()))
  suspected = @suspects.flat_map(all => all.map(suspect => suspect.entry))
  Set.of(suspected.filter(entry => entry is :parent(link) and not doubted.has(link)))
}
