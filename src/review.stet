// All that the checker has concluded about a herd.
import ./blame { Blame, assign_blame }
import ./breeding { Limits }
import ./calvings { could_bear }
import ./conflicts { Conflict, Reason, find_conflicts, puts_in_doubt }
import ./entries { suspected_entries }
import ./exclusion {
  fails_alone, is_own_parent, is_ruled_out, pair_fails_a_marker, pair_has_no_day,
}
import ./herd { AnimalId, Herd, Link, Role }

pub type Review {
  pub readonly limits: Limits,
  pub readonly conflicts: List<Conflict>,
  pub readonly blames: List<Blame>,
  // For each conflict, the position of the blame that explains it.
  pub readonly blame_for: Map<Int, Int>,
  blamed_links: Set<Link>,
  // Each doubtful parent, with the positions of the conflicts that put it in doubt.
  pub readonly doubts: Map<Link, List<Int>>,
}

pub fn Review.new(herd: Herd, limits: Limits) -> Review {
  // A parent is only called excluded if it can't be right, even with twins that nobody recorded.
  claim every link: Link {
    if result.is_excluded(link) {
      is_own_parent(herd, link) or is_ruled_out(herd, link, limits)
    }
  }

  // If the dam is excluded, the sire is only excluded for something that doesn't depend on her.
  claim every calf: AnimalId {
    sire = Link { calf, role: :sire }
    if result.is_excluded(Link { calf, role: :dam }) and result.is_excluded(sire) {
      is_own_parent(herd, sire) or fails_alone(herd, sire, limits)
    }
  }

  // A parent that's ruled out is always in doubt.
  claim every link: Link {
    if is_ruled_out(herd, link, limits) { result.doubts.has(link) }
  }

  // So is at least one of two parents that can't each have given the calf a copy of a marker.
  claim every calf: AnimalId {
    if pair_fails_a_marker(herd, calf) {
      result.doubts.has(Link { calf, role: :dam }) or result.doubts.has(Link { calf, role: :sire })
    }
  }

  // And so is at least one of two whose records leave no pregnancy that suits them both.
  claim every calf: AnimalId {
    if pair_has_no_day(herd, calf, limits) {
      result.doubts.has(Link { calf, role: :dam }) or result.doubts.has(Link { calf, role: :sire })
    }
  }

  // A cow whose calves can't all be spaced is in doubt for at least one of them.
  claim every dam: AnimalId {
    if Int(dam) < herd.animals.size and not could_bear(herd, dam, herd.calves_of(dam), limits) {
      any calf in herd.calves_of(dam) { result.doubts.has(Link { calf, role: :dam }) }
    }
  }

  conflicts = find_conflicts(herd, limits)
  var doubts = Map<Link, List<Int>>()
  for at, conflict in conflicts {
    for link in conflict.links { doubts.get_or_insert(link, []).push(at) }
  }

  blames = assign_blame(herd, conflicts, limits)
  var blame_for = Map<Int, Int>()
  for rank, blame in blames {
    for at in blame.explains { blame_for[at] = rank }

    // A parent may be blamed for a conflict about another, as a dam is if the true sire was
    // elsewhere.
    for link in blame.links() {
      if doubts.has(link) { continue }
      doubts[link] = blame.explains.filter(
        at => suspected_entries(herd, conflicts[at], limits).has(:parent(link))
      )
    }
  }

  prove every link: Link {
    if puts_in_doubt(conflicts, link) { doubts.has(link) }
  }

  blamed_links = Set.of(blames.flat_map(blame => blame.links()))
  Review { limits, conflicts, blames, blame_for, blamed_links, doubts }
}

pub fn Review.is_excluded(self, link: Link) -> Bool {
  if @is_excluded_alone(link) { return true }

  // A sire may also never have been with the dam, but that says nothing if she's excluded herself.
  link.role is :sire
    and @is_excluded_for(link, reason => reason is :elsewhere)
    and not @is_excluded_alone(Link { ..link, role: :dam })
}

// Whether the parent is excluded whoever the other may be. That's the only way that a dam can be.
fn Review.is_excluded_alone(self, link: Link) -> Bool {
  @is_excluded_for(link, reason => reason is not :elsewhere)
}

// A conflict may rest on another recorded parent, such as the dam that a bull was never with. It
// excludes this one only if no such parent is blamed, for this conflict or any other.
fn Review.is_excluded_for(self, link: Link, counts: fn(Reason) -> Bool) -> Bool {
  positions = @doubts.get(link) else return false
  positions.any(at => {
    @conflicts[at].excludes(link)
      and counts(@conflicts[at].reason)
      and not @conflicts[at].relies_on().any(other => @blamed_links.has(other))
  })
}

// The positions of the conflicts that put either of the calf's parents in doubt.
pub fn Review.conflicts_about(self, calf: AnimalId) -> Set<Int> {
  var positions = Set<Int>()
  for role in Role.all {
    if @doubts.get(Link { calf, role }) is some(own) { positions.extend(own) }
  }

  positions
}

// In the order of animals.csv, with a calf's dam before its sire.
pub fn Review.doubtful_links(self) -> List<Link> {
  @doubts.keys().sorted_by(link => (Int(link.calf), Int(link.role)))
}

// The recorded parents that a search for others shouldn't rely on. Of a pair that can't both be
// right, that's only the one that's blamed.
pub fn Review.set_aside(self) -> Set<Link> {
  var links = Set<Link>()
  for conflict in @conflicts {
    if not conflict.is_about_pair() { links.extend(conflict.links) }
  }

  links.union(@blamed_links)
}
