// Finds the places where the records contradict a recorded parent.
import ./ancestry
import ./breeding { DamFit, Limits, PairFit, calving_life, dam_fit, pair_fit, sire_fits }
import ./calvings { Calvings, as_siblings, could_bear, crowded_groups }
import ./exclusion {
  fails_a_marker, fails_alone, has_day_beside, is_own_parent, is_ruled_out, pair_fails_a_marker,
  pair_has_no_day, was_elsewhere,
}
import ./herd { AnimalId, Herd, Link }
import ./markers { MarkerId, disagreements }

pub type Reason =
  | unknown_tag
  | wrong_sex
  | ancestry_loop(number: Int)
  | outside_breeding_life  // too young, or already castrated, spayed or dead
  | tested_empty
  | too_close(siblings: List<AnimalId>)
  | only_as_twin(siblings: List<AnimalId>)
  | too_close_to_many(sibling_count: Int)  // more than `most_paired`
  | crowded_group                          // the calves in `links` can't all be spaced
  | markers(List<MarkerId>)
  | elsewhere
  | no_shared_day(siblings: List<AnimalId>)
  | dam_too_young(siblings: List<AnimalId>)  // whenever this sire could have got the calf
  | dam_events(siblings: List<AnimalId>)     // her yard records rule out a calf by this sire

// Whether it would still stand if there were twins that nobody recorded. Among a great many calves
// that clash, any one could be the cow's own.
fn Reason.rules_out(self) -> Bool {
  self is not :only_as_twin(_) | :too_close_to_many(_) | :crowded_group
}

// `links` has the recorded parents that the conflict puts in doubt.
pub data Conflict { links: List<Link>, reason: Reason }

// Whether this rules the parent out. One that's shared only shows that one of its parents is wrong.
pub fn Conflict.excludes(self, link: Link) -> Bool {
  @links.size == 1 and @links[0] == link and @reason.rules_out()
}

// The other recorded parents that have to be right for this to exclude one.
pub fn Conflict.relies_on(self) -> List<Link> {
  match @reason {
    :too_close(siblings) => siblings.map(calf => Link { calf, role: :dam })
    :elsewhere => [Link { calf: @links[0].calf, role: :dam }]
    else => []
  }
}

// Whether any parent that this excludes really can't be right. Only a sire who was elsewhere
// might be right with another mate.
pub spec fn Conflict.is_fair(self, herd: Herd, limits: Limits) -> Bool {
  every link in @links {
    if @excludes(link) {
      if @reason is :elsewhere {
        link.role is :sire and was_elsewhere(herd, link.calf, limits)
      } else {
        is_own_parent(herd, link) or fails_alone(herd, link, limits)
      }
    }
  }
}

// Whether this only shows that a calf's dam and sire can't both be right.
pub fn Conflict.is_about_pair(self) -> Bool {
  @reason is :elsewhere | :no_shared_day(_) | :dam_too_young(_) | :dam_events(_)
    or (@reason is :markers(_) and @links.size == 2)
}

// Whether this is a clash with siblings that would be milder, or gone, without the dam's tests.
pub fn Conflict.is_milder_without_tests(self, herd: Herd, limits: Limits) -> Bool {
  match @reason {
    :too_close(siblings) => fit_without_tests(herd, @links[0].calf, siblings, limits) is not :no_day
    :only_as_twin(siblings) => fit_without_tests(herd, @links[0].calf, siblings, limits) is :fits
    else => false
  }
}

pub spec fn puts_in_doubt(conflicts: [Conflict], link: Link) -> Bool {
  any conflict in conflicts { conflict.links.has(link) }
}

// Whether each parent that's ruled out is in doubt, and one is if the two can't both be right.
pub spec fn is_covered(calf: AnimalId, conflicts: [Conflict], herd: Herd, limits: Limits) -> Bool {
  dam = Link { calf, role: :dam }
  sire = Link { calf, role: :sire }
  (if is_ruled_out(herd, dam, limits) { puts_in_doubt(conflicts, dam) })
    and (if is_ruled_out(herd, sire, limits) { puts_in_doubt(conflicts, sire) })
    and if pair_fails_a_marker(herd, calf) or pair_has_no_day(herd, calf, limits) {
      puts_in_doubt(conflicts, dam) or puts_in_doubt(conflicts, sire)
    }
}

// Whether the cow's calves can all be spaced, or else she's in doubt for one of them.
pub spec fn is_spaced_or_doubted(
  dam: AnimalId,
  conflicts: [Conflict],
  herd: Herd,
  limits: Limits,
) -> Bool {
  could_bear(herd, dam, herd.calves_of(dam), limits)
    or any calf in herd.calves_of(dam) { puts_in_doubt(conflicts, Link { calf, role: :dam }) }
}

pub fn find_conflicts(herd: Herd, limits: Limits) -> List<Conflict> {
  claim every conflict in result { conflict.is_fair(herd, limits) }
  claim every calf: AnimalId { is_covered(calf, result, herd, limits) }
  claim every dam: AnimalId {
    if Int(dam) < herd.animals.size { is_spaced_or_doubted(dam, result, herd, limits) }
  }

  var found = List<Conflict>()
  for at, links in ancestry.find_loops(herd) {
    found.push(Conflict { links, reason: :ancestry_loop(at + 1) })
  }

  calvings = Calvings(herd, _ => true)
  for calf: AnimalId, _ in herd.animals {
    invariant every conflict in found { conflict.is_fair(herd, limits) }
    invariant every done: AnimalId {
      if Int(done) < calf { is_covered(done, found, herd, limits) }
    }

    found += against_calf(herd, calvings, calf, limits)
  }

  found + against_groups(herd, calvings, found, limits)
}

fn against_calf(herd: Herd, calvings: Calvings, calf: AnimalId, limits: Limits) -> List<Conflict> {
  proved require calvings.is_whole(herd)
  claim every conflict in result { conflict.is_fair(herd, limits) }
  claim is_covered(calf, result, herd, limits)

  against_link(herd, calvings, Link { calf, role: :dam }, limits)
    + against_link(herd, calvings, Link { calf, role: :sire }, limits)
    + against_pair(herd, calvings, calf, limits)
}

fn against_link(herd: Herd, calvings: Calvings, link: Link, limits: Limits) -> List<Conflict> {
  proved require calvings.is_whole(herd)
  claim every conflict in result { conflict.is_fair(herd, limits) }
  claim if fails_alone(herd, link, limits) { puts_in_doubt(result, link) }

  against_parent(herd, calvings, link, limits).map(reason => Conflict { links: [link], reason })
}

spec fn has_calf_of(herd: Herd, dam: AnimalId, group: [AnimalId]) -> Bool {
  group.first() is some(calf) and herd.calves_of(dam).has(calf)
}

// Calves may each fit beside their siblings' whole ranges, and still not all fit at once. Those
// that the `known` conflicts already show not to fit their dam's dates are left out, unless that
// takes a pregnancy test.
fn against_groups(
  herd: Herd,
  calvings: Calvings,
  known: [Conflict],
  limits: Limits,
) -> List<Conflict> {
  claim every conflict in result { conflict.reason is :crowded_group }
  claim every dam: AnimalId {
    if Int(dam) < herd.animals.size { is_spaced_or_doubted(dam, known + result, herd, limits) }
  }

  var misfits = Set<Link>()
  for conflict in known {
    if is_misfit_without_tests(herd, calvings, conflict, limits) { misfits.extend(conflict.links) }
  }

  prove every link in misfits { puts_in_doubt(known, link) }
  remaining = Calvings(herd, link => not misfits.has(link))
  var groups = List<List<AnimalId>>()
  for dam: AnimalId, _ in herd.animals {
    invariant every done: AnimalId {
      if Int(done) < dam {
        is_spaced_or_doubted(done, known, herd, limits)
          or groups.any(group => has_calf_of(herd, done, group))
      }
    }

    groups += crowded_groups(herd, dam, remaining.by_dam[dam], limits)
  }

  groups.sort_by(calves => Int(calves[0]))
  groups.map(calves => Conflict {
    links: calves.map(calf => Link { calf, role: :dam }),
    reason: :crowded_group,
  })
}

// Whether the conflict is about a calf that doesn't fit its dam's dates, even without her tests.
fn is_misfit_without_tests(
  herd: Herd,
  calvings: Calvings,
  conflict: Conflict,
  limits: Limits,
) -> Bool {
  link = conflict.links[0]
  is_about_dates = conflict.reason is :outside_breeding_life
    | :tested_empty
    | :too_close(_)
    | :only_as_twin(_)
    | :too_close_to_many(_)
  if link.role is :sire or not is_about_dates { return false }

  dam = herd.known_parent(link)
  herd.animals[dam].life.empty_tests.is_empty()
    or fit_without_tests(herd, link.calf, calvings.near(herd, link.calf, dam, limits), limits)
      is not :fits
}

// How the calf would fit its recorded dam and these siblings, if she had never tested empty.
fn fit_without_tests(herd: Herd, calf: AnimalId, siblings: [AnimalId], limits: Limits) -> DamFit {
  life = herd.animals[herd.known_parent(Link { calf, role: :dam })].life.without_tests()
  dam_fit(herd.animals[calf].life.born, life, as_siblings(herd, calf, siblings), limits)
}

// What's wrong with two parents together, beyond what's wrong with each.
fn against_pair(herd: Herd, calvings: Calvings, calf: AnimalId, limits: Limits) -> List<Conflict> {
  proved require calvings.is_whole(herd)
  claim every conflict in result { conflict.is_fair(herd, limits) }
  claim if was_elsewhere(herd, calf, limits)
      and not fails_alone(herd, Link { calf, role: :sire }, limits) {
    puts_in_doubt(result, Link { calf, role: :sire })
  }

  claim if pair_fails_a_marker(herd, calf) or pair_has_no_day(herd, calf, limits) {
    fails_alone(herd, Link { calf, role: :dam }, limits)
      or fails_alone(herd, Link { calf, role: :sire }, limits)
      or puts_in_doubt(result, Link { calf, role: :sire })
  }

  dam_link = Link { calf, role: :dam }
  sire_link = Link { calf, role: :sire }
  dam = herd.parent(dam_link) else return []
  sire = herd.parent(sire_link) else return []
  born = herd.animals[calf].life.born
  siblings = calvings.near(herd, calf, dam, limits)
  fit = pair_fit_beside(herd, calf, dam, sire, siblings, limits)
  needed = needed_of(herd, siblings, fewer => {
    fit is :fits or pair_fit_beside(herd, calf, dam, sire, fewer, limits) == fit
  })

  var found = List<Conflict>()
  if fit is :never_met and sire_fits(born, herd.animals[sire].life, limits) {
    found.push(Conflict { links: [sire_link], reason: :elsewhere })
  }

  if against_both(fit, needed) is some(reason)
      and fit_beside(herd, calf, dam, siblings, limits) is not :no_day {
    found.push(Conflict { links: [dam_link, sire_link], reason })
  }

  // If one parent fails by itself, that's reason enough for the pair to, and says nothing of the
  // other.
  if [dam, sire].all(parent => mismatches(herd, calf, parent).is_empty()) {
    failed = disagreements(
      herd.animals[calf].readings,
      herd.animals[dam].readings,
      herd.animals[sire].readings,
    )
    if not failed.is_empty() {
      found.push(Conflict { links: [dam_link, sire_link], reason: :markers(failed) })
    }
  }

  found
}

fn against_both(fit: PairFit, siblings: [AnimalId]) -> Reason? {
  match fit {
    :fits | :never_met => none
    :no_shared_day => :no_shared_day(siblings)
    :dam_too_young => :dam_too_young(siblings)
    :dam_events => :dam_events(siblings)
  }
}

inline fn pair_fit_beside(
  herd: Herd,
  calf: AnimalId,
  dam: AnimalId,
  sire: AnimalId,
  siblings: [AnimalId],
  limits: Limits,
) -> PairFit {
  born = herd.animals[calf].life.born
  pair_fit(born, herd.animals[dam], herd.animals[sire], as_siblings(herd, calf, siblings), limits)
}

fn mismatches(herd: Herd, calf: AnimalId, parent: AnimalId) -> List<MarkerId> {
  claim result.is_empty()
    != fails_a_marker(herd.animals[calf].readings, herd.animals[parent].readings)

  disagreements(herd.animals[calf].readings, herd.animals[parent].readings, Map())
}

// What's wrong with one parent, whoever the other may be.
fn against_parent(herd: Herd, calvings: Calvings, link: Link, limits: Limits) -> List<Reason> {
  proved require calvings.is_whole(herd)
  claim if result.any(reason => reason.rules_out()) { fails_alone(herd, link, limits) }
  claim if fails_alone(herd, link, limits) { not result.is_empty() }
  claim every reason in result { reason is not :elsewhere }

  parent = match herd.recorded(link) {
    :blank => return []
    :unknown_tag(_) => return [:unknown_tag]
    :known(id) => id
  }

  var reasons = List<Reason>()
  if herd.animals[parent].sex != link.role.sex { reasons.push(:wrong_sex) }
  if link.role is :dam {
    siblings = calvings.near(herd, link.calf, parent, limits)
    reasons += against_dam_dates(herd, link.calf, parent, siblings, limits)
  } else if not sire_fits(herd.animals[link.calf].life.born, herd.animals[parent].life, limits) {
    reasons.push(:outside_breeding_life)
  }

  failed = mismatches(herd, link.calf, parent)
  if not failed.is_empty() { reasons.push(:markers(failed)) }
  reasons
}

// Beyond this many clashes, a calf gets one conflict for them all. A cow that stands in for every
// unknown dam may have thousands of calves, and so millions of pairs.
const most_paired = 10

fn against_dam_dates(
  herd: Herd,
  calf: AnimalId,
  dam: AnimalId,
  siblings: [AnimalId],
  limits: Limits,
) -> List<Reason> {
  claim result.is_empty() == has_day_beside(herd, calf, dam, siblings, :marked_only, limits)
  claim every reason in result { reason is not :elsewhere }
  claim if result.any(reason => reason.rules_out()) {
    not has_day_beside(herd, calf, dam, siblings, :any_sibling, limits)
  }

  verdict = fit_beside(herd, calf, dam, siblings, limits)
  if verdict is :fits { return [] }
  if fit_beside(herd, calf, dam, [], limits) is :no_day {
    able = calving_life(herd.animals[dam].life, limits)
    return if able.overlaps(herd.animals[calf].life.born) {
      [:tested_empty]
    } else {
      [:outside_breeding_life]
    }
  }

  // Each sibling that's a conflict by itself gets its own, since mending one leaves the others.
  var reasons = List<Reason>(), is_explained = false
  for sibling in siblings {
    fit = fit_beside(herd, calf, dam, [sibling], limits)
    if fit == verdict { is_explained = true }
    if clash_with(fit, [sibling]) is some(reason) { reasons.push(reason) }
  }

  if reasons.size > most_paired { return [:too_close_to_many(reasons.size)] }
  if is_explained { return reasons }

  // It takes several siblings together.
  needed = needed_of(herd, siblings, fewer => fit_beside(herd, calf, dam, fewer, limits) == verdict)
  if clash_with(verdict, needed) is some(reason) { reasons.push(reason) }
  reasons
}

// Leaves out the siblings that make no difference to a conflict. There may be thousands, and a
// binary search finds how many can go before the next that's needed.
fn needed_of(
  herd: Herd,
  siblings: [AnimalId],
  is_conflict: fn([AnimalId]) -> Bool,
) -> List<AnimalId> {
  // If either of two would do, the order of the rows mustn't choose.
  by_tag = siblings.sorted_by(id => herd.animals[id].tag[..])
  var needed = List<AnimalId>(), rest = by_tag[..]
  loop {
    spare = List
      .filled_by(rest.size, at => at)
      .partition_point(at => is_conflict(copy needed + rest[at + 1..]))
    needed.push(rest.get(spare) else return needed.sorted_by(id => Int(id)))
    rest = rest[spare + 1..]
  }
}

fn fit_beside(
  herd: Herd,
  calf: AnimalId,
  dam: AnimalId,
  siblings: [AnimalId],
  limits: Limits,
) -> DamFit {
  claim (result is :fits) == has_day_beside(herd, calf, dam, siblings, :marked_only, limits)
  claim (result is :no_day) != has_day_beside(herd, calf, dam, siblings, :any_sibling, limits)

  born = herd.animals[calf].life.born
  dam_fit(born, herd.animals[dam].life, as_siblings(herd, calf, siblings), limits)
}

// What's wrong with a calf that fits its dam and these siblings in this way, if anything is.
fn clash_with(fit: DamFit, siblings: [AnimalId]) -> Reason? {
  match fit {
    :fits => none
    :only_as_twin => :only_as_twin(siblings)
    :no_day => :too_close(siblings)
  }
}
