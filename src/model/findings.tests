// Compares the conflicts in random herds with the model.
import ../conflicts { Conflict, find_conflicts }
import ../review { Review }
import ./drawing { draw, draw_cow_and_calves, draw_either, draw_herd, with_events }
import ./rules { everyone }
import ./writing { as_herd, link_at }

test "a parent is in conflict for one calf just when the model says so" (seed: u64) {
  model = draw(seed)
  herd = as_herd(model, seed)
  conflicts = Review(herd, model.limits).conflicts
  for calf, beast in model.beasts {
    for role, recorded in beast.parents {
      parent = recorded else continue
      link = link_at(herd, calf, role)
      own = conflicts.filter(conflict => {
        conflict.links.has(link)
          and not conflict.is_about_pair()
          and conflict.reason is not :crowded_group
      })

      expect own.is_empty() == model.fits(calf, role, parent, none, any_twin: false)
      expect own.all(conflict => conflict.reason is :only_as_twin(_))
        == model.fits(calf, role, parent, none)
    }

    [dam, sire] = beast.parents
    shared =
      conflicts.any(conflict => conflict.is_about_pair() and Int(conflict.links[0].calf) == calf)
    if model.allows(calf, dam, sire) {
      expect not shared
    } else {
      expect shared or not model.allows(calf, dam, none) or not model.allows(calf, none, sire)
    }
  }
}

fn is_about_dates(conflict: Conflict) -> Bool {
  not conflict.is_about_pair()
    and conflict.reason is not :unknown_tag | :wrong_sex | :ancestry_loop(_) | :markers(_)
}

test "the calves that a cow is left with can all be spaced, and she loses none if all can" (
  seed: u64,
) {
  model = draw_either(seed)
  herd = as_herd(model, seed)
  conflicts = Review(herd, model.limits).conflicts.filter(conflict => is_about_dates(conflict))
  for dam in everyone {
    calves = model.calves_of(dam)
    undoubted =
      calves.filter(calf => not conflicts.any(each => each.links.has(link_at(herd, calf, 0))))
    expect not model.is_crowded(dam, undoubted)
    in_turn = model.narrowest_first(calves)
    if model.can_space(
      dam,
      in_turn,
      (a, b) => model.beasts[a].is_twin and model.beasts[b].is_twin,
    ) {
      // Her tests may still put a calf in doubt by itself.
      is_tested = model.beasts[dam].has_event("empty", _ => true)
      expect undoubted
        == calves.filter(calf => not is_tested or model.has_day(calf, dam, any_twin: false))
    }
  }
}

test "a group is crowded, has no calf that's clear of the rest, and excludes nobody" (seed: u64) {
  model = draw_either(seed)
  herd = as_herd(model, seed)
  review = Review(herd, model.limits)
  untested = find_conflicts(as_herd(model.without("empty"), seed), model.limits)
  for conflict in review.conflicts.filter(conflict => conflict.reason is :crowded_group) {
    calves = conflict.links.map(link => Int(link.calf))
    dam = Int(herd.known_parent(conflict.links[0]))
    expect calves.is_sorted() and calves.all(calf => model.parent(calf, 0) == dam)
    expect model.is_crowded(dam, calves)
    for calf in calves {
      others = calves.filter(other => other != calf).flat_map(other => model.beasts[other].born)
      expect model.beasts[calf].born.any(
        day => others.any(other => (day - other).abs() < model.limits.calving_gap)
      )

      link = link_at(herd, calf, 0)
      expect untested.count(each => is_about_dates(each) and each.links.has(link)) == 1
      expect not (review.is_excluded(link) and model.fits(calf, 0, dam, model.parent(calf, 1)))
    }
  }
}

test "the crowded groups are the same without the pregnancy tests" (seed: u64) {
  tested = with_events(draw_cow_and_calves(seed), seed)
  groups = [tested, tested.without("empty")].map(model => {
    find_conflicts(as_herd(model, seed), model.limits).filter(each => each.reason is :crowded_group)
  })

  expect groups[0] == groups[1]
}

test "a test that finds a cow pregnant raises no doubt, and settles none" (seed: u64) {
  tested = with_events(draw_herd(seed), seed)
  conflicts = [tested, tested.without("pregnant")].map(
    model => find_conflicts(as_herd(model, seed), model.limits)
  )
  expect conflicts[0] == conflicts[1]
}

pub fn kind_of(conflict: Conflict) -> Text { "{conflict.reason}".cut('(').0 }

test "the drawn herds have every kind of conflict that a few known animals can" {
  var kinds = Set<Text>()
  for seed in 0..1000 {
    plain = draw_herd(u64(seed))
    for model in [plain, with_events(plain, u64(seed))] {
      for conflict in Review(as_herd(model, u64(seed)), model.limits).conflicts {
        kinds.add(kind_of(conflict))
      }
    }
  }

  expect kinds.keys().sorted() == [
    "ancestry_loop", "crowded_group", "dam_events", "dam_too_young", "elsewhere", "markers",
    "no_shared_day", "only_as_twin", "outside_breeding_life", "tested_empty", "too_close",
    "wrong_sex",
  ]
}
