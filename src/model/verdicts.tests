// Compares the verdicts on random herds, and the animals that could fit, with the model.
import ../candidates { Search }
import ../entries { suspected_entries }
import ../review { Review }
import ./drawing { draw, draw_either }
import ./rules { everyone }
import ./writing { as_herd, link_at }

test "a parent is only excluded if it can't be right, and is whenever it alone is blamed" (
  seed: u64,
) {
  model = draw_either(seed)
  herd = as_herd(model, seed)
  review = Review(herd, model.limits)
  for calf in everyone {
    for role in 0..2 {
      link = link_at(herd, calf, role)
      rivals = review.conflicts
        .filter(conflict => conflict.links.has(link))
        .flat_map(conflict => suspected_entries(herd, conflict, model.limits).keys())
      is_alone = review.blames.all(blame => {
        blame.links().all(blamed => blamed == link or not rivals.has(:parent(blamed)))
      })

      // A sire whose dam is excluded has a test of its own.
      has_no_dam = role == 1 and review.is_excluded(link_at(herd, calf, 0))
      if (is_alone and not has_no_dam) or review.is_excluded(link) {
        expect review.is_excluded(link) == model.rules_out(calf, role)
      }
    }
  }
}

test "a parent that's excluded is still ruled out without the others that are blamed" (seed: u64) {
  var model = draw_either(seed)
  herd = as_herd(model, seed)
  review = Review(herd, model.limits)
  blamed = review.blames.flat_map(blame => blame.links())
  for link in herd.links().filter(each => review.is_excluded(each)) {
    others = blamed.filter(other => other != link)
    model.ignored = Set.of(others.map(other => (Int(other.calf), Int(other.role))))
    expect model.rules_out(Int(link.calf), Int(link.role))
  }
}

test "if the dam is excluded, the sire is excluded just when he would be with no dam" (seed: u64) {
  var model = draw(seed)
  herd = as_herd(model, seed)
  review = Review(herd, model.limits)
  for calf in everyone.filter(each => review.is_excluded(link_at(herd, each, 0))) {
    model.ignored = Set.of([(calf, 0)])
    expect review.is_excluded(link_at(herd, calf, 1)) == model.rules_out(calf, 1)
  }
}

test "the animals that could still fit are just those that the model allows" (seed: u64) {
  var model = draw_either(seed)
  herd = as_herd(model, seed)
  set_aside = Review(herd, model.limits).set_aside()
  search = Search(herd, set_aside, model.limits)
  model.ignored = Set.of(set_aside.map(link => (Int(link.calf), Int(link.role))))
  for calf in everyone {
    for role in 0..2 {
      expected = everyone.filter(animal => {
        animal != model.beasts[calf].parents[role]
          and model.fits(calf, role, animal, model.parent(calf, 1 - role))
          and not (role == 0 and model.would_crowd(calf, animal, any_twin: true))
      })

      found = search.candidates(herd, link_at(herd, calf, role))
      expect found.map(candidate => Int(candidate.id)).sorted() == expected
      for candidate in found {
        expect candidate.backing == model.backing(calf, Int(candidate.id))

        cow = Int(candidate.id)
        expect candidate.tested_pregnant == model.beasts[cow].has_event("pregnant", date => {
          days = model.beasts[calf].born
          date - (days[0] - model.limits.max_gestation) >= model.limits.detection_age
            and days.any(day => day >= date)
        })

        expect candidate.is_only_as_twin
          == (role == 0
            and (model.would_crowd(calf, cow)
              or not model.allows(calf, cow, none, any_twin: false)))
      }
    }
  }
}
