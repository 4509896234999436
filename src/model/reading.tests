// On random herds, how the records are written down makes no difference.
import random
import ../breeding { Limits }
import ../candidates { Search }
import ../helpers { link_name }
import ../herd { AnimalId, Herd }
import ../report
import ../review { Review }
import ./drawing { draw, draw_either }
import ./writing { Rows, as_herd, as_rows }

test "each animal has all of its tags, and is named by the last" (seed: u64) {
  model = draw(seed)
  for number, animal in as_herd(model, seed).animals {
    worn = List.filled_by(model.beasts[number].tag_count, at => "T{number}-{at}")
    expect animal.former_tags.sorted() + [animal.tag.upper_ascii()] == worn
  }
}

test "the verdicts don't depend on the order of the rows" (seed: u64) {
  model = draw_either(seed)
  var verdicts = List<Map<Text, Bool>>()
  for is_reversed in [false, true] {
    herd = as_herd(model, seed, is_reversed)
    review = Review(herd, model.limits)

    // Of loops that overlap, the rows' order does decide which are listed.
    if review.conflicts.any(conflict => conflict.reason is :ancestry_loop(2)) { return }
    verdicts.push(
      Map.of(review.doubtful_links(), link => (link_name(herd, link), review.is_excluded(link)))
    )
  }

  expect verdicts[0] == verdicts[1]
}

test "how a number is written changes no verdict, no blame and nobody who could fit" (
  seed: u64,
  spelling: u64,
) {
  model = draw(seed)
  outcomes = [spelling, ~spelling].map(each => {
    herd = as_herd(model, seed, spelling: each)
    review = Review(herd, model.limits)
    search = Search(herd, review.set_aside(), model.limits)
    by_link = herd.links().map(link => (review.is_excluded(link), search.candidates(herd, link)))
    (review.conflicts, review.doubts, review.blames, by_link)
  })

  expect outcomes[0] == outcomes[1]
}

fn with_placeholders(edit rng: random.Rng, rows: Str, is_unknown: fn(Str) -> Bool) -> Text {
  words = ["unknown", " Unknown ", "unk", "UNK", "?", "-", "--", "NA", "na", "N/A"]
  lines = rows.lines().map(row => {
    row.split(',')
      .map(cell => if is_unknown(cell) { words[rng.below(words.size)] } else { cell })
      .join(",")
  })

  lines.join("\n")
}

// The whole herd's report, and then each animal's.
fn all_reports(herd: Herd, limits: Limits) -> Text {
  review = Review(herd, limits)
  var text = ""
  report.write_report(herd, review, true, piece => text += piece.utf8_lossy())
  for id: AnimalId, _ in herd.animals { text += report.animal_report(herd, review, id) }
  text
}

test "placeholders give the same reports as blanks" (seed: u64) {
  model = draw(seed)
  rows = as_rows(model, seed)
  var rng = random.new(seed)
  filled = Rows {
    ..rows,
    animals: with_placeholders(edit rng, rows.animals, cell => cell.is_empty()),
    movements: with_placeholders(edit rng, rows.movements, cell => cell.is_empty()),
    markers: with_placeholders(
      edit rng,
      rows.markers,
      cell => cell.to_float() is some(size) and size <= 0.0,
    ),
  }

  expect all_reports(filled.as_herd(), model.limits) == all_reports(rows.as_herd(), model.limits)
}
