fn change(old_tag: Str, new_tag: Str) -> Change { Change { old_tag, new_tag } }

test "an animal may be listed under its first tag, its last or one between" {
  listed = [Listing { tag: each("a", "b", "c") }, Listing { tag: "z" }]
  owners = identify(listed, [change("b", "c"), change("a", "b")])
  expect owners == Map.of_pairs([("a", 0), ("b", 0), ("c", 0), ("z", 1)])
}

test "the current tag is found whatever the order, and when an old one is put back" {
  expect latest_change([change("b", "c"), change("a", "b")]) == 0
  expect latest_change([change("a", "b"), change("b", "a")]) == 1
  expect latest_change([change("a", "b"), change("a", "c")]) == 1
}

type Tag = a | b | c | d | e

// The tags that can be reached from `start`, by trying every change until nothing is added.
fn worn_with(start: Tag, changes: [(Tag, Tag)]) -> Set<Tag> {
  var worn = Set.of([start])
  for _ in Tag.all {
    for (from, to) in changes {
      if worn.has(from) or worn.has(to) { worn.extend([from, to]) }
    }
  }

  worn
}

test "records are accepted just when each tag leads to one animal" (
  listed: List<Tag>,
  changes: List<(Tag, Tag)>,
) {
  tags = listed + changes.map(((from, _)) => from)
  is_clear = tags.all(tag => listed.count(other => worn_with(tag, changes).has(other)) == 1)
  owners = identify(
    listed.map(tag => Listing { tag: "{tag}" }),
    changes.map(((from, to)) => change("{from}", "{to}")),
  ) catch _ {
    expect not is_clear
    return
  }

  expect is_clear
  for tag in Tag.all {
    expect owners.get("{tag}") == listed.find_where(other => worn_with(tag, changes).has(other))
  }
}
