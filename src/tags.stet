// Works out which animal each ear tag belongs to. Tags are given by their keys, and animals and
// changes by their positions.

pub data Change { old_tag: Text, new_tag: Text }

pub type Clash =
  | repeated(animal: Int, first: Int)
  | joins_two(change: Int, one: Int, other: Int)
  | no_animal(change: Int)

pub data Clashes { all: List<Clash> }

// Returns the animal for every tag. `listed` has the one tag that each animal is listed under,
// which may be any that it has worn.
pub fn identify(listed: [Text], changes: [Change]) -> Map<Text, Int> {
  // Two animals are never taken for one.
  claim if succeeds {
    every animal, tag in listed { result.get(tag) == animal }
  }

  // An animal keeps its identity through every change.
  claim if succeeds {
    every change in changes {
      result.has(change.old_tag) and result.get(change.old_tag) == result.get(change.new_tag)
    }
  }

  owners = follow_changes(listed, changes)
  var clashes = List<Clash>()
  for animal, tag in listed {
    first = owners.get(tag) else panic("every listed tag has an owner")
    if first != animal { clashes.push(:repeated(animal, first)) }
  }

  for at, change in changes {
    if owners.get(change.old_tag) is some(one) and owners.get(change.new_tag) is some(other) {
      if one != other { clashes.push(:joins_two(at, one, other)) }
    } else {
      clashes.push(:no_animal(at))
    }
  }

  if not clashes.is_empty() { fail Clashes { all: clashes } }
  owners
}

// Gives each tag to the nearest animal that changes connect it to, forward or back.
fn follow_changes(listed: [Text], changes: [Change]) -> Map<Text, Int> {
  var neighbors = Map<Text, List<Text>>()
  for change in changes {
    neighbors.get_or_insert(change.old_tag, []).push(change.new_tag)
    neighbors.get_or_insert(change.new_tag, []).push(change.old_tag)
  }

  var owners = Map<Text, Int>(), waiting = Deque<(Text, Int)>()
  for animal, tag in listed { waiting.push_back((tag, animal)) }
  while waiting.pop_front() is some((tag, animal)) {
    if owners.has(tag) { continue }
    owners[tag] = animal
    nearby = neighbors.get(tag) else continue
    for next in nearby { waiting.push_back((next, animal)) }
  }

  owners
}

// Returns which of one animal's changes, given oldest first, put on the tag that it wears now.
// That's a tag which was put on more often than it came off, so undated changes may be in any
// order. Those before `from` are known not to be the latest.
pub fn latest_change(changes: [Change], from: Int = 0) -> Int {
  require 0 <= from < changes.size

  var balance = Map<Text, Int>()
  for change in changes {
    balance.get_or_insert(change.old_tag, 0) -= 1
    balance.get_or_insert(change.new_tag, 0) += 1
  }

  // There's no such tag if the animal has been given its first one back.
  found = changes[from..].find_last_where(change => balance[change.new_tag] > 0)
  if found is some(at) { from + at } else { changes.size - 1 }
}
