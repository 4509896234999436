// Works out which animal each ear tag belongs to. Tags are given by their keys, and animals and
// changes by their positions.
import ./days { Day, long_ago }

// An animal is listed under one tag, which may be any that it has worn.
pub data Listing { tag: Text, born_from: Int = long_ago }

pub data Change { old_tag: Text, new_tag: Text, day: Day? = none }

pub type Clash =
  | repeated(animal: Int, first: Int)
  | joins_two(change: Int, one: Int, other: Int)
  | no_animal(change: Int)
  | before_birth(change: Int, animal: Int)  // as when an older animal wore the tag first

pub data Clashes { all: List<Clash> }

// Returns the animal for every tag.
pub fn identify(listed: [Listing], changes: [Change]) -> Map<Text, Int> {
  // Two animals are never taken for one.
  claim if succeeds {
    every animal, listing in listed { result.get(listing.tag) == animal }
  }

  // An animal keeps its identity through every change.
  claim if succeeds {
    every change in changes {
      result.has(change.old_tag) and result.get(change.old_tag) == result.get(change.new_tag)
    }
  }

  // No animal is given a tag by a change that's dated before its birth range.
  claim if succeeds {
    every change in changes {
      every animal, listing in listed {
        if result.get(change.new_tag) == animal and change.day is some(day) {
          day >= listing.born_from
        }
      }
    }
  }

  owners = follow_changes(listed, changes)
  var clashes = List<Clash>()
  for animal, listing in listed {
    first = owners.get(listing.tag) else panic("every listed tag has an owner")
    if first != animal { clashes.push(:repeated(animal, first)) }
  }

  for at, change in changes {
    if owners.get(change.old_tag) is some(one) and owners.get(change.new_tag) is some(other) {
      if one != other {
        clashes.push(:joins_two(at, one, other))
      } else if change.day is some(day) and day < listed[one].born_from {
        clashes.push(:before_birth(at, one))
      }
    } else {
      clashes.push(:no_animal(at))
    }
  }

  if not clashes.is_empty() { fail Clashes { all: clashes } }
  owners
}

// Gives each tag to the nearest animal that changes connect it to, forward or back.
fn follow_changes(listed: [Listing], changes: [Change]) -> Map<Text, Int> {
  var neighbors = Map<Text, List<Text>>()
  for change in changes {
    neighbors.get_or_insert(change.old_tag, []).push(change.new_tag)
    neighbors.get_or_insert(change.new_tag, []).push(change.old_tag)
  }

  var owners = Map<Text, Int>(), waiting = Deque<(Text, Int)>()
  for animal, listing in listed { waiting.push_back((listing.tag, animal)) }
  while waiting.pop_front() is some((tag, animal)) {
    if owners.has(tag) { continue }
    owners[tag] = animal
    nearby = neighbors.get(tag) else continue
    for next in nearby { waiting.push_back((next, animal)) }
  }

  owners
}

// Returns which of one animal's changes, given oldest first, put on the tag that it wears now.
// That's a tag which was put on more often than it came off, so undated changes may be in any
// order. Those before `from` are known not to be the latest.
pub fn latest_change(changes: [Change], from: Int = 0) -> Int {
  require 0 <= from < changes.size

  var balance = Map<Text, Int>()
  for change in changes {
    balance.get_or_insert(change.old_tag, 0) -= 1
    balance.get_or_insert(change.new_tag, 0) += 1
  }

  // There's no such tag if the animal has been given its first one back.
  found = changes[from..].find_last_where(change => balance[change.new_tag] > 0)
  if found is some(at) { from + at } else { changes.size - 1 }
}
