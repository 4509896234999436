// A herd's records, once they've been read. Animals are known by their ids here, and not by tags.
import ./days { Day, Span, far_future, long_ago }
import ./markers { Readings }
import ./paddocks { Stay, stays_of }

pub type AnimalId = index of Herd.animals

pub type Sex = female | male

pub table Role | sex: Sex | title: Str {
  dam          | :female  | "Dam"
  sire         | :male    | "Sire"
}

// One of the two places for a parent in a calf's record.
pub data Link { calf: AnimalId, role: Role }

// What a calf's row says about one of its parents.
pub type Parent = blank | unknown_tag(Text) | known(AnimalId)

pub table EventKind | sex: Sex | verb: Str         | noun: Str {
  castrated         | :male    | "was castrated"   | "castration"
  spayed            | :female  | "was spayed"      | "spaying"
  empty             | :female  | "tested empty"    | "pregnancy test"
  pregnant          | :female  | "tested pregnant" | "pregnancy test"
}

// A row of events.csv.
pub data Event { kind: EventKind, day: Day, line: Int }

// The dates that limit when an animal could be a parent.
pub data Life {
  born: Span,
  died: Day?,
  castrated: Event? = none,
  spayed: Event? = none,
  empty_tests: List<Event> = [],
} where long_ago <= born.first <= born.last <= far_future

pub fn Life.without_tests(self) -> Life { Life { ..self, empty_tests: [] } }

// This doesn't count a pregnant test, which limits nothing and so is no part of a Life.
pub fn Life.has_yard_record(self) -> Bool {
  @castrated is not none or @spayed is not none or not @empty_tests.is_empty()
}

pub data Animal {
  tag: Text,  // the one that it wears now
  former_tags: List<Text> = [],
  line: Int,  // in animals.csv
  sex: Sex,
  life: Life,
  is_twin: Bool,
  dam: Parent = :blank,
  sire: Parent = :blank,
  stays: List<Stay> = stays_of([]),
  readings: Readings = Map(),
  pregnant_tests: List<Event> = [],
}

// The animal's tag, with any others that the records may know it by.
pub fn Animal.full_name(self) -> Text {
  if @former_tags.is_empty() { @tag } else { "{@tag} (was {@former_tags.join(", ")})" }
}

pub data Herd {
  animals: List<Animal>,
  by_tag: Map<Text, AnimalId> = Map(),  // has the key of every tag, old or current
  paddocks: List<Text> = [],
  markers: List<Text> = [],
  alleles: List<Text> = [],
  event_count: Int? = none,  // the rows of events.csv, if it's there
}

pub spec fn ids_below(count: Int) -> [AnimalId] {
  claim every id: AnimalId { result.has(id) == (Int(id) < count) }

  if count <= 0 { return [] }
  if count > 1 << 32 { ids_below(count - 1) } else { ids_below(count - 1) + [AnimalId(count - 1)] }
}

pub spec fn Herd.animal(self, id: AnimalId) -> Animal? { @animals.get(Int(id)) }

// The animals whose recorded dam this is, in the file's order.
pub spec fn Herd.calves_of(self, dam: AnimalId) -> [AnimalId] {
  ids_below(@animals.size).filter(calf => @is_calf_of(calf, dam))
}

pub spec fn Herd.is_calf_of(self, calf: AnimalId, dam: AnimalId) -> Bool {
  @animal(calf) is some(animal) and animal.dam is :known(id) and id == dam
}

// Both links of every animal, whether or not a parent is recorded there.
pub fn Herd.links(self) -> List<Link> {
  var links = List<Link>()
  for calf: AnimalId, _ in @animals {
    for role in Role.all { links.push(Link { calf, role }) }
  }

  links
}

pub fn Herd.recorded(self, link: Link) -> read Parent {
  match link.role {
    :dam => @animals[link.calf].dam
    :sire => @animals[link.calf].sire
  }
}

pub fn Herd.parent(self, link: Link) -> AnimalId? {
  if @recorded(link) is :known(id) { id } else { none }
}

// For a link that a check has already followed.
pub fn Herd.known_parent(self, link: Link) -> AnimalId {
  @parent(link) else panic("this link was found by way of its parent")
}
