// A herd's records, once they've been read. Animals are known by their ids here, and not by tags.
import ./days { Day, Span }

pub type AnimalId = index of Herd.animals

pub type Sex = female | male

pub table Role | sex: Sex {
  dam          | :female
  sire         | :male
}

// What a calf's row says about one of its parents.
pub type Parent = blank | unknown_tag(Text) | known(AnimalId)

pub data Life { born: Span, died: Day? }

pub data Animal {
  tag: Text,
  line: Int,  // in animals.csv
  sex: Sex,
  life: Life,
  is_twin: Bool,
  dam: Parent = :blank,
  sire: Parent = :blank,
}

pub data Herd { animals: List<Animal> }
