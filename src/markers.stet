// The rule of inheritance: at each marker, a calf has one copy from its dam and one from its sire.

// Positions in the herd's lists of names.
pub type MarkerId = distinct Int
pub type Allele = distinct Int

// An animal's two copies of a marker, in no order. A copy that's none wasn't read, and could be
// anything.
pub data Genotype { first: Allele?, second: Allele? }

pub const untested = Genotype { first: none, second: none }

pub data Reading { genotype: Genotype, line: Int }

// One animal's results.
pub type Readings = Map<MarkerId, Reading>

pub fn genotype_at(readings: Readings, marker: MarkerId) -> Genotype {
  // A marker that has no result is untested, and one that has is taken as it was read.
  claim result == if readings.has(marker) { readings[marker].genotype } else { untested }

  if readings.get(marker) is some(reading) { reading.genotype } else { untested }
}

spec fn could_be(one_copy: Allele?, allele: Allele) -> Bool {
  one_copy is none or one_copy == allele
}

// Whether the calf could hold just these two copies, and each parent the one that's said to be
// theirs.
spec fn could_inherit(
  calf: Genotype,
  dam: Genotype,
  sire: Genotype,
  from_dam: Allele,
  from_sire: Allele,
) -> Bool {
  (could_be(dam.first, from_dam) or could_be(dam.second, from_dam))
    and (could_be(sire.first, from_sire) or could_be(sire.second, from_sire))
    and ((could_be(calf.first, from_dam) and could_be(calf.second, from_sire))
      or (could_be(calf.first, from_sire) and could_be(calf.second, from_dam)))
}

fn Genotype.could_pass(self, wanted: Allele?) -> Bool {
  wanted is none or not @is_complete() or @first == wanted or @second == wanted
}

fn Genotype.is_complete(self) -> Bool { @first is not none and @second is not none }

spec fn Genotype.passed(self, wanted: Allele?) -> Allele { wanted else @first else Allele(0) }

// To judge one parent alone, pass `untested` for the other.
pub fn agrees(calf: Genotype, dam: Genotype, sire: Genotype) -> Bool {
  // A marker agrees just when the calf could have received one copy from each parent.
  claim result == any from_dam: Allele {
    any from_sire: Allele { could_inherit(calf, dam, sire, from_dam, from_sire) }
  }

  // An untested marker excludes nobody.
  claim if calf == untested or (dam == untested and sire == untested) { result }

  prove if dam.could_pass(calf.first) and sire.could_pass(calf.second) {
    could_inherit(calf, dam, sire, dam.passed(calf.first), sire.passed(calf.second))
  }

  prove if dam.could_pass(calf.second) and sire.could_pass(calf.first) {
    could_inherit(calf, dam, sire, dam.passed(calf.second), sire.passed(calf.first))
  }

  (dam.could_pass(calf.first) and sire.could_pass(calf.second))
    or (dam.could_pass(calf.second) and sire.could_pass(calf.first))
}

// The markers at which these two parents together couldn't have produced the calf.
pub fn disagreements(calf: Readings, dam: Readings, sire: Readings) -> List<MarkerId> {
  claim every marker: MarkerId {
    result.has(marker)
      == not agrees(genotype_at(calf, marker), genotype_at(dam, marker), genotype_at(sire, marker))
  }

  var found = List<MarkerId>()
  for marker, reading in calf {
    if not agrees(reading.genotype, genotype_at(dam, marker), genotype_at(sire, marker)) {
      found.push(marker)
    }
  }

  found
}

// This stops at the first marker that disagrees, which makes a search of the whole herd quick.
pub fn all_agree(calf: Readings, dam: Readings, sire: Readings) -> Bool {
  claim result == every marker: MarkerId {
    agrees(genotype_at(calf, marker), genotype_at(dam, marker), genotype_at(sire, marker))
  }

  calf.all(
    (marker, reading) => agrees(
      reading.genotype,
      genotype_at(dam, marker),
      genotype_at(sire, marker),
    )
  )
}

// Whether a marker counts in a parent's favor.
fn backs(calf: Genotype, parent: Genotype) -> Bool {
  // An untested marker backs nobody.
  claim if calf == untested or parent == untested { not result }

  // Nor does one that's partly read. Any other does, just when the two share a copy.
  claim result
    == (calf is Genotype { first: some(a), second: some(b) }
      and parent is Genotype { first: some(c), second: some(d) }
      and (a == c or a == d or b == c or b == d))

  calf.is_complete() and parent.is_complete() and agrees(calf, parent, untested)
}

// Once this many markers agree, a few more count for less than the other records do.
pub const ample_backing = 10

pub fn count_backing(calf: Readings, parent: Readings) -> Int {
  claim if every marker, _ in calf { not parent.has(marker) } { result == 0 }
  claim (result > 0) == any marker: MarkerId {
    backs(genotype_at(calf, marker), genotype_at(parent, marker))
  }

  calf.count((marker, reading) => backs(reading.genotype, genotype_at(parent, marker)))
}

spec fn Genotype.copies_of(self, allele: Allele) -> Int {
  (if @first == allele { 1 } else { 0 }) + (if @second == allele { 1 } else { 0 })
}

// Whether this says all that an earlier or later test of the same marker does, and perhaps more.
pub fn Genotype.includes(self, other: Genotype) -> Bool {
  claim result == every allele: Allele { @copies_of(allele) >= other.copies_of(allele) }

  prove if other.first is some(allele) { other.copies_of(allele) >= 1 }
  prove if other.second is some(allele) { other.copies_of(allele) >= 1 }
  ((other.first is none or other.first == @first)
      and (other.second is none or other.second == @second))
    or ((other.first is none or other.first == @second)
      and (other.second is none or other.second == @first))
}
