// Reads two letters, where ? is a copy that wasn't read.
fn genotype(letters: Str) -> Genotype {
  Genotype { first: allele(letters[0]), second: allele(letters[1]) }
}

fn allele(letter: u8) -> Allele? {
  if letter == '?' { none } else { Allele(Int(letter)) }
}

fn trio(calf: Str, dam: Str, sire: Str) -> Bool {
  agrees(genotype(calf), genotype(dam), genotype(sire))
}

test "sharing a copy with each parent isn't enough" {
  expect trio("AB", "AA", "??") and trio("AB", "??", "AC")
  expect not trio("AB", "AA", "AC")
  expect trio("AB", "BC", "AC") and trio("AA", "AB", "CA")
}

test "a copy that wasn't read could be anything" {
  expect trio("A?", "BB", "??") and trio("AA", "B?", "?C")
  expect not trio("A?", "BB", "BB")
}

fn readings(genotypes: [Str]) -> Readings {
  var all = Map<MarkerId, Reading>()
  for at, letters in genotypes {
    all[MarkerId(at)] = Reading { genotype: genotype(letters), line: 0 }
  }

  all
}

test "only a marker that's fully tested in both animals counts either way" {
  calf = readings(["AA", "AB", "A?", "AA", "AA"])
  parent = readings(["BB", "BB", "AA", "??"])
  expect disagreements(calf, parent, Map()) == [MarkerId(0)]
  expect count_backing(calf, parent) == 1
}
