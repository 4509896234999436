// Builds small herds for the other tests.
import ./herd { AnimalId, Herd, Link }
import ./records { Files, read_herd }

// Takes the rows of each file, without its header.
pub fn herd_of(
  animals: Str,
  movements: Str = "",
  markers: Str = "",
  tags: Str = "",
  events: Str = "",
) -> Herd {
  files = Files {
    animals: "tag,sex,born_from,born_to,dam,sire,died,twin\n{animals}",
    tags: "old_tag,new_tag\n{tags}",
    movements: "tag,date,paddock\n{movements}",
    markers: "tag,marker,allele1,allele2\n{markers}",
    events: "tag,date,event\n{events}",
  }

  read_herd(files) catch e { panic("{e.problems[0].text()}") }
}

pub fn id_of(herd: Herd, tag: Str) -> AnimalId { herd.by_tag[tag.lower_ascii()] }

pub fn link_name(herd: Herd, link: Link) -> Text { "{link.role} of {herd.animals[link.calf].tag}" }

// Rows that give these animals the same result at each of `count` markers.
pub fn alike(tags: Str, allele: Str, count: Int = 10) -> Text {
  var rows = ""
  for tag in tags.words() {
    for marker in 0..count { rows += "{tag},M{marker},{allele},{allele}\n" }
  }

  rows
}
