// Finds the places where the records contradict a recorded parent.
import ./ancestry
import ./herd { Herd, Link }

pub type Reason = unknown_tag | wrong_sex | ancestry_loop(number: Int)

// `links` has the recorded parents that the conflict puts in doubt.
pub data Conflict { links: List<Link>, reason: Reason }

// Whether this rules its parent out. One that's shared only shows that one of its parents is wrong.
pub fn Conflict.excludes(self) -> Bool { @links.size == 1 }

pub fn find_conflicts(herd: Herd) -> List<Conflict> {
  var found = List<Conflict>()
  for at, links in ancestry.find_loops(herd) {
    found.push(Conflict { links, reason: :ancestry_loop(at + 1) })
  }

  for link in herd.links() {
    for reason in against_parent(herd, link) { found.push(Conflict { links: [link], reason }) }
  }

  found
}

// What's wrong with one parent, whoever the other may be.
fn against_parent(herd: Herd, link: Link) -> List<Reason> {
  parent = match herd.recorded(link) {
    :blank => return []
    :unknown_tag(_) => return [:unknown_tag]
    :known(id) => id
  }

  var reasons = List<Reason>()
  if herd.animals[parent].sex != link.role.sex { reasons.push(:wrong_sex) }
  reasons
}
