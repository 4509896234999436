// Finds the places where the records contradict a recorded parent.
import ./herd { AnimalId, Herd, Link, Role }

pub type Reason = unknown_tag | wrong_sex

// `links` has the recorded parents that the conflict puts in doubt.
pub data Conflict { links: List<Link>, reason: Reason }

pub fn find_conflicts(herd: Herd) -> List<Conflict> {
  var found = List<Conflict>()
  for calf: AnimalId, _ in herd.animals {
    for role in Role.all {
      link = Link { calf, role }
      for reason in against_parent(herd, link) { found.push(Conflict { links: [link], reason }) }
    }
  }

  found
}

// What's wrong with one parent, whoever the other may be.
fn against_parent(herd: Herd, link: Link) -> List<Reason> {
  parent = match herd.recorded(link) {
    :blank => return []
    :unknown_tag(_) => return [:unknown_tag]
    :known(id) => id
  }

  var reasons = List<Reason>()
  if herd.animals[parent].sex != link.role.sex { reasons.push(:wrong_sex) }
  reasons
}
