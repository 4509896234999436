// Follows recorded parents from one generation to the next.
import graph { Graph }
import ./exclusion { is_own_parent }
import ./herd { AnimalId, Herd, Link, Role }

// In a loop, each link's parent is the calf of the next link, and the last leads back to the first.
// There can be exponentially many, so this returns just enough of the shortest to show every link
// that's on any loop.
pub fn find_loops(herd: Herd) -> List<List<Link>> {
  claim every links in result {
    if links.size == 1 { is_own_parent(herd, links[0]) }
  }

  parents = Graph.of(herd.animals, (edit edges, animal) => {
    for parent in [animal.dam, animal.sire] {
      if parent is :known(id) { edges.add(Int(id)) }
    }
  })

  // A link is on a loop just when its calf and its parent are in the same group.
  group = parents.strongly_connected_components().labels
  tangled = parents.filter_edges((calf, edge) => group[calf] == group[edge.target])

  var loops = List<List<Link>>(), shown = Set<Link>()
  for link in herd.links() {
    parent = herd.parent(link) else continue
    if group[Int(link.calf)] != group[Int(parent)] or shown.has(link) { continue }
    found = loop_through(herd, tangled, link)
    shown.extend(found)
    loops.push(found)
  }

  loops
}

fn loop_through(herd: Herd, parents: Graph, link: Link) -> List<Link> {
  var links: List<Link> = [link]
  parent = herd.known_parent(link)
  if parent == link.calf { return links }

  path = parents.shortest_path(Int(parent), node => node == Int(link.calf))
    else panic("the animals in a group all lead to each other")
  for step in 1..path.size {
    calf = AnimalId.at(herd.animals, path[step - 1])
    is_dam = herd.animals[calf].dam is :known(dam) and Int(dam) == path[step]
    links.push(Link { calf, role: if is_dam { Role.dam } else { Role.sire } })
  }

  links
}
