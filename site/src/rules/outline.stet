// The nested groups that listings are kept in. Moving a listing changes who its relatives are, but
// never which sofa it sells.
import json { Json }
import ./borrowing { Trail }
import ./listing { Listing }

pub type Content = group(Text) | listing(Listing)
pub Content is Json

// A row of the outline. Rows that have the same parent are shown in the order of the list.
pub data Node is Json { key id: Int, parent: Int? = none, content: Content }

pub fn Node.listing(self) -> Listing? {
  if @content is :listing(listing) { listing } else { none }
}

pub fn Node.group_name(self) -> Text? {
  if @content is :group(name) { name } else { none }
}

spec fn has_parent(id: Int, parent: Int?, nodes: [Node]) -> Bool {
  nodes.any(it => it.id == id and it.parent == parent)
}

// The trail starts at the top, goes from each row to one that it holds, and ends at the row `id`.
pub spec fn leads_to(trail: [Int], id: Int, nodes: [Node]) -> Bool {
  trail.last() == id
    and has_parent(trail[0], none, nodes)
    and every at in 1..trail.size { has_parent(trail[at], trail[at - 1], nodes) }
}

// Each row's trail, by its id. It's none if a row is inside itself, or in anything but a group.
pub fn find_trails(nodes: [Node]) -> Map<Int, Trail>? {
  claim if result is some(found) {
    every node in nodes {
      found.has(node.id) and leads_to(found[node.id], node.id, nodes)
    }
  }

  groups = Map.of(nodes.filter(it => it.content is :group(_)), it => (it.id, it.parent))
  var trails = Map<Int, Trail>()
  for node in nodes {
    var trail: Trail = [node.id], above = node.parent
    while above is some(id) {
      invariant trail.first() == node.id and has_parent(trail[trail.size - 1], above, nodes)

      if trail.size > groups.size { return none }
      trail.push(id)
      above = try groups.get(id)
    }

    prove leads_to(trail.reversed(), node.id, nodes)
    trails[node.id] = trail.reversed()
  }

  trails
}

pub fn trails(nodes: [Node]) -> Map<Int, Trail> {
  find_trails(nodes) else panic("every row leads up to the top")
}

// Puts a row in a group, or at the top, just before the row `before` or else last. It does nothing
// if that would put the row inside itself or inside a listing.
pub fn move(edit nodes: List<Node>, id: Int, into: Int?, before: Int?) {
  from = nodes.find_where(it => it.id == id) else return
  if into is some(group) {
    if not nodes.any(it => it.id == group and it.content is :group(_)) { return }
    if trails(nodes)[group].has(id) { return }
  }

  node = nodes.remove(from)
  nodes.insert(nodes.find_where(it => it.id == before) else nodes.size, Node {
    ..node,
    parent: into,
  })
}

// Removes a row and all that it holds.
pub fn remove(edit nodes: List<Node>, id: Int) {
  all_trails = trails(nodes)
  nodes.retain(node => not all_trails[node.id].has(id))
}

// Removes a group, and puts what it held in its place.
pub fn ungroup(edit nodes: List<Node>, id: Int) {
  group = copy (nodes.first_where(it => it.id == id and it.content is :group(_)) else return)
  held = nodes.filter(it => it.parent == id).map(it => Node { ..it, parent: group.parent })
  nodes = nodes.filter(it => it.parent != id).flat_map(it => if it.id == id { held } else { [it] })
}

// Removes some listings, and the groups that held no others.
pub fn remove_listings(edit nodes: List<Node>, is_unwanted: fn(Listing) -> Bool) {
  all_trails = trails(nodes)
  var emptied = Set<Int>(), kept = Set<Int>()
  for node in nodes {
    :listing(listing) = node.content else continue
    edit marked = if is_unwanted(listing) { emptied } else { kept }
    for id in all_trails[node.id] { marked.add(id) }
  }

  nodes.retain(node => not all_trails[node.id].any(id => emptied.has(id) and not kept.has(id)))
}
