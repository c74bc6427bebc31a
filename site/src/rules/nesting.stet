// Files listings in groups by their features, as in size, then weave, then fabric.
import json { Json }
import ./outline { Node }
import ./range { Range, Sofa }
import ./variant { Feature }

pub table Level | label: Str {
  size          | "Size"
  weave         | "Weave"
  fabric        | "Fabric"
  legs          | "Legs"
}

pub Level is Json

table level_for(feature: Feature) -> Level {
  :size   => :size
  :fabric => :fabric
  :legs   => :legs
}

fn Level.group_name(self, sofa: Sofa) -> Text {
  match self {
    :size => sofa.size.name
    :weave => sofa.fabric.weave.label
    :fabric => sofa.fabric.name
    :legs => sofa.legs.name
  }
}

// Adds rows for listings to an outline, in the groups that they belong to. A group is found by its
// name, and made if it isn't there.
pub fn file(
  edit nodes: List<Node>,
  edit next_id: Int,
  rows: [Node],
  levels: [Level],
  range: Range,
) {
  claim nodes.size >= old nodes.size and every at, node in old nodes { nodes[at] == node }
  claim every at in (old nodes.size)..nodes.size {
    nodes[at].content is :group(_) or rows.any(it => it.content == nodes[at].content)
  }

  claim if rows.is_empty() { nodes == old nodes and next_id == old next_id }

  var groups = Map<(Int?, Text), Int>()
  for node in nodes {
    if node.content is :group(name) { _ = groups.get_or_insert((node.parent, name), node.id) }
  }

  for row in rows.sorted_by(it => place_in(range, it) else (0, 0, 0)) {
    sofa = range.sofa((row.listing() else continue).variant)
    var parent: Int? = none
    for level in levels {
      name = level.group_name(sofa)
      id = groups.get_or_insert((parent, name), next_id)
      if id == next_id {
        nodes.push(Node { id, parent, content: :group(name) })
        next_id += 1
      }

      parent = id
    }

    nodes.push(Node { ..row, parent })
  }
}

// The ids of the groups that take their name from this feature's option. A fabric may share its
// name with a leg style or a weave, so a group is named after whichever more of its listings have,
// or else after the level that's filed at its depth.
pub fn groups_named_after(
  feature: Feature,
  name: Str,
  nodes: [Node],
  levels: [Level],
  range: Range,
) -> List<Int> {
  trails = outline.trails(nodes)
  nodes.filter(it => it.group_name() == name).map(it => it.id).filter(group => {
    held = nodes.filter(it => trails[it.id].has(group)).filter_map(it => it.listing())
    sofas = held.map(it => range.sofa(it.variant))
    filed_by = levels.get(trails[group].size - 1)
    namesake = Level.all.max_by(level => {
      count = sofas.count(it => level.group_name(it) == name)
      (count, count > 0 and level == filed_by, level == level_for(feature))
    })

    namesake == level_for(feature)
  })
}

fn place_in(range: Range, row: Node) -> (Int, Int, Int)? {
  range.positions((try row.listing()).variant)
}
