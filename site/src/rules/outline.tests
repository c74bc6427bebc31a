import ./borrowing { distance }
import ./examples { sofa }

fn group(id: Int, parent: Int?) -> Node { Node { id, parent, content: :group("Group {id}") } }

fn leaf(id: Int, parent: Int?) -> Node {
  Node { id, parent, content: :listing(Listing { variant: sofa(id, 0, 0) }) }
}

// Group 0 holds group 1 and listing 4, group 1 holds listings 2 and 3, and group 5 is empty.
fn nested() -> List<Node> {
  [group(0, none), group(1, 0), leaf(2, 1), leaf(3, 1), leaf(4, 0), group(5, none)]
}

fn shape(nodes: [Node]) -> List<(Int, Int?)> { nodes.map(node => (node.id, node.parent)) }

test "a trail runs from the top down" {
  expect trails(nested())[3] == [0, 1, 3]
  expect trails(nested())[5] == [5]
}

test "a loop, a missing parent and a listing as a parent have no trails" {
  expect find_trails([group(0, 1), group(1, 0)]) is none
  expect find_trails([leaf(0, 7)]) is none
  expect find_trails([leaf(0, none), leaf(1, 0)]) is none
}

test "a row moves to the place that's asked for" {
  var nodes = nested()
  move(edit nodes, 4, 1, 3)
  expect nodes.filter(it => it.parent == 1).map(it => it.id) == [2, 4, 3]
}

test "removing a group takes what it holds, and ungrouping keeps that" {
  var removed = nested(), ungrouped = nested()
  remove(edit removed, 1)
  ungroup(edit ungrouped, 1)
  expect shape(removed) == [(0, none), (4, 0), (5, none)]
  expect shape(ungrouped) == [(0, none), (2, 0), (3, 0), (4, 0), (5, none)]
}

test "a group goes with its last listing, but one that was already empty stays" {
  var nodes = nested()
  remove_listings(edit nodes, it => it.variant.size != 4)
  expect shape(nodes) == [(0, none), (4, 0), (5, none)]
}

type Id = Int where 0 <= it <= 6
type Step = move(Id, Id?, Id?) | ungroup(Id)

fn take_step(edit nodes: List<Node>, step: Step) {
  match step {
    :move(id, into, before) => move(edit nodes, id, into, before)
    :ungroup(id) => ungroup(edit nodes, id)
  }
}

test "rearranging never loses a listing or breaks the nesting" (steps: List<Step>) {
  var nodes = nested()
  for step in steps {
    take_step(edit nodes, step)
    expect find_trails(nodes) is not none
    expect nodes.filter_map(it => it.listing()?.variant.size).sorted() == [2, 3, 4]
  }
}

// Spreads out from a row, one parent or child at a time, with none standing for the top.
fn steps_by_walking(nodes: [Node], from: Int, to: Int) -> Int {
  var reached: List<Int?> = [from], steps = 0
  while not reached.has(to) {
    parents = nodes.filter(it => reached.has(it.id)).map(it => it.parent)
    children = nodes.filter(it => reached.has(it.parent)).map(it => some(it.id))
    reached = parents + children
    steps += 1
  }

  steps
}

test "the distance between two rows is that of walking the outline" (steps: List<Step>) {
  var nodes = nested() + [group(6, 1), leaf(7, 6), leaf(8, none)]
  for step in steps { take_step(edit nodes, step) }
  found = trails(nodes)
  for from in nodes {
    for to in nodes {
      expect distance(found[from.id], found[to.id]) == steps_by_walking(nodes, from.id, to.id)
    }
  }
}
