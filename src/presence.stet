// Decides which nodes a device has.
import ./conditions
import ./modules { Name }
import ./syntax { Statement }
import ./tree { Id, Node, Tree, route_is_covered }

// The device hasn't declared the node unsupported, and each of the node's conditions is true.
spec fn qualifies(node: Node, supported: Set<Name>) -> Bool {
  node.details.removed_by.size == 0 and every condition in node.details.conditions {
    conditions.is_true(condition.expression, supported)
  }
}

// The node and all of its ancestors qualify.
spec fn belongs(tree: Tree, id: Int, supported: Set<Name>) -> Bool {
  every above in 0..tree.nodes.size {
    if tree.is_within(id, above) { qualifies(tree.nodes[above], supported) }
  }
}

// Whether nothing about the node itself rules it out.
fn is_allowed(node: Node, supported: Set<Name>) -> Bool {
  claim result == qualifies(node, supported)

  node.details.removed_by.is_empty()
    and node.details.conditions.all(condition => condition.expression.holds(supported))
}

// Says for each node whether the device has it.
fn of(tree: Tree, supported: Set<Name>) -> List<Bool> {
  claim result.size == tree.nodes.size
  claim every id in 0..result.size { result[id] == belongs(tree, id, supported) }

  var is_present = List<Bool>()
  for node in tree.nodes {
    has_parent = if node.parent is some(parent) { is_present[parent] } else { true }
    is_present.push(has_parent and is_allowed(node, supported))
  }

  is_present
}

// The tree shows each node that the device has, but an implied one only if it holds something.
pub spec fn is_shown(tree: Tree, id: Int, supported: Set<Name>) -> Bool {
  0 <= id < tree.nodes.size
    and belongs(tree, id, supported)
    and (not tree.nodes[id].is_implied or any child, node in tree.nodes {
      node.parent is some(parent) and parent == id and belongs(tree, child, supported)
    })
}

// Says for each node whether the tree shows it.
pub fn shown(tree: Tree, supported: Set<Name>) -> List<Bool> {
  claim result.size == tree.nodes.size
  claim every id in 0..result.size { result[id] == is_shown(tree, id, supported) }

  is_present = of(tree, supported)
  var has_child = List.filled(tree.nodes.size, false)
  for id, node in tree.nodes {
    invariant has_child.size == tree.nodes.size and every above in 0..tree.nodes.size {
      has_child[above]
        == any child in 0..id { is_present[child] and tree.nodes[child].parent == above }
    }

    if is_present[id] and node.parent is some(parent) { has_child[parent] = true }
  }

  List.filled_by(
    tree.nodes.size,
    id => is_present[id] and (has_child[id] or not tree.nodes[id].is_implied),
  )
}

// Each if-feature that's written in `holder` has been evaluated for this node, and is true.
spec fn meets(tree: Tree, id: Int, holder: Statement, supported: Set<Name>) -> Bool {
  any above, node in tree.nodes {
    tree.is_within(id, above)
      and conditions.cover(node.details.conditions, holder)
      and qualifies(node, supported)
  }
}

// A node that the device has meets each if-feature in its definition, and in every use and augment
// that brought it here.
pub proof fn meets_what_is_written(tree: Tree, id: Int, supported: Set<Name>) {
  require 0 <= id < tree.nodes.size and belongs(tree, id, supported)

  claim tree.nodes[id].is_implied or meets(tree, id, tree.nodes[id].definition, supported)
  claim every step in tree.nodes[id].route { meets(tree, id, step, supported) }

  prove every step in tree.nodes[id].route { meets(tree, id, step, supported) } by {
    route_is_covered(tree, id, step)
  }
}

// Returns the nodes to draw, in order.
pub fn rows(tree: Tree, supported: Set<Name>) -> List<Id> {
  claim every id in result { belongs(tree, id, supported) }
  claim every id, node in tree.nodes {
    if belongs(tree, id, supported) and not node.is_implied { result.has(id) }
  }

  claim every id in 0..tree.nodes.size { result.has(id) == is_shown(tree, id, supported) }

  has_row = shown(tree, supported)
  tree.depth_first().filter(id => has_row[id])
}

// Returns the reasons why a node is absent: whichever of it and its ancestors are ruled out.
pub fn blockers(tree: Tree, id: Id, supported: Set<Name>) -> List<Id> {
  claim result.is_empty() == belongs(tree, id, supported)
  claim every blocker in result {
    tree.is_within(id, blocker) and not qualifies(tree.nodes[blocker], supported)
  }

  tree.lineage(id).filter(step => not is_allowed(tree.nodes[step], supported))
}
