// Decides which nodes a device has.
import ./conditions
import ./modules { Name }
import ./syntax { Statement }
import ./tree { Id, Node, Tree, route_is_covered }

// The features that a device supports, and the modules that it imports but doesn't implement.
pub data Profile { features: Set<Name>, import_only: Set<Text> }

// The device implements the node's module and hasn't declared the node unsupported, and each of the
// node's conditions is true.
spec fn qualifies(node: Node, profile: Profile) -> Bool {
  not profile.import_only.has(node.name.module)
    and node.details.removed_by.size == 0
    and every condition in node.details.conditions {
      conditions.is_true(condition.expression, profile.features)
    }
}

// The node and all of its ancestors qualify.
pub spec fn belongs(tree: Tree, id: Int, profile: Profile) -> Bool {
  every above in 0..tree.nodes.size {
    if tree.is_within(id, above) { qualifies(tree.nodes[above], profile) }
  }
}

// Whether nothing about the node itself rules it out.
fn is_allowed(node: Node, profile: Profile) -> Bool {
  claim result == qualifies(node, profile)

  not profile.import_only.has(node.name.module)
    and node.details.removed_by.is_empty()
    and node.details.conditions.all(condition => condition.expression.holds(profile.features))
}

// Says for each node whether the device has it.
fn of(tree: Tree, profile: Profile) -> List<Bool> {
  claim result.size == tree.nodes.size
  claim every id in 0..result.size { result[id] == belongs(tree, id, profile) }

  var is_present = List<Bool>()
  for node in tree.nodes {
    has_parent = if node.parent is some(parent) { is_present[parent] } else { true }
    is_present.push(has_parent and is_allowed(node, profile))
  }

  is_present
}

// The tree shows each node that the device has, but an implied one only if it holds something.
pub spec fn is_shown(tree: Tree, id: Int, profile: Profile) -> Bool {
  0 <= id < tree.nodes.size
    and belongs(tree, id, profile)
    and (not tree.nodes[id].is_implied or any child, node in tree.nodes {
      node.parent is some(parent) and parent == id and belongs(tree, child, profile)
    })
}

// Says for each node whether the tree shows it.
pub fn shown(tree: Tree, profile: Profile) -> List<Bool> {
  claim result.size == tree.nodes.size
  claim every id in 0..result.size { result[id] == is_shown(tree, id, profile) }

  is_present = of(tree, profile)
  var has_child = List.filled(tree.nodes.size, false)
  for id, node in tree.nodes {
    invariant has_child.size == tree.nodes.size and every above in 0..tree.nodes.size {
      has_child[above]
        == any child in 0..id { is_present[child] and tree.nodes[child].parent == above }
    }

    if is_present[id] and node.parent is some(parent) { has_child[parent] = true }
  }

  List.filled_by(
    tree.nodes.size,
    id => is_present[id] and (has_child[id] or not tree.nodes[id].is_implied),
  )
}

// Each if-feature that's written in `holder` has been evaluated for this node, and is true.
spec fn meets(tree: Tree, id: Int, holder: Statement, profile: Profile) -> Bool {
  any above, node in tree.nodes {
    tree.is_within(id, above)
      and conditions.cover(node.details.conditions, holder)
      and qualifies(node, profile)
  }
}

// A node that the device has meets each if-feature in its definition, and in every use and augment
// that brought it here.
pub proof fn meets_what_is_written(tree: Tree, id: Int, profile: Profile) {
  require 0 <= id < tree.nodes.size and belongs(tree, id, profile)

  claim tree.nodes[id].is_implied or meets(tree, id, tree.nodes[id].definition, profile)
  claim every step in tree.nodes[id].route { meets(tree, id, step, profile) }

  prove every step in tree.nodes[id].route { meets(tree, id, step, profile) } by {
    route_is_covered(tree, id, step)
  }
}

// Returns the nodes to draw, in order.
pub fn rows(tree: Tree, profile: Profile) -> List<Id> {
  claim every id in result { belongs(tree, id, profile) }
  claim every id, node in tree.nodes {
    if belongs(tree, id, profile) and not node.is_implied { result.has(id) }
  }

  claim every id in 0..tree.nodes.size { result.has(id) == is_shown(tree, id, profile) }

  is_shown = shown(tree, profile)
  tree.depth_first().filter(id => is_shown[id])
}

// Returns the reasons why a node is absent: whichever of it and its ancestors are ruled out.
pub fn blockers(tree: Tree, id: Id, profile: Profile) -> List<Id> {
  claim result.is_empty() == belongs(tree, id, profile)
  claim every blocker in result {
    tree.is_within(id, blocker) and not qualifies(tree.nodes[blocker], profile)
  }

  claim every above, node in tree.nodes {
    if tree.is_within(id, above) and not qualifies(node, profile) { result.has(above) }
  }

  tree.lineage(id).filter(step => not is_allowed(tree.nodes[step], profile))
}
