// The expanded tree. It holds every node that the modules define, whether the device has it or not.
import ./conditions { Condition }
import ./keywords { Keyword }
import ./modules { Name }
import ./spelling { split_prefix }
import ./syntax { Problem, Statement }

// A node's position in `Tree.nodes`.
pub type Id = Size

pub data Node {
  name: Name,
  kind: Keyword,
  parent: Id?,
  definition: Frozen<Statement>,
  // The uses and augment statements that brought the definition here, outermost first.
  route: List<Frozen<Statement>>,
  // The case around a choice's bare field, or an input or output that wasn't written out.
  is_implied: Bool = false,
  details: Details = Details {},
}

pub data Details {
  // Statements such as type, default and config.
  properties: List<Frozen<Statement>> = [],
  // Its own if-feature statements, and those of the uses, augments and refines that apply to it.
  conditions: List<Condition> = [],
  changes: List<Change> = [],
  // The deviations that declare it not supported.
  removed_by: List<Frozen<Statement>> = [],
  // The deviations that --prefer set aside, in whole or in part.
  set_aside: List<Frozen<Statement>> = [],
}

// What a refine or a deviate statement did to one property.
pub data Change {
  by: Frozen<Statement>,
  keyword: Keyword,
  before: List<Frozen<Statement>>,
  after: List<Frozen<Statement>>,
}

pub fn Details.all(self, keyword: Keyword) -> List<Frozen<Statement>> {
  @properties.filter(property => property.keyword == keyword)
}

pub fn Node.property(self, keyword: Keyword) -> read Frozen<Statement>? {
  @details.properties.first_where(property => property.keyword == keyword)
}

pub fn Node.values(self, keyword: Keyword) -> List<Text> {
  @details.all(keyword).map(property => property.argument)
}

pub spec fn Node.is_removed(self) -> Bool { @details.removed_by.size > 0 }

// Choices and cases have no place in a device's data, or in the paths that address it.
pub fn Node.is_transparent(self) -> Bool { @kind is :choice | :case }

pub type Tree {
  pub readonly nodes: List<Node> = [],
  by_name: Map<(Id?, Name), Id> = Map(),
  // The same, but looking through choices and cases, across which names can't repeat either.
  by_data_name: Map<(Id?, Name), Id> = Map(),
}
  claim every id, node in @nodes {
    if node.parent is some(parent) { parent < id }
  }
  claim every key, id in @by_name {
    id < @nodes.size and key == (@nodes[id].parent, @nodes[id].name)
  }
  claim every id, node in @nodes { @by_name.get((node.parent, node.name)) == id }
  claim every node in @nodes { has_its_conditions(node, @nodes) }

// The node has a condition for each if-feature in its definition, and in each use and augment that
// brought it here. It may leave one of those to its parent, if that came the same way.
pub spec fn has_its_conditions(node: Node, nodes: [Node]) -> Bool {
  (node.is_implied or conditions.cover(node.details.conditions, node.definition))
    and covers_route(node.details.conditions, node.route, node.parent, nodes)
}

pub spec fn covers_route(
  own: [Condition],
  route: [Frozen<Statement>],
  parent: Id?,
  nodes: [Node],
) -> Bool {
  every step in route {
    conditions.cover(own, step)
      or (parent is some(id) and id < nodes.size and nodes[id].route.has(step))
  }
}

pub fn Tree.new() -> Tree { Tree {} }

// Whether this tree has all the nodes of `earlier`, exactly as they were.
pub spec fn Tree.extends(self, earlier: Tree) -> Bool {
  earlier.nodes.size <= @nodes.size
    and every id in 0..earlier.nodes.size { identical(@nodes[id], earlier.nodes[id]) }
}

pub fn Tree.child(self, parent: Id?, name: Name) -> Id? {
  claim if result is some(id) {
    id < @nodes.size and @nodes[id].parent == parent and @nodes[id].name == name
  }

  @by_name.get((parent, name))
}

pub fn Tree.add(edit self, take node: Node) -> Id {
  require if node.parent is some(parent) { parent < @nodes.size }
  proved require has_its_conditions(node, @nodes)
  claim if succeeds {
    result == (old @nodes).size and @nodes == old @nodes + [old node]
  }

  claim if fails { @nodes == old @nodes }

  key = (node.parent, node.name)
  data_key = if node.kind is :case { key } else { (@data_parent(node), node.name) }
  if (@by_name.get(key) else @by_data_name.get(data_key)) is some(other) {
    fail clash(node, @nodes[other])
  }

  id = @nodes.size
  @by_name[key] = id
  @by_data_name[data_key] = id
  @nodes.push(node)
  id
}

// Nothing that rules a node out is ever taken back.
pub spec fn Details.keeps(self, earlier: Details) -> Bool {
  (every condition in earlier.conditions { @conditions.has(condition) })
    and every deviation in earlier.removed_by { @removed_by.has(deviation) }
}

pub fn Tree.set_details(edit self, id: Id, take details: Details) {
  proved require id < @nodes.size and details.keeps(@nodes[id].details)

  @nodes[id].details = details
}

fn clash(node: Node, earlier: Node) -> Problem {
  there = "{earlier.definition.place}{earlier.route_note()}"
  node.definition.problem("{node.name.local}{node.route_note()} is already defined at {there}")
}

fn Node.route_note(self) -> Text {
  if @route.is_empty() { return "" }
  " (by way of {@route.map(step => "{step.place}").join(", ")})"
}

fn Tree.data_parent(self, node: Node) -> Id? {
  var parent = try node.parent
  while @nodes[parent].is_transparent() { parent = try @nodes[parent].parent }
  parent
}

// Whether `path` leads from `start`, or from the top level, down to the node `id`.
pub spec fn Tree.is_at(self, id: Int, start: Id?, path: [Name]) -> Bool {
  decreases path.size

  if not 0 <= id < @nodes.size or path.last() != @nodes[id].name { return false }
  if path.size == 1 { return @nodes[id].parent == start }
  @nodes[id].parent is some(parent) and @is_at(parent, start, path[..path.size - 1])
}

pub proof fn path_names_one_node(tree: Tree, one: Int, other: Int, start: Id?, path: [Name]) {
  require tree.is_at(one, start, path) and tree.is_at(other, start, path)
  decreases path.size

  claim one == other

  if path.size > 1
      and tree.nodes[one].parent is some(above_one)
      and tree.nodes[other].parent is some(above_other) {
    path_names_one_node(tree, above_one, above_other, start, path[..path.size - 1])
  }
}

// Whether this tree has just the nodes of `other`, in the same places, whatever their details.
pub spec fn Tree.has_shape_of(self, other: Tree) -> Bool {
  @nodes.size == other.nodes.size
    and every id, node in @nodes { node == Node { ..other.nodes[id], details: node.details } }
}

pub proof fn paths_follow_shape(one: Tree, other: Tree, id: Int, start: Id?, path: [Name]) {
  require one.has_shape_of(other)
  decreases path.size

  claim one.is_at(id, start, path) == other.is_at(id, start, path)

  if 0 <= id < one.nodes.size and path.size > 1 and one.nodes[id].parent is some(parent) {
    paths_follow_shape(one, other, parent, start, path[..path.size - 1])
  }
}

// Whether `above` is the node `id` or one of its ancestors.
pub spec fn Tree.is_within(self, id: Int, above: Int) -> Bool {
  decreases max(id, 0)

  if not 0 <= id < @nodes.size { return false }
  id == above or (@nodes[id].parent is some(parent) and parent < id and @is_within(parent, above))
}

// What's under a node is under its parent too.
pub proof fn is_within_parent(tree: Tree, below: Int, id: Int, parent: Int) {
  require 0 <= id < tree.nodes.size
    and tree.nodes[id].parent == parent
    and tree.is_within(below, id)
  decreases max(below, 0)

  claim tree.is_within(below, parent)

  if below != id and tree.nodes[below].parent is some(next) {
    is_within_parent(tree, next, id, parent)
  }
}

// A flag that each node passes to its parent reaches all of the node's ancestors.
pub proof fn reaches_ancestors(tree: Tree, flags: [Bool], below: Int, above: Int) {
  require flags.size == tree.nodes.size and every id, node in tree.nodes {
    if flags[id] and node.parent is some(parent) { flags[parent] }
  }

  require tree.is_within(below, above) and 0 <= below < flags.size and flags[below]
  decreases max(below, 0)

  claim 0 <= above < flags.size and flags[above]

  if below != above and tree.nodes[below].parent is some(parent) {
    reaches_ancestors(tree, flags, parent, above)
  }
}

// Each use and augment that brought a node here has its conditions on that node or an ancestor.
pub proof fn route_is_covered(tree: Tree, id: Int, step: Frozen<Statement>) {
  require 0 <= id < tree.nodes.size and tree.nodes[id].route.has(step)
  decreases id

  claim any above, node in tree.nodes {
    tree.is_within(id, above) and conditions.cover(node.details.conditions, step)
  }

  if tree.nodes[id].parent is some(parent) and tree.nodes[parent].route.has(step) {
    route_is_covered(tree, parent, step)
  }
}

// Returns a node and its ancestors, from the top down.
pub fn Tree.lineage(self, id: Id) -> List<Id> {
  claim every above in 0..@nodes.size { result.has(above) == @is_within(id, above) }

  var ids: List<Id> = [id], at = id
  while @nodes[at].parent is some(parent) {
    invariant ids.has(at)
    invariant every above in 0..@nodes.size {
      @is_within(id, above) == (ids.has(above) or @is_within(at, above))
    }

    ids.push(parent)
    at = parent
  }

  ids.reversed()
}

// Returns every node, each followed by what's under it. Siblings are in the order they were added.
pub fn Tree.depth_first(self) -> List<Id> {
  claim result.size == @nodes.size and every id in 0..@nodes.size { result.has(id) }

  List.filled_by(@nodes.size, id => Id(id)).sorted_by(id => @lineage(id))
}

// Names the node's module only where it differs from the parent's.
pub fn Tree.label(self, id: Id) -> Text {
  node = @nodes[id]
  is_foreign = node.parent is some(parent) and @nodes[parent].name.module != node.name.module
  if is_foreign { "{node.name}" } else { node.name.local }
}

// Returns the full path, with any choices and cases, as in /a:radio/b:beam/width.
pub fn Tree.path(self, id: Id) -> Text {
  ids = @lineage(id)
  "/{@nodes[ids[0]].name.module}:{ids.map(step => @label(step)).join("/")}"
}

pub type Access = setting | state(cause: Id) | input | output | notification

pub fn Tree.access(self, id: Id) -> Access {
  var access = Access.setting
  for step in @lineage(id) {
    node = @nodes[step]
    if node.kind is :input { return :input }
    if node.kind is :output { return :output }
    if node.kind is :notification { return :notification }
    if access is :setting and node.values(:config).has("false") { access = :state(step) }
  }

  access
}

// Returns the names of a list's key leaves.
pub fn Node.keys(self) -> List<Text> {
  key = @property(:key) else return []
  key.argument.words().map(word => "{split_prefix(word).1}")
}

pub fn Tree.is_key(self, node: Node) -> Bool {
  list = @nodes[node.parent else return false]
  list.name.module == node.name.module and list.keys().has(node.name.local)
}
