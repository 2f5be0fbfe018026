// Turns the modules' statements into a tree.
import ./amend
import ./conditions
import ./keywords { Keyword }
import ./modules { Definition, Modules, Name, Unit }
import ./syntax { Problem, Statement }
import ./tree { Details, Id, Node, Tree, covers_route, paths_follow_shape }

// What surrounds the statements that are being expanded.
type Context {
  // The module that new nodes belong to. Inside a grouping, that's the module that uses it.
  namespace: Text,
  // The file that the statements are written in, which gives their prefixes a meaning.
  unit: Frozen<Unit>,
  // The enclosing statements that define groupings, outermost first.
  scopes: List<Frozen<Statement>> = [],
  route: List<Frozen<Statement>> = [],
  // What the enclosing uses and augment statements say about the nodes directly inside them.
  handed_down: Details = Details {},
}

fn Context.at_top_of(unit: Frozen<Unit>) -> Context { Context { namespace: unit.module, unit } }

// The conditions of each enclosing use and augment are being handed down, or `parent` has seen to
// them.
spec fn Context.suits(self, tree: Tree, parent: Id?) -> Bool {
  (if parent is some(id) { id < tree.nodes.size })
    and @handed_down.removed_by.size == 0
    and covers_route(@handed_down.conditions, @route, parent, tree.nodes)
}

// The nodes from `first_new` on hang from `parent` and came by way of `route`, and none is removed.
spec fn are_added(tree: Tree, first_new: Int, parent: Id?, route: [Frozen<Statement>]) -> Bool {
  every id, node in tree.nodes {
    if id >= first_new {
      (node.parent == parent or (node.parent is some(above) and above >= first_new))
        and not node.is_removed()
        and every step in route { node.route.has(step) }
    }
  }
}

// Each new node that's directly below `parent` is recorded as coming by way of `step`.
spec fn came_by(tree: Tree, first_new: Int, parent: Id?, step: Frozen<Statement>) -> Bool {
  every id, node in tree.nodes {
    if id >= first_new and node.parent == parent { node.route.has(step) }
  }
}

// Returns the context inside a uses or an augment.
fn Context.through(self, statement: Frozen<Statement>, all: Modules) -> Context {
  claim if succeeds {
    result.route == @route + [statement]
      and result.handed_down.removed_by.size == 0
      and conditions.cover(result.handed_down.conditions, statement)
      and every condition in @handed_down.conditions {
        result.handed_down.conditions.has(condition)
      }
  }

  own = statement.children.filter(child => child.keyword is :when | :status)
  Context {
    ..self,
    route: @route + [statement],
    handed_down: Details {
      properties: own + @handed_down.properties,
      conditions: conditions.written_in(statement, @unit, all) + @handed_down.conditions,
    },
  }
}

pub fn expand(all: Modules) -> Tree {
  claim if succeeds {
    every node in result.nodes { not node.is_removed() }
  }

  var tree = Tree.new()
  for unit in all.units {
    add_body(edit tree, all, none, unit.root, Context.at_top_of(unit))
  }

  for augment in all.all(:augment).sorted_by(each => target_depth(each.statement)) {
    target = find_target(tree, all, augment)
    add_augment(edit tree, all, target, augment.statement, Context.at_top_of(augment.unit))
  }

  tree
}

// An augment can only depend on ones with shorter paths, so applying them in this order finds every
// target, whichever module adds it.
fn target_depth(augment: Statement) -> Int { augment.argument.count("/") }

// Reads the path of a top-level augment or deviation.
pub fn absolute_path(definition: Definition) -> List<Name> {
  statement = definition.statement
  path = statement.argument.trim().strip_prefix("/")
    else fail statement.problem("the path of this {statement.keyword.text} has to begin with /")
  path.split('/').map(step => definition.unit.resolve(step.trim(), statement))
}

pub fn find_target(tree: Tree, all: Modules, definition: Definition) -> Id {
  claim if succeeds {
    absolute_path(definition) returns path and tree.is_at(result, none, path)
  }

  path = absolute_path(definition)
  var at: Id? = none
  for index, name in path {
    invariant if at is some(id) { tree.is_at(id, none, path[..index]) } else { index == 0 }

    all.check_supplied(name.module, definition.statement)
    at = tree.child(at, name) else {
      above = if at is some(id) { tree.path(id) } else { "the top level" }
      fail definition.statement.problem("{above} has no {name}")
    }
  }

  at else panic("a path has at least one step")
}

fn add_augment(
  edit tree: Tree,
  all: Modules,
  target: Id,
  augment: Frozen<Statement>,
  context: Context,
) {
  proved require context.suits(tree, target)
  claim tree.extends(old tree)
  claim if succeeds {
    are_added(tree, (old tree).nodes.size, target, context.route)
  }

  claim if succeeds { came_by(tree, (old tree).nodes.size, target, augment) }

  kind = tree.nodes[target].kind
  if kind is :leaf | :leaf_list | :anydata | :anyxml | :rpc | :action {
    fail augment.problem("the {kind.text} {tree.path(target)} can't be augmented")
  }

  if kind is not :choice and augment.child(:case) is some(case) {
    fail case.problem("a case can only be added to a choice")
  }

  add_body(edit tree, all, target, augment, context.through(augment, all))
}

// Adds the nodes that a statement holds.
fn add_body(edit tree: Tree, all: Modules, parent: Id?, holder: Frozen<Statement>, outer: Context) {
  proved require outer.suits(tree, parent)
  claim tree.extends(old tree)
  claim if succeeds { are_added(tree, (old tree).nodes.size, parent, outer.route) }

  add_statements(edit tree, all, parent, holder, outer) catch TooDeep {
    fail holder.problem("groupings and nodes are nested too deeply")
  }
}

fn add_statements(
  edit tree: Tree,
  all: Modules,
  parent: Id?,
  holder: Frozen<Statement>,
  outer: Context,
) {
  max_depth 1000
  proved require outer.suits(tree, parent)
  claim tree.extends(old tree)
  claim if succeeds { are_added(tree, (old tree).nodes.size, parent, outer.route) }

  is_scope = holder.keyword is not :module | :submodule and holder.child(:grouping) is not none
  context = if is_scope { Context { ..outer, scopes: outer.scopes + [holder] } } else { outer }
  for statement in holder.children {
    if statement.keyword is :uses {
      add_use(edit tree, all, parent, statement, context)
    } else if statement.keyword.is_node() {
      add_node(edit tree, all, parent, statement, context)
    }
  }
}

fn add_node(
  edit tree: Tree,
  all: Modules,
  parent: Id?,
  statement: Frozen<Statement>,
  context: Context,
) {
  proved require context.suits(tree, parent)
  claim tree.extends(old tree)
  claim if succeeds {
    are_added(tree, (old tree).nodes.size, parent, context.route)
  }

  check_placement(tree, parent, statement, context)
  kind = statement.keyword
  local = if kind is :input | :output { kind.text } else { statement.argument }
  var node = Node {
    name: Name { module: context.namespace, local },
    kind,
    parent,
    definition: statement,
    route: context.route,
    details: context.handed_down,
  }

  if is_choice(tree, parent) and kind is not :case {
    // The case is what a uses or an augment adds to the choice, so it takes their conditions.
    node.parent = tree.add(Node { ..implied(node, :case, local, parent), details: node.details })
    node.details = Details {}
  }

  node.details = Details {
    properties: statement.children.filter(child => child.keyword.is_property())
      + node.details.properties,
    conditions: conditions.written_in(statement, context.unit, all) + node.details.conditions,
  }

  id = tree.add(node)
  add_body(edit tree, all, id, statement, Context { ..context, handed_down: Details {} })
  if kind is :rpc | :action {
    for side in [Keyword.input, Keyword.output] {
      if statement.child(side) is none { _ = tree.add(implied(node, side, side.text, id)) }
    }
  }
}

// The parser has only seen where a node is written, and a uses or an augment can put it elsewhere.
fn check_placement(tree: Tree, parent: Id?, statement: Statement, context: Context) {
  if not kind_of(tree, parent).may_hold(statement.keyword) {
    fail misplaced(tree, parent, statement, context)
  }

  // No operation may be inside another, however deep (RFC 7950, sections 7.15 and 7.16).
  if statement.keyword is :action | :notification and parent is some(id) {
    for above in tree.lineage(id) {
      if tree.nodes[above].kind is :rpc | :action | :notification {
        fail misplaced(tree, above, statement, context)
      }
    }
  }
}

fn kind_of(tree: Tree, holder: Id?) -> Keyword {
  if holder is some(id) { tree.nodes[id].kind } else { :module }
}

// Blames the use that brought the statement into `holder`, if one did, since its grouping is sound.
fn misplaced(tree: Tree, holder: Id?, statement: Statement, context: Context) -> Problem {
  (kind, complaint) = (statement.keyword.text, "isn't allowed in {kind_of(tree, holder).text}")
  use = context.route
      .filter(step => not (holder is some(id) and tree.nodes[id].route.has(step)))
      .first_where(step => step.keyword is :uses)
    else return statement.problem("{kind} {complaint}")
  use.problem("{kind} ({statement.place}) {complaint}")
}

fn is_choice(tree: Tree, parent: Id?) -> Bool {
  parent is some(id) and tree.nodes[id].kind is :choice
}

fn implied(by: Node, kind: Keyword, local: Str, parent: Id?) -> Node {
  Node {
    ..by,
    name: Name { ..by.name, local },
    kind,
    parent,
    is_implied: true,
    details: Details {},
  }
}

// Adds new nodes for one use of a grouping.
fn add_use(edit tree: Tree, all: Modules, parent: Id?, use: Frozen<Statement>, context: Context) {
  proved require context.suits(tree, parent)

  // A use, with all of its refines, changes no node that was there before it. Nor can it change the
  // grouping, which later uses will read, since statements are immutable.
  claim tree.extends(old tree)

  // All that it adds is under its conditions, since a node has those of its route.
  claim if succeeds {
    are_added(tree, (old tree).nodes.size, parent, context.route)
  }

  claim if succeeds { came_by(tree, (old tree).nodes.size, parent, use) }
  claim if succeeds {
    every refine in use.all(:refine) { is_refined(tree, parent, refine, context) }
  }

  if context.route.any(earlier => earlier.place == use.place) {
    fail use.problem("the grouping {use.argument} ends up using itself")
  }

  (grouping, inside) = find_grouping(all, use, context.through(use, all))
  first_new = tree.nodes.size
  add_body(edit tree, all, parent, grouping, inside)
  beside = Context { ..context, handed_down: Details {} }
  for augment in use.all(:augment).sorted_by(each => target_depth(each)) {
    invariant are_added(tree, first_new, parent, context.route)

    target = find_in_use(tree, parent, first_new, augment, context)
    add_augment(edit tree, all, target, augment, beside)
  }

  add_refines(edit tree, all, parent, first_new, use, context)
}

spec fn names(refine: Statement, tree: Tree, id: Int, parent: Id?, context: Context) -> Bool {
  path_in_use(refine, context, is_choice(tree, parent)) returns path
    and tree.is_at(id, parent, path)
}

// The node that the refine's path names has a condition for each of its if-features.
spec fn is_refined(tree: Tree, parent: Id?, refine: Statement, context: Context) -> Bool {
  path_in_use(refine, context, is_choice(tree, parent)) returns path
    and any id, node in tree.nodes {
      tree.is_at(id, parent, path) and conditions.cover(node.details.conditions, refine)
    }
}

// Applies the refines of a use, whose nodes begin at `first_new`.
fn add_refines(
  edit tree: Tree,
  all: Modules,
  parent: Id?,
  first_new: Id,
  use: Statement,
  context: Context,
) {
  proved require if parent is some(id) { id < tree.nodes.size }
  claim tree.has_shape_of(old tree)
  claim every id, node in tree.nodes {
    if id < first_new { node == (old tree).nodes[id] }
  }

  claim every id, node in tree.nodes {
    node.details.removed_by == (old tree).nodes[id].details.removed_by
  }

  claim if succeeds {
    every refine in use.all(:refine) { is_refined(tree, parent, refine, context) }
  }

  // A refine changes only the node that it names, and so no other use inside this one.
  claim if succeeds {
    every id, node in tree.nodes {
      node == (old tree).nodes[id]
        or any refine in use.all(:refine) { names(refine, old tree, id, parent, context) }
    }
  }

  refines = use.all(:refine)
  for index, refine in refines {
    // So far, only nodes that a refine names have changed.
    invariant every id, node in tree.nodes {
      node == (old tree).nodes[id]
        or any earlier in refines { names(earlier, old tree, id, parent, context) }
    }

    // A later refine of the same node keeps the conditions of the earlier ones.
    invariant every done in 0..index { is_refined(tree, parent, refines[done], context) }

    spec before = tree
    target = find_in_use(tree, parent, first_new, refine, context)
    added = conditions.written_in(refine, context.unit, all)
    tree.set_details(target, amend.refined(tree.nodes[target], refine, added))
    prove conditions.cover(tree.nodes[target].details.conditions, refine)
    prove is_refined(tree, parent, refine, context) by {
      paths_follow_shape(
        tree,
        before,
        target,
        parent,
        path_in_use(refine, context, is_choice(tree, parent)),
      )
    }

    prove every done in 0..index { is_refined(tree, parent, refines[done], context) } by {
      stays_refined(tree, before, parent, refines[done], context)
    }
  }
}

proof fn stays_refined(tree: Tree, before: Tree, parent: Id?, refine: Statement, context: Context) {
  require if parent is some(id) { id < tree.nodes.size }
  require tree.has_shape_of(before) and is_refined(before, parent, refine, context)
  require every id, node in tree.nodes { node.details.keeps(before.nodes[id].details) }

  claim is_refined(tree, parent, refine, context)

  if path_in_use(refine, context, is_choice(tree, parent)) returns path {
    prove every id in 0..tree.nodes.size {
      tree.is_at(id, parent, path) == before.is_at(id, parent, path)
    }
  }
}

// Reads the path of a refine or an augment in a use. In a choice, it leaves out the implied case.
fn path_in_use(statement: Statement, context: Context, is_in_choice: Bool) -> List<Name> {
  claim if succeeds { result.size > 0 }

  // The prefix doesn't matter, since all of a use's nodes are in the using module.
  path = statement.argument.split('/')
    .map(step => Name { ..context.unit.resolve(step.trim(), statement), module: context.namespace })
  if is_in_choice { path.first_items(1) + path } else { path }
}

// Follows a statement's path down through the nodes of one use, which begin at `first_new`.
fn find_in_use(
  tree: Tree,
  parent: Id?,
  first_new: Id,
  statement: Statement,
  context: Context,
) -> Id {
  claim if succeeds { first_new <= result < tree.nodes.size }
  claim if succeeds {
    path_in_use(statement, context, is_choice(tree, parent)) returns path
      and tree.is_at(result, parent, path)
  }

  missing = statement.problem("the grouping has no {statement.argument}")
  path = path_in_use(statement, context, is_choice(tree, parent))
  var at = parent
  for index, name in path {
    invariant if index == 0 {
      at == parent
    } else {
      at is some(id) and tree.is_at(id, parent, path[..index])
    }

    at = tree.child(at, name) else fail missing
  }

  target = at else panic("a path has at least one step")
  if target < first_new { fail missing }
  target
}

// Returns the grouping and the context for its body, where names mean what they do at its
// definition.
fn find_grouping(all: Modules, use: Statement, context: Context) -> (Frozen<Statement>, Context) {
  name = context.unit.resolve(use.argument, use)
  if name.module == context.unit.module {
    for depth, scope in reverse context.scopes {
      found = scope.all(:grouping).filter(grouping => grouping.argument == name.local)
      if found is [first, second, ..] { fail modules.defined_twice(second, first) }
      if found is [grouping] {
        return (grouping, Context { ..context, scopes: context.scopes[..=depth] })
      }
    }
  }

  top_level = all.definition(:grouping, name, use)
  (top_level.statement, Context { ..context, unit: top_level.unit, scopes: [] })
}
