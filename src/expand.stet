// Turns the modules' statements into a tree.
import ./keywords { Keyword }
import ./modules { Modules, Name }
import ./syntax { Statement }
import ./tree { Details, Id, Node, Tree }

// What surrounds the statements that are being expanded.
type Context {
  // The module that new nodes belong to.
  namespace: Text,
}

pub fn expand(all: Modules) -> Tree {
  var tree = Tree.new()
  for unit in all.units {
    add_body(edit tree, none, unit.root, Context { namespace: unit.module })
  }

  tree
}

// Adds the nodes that a statement holds.
fn add_body(edit tree: Tree, parent: Id?, holder: Statement, context: Context) {
  for statement in holder.children {
    if statement.keyword.is_node() { add_node(edit tree, parent, statement, context) }
  }
}

fn add_node(edit tree: Tree, parent: Id?, statement: Frozen<Statement>, context: Context) {
  kind = statement.keyword
  local = if kind is :input | :output { kind.text } else { statement.argument }
  var node = Node {
    name: Name { module: context.namespace, local },
    kind,
    parent,
    definition: statement,
    details: Details {
      properties: statement.children.filter(child => child.keyword.is_property()),
    },
  }

  if is_choice(tree, parent) and kind is not :case {
    node.parent = tree.add(implied(node, :case, local, parent))
  }

  id = tree.add(node)
  add_body(edit tree, id, statement, context)
  if kind is :rpc | :action {
    for side in [Keyword.input, Keyword.output] {
      if statement.child(side) is none { _ = tree.add(implied(node, side, side.text, id)) }
    }
  }
}

fn is_choice(tree: Tree, parent: Id?) -> Bool {
  parent is some(id) and tree.nodes[id].kind is :choice
}

fn implied(by: Node, kind: Keyword, local: Str, parent: Id?) -> Node {
  Node {
    ..by,
    name: Name { ..by.name, local },
    kind,
    parent,
    is_implied: true,
    details: Details {},
  }
}
