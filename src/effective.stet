// Works out what each present leaf and leaf-list accepts on the device.
import ./modules { Modules }
import ./syntax { Statement }
import ./tree { Id, Node, Tree }
import ./typedefs { Gap, Typedefs }

// All that a type's meaning depends on, apart from its own statement.
pub data Library { all: read Modules, typedefs: Typedefs }

pub fn Library.new(all: Modules) -> Library { Library { all, typedefs: Typedefs(all) } }

pub data Type {
  // The built-in type's name, or the last that was reached before a gap.
  name: Text,
  typedefs: List<Frozen<Statement>>,
  gaps: List<Gap>,
}

pub data Field { type: Type }

pub type Fields = Map<Id, Field>

// Returns an entry for each leaf and leaf-list that's shown.
pub fn fields(tree: Tree, is_shown: [Bool], library: Library) -> Fields {
  var found: Fields = Map()
  for id, node in tree.nodes {
    if is_shown[id] and node.kind is :leaf | :leaf_list { found[id] = field(node, library) }
  }

  found
}

fn field(node: Node, library: Library) -> Field {
  written = node.property(:type) else panic("a type is required, and can't be deleted")
  Field { type: resolve(written, library) }
}

fn resolve(written: Frozen<Statement>, library: Library) -> Type {
  chain = library.typedefs.follow(written, library.all)
  Type {
    name: chain.furthest().argument,
    typedefs: chain.typedefs,
    gaps: if chain.gap is some(gap) { [gap] } else { [] },
  }
}
