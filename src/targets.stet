// Finds the node that each deviation names, and reads what it says about it.
import ./edits { Edit }
import ./expand
import ./modules { Definition, Modules }
import ./syntax { Statement }
import ./tree { Id, Tree, path_names_one_node }

pub data Deviation { target: Id, definition: Definition }

// Returns an edit for each property in the deviations, in the order that they're written.
pub fn edits_in(deviations: [Deviation]) -> List<Edit> {
  claim every each in result {
    any deviation in deviations { is_edit_of(each, deviation) }
  }

  claim result.map(each => (each.subject.target, each.property))
    == deviations.flat_map(each => aimed_properties(each))

  deviations.flat_map(each => each.edits())
}

fn Deviation.edits(self) -> List<Edit> {
  claim every each in result { is_edit_of(each, self) }
  claim result.map(each => (each.subject.target, each.property)) == aimed_properties(self)

  @definition.statement.all(:deviate).flat_map(
    deviate => deviate.children.map(property => Edit(@target, @definition.unit, deviate, property))
  )
}

// How many of its deviate statements say not-supported.
pub fn Deviation.removal_count(self) -> Size {
  claim (result > 0) == says_unsupported(@definition.statement)

  @definition.statement.children.count(
    child => child.keyword is :deviate and child.argument == "not-supported"
  )
}

pub fn Deviation.removes(self) -> Bool { @removal_count() > 0 }

pub fn Deviation.has_config(self) -> Bool {
  claim result == says_config(@definition.statement)

  @definition.statement.all(:deviate).any(deviate => deviate.child(:config) is not none)
}

pub fn Deviation.is_preferred(self, all: Modules) -> Bool {
  all.preferred.has(@definition.unit.module)
}

// The deviation's path names this node.
pub spec fn is_target(deviation: Definition, tree: Tree, id: Int) -> Bool {
  opaque

  expand.absolute_path(deviation) returns path and tree.is_at(id, none, path)
}

pub spec fn says_unsupported(deviation: Statement) -> Bool {
  opaque

  any child in deviation.children {
    child.keyword is :deviate and child.argument == "not-supported"
  }
}

pub spec fn says_config(deviation: Statement) -> Bool {
  opaque

  any deviate in deviation.all(:deviate) {
    any property in deviate.children { property.keyword is :config }
  }
}

spec fn is_edit_of(each: Edit, deviation: Deviation) -> Bool {
  each.subject.target == deviation.target
    and each.unit == deviation.definition.unit
    and deviation.definition.statement.all(:deviate).has(each.deviate)
    and each.deviate.children.has(each.property)
}

// Each property in the deviation, with the node that it's about.
spec fn aimed_properties(deviation: Deviation) -> [(Id, Frozen<Statement>)] {
  deviation.definition.statement.all(:deviate)
    .flat_map(deviate => deviate.children.map(property => (deviation.target, property)))
}

// The deviation's module isn't only imported.
pub spec fn counts(deviation: Definition, all: Modules) -> Bool {
  not all.import_only.has(deviation.unit.module)
}

// An implemented module has a deviation that declares this node not supported.
pub spec fn is_declared_unsupported(all: Modules, tree: Tree, id: Int) -> Bool {
  any deviation in all.all(:deviation) {
    counts(deviation, all)
      and is_target(deviation, tree, id)
      and says_unsupported(deviation.statement)
  }
}

pub fn find(tree: Tree, all: Modules, definitions: [Definition]) -> List<Deviation> {
  claim if succeeds {
    result.size == definitions.size and every at, deviation in result {
      deviation.definition == definitions[at] and is_aimed(deviation, tree)
    }
  }

  var deviations = List<Deviation>()
  for at, definition in definitions {
    invariant deviations.size == at and every done, earlier in deviations {
      earlier.definition == definitions[done] and is_aimed(earlier, tree)
    }

    target = expand.find_target(tree, all, definition)
    prove every id in 0..tree.nodes.size {
      if is_target(definition, tree, id) { id == target }
    } by {
      has_one_target(definition, tree, id, target)
    }

    deviations.push(Deviation { target, definition })
  }

  deviations
}

pub spec fn is_aimed(deviation: Deviation, tree: Tree) -> Bool {
  deviation.target < tree.nodes.size and every id in 0..tree.nodes.size {
    is_target(deviation.definition, tree, id) == (id == deviation.target)
  }
}

proof fn has_one_target(deviation: Definition, tree: Tree, one: Int, other: Int) {
  require is_target(deviation, tree, one) and is_target(deviation, tree, other)

  claim one == other

  path = expand.absolute_path(deviation)
  path_names_one_node(tree, one, other, none, path)
}

pub proof fn follow_shape(all: Modules, one: Tree, other: Tree, id: Int) {
  require one.has_shape_of(other)

  claim is_declared_unsupported(all, one, id) == is_declared_unsupported(all, other, id)
}
