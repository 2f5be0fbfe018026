// Warns where features or deviations leave a tree that a device can't really have.
import ./modules { Modules, Name }
import ./syntax { Problem, Statement }
import ./tree { Id, Tree }

// Finds each list that's shown without a key leaf, and each choice that's shown without its default
// case.
pub fn dangling_names(tree: Tree, all: Modules, is_shown: [Bool]) -> List<Problem> {
  var warnings = List<Problem>()
  for id, node in tree.nodes {
    if not is_shown[id] or node.kind is not :list | :choice { continue }

    statement = node.property(if node.kind is :list { :key } else { :default }) else continue
    for word in statement.argument.words() {
      if named_child(tree, all, id, statement, word) is some(child) and is_shown[child] { continue }

      local = word.cut(':').1 else word
      warnings.push(
        statement.problem(
          "{tree.path(id)} is present, but its {statement.keyword.text} {local} isn't"
        )
      )
    }
  }

  warnings
}

// A key is always in its list's module, but a default may name a case that another module added.
fn named_child(tree: Tree, all: Modules, id: Id, statement: Statement, word: Str) -> Id? {
  node = tree.nodes[id]
  (first, second) = word.cut(':')
  local = second else first

  // Only a deviation's prefix says whose case it is. A grouping's nodes move to the using module.
  is_deviated = node.details.changes.any(
    change => change.by.keyword is :deviate and change.keyword == statement.keyword
  )
  if is_deviated and second is not none {
    module = try all.unit_of(statement).modules_by_prefix.get(first)
    return tree.child(id, Name { module, local })
  }

  if tree.child(id, Name { module: node.name.module, local }) is some(own) { return own }
  if node.kind is :list { return none }
  all.units
    .filter(unit => not all.import_only.has(unit.module))
    .filter_map(unit => tree.child(id, Name { module: unit.module, local }))
    .first()
}

// Finds each mandatory choice that's shown without any field, and so can't be made.
pub fn empty_choices(tree: Tree, is_shown: [Bool]) -> List<Problem> {
  has_field = with_fields(tree, is_shown)
  var warnings = List<Problem>()
  for id, node in tree.nodes {
    if not is_shown[id] or node.kind is not :choice or has_field[id] { continue }

    if node.property(:mandatory) is some(mandatory) and mandatory.argument == "true" {
      warnings.push(
        mandatory.problem("{tree.path(id)} is mandatory, but none of its fields is present")
      )
    }
  }

  warnings
}

// Says for each node whether a field is shown below it. A case or a choice isn't a field.
fn with_fields(tree: Tree, is_shown: [Bool]) -> List<Bool> {
  var has_field = List.filled(tree.nodes.size, false)

  // Going backward, each node is reached after all that's under it.
  for id, node in reverse tree.nodes {
    is_field = is_shown[id] and not node.is_transparent()
    if (is_field or has_field[id]) and node.parent is some(parent) { has_field[parent] = true }
  }

  has_field
}
