// Warns where features or deviations leave a tree that a device can't really have, where --prefer
// drops a property, and where a type can't be followed or doesn't accept its default.
import ./edits { Edit }
import ./effective { Fields, Type }
import ./modules { Modules, Name }
import ./outline { quoted }
import ./presence { Profile }
import ./spelling { split_prefix }
import ./syntax { Problem, Statement }
import ./tree { Id, Tree, is_within_parent, reaches_ancestors }

// Warns of each edit that --prefer dropped from a present node, even one that has no row.
pub fn dropped_properties(tree: Tree, dropped: [Edit], profile: Profile) -> List<Problem> {
  claim every each in dropped {
    if presence.belongs(tree, each.subject.target, profile) { result.has(drop_warning(tree, each)) }
  }

  claim every warning in result {
    any each in dropped {
      presence.belongs(tree, each.subject.target, profile) and warning.place == each.property.place
    }
  }

  dropped
    .filter(each => presence.blockers(tree, each.subject.target, profile).is_empty())
    .map(each => drop_warning(tree, each))
}

fn drop_warning(tree: Tree, dropped: Edit) -> Problem {
  property = dropped.property
  property.problem(
    "--prefer drops this {property.keyword.text} of {tree.path(dropped.subject.target)}"
  )
}

// Finds each list that's shown without a key leaf, and each choice that's shown without its default
// case.
pub fn dangling_names(tree: Tree, all: Modules, is_shown: [Bool]) -> List<Problem> {
  var warnings = List<Problem>()
  for id, node in tree.nodes {
    if not is_shown[id] or node.kind is not :list | :choice { continue }

    statement = node.property(if node.kind is :list { :key } else { :default }) else continue
    for word in statement.argument.words() {
      if named_child(tree, all, id, statement, word) is some(child) and is_shown[child] { continue }

      (_, local) = split_prefix(word)
      warnings.push(
        statement.problem(
          "{tree.path(id)} is present, but its {statement.keyword.text} {local} isn't"
        )
      )
    }
  }

  warnings
}

// A key is always in its list's module, but a default may name a case that another module added.
fn named_child(tree: Tree, all: Modules, id: Id, statement: Statement, word: Str) -> Id? {
  node = tree.nodes[id]
  (prefix, local) = split_prefix(word)

  // Only a deviation's prefix says whose case it is. A grouping's nodes move to the using module.
  is_deviated = node.details.changes.any(
    change => change.by.keyword is :deviate and change.keyword == statement.keyword
  )
  if is_deviated and prefix is some(written) {
    module = try all.unit_of(statement).modules_by_prefix.get(written)
    return tree.child(id, Name { module, local })
  }

  if tree.child(id, Name { module: node.name.module, local }) is some(own) { return own }
  if node.kind is :list { return none }
  all.units
    .filter(unit => not all.import_only.has(unit.module))
    .filter_map(unit => tree.child(id, Name { module: unit.module, local }))
    .first()
}

// Warns once of each module that the fields' types lead to, but that wasn't supplied.
pub fn missing_modules(fields: Fields, all: Modules) -> List<Problem> {
  var warnings = List<Problem>(), named = Set<Text>()
  for _, field in fields {
    for gap in field.type.with_members().flat_map(member => member.gaps) {
      if not named.add(gap.module) { continue }

      reason = all.why_missing(gap.module)
      warnings.push(
        gap.needed_by.problem("types aren't followed into {gap.module}, because it {reason}")
      )
    }
  }

  warnings
}

// Finds each default that its field's enumeration or range leaves out.
pub fn stranded_defaults(tree: Tree, fields: Fields) -> List<Problem> {
  var warnings = List<Problem>()
  for id, field in fields {
    for default in field.defaults {
      if not rules_out(field.type, default.argument) { continue }

      value = quoted(default.argument)
      warnings.push(default.problem("{tree.path(id)} doesn't accept its default {value}"))
    }
  }

  warnings
}

fn rules_out(shown: Type, value: Str) -> Bool {
  match shown.form {
    :enumeration(values) => not values.listed.has(value)
    :union(_) => false
    else => shown.range is some(range) and range.excludes(value, shown.name)
  }
}

// Finds each mandatory choice that's shown without any field, and so can't be made.
pub fn empty_choices(tree: Tree, is_shown: [Bool]) -> List<Problem> {
  has_field = with_fields(tree, is_shown)
  var warnings = List<Problem>()
  for id, node in tree.nodes {
    if not is_shown[id] or node.kind is not :choice or has_field[id] { continue }

    if node.property(:mandatory) is some(mandatory) and mandatory.argument == "true" {
      warnings.push(
        mandatory.problem("{tree.path(id)} is mandatory, but none of its fields is present")
      )
    }
  }

  warnings
}

// The tree shows this node, and it isn't a case or a choice.
spec fn is_field(tree: Tree, is_shown: [Bool], id: Int) -> Bool {
  0 <= id < min(tree.nodes.size, is_shown.size)
    and is_shown[id]
    and tree.nodes[id].kind is not :choice | :case
}

// Says for each node whether a field is shown at it or below it.
fn with_fields(tree: Tree, is_shown: [Bool]) -> List<Bool> {
  require is_shown.size == tree.nodes.size
  claim result.size == tree.nodes.size
  claim every id in 0..result.size {
    result[id] == any below in 0..result.size {
      is_field(tree, is_shown, below) and tree.is_within(below, id)
    }
  }

  var has_field =
    List.filled_by(tree.nodes.size, id => is_shown[id] and not tree.nodes[id].is_transparent())

  // Going backward, each node is reached after all that's under it.
  for id, node in reverse tree.nodes {
    invariant every at in 0..has_field.size {
      if is_field(tree, is_shown, at) { has_field[at] }
    }

    // The nodes that are done have told their parents.
    invariant every at in id..has_field.size {
      if has_field[at] and tree.nodes[at].parent is some(parent) { has_field[parent] }
    }

    invariant every at in 0..has_field.size {
      if has_field[at] {
        any below in 0..has_field.size {
          is_field(tree, is_shown, below) and tree.is_within(below, at)
        }
      }
    }

    if has_field[id] and node.parent is some(parent) {
      prove every below in 0..has_field.size {
        if tree.is_within(below, id) { tree.is_within(below, parent) }
      } by {
        is_within_parent(tree, below, id, parent)
      }

      has_field[parent] = true
    }
  }

  prove every id in 0..has_field.size {
    every below in 0..has_field.size {
      if has_field[below] and tree.is_within(below, id) { has_field[id] }
    }
  } by {
    reaches_ancestors(tree, has_field, below, id)
  }

  has_field
}
