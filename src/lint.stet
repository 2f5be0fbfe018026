// Warns where features or deviations leave a tree that a device can't really have.
import ./modules { Name }
import ./syntax { Problem }
import ./tree { Tree }

// Finds each list that lacks a key leaf, and each choice that lacks its default case.
pub fn dangling_names(tree: Tree, is_present: [Bool]) -> List<Problem> {
  var warnings = List<Problem>()
  for id, node in tree.nodes {
    if not is_present[id] or node.kind is not :list | :choice { continue }

    statement = node.property(if node.kind is :list { :key } else { :default }) else continue
    for word in statement.argument.words() {
      local = word.cut(':').1 else word
      if tree.child(id, Name { module: node.name.module, local }) is some(child)
          and is_present[child] {
        continue
      }

      warnings.push(
        statement.problem(
          "{tree.path(id)} is present, but its {statement.keyword.text} {local} isn't"
        )
      )
    }
  }

  warnings
}
