// Changes a node's properties, and keeps a record of each change.
import ./conditions { Condition }
import ./keywords { Keyword }
import ./syntax { Statement }
import ./tree { Change, Details, Node }

// Returns the node's details once `refine` has been applied. `added` holds its if-features.
pub fn refined(node: Node, refine: Frozen<Statement>, added: [Condition]) -> Details {
  var details = copy node.details
  details.conditions.extend(added)
  for keyword, written in properties_in(refine, node) {
    kept = if keyword is :must { details.all(keyword) } else { [] }
    set(edit details, keyword, kept + written, refine)
  }

  details
}

// Groups the properties in a statement by keyword, and checks that the node can have them.
fn properties_in(statement: Statement, node: Node) -> Map<Keyword, List<Frozen<Statement>>> {
  var groups = Map<Keyword, List<Frozen<Statement>>>()
  for child in statement.children {
    if not child.keyword.is_property() { continue }
    if not node.kind.may_hold(child.keyword) {
      fail child.problem("the {node.kind.text} {node.name.local} can't have {child.keyword.text}")
    }

    if groups.has(child.keyword) and not node.kind.may_hold_several(child.keyword) {
      fail child.problem(
        "the {node.kind.text} {node.name.local} can have only one {child.keyword.text}"
      )
    }

    groups.get_or_insert(child.keyword, []).push(child)
  }

  groups
}

fn set(
  edit details: Details,
  keyword: Keyword,
  after: List<Frozen<Statement>>,
  by: Frozen<Statement>,
) {
  details.changes.push(Change { by, keyword, before: details.all(keyword), after })
  details.properties.retain(property => property.keyword != keyword)
  details.properties.extend(after)
}
