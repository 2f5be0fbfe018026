// Changes a node's properties, and keeps a record of each change.
import ./conditions { Condition }
import ./keywords { Keyword }
import ./syntax { Statement }
import ./tree { Change, Details, Node }

// Returns the node's details once `refine` has been applied. `added` holds its if-features.
pub fn refined(node: Node, refine: Frozen<Statement>, added: [Condition]) -> Details {
  claim if succeeds {
    result.conditions == node.details.conditions + added
      and result.removed_by == node.details.removed_by
  }

  var details = copy node.details
  details.conditions.extend(added)
  for keyword, written in by_keyword(refine.children, node) {
    kept = if keyword is :must { details.all(keyword) } else { [] }
    set(edit details, keyword, kept + written, refine)
  }

  details
}

pub type Deviate = add | replace | delete

// Returns the node's details once these of the properties in `deviate` have been applied.
pub fn deviated(
  node: Node,
  deviate: Frozen<Statement>,
  how: Deviate,
  properties: [Frozen<Statement>],
) -> Details {
  claim if succeeds {
    result.conditions == node.details.conditions
      and result.removed_by == node.details.removed_by
      and result.set_aside == node.details.set_aside
  }

  var details = copy node.details
  for keyword, written in by_keyword(properties, node) {
    after = match how {
      :add => with_added(node, keyword, written)
      :replace => written
      :delete => with_deleted(node, keyword, written)
    }

    set(edit details, keyword, after, deviate)
  }

  details
}

fn with_added(node: Node, keyword: Keyword, added: [Frozen<Statement>]) -> List<Frozen<Statement>> {
  existing = node.details.all(keyword)
  if existing is [first, ..] and not node.kind.may_hold_several(keyword) {
    fail added[0].problem(
      "{node.name.local} already has this {keyword.text}, at {first.place}, so use deviate replace"
    )
  }

  existing + added
}

fn with_deleted(
  node: Node,
  keyword: Keyword,
  deleted: [Frozen<Statement>],
) -> List<Frozen<Statement>> {
  var left = node.details.all(keyword)
  for property in deleted {
    if keyword is :type {
      fail property.problem("a type can be replaced, but not deleted")
    }

    at = left.find_where(existing => existing.argument == property.argument)
      else fail property.problem(
        "{node.name.local} has no {keyword.text} {property.argument} to delete"
      )
    _ = left.remove(at)
  }

  left
}

// Groups the properties among a statement's children, and checks that the node can have them.
fn by_keyword(children: [Frozen<Statement>], node: Node) -> Map<Keyword, List<Frozen<Statement>>> {
  var groups = Map<Keyword, List<Frozen<Statement>>>()
  for child in children {
    if not child.keyword.is_property() { continue }
    if not node.kind.may_hold(child.keyword) {
      fail child.problem("the {node.kind.text} {node.name.local} can't have {child.keyword.text}")
    }

    if groups.has(child.keyword) and not node.kind.may_hold_several(child.keyword) {
      fail child.problem(
        "the {node.kind.text} {node.name.local} can have only one {child.keyword.text}"
      )
    }

    groups.get_or_insert(child.keyword, []).push(child)
  }

  groups
}

fn set(
  edit details: Details,
  keyword: Keyword,
  after: List<Frozen<Statement>>,
  by: Frozen<Statement>,
) {
  details.changes.push(Change { by, keyword, before: details.all(keyword), after })
  details.properties.retain(property => property.keyword != keyword)
  details.properties.extend(after)
}
