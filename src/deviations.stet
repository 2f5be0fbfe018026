// Applies a device's declared exceptions to the expanded tree (RFC 7950, section 7.20.3).
import ./amend { Deviate }
import ./expand
import ./keywords { Keyword }
import ./modules { Definition, Modules }
import ./syntax { Statement }
import ./tree { Details, Id, Node, Tree }

data Deviation { target: Id, definition: Definition }

// The module whose deviations of each node's property are applied. Any others only repeat them.
type Authors = Map<(Id, Keyword), Text>

pub fn apply(edit tree: Tree, all: Modules) {
  deviations = all.all(:deviation)
    .map(definition => Deviation { target: expand.find_target(tree, all, definition), definition })

  authors = find_authors(deviations)
  for deviation in deviations {
    tree.set_details(deviation.target, deviated(tree.nodes[deviation.target], deviation, authors))
  }
}

// Returns the node's details once the deviation has been applied.
fn deviated(target: Node, deviation: Deviation, authors: Authors) -> Details {
  claim if succeeds { result.keeps(target.details) }

  var node = copy target
  for statement in deviation.definition.statement.all(:deviate) {
    if statement.argument == "not-supported" {
      node.details.removed_by.push(deviation.definition.statement)
      continue
    }

    how = Deviate.from_name(statement.argument) else panic("the grammar allows no other")
    children = statement.children.filter(property => not is_repeat(property, deviation, authors))
    node.details = amend.deviated(node, Frozen.of(Statement { ..statement.value, children }), how)
  }

  node.details
}

fn is_repeat(property: Statement, deviation: Deviation, authors: Authors) -> Bool {
  authors.get((deviation.target, property.keyword)) is some(author)
    and author != deviation.definition.unit.module
}

// All that one module says about one property of a node, and where it first says so.
data Account { deviate: Frozen<Statement>, property: Frozen<Statement>, gist: List<Text> = [] }

// Fails if two modules say different things about a property, since neither has precedence.
fn find_authors(deviations: [Deviation]) -> Authors {
  var accounts = Map<(Id, Keyword, Text), Account>()
  for deviation in deviations {
    for deviate in deviation.definition.statement.all(:deviate) {
      for property in deviate.children {
        if property.keyword is :must | :unique { continue }  // These add up.
        key = (deviation.target, property.keyword, deviation.definition.unit.module)
        edit account = accounts.get_or_insert(key, Account { deviate, property })
        account.gist += [deviate.argument] + words(property)
      }
    }
  }

  var authors: Authors = Map()
  for (target, keyword, module), account in accounts {
    author = authors.get_or_insert((target, keyword), module)
    first = accounts.get((target, keyword, author)) else panic("an author has an account")
    if account.gist != first.gist {
      fail account.property.problem(
        "this {keyword.text} conflicts with the deviation at {first.deviate.place}"
      )
    }
  }

  authors
}

fn words(statement: Statement) -> List<Text> {
  ["{statement.keyword.text} {statement.argument}"]
    + statement.children.flat_map(child => words(child))
}
