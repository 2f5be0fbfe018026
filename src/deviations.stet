// Applies a device's declared exceptions to the expanded tree (RFC 7950, section 7.20.3).
import ./amend { Deviate }
import ./expand
import ./keywords { Keyword }
import ./modules { Definition, Modules }
import ./syntax { Statement }
import ./tree { Id, Tree }

// Who has deviated each property of each node.
type Deviated = Map<(Id, Keyword), Definition>

pub fn apply(edit tree: Tree, all: Modules) {
  var deviated: Deviated = Map()
  for deviation in all.all(:deviation) {
    target = expand.find_target(tree, all, deviation)
    for statement in deviation.statement.all(:deviate) {
      if statement.argument == "not-supported" {
        if statement.children is [extra, ..] {
          fail extra.problem("{extra.keyword.text} isn't allowed in deviate not-supported")
        }

        var details = copy tree.nodes[target].details
        details.removed_by.push(deviation.statement)
        tree.set_details(target, details)
        continue
      }

      how = Deviate.from_name(statement.argument)
        else fail statement.problem("deviate takes not-supported, add, replace or delete")
      fresh = unrepeated(edit deviated, target, Definition { statement, unit: deviation.unit })
      tree.set_details(target, amend.deviated(tree.nodes[target], Frozen.of(fresh), how))
    }
  }
}

// Returns the deviate statement without the properties that another module has already deviated in
// the same way. It fails if that module said something else, since neither has precedence.
fn unrepeated(edit deviated: Deviated, target: Id, deviate: Definition) -> Statement {
  var children = List<Frozen<Statement>>()
  for property in deviate.statement.children {
    key = (target, property.keyword)
    is_cumulative = property.keyword is :must | :unique
    if not is_cumulative
        and deviated.get(key) is some(other)
        and other.unit.module != deviate.unit.module {
      if gist(other.statement, property.keyword) == gist(deviate.statement, property.keyword) {
        continue
      }

      fail property.problem(
        "this {property.keyword.text} conflicts with the deviation at {other.statement.place}"
      )
    }

    deviated[key] = deviate
    children.push(property)
  }

  Statement { ..deviate.statement.value, children }
}

// What a deviate statement says about one property, wherever it's written.
fn gist(deviate: Statement, keyword: Keyword) -> List<Text> {
  [deviate.argument] + deviate.all(keyword).flat_map(property => words(property))
}

fn words(statement: Statement) -> List<Text> {
  ["{statement.keyword.text} {statement.argument}"]
    + statement.children.flat_map(child => words(child))
}
