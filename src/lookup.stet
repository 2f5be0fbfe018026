// Finds the nodes that a person means by a path, whether the device has them or not.
import ./keywords
import ./modules { Modules, Name }
import ./spelling { split_prefix }
import ./tree { Id, Tree }

// The qualifier is a module's name or its own prefix. Without one, any module will do.
pub data Step { qualifier: Text?, name: Text }

// A path that doesn't begin with a slash may start anywhere in the tree.
pub data Query { text: Text, is_absolute: Bool, steps: Steps }

type Steps = List<Step> where it.size > 0

pub fn parse(text: Str) -> Query? {
  path = try without_predicates(text)
  var steps = List<Step>()
  for word in path.trim_prefix("/").split('/') {
    (qualifier, name) = split_prefix(word)
    if qualifier is some(written) and not keywords.is_identifier(written) { return none }
    if not keywords.is_identifier(name) { return none }
    steps.push(Step { qualifier, name })
  }

  Query { text, is_absolute: path.starts_with("/"), steps }
}

// A path that was copied from a device picks list entries, as in cell[id='1']. The tree has none.
fn without_predicates(text: Str) -> Text? {
  var path = "", closers = List<Char>()
  for c in text.chars {
    if closers.last() == c {
      _ = closers.pop()
    } else if closers.is_empty() {
      if c == '[' { closers.push(']') } else { path.push_char(c) }
    } else if closers.size == 1 and c is '\'' | '"' {
      closers.push(c)
    }
  }

  if closers.is_empty() { path } else { none }
}

pub fn Step.matches(self, name: Name, all: Modules) -> Bool {
  if name.local != @name { return false }
  qualifier = @qualifier else return true
  if all.has(qualifier) {
    qualifier == name.module
  } else {
    qualifier == all.prefix_of(name.module)
  }
}

pub type Outcome =
  | found(List<Id>)
  // `reached` holds the nodes that the steps before the missing one led to.
  | stuck(missing: Step, reached: List<Id>)

// Choices and cases may be named or left out.
pub fn find(tree: Tree, all: Modules, query: Query) -> Outcome {
  var reached = List<Id>()
  for index, step in query.steps {
    var may_enter = List.filled(tree.nodes.size, index == 0 and not query.is_absolute)
    for id in reached { may_enter[id] = true }

    var matched = List<Id>()
    for id, node in tree.nodes {
      is_in_view = if node.parent is some(parent) { may_enter[parent] } else { index == 0 }
      if is_in_view and node.is_transparent() { may_enter[id] = true }

      // An implied case has its field's name, and it's the field that's meant.
      is_shadow = node.is_implied and node.kind is :case and index + 1 == query.steps.size
      if is_in_view and not is_shadow and step.matches(node.name, all) { matched.push(id) }
    }

    if matched.is_empty() { return :stuck(step, reached) }
    reached = matched
  }

  :found(reached)
}
