// Decides whether the modules that deviate one property of a node agree about it.
import scan
import ./amend { Deviate }
import ./edits { Edit, Meaning, StatementId, Subject }
import ./keywords { Keyword }
import ./modules { Modules, Name, Unit }
import ./spelling { split_prefix, without_blanks }
import ./syntax { Statement }
import ./tree { Id, Node, Tree }
import ./typedefs { Typedefs }

// Returns the edits to apply, which leaves out those that duplicate an earlier module's. Fails if
// two modules say different things about a property, since neither has precedence.
pub fn merge_or_refuse(edits: [Edit], tree: Tree, all: Modules) -> List<Edit> {
  // It adds no edit, and keeps their order.
  claim if succeeds {
    every each in result { edits.has(each) }
  }

  claim if succeeds { result == edits.filter(each => result.has(each)) }

  overlaps = find_overlaps(edits)
  if overlaps.is_empty() { return edits }  // This spares most runs a search for typedefs.

  refuse_conflicts(overlaps, edits, tree, all)
  duplicates = find_duplicates(overlaps, tree)
  edits.filter(each => not duplicates.has(each.id()))
}

// All that two modules say about one property. `first` is by the first module that deviates it.
data Overlap { subject: Subject, first: List<Edit>, other: List<Edit> }

fn find_overlaps(edits: [Edit]) -> List<Overlap> {
  // A delete matches by spelling, so it makes one property of all the rules that are spelled so.
  deleted = Set.of(edits.filter(each => each.how is :delete).map(each => each.subject))
  accounts = edits.group_by(each => {
    meaning = if deleted.has(each.subject) { none } else { each.meaning }
    (each.subject, meaning, each.unit.module)
  })

  var authors = Map<(Subject, Meaning?), Text>(), overlaps = List<Overlap>()
  for (subject, meaning, module), other in accounts {
    author = authors.get_or_insert((subject, meaning), module)
    if author != module {
      overlaps.push(Overlap { subject, first: accounts[(subject, meaning, author)], other })
    }
  }

  overlaps
}

// Where two modules agree, all of the later one's edits are duplicates, except one that leaves the
// node a rule with a new meaning.
fn find_duplicates(overlaps: [Overlap], tree: Tree) -> Set<StatementId> {
  var duplicates = Set<StatementId>(), rules = Set<(Subject, Meaning?)>()
  for Overlap { subject, first, other } in overlaps {
    for each in other { duplicates.add(each.id()) }

    // Only a delete puts rules with different meanings in one overlap.
    if not other.any(each => each.how is :delete) { continue }

    node = tree.nodes[subject.target]
    for each in lasting_rules(first, node) { rules.add((subject, each.meaning)) }
    new_rules = lasting_rules(other, node).filter(each => not rules.has((subject, each.meaning)))
    for each in new_rules {
      rules.add((subject, each.meaning))
      _ = duplicates.swap_remove(each.id())
    }
  }

  duplicates
}

// Returns the rules that one module adds and doesn't delete again. A delete takes the oldest rule
// that matches, so the node's own go first.
fn lasting_rules(account: [Edit], node: Node) -> List<Edit> {
  subject = account[0].subject
  spelling = subject.rule else return []
  own_count = node.values(subject.keyword).count(rule => rule == spelling)
  added = account.filter(each => each.how is :add)
  final_count = own_count + added.size - account.count(each => each.how is :delete)
  if final_count > 0 { added.last_items(final_count) } else { [] }
}

fn refuse_conflicts(overlaps: [Overlap], edits: [Edit], tree: Tree, all: Modules) {
  typedefs = Typedefs(all)
  type_edits =
    edits.filter(each => each.property.keyword is :type).group_by(each => each.subject.target)
  for Overlap { subject, first, other } in overlaps {
    node = tree.nodes[subject.target]
    is_text = subject.keyword is :default
      and has_text_defaults(node, type_edits.get(subject.target) else [], typedefs, all)
    if gist(other, node, is_text, all) != gist(first, node, is_text, all) {
      fail other[0].property.problem(
        "this {subject.keyword.text} conflicts with the deviation at {first[0].deviate.place}"
      )
    }
  }
}

// Whether the node's defaults are compared by their text, once these edits have changed its type.
fn has_text_defaults(node: Node, type_edits: [Edit], typedefs: Typedefs, all: Modules) -> Bool {
  // Only the first module's edits will be applied.
  replaced = type_edits.last_where(each => each.unit.module == type_edits[0].unit.module)
  written =
    (replaced?.property else node.details.all(:type).first()) else return node.kind is :choice

  // Only --types reports a type that can't be followed.
  chain = typedefs.follow(written, all) catch _ { return false }
  chain.gap is none
    and chain.furthest().argument is not "identityref" | "instance-identifier" | "union" | "leafref"
}

// One replace, or a run of adds or of deletes. A leaf-list's defaults may have several values in
// each. `count_before` is how many values the property had before the step.
data Step { how: Deviate, values: List<List<Text>>, count_before: Int }

fn Step.count_after(self) -> Int {
  match @how {
    :add => @count_before + @values.size
    :replace => @values.size
    :delete => @count_before - @values.size
  }
}

// Whether this is a replace that only says again what the last step did. After an add, it does more
// than that if the property had other values too.
fn Step.restates(self, last: Step) -> Bool {
  @how is :replace
    and @values == last.values
    and (last.how is :replace or (last.how is :add and last.count_before == 0))
}

// All that one module does to one property of the node. With `is_text`, its values name nothing.
fn gist(account: [Edit], node: Node, is_text: Bool, all: Modules) -> List<Step> {
  own_count = node.details.all(account[0].subject.keyword).size
  var steps = List<Step>()
  for edits in account.chunks_by(each => each.deviate.place) {
    step = Step {
      how: edits[0].how,
      values: edits.map(each => value_of(each, is_text, all)),
      count_before: steps.last()?.count_after() else own_count,
    }

    if edit steps.last() is some(last) {
      if step.restates(last) { continue }
      if step.how is not :replace and step.how == last.how {
        last.values += step.values
        continue
      }
    }

    steps.push(step)
  }

  steps
}

fn value_of(change: Edit, is_text: Bool, all: Modules) -> List<Text> {
  // What's deleted is spelled as in the module that it's deleted from.
  if is_text or change.how is :delete or change.subject.rule is not none {
    return [change.property.argument]
  }

  words(change.property, change.unit, all)
}

// What a statement says, in words that don't depend on its file, its notes or the blanks in a
// limit.
fn words(statement: Statement, unit: Unit, all: Modules) -> List<Text> {
  argument = match statement.keyword {
    :description | :reference => return []
    :range | :length => without_blanks(statement.argument)
    else => with_full_names(statement, unit, all)
  }

  ["{statement.keyword.text} {argument}"]
    + statement.children.flat_map(child => words(child, unit, all))
}

const name_bytes = ascii_set_where(c => keywords.identifier_bytes.has(c) or c == ':')

// Returns the argument, with each name that it refers to written as module:name.
fn with_full_names(statement: Statement, unit: Unit, all: Modules) -> Text {
  // A name with no prefix is the module's own if it defines one of this kind.
  kind: Keyword? = match statement.keyword {
    :type => :typedef
    :base | :default => :identity
    :if_feature => :feature
    :path => none
    else => return statement.argument
  }

  var input = scan.new(statement.argument), text = ""
  while not input.is_at_end() {
    text += input.eat_until_one_of(name_bytes)
    word = input.eat_while(name_bytes)
    own = Name { module: unit.module, local: word }
    if split_prefix(word) is (some(prefix), local)
        and unit.modules_by_prefix.get(prefix) is some(module) {
      text += "{Name { module, local }}"
    } else if kind is some(keyword) and all.defines(keyword, own) {
      text += "{own}"
    } else {
      text += word
    }
  }

  text
}
