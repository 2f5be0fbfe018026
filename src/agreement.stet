// Decides whether the modules that deviate one property of a node agree about it.
import scan
import ./keywords { Keyword }
import ./modules { Modules, Name, Unit }
import ./syntax { Statement }
import ./tree { Id }

// One property in a deviate statement.
pub data Edit {
  target: Id,
  unit: Frozen<Unit>,
  deviate: Frozen<Statement>,
  property: Frozen<Statement>,
}

// One property of one node. Each must and each unique counts as a property of its own.
pub data Subject { target: Id, keyword: Keyword, rule: Text? }

pub fn Edit.subject(self) -> Subject {
  rule = if @property.keyword is :must | :unique { @property.argument } else { none }
  Subject { target: @target, keyword: @property.keyword, rule }
}

// The properties that some edits are about.
pub type Edited { subjects: Set<Subject> }

pub fn Edited.new(edits: [Edit]) -> Edited {
  Edited { subjects: Set.of(edits.map(each => each.subject())) }
}

pub fn Edited.has(self, other: Edit) -> Bool { @subjects.has(other.subject()) }

// The module whose deviations of each property are applied. Any others only repeat them.
pub type Authors = Map<Subject, Text>

pub fn Edit.is_repeat(self, authors: Authors) -> Bool {
  authors.get(@subject()) is some(author) and author != @unit.module
}

// Fails if two modules say different things about a property, since neither has precedence.
pub fn find_authors(edits: [Edit], all: Modules) -> Authors {
  accounts = edits.group_by(each => (each.subject(), each.unit.module))
  var authors: Authors = Map()
  for (subject, module), account in accounts {
    author = authors.get_or_insert(subject, module)
    if author == module { continue }

    first = accounts[(subject, author)]
    if gist(account, all) != gist(first, all) {
      fail account[0].property.problem(
        "this {subject.keyword.text} conflicts with the deviation at {first[0].deviate.place}"
      )
    }
  }

  authors
}

// All that one module says about one property.
fn gist(account: [Edit], all: Modules) -> List<Text> {
  account.flat_map(each => [each.deviate.argument] + each.value(all))
}

fn Edit.value(self, all: Modules) -> List<Text> {
  // What's deleted is spelled as in the module that it's deleted from.
  if @deviate.argument == "delete" or @property.keyword is :must | :unique {
    return [@property.argument]
  }

  words(@property, @unit, all)
}

// What a statement says, in words that don't depend on the file that it's written in.
fn words(statement: Statement, unit: Unit, all: Modules) -> List<Text> {
  ["{statement.keyword.text} {with_full_names(statement, unit, all)}"]
    + statement.children.flat_map(child => words(child, unit, all))
}

const name_bytes = ascii_set_where(c => keywords.identifier_bytes.has(c) or c == ':')

// Returns the argument, with each name that it refers to written as module:name.
fn with_full_names(statement: Statement, unit: Unit, all: Modules) -> Text {
  // A name with no prefix is the module's own if it defines one of this kind.
  kind: Keyword? = match statement.keyword {
    :type => :typedef
    :base | :default => :identity
    :if_feature => :feature
    :path => none
    else => return statement.argument
  }

  var input = scan.new(statement.argument), text = ""
  while not input.is_at_end() {
    text += input.eat_until_one_of(name_bytes)
    word = input.eat_while(name_bytes)
    own = Name { module: unit.module, local: word }
    if word.cut(':') is (prefix, some(local))
        and unit.modules_by_prefix.get(prefix) is some(module) {
      text += "{Name { module, local }}"
    } else if kind is some(keyword) and all.defines(keyword, own) {
      text += "{own}"
    } else {
      text += word
    }
  }

  text
}
