// What a deviation does to one property, and which properties count as the same.
import scan
import ./amend { Deviate }
import ./keywords { Keyword }
import ./modules { Unit }
import ./syntax { Place, Statement }
import ./tree { Id }

// One property of one node. Musts and uniques, or rules, have a subject for each spelling.
pub data Subject { target: Id, keyword: Keyword, rule: Text? }

// The module that each prefix in a rule stands for, if it's declared.
pub type Meaning = List<Text?>

// One property in a deviate statement.
pub data Edit {
  subject: Subject,
  how: Deviate,
  // Tells apart added rules that are spelled alike. Any other edit has none.
  meaning: Meaning? = none,
  unit: Frozen<Unit>,
  deviate: Frozen<Statement>,
  property: Frozen<Statement>,
}

pub fn Edit.new(
  target: Id,
  unit: Frozen<Unit>,
  deviate: Frozen<Statement>,
  property: Frozen<Statement>,
) -> Edit {
  rule = if property.keyword is :must | :unique { property.argument } else { none }
  subject = Subject { target, keyword: property.keyword, rule }
  how = Deviate.from_name(deviate.argument) else panic("no other deviate may hold a property")
  var made = Edit { subject, how, unit, deviate, property }
  if rule is some(text) and how is not :delete {
    made.meaning = prefixes_in(text).map(prefix => unit.modules_by_prefix.get(prefix))
  }

  made
}

// Tells one statement from all others, by its unit's name and its place. The place alone wouldn't
// do, since two files can go by one name, as when a pipe is read twice.
pub data StatementId { unit: Text, place: Place }

pub fn Edit.id(self) -> StatementId {
  StatementId { unit: @unit.root.argument, place: @property.place }
}

pub fn Edit.deviate_id(self) -> StatementId { StatementId { ..@id(), place: @deviate.place } }

const number_bytes = ascii_set("0123456789.-")

// A prefix is the name before a single colon. A number or a minus may touch it, as in 10-dev:gain.
fn prefixes_in(rule: Str) -> List<Text> {
  var input = scan.new(rule), prefixes = List<Text>()
  while not input.is_at_end() {
    _ = input.eat_until_one_of(keywords.identifier_bytes)
    input.skip_while(number_bytes)
    word = input.eat_while(keywords.identifier_bytes)
    if not input.eat("::") and input.eat(":") { prefixes.push(word) }
  }

  prefixes
}

// Two edits are about the same property of the same node.
pub spec fn share_property(one: Edit, other: Edit) -> Bool {
  one.subject == other.subject
    and (one.meaning is none or other.meaning is none or one.meaning == other.meaning)
}

// Returns the edits of properties that none of `others` is about.
pub fn unmatched(edits: [Edit], others: [Edit]) -> List<Edit> {
  claim every each: Edit {
    result.has(each)
      == (edits.has(each) and not any other in others { share_property(each, other) })
  }

  subjects = Set.of(others.map(each => each.subject))
  meanings = Set.of(others.map(each => (each.subject, each.meaning)))

  // A delete, on either side, matches a rule by its spelling alone.
  edits.filter(each => if each.meaning is none {
    not subjects.has(each.subject)
  } else {
    not meanings.has((each.subject, each.meaning)) and not meanings.has((each.subject, none))
  })
}
