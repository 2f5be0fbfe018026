// Decides which of a type's values a device has, and why it lacks the others.
import ./conditions { Condition }
import ./modules { Definition, Modules, Name }
import ./syntax { Statement }

pub type Reason =
  // The nearest type statement with a list leaves it out.
  | unlisted(Frozen<Statement>)
  | imported(module: Text)
  | unmet(Condition)

pub data Omission { value: Text, reason: Reason }

pub data Values { listed: List<Text> = [], left_out: List<Omission> = [] }

// Returns the first if-feature on an enum, a bit or an identity that fails.
fn first_unmet(value: Definition, all: Modules, supported: Set<Name>) -> Condition? {
  conditions.written_in(value.statement, value.unit, all)
    .first_where(condition => not condition.expression.holds(supported))
}

// A type statement that lists enums or bits.
pub data Listing { written: Frozen<Statement>, values: List<Definition> }

fn Listing.names(self) -> List<Text> { @values.map(value => value.statement.argument) }

// The lists are nearest first.
pub fn of_lists(lists: [Listing], all: Modules, supported: Set<Name>) -> Values {
  nearest = lists.first() else return Values {}
  var unmet = Map<Text, Condition>()
  for list in lists {
    for value in list.values {
      if first_unmet(value, all, supported) is some(condition)
          and not unmet.has(value.statement.argument) {
        unmet[value.statement.argument] = condition
      }
    }
  }

  offered = Set.of(nearest.names())
  known = Set.of(lists.reversed().flat_map(list => list.names()))
  Values {
    listed: offered.keys().filter(value => not unmet.has(value)),
    left_out: known.keys().filter_map(value => {
      reason: Reason = if offered.has(value) {
        :unmet(try unmet.get(value))
      } else {
        :unlisted(nearest.written)
      }

      Omission { value, reason }
    }),
  }
}

pub fn of_identities(identities: [Definition], all: Modules, supported: Set<Name>) -> Values {
  var values = Values {}
  for identity in identities {
    value = "{identity.name()}"
    unmet = first_unmet(identity, all, supported)
    if all.import_only.has(identity.unit.module) {
      values.left_out.push(Omission { value, reason: :imported(identity.unit.module) })
    } else if unmet is some(condition) {
      values.left_out.push(Omission { value, reason: :unmet(condition) })
    } else {
      values.listed.push(value)
    }
  }

  values
}
