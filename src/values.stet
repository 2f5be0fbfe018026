// Decides which of a type's values a device has, and why it lacks the others.
import ./conditions { Condition }
import ./modules { Definition, Modules, Name }
import ./syntax { Statement }

pub type Reason =
  // The nearest type statement with a list leaves it out.
  | unlisted(Frozen<Statement>)
  | imported(module: Text)
  | unmet(Condition)

pub data Omission { value: Text, reason: Reason }

pub data Values { listed: List<Text> = [], left_out: List<Omission> = [] }

// Each if-feature on an enum, a bit or an identity has been read, and is true.
pub spec fn is_met(value: Definition, all: Modules, supported: Set<Name>) -> Bool {
  opaque

  conditions.written_in(value.statement, value.unit, all) returns found
    and every condition in found { conditions.is_true(condition.expression, supported) }
}

// The condition is one of the value's own, and is false.
spec fn stops(condition: Condition, value: Definition, supported: Set<Name>) -> Bool {
  condition.holder == value.statement and not conditions.is_true(condition.expression, supported)
}

pub spec fn Values.accounts_for(self, name: Text) -> Bool {
  @listed.has(name) or any omission in @left_out { omission.value == name }
}

// Returns the first if-feature on an enum, a bit or an identity that fails.
fn first_unmet(value: Definition, all: Modules, supported: Set<Name>) -> Condition? {
  claim if succeeds { (result is none) == is_met(value, all, supported) }
  claim if succeeds {
    if result is some(condition) { stops(condition, value, supported) }
  }

  conditions.written_in(value.statement, value.unit, all)
    .first_where(condition => not condition.expression.holds(supported))
}

// Returns the first condition that fails for each name, however many of the values have it.
fn unmet_by_name(values: [Definition], all: Modules, supported: Set<Name>) -> Map<Text, Condition> {
  claim if succeeds {
    every value in values {
      result.has(value.statement.argument) or is_met(value, all, supported)
    }
  }

  claim if succeeds {
    every name, condition in result {
      any value in values {
        value.statement.argument == name
          and stops(condition, value, supported)
          and not is_met(value, all, supported)
      }
    }
  }

  var unmet = Map<Text, Condition>()
  for value in values {
    name = value.statement.argument
    if first_unmet(value, all, supported) is some(condition) and not unmet.has(name) {
      unmet[name] = condition
    }
  }

  unmet
}

// A type statement that lists enums or bits.
pub data Listing { written: Frozen<Statement>, values: List<Definition> }

fn Listing.names(self) -> List<Text> { @values.map(value => value.statement.argument) }

spec fn Listing.has(self, name: Text) -> Bool {
  any value in @values { value.statement.argument == name }
}

// The lists are nearest first.
pub fn of_lists(lists: [Listing], all: Modules, supported: Set<Name>) -> Values {
  // A value is listed just when the nearest list has it, and its conditions hold in every list.
  claim if succeeds {
    every name: Text {
      result.listed.has(name)
        == (lists.size > 0 and lists[0].has(name) and every list in lists {
          every value in list.values {
            if value.statement.argument == name { is_met(value, all, supported) }
          }
        })
    }
  }

  // Every other value of any list is given a reason, and the reason is true.
  claim if succeeds {
    every list in lists {
      every value in list.values { result.accounts_for(value.statement.argument) }
    }
  }

  claim if succeeds {
    every omission in result.left_out {
      match omission.reason {
        :unlisted(written) =>
          lists.size > 0 and written == lists[0].written and not lists[0].has(omission.value)
        :imported(_) => false
        :unmet(condition) => any list in lists {
          any value in list.values {
            value.statement.argument == omission.value and stops(condition, value, supported)
          }
        }
      }
    }
  }

  nearest = lists.first() else return Values {}
  every_value = lists.flat_map(list => list.values)
  prove every value in every_value {
    any list in lists { list.values.has(value) }
  }

  prove every list in lists {
    every value in list.values { every_value.has(value) }
  }

  unmet = unmet_by_name(every_value, all, supported)
  prove every name, condition in unmet {
    any list in lists {
      any value in list.values {
        value.statement.argument == name
          and stops(condition, value, supported)
          and not is_met(value, all, supported)
      }
    }
  }

  offered = Set.of(nearest.names())
  prove every name: Text { offered.has(name) == nearest.has(name) }
  var left_out = List<Omission>()
  known = furthest_first(lists)
  for at, value in known {
    invariant every done in 0..at {
      (offered.has(known[done]) and not unmet.has(known[done]))
        or any omission in left_out { omission.value == known[done] }
    }

    invariant every omission in left_out {
      match omission.reason {
        :unlisted(written) => written == nearest.written and not offered.has(omission.value)
        :imported(_) => false
        :unmet(condition) => unmet.get(omission.value) == condition
      }
    }

    if not offered.has(value) {
      left_out.push(Omission { value, reason: :unlisted(nearest.written) })
    } else if unmet.get(value) is some(condition) {
      left_out.push(Omission { value, reason: :unmet(condition) })
    }
  }

  Values { listed: offered.keys().filter(value => not unmet.has(value)), left_out }
}

// Returns each name once, in the order of the furthest list that has it.
fn furthest_first(lists: [Listing]) -> List<Text> {
  claim every list in lists {
    every value in list.values { result.has(value.statement.argument) }
  }

  var names = Set<Text>()
  for at, list in reverse lists {
    invariant every done in at..lists.size {
      every value in lists[done].values { names.has(value.statement.argument) }
    }

    names.extend(list.names())
  }

  names.keys()
}

fn full_name(identity: Definition) -> Text { "{identity.name()}" }

pub fn of_identities(identities: [Definition], all: Modules, supported: Set<Name>) -> Values {
  // The values are just the identities that are implemented, and whose conditions hold.
  claim if succeeds {
    every name: Text {
      result.listed.has(name) == any identity in identities {
        full_name(identity) == name
          and not all.import_only.has(identity.unit.module)
          and is_met(identity, all, supported)
      }
    }
  }

  // Every other identity is given a reason, and the reason is true.
  claim if succeeds {
    every identity in identities { result.accounts_for(full_name(identity)) }
  }

  claim if succeeds {
    every omission in result.left_out {
      any identity in identities {
        full_name(identity) == omission.value and match omission.reason {
          :unlisted(_) => false
          :imported(module) => module == identity.unit.module and all.import_only.has(module)
          :unmet(condition) => stops(condition, identity, supported)
        }
      }
    }
  }

  var values = Values {}
  for identity in identities {
    value = full_name(identity)
    unmet = first_unmet(identity, all, supported)
    if all.import_only.has(identity.unit.module) {
      values.left_out.push(Omission { value, reason: :imported(identity.unit.module) })
    } else if unmet is some(condition) {
      values.left_out.push(Omission { value, reason: :unmet(condition) })
    } else {
      values.listed.push(value)
    }
  }

  values
}
