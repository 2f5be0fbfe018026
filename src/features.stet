// Works out which features a device supports, from its feature list.
import ./conditions { Condition }
import ./keywords
import ./modules { Definition, Modules, Name, Source }
import ./syntax { Place, Problem }

pub data Feature {
  // Whether the device's list has it, by name or by a wildcard.
  is_listed: Bool = false,
  // The feature's own if-feature statements.
  prerequisites: List<Condition>,
}

type Catalog = Map<Name, Feature>

// The supported features are just those that are listed and whose prerequisites hold.
spec fn is_settled(catalog: Catalog, supported: Set<Name>) -> Bool {
  every name: Name {
    supported.has(name) == (catalog.get(name) is some(feature) and is_earned(feature, supported))
  }
}

spec fn is_earned(feature: Feature, supported: Set<Name>) -> Bool {
  feature.is_listed and every condition in feature.prerequisites {
    conditions.is_true(condition.expression, supported)
  }
}

// Whether an entry of a feature list stands for this feature.
spec fn stands_for(entry: Str, name: Name) -> Bool {
  (module, local) = entry.cut(':')
  entry == "*"
    or (module == name.module and local is some(word) and (word == "*" or word == name.local))
}

spec fn is_listed_by(found: [(Text, Place)], name: Name) -> Bool {
  any entry in found { stands_for(entry.0, name) }
}

spec fn defines(definition: Definition, name: Name, feature: Feature) -> Bool {
  definition.unit.module == name.module
    and definition.statement.argument == name.local
    and conditions.cover(feature.prerequisites, definition.statement)
}

pub type Features {
  by_name: Catalog,
  pub readonly supported: Set<Name>,
  pub readonly warnings: List<Problem>,
}
  claim is_settled(@by_name, @supported)

pub fn resolve(all: Modules, lists: [Source]) -> Features {
  // Each feature has all the prerequisites that its definition gives it.
  claim if succeeds {
    every name, feature in result.by_name {
      any definition in all.all(:feature) { defines(definition, name, feature) }
    }
  }

  // A feature counts as listed only if an entry stands for it, and no such entry is overlooked.
  claim if succeeds {
    every name, feature in result.by_name {
      if feature.is_listed {
        is_listed_by(entries(lists), name)
      } else {
        not (all.has(name.module) and is_listed_by(entries(lists), name))
      }
    }
  }

  var catalog = defined_in(all), named = Map<Name, Place>(), warnings = List<Problem>()
  found = entries(lists)
  for at, (entry, place) in found {
    invariant every name, feature in catalog {
      if feature.is_listed { is_listed_by(found, name) }
    }

    invariant every name, feature in catalog {
      every earlier in 0..at {
        if all.has(name.module) and stands_for(found[earlier].0, name) { feature.is_listed }
      }
    }

    if add_entry(edit catalog, edit warnings, all, entry, place) is some(name) {
      named[name] = place
    }
  }

  supported = settle(catalog)
  for name, place in named {
    condition = catalog[name].unmet_prerequisite(supported) else continue
    message = "{name} is off, because it needs {condition.text()} ({condition.statement.place})"
    warnings.push(Problem { place, message })
  }

  Features { by_name: catalog, supported, warnings }
}

fn defined_in(all: Modules) -> Catalog {
  claim if succeeds {
    every name, feature in result {
      not feature.is_listed
        and any definition in all.all(:feature) { defines(definition, name, feature) }
    }
  }

  var catalog: Catalog = Map()
  for definition in all.all(:feature) {
    name = Name { module: definition.unit.module, local: definition.statement.argument }
    prerequisites = conditions.written_in(definition.statement, definition.unit, all)
    catalog[name] = Feature { prerequisites }
  }

  catalog
}

// Entries are separated by blanks or commas, and # begins a comment.
fn entries(lists: [Source]) -> List<(Text, Place)> {
  var found = List<(Text, Place)>()
  for list in lists {
    file = Frozen.of(list.file)
    for index, line in list.text().trim_prefix("\u{feff}").lines() {
      for word in line.cut('#').0.replace(",", " ").words() {
        found.push((word, Place { file, line: index + 1 }))
      }
    }
  }

  found
}

// Marks the features that an entry lists. Returns the feature if the entry names just one.
fn add_entry(
  edit catalog: Catalog,
  edit warnings: List<Problem>,
  all: Modules,
  entry: Str,
  place: Place,
) -> Name? {
  claim every name, feature in catalog {
    (old catalog).get(name) is some(before)
      and feature.prerequisites == before.prerequisites
      and if feature.is_listed {
        before.is_listed or stands_for(entry, name)
      } else {
        not before.is_listed
      }
  }

  claim if succeeds {
    every name, feature in catalog {
      if all.has(name.module) and stands_for(entry, name) { feature.is_listed }
    }
  }

  if entry == "*" {
    for _, edit feature in catalog { feature.is_listed = true }
    return none
  }

  malformed = Problem {
    place,
    message: "expected module:feature, module:* or *, but found {entry}",
  }

  (module, some(local)) = entry.cut(':') else fail malformed
  if not keywords.is_identifier(module) or (local != "*" and not keywords.is_identifier(local)) {
    fail malformed
  }

  // A device's list often covers more modules than someone wants to look at.
  if not all.has(module) {
    warnings.push(Problem {
      place,
      message: "{entry} is ignored, because {module} {all.why_missing(module)}",
    })

    return none
  }

  if local == "*" {
    for name, edit feature in catalog {
      if name.module == module { feature.is_listed = true }
    }

    return none
  }

  name = Name { module, local }
  edit feature = catalog.get(name)
    else fail Problem { place, message: "{module} has no feature named {local}" }
  feature.is_listed = true
  name
}

// Decides each feature after those that it depends on, since a prerequisite may be negated.
fn settle(catalog: Catalog) -> Set<Name> {
  claim if succeeds { is_settled(catalog, result) }

  var supported = Set<Name>(), decided = Set<Name>(), begun = Set<Name>()
  for start, _ in catalog {
    invariant every name, _ in catalog { _rest.has(name) or decided.has(name) }

    var waiting: List<Name> = [start]  // Each needs the next.
    spec earlier = decided
    while waiting.last() is some(name) {
      // The proof doesn't depend on the order of the search, only on what `decide` is given.
      invariant is_settled_for(catalog, decided, supported)
      invariant every done in earlier { decided.has(done) }
      invariant decided.has(start) or (waiting.size > 0 and waiting[0] == start)

      feature = catalog[name]
      begun.add(name)
      if feature.first_undecided(decided) is some(needed) {
        if begun.has(needed) { fail cycle(catalog, waiting, needed) }
        waiting.push(needed)
      } else {
        decide(name, catalog, edit decided, edit supported)
        _ = waiting.pop()
      }
    }
  }

  supported
}

spec fn depends_only_on(feature: Feature, names: Set<Name>) -> Bool {
  every condition in feature.prerequisites {
    every name: Name {
      if conditions.mentions(condition.expression, name) { names.has(name) }
    }
  }
}

// The features that have been decided are right, and no later decision can change that.
spec fn is_settled_for(catalog: Catalog, decided: Set<Name>, supported: Set<Name>) -> Bool {
  (every name in supported { decided.has(name) }) and every name in decided {
    catalog.get(name) is some(feature)
      and depends_only_on(feature, decided)
      and supported.has(name) == is_earned(feature, supported)
  }
}

fn Feature.first_undecided(self, decided: Set<Name>) -> Name? {
  claim if result is none { depends_only_on(self, decided) }

  for condition in @prerequisites {
    if condition.expression.features().first_where(name => not decided.has(name)) is some(name) {
      return name
    }
  }

  none
}

fn decide(name: Name, catalog: Catalog, edit decided: Set<Name>, edit supported: Set<Name>) {
  proved require is_settled_for(catalog, decided, supported)
  proved require catalog.get(name) is some(feature) and depends_only_on(feature, decided)
  claim is_settled_for(catalog, decided, supported)
  claim decided.has(name) and every other in old decided { decided.has(other) }

  if catalog[name].is_listed and catalog[name].unmet_prerequisite(supported) is none {
    supported.add(name)
  }

  prove every _, feature in catalog {
    if depends_only_on(feature, decided) {
      is_earned(feature, supported) == is_earned(feature, old supported)
    }
  } by {
    stays_earned(feature, decided, supported, old supported)
  }

  decided.add(name)
}

proof fn stays_earned(feature: Feature, decided: Set<Name>, one: Set<Name>, other: Set<Name>) {
  require depends_only_on(feature, decided)
  require every name in decided { one.has(name) == other.has(name) }

  claim is_earned(feature, one) == is_earned(feature, other)

  prove every condition in feature.prerequisites {
    conditions.is_true(condition.expression, one) == conditions.is_true(condition.expression, other)
  } by {
    conditions.ignores_others(condition.expression, one, other)
  }
}

fn cycle(catalog: Catalog, waiting: [Name], needed: Name) -> Problem {
  names = waiting[(waiting.find(needed) else panic("it was begun, and isn't decided"))..] + [needed]
  chain = names.map(name => "{name}").join(" needs ")
  catalog[needed].prerequisites[0].holder.problem("features depend on each other: {chain}")
}

pub fn Features.get(self, name: Name) -> read Feature {
  from self

  @by_name.get(name) else panic("conditions only name features that are defined")
}

pub fn Feature.unmet_prerequisite(self, supported: Set<Name>) -> Condition? {
  @prerequisites.first_where(condition => not condition.expression.holds(supported))
}
