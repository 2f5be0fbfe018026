// Works out which features a device supports, from its feature list.
import graph
import ./conditions { Condition }
import ./keywords
import ./modules { Modules, Name, Source }
import ./syntax { Place, Problem }

pub data Feature {
  // Whether the device's list has it, by name or by a wildcard.
  is_listed: Bool = false,
  // The feature's own if-feature statements.
  prerequisites: List<Condition>,
}

pub type Features {
  by_name: Map<Name, Feature>,
  // Those that are listed, and whose prerequisites hold.
  pub readonly supported: Set<Name> = Set(),
  pub readonly warnings: List<Problem> = [],
}

pub fn resolve(all: Modules, lists: [Source]) -> Features {
  var features = Features { by_name: Map() }
  for definition in all.all(:feature) {
    name = Name { module: definition.unit.module, local: definition.statement.argument }
    prerequisites = conditions.written_in(definition.statement, definition.unit, all)
    features.by_name[name] = Feature { prerequisites }
  }

  var named = Map<Name, Place>()
  for (entry, place) in lists.flat_map(list => entries(list)) {
    if features.add_entry(all, entry, place) is some(name) { named[name] = place }
  }

  for name in features.prerequisites_first() {
    unmet = features.unmet_prerequisite(name)
    if unmet is none and features.get(name).is_listed { features.supported.add(name) }
    if unmet is some(condition) and named.get(name) is some(place) {
      message = "{name} is off, because it needs {condition.text()} ({condition.statement.place})"
      features.warnings.push(Problem { place, message })
    }
  }

  features
}

// Entries are separated by blanks or commas, and # begins a comment.
fn entries(list: Source) -> List<(Text, Place)> {
  file = Frozen.of(list.file)
  var found = List<(Text, Place)>()
  for index, line in list.text().trim_prefix("\u{feff}").lines() {
    for word in line.cut('#').0.replace(",", " ").words() {
      found.push((word, Place { file, line: index + 1 }))
    }
  }

  found
}

// Marks the features that an entry lists. Returns the feature if the entry names just one.
fn Features.add_entry(edit self, all: Modules, entry: Str, place: Place) -> Name? {
  if entry == "*" {
    for _, edit feature in @by_name { feature.is_listed = true }
    return none
  }

  malformed = Problem {
    place,
    message: "expected module:feature, module:* or *, but found {entry}",
  }

  (module, some(local)) = entry.cut(':') else fail malformed
  if not keywords.is_identifier(module) or (local != "*" and not keywords.is_identifier(local)) {
    fail malformed
  }

  // A device's list often covers more modules than someone wants to look at.
  if not all.has(module) {
    @warnings.push(Problem {
      place,
      message: "{entry} is ignored, because {module} wasn't supplied",
    })

    return none
  }

  if local == "*" {
    for name, edit feature in @by_name {
      if name.module == module { feature.is_listed = true }
    }

    return none
  }

  name = Name { module, local }
  edit feature = @by_name.get(name)
    else fail Problem { place, message: "{module} has no feature named {local}" }
  feature.is_listed = true
  name
}

fn Features.prerequisites_first(self) -> List<Name> {
  var edges = List<(Name, Name)>()
  for name, feature in @by_name {
    for condition in feature.prerequisites {
      for needed in condition.expression.features() { edges.push((name, needed)) }
    }
  }

  match graph.dependency_order(@by_name.keys(), edges) {
    :sorted(names) => names
    :cycle(names) => {
      chain = (names + [names[0]]).map(name => "{name}").join(" needs ")
      fail @get(names[0]).prerequisites[0].holder.problem("features depend on each other: {chain}")
    }
  }
}

pub fn Features.get(self, name: Name) -> read Feature {
  from self

  @by_name.get(name) else panic("conditions only name features that are defined")
}

pub fn Features.unmet_prerequisite(self, name: Name) -> Condition? {
  @get(name).prerequisites.first_where(condition => not condition.expression.holds(@supported))
}
