// Follows a type through its typedefs, looking up each name where it's written.
import ./keywords { Keyword }
import ./modules { Modules, Name, Unit }
import ./syntax { Place, Problem, Statement }

const built_in_names: Set<Text> = Set.of([
  "binary", "bits", "boolean", "decimal64", "empty", "enumeration", "identityref",
  "instance-identifier", "int8", "int16", "int32", "int64", "leafref", "string", "uint8", "uint16",
  "uint32", "uint64", "union",
])

// Where a statement is written. `holders` are the statements around it that define typedefs,
// outermost first, and none stands for the top level.
data Scope { unit: Frozen<Unit>, holders: List<Place?> = [none] }

// Nothing is checked until it's followed, since only present fields can cause trouble.
pub type Typedefs {
  scopes_by_type: Map<Place, Frozen<Scope>> = Map(),
  by_name: Map<(Place?, Name), List<Frozen<Statement>>> = Map(),
}

pub fn Typedefs.new(all: Modules) -> Typedefs {
  var typedefs = Typedefs {}
  for unit in all.units { typedefs.add_within(unit.root, Frozen.of(Scope { unit })) }
  typedefs
}

fn Typedefs.add_within(edit self, holder: Statement, outer: Frozen<Scope>) {
  place: Place? = if holder.keyword is :module | :submodule { none } else { holder.place }
  is_scope = place is not none and holder.child(:typedef) is not none
  scope = if is_scope {
    Frozen.of(Scope { unit: outer.unit, holders: outer.holders + [place] })
  } else {
    outer
  }

  for statement in holder.children {
    if statement.keyword is :type { @scopes_by_type[statement.place] = scope }
    if statement.keyword is :typedef {
      name = Name { module: scope.unit.module, local: statement.argument }
      @by_name.get_or_insert((place, name), []).push(statement)
    }

    @add_within(statement, scope)
  }
}

// The unit that a type statement is written in.
pub fn Typedefs.unit_of(self, written: Statement) -> Frozen<Unit> {
  @scopes_by_type[written.place].unit
}

fn Typedefs.find(self, name: Name, written: Statement) -> Frozen<Statement> {
  for holder in reverse @scopes_by_type[written.place].holders {
    found = @by_name.get((holder, name)) else continue
    if found is [first, second, ..] { fail modules.defined_twice(second, first) }
    return found[0]
  }

  fail written.problem("{name.module} has no typedef named {name.local}")
}

// A module that wasn't supplied, and a statement that names something in it.
pub data Gap { module: Text, needed_by: Frozen<Statement> }

pub data Chain {
  // The type statements, nearest first. The last names a built-in type, unless there's a gap.
  types: List<Frozen<Statement>>,
  // The typedefs that lead from each of them to the next.
  typedefs: List<Frozen<Statement>> = [],
  gap: Gap? = none,
}

pub fn Chain.furthest(self) -> Frozen<Statement> { @types[@types.size - 1] }

// Returns what the type statements hold of one kind, nearest first.
pub fn Chain.all(self, keyword: Keyword) -> List<Frozen<Statement>> {
  @types.flat_map(written => written.all(keyword))
}

pub fn Typedefs.follow(self, start: Frozen<Statement>, all: Modules) -> Chain {
  var chain = Chain { types: [start] }, written = start, followed = Set<Place>()
  while not built_in_names.has(written.argument) {
    name = @unit_of(written).resolve(written.argument, written)
    if not all.has(name.module) {
      chain.gap = Gap { module: name.module, needed_by: written }
      break
    }

    typedef = @find(name, written)
    if not followed.add(typedef.place) { fail cycle(written) }

    written = typedef.child(:type) else fail typedef.problem("this typedef has no type")
    chain.typedefs.push(typedef)
    chain.types.push(written)
  }

  chain
}

pub fn cycle(written: Statement) -> Problem {
  written.problem("the typedef {written.argument} ends up using itself")
}
