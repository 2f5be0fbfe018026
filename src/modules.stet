// Gathers the supplied files into a set of modules, and resolves names across them.
import ./keywords { Keyword }
import ./spelling { split_prefix }
import ./syntax { Extension, Place, Problem, Statement }

// A module or a feature list, as it was read.
pub data Source { file: Text, contents: List<u8> }

pub Source is Ordered

pub fn Source.new(file: Str, contents: [u8]) -> Source { Source { file, contents: copy contents } }

pub fn Source.text(self) -> Str {
  @contents.utf8() else {
    index = @contents.split('\n').list().find_where(line => line.utf8() is none)
      else panic("no character spans two lines")
    place = Place { file: Frozen.of(@file), line: index + 1 }
    fail Problem { place, message: "this line isn't UTF-8 text" }
  }
}

// A name in a module's namespace.
pub data Name { module: Text, local: Text }

pub Name is Shown {
  fn text(self) -> Text { "{@module}:{@local}" }
}

// A module, or one of its submodules. Each has prefixes of its own.
pub data Unit { root: Frozen<Statement>, module: Text, modules_by_prefix: Map<Text, Text> }

// A statement, and the unit that it's written in.
pub data Definition { statement: Frozen<Statement>, unit: Frozen<Unit> }

pub fn Definition.name(self) -> Name { Name { module: @unit.module, local: @statement.argument } }

pub type Modules {
  // Ordered by the names of the modules, each followed by its submodules.
  pub readonly units: List<Frozen<Unit>>,
  // The names that are marked as only imported. One that no module has matches no unit or node.
  pub readonly import_only: Set<Text>,
  // The names of the modules whose deviations take precedence.
  pub readonly preferred: Set<Text>,
  units_by_name: Map<Text, Frozen<Unit>>,
  definitions: Map<(Keyword, Name), Definition> = Map(),
  names: Set<(Keyword, Name)> = Set(),
}

pub fn load(sources: [Source], import_only: [Text] = [], preferred: [Text] = []) -> Modules {
  claim if succeeds {
    every name: Text { result.import_only.has(name) == import_only.has(name) }
  }

  claim if succeeds {
    every name: Text { result.preferred.has(name) == preferred.has(name) }
  }

  var units_by_name = Map<Text, Frozen<Unit>>(), texts = Set<Text>()
  var extensions = List<(Text, Extension)>()
  for source in sources {
    text = source.text()
    if texts.has(text) { continue }  // The same module was supplied twice.
    texts.add(text)

    parsed = syntax.parse(source.file, text)
    root = parsed.root
    if units_by_name.get(root.argument) is some(other) {
      fail root.problem("{root.argument} is also defined, differently, at {other.root.place}")
    }

    unit = read_unit(root)
    for extension in parsed.extensions {
      module = unit.modules_by_prefix.get(extension.prefix)
        else fail unknown(extension, "that prefix isn't declared")
      extensions.push((module, extension))
    }

    units_by_name[root.argument] = Frozen.of(unit)
  }

  units = units_by_name.values()
    .sorted_by(unit => (unit.module[..], unit.root.keyword is :submodule, unit.root.argument[..]))
  var modules = Modules {
    units,
    import_only: Set.of(import_only),
    preferred: Set.of(preferred),
    units_by_name,
  }

  modules.check_links()
  for unit in units { modules.add_definitions(unit) }
  for (module, extension) in extensions { modules.check_extension(module, extension) }
  modules
}

// A typo such as `common:group;` looks like an extension, and skipping it would leave a wrong tree.
fn Modules.check_extension(self, module: Str, extension: Extension) {
  if @has(module) and not @defines(:extension, Name { module, local: extension.name }) {
    fail unknown(extension, "{module} has no such extension")
  }
}

fn unknown(extension: Extension, reason: Str) -> Problem {
  message = "unknown statement {extension.prefix}:{extension.name}, since {reason}"
  Problem { place: extension.place, message }
}

fn read_unit(root: Frozen<Statement>) -> Unit {
  owner = root.child(:belongs_to) else root
  var modules_by_prefix = Map<Text, Text>()
  for statement in [owner] + root.all(:import) {
    prefix = statement.child(:prefix) else panic("the grammar requires a prefix")
    if modules_by_prefix.has(prefix.argument) {
      fail prefix.problem("the prefix {prefix.argument} is declared twice")
    }

    modules_by_prefix[prefix.argument] = statement.argument
  }

  Unit { root, module: owner.argument, modules_by_prefix }
}

// An import may be missing until something is needed from it, since many only supply types. A
// submodule may not, since its fields would silently be left out.
fn Modules.check_links(self) {
  for unit in @units {
    for include in unit.root.all(:include) {
      other = @units_by_name.get(include.argument)
        else fail include.problem("the submodule {include.argument} wasn't supplied")
      if other.root.keyword is :module or other.module != unit.module {
        fail include.problem("{include.argument} isn't a submodule of {unit.module}")
      }
    }
  }

  included = @included_names()
  for unit in @units {
    if unit.root.keyword is :module { continue }
    @check_supplied(unit.module, unit.root)
    if not included.has(unit.root.argument) {
      fail unit.root.problem("{unit.module} doesn't include {unit.root.argument}")
    }
  }
}

// The submodules that a module includes, directly or through others.
fn Modules.included_names(self) -> Set<Text> {
  var included = Set<Text>(), pending = @units.filter(unit => unit.root.keyword is :module)
  while pending.pop() is some(unit) {
    for include in unit.root.all(:include) {
      if included.has(include.argument) { continue }
      included.add(include.argument)
      pending.push(@units_by_name[include.argument])
    }
  }

  included
}

fn Modules.add_definitions(edit self, unit: Frozen<Unit>) {
  for statement in unit.root.children {
    key = (statement.keyword, Name { module: unit.module, local: statement.argument })
    if statement.keyword is :extension | :typedef | :identity | :feature { @names.add(key) }
    if statement.keyword is not :grouping | :feature { continue }

    if @definitions.get(key) is some(other) { fail defined_twice(statement, other.statement) }
    @definitions[key] = Definition { statement, unit }
  }
}

pub fn defined_twice(statement: Statement, earlier: Statement) -> Problem {
  statement.problem("{statement.argument} is already defined at {earlier.place}")
}

pub fn Modules.has(self, module: Str) -> Bool {
  @units_by_name.get(module) is some(unit) and unit.root.keyword is :module
}

// Whether there's a top-level extension, typedef, identity or feature of this name.
pub fn Modules.defines(self, keyword: Keyword, name: Name) -> Bool { @names.has((keyword, name)) }

pub fn Modules.unit_of(self, statement: Statement) -> Frozen<Unit> {
  @units.first_where(unit => unit.root.place.file == statement.place.file)
    else panic("every statement was read from a unit's file")
}

pub fn Modules.prefix_of(self, module: Str) -> Text? {
  (try @units_by_name.get(module)).root.child(:prefix)?.argument
}

pub fn Modules.check_supplied(self, module: Str, needed_by: Statement) {
  if not @has(module) {
    fail needed_by.problem("the module {module} {@why_missing(module)}")
  }
}

// Finishes a sentence about a name that no supplied module has.
pub fn Modules.why_missing(self, name: Str) -> Text {
  unit = @units_by_name.get(name) else return "wasn't supplied"
  "is a submodule of {unit.module}"
}

// Returns every top-level statement of one kind.
pub fn Modules.all(self, keyword: Keyword) -> List<Definition> {
  @units.flat_map(unit => unit.root.all(keyword).map(statement => Definition { statement, unit }))
}

// Returns a feature or a top-level grouping.
pub fn Modules.definition(self, keyword: Keyword, name: Name, needed_by: Statement) -> Definition {
  @check_supplied(name.module, needed_by)
  @definitions.get((keyword, name))
    else fail needed_by.problem("{name.module} has no {keyword.text} named {name.local}")
}

// Resolves `name` or `prefix:name`, which was written in this unit.
pub fn Unit.resolve(self, word: Str, written_in: Statement) -> Name {
  (written_prefix, local) = split_prefix(word)
  if not keywords.is_identifier(local) { fail written_in.problem("\"{word}\" isn't a name") }

  prefix = written_prefix else return Name { module: @module, local }
  module = @modules_by_prefix.get(prefix) else fail written_in.problem("unknown prefix {prefix}")
  Name { module, local }
}

// Warns of each import or include that asks for another revision than the one supplied.
pub fn Modules.revision_warnings(self) -> List<Problem> {
  (@all(:import) + @all(:include)).filter_map(link => {
    wanted = try link.statement.child(:revision_date)
    supplied = try @units_by_name.get(link.statement.argument)
    latest = supplied.root.all(:revision).map(revision => revision.argument).max() else "undated"
    if latest == wanted.argument { return none }

    wanted.problem(
      "this asks for {link.statement.argument} {wanted.argument}, but the one supplied is {latest}"
    )
  })
}

// Warns once of each name that's marked as only imported or preferred, but isn't a supplied
// module's.
pub fn Modules.option_warnings(self) -> List<Problem> {
  @ignored_names("--import-only", @import_only) + @ignored_names("--prefer", @preferred)
}

fn Modules.ignored_names(self, option: Text, names: Set<Text>) -> List<Problem> {
  place = Place { file: Frozen.of(option), line: none }
  names.keys()
    .filter(name => not @has(name))
    .map(name => Problem { place, message: "{name} is ignored, because it {@why_missing(name)}" })
}
