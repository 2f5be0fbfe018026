// Writes random modules, one statement to a line, and keeps the model's fields up to date as it
// goes.
import random
import ./model { Field, Kind, Step }
import ./modules { Source }

// In the order that they're printed, which the submodules' names don't follow.
table File | module: Str {
  a        | "a"
  z        | "a"
  b        | "b"
  c        | "c"
  a2       | "c"
}

const module_names: List<Text> = ["a", "b", "c"]

data Feature { module: Text, name: Text, is_on: Bool }
data Grouping { module: Text, name: Text, fields: List<Field> }

// Some statements, and the fields that they define.
data Piece { yang: Text = "", fields: List<Field> = [] }

// Where a statement is written.
data Scope { file: File, groupings: List<Grouping>, depth: Int = 0, is_in_operation: Bool = false }

fn is_operation(step: Step) -> Bool { step.kind is :rpc | :action | :notification }

fn Scope.at(self, path: [Step]) -> Scope {
  Scope { ..self, is_in_operation: @is_in_operation or path.any(step => is_operation(step)) }
}

// No operation may be inside another, however deep.
fn Scope.may_use(self, grouping: Grouping) -> Bool {
  not (@is_in_operation and grouping.fields.any(field => is_operation(field.step())))
}

pub type World {
  rng: random.Rng,
  // Each file has its own prefixes, and one module's may be another's name.
  prefixes: Map<(File, Text), Text> = Map(),
  bodies: List<Text> = File.all.map(_ => ""),
  features: List<Feature> = [],
  groupings: List<Grouping> = [],
  deviated: Set<(List<Step>, Text)> = Set(),
  counter: Int = 0,
  pub readonly import_only: List<Text> = [],
  pub readonly feature_list: List<Text> = [],
  pub readonly feature_warnings: List<Text> = [],
  pub readonly fields: List<Field> = [],
}

pub type StepCount = Int where 0 <= it <= 24

// A smaller count gives the same world without its last statements, so a failure can be shrunk.
pub fn World.new(seed: u64, steps: StepCount, has_imports: Bool = false) -> World {
  var world = World { rng: random.new(seed) }
  if has_imports {
    count = world.rng.between(1, 2)
    world.import_only = world.rng.sample(module_names, count)
  }

  for file in File.all {
    var pool: List<Text> = ["a", "b", "c", "p"]
    world.rng.shuffle(edit pool)
    for index, module in module_names { world.prefixes[(file, module)] = pool[index] }
  }

  if world.one_in(2) {
    world.feature_list.push(world.pick(["*", "a:*", "b:*", "c:*"]))
  }

  for _ in 0..6 { world.add_feature() }
  world.add_grouping()
  for _ in 0..steps {
    match world.rng.below(8) {
      0 => world.add_grouping()
      1 => world.add_top_level()
      2..=5 => world.add_augment()
      else => world.add_deviation()
    }
  }

  world.fields = model.with_imports(world.fields, world.import_only)
  world
}

pub fn World.sources(self) -> List<Source> {
  File.all.map(file => {
    var head = ""
    for module in module_names {
      prefix = "prefix {@prefixes[(file, module)]};\n"
      head += if module != file.module {
        block("import {module}", prefix)
      } else if file.name != module {
        block("belongs-to {module}", prefix)
      } else {
        prefix
          + File.all
            .filter(other => other != file and other.module == module)
            .map(other => "include {other.name};\n")
            .join("")
      }
    }

    keyword = if file.name == file.module { "module" } else { "submodule" }
    Source("{file.name}.yang", block("{keyword} {file.name}", head + @bodies[Int(file)]))
  })
}

pub fn World.list_text(self) -> Text { @feature_list.join("\n") }

fn block(head: Str, inside: Str) -> Text { "{head} \{\n{inside}}\n" }

fn World.one_in(edit self, count: Int) -> Bool { @rng.below(count) == 0 }

fn World.pick<T: Copy + Owned>(edit self, items: [T]) -> T { items[@rng.below(items.size)] }

fn World.fresh(edit self) -> Int {
  @counter += 1
  @counter
}

// Writing it first makes each statement come before those that it depends on.
fn World.write(edit self, file: File, yang: Str) { @bodies[Int(file)].insert(0, yang) }

fn World.top_of_any_file(edit self) -> Scope {
  Scope { file: @pick(File.all), groupings: @groupings }
}

fn World.spelled(edit self, file: File, module: Str, name: Str) -> Text {
  if module == file.module and @one_in(2) { name } else { "{@prefixes[(file, module)]}:{name}" }
}

// A path in a use has no modules, and is written as if they were all the file's own.
fn World.spelled_path(edit self, file: File, path: [Step]) -> Text {
  path
    .map(
      step => @spelled(file, if step.module == "" { file.module } else { step.module }, step.name)
    )
    .join("/")
}

// `rank` is 0 for a name or a negation, 1 for an `and`, and 2 for an `or`.
data Expression { text: Text, is_true: Bool, rank: Int = 0 }

fn World.expression(edit self, file: File, max_rank: Int = 2, depth: Int = 0) -> Expression {
  if depth == 2 or @one_in(2) {
    feature = @pick(@features)
    return Expression { text: @spelled(file, feature.module, feature.name), is_true: feature.is_on }
  }

  rank = @rng.below(3)
  (x, y) = (@expression(file, rank, depth + 1), @expression(file, rank, depth + 1))
  whole = match rank {
    0 => Expression { text: "not {x.text}", is_true: not x.is_true }
    1 => Expression { text: "{x.text} and {y.text}", is_true: x.is_true and y.is_true }
    else => Expression { text: "{x.text} or {y.text}", is_true: x.is_true or y.is_true }
  }

  if rank <= max_rank { whole } else { Expression { ..whole, text: "({whole.text})" } }
}

// Any number of if-feature statements, and a reason for each that's false.
data Gate { yang: Text = "", reasons: List<Text> = [] }

fn World.gate(edit self, file: File) -> Gate {
  var gate = Gate {}
  while not @features.is_empty() and @one_in(4) {
    expression = @expression(file)
    gate.yang += "if-feature '{expression.text}';\n"
    if not expression.is_true { gate.reasons.push("needs if-feature \"{expression.text}\"") }
  }

  gate
}

// A use or an augment rules out the fields that are directly inside it.
fn Gate.over(self, fields: [Field]) -> List<Field> {
  fields.map(field => if field.path.size > 1 {
    field
  } else {
    Field { ..field, handed_down: field.handed_down + @reasons }
  })
}

fn World.add_feature(edit self) {
  file = @pick(File.all)
  name = "f{@features.count(feature => feature.module == file.module)}"
  gate = @gate(file)
  is_named = not @one_in(3)
  if is_named { @feature_list.push("{file.module}:{name}") }
  if is_named and gate.reasons is [first, ..] {
    @feature_warnings.push(
      "{file.module}:{name} is off, because it {first.replace(" if-feature", "")}"
    )
  }

  is_listed = is_named or @feature_list.has("*") or @feature_list.has("{file.module}:*")
  @features.push(Feature {
    module: file.module,
    name,
    is_on: is_listed and gate.reasons.is_empty(),
  })

  @write(file, block("feature {name}", gate.yang))
}

// Each grouping is used at once, so that all that's written gets expanded.
fn World.add_grouping(edit self) {
  scope = @top_of_any_file()
  name = "g{@groupings.count(grouping => grouping.module == scope.file.module)}"
  body = @scoped_body(Scope { ..scope, depth: 1 }, :case)
  grouping = Grouping { module: scope.file.module, name, fields: body.fields }
  @groupings.push(grouping)
  @write(scope.file, block("grouping {name}", body.yang))

  user = @top_of_any_file()
  @write(
    user.file,
    @add_below([], user.file, @holder(user, :container, @use(user, grouping)))
      else panic("its name is new"),
  )
}

fn World.add_top_level(edit self) {
  scope = @top_of_any_file()
  piece = if @one_in(3) { @operation(scope, :rpc) } else { @item(scope) }
  if @add_below([], scope.file, piece) is some(yang) { @write(scope.file, yang) }
}

fn World.add_augment(edit self) {
  scope = @top_of_any_file()
  target = @pick(@fields.filter(field => field.step().kind.can_be_augmented))
  path = "/{@spelled_path(scope.file, target.path)}"
  added = @augment(scope.at(target.path), path, target.step().kind)
  if @add_below(target.path, scope.file, added) is some(yang) { @write(scope.file, yang) }
}

// Returns the piece's statements, or none if its names are taken.
fn World.add_below(edit self, parent: [Step], file: File, piece: Piece) -> Text? {
  fields = model.inserted(@fields, parent, model.owned_by(file.module, piece.fields), Int(file))
  if model.has_clash(fields) { return none }
  @fields = fields
  piece.yang
}

// Picks a property that a refine or a deviation could give this kind of node, with a value.
fn World.setting(edit self, kind: Kind, is_refine: Bool) -> (Text, Text)? {
  keywords: List<Text> = match kind {
    :leaf => ["default", "default", "type", "mandatory", "config"]
    :leaf_list => ["default", "type", "config"]
    :container => ["presence", "config"]
    :list => ["config"]
    :choice | :anydata => ["mandatory", "config"]
    else => return none
  }

  keyword = @pick(keywords)
  if keyword == if is_refine { "type" } else { "presence" } { return none }
  (keyword, if keyword is "mandatory" | "config" { "{@one_in(2)}" } else { "v{@fresh()}" })
}

// Each property is deviated only once, though a second module may repeat it.
fn World.add_deviation(edit self) {
  at = @rng.below(@fields.size)
  field = copy @fields[at]
  var deviate = "deviate not-supported;\n"
  var files = if @one_in(4) { @rng.sample([File.z, File.b, File.c], 2) } else { [@pick(File.all)] }
  for file in files {
    if @import_only.has(file.module) { @add_ignored_deviation(file, field) }
  }

  files.retain(file => not @import_only.has(file.module))
  if files.is_empty() { return }

  if not @one_in(3)
      and @setting(field.step().kind, false) is some((keyword, value))
      and not @deviated.has((field.path, keyword)) {
    @deviated.add((field.path, keyword))
    @fields[at].settings[keyword] = value
    how = if field.settings.has(keyword) or @one_in(2) { "replace" } else { "add" }
    deviate = block("deviate {how}", "{keyword} {value};\n")
    if keyword == "default" and field.settings.get(keyword) is some(was) and @one_in(2) {
      _ = @fields[at].settings.swap_remove(keyword)
      deviate = block("deviate delete", "default {was};\n")
    }
  } else {
    for _ in files { @fields[at].reasons.push("is declared not supported") }
  }

  for file in files {
    @write(file, block("deviation /{@spelled_path(file, field.path)}", deviate))
  }
}

// An imported module's deviation may conflict with another, or have no target.
fn World.add_ignored_deviation(edit self, file: File, field: Field) {
  path = "/{@spelled_path(file, field.path)}{if @one_in(4) { "/missing" } else { "" }}"
  deviate = if @one_in(2) and @setting(field.step().kind, false) is some((keyword, value)) {
    block("deviate {@pick(["add", "replace", "delete"])}", "{keyword} {value};\n")
  } else {
    "deviate not-supported;\n"
  }

  @write(file, block("deviation {path}", deviate))
}

// What a node of this kind may hold. A grouping holds what a case does, so it can be used anywhere.
fn World.body(edit self, outer: Scope, kind: Kind) -> Piece {
  scope = Scope { ..outer, depth: outer.depth + 1 }
  var body = Piece {}
  for _ in 0..@rng.between(1, 3) {
    item = match kind {
      :choice if @one_in(3) => @holder(scope, :case, @body(scope, :case))
      :container | :list if not scope.is_in_operation and @one_in(8) => @operation(scope, :action)
      else => @item(scope)
    }

    body = body.followed_by(item)
  }

  body
}

// A body that may begin with a grouping of its own, which may hide another of the same name.
fn World.scoped_body(edit self, outer: Scope, kind: Kind) -> Piece {
  if not @one_in(4) { return @body(outer, kind) }

  (module, name) = (outer.file.module, "g{@rng.below(2)}")
  var scope = Scope { ..outer, depth: outer.depth + 1 }
  scope.groupings.retain(other => other.module != module or other.name != name)
  inside = @scoped_body(scope, :case)
  grouping = Grouping { module, name, fields: inside.fields }
  scope.groupings.push(grouping)
  used = @use(scope, grouping)
  Piece { ..used, yang: used.yang + block("grouping {name}", inside.yang) }.followed_by(
    @body(Scope { ..scope, depth: outer.depth }, kind)
  )
}

// Leaves out the next piece if its names are taken.
fn Piece.followed_by(self, next: Piece) -> Piece {
  both = Piece { yang: @yang + next.yang, fields: @fields + next.fields }
  if model.has_clash(both.fields) { self } else { both }
}

fn World.item(edit self, scope: Scope) -> Piece {
  small = scope.groupings.filter(grouping => grouping.fields.size <= 12 and scope.may_use(grouping))
  if scope.depth < 3 and not small.is_empty() and @one_in(3) {
    @use(scope, @pick(small))
  } else {
    @field(scope)
  }
}

fn World.field(edit self, scope: Scope) -> Piece {
  match @rng.below(if scope.depth < 3 { 10 } else { 4 }) {
    0..=1 => @leaf(scope, :leaf)
    2 => @leaf(scope, :leaf_list)
    3 => @holder(scope, :anydata, Piece {})
    4..=6 => @holder(scope, :container, @scoped_body(scope, :container))
    7 => @list(scope)
    else => @choice(scope)
  }
}

fn World.leaf(edit self, scope: Scope, kind: Kind) -> Piece {
  @node(scope, kind, Map.of_pairs([("type", "t"), ("default", "{@fresh()}")]), Piece {})
}

fn World.list(edit self, scope: Scope) -> Piece {
  var key = @leaf(scope, :leaf)
  key.fields[0].is_key = true
  inside = key.followed_by(@scoped_body(scope, :list))
  @node(scope, :list, Map.of_pairs([("key", key.fields[0].step().name)]), inside)
}

// Only an augment can put a use directly in a choice.
fn World.choice(edit self, outer: Scope) -> Piece {
  scope = Scope { ..outer, depth: outer.depth + 1 }
  var cases = Piece {}
  for _ in 0..@rng.between(1, 3) {
    case = if @one_in(2) { @holder(scope, :case, @body(scope, :case)) } else { @field(scope) }
    cases = cases.followed_by(Piece { ..case, fields: model.in_cases(case.fields) })
  }

  var settings = Map<Text, Text>()
  if not @one_in(3) { settings["default"] = @pick(cases.fields).path[0].name }
  if @one_in(2) { settings["mandatory"] = "{not @one_in(4)}" }
  @node(scope, :choice, settings, cases)
}

// A notification, or else an operation of this kind, whose input and output may be only implied.
fn World.operation(edit self, outer: Scope, kind: Kind) -> Piece {
  scope = Scope { ..outer, is_in_operation: true }
  if @one_in(3) {
    return @holder(scope, :notification, @scoped_body(scope, :notification))
  }

  var written = Piece {}, implied = Piece {}
  for side in [Kind.input, Kind.output] {
    own = Field { path: [Step { name: side.keyword, kind: side }] }
    if @one_in(2) {
      implied.fields.push(Field { ..own, is_implied: true })
      continue
    }

    body = @scoped_body(scope, side)
    written.yang += block(side.keyword, body.yang)
    written.fields += [own] + model.below(own.path, body.fields)
  }

  @holder(scope, kind, written.followed_by(implied))
}

fn World.holder(edit self, scope: Scope, kind: Kind, inside: Piece) -> Piece {
  @node(scope, kind, Map(), inside)
}

fn World.node(
  edit self,
  scope: Scope,
  kind: Kind,
  settings: Map<Text, Text>,
  inside: Piece,
) -> Piece {
  gate = @gate(scope.file)
  step = Step { name: "n{@fresh()}", kind }
  written = settings.map((keyword, value) => "{keyword} {value};\n").join("")
  Piece {
    yang: block("{step.kind.keyword} {step.name}", gate.yang + written + inside.yang),
    fields: [Field { path: [step], settings, reasons: gate.reasons }]
      + model.below([step], inside.fields),
  }
}

fn World.augment(edit self, scope: Scope, path: Str, target: Kind) -> Piece {
  (gate, body) = (@gate(scope.file), @body(Scope { ..scope, depth: scope.depth + 1 }, target))
  fields = gate.over(body.fields)
  Piece {
    yang: block("augment {path}", gate.yang + body.yang),
    fields: if target is :choice { model.in_cases(fields) } else { fields },
  }
}

fn World.use(edit self, scope: Scope, grouping: Grouping) -> Piece {
  gate = @gate(scope.file)
  var fields = gate.over(grouping.fields), augments = "", refines = ""
  while @one_in(2) {
    at = @rng.below(grouping.fields.size)
    if fields[at].step().kind is :input | :output { continue }
    path = @spelled_path(scope.file, fields[at].path)
    added = @gate(scope.file)
    fields[at].reasons += added.reasons
    var written = ""
    if @setting(fields[at].step().kind, true) is some((keyword, value)) {
      fields[at].settings[keyword] = value
      written = "{keyword} {value};\n"
    }

    refines += block("refine {path}", added.yang + written)
  }

  while @one_in(3) {
    target = @pick(fields)
    if not target.step().kind.can_be_augmented { continue }
    path = @spelled_path(scope.file, target.path)
    added = @augment(scope.at(target.path), path, target.step().kind)
    more = model.inserted(fields, target.path, added.fields, 0)
    if model.has_clash(more) { continue }
    fields = more
    augments = added.yang + augments
  }

  Piece {
    yang: block(
      "uses {@spelled(scope.file, grouping.module, grouping.name)}",
      gate.yang + refines + augments,
    ),
    fields: fields.map(field => Field { ..field, added_by: none }),
  }
}
