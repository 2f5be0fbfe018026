// Builds three modules from generated steps, and checks the report against a plain model: a flat
// list of full paths, which is kept up to date as the YANG is written.
import ./samples { drawn, module }

type Owner = a | b | c

// Each module defines one feature, f.
type Test = has(Owner) | lacks(Owner) | both(Owner, Owner) | either(Owner, Owner)

// A pick is an index into whatever there is to choose from, modulo its size.
type Edit = default(pick: u8) | condition(pick: u8, Test) | augment(pick: u8, Test?)
type Item = leaf(Test?) | container(Test?) | use(pick: u8, Test?, Edit?)

type Step =
  | grouping(Owner, Item, Item)
  | top_level(Owner, Item)
  | augment(Owner, pick: u8, Test?, Item)
  | remove(Owner, pick: u8)
  | deviate(Owner, pick: u8)

// A leaf has a default and a container doesn't. In a grouping, paths are relative and have no
// modules.
data Field { path: List<Text>, default: Int? = none, is_allowed: Bool = true }
data Piece { yang: Text, fields: List<Field> }
data Grouping { name: Text, fields: List<Field> }

type World {
  enabled: List<Owner>,
  bodies: List<Text> = ["feature f;", "feature f;", "feature f;"],
  groupings: List<Grouping> = [],
  fields: List<Field> = [],
  deviated: List<Int> = [],
  counter: Int = 0,
}

fn if_feature(test: Test?) -> Text {
  expression = match test else return "" {
    :has(x) => "{x.name}:f"
    :lacks(x) => "not {x.name}:f"
    :both(x, y) => "{x.name}:f and {y.name}:f"
    :either(x, y) => "{x.name}:f or {y.name}:f"
  }

  "if-feature '{expression}';"
}

fn World.passes(self, test: Test?) -> Bool {
  match test else return true {
    :has(x) => @enabled.has(x)
    :lacks(x) => not @enabled.has(x)
    :both(x, y) => @enabled.has(x) and @enabled.has(y)
    :either(x, y) => @enabled.has(x) or @enabled.has(y)
  }
}

fn World.fresh(edit self) -> Int {
  @counter += 1
  @counter
}

fn below(path: [Text], fields: [Field], passes: Bool) -> List<Field> {
  fields.map(field => Field {
    ..field,
    path: path + field.path,
    is_allowed: field.is_allowed and passes,
  })
}

fn owned_by(owner: Owner, fields: [Field]) -> List<Field> {
  fields.map(field => Field { ..field, path: field.path.map(name => "{owner.name}:{name}") })
}

fn World.leaf(edit self, test: Test?) -> Piece {
  number = @fresh()
  Piece {
    yang: "leaf n{number} \{ type t; default {number}; {if_feature(test)} }",
    fields: [Field { path: ["n{number}"], default: number, is_allowed: @passes(test) }],
  }
}

fn World.container(edit self, test: Test?, inside: Piece) -> Piece {
  name = "n{@fresh()}"
  Piece {
    yang: "container {name} \{ {if_feature(test)} {inside.yang} }",
    fields: [Field { path: [name], is_allowed: @passes(test) }]
      + below([name], inside.fields, true),
  }
}

fn World.use(edit self, grouping: Grouping, test: Test?, change: Edit?) -> Piece {
  var fields = below([], grouping.fields, @passes(test)), inside = ""
  if change is some(:default(pick) | :condition(pick, _) | :augment(pick, _)) {
    at = Int(pick) % fields.size
    path = fields[at].path.join("/")
    is_leaf = fields[at].default is not none
    match change {
      some(:default(_)) if is_leaf => {
        fields[at].default = @fresh()
        inside = "refine {path} \{ default {@counter}; }"
      }
      some(:condition(_, added)) => {
        if not @passes(added) { fields[at].is_allowed = false }
        inside = "refine {path} \{ {if_feature(added)} }"
      }
      some(:augment(_, added)) if not is_leaf => {
        leaf = @leaf(none)
        fields += below(fields[at].path, leaf.fields, @passes(added))
        inside = "augment {path} \{ {if_feature(added)} {leaf.yang} }"
      }
      else => {}
    }
  }

  Piece { yang: "uses {grouping.name} \{ {if_feature(test)} {inside} }", fields }
}

// `taken` holds the names that are already beside the item. A use that would clash gets a
// container.
fn World.piece(edit self, item: Item, taken: [Text]) -> Piece {
  match item {
    :leaf(test) => @leaf(test)
    :container(test) => {
      leaf = @leaf(none)
      @container(test, leaf)
    }
    :use(pick, test, change) => {
      small = @groupings.filter(grouping => grouping.fields.size <= 20)
      if small.is_empty() { return @leaf(test) }
      used = @use(small[Int(pick) % small.size], test, change)
      if used.fields.any(field => taken.has(field.path[0])) { @container(none, used) } else { used }
    }
  }
}

fn World.add(edit self, owner: Owner, parent: [Text], test: Test?, item: Item) -> Text {
  taken = @fields
    .filter(field => field.path[..field.path.size - 1] == parent)
    .filter_map(
      field => field.path[parent.size].strip_prefix("{owner.name}:").map(name => "{name}")
    )
  piece = @piece(item, taken)
  @fields += below(parent, owned_by(owner, piece.fields), @passes(test))
  piece.yang
}

// Takes a step, unless it has nothing to pick from.
fn World.take_step(edit self, step: Step) {
  (owner, yang) = match step {
    :grouping(owner, first_item, second_item) => {
      first = @piece(first_item, [])
      second = @piece(second_item, first.fields.map(field => field.path[0]))
      name = "g{@fresh()}"
      @groupings.push(Grouping {
        name: "{owner.name}:{name}",
        fields: first.fields + second.fields,
      })

      (owner, "grouping {name} \{ {first.yang} {second.yang} }")
    }
    :top_level(owner, item) => (owner, @add(owner, [], none, item))
    :augment(owner, pick, test, item) => {
      containers = @fields.filter(field => field.default is none)
      if containers.is_empty() { return }
      path = containers[Int(pick) % containers.size].path
      (owner, "augment /{path.join("/")} \{ {if_feature(test)} {@add(owner, path, test, item)} }")
    }
    :remove(owner, pick) => {
      if @fields.is_empty() { return }
      edit field = @fields[Int(pick) % @fields.size]
      field.is_allowed = false
      (owner, "deviation /{field.path.join("/")} \{ deviate not-supported; }")
    }
    :deviate(owner, pick) => {
      if @fields.is_empty() { return }
      at = Int(pick) % @fields.size
      if @fields[at].default is none or @deviated.has(at) { return }
      @deviated.push(at)
      @fields[at].default = @fresh()
      path = @fields[at].path.join("/")
      (owner, "deviation /{path} \{ deviate replace \{ default {@counter}; } }")
    }
  }

  // Writing it first makes each statement come before those that it depends on.
  @bodies[Int(owner)] = "{yang}\n{@bodies[Int(owner)]}"
}

fn World.is_present(self, field: Field) -> Bool {
  @fields.all(other => other.is_allowed or field.path.first_items(other.path.size) != other.path)
}

fn Field.summary(self) -> Text { "{@path.join("/")}={@default else 0}" }

// Reads a drawn tree back into paths and defaults.
fn summaries(tree: Str) -> List<Text> {
  var found = List<Text>(), path = List<Text>(), heading = ""
  for line in tree.lines() {
    if line.strip_prefix("module: ") is some(name) { heading = name }
    (indent, some(row)) = line.cut_text("+--rw ") else continue
    path.truncate(indent.size / 3)
    label = row.cut('?').0
    inherited = path.last().map(above => "{above.cut(':').0}") else heading
    path.push(if label.has(':') { "{label}" } else { "{inherited}:{label}" })
    found.push("{path.join("/")}={row.cut_text(" = ").1 else "0"}")
  }

  found
}

fn world_of(steps: [Step], enabled: [Owner]) -> World {
  var world = World { enabled }

  // Start with a grouping and a use of it, so that even a few steps have something to pick.
  world.take_step(:grouping(:b, :leaf(none), :container(none)))
  world.take_step(:top_level(:c, :use(0, none, none)))
  for step in steps { world.take_step(step) }
  world
}

fn World.sources(self) -> List<Source> {
  Owner.all.map(owner => module(owner.name, @bodies[Int(owner)]))
}

fn World.feature_list(self) -> Text { @enabled.map(owner => "{owner.name}:f").join("\n") }

test "the tree has just the model's fields, with the model's defaults" (
  steps: List<Step>,
  enabled: List<Owner>,
) {
  world = world_of(steps, enabled)
  made = make(world.sources(), [Source("list", world.feature_list())], [])
  expected = world.fields.filter(field => world.is_present(field)).map(field => field.summary())
  expect summaries(made.text).sorted() == expected.sorted()
}

test "every field's explanation agrees with the model" (steps: List<Step>, enabled: List<Owner>) {
  world = world_of(steps, enabled)
  paths = world.fields.map(field => "/{field.path.join("/")}").join(" ")
  paragraphs = drawn(world.sources(), world.feature_list(), paths).split_text("\n\n").list()
  expect paragraphs.size == world.fields.size
  for index, field in world.fields {
    lines = paragraphs[index].lines()
    expect lines[0].ends_with(if world.is_present(field) { " is present" } else { " is absent" })
    expect lines[1].starts_with("  because ") == not world.is_present(field)
  }
}

test "neither the order of the files nor their names change the tree" (
  steps: List<Step>,
  enabled: List<Owner>,
) {
  world = world_of(steps, enabled)
  sources = world.sources()
  expected = drawn(sources, world.feature_list())
  for order in [[0, 2, 1], [1, 0, 2], [1, 2, 0], [2, 0, 1], [2, 1, 0]] {
    renamed = [0, 1, 2].map(at => Source("{at}.yang", sources[order[at]].contents))
    expect drawn(renamed, world.feature_list()) == expected
  }
}
