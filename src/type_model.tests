// Writes random typedefs, identities and leaves, with a plain model of what each leaf accepts. It's
// written from the rules, and uses none of the program's code. The program follows a type outward
// from its field, and this builds each type from the one that it narrows.
import random
import ./modules { Source }
import ./samples

data Value { name: Text, reason: Text? = none }

// The bounds of int8 stand for a min or a max that stays.
data Part { low: Int, high: Int }

pub data Meaning {
  name: Text,
  parts: List<Part> = [],
  // Every value, in the furthest list's order, and the names in the nearest list.
  values: List<Value> = [],
  nearest: List<Text> = [],
  members: List<Meaning> = [],
  through: List<Text> = [],
  units: Text? = none,
  // The value, and the place of its statement.
  default: (Text, Text)? = none,
}

fn bound_text(bound: Int) -> Text {
  match bound {
    -128 => "min"
    127 => "max"
    else => "{bound}"
  }
}

fn Meaning.listed(self) -> List<Text> { @nearest.filter(name => @values.has(Value { name })) }

fn Meaning.type_text(self) -> Text {
  match @name {
    "int8" if @parts.is_empty() => "int8"
    "int8" =>
      "int8 ({@parts.map(part => "{bound_text(part.low)}..{bound_text(part.high)}").join("|")})"
    "union" => "union ({@members.map(member => member.type_text()).join(", ")})"
    else => "{@name} ({@listed().join(", ")})"
  }
}

fn Meaning.without(self) -> List<Text> {
  @values.filter_map(value => "without {value.name}, because {try value.reason}")
    + @members.flat_map(member => member.without())
}

// The lines that end the field's explanation.
pub fn Meaning.lines(self) -> List<Text> {
  var accepts = "accepts {@type_text()}"
  if @units is some(units) { accepts += " [{units}]" }
  if @default is some((value, _)) { accepts += " = {value}" }
  [accepts] + Set.of(@through).keys() + @without()
}

pub fn Meaning.warning(self, path: Str) -> Text? {
  (value, place) = try @default
  is_stranded = match @name {
    "enumeration" => not @listed().has(value)
    "int8" => value.to_int() is some(n)
      and not @parts.is_empty()
      and not @parts.any(part => part.low <= n <= part.high)
    else => false
  }

  if is_stranded { "{place}: {path} doesn't accept its default {value}" } else { none }
}

data Identity { module: Text, name: Text, ancestors: List<Text>, reason: Text? }
data Typedef { module: Text, name: Text, meaning: Meaning }
data Written { yang: Text, meaning: Meaning }

// Module c is only imported, and of each module's features only `on` is listed.
pub const feature_list = "a:on b:on c:on"
const module_names: List<Text> = ["a", "b", "c"]

pub type Device {
  rng: random.Rng,
  // Each definition takes one line. `module` is the one that's being written.
  bodies: Map<Text, List<Text>> =
    Map.of(module_names, name => (name, ["feature on; feature off;"])),
  module: Text = "a",
  identities: List<Identity> = [],
  typedefs: List<Typedef> = [],
  pub readonly leaves: Map<Text, Meaning> = Map(),
}

pub type LeafCount = Int where 1 <= it <= 12

pub fn Device.new(seed: u64, leaves: LeafCount) -> Device {
  var device = Device { rng: random.new(seed) }
  for number in reverse 0..7 { device.add_identity("i{number}") }
  for number in 0..leaves {
    device.module = device.pick(module_names)
    device.write(device.typedef("t{device.typedefs.count(each => each.module == device.module)}"))
    device.add_leaf("p{number}")
  }

  device
}

pub fn Device.sources(self) -> List<Source> {
  @bodies.map((name, lines) => samples.module(name, lines.join("\n")))
}

fn Device.one_in(edit self, count: Int) -> Bool { @rng.below(count) == 0 }
fn Device.pick<T: Copy + Owned>(edit self, items: [T]) -> T { items[@rng.below(items.size)] }
fn Device.place(self) -> Text { "{@module}.yang:{@bodies[@module].size + 2}" }
fn Device.write(edit self, line: Str) { @bodies[@module].push(line) }

fn Device.spelled(edit self, module: Str, name: Str) -> Text {
  if module == @module and @one_in(2) { name } else { "{module}:{name}" }
}

// Returns any number of if-feature statements, and the reason that the first false one gives.
fn Device.gate(edit self) -> (Text, Text?) {
  var yang = "", reason: Text? = none
  while @one_in(3) {
    (feature, is_negated) = (@pick(["on", "off"]), @one_in(3))
    text = (if is_negated { "not " } else { "" }) + @spelled(@pick(module_names), feature)
    yang += "if-feature '{text}'; "
    if reason is none and (feature == "on") == is_negated {
      reason = "it needs if-feature \"{text}\" ({@place()})"
    }
  }

  (yang, reason)
}

fn Device.bases(edit self, least: Int) -> (Text, List<Identity>) {
  count = min(@rng.between(least, 2), @identities.size)
  bases = @rng.sample(@identities, count)
  (bases.map(base => "base {@spelled(base.module, base.name)}; ").join(""), bases)
}

fn Device.add_identity(edit self, name: Str) {
  @module = @pick(module_names)
  ((yang, bases), (gate, unmet)) = (@bases(0), @gate())
  @identities.push(Identity {
    module: @module,
    name,
    ancestors: bases.flat_map(base => base.ancestors + [base.name]),
    reason: if @module == "c" { "it belongs to c, which is only imported" } else { unmet },
  })

  @write("identity {name} \{ {yang}{gate}}")
}

// Adds a typedef, which hides any other of its name, and returns its statement.
fn Device.typedef(edit self, name: Str) -> Text {
  module = copy @module
  @typedefs.retain(other => other.module != module or other.name != name)
  var written = @with_properties(@type(0))
  written.meaning.through.insert(0, "through typedef {name} ({@place()})")
  @typedefs.push(Typedef { module, name, meaning: written.meaning })
  "typedef {name} \{ {written.yang} }"
}

// The leaf may be beside a typedef of its own, and another module may replace its type.
fn Device.add_leaf(edit self, container: Str) {
  @module = @pick(["a", "b"])
  path = "/{@module}:{container}/x"
  top_level = copy @typedefs
  local = if @one_in(3) { @typedef("t0") } else { "" }
  var written = @type(0)
  own = @with_properties(Written { yang: "", meaning: Meaning { name: "" } })
  is_mandatory = @one_in(4)
  @write(
    "container {container} \{ {local} leaf x \{ {written.yang} {own.yang} mandatory {is_mandatory}; } }"
  )
  @typedefs = top_level
  if @one_in(4) {
    target = "/{@module}:{container}/{@module}:x"
    @module = @pick(["a", "b"])
    written = @type(0)
    @write("deviation {target} \{ deviate replace \{ {written.yang} } }")
  }

  @leaves[path] = Meaning {
    ..written.meaning,
    units: own.meaning.units else written.meaning.units,
    default: own.meaning.default else if is_mandatory { none } else { written.meaning.default },
  }
}

fn Device.with_properties(edit self, take written: Written) -> Written {
  var result = written
  if @one_in(3) {
    units = "u{@rng.below(100)}"
    result.yang += " units {units};"
    result.meaning.units = units
  }

  if @one_in(3) {
    value = if @one_in(2) { "v{@rng.below(4)}" } else { "{@rng.between(-12, 12)}" }
    result.yang += " default {value};"
    result.meaning.default = (value, @place())
  }

  result
}

fn Device.type(edit self, depth: Int) -> Written {
  small = @typedefs.filter(each => each.meaning.type_text().size < 200)
  if not small.is_empty() and not @one_in(4) {
    typedef = @pick(small)
    return @narrowed(@spelled(typedef.module, typedef.name), typedef.meaning)
  }

  match @rng.below(if depth < 2 { 5 } else { 4 }) {
    0 => @narrowed("int8", Meaning { name: "int8" })
    1..=2 => {
      name = @pick(["enumeration", "enumeration", "bits"])
      names = @rng.sample(List.filled_by(5, at => "v{at}"), 4)
      @with_list(name, Meaning { name, values: names.map(each => Value { name: each }) }, names)
    }
    3 => {
      (yang, bases) = @bases(1)
      values = @identities
        .filter(each => bases.all(base => each.ancestors.has(base.name)))
        .map(each => Value { name: "{each.module}:{each.name}", reason: each.reason })
        .sorted_by(value => value.name[..])
      meaning = Meaning { name: "identityref", values, nearest: values.map(value => value.name) }
      Written { yang: "type identityref \{ {yang}}", meaning }
    }
    else => {
      (one, other) = (@type(depth + 1), @type(depth + 1))
      through = one.meaning.through + other.meaning.through
      Written {
        yang: "type union \{ {one.yang} {other.yang} }",
        meaning: Meaning { name: "union", members: [one.meaning, other.meaning], through },
      }
    }
  }
}

fn Device.narrowed(edit self, name: Str, wider: Meaning) -> Written {
  if wider.name is "union" | "identityref" or @one_in(3) {
    return Written { yang: "type {name};", meaning: wider }
  }

  if wider.name != "int8" {
    count = @rng.between(1, wider.nearest.size)
    return @with_list(name, wider, @rng.sample(wider.nearest, count))
  }

  // Any bound that's still open is taken from the wider range.
  (lowest, highest) = (wider.parts.first()?.low else -128, wider.parts.last()?.high else 127)
  (from, to) = (max(lowest, -10), min(highest, 10))
  var bounds = List.filled_by(2 * @rng.between(1, 2), _ => @rng.between(from, to)).sorted()
  var words = bounds.map(bound => "{bound}")
  last = bounds.size - 1
  if @one_in(2) { (bounds[0], words[0]) = (lowest, "min") }
  if @one_in(2) { (bounds[last], words[last]) = (highest, "max") }
  Written {
    yang: "type {name} \{ range '{words.chunks(2).map(pair => pair.join(" .. ")).join(" | ")}'; }",
    meaning: Meaning {
      ..wider,
      parts: bounds.chunks(2).map(pair => Part { low: pair[0], high: pair[1] }),
    },
  }
}

fn Device.with_list(edit self, name: Str, wider: Meaning, kept: [Text]) -> Written {
  var meaning = Meaning { ..wider, nearest: copy kept }, yang = ""
  for edit value in meaning.values {
    if not kept.has(value.name) { value.reason = "type {name} doesn't list it ({@place()})" }
  }

  for kept_name in kept {
    (gate, unmet) = @gate()
    yang += "{if wider.name == "bits" { "bit" } else { "enum" }} {kept_name} \{ {gate}} "
    for edit value in meaning.values {
      if value.name == kept_name and unmet is not none { value.reason = unmet }
    }
  }

  Written { yang: "type {name} \{ {yang}}", meaning }
}
