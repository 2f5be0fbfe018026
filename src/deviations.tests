import random
import ./amend
import ./modules { Source }
import ./samples { drawn, module }

// The module a, which uses one grouping twice and refines its power in the first use.
pub fn base() -> Source {
  module(
    "a",
    `
      feature f;
      grouping g { leaf power { type int8; default 10; must "a"; } }
      container one { uses g { refine power { default 20; } } }
      container two { uses g; }
      container extra { if-feature f; anyxml x; }
      `,
  )
}

pub fn on_power(name: Str, deviates: Str) -> Source {
  module(name, "deviation /a:one/a:power \{ {deviates} }")
}

// Returns the line for /one/power, or else the problem.
pub fn power_line(deviations: [Source], prefer: Str = "") -> Text {
  lines = drawn([base()] + deviations, prefer: prefer)
    .lines()
    .map(line => "{line.trim_chars(ascii_set(" |"))}")
  lines.get(2) else lines[0]
}

test "an unsupported node goes, with all that's under it or added to it" {
  device = module(
    "b",
    `
      augment /a:one { anyxml added; }
      deviation /a:one { deviate not-supported; }
      deviation /a:extra/a:x { deviate not-supported; }
      `,
  )
  rest = "module: a\n  +--rw two\n  |  +--rw power?   int8 = 10\n  +--rw extra"
  expect drawn([base(), device], "a:f") == rest
  expect drawn([base(), device]) == "module: a\n  +--rw two\n     +--rw power?   int8 = 10"
}

test "a deviation overrides a refine, in that use alone" {
  expect drawn([
    base(),
    on_power("b", "deviate replace \{ type uint8 \{ range 0..9; } default 5; }"),
  ]) == """
    module: a
      +--rw one
      |  +--rw power?   uint8 (0..9) = 5
      +--rw two
         +--rw power?   int8 = 10
    """
}

test "properties are added and deleted" {
  expect power_line([
    on_power("b", "deviate delete \{ default 20; must a; } deviate add \{ mandatory true; }"),
  ]) == "+--rw power   int8"
  expect power_line([on_power("b", "deviate {each("add", "replace")} \{ config false; }")])
    == "+--ro power?   int8 = 20"
  expect drawn([
    module(
      "a",
      `
        leaf-list l { type t; default 1; default 2; }
        deviation /l { deviate add { default 3; } deviate delete { default 1; } }
        `,
    ),
  ]) == "module: a\n  +--rw l*   t = 2, 3"
}

test "a deviation that doesn't match the model is refused" {
  expect power_line([on_power("b", "deviate add \{ default 5; }")])
    == "b.yang:2: power already has this default, at a.yang:4, so use deviate replace"
  expect power_line([on_power("b", "deviate delete \{ default 10; }")])
    == "b.yang:2: power has no default 10 to delete"
  expect power_line([on_power("b", "deviate delete \{ type int8; }")])
    == "b.yang:2: a type can be replaced, but not deleted"
  expect power_line([on_power("b", "deviate add \{ max-elements 2; }")])
    == "b.yang:2: the leaf power can't have max-elements"
  expect power_line([on_power("b", "deviate not-supported \{ default 20; }")])
    == "b.yang:2: default isn't allowed in deviate not-supported"
  expect power_line([on_power("b", "deviate remove;")])
    == "b.yang:2: deviate takes not-supported, add, replace or delete"
  expect power_line([module("b", "deviation /a:one/a:gain \{ deviate not-supported; }")])
    == "b.yang:2: /a:one has no a:gain"
}

test "two modules may repeat a deviation, but not contradict each other" {
  same = "deviate add \{ config false; must b; } deviate replace \{ type t \{ range 1; } }"
  expect power_line([on_power("c", same), on_power("b", same)]) == "+--ro power?   t (1) = 20"
  expect power_line([
    on_power("c", "deviate replace \{ type t \{ range 2; } }"),
    on_power("b", same),
  ]) == "c.yang:2: this type conflicts with the deviation at b.yang:2"
  expect power_line([
    on_power("c", "deviate replace \{ default 1; }"),
    on_power("b", "deviate replace \{ default 2; }"),
  ]) == "c.yang:2: this default conflicts with the deviation at b.yang:2"
}

test "all that two modules say about a property is compared, and not just their last words" {
  swap = "deviate delete \{ default 20; } deviate add \{ default 5; }"
  expect power_line([on_power("b", swap), on_power("c", swap)]) == "+--rw power?   int8 = 5"

  last = "deviate replace \{ default 2; }"
  both = "deviate replace \{ default 1; } {last}"
  (first, second) = each((both, last), (last, both))
  expect power_line([on_power("b", first), on_power("c", second)])
    == "c.yang:2: this default conflicts with the deviation at b.yang:2"
}

test "two modules may both delete a must, but neither may replace the other's" {
  delete = "deviate delete \{ must a; }"
  expect power_line([on_power("b", delete), on_power("c", delete)]) == "+--rw power?   int8 = 20"
  expect power_line([
    on_power("b", "deviate replace \{ must p; }"),
    on_power("c", "deviate replace \{ must q; }"),
  ]) == "b.yang:2: must isn't allowed in deviate replace"
}

test "a malformed deviate is at fault, and not a sound one that differs from it" {
  sound = on_power("c", "deviate replace \{ default 1; }")
  expect power_line([on_power("b", "deviate repalce \{ default 1; }"), sound])
    == "b.yang:2: deviate takes not-supported, add, replace or delete"
  expect power_line([on_power("b", "deviate not-supported \{ default 1; }"), sound])
    == "b.yang:2: default isn't allowed in deviate not-supported"
}

test "two modules' own typedefs are different types, even if they share a name" {
  deviation = "deviation /a:one/a:power \{ deviate replace \{ type level; } }"
  expect power_line([
    module("b", "typedef level \{ type int8; } {deviation}"),
    module("c", "typedef level \{ type string; } {deviation}"),
  ]) == "c.yang:2: this type conflicts with the deviation at b.yang:2"
}

// Each place where a deviation names something, which stands at the @.
const mentions: List<Text> = [
  "type @;",
  "type union \{ type int8; type @; }",
  "type identityref \{ base @; }",
  "type enumeration \{ enum e \{ if-feature 'not (@)'; } }",
  "type leafref \{ path '/@[k = current()/../k]/k'; }",
  "type identityref; default @;",
]

// A module that deviates the power, and has its own prefixes for the modules a, b and c.
fn naming(name: Str, mention: Str, owner: Str, edit rng: random.Rng) -> Source {
  var prefixes: List<Text> = ["a", "b", "c", "p"], head = "", by_module = Map<Text, Text>()
  rng.shuffle(edit prefixes)
  for index, other in ["a", "b", "c"] {
    prefix = "prefix {prefixes[index]};"
    head += if other == name { prefix } else { "import {other} \{ {prefix} }" }
    by_module[other] = prefixes[index]
  }

  // A bare name in a path is in the leaf's module, and not in the one that wrote it.
  is_bare = owner == name and not mention.contains("path") and rng.below(2) == 0
  property = mention.replace("@", if is_bare { "n" } else { "{by_module[owner]}:n" })
  body = "typedef n \{ type int8; } identity n; feature n;"
    + "deviation /{by_module["a"]}:one/{by_module["a"]}:power \{ deviate replace \{ {property} } }"
  Source("{name}.yang", "module {name} \{ {head}\n{body} }")
}

test "two deviations agree just when they name the same things, however they spell them" (
  seed: u64,
) {
  var rng = random.new(seed)
  for mention in mentions {
    (one, other) = (["a", "b", "c"][rng.below(3)], ["a", "b", "c"][rng.below(3)])
    (first, second) = (naming("b", mention, one, edit rng), naming("c", mention, other, edit rng))
    expected = if one == other { "+--rw power" } else { "conflicts with the deviation at b.yang:2" }
    expect power_line([first, second]).contains(expected)
  }
}

table Target | definition: Str                          | properties: Str {
  leaf       | "leaf x \{ type t; default p; must p; }" | "default must units"
  leaf_list  | "leaf-list x \{ type t; default p; }"    | "default must"
  list       | "list x \{ unique p; must p; }"          | "unique must"
}

type Value = p | q
data DrawnEdit { how: amend.Deviate, property: u8, value: Value }
type Edits = List<DrawnEdit> where 1 <= it.size <= 2

// Returns the target's properties once b, and then c, have made their edits, or none if refused.
fn edited(target: Target, by_module: [Edits]) -> List<Text>? {
  keywords = target.properties.words().list()
  var sources: List<Source> = [module("a", target.definition)]
  for index, edits in by_module {
    deviates = edits.map(change => {
      keyword = keywords[Int(change.property) % keywords.size]
      "deviate {change.how.name} \{ {keyword} {change.value.name}; }"
    })

    sources.push(module(["b", "c"][index], "deviation /a:x \{ {deviates.join(" ")} }"))
  }

  lines = drawn(sources, explain: "x").lines().map(line => "{line.cut('(').0}")
  if lines[0] != "/a:x is present" { return none }
  lines.filter(line => not line.contains(" was deviated ")).sorted()
}

test "a module that repeats another's deviation changes nothing" (target: Target, edits: Edits) {
  expect edited(target, [edits, edits]) == edited(target, [edits])
}

test "it doesn't matter which of two modules has which deviation" (
  target: Target,
  one: Edits,
  other: Edits,
) {
  expect edited(target, [one, other]) == edited(target, [other, one])
}
