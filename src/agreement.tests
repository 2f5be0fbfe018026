// Tests when two modules' deviations of one node agree. The tests of musts and uniques are in
// agreement_rules.tests, and those of how a default's text is read are in agreement_defaults.tests.
import random
import server/scenarios { CommandResult, run_command }
import ./commands { on_radio, printed, write_module }
import ./deviations { on_power, power_line }
import ./main { with_tool }
import ./modules { Source }
import ./samples { module, refusal, run }

// What a prefix stands for.
pub type Import = radio | clock | undeclared

// A module's prefixes p and q.
pub data Prefixes { p: Import, q: Import }

// A module that deviates /a:x on its line 2.
pub fn on_x(name: Str, prefixes: Prefixes, deviates: Str, also: Str = "") -> Source {
  imports = [("p", prefixes.p), ("q", prefixes.q)]
    .filter(((_, imported)) => imported is not :undeclared)
    .map(((prefix, imported)) => "import {imported.name} \{ prefix {prefix}; }")
  module(name, "{imports.join(" ")} {also} deviation /a:x \{ {deviates} }")
}

// Whether b and c are accepted. If not, their defaults have to be the reason. The only warning is
// that d's type was dropped, if they're preferred.
pub fn defaults_agree(sources: [Source], preferred: [Text] = []) -> Bool {
  answer = run(sources, preferred: preferred) catch problem {
    expect "{problem}" == "c.yang:2: this default conflicts with the deviation at b.yang:2"
    return false
  }

  expect answer.warnings.join("")
    == if preferred.is_empty() { "" } else { "d.yang:2: --prefer drops this type of /a:x" }
  true
}

// The same changes agree, and different ones conflict.

test "two modules may repeat a deviation, but not contradict each other" {
  same = "deviate add \{ config false; must b; } deviate replace \{ type t \{ range 1; } }"
  expect power_line([on_power("c", same), on_power("b", same)]) == "+--ro power?   t (1) = 20"
  expect power_line([
    on_power("c", "deviate replace \{ type t \{ range 2; } }"),
    on_power("b", same),
  ]) == "c.yang:2: this type conflicts with the deviation at b.yang:2"
  expect power_line([
    on_power("c", "deviate replace \{ default 1; }"),
    on_power("b", "deviate replace \{ default 2; }"),
  ]) == "c.yang:2: this default conflicts with the deviation at b.yang:2"
}

test "all that two modules say about a property is compared, and not just their last words" {
  swap = "deviate delete \{ default 20; } deviate add \{ default 5; }"
  expect power_line([on_power("b", swap), on_power("c", swap)]) == "+--rw power?   int8 = 5"

  last = "deviate replace \{ default 2; }"
  both = "deviate replace \{ default 1; } {last}"
  (first, second) = each((both, last), (last, both))
  expect power_line([on_power("b", first), on_power("c", second)])
    == "c.yang:2: this default conflicts with the deviation at b.yang:2"
}

table Target | definition: Str                          | properties: Str {
  leaf       | "leaf x \{ type t; default p; must p; }" | "default must units"
  leaf_list  | "leaf-list x \{ type t; default p; }"    | "default must"
  list       | "list x \{ unique p; must p; }"          | "unique must"
}

type Value = p | q
data DrawnEdit { how: Deviate, property: u8, value: Value }
type Edits = List<DrawnEdit> where 1 <= it.size <= 2

// Returns the target's properties once b, and then c, have made their edits, or none if refused.
fn edited(target: Target, by_module: [Edits]) -> List<Text>? {
  keywords = target.properties.words().list()
  var sources: List<Source> = [module("a", target.definition)]
  for index, edits in by_module {
    deviates = edits.map(change => {
      keyword = keywords[Int(change.property) % keywords.size]
      "deviate {change.how.name} \{ {keyword} {change.value.name}; }"
    })

    sources.push(module(["b", "c"][index], "deviation /a:x \{ {deviates.join(" ")} }"))
  }

  answer = run(sources, explain: ["x"]) catch _ { return none }
  lines = answer.text.lines().map(line => "{line.cut('(').0}")
  expect lines[0] == "/a:x is present"
  lines.filter(line => not line.contains(" was deviated ")).sorted()
}

test "a module that repeats another's deviation changes nothing" (target: Target, edits: Edits) {
  expect edited(target, [edits, edits]) == edited(target, [edits])
}

test "it doesn't matter which of two modules has which deviation" (
  target: Target,
  one: Edits,
  other: Edits,
) {
  expect edited(target, [one, other]) == edited(target, [other, one])
}

// Names are compared by what they refer to.

test "two modules' own typedefs are different types, even if they share a name" {
  deviation = "deviation /a:one/a:power \{ deviate replace \{ type level; } }"
  expect power_line([
    module("b", "typedef level \{ type int8; } {deviation}"),
    module("c", "typedef level \{ type string; } {deviation}"),
  ]) == "c.yang:2: this type conflicts with the deviation at b.yang:2"
}

// Each place where a deviation names something, which stands at the @.
const mentions: List<Text> = [
  "type @;",
  "type union \{ type int8; type @; }",
  "type identityref \{ base @; }",
  "type enumeration \{ enum e \{ if-feature 'not (@)'; } }",
  "type leafref \{ path '/@[k = current()/../k]/k'; }",
  "type identityref; default @;",
]

// A module that deviates the power, and has its own prefixes for the modules a, b and c.
fn naming(name: Str, mention: Str, owner: Str, edit rng: random.Rng) -> Source {
  var prefixes: List<Text> = ["a", "b", "c", "p"], head = "", by_module = Map<Text, Text>()
  rng.shuffle(edit prefixes)
  for index, other in ["a", "b", "c"] {
    prefix = "prefix {prefixes[index]};"
    head += if other == name { prefix } else { "import {other} \{ {prefix} }" }
    by_module[other] = prefixes[index]
  }

  // A bare name in a path is in the leaf's module, and not in the one that wrote it.
  is_bare = owner == name and not mention.contains("path") and rng.below(2) == 0
  property = mention.replace("@", if is_bare { "n" } else { "{by_module[owner]}:n" })
  body = "typedef n \{ type int8; } identity n; feature n;"
    + "deviation /{by_module["a"]}:one/{by_module["a"]}:power \{ deviate replace \{ {property} } }"
  Source("{name}.yang", "module {name} \{ {head}\n{body} }")
}

test "two deviations agree just when they name the same things, however they spell them" (
  seed: u64,
) {
  var rng = random.new(seed)
  for mention in mentions {
    (one, other) = (["a", "b", "c"][rng.below(3)], ["a", "b", "c"][rng.below(3)])
    (first, second) = (naming("b", mention, one, edit rng), naming("c", mention, other, edit rng))
    expected = if one == other { "+--rw power" } else { "conflicts with the deviation at b.yang:2" }
    expect power_line([first, second]).contains(expected)
  }
}

// Blanks in a limit, notes and restated replaces are ignored, and nothing else is.

test "the same limit agrees, even with blanks or a description, or said twice" with scenarios {
  with_tool(() => {
    write_module("radio", `prefix r;`, [
      `leaf power { type int8; }`,
      `leaf tilt { type int8; }`,
      `leaf gain { type int8; }`,
      `leaf name { type string; }`,
    ])
    gain = `deviation /r:gain { deviate replace { type int8 { range "1..5"; } } }`
    write_module("site", on_radio, [
      `deviation /r:power { deviate replace { type int8 { range "0..23"; } } }`,
      `deviation /r:tilt { deviate replace { type int8 { range "0..9"; } } }`,
      gain,
      `deviation /r:name { deviate replace { type string { length "1..8|16"; } } }`,
    ])
    write_module("vendor", on_radio, [
      `deviation /r:power { deviate replace { type int8 { range "0 .. 23"; } } }`,
      `deviation /r:tilt { deviate replace { type int8 {`,
      `  range "0..9" { description "Degrees down."; reference "Data sheet"; } } } }`,
      gain,
      gain,
      `deviation /r:name { deviate replace { type string { length "1..8 | 16"; } } }`,
    ])
    expect run_command("vendor.yang site.yang radio.yang") == printed("""
      module: radio
        +--rw power?   int8 (0..23)
        +--rw tilt?    int8 (0..9)
        +--rw gain?    int8 (1..5)
        +--rw name?    string (length 1..8|16)
      """)
  })
}

// Changes that all differ. Blanks may stand at each ~, and notes at each @.
table Change     | how: Str  | properties: Str {
  narrow         | "replace" | `type int8 { range "~0~..~23~" { @ } }`
  split          | "replace" | `type int8 { range "0~..~2~|~3" { @ } }`
  with_message   | "replace" | `type int8 { range "0..23" { @ error-message high; } }`
  in_union       | "replace" | `type union { type string { length "1~..~max" { @ } } }`
  spaced_pattern | "replace" | `type string { pattern "a b" { @ } }`
  pattern        | "replace" | `type string { pattern "ab" { @ } }`
  listed         | "replace" | `type enumeration { enum on { @ } }`
  obsolete       | "replace" | `type enumeration { enum on { status obsolete; @ } }`
  one            | "replace" | `default 1;`
  two            | "replace" | `default 2;`
  one_and_two    | "replace" | `default 1; default 2;`
  one_and_one    | "replace" | `default 1; default 1;`
  added          | "add"     | `default 1;`
}

fn Change.is_of_type(self) -> Bool { @properties.starts_with("type") }

table Style | blank: Str | notes: Str {
  plain     | ""         | ""
  spaced    | " "        | ""
  described | ""         | "description one;"
  ornate    | "\t\r\n"   | "reference sheet; description two;"
}

data Written { change: Change, style: Style }
type History = List<Written> where 1 <= it.size <= 5

fn history_of(name: Str, history: [Written]) -> Source {
  deviations = history.map(each => {
    body = each.change.properties.replace("~", each.style.blank).replace("@", each.style.notes)
    "deviation /a:x \{ deviate {each.change.how} \{ {body} } }"
  })

  module(name, deviations.join(" "))
}

// Explains x once b, and then c, have changed it, or else returns the problem.
fn explained_after(b: [Written], c: [Written]) -> Text {
  base = module("a", `leaf-list x { type string; }`)
  run([base, history_of("c", c), history_of("b", b)], explain: ["x"]).text catch problem {
    "{problem}"
  }
}

test "blanks in a limit, notes and repeated replaces change nothing that's shown" (
  history: History,
  style: Style,
) {
  restyled = history.flat_map(each => {
    again = Written { ..each, style }
    if each.change.how == "replace" { [again, each] } else { [again] }
  })

  expect explained_after(history, []).starts_with("/a:x is present")
  expect explained_after(history, restyled) == explained_after(history, [])
  expect explained_after(restyled, history) == explained_after(restyled, [])
}

// The changes to the type or to the defaults, less each replace that repeats the one before.
fn essence(history: [Written], is_of_type: Bool) -> List<Change> {
  var changes = List<Change>()
  for Written { change, .. } in history {
    if change.is_of_type() != is_of_type { continue }

    is_repeat = (change is not :added and changes.last() == change)
      or (changes is [:added] and change is :one)
      or (changes is [:added, :added] and change is :one_and_one)
    if not is_repeat { changes.push(change) }
  }

  changes
}

fn check_histories(b: [Written], c: [Written]) {
  agree = [false, true].all(is_of_type => {
    (one, other) = (essence(b, is_of_type), essence(c, is_of_type))
    one.is_empty() or other.is_empty() or one == other
  })

  expect explained_after(b, c)
    .contains(if agree { "/a:x is present" } else { "conflicts with the deviation at b.yang" })
}

test "any other difference between two modules' changes is a conflict" (
  b: History,
  c: History,
  last: Written,
) {
  check_histories(b, c)
  check_histories(b, b + [last])
  check_histories(b + [last], b + [last, c[0], last])
  check_histories(b + [last], b + c[..1])
}

test "one replace of several defaults differs from a replace for each" {
  (together, second) = each((Change.one_and_two, Change.two), (Change.one_and_one, Change.one))
  check_histories(
    [Written { change: together, style: :plain }],
    [Change.one, second].map(change => Written { change, style: :plain }),
  )
}

test "one replace of two defaults conflicts with a replace for each" with scenarios {
  with_tool(() => {
    write_module("radio", `prefix r;`, [`leaf-list band { type uint16; default 1; }`])
    write_module("site", on_radio, [
      `deviation /r:band { deviate replace { default 48; default 78; } }`,
    ])
    write_module("vendor", on_radio, [
      `deviation /r:band { deviate replace { default 48; } }`,
      `deviation /r:band { deviate replace { default 78; } }`,
    ])
    expect run_command("vendor.yang site.yang radio.yang") == CommandResult {
      exit_code: 1,
      stderr: "yangtree: vendor.yang:3: this default conflicts with the deviation at site.yang:3\n",
    }
  })
}

test "a replace repeats an add only if it takes nothing away, and never repeats a delete" {
  (add, delete) = (`deviate add { default 1; }`, `deviate delete { default 1; }`)
  (base, change, agree) = each(
    (`leaf x { type int8; }`, add, true),
    (
      `leaf x { type int8; default 1; }`,
      `deviate delete { default 1; } deviate add { default 1; }`,
      true,
    ),
    (`leaf-list x { type int8; default 0; }`, add, false),
    (`leaf x { type int8; default 1; }`, delete, false),
    (`leaf-list x { type int8; default 0; default 1; }`, delete, false),
  )
  expect defaults_agree([
    module("a", base),
    module("b", "deviation /a:x \{ {change} }"),
    module("c", "deviation /a:x \{ {change} deviate replace \{ default 1; } }"),
  ]) == agree
}
