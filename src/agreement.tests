// Draws pairs of modules that deviate one node, and knows from how they were drawn whether they
// agree.
import ./modules { Source }
import ./samples { drawn, module, submodule, warnings }

// What a prefix stands for.
type Import = radio | clock | undeclared

// A module's prefixes p and q.
data Prefixes { p: Import, q: Import }

// A module that deviates /a:x on its line 2.
fn on_x(name: Str, prefixes: Prefixes, deviates: Str, also: Str = "") -> Source {
  imports = [("p", prefixes.p), ("q", prefixes.q)]
    .filter(((_, imported)) => imported is not :undeclared)
    .map(((prefix, imported)) => "import {imported.name} \{ prefix {prefix}; }")
  module(name, "{imports.join(" ")} {also} deviation /a:x \{ {deviates} }")
}

table Rule    | text: Str                          | has_p: Bool | has_q: Bool {
  bare        | `must "../p = ../q"`               | false       | false
  shared      | `must "../a:p"`                    | false       | false
  path        | `must ". <= ../p:limit"`           | true        | false
  both        | `must "/p:cell[q:id=1]"`           | true        | true
  in_quotes   | `must "derived-from(., 'q:gnss')"` | false       | true
  subtracted  | `must ". < 10-p:gain -q:loss"`     | true        | true
  longer_name | `must "top:x or a-q:x"`            | false       | false
  on_axis     | `must "child::p:*"`                | true        | false
  one_leaf    | `unique "p:limit"`                 | true        | false
  two_leaves  | `unique "p:tx/p:band q:id"`        | true        | true
}

fn Rule.means_the_same(self, one: Prefixes, other: Prefixes) -> Bool {
  (not @has_p or one.p == other.p) and (not @has_q or one.q == other.q)
}

// Returns the file of each must and unique that x has, or else the problem.
fn rule_files(sources: [Source]) -> Text {
  explained = drawn(sources, explain: "x")
  if not explained.starts_with("/a:x is present") { return explained }

  explained.lines()
    .filter(line => line.words().list() is ["must" | "unique", word, ..] and word != "was")
    .filter_map(line => (try line.cut_last('(').1).cut('.').0)
    .join(" ")
}

test "added rules count as one just when their spelling and their prefixes' meanings are the same" (
  b: Prefixes,
  c: Prefixes,
  d: Prefixes,
  rule: Rule,
  other: Rule,
) {
  add = "deviate add \{ {rule.text}; }"
  sources = [module("a", "list x;"), on_x("b", b, add), on_x("c", c, add), on_x("d", d, add)]
  var kept = "b"
  if not rule.means_the_same(b, c) { kept += " c" }
  if not rule.means_the_same(b, d) and not rule.means_the_same(c, d) { kept += " d" }
  expect rule_files(sources) == kept
  expect warnings(sources[..3], preferred: ["c"])?.size
    == if rule.means_the_same(b, c) { 0 } else { 1 }
  expect rule_files(sources[..2] + [on_x("c", b, "deviate add \{ {other.text}; }")])
    == if other == rule { "b" } else { "b c" }
}

test "a delete matches a rule by its spelling, whatever its prefixes mean" (
  b: Prefixes,
  c: Prefixes,
  rule: Rule,
) {
  (add, delete) = ("deviate add \{ {rule.text}; }", "deviate delete \{ {rule.text}; }")
  (bare, ruled) = (module("a", "list x;"), module("a", "list x \{ {rule.text}; }"))
  added = if rule.means_the_same(b, c) { "b" } else { "b c" }
  expect rule_files([ruled, on_x("b", b, delete), on_x("c", c, delete)]) == ""
  expect rule_files([bare, on_x("b", b, add + delete), on_x("c", c, add + delete)]) == ""
  for (base, both) in [(ruled, delete + add), (ruled, add + delete), (bare, add + delete + add)] {
    expect rule_files([base, on_x("b", b, both), on_x("c", c, both)]) == added
  }

  for (first, second) in [(add, delete), (delete, add), (delete, delete + add)] {
    expect rule_files([ruled, on_x("b", b, first), on_x("c", c, second)])
      == "c.yang:2: this {rule.text.cut(' ').0} conflicts with the deviation at b.yang:2"
  }
}

test "a submodule's rule is read with the submodule's prefixes" {
  deviation = `deviation /a:x { deviate add { must "own:limit"; } }`
  expect rule_files([
    module("a", "list x;"),
    module("b", "import d \{ prefix own; } {deviation}"),
    module("d", "include s; import e \{ prefix own; } {deviation}"),
    submodule("s", "d", "import a \{ prefix a; } {deviation}"),
  ]) == "b d"
}

// Kinds of type, and whether a default of each may name something. The last five can't be followed.
table Kind    | written: Str                        | may_name: Bool {
  string      | `type string;`                      | false
  enumeration | `type enumeration { enum n; }`      | false
  bits        | `type bits { bit n; }`              | false
  number      | `type int8;`                        | false
  identityref | `type identityref { base a:n; }`    | true
  instance    | `type instance-identifier;`         | true
  union       | `type union { type string; }`       | true
  leafref     | `type leafref { path "../other"; }` | true
  unsupplied  | `type far:t;`                       | true
  undefined   | `type a:missing;`                   | true
  undeclared  | `type nowhere:t;`                   | true
  circular    | `type a:circular;`                  | true
  typeless    | `type a:typeless;`                  | true
}

// How x comes by its type. One that's overridden is of the opposite kind.
type Route = direct | typedefs | inner_typedef | replaced | replaced_later | set_aside

table Default | text: Str {
  bare        | "n"
  prefixed    | "p:n"
  other       | "q:n"
  full        | "radio:n"
  address     | "p://10.0.0.1"
}

// A module that replaces the default of x, and may have an identity n.
data Side { prefixes: Prefixes, has_identity: Bool, default: Default }

fn Side.source(self, name: Str) -> Source {
  deviate = "deviate replace \{ default '{@default.text}'; }"
  on_x(name, @prefixes, deviate, if @has_identity { "identity n;" } else { "" })
}

// The default, if it's read as a name.
fn Side.named(self, name: Str) -> Text {
  (imported, rest) = match @default {
    :bare => return if @has_identity { "{name}:n" } else { "n" }
    :prefixed => (@prefixes.p, "n")
    :other => (@prefixes.q, "n")
    :full => (Import.undeclared, "n")
    :address => (@prefixes.p, "//10.0.0.1")
  }

  if imported is :undeclared { @default.text } else { "{imported.name}:{rest}" }
}

// Returns a, which defines x, and d, which may replace its type.
fn typed_x(keyword: Str, kind: Kind, route: Route) -> List<Source> {
  (right, wrong) =
    (kind.written, if kind.may_name { Kind.string.written } else { Kind.union.written })
  own = match route {
    :direct | :set_aside => right
    :typedefs => "type outer;"
    :inner_typedef => "type inner;"
    :replaced | :replaced_later => wrong
  }

  replacements: List<Str> = match route {
    :direct | :typedefs | :inner_typedef => []
    :replaced => [right]
    :replaced_later => [wrong, right]
    :set_aside => [wrong]
  }

  far = `import far { prefix far; }`
  deviations = replacements.map(each => "deviation /a:x \{ deviate replace \{ {each} } }")
  [
    module(
      "a",
      """
        {far} identity n; typedef circular \{ type circular; } typedef typeless;
        typedef outer \{ type base; } typedef base \{ {right} } typedef inner \{ {wrong} }
        grouping g \{ typedef inner \{ {right} } {keyword} x \{ {own} } } uses g;
        """,
    ),
    module("d", far + deviations.join(" ")),
  ]
}

// Whether b and c are accepted. If not, their defaults have to be the reason. The only warning is
// that d's type was dropped, if they're preferred.
fn defaults_agree(sources: [Source], preferred: [Text] = []) -> Bool {
  if warnings(sources, preferred: preferred) is some(given) {
    expect given.join("")
      == if preferred.is_empty() { "" } else { "d.yang:2: --prefer drops this type of /a:x" }
    return true
  }

  expect drawn(sources, prefer: preferred.join(" "))
    == "c.yang:2: this default conflicts with the deviation at b.yang:2"
  false
}

test "defaults are compared by their text, unless their type may name something" (
  b: Side,
  c: Side,
  kind: Kind,
  route: Route,
  is_list: Bool,
) {
  base = typed_x(if is_list { "leaf-list" } else { "leaf" }, kind, route)
  preferred: List<Text> = if route is :set_aside { ["b", "c"] } else { [] }
  for other in [c, Side { ..c, default: b.default }] {
    expect defaults_agree(base + [b.source("b"), other.source("c")], preferred)
      == if kind.may_name { b.named("b") == other.named("c") } else { b.default == other.default }
  }
}

test "a choice's defaults are compared by their text" (b: Side, c: Side) {
  // The choice is absent, so there's no warning that it lacks its default case.
  choice = module("a", `feature f; choice x { if-feature f; }`)
  for other in [c, Side { ..c, default: b.default }] {
    expect defaults_agree([choice, b.source("b"), other.source("c")])
      == (b.default == other.default)
  }
}

// Changes that all differ. Blanks may stand at each ~, and notes at each @.
table Change     | how: Str  | properties: Str {
  narrow         | "replace" | `type int8 { range "~0~..~23~" { @ } }`
  split          | "replace" | `type int8 { range "0~..~2~|~3" { @ } }`
  with_message   | "replace" | `type int8 { range "0..23" { @ error-message high; } }`
  in_union       | "replace" | `type union { type string { length "1~..~max" { @ } } }`
  spaced_pattern | "replace" | `type string { pattern "a b" { @ } }`
  pattern        | "replace" | `type string { pattern "ab" { @ } }`
  listed         | "replace" | `type enumeration { enum on { @ } }`
  obsolete       | "replace" | `type enumeration { enum on { status obsolete; @ } }`
  one            | "replace" | `default 1;`
  two            | "replace" | `default 2;`
  one_and_two    | "replace" | `default 1; default 2;`
  one_and_one    | "replace" | `default 1; default 1;`
  added          | "add"     | `default 1;`
}

fn Change.is_of_type(self) -> Bool { @properties.starts_with("type") }

table Style | blank: Str | notes: Str {
  plain     | ""         | ""
  spaced    | " "        | ""
  described | ""         | "description one;"
  ornate    | "\t\r\n"   | "reference sheet; description two;"
}

data Written { change: Change, style: Style }
type History = List<Written> where 1 <= it.size <= 5

fn history_of(name: Str, history: [Written]) -> Source {
  deviations = history.map(each => {
    body = each.change.properties.replace("~", each.style.blank).replace("@", each.style.notes)
    "deviation /a:x \{ deviate {each.change.how} \{ {body} } }"
  })

  module(name, deviations.join(" "))
}

// Explains x once b, and then c, have changed it.
fn explained_after(b: [Written], c: [Written]) -> Text {
  base = module("a", `leaf-list x { type string; }`)
  drawn([base, history_of("c", c), history_of("b", b)], explain: "x")
}

test "blanks in a limit, notes and repeated replaces change nothing that's shown" (
  history: History,
  style: Style,
) {
  restyled = history.flat_map(each => {
    again = Written { ..each, style }
    if each.change.how == "replace" { [again, each] } else { [again] }
  })

  expect explained_after(history, []).starts_with("/a:x is present")
  expect explained_after(history, restyled) == explained_after(history, [])
  expect explained_after(restyled, history) == explained_after(restyled, [])
}

// The changes to the type or to the defaults, less each replace that repeats the one before.
fn essence(history: [Written], is_of_type: Bool) -> List<Change> {
  var changes = List<Change>()
  for Written { change, .. } in history {
    if change.is_of_type() != is_of_type { continue }

    is_repeat = (change is not :added and changes.last() == change)
      or (changes is [:added] and change is :one)
      or (changes is [:added, :added] and change is :one_and_one)
    if not is_repeat { changes.push(change) }
  }

  changes
}

fn check_histories(b: [Written], c: [Written]) {
  agree = [false, true].all(is_of_type => {
    (one, other) = (essence(b, is_of_type), essence(c, is_of_type))
    one.is_empty() or other.is_empty() or one == other
  })

  expect explained_after(b, c)
    .contains(if agree { "/a:x is present" } else { "conflicts with the deviation at b.yang" })
}

test "any other difference between two modules' changes is a conflict" (
  b: History,
  c: History,
  last: Written,
) {
  check_histories(b, c)
  check_histories(b, b + [last])
  check_histories(b + [last], b + [last, c[0], last])
  check_histories(b + [last], b + c[..1])
}

test "one replace of several defaults differs from a replace for each" {
  (together, second) = each((Change.one_and_two, Change.two), (Change.one_and_one, Change.one))
  check_histories(
    [Written { change: together, style: :plain }],
    [Change.one, second].map(change => Written { change, style: :plain }),
  )
}

test "a replace repeats an add only if it takes nothing away, and never repeats a delete" {
  (add, delete) = (`deviate add { default 1; }`, `deviate delete { default 1; }`)
  (base, change, agree) = each(
    (`leaf x { type int8; }`, add, true),
    (
      `leaf x { type int8; default 1; }`,
      `deviate delete { default 1; } deviate add { default 1; }`,
      true,
    ),
    (`leaf-list x { type int8; default 0; }`, add, false),
    (`leaf x { type int8; default 1; }`, delete, false),
    (`leaf-list x { type int8; default 0; default 1; }`, delete, false),
  )
  expect defaults_agree([
    module("a", base),
    module("b", "deviation /a:x \{ {change} }"),
    module("c", "deviation /a:x \{ {change} deviate replace \{ default 1; } }"),
  ]) == agree
}
