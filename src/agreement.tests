// Draws pairs of modules that deviate one node, and knows from how they were drawn whether they
// agree.
import ./modules { Source }
import ./samples { drawn, module, submodule, warnings }

// What a prefix stands for.
type Import = radio | clock | undeclared

// A module's prefixes p and q.
data Prefixes { p: Import, q: Import }

// A module that deviates /a:x on its line 2.
fn on_x(name: Str, prefixes: Prefixes, deviates: Str) -> Source {
  imports = [("p", prefixes.p), ("q", prefixes.q)]
    .filter(((_, imported)) => imported is not :undeclared)
    .map(((prefix, imported)) => "import {imported.name} \{ prefix {prefix}; }")
  module(name, "{imports.join(" ")} deviation /a:x \{ {deviates} }")
}

table Rule    | text: Str                          | has_p: Bool | has_q: Bool {
  bare        | `must "../p = ../q"`               | false       | false
  shared      | `must "../a:p"`                    | false       | false
  path        | `must ". <= ../p:limit"`           | true        | false
  both        | `must "/p:cell[q:id=1]"`           | true        | true
  in_quotes   | `must "derived-from(., 'q:gnss')"` | false       | true
  subtracted  | `must ". < 10-p:gain -q:loss"`     | true        | true
  longer_name | `must "top:x or a-q:x"`            | false       | false
  on_axis     | `must "child::p:*"`                | true        | false
  one_leaf    | `unique "p:limit"`                 | true        | false
  two_leaves  | `unique "p:tx/p:band q:id"`        | true        | true
}

fn Rule.means_the_same(self, one: Prefixes, other: Prefixes) -> Bool {
  (not @has_p or one.p == other.p) and (not @has_q or one.q == other.q)
}

// Returns the file of each must and unique that x has, or else the problem.
fn rule_files(sources: [Source]) -> Text {
  explained = drawn(sources, explain: "x")
  if not explained.starts_with("/a:x is present") { return explained }

  explained.lines()
    .filter(line => line.words().list() is ["must" | "unique", word, ..] and word != "was")
    .filter_map(line => (try line.cut_last('(').1).cut('.').0)
    .join(" ")
}

test "added rules count as one just when their spelling and their prefixes' meanings are the same" (
  b: Prefixes,
  c: Prefixes,
  d: Prefixes,
  rule: Rule,
  other: Rule,
) {
  add = "deviate add \{ {rule.text}; }"
  sources = [module("a", "list x;"), on_x("b", b, add), on_x("c", c, add), on_x("d", d, add)]
  var kept = "b"
  if not rule.means_the_same(b, c) { kept += " c" }
  if not rule.means_the_same(b, d) and not rule.means_the_same(c, d) { kept += " d" }
  expect rule_files(sources) == kept
  expect warnings(sources[..3], preferred: ["c"])?.size
    == if rule.means_the_same(b, c) { 0 } else { 1 }
  expect rule_files(sources[..2] + [on_x("c", b, "deviate add \{ {other.text}; }")])
    == if other == rule { "b" } else { "b c" }
}

test "a delete matches a rule by its spelling, whatever its prefixes mean" (
  b: Prefixes,
  c: Prefixes,
  rule: Rule,
) {
  (add, delete) = ("deviate add \{ {rule.text}; }", "deviate delete \{ {rule.text}; }")
  (bare, ruled) = (module("a", "list x;"), module("a", "list x \{ {rule.text}; }"))
  added = if rule.means_the_same(b, c) { "b" } else { "b c" }
  expect rule_files([ruled, on_x("b", b, delete), on_x("c", c, delete)]) == ""
  expect rule_files([bare, on_x("b", b, add + delete), on_x("c", c, add + delete)]) == ""
  for (base, both) in [(ruled, delete + add), (ruled, add + delete), (bare, add + delete + add)] {
    expect rule_files([base, on_x("b", b, both), on_x("c", c, both)]) == added
  }

  for (first, second) in [(add, delete), (delete, add), (delete, delete + add)] {
    expect rule_files([ruled, on_x("b", b, first), on_x("c", c, second)])
      == "c.yang:2: this {rule.text.cut(' ').0} conflicts with the deviation at b.yang:2"
  }
}

test "a submodule's rule is read with the submodule's prefixes" {
  deviation = `deviation /a:x { deviate add { must "own:limit"; } }`
  expect rule_files([
    module("a", "list x;"),
    module("b", "import d \{ prefix own; } {deviation}"),
    module("d", "include s; import e \{ prefix own; } {deviation}"),
    submodule("s", "d", "import a \{ prefix a; } {deviation}"),
  ]) == "b d"
}
