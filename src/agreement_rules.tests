// Tests which of two modules' musts and uniques count as one.
import server/scenarios { run_command }
import ./agreement { Prefixes, on_x }
import ./commands { on_radio, printed, write_module }
import ./deviations { on_power, power_line }
import ./main { with_tool }
import ./modules { Source }
import ./samples { module, run, submodule }

test "two modules' rules that are spelled alike but name different leaves are both kept"
    with scenarios {
  with_tool(() => {
    write_module("radio", `prefix r;`, [
      `list cell {`,
      `  key id;`,
      `  leaf id { type uint8; }`,
      `  leaf power { type int8; } }`,
    ])
    for name in ["site", "vendor"] {
      write_module(name, on_radio, [
        `augment /r:cell { leaf limit { type int8; } }`,
        `deviation /r:cell/r:power { deviate add { must ". <= ../dev:limit"; } }`,
        `deviation /r:cell { deviate add { unique "dev:limit"; } }`,
        `deviation /r:cell/r:id { deviate add { must ". != ../r:power"; } }`,
      ])
    }

    expect run_command("radio.yang site.yang vendor.yang -x power -x cell -x id") == printed("""
      /radio:cell/power is present
        defined as leaf power (radio.yang:6)
        type int8 (radio.yang:6)
        must ". <= ../dev:limit" (site.yang:4)
        must ". <= ../dev:limit" (vendor.yang:4)
        must was deviated from (not set) to ". <= ../dev:limit" (site.yang:4)
        must was deviated from ". <= ../dev:limit" to ". <= ../dev:limit", ". <= ../dev:limit" (vendor.yang:4)

      /radio:cell is present
        defined as list cell (radio.yang:3)
        key id (radio.yang:4)
        unique dev:limit (site.yang:5)
        unique dev:limit (vendor.yang:5)
        unique was deviated from (not set) to dev:limit (site.yang:5)
        unique was deviated from dev:limit to dev:limit, dev:limit (vendor.yang:5)

      /radio:cell/id is present
        defined as leaf id (radio.yang:5)
        type uint8 (radio.yang:5)
        must ". != ../r:power" (site.yang:6)
        must was deviated from (not set) to ". != ../r:power" (site.yang:6)
      """)
  })
}

test "two modules that swap a rule delete it once, and each add their own" with scenarios {
  with_tool(() => {
    write_module("radio", `prefix r;`, [`leaf power { type int8; must ". <= 40"; }`])
    write_module("site", on_radio, [
      `leaf limit { type int8; }`,
      `deviation /r:power { deviate delete { must ". <= 40"; } }`,
      `deviation /r:power { deviate add { must ". <= /dev:limit"; } }`,
    ])
    write_module("vendor", on_radio, [
      `leaf limit { type int8; }`,
      `deviation /r:power { deviate delete { must ". <= 40"; } }`,
      `deviation /r:power { deviate add { must ". <= /dev:limit"; } }`,
    ])
    expect run_command("vendor.yang site.yang radio.yang -x power") == printed("""
      /radio:power is present
        defined as leaf power (radio.yang:3)
        type int8 (radio.yang:3)
        must ". <= /dev:limit" (site.yang:5)
        must ". <= /dev:limit" (vendor.yang:5)
        must was deviated from ". <= 40" to (not set) (site.yang:4)
        must was deviated from (not set) to ". <= /dev:limit" (site.yang:5)
        must was deviated from ". <= /dev:limit" to ". <= /dev:limit", ". <= /dev:limit" (vendor.yang:5)
      """)
  })
}

test "two modules may both delete a must, but neither may replace the other's" {
  delete = "deviate delete \{ must a; }"
  expect power_line([on_power("b", delete), on_power("c", delete)]) == "+--rw power?   int8 = 20"
  expect power_line([
    on_power("b", "deviate replace \{ must p; }"),
    on_power("c", "deviate replace \{ must q; }"),
  ]) == "b.yang:2: must isn't allowed in deviate replace"
}

table Rule    | text: Str                          | has_p: Bool | has_q: Bool {
  bare        | `must "../p = ../q"`               | false       | false
  shared      | `must "../a:p"`                    | false       | false
  path        | `must ". <= ../p:limit"`           | true        | false
  both        | `must "/p:cell[q:id=1]"`           | true        | true
  in_quotes   | `must "derived-from(., 'q:gnss')"` | false       | true
  subtracted  | `must ". < 10-p:gain -q:loss"`     | true        | true
  longer_name | `must "top:x or a-q:x"`            | false       | false
  on_axis     | `must "child::p:*"`                | true        | false
  one_leaf    | `unique "p:limit"`                 | true        | false
  two_leaves  | `unique "p:tx/p:band q:id"`        | true        | true
}

fn Rule.means_the_same(self, one: Prefixes, other: Prefixes) -> Bool {
  (not @has_p or one.p == other.p) and (not @has_q or one.q == other.q)
}

// Returns the file of each must and unique that x has, or else the problem.
fn rule_files(sources: [Source]) -> Text {
  explained = run(sources, explain: ["x"]).text catch problem { return "{problem}" }
  expect explained.starts_with("/a:x is present")

  explained.lines()
    .filter(line => line.words().list() is ["must" | "unique", word, ..] and word != "was")
    .filter_map(line => (try line.cut_last('(').1).cut('.').0)
    .join(" ")
}

test "added rules count as one just when their spelling and their prefixes' meanings are the same" (
  b: Prefixes,
  c: Prefixes,
  d: Prefixes,
  rule: Rule,
  other: Rule,
) {
  add = "deviate add \{ {rule.text}; }"
  sources = [module("a", "list x;"), on_x("b", b, add), on_x("c", c, add), on_x("d", d, add)]
  var kept = "b"
  if not rule.means_the_same(b, c) { kept += " c" }
  if not rule.means_the_same(b, d) and not rule.means_the_same(c, d) { kept += " d" }
  expect rule_files(sources) == kept
  expect run(sources[..3], preferred: ["c"]).warnings.size
    == if rule.means_the_same(b, c) { 0 } else { 1 }
  expect rule_files(sources[..2] + [on_x("c", b, "deviate add \{ {other.text}; }")])
    == if other == rule { "b" } else { "b c" }
}

test "a delete matches a rule by its spelling, whatever its prefixes mean" (
  b: Prefixes,
  c: Prefixes,
  rule: Rule,
) {
  (add, delete) = ("deviate add \{ {rule.text}; }", "deviate delete \{ {rule.text}; }")
  (bare, ruled) = (module("a", "list x;"), module("a", "list x \{ {rule.text}; }"))
  added = if rule.means_the_same(b, c) { "b" } else { "b c" }
  expect rule_files([ruled, on_x("b", b, delete), on_x("c", c, delete)]) == ""
  expect rule_files([bare, on_x("b", b, add + delete), on_x("c", c, add + delete)]) == ""
  for (base, both) in [(ruled, delete + add), (ruled, add + delete), (bare, add + delete + add)] {
    expect rule_files([base, on_x("b", b, both), on_x("c", c, both)]) == added
  }

  for (first, second) in [(add, delete), (delete, add), (delete, delete + add)] {
    expect rule_files([ruled, on_x("b", b, first), on_x("c", c, second)])
      == "c.yang:2: this {rule.text.cut(' ').0} conflicts with the deviation at b.yang:2"
  }
}

test "a submodule's rule is read with the submodule's prefixes" {
  deviation = `deviation /a:x { deviate add { must "own:limit"; } }`
  expect rule_files([
    module("a", "list x;"),
    module("b", "import d \{ prefix own; } {deviation}"),
    module("d", "include s; import e \{ prefix own; } {deviation}"),
    submodule("s", "d", "import a \{ prefix a; } {deviation}"),
  ]) == "b d"
}
