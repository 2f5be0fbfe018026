// Helpers for writing small modules in tests, and for running the program on them.
import ./expand
import ./lookup
import ./modules { Source }
import ./report { Request }
import ./syntax { Problem }

// A module whose prefix is its name, and whose body starts on line 2. It imports a, b and c.
pub fn module(name: Str, body: Str) -> Source {
  imports = ["a", "b", "c"]
    .filter(other => other != name)
    .map(other => "import {other} \{ prefix {other}; }")
  Source("{name}.yang", "module {name} \{ prefix {name}; {imports.join(" ")}\n{body}\n}")
}

pub fn submodule(name: Str, owner: Str, body: Str) -> Source {
  Source("{name}.yang", "submodule {name} \{ belongs-to {owner} \{ prefix own; }\n{body}\n}")
}

// Lists the path of every node, whether the device has it or not, or else the problem.
pub fn expanded(sources: [Source]) -> Text {
  tree = expand.expand(modules.load(sources)) catch problem { return "{problem}" }
  tree.depth_first().map(id => tree.lineage(id).map(step => tree.label(step)).join("/")).join(" ")
}

// The tree or the explanations, without the last line break, and the warnings.
pub data Answer { text: Text, warnings: List<Text> }

// Makes a report. If the modules are refused, this fails with the problem.
pub fn run(
  sources: [Source],
  features: Str = "",
  explain: [Text] = [],
  import_only: [Text] = [],
  preferred: [Text] = [],
  shows_types: Bool = false,
) -> Answer {
  feature_lists = [Source("list", features)]
  queries = explain.map(path => lookup.parse(path) else panic("a test's path is well formed"))
  made =
    report.make(Request { sources, feature_lists, import_only, preferred, queries, shows_types })
  Answer { text: made.text.trim_end(), warnings: made.warnings.map(warning => "{warning}") }
}

// Returns the problem that the attempt fails with, or none if it succeeds.
pub fn refusal<T>(attempt: fn() -> T fails Problem) -> Text? {
  _ = attempt() catch problem { return "{problem}" }
  none
}

// Runs with --types, and returns each field's name and what it accepts, and then the warnings.
pub fn typed(sources: [Source], features: Str = "", import_only: [Text] = []) -> List<Text> {
  answer = run(sources, features, import_only: import_only, shows_types: true)
  rows = answer.text.lines().filter_map(line => {
    (name, shown) = (try line.cut_text("+--").1)[3..].cut_text("   ")
    "{name.trim_chars(marks_after_name)}: {(try shown).trim()}"
  })

  rows + answer.warnings
}

const marks_after_name = ascii_set("?*")
