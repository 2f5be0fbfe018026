// Helpers for writing small modules in tests.
import ./expand
import ./lookup
import ./modules { Source }
import ./report { Request }

// A module whose prefix is its name, and whose body starts on line 2. It imports a, b and c.
pub fn module(name: Str, body: Str) -> Source {
  imports = ["a", "b", "c"]
    .filter(other => other != name)
    .map(other => "import {other} \{ prefix {other}; }")
  Source("{name}.yang", "module {name} \{ prefix {name}; {imports.join(" ")}\n{body}\n}")
}

pub fn submodule(name: Str, owner: Str, body: Str) -> Source {
  Source("{name}.yang", "submodule {name} \{ belongs-to {owner} \{ prefix own; }\n{body}\n}")
}

// Lists the path of every node, whether the device has it or not, or else the problem.
pub fn expanded(sources: [Source]) -> Text {
  tree = expand.expand(modules.load(sources)) catch e { return "{e.place}: {e.message}" }
  tree.depth_first().map(id => tree.lineage(id).map(step => tree.label(step)).join("/")).join(" ")
}

// Returns the tree or the explanation without its last line break, or else the problem.
pub fn drawn(
  sources: [Source],
  features: Str = "",
  explain: Str = "",
  import_only: Str = "",
  prefer: Str = "",
  shows_types: Bool = false,
) -> Text {
  queries =
    explain.words().map(path => lookup.parse(path) else panic("a test's path is well formed"))
  marks = import_only.words().map(name => "{name}")
  preferred = prefer.words().map(name => "{name}")
  lists = [Source("list", features)]
  made = report.make(Request {
    sources,
    feature_lists: lists,
    import_only: marks,
    preferred,
    queries,
    shows_types,
  }) catch e {
    return "{e.place}: {e.message}"
  }

  made.text.trim_end()
}

// Returns the warnings, sorted, or none if the modules are refused.
pub fn warnings(
  sources: [Source],
  features: Str = "",
  import_only: [Text] = [],
  preferred: [Text] = [],
) -> List<Text>? {
  made = report.make(Request {
    sources,
    feature_lists: [Source("list", features)],
    import_only,
    preferred,
  }) catch _ {
    return none
  }

  made.warnings.map(warning => "{warning.place}: {warning.message}").sorted()
}

// Returns each field's name and what --types shows for it, and then the warnings, or else the
// problem.
pub fn typed(sources: [Source], features: Str = "", import_only: Str = "") -> List<Text> {
  marks = import_only.words().map(name => "{name}")
  made = report.make(Request {
    sources,
    feature_lists: [Source("list", features)],
    import_only: marks,
    shows_types: true,
  }) catch e {
    return ["{e.place}: {e.message}"]
  }

  rows = made.text.lines().filter_map(line => {
    (name, shown) = (try line.cut_text("+--").1)[3..].cut_text("   ")
    "{name.trim_chars(marks_after_name)}: {(try shown).trim()}"
  })

  rows + made.warnings.map(warning => "{warning.place}: {warning.message}")
}

const marks_after_name = ascii_set("?*")
