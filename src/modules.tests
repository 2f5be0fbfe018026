import ./samples { module, submodule }

fn problem_in(sources: [Source]) -> Text {
  _ = load(sources) catch problem { return "{problem}" }
  "no problem"
}

test "modules are ordered by name, each before its submodules" {
  modules = load([
    submodule("a", "z", ""),
    module("z", "include a;"),
    Source { ..module("b", ""), file: "zz.yang" },
  ])
  expect modules.units.map(unit => unit.root.argument) == ["b", "z", "a"]
}

test "a module may be supplied twice, but not in two versions" {
  expect load([module("a", ""), Source { ..module("a", ""), file: "copy.yang" }]).units.size == 1
  expect problem_in([module("a", ""), Source { ..module("a", "anyxml x;"), file: "new.yang" }])
    == "new.yang:1: a is also defined, differently, at a.yang:1"
}

test "a submodule and its module need each other" {
  expect problem_in([module("a", "include s;")]) == "a.yang:2: the submodule s wasn't supplied"
  expect problem_in([submodule("s", "a", "")]) == "s.yang:1: the module a wasn't supplied"
  expect problem_in([module("a", ""), submodule("s", "a", "")]) == "s.yang:1: a doesn't include s"
  expect problem_in([module("a", "include s;"), submodule("s", "b", "")])
    == "a.yang:2: s isn't a submodule of a"
}

test "submodules that only include each other aren't part of the module" {
  strays = [submodule("s", "a", "include t; anyxml x;"), submodule("t", "a", "include s;")]
  expect problem_in([module("a", "")] + strays) == "s.yang:1: a doesn't include s"
}

type Part = s | t | u

// `includes` says which submodule, or else the module itself, includes which.
test "submodules are accepted just when includes lead from the module to them all" (
  includes: List<(Part?, Part)>,
) {
  var sources = List<Source>(), reached: List<Part?> = [none]
  for holder in reached + Part.all.map(part => some(part)) {
    body = includes.filter(link => link.0 == holder).map(link => "include {link.1.name};").join("")
    sources.push(
      if holder is some(part) { submodule(part.name, "a", body) } else { module("a", body) }
    )
  }

  for _ in Part.all {
    for (holder, part) in includes {
      if reached.has(holder) { reached.push_unique(part) }
    }
  }

  expect (problem_in(sources) == "no problem") == (reached.size == sources.size)
}

test "a prefix or a definition can't be declared twice" {
  expect problem_in([module("a", "import d \{ prefix b; }")])
    == "a.yang:2: the prefix b is declared twice"
  expect problem_in([module("a", "include s; feature f;"), submodule("s", "a", "feature f;")])
    == "s.yang:2: f is already defined at a.yang:2"
  expect problem_in([module("a", "feature f; grouping f;"), module("b", "feature f;")])
    == "no problem"
}

test "a name is resolved by the prefixes of the file that it's written in" {
  modules = load([module("a", "include s;"), submodule("s", "a", "import c \{ prefix b; }")])
  [a, s] = modules.units else panic("two files were supplied")
  expect ["x", "a:x", "b:x"].map(word => "{a.resolve(word, a.root)}") == ["a:x", "a:x", "b:x"]
  expect ["x", "own:x", "b:x"].map(word => "{s.resolve(word, s.root)}") == ["a:x", "a:x", "c:x"]
  expect s.resolve("a:x", s.root) fails Problem { message: "unknown prefix a", .. }
  expect s.resolve("b:", s.root) fails Problem { message: "\"b:\" isn't a name", .. }
}

test "an import of another revision gets a warning" {
  importer = module("a", "import d \{ prefix d; revision-date 2024-01-01; }")
  expect load([importer, module("d", "revision 2023-01-01; revision 2024-01-01;")])
    .revision_warnings()
    .is_empty()
  expect load([importer, module("d", "revision 2025-01-01; revision 2024-01-01;")])
      .revision_warnings()
      .map(warning => warning.message)
    == ["this asks for d 2024-01-01, but the one supplied is 2025-01-01"]
}

test "a statement with a colon is skipped only if it may be an extension" {
  library = module("b", "include s; grouping g \{ anyxml x; }")
  part = submodule("s", "b", "extension hint;")
  expect problem_in([module("a", "container p \{ b:g; }"), library, part])
    == "a.yang:2: unknown statement b:g, since b has no such extension"
  expect problem_in([module("a", "feature f; container p \{ if-feature:f; }")])
    == "a.yang:2: unknown statement if-feature:f, since that prefix isn't declared"

  // The module c isn't supplied, so it may define anything.
  expect problem_in([module("a", "b:hint \{ odd:inner; } c:hint;"), library, part]) == "no problem"
}
