import ./expand
import ./modules { Source }
import ./samples { module }

fn found(path: Str) -> Text {
  all = modules.load([
    module(
      "a",
      "list cell \{ anyxml x; choice mode \{ case tdd \{ anyxml slots; } anyxml fdd; } } anyxml x;",
    ),
    Source(
      "vendor.yang",
      "module vendor \{ prefix v; import a \{ prefix a; } augment /a:cell \{ anyxml x; } }",
    ),
  ])
  tree = expand.expand(all)
  match find(tree, all, parse(path) else return "malformed") {
    :found(ids) => ids.map(id => tree.path(id)).join(" ")
    :stuck(missing, reached) =>
      "no {missing.name} in [{reached.map(id => tree.path(id)).join(" ")}]"
  }
}

test "a step may name its module, by name or by prefix" {
  expect found("/cell/x") == "/a:cell/x /a:cell/vendor:x"
  expect found("/a:cell/a:x") == "/a:cell/x"
  expect found(each("/a:cell/vendor:x", "/cell/v:x")) == "/a:cell/vendor:x"
}

test "a path without a leading slash starts anywhere" {
  expect found("/x") == "/a:x"
  expect found("x") == "/a:cell/x /a:x /a:cell/vendor:x"
  expect found("tdd/slots") == "/a:cell/mode/tdd/slots"
}

test "choices, cases and list keys may be left out" {
  expect found(each("/cell/slots", "/cell/mode/tdd/slots", "/cell/tdd/slots"))
    == "/a:cell/mode/tdd/slots"
  expect found(each("/cell/fdd", "/cell/mode/fdd/fdd", "fdd")) == "/a:cell/mode/fdd/fdd"
  expect found(`/cell[id='1/]'][n="'"]/mode`) == "/a:cell/mode"
}

test "a path that leads nowhere says how far it got" {
  expect found("/slots") == "no slots in []"
  expect found("/cell/gain/x") == "no gain in [/a:cell]"
  expect found("/v:cell") == "no cell in []"
  expect found(each("", "/", "/cell/", "a b", ":x", "a:b:c", "/cell[id")) == "malformed"
}
