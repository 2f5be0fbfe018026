import ./samples { drawn, module, submodule }

test "a field needs every condition on its way into the tree" {
  library = module(
    "b",
    `
      feature parent; feature own; feature inner-use;
      container top { if-feature parent; }
      grouping inner { anyxml field { if-feature own; } }
      grouping outer { uses inner { if-feature inner-use; } }
      `,
  )
  user = module(
    "a",
    `
      feature augment; feature outer-use; feature refine;
      augment /b:top {
        if-feature augment;
        uses b:outer { if-feature outer-use; refine field { if-feature refine; } }
      }
      `,
  )
  needed = ["b:parent", "b:own", "b:inner-use", "a:augment", "a:outer-use", "a:refine"]
  expect drawn([library, user], needed.join(" ")).contains("field")

  left_out = needed[each(0..6)]
  expect not drawn([library, user], needed.filter(name => name != left_out).join(" "))
    .contains("field")
}

test "a condition on one use leaves another use alone" {
  body = `
    feature f;
    grouping g { container x; container y; }
    container one { uses g { refine x { if-feature f; } } }
    container two { uses g { if-feature f; } }
    container three { uses g { refine y { if-feature "not f"; } } }
    `
  expect drawn([module("a", body)]) == """
    module: a
      +--rw one
      |  +--rw y
      +--rw two
      +--rw three
         +--rw x
         +--rw y
    """
}

test "an absent field takes its implied case along, unless something else is in it" {
  base = module("a", "feature f; choice c \{ container x \{ if-feature f; } }")
  expect drawn([base]) == "module: a\n  +--rw (c)?"
  expect drawn([base, module("b", "augment /a:c/a:x \{ container y; }")])
    == "module: a\n  +--rw (c)?\n     +--:(x)\n        +--rw b:y"
}

test "a case that an absent augment implies stays absent, whatever is added to it" {
  expect drawn([
    module("a", "feature f; choice c; augment /c \{ if-feature f; container x; }"),
    module("b", "augment /a:c/a:x \{ container y; }"),
  ]) == "module: a\n  +--rw (c)?"
}

test "a module that's only imported lends its groupings, but has no nodes of its own" {
  library = module(
    "b",
    `
      include s; feature f;
      grouping g { container x { if-feature f; } uses inner { augment y { container z; } } }
      container own; rpc r; notification n; uses a:lent;
      augment /a:top { container added; }
      `,
  )
  part = submodule("s", "b", "grouping inner \{ container y; } container spare;")
  user = module("a", "grouping lent \{ container l; } container top \{ uses b:g; }")
  expect drawn([user, library, part], "b:f", import_only: "b") == """
    module: a
      +--rw top
         +--rw x
         +--rw y
            +--rw z
    """
  expect drawn([user, library, part], import_only: "b")
    == "module: a\n  +--rw top\n     +--rw y\n        +--rw z"
  expect drawn([user, library, part], "b:f", import_only: "a b") == ""
}

test "what's added to an imported module's node, or changed there, is absent with it" {
  expect drawn(
    [
      module("a", "container top;"),
      module("b", "container own; augment /a:top \{ container added; }"),
      module(
        "c",
        `
          augment /b:own { container x; }
          augment /a:top/b:added { container y; }
          deviation /b:own { deviate add { config false; } }
          `,
      ),
    ],
    import_only: "b",
  ) == "module: a\n  +--rw top"
}

test "an imported module's nodes still have to expand" {
  (body, problem) = each(
    ("container x \{ uses a:g; }", "the module a wasn't supplied"),
    ("container x \{ if-feature f; }", "b has no feature named f"),
    ("augment /x \{ container y; }", "the top level has no b:x"),
  )
  expect drawn([module("b", body)], import_only: "b") == "b.yang:2: {problem}"
}
