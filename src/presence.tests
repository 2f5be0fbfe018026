import ./samples { module, run }

test "a field needs every condition on its way into the tree" {
  library = module(
    "b",
    `
      feature parent; feature own; feature inner-use;
      container top { if-feature parent; }
      grouping inner { anyxml field { if-feature own; } }
      grouping outer { uses inner { if-feature inner-use; } }
      `,
  )
  user = module(
    "a",
    `
      feature augment; feature outer-use; feature refine;
      augment /b:top {
        if-feature augment;
        uses b:outer { if-feature outer-use; refine field { if-feature refine; } }
      }
      `,
  )
  needed = ["b:parent", "b:own", "b:inner-use", "a:augment", "a:outer-use", "a:refine"]
  expect run([library, user], needed.join(" ")).text.contains("field")

  left_out = needed[each(0..6)]
  expect not run([library, user], needed.filter(name => name != left_out).join(" ")).text
    .contains("field")
}

test "a condition on one use leaves another use alone" {
  body = `
    feature f;
    grouping g { container x; container y; }
    container one { uses g { refine x { if-feature f; } } }
    container two { uses g { if-feature f; } }
    container three { uses g { refine y { if-feature "not f"; } } }
    `
  expect run([module("a", body)]).text == """
    module: a
      +--rw one
      |  +--rw y
      +--rw two
      +--rw three
         +--rw x
         +--rw y
    """
}

test "an absent field takes its implied case along, unless something else is in it" {
  base = module("a", "feature f; choice c \{ container x \{ if-feature f; } }")
  expect run([base]).text == "module: a\n  +--rw (c)?"
  expect run([base, module("b", "augment /a:c/a:x \{ container y; }")]).text
    == "module: a\n  +--rw (c)?\n     +--:(x)\n        +--rw b:y"
}

test "a case that an absent augment implies stays absent, whatever is added to it" {
  expect run([
    module("a", "feature f; choice c; augment /c \{ if-feature f; container x; }"),
    module("b", "augment /a:c/a:x \{ container y; }"),
  ]).text == "module: a\n  +--rw (c)?"
}
