import ./samples { module, refusal, typed }

const modes = `
  feature f;
  feature g;
  typedef far { type enumeration { enum p; enum q { if-feature f; } enum "r, s"; enum t; } }
  typedef near { type far { enum "r, s"; enum q { if-feature g; } enum p; } }
  `

test "the nearest list is shown in its order, less the values whose conditions fail" {
  (features, shown) =
    each(("", `"r, s", p`), ("a:f", `"r, s", p`), ("a:g", `"r, s", p`), ("a:f a:g", `"r, s", q, p`))
  body = modes + `leaf x { type near; }`
  expect typed([module("a", body)], features) == ["x: enumeration ({shown})"]

  as_bits = body.replace("enumeration", "bits").replace("enum ", "bit ")
  expect typed([module("a", as_bits)], features) == ["x: bits ({shown})"]
}

test "a list may end up empty" {
  body = `leaf x { type near { enum q; } } leaf y { type enumeration; } leaf z { type bits; }`
  expect typed([module("a", modes + body)])
    == ["x: enumeration ()", "y: enumeration ()", "z: bits ()"]
}

test "a value's if-feature is read where it's written" {
  sources = [
    module("a", modes),
    module("b", `feature f; leaf x { type a:far { enum p { if-feature f; } enum q; } }`),
  ]
  expect typed(sources, "a:f") == ["x: enumeration (q)"]
  expect typed(sources, "b:f") == ["x: enumeration (p)"]
}

test "a wrong if-feature is a mistake, even on a value that's left out anyway" {
  (condition, problem) = each(
    ("h", "a has no feature named h"),
    ("b:f", "the module b wasn't supplied"),
    ("'f or'", "this if-feature has nothing where it needs a feature"),
  )
  body = `feature f; feature shown; leaf x { if-feature shown; type t { enum p; } }`
    + "typedef t \{ type enumeration \{ enum p; enum q \{ if-feature f;\nif-feature {condition}; } } }"
  expect refusal(() => typed([module("a", body)], "a:shown")) == "a.yang:3: {problem}"
  expect typed([module("a", body)]) == []
}

test "the values found before a missing module are shown" {
  keyword = each("enum", "bit")
  body = "feature f; leaf x \{ type b:t \{ {keyword} p; {keyword} q \{ if-feature f; } } }"
  expect typed([module("a", body)])[0] == "x: b:t (p)"
}
