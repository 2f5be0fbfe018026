import ./samples { module, refusal, run, submodule, typed }

test "a built-in type is itself, even if a typedef has its name" {
  name = each(
    "binary",
    "boolean",
    "decimal64",
    "empty",
    "instance-identifier",
    "string",
    "int8",
    "int16",
    "int32",
    "int64",
    "uint8",
    "uint16",
    "uint32",
    "uint64",
  )
  body = "typedef {name} \{ type boolean; } leaf x \{ type {name}; } leaf y \{ type a:{name}; }"
  expect typed([module("a", body)]) == ["x: {name}", "y: boolean"]
}

test "typedefs are followed across modules and submodules, even imported ones" {
  sources = [
    module("a", `typedef t { type b:t; } leaf-list x { type t; }`),
    module("b", `include s; typedef t { type u; } typedef v { type int8; }`),
    submodule("s", "b", `typedef u { type own:v; }`),
  ]
  expect typed(sources, import_only: each([], ["b"])) == ["x: int8"]
}

test "a name means the nearest typedef around where it's written" {
  body = `
    typedef t { type int8; }
    typedef outer { type t; }
    grouping g { leaf in-grouping { type t; } container box; }
    container p {
      leaf before { type t; }
      typedef t { type int16; }
      leaf prefixed { type a:t; }
      leaf foreign { type b:t; }
      leaf indirect { type outer; }
      uses g { augment box { leaf in-use { type t; } } }
      container q { typedef t { type int32; } leaf inner { type t; } }
      leaf deviated { type t; }
    }
    leaf beside { type t; }
    `
  other = `
    typedef t { type string; }
    augment /a:p { leaf added { type t; } }
    deviation /a:p/a:deviated { deviate replace { type t; } }
    `
  expect typed([module("a", body), module("b", other)]) == [
    "before: int16",
    "prefixed: int16",
    "foreign: string",
    "indirect: int8",
    "in-grouping: int8",
    "in-use: int16",
    "inner: int32",
    "deviated: string",
    "b:added: string",
    "beside: int8",
  ]
}

test "following stops at a module that wasn't supplied, with one warning for it" {
  body = `
    typedef t { type b:far; }
    leaf x { type t; }
    leaf y { type b:other; }
    leaf z { type c:t; }
    `
  expect typed([module("a", body.trim())]) == [
    "x: b:far",
    "y: b:other",
    "z: c:t",
    "a.yang:2: types aren't followed into b, because it wasn't supplied",
    "a.yang:5: types aren't followed into c, because it wasn't supplied",
  ]
}

test "a wrong typedef is a mistake only if a present field's type is followed to it" {
  (wrong, problem) = each(
    ("", "a.yang:2: a has no typedef named t"),
    (`container p { typedef t { type int8; } }`, "a.yang:2: a has no typedef named t"),
    (`typedef t { type b:t; }`, "a.yang:3: b has no typedef named t"),
    (`typedef t { type z:t; }`, "a.yang:3: unknown prefix z"),
    (`typedef t;`, "a.yang:3: this typedef has no type"),
    (`typedef t { type t; }`, "a.yang:3: the typedef t ends up using itself"),
    (
      "typedef t \{ type u; }\ntypedef u \{ type t; }",
      "a.yang:4: the typedef t ends up using itself",
    ),
    (
      "typedef t \{ type int8; }\ntypedef t \{ type int8; }",
      "a.yang:4: t is already defined at a.yang:3",
    ),
  )
  sources = [module("a", "feature f; leaf x \{ if-feature f; type t; }\n{wrong}"), module("b", "")]
  expect refusal(() => typed(sources, "a:f")) == problem
  expect typed(sources) == []
  expect typed(sources, "a:f", import_only: ["a"]) == []
  expect run(sources, "a:f").text.starts_with("module: a\n  +--rw x?   t")
}
