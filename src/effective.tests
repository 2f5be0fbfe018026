import ./samples { module, refusal, run, typed }

const levels = `
  typedef far { type int8; units dBm; default 1; }
  typedef near { type far; default 2; }
  `

test "units and defaults are the field's own, or else the nearest typedef's" {
  body = `
    typedef timer { type b:ticks; units "1/100
      s"; default "very long"; }
    leaf far { type far; }
    leaf near { type near; }
    leaf own { type near; units dB; default 3; }
    leaf-list several { type near; default 4; default 5; }
    leaf timer { type timer; }
    `
  expect typed([module("a", levels + body)]).first_items(5) == [
    "far: int8 [dBm] = 1",
    "near: int8 [dBm] = 2",
    "own: int8 [dB] = 3",
    "several: int8 [dBm] = 4, 5",
    `timer: b:ticks [1/100 s] = "very long"`,
  ]
}

test "a field that has to be given inherits no default, but keeps its own" {
  (body, is_required) = each(
    (`leaf x { type near; mandatory true; @ }`, true),
    (`leaf x { type near; mandatory false; @ }`, false),
    (`list l { key a:x; leaf x { type near; @ } }`, true),
    (`list l { key x; container p { leaf x { type near; @ } } }`, false),
    (`leaf-list x { type near; min-elements 1; @ }`, true),
    (`leaf-list x { type near; min-elements 100000000000000000000; @ }`, true),
    (`leaf-list x { type near; min-elements 00; @ }`, false),
  )
  expect typed([module("a", levels + body.replace("@", ""))])[0]
    == if is_required { "x: int8 [dBm]" } else { "x: int8 [dBm] = 2" }
  expect typed([module("a", levels + body.replace("@", "default 3;"))])[0] == "x: int8 [dBm] = 3"
}

test "refines and deviations decide what's inherited" {
  body = `
    grouping g { leaf x { type near; } }
    container p { uses g { refine x { mandatory true; } } }
    container q { uses g; }
    leaf y { type near; units dB; default 3; }
    leaf z { type near; }
    `
  device = `
    deviation /a:y { deviate delete { units dB; default 3; } }
    deviation /a:z { deviate replace { type string; } }
    `
  expect typed([module("a", levels + body), module("b", device)])
    == ["x: int8 [dBm]", "x: int8 [dBm] = 2", "y: int8 [dBm] = 2", "z: string"]
}

test "a row keeps its other marks" {
  body = `list l { key x; leaf x { type far; } leaf y { type far; when "../x"; } anydata z; }`
  expect run([module("a", levels + body)], shows_types: true).text == """
    module: a
      +--rw l* [x]
         +--rw x    int8 [dBm]
         +--rw y?   int8 [dBm] = 1 \{when}
         +--rw z?   <anydata>
    """
}

test "a union shows each member, but takes no units or default from one" {
  body = `
    typedef either { type union { type near { range 1..5; } type far; } units dB; default 7; }
    leaf x { type union { type far; type either; type enumeration { enum auto; } type b:t; } }
    leaf y { type either; }
    `
  expect typed([module("a", levels.trim() + body)]) == [
    "x: union (int8, union (int8 (1..5), int8), enumeration (auto), b:t)",
    "y: union (int8 (1..5), int8) [dB] = 7",
    "a.yang:4: types aren't followed into b, because it wasn't supplied",
  ]
}

test "a union can't hold itself, however indirectly" {
  body = """
    leaf x \{ type t; } typedef t \{ type union \{ type int8; type union \{
    type u; } } } typedef u \{ type a:t; }
    """
  expect refusal(() => typed([module("a", body)])) == "a.yang:3: the typedef u ends up using itself"
}

test "a leafref shows its path, and takes nothing from its target" {
  body = `
    typedef link { type leafref { path "/l[k = current()/../k]
      /x"; } default 9; }
    leaf x { type near; }
    leaf y { type leafref { path ../x; } }
    leaf z { type link { require-instance false; } }
    `
  expect typed([module("a", levels + body)])
    == ["x: int8 [dBm] = 2", "y: -> ../x", "z: -> /l[k = current()/../k] /x = 9"]
}
