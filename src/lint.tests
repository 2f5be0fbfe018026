import server/scenarios { run_command }
import ./commands { printed, write_module }
import ./main { with_tool }
import ./modules { Source }
import ./samples { module, run, typed }

// Returns the warnings about a module whose feature f is off.
fn warnings_about(body: Str) -> List<Text> { run([module("a", "feature f; {body}")]).warnings }

test "a list that has lost a key gets a warning" {
  expect warnings_about(
    "list l \{ key 'a:x y'; leaf x \{ type t; } leaf y \{ if-feature f; type t; } }"
  ) == ["a.yang:2: /a:l is present, but its key y isn't"]
  expect warnings_about("list l \{ if-feature f; key x; leaf x \{ type t; } }").is_empty()
}

test "so does a choice that has lost its default case" {
  choice = "choice c \{ default k; case k; }"
  expect warnings_about(choice).is_empty()
  expect warnings_about(choice + "deviation /c/k \{ deviate not-supported; }")
    == ["a.yang:2: /a:c is present, but its default k isn't"]
}

test "an implied default case is lost with its field" {
  choice = "choice source \{ default gnss; container gnss \{ if-feature '@'; } container ptp; }"
  lost: List<Text> = ["a.yang:2: /a:source is present, but its default gnss isn't"]
  expect warnings_about(choice.replace("@", "f")) == lost

  kept = choice.replace("@", "not f")
  expect warnings_about(kept).is_empty()
  expect warnings_about(kept + "deviation /source/gnss/gnss \{ deviate not-supported; }") == lost
  expect warnings_about(choice.replace("@", "f") + "augment /source/gnss \{ anyxml fix; }")
    .is_empty()
}

test "a default may be a case that another module added, but a key may not" {
  base = module("a", "feature f; choice c; list l \{ key k; }")
  device = module(
    "b",
    `
      augment /a:c { container x { if-feature a:f; } }
      augment /a:l { leaf k { type t; } }
      deviation /a:c { deviate add { default b:x; } }
      `,
  )
  no_key = "a.yang:2: /a:l is present, but its key k isn't"
  expect run([base, device], "a:f").warnings == [no_key]
  expect run([base, device]).warnings
    == ["b.yang:4: /a:c is present, but its default x isn't", no_key]
}

test "another module's case doesn't stand in for a lost default of the same name" {
  base = module("a", "feature f; choice c \{ container x; }")
  device = module(
    "b",
    `
      augment /a:c { container x { if-feature a:f; } }
      deviation /a:c { deviate add { default b:x; } }
      `,
  )
  expect run([base, device]).warnings == ["b.yang:3: /a:c is present, but its default x isn't"]
}

type Standing = unwritten | absent | present

test "a deviated default gets a warning just when the very case that it names isn't there" {
  standings = [each(Standing.all), each(Standing.all), each(Standing.all)]
  var sources = List<Source>()
  for index, name in ["a", "b", "c"] {
    case = match standings[index] {
      :unwritten => ""
      :absent => "augment /a:c \{ case x \{ if-feature a:f; } }"
      :present => "augment /a:c \{ case x; }"
    }

    sources.push(module(name, if name == "a" { "feature f; choice c; {case}" } else { case }))
  }

  // The device's prefixes aren't the modules' own.
  named = each(0..3)
  prefix = ["b", "c", "p"][named]
  imports = "import a \{ prefix b; } import b \{ prefix c; } import c \{ prefix p; }"
  deviation = "deviation /b:c \{ deviate add \{ default {prefix}:x; } }"
  sources.push(Source("d.yang", "module d \{ prefix d; {imports} {deviation} }"))
  expect run(sources).warnings.is_empty() == (standings[named] is :present)
}

test "a default in a grouping names a case in the module that uses it" {
  library = module("b", "grouping g \{ choice c \{ default b:x; case x; } }")
  expect run([module("a", "uses b:g;"), library]).warnings.is_empty()
}

test "an imported module's case isn't taken for the one that a default names" {
  added = "augment /a:c \{ case x; }"
  sources = [
    module("a", "choice c;"),
    module("b", added),
    module("c", "{added} deviation /a:c \{ deviate add \{ default x; } }"),
  ]
  expect run(sources, import_only: ["b"]).warnings.is_empty()
}

const unmakeable = "is mandatory, but none of its fields is present"

test "a mandatory choice with no field left is printed with a warning" with scenarios {
  with_tool(() => {
    write_module("mgmt", `prefix m;`, [
      `feature ssh;`,
      `feature tls;`,
      `container listen { choice transport {`,
      `mandatory true;`,
      `leaf ssh-port { if-feature ssh; type uint16; }`,
      `case tls { leaf tls-port { if-feature tls; type uint16; } } } }`,
    ])
    warning = "/mgmt:listen/transport is mandatory, but none of its fields is present"
    expect run_command("mgmt.yang") == printed(
      "module: mgmt\n  +--rw listen\n     +--rw (transport)\n        +--:(tls)",
      stderr: "yangtree: mgmt.yang:6: warning: {warning}\n",
    )
    expect run_command("mgmt.yang -e mgmt:{each("ssh", "tls")}").stderr == ""
  })
}

test "a mandatory choice gets a warning if it's left with only cases and choices, or nothing" {
  inside = each(
    "",
    "anyxml x \{ if-feature f; }",
    "case k \{ anyxml x \{ if-feature f; } }",
    "case k \{ if-feature f; anyxml x; }",
    "choice inner \{ case k \{ choice deeper \{ anyxml x \{ if-feature f; } } } }",
  )
  expect warnings_about("choice c \{ mandatory true; {inside} }") == ["a.yang:2: /a:c {unmakeable}"]
  expect warnings_about(
    "choice c \{ {each("", "mandatory false;", "mandatory true; if-feature f;")} {inside} }"
  ).is_empty()
}

test "any other node is a field, however deep it is among cases and choices" {
  field = each("container x;", "list x;", "anydata x;", "anyxml x;", "leaf-list x \{ type t; }")
  around = each("@", "case k \{ @ }", "choice inner \{ case k \{ choice deeper \{ @ } } }")
  expect warnings_about("choice c \{ mandatory true; case empty; {around.replace("@", field)} }")
    .is_empty()
}

test "each choice is judged by its own fields, and only if it's present" {
  inner = "choice inner \{ mandatory true; anyxml x \{ if-feature f; } }"
  expect warnings_about("choice c \{ mandatory true; case k \{ {inner} anyxml y; } }")
    == ["a.yang:2: /a:c/k/inner {unmakeable}"]
  expect warnings_about("choice c \{ mandatory true; case k \{ {inner} } }")
    == ["a.yang:2: /a:c {unmakeable}", "a.yang:2: /a:c/k/inner {unmakeable}"]
  expect warnings_about("rpc r \{ input \{ {inner} } }")
    == ["a.yang:2: /a:r/input/inner {unmakeable}"]
  expect warnings_about("container p \{ if-feature f; {inner} }").is_empty()
}

test "a deviation or --import-only can take a mandatory choice's last field" {
  sources = [
    module("a", "choice c \{ mandatory true; }"),
    module("b", "augment /a:c \{ anyxml x; }"),
  ]
  removal = module("c", "deviation /a:c/b:x/b:x \{ deviate not-supported; }")
  expect run(sources).warnings.is_empty()
  expect run(sources + [removal]).warnings == ["a.yang:2: /a:c {unmakeable}"]
  expect run(sources + [removal], import_only: ["c"]).warnings.is_empty()
  expect run(sources, import_only: ["b"]).warnings == ["a.yang:2: /a:c {unmakeable}"]
  expect run(sources, import_only: ["a"]).warnings.is_empty()
}

test "the warning is at the mandatory that stands after refines and deviations" {
  base = module(
    "a",
    `
      grouping required { choice c {
        mandatory true; } }
      grouping optional { choice c; }
      container kept { uses required; }
      container relaxed { uses required { refine c { mandatory false; } } }
      container refined { uses optional { refine c {
        mandatory true; } } }
      container deleted { uses required; }
      container replaced { uses optional { refine c { mandatory true; } } }
      container added { uses optional; }
      `,
  )
  device = module(
    "b",
    `
      deviation /a:deleted/a:c { deviate delete { mandatory true; } }
      deviation /a:replaced/a:c { deviate replace { mandatory false; } }
      deviation /a:added/a:c { deviate add {
        mandatory true; } }
      `,
  )
  expect run([base, device]).warnings == [
    "a.yang:3: /a:kept/c {unmakeable}",
    "a.yang:8: /a:refined/c {unmakeable}",
    "b.yang:5: /a:added/c {unmakeable}",
  ]
}

// Says which of these defaults get a warning, in a leaf-list of this type.
fn stranded(written: Str, defaults: Str) -> Text {
  statements = defaults.words().map(value => "default {value};").join(" ")
  typed([module("a", "feature f; leaf-list x \{ type {written} {statements} }")])
    .filter_map(line => line.strip_prefix("a.yang:2: /a:x doesn't accept its default "))
    .join(" ")
}

test "a plain decimal default has to be in the range that's shown" {
  expect stranded(`int8 { range "-5..-1 | 3 | 7..9"; }`, "-6 -5 -1 0 2 3 +3 4 7 9 +10")
    == "-6 0 2 4 +10"
  expect stranded(`decimal64 { range "0..23.5"; }`, "-0.1 -0.0 3 23.50 23.51 030")
    == "-0.1 23.51 030"
  expect stranded(
    `uint64 { range "0..18446744073709551614"; }`,
    "18446744073709551614 18446744073709551615",
  ) == "18446744073709551615"
  expect stranded(`b:port { range "1024..max"; }`, "80 1024 99999") == "80"
  expect stranded(`uint8 { range "1..9"; }`, "0x10 011 1e3 12. .5 ten - ''") == ""
}

test "a min or max that stays is an integer type's own limit, and is otherwise unknown" {
  expect stranded(`uint8 { range "1..max"; }`, "0 1 255 256") == "0 256"
  expect stranded(`int8 { range "min | 0 | max"; }`, "-128 -127 0 126 127") == "-127 126"
  expect stranded(`decimal64 { range "min..0 | max"; }`, "-1000 1000") == ""
}

test "an enumeration's default has to be listed, and other types aren't checked" {
  values = `{ enum p; enum q { if-feature f; } }`
  expect stranded("{each("enumeration", "b:t")} {values}", "p q r 'x,y'") == `q r "x,y"`
  expect stranded("union \{ type enumeration {values} type int8 \{ range 1; } }", "q 2") == ""
  expect stranded(each("uint8;", `string { length 1; }`, `bits { bit p; }`), "300") == ""
}

test "an inherited default is blamed at its own statement, for each field that strands it" {
  body = """
    typedef t \{ type int8;
    default 9; }
    grouping g \{ leaf x \{ type t \{ range 0..5; } } }
    container p \{ uses g; } container q \{ uses g \{ refine x \{ mandatory true; } } }
    container r \{ uses g \{ refine x \{ default 5; } } } container s \{ uses g; }
    """
  expect typed([module("a", body)]).last_items(3) == [
    "x: int8 (0..5) = 9",
    "a.yang:3: /a:p/x doesn't accept its default 9",
    "a.yang:3: /a:s/x doesn't accept its default 9",
  ]
}
