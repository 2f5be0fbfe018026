import ./modules { Source }
import ./report
import ./samples { module }

fn messages(sources: [Source], features: Str, import_only: [Text] = []) -> List<Text> {
  made = report.make(sources, [Source("list", features)], [], import_only)
  made.warnings.map(warning => warning.message)
}

fn warnings(body: Str) -> List<Text> { messages([module("a", "feature f; {body}")], "") }

test "a list that has lost a key gets a warning" {
  expect warnings("list l \{ key 'a:x y'; leaf x \{ type t; } leaf y \{ if-feature f; type t; } }")
    == ["/a:l is present, but its key y isn't"]
  expect warnings("list l \{ if-feature f; key x; leaf x \{ type t; } }").is_empty()
}

test "so does a choice that has lost its default case" {
  choice = "choice c \{ default k; case k; }"
  expect warnings(choice).is_empty()
  expect warnings(choice + "deviation /c/k \{ deviate not-supported; }")
    == ["/a:c is present, but its default k isn't"]
}

test "an implied default case is lost with its field" {
  choice = "choice source \{ default gnss; container gnss \{ if-feature '@'; } container ptp; }"
  lost: List<Text> = ["/a:source is present, but its default gnss isn't"]
  expect warnings(choice.replace("@", "f")) == lost

  kept = choice.replace("@", "not f")
  expect warnings(kept).is_empty()
  expect warnings(kept + "deviation /source/gnss/gnss \{ deviate not-supported; }") == lost
  expect warnings(choice.replace("@", "f") + "augment /source/gnss \{ anyxml fix; }").is_empty()
}

test "a default may be a case that another module added, but a key may not" {
  base = module("a", "feature f; choice c; list l \{ key k; }")
  device = module(
    "b",
    `
      augment /a:c { container x { if-feature a:f; } }
      augment /a:l { leaf k { type t; } }
      deviation /a:c { deviate add { default b:x; } }
      `,
  )
  no_key = "/a:l is present, but its key k isn't"
  expect messages([base, device], "a:f") == [no_key]
  expect messages([base, device], "") == ["/a:c is present, but its default x isn't", no_key]
}

test "another module's case doesn't stand in for a lost default of the same name" {
  base = module("a", "feature f; choice c \{ container x; }")
  device = module(
    "b",
    `
      augment /a:c { container x { if-feature a:f; } }
      deviation /a:c { deviate add { default b:x; } }
      `,
  )
  expect messages([base, device], "") == ["/a:c is present, but its default x isn't"]
}

type Standing = unwritten | absent | present

test "a deviated default gets a warning just when the very case that it names isn't there" {
  standings = [each(Standing.all), each(Standing.all), each(Standing.all)]
  var sources = List<Source>()
  for index, name in ["a", "b", "c"] {
    case = match standings[index] {
      :unwritten => ""
      :absent => "augment /a:c \{ case x \{ if-feature a:f; } }"
      :present => "augment /a:c \{ case x; }"
    }

    sources.push(module(name, if name == "a" { "feature f; choice c; {case}" } else { case }))
  }

  // The device's prefixes aren't the modules' own.
  named = each(0..3)
  prefix = ["b", "c", "p"][named]
  imports = "import a \{ prefix b; } import b \{ prefix c; } import c \{ prefix p; }"
  deviation = "deviation /b:c \{ deviate add \{ default {prefix}:x; } }"
  sources.push(Source("d.yang", "module d \{ prefix d; {imports} {deviation} }"))
  expect messages(sources, "").is_empty() == (standings[named] is :present)
}

test "a default in a grouping names a case in the module that uses it" {
  library = module("b", "grouping g \{ choice c \{ default b:x; case x; } }")
  expect messages([module("a", "uses b:g;"), library], "").is_empty()
}

test "an imported module's case isn't taken for the one that a default names" {
  added = "augment /a:c \{ case x; }"
  sources = [
    module("a", "choice c;"),
    module("b", added),
    module("c", "{added} deviation /a:c \{ deviate add \{ default x; } }"),
  ]
  expect messages(sources, "", import_only: ["b"]).is_empty()
}
