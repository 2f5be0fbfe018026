import ./modules { Source }
import ./report
import ./samples { module }

fn messages(sources: [Source], features: Str) -> List<Text> {
  made = report.make(sources, [Source("list", features)], [])
  made.warnings.map(warning => warning.message)
}

fn warnings(body: Str) -> List<Text> { messages([module("a", "feature f; {body}")], "") }

test "a list that has lost a key gets a warning" {
  expect warnings("list l \{ key 'a:x y'; leaf x \{ type t; } leaf y \{ if-feature f; type t; } }")
    == ["/a:l is present, but its key y isn't"]
  expect warnings("list l \{ if-feature f; key x; leaf x \{ type t; } }").is_empty()
}

test "so does a choice that has lost its default case" {
  choice = "choice c \{ default k; case k; }"
  expect warnings(choice).is_empty()
  expect warnings(choice + "deviation /c/k \{ deviate not-supported; }")
    == ["/a:c is present, but its default k isn't"]
}

test "an implied default case is lost with its field" {
  choice = "choice source \{ default gnss; container gnss \{ if-feature '@'; } container ptp; }"
  lost: List<Text> = ["/a:source is present, but its default gnss isn't"]
  expect warnings(choice.replace("@", "f")) == lost

  kept = choice.replace("@", "not f")
  expect warnings(kept).is_empty()
  expect warnings(kept + "deviation /source/gnss/gnss \{ deviate not-supported; }") == lost
  expect warnings(choice.replace("@", "f") + "augment /source/gnss \{ anyxml fix; }").is_empty()
}

test "a default may be a case that another module added, but a key may not" {
  base = module("a", "feature f; choice c; list l \{ key k; }")
  device = module(
    "b",
    `
      augment /a:c { container x { if-feature a:f; } }
      augment /a:l { leaf k { type t; } }
      deviation /a:c { deviate add { default b:x; } }
      `,
  )
  no_key = "/a:l is present, but its key k isn't"
  expect messages([base, device], "a:f") == [no_key]
  expect messages([base, device], "") == ["/a:c is present, but its default x isn't", no_key]
}

test "another module's case doesn't stand in for a lost default of the same name" {
  base = module("a", "feature f; choice c \{ container x; }")
  device = module(
    "b",
    `
      augment /a:c { container x { if-feature a:f; } }
      deviation /a:c { deviate add { default b:x; } }
      `,
  )
  expect messages([base, device], "") == ["/a:c is present, but its default x isn't"]
}
