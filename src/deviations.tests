// Tests what one module's deviations do. Agreement, --prefer and --import-only have their own
// files.
import ./modules { Source }
import ./samples { module, run }

// The module a, which uses one grouping twice and refines its power in the first use.
pub fn base() -> Source {
  module(
    "a",
    `
      feature f;
      grouping g { leaf power { type int8; default 10; must "a"; } }
      container one { uses g { refine power { default 20; } } }
      container two { uses g; }
      container extra { if-feature f; anyxml x; }
      `,
  )
}

pub fn on_power(name: Str, deviates: Str) -> Source {
  module(name, "deviation /a:one/a:power \{ {deviates} }")
}

// Returns the line for /one/power, or else the problem.
pub fn power_line(deviations: [Source], preferred: [Text] = []) -> Text {
  answer = run([base()] + deviations, preferred: preferred) catch problem { return "{problem}" }
  answer.text.lines()[2].trim_chars(ascii_set(" |"))
}

test "an unsupported node goes, with all that's under it or added to it" {
  device = module(
    "b",
    `
      augment /a:one { anyxml added; }
      deviation /a:one { deviate not-supported; }
      deviation /a:extra/a:x { deviate not-supported; }
      `,
  )
  rest = "module: a\n  +--rw two\n  |  +--rw power?   int8 = 10\n  +--rw extra"
  expect run([base(), device], "a:f").text == rest
  expect run([base(), device]).text == "module: a\n  +--rw two\n     +--rw power?   int8 = 10"
}

test "a deviation overrides a refine, in that use alone" {
  expect run([
    base(),
    on_power("b", "deviate replace \{ type uint8 \{ range 0..9; } default 5; }"),
  ]).text == """
    module: a
      +--rw one
      |  +--rw power?   uint8 (0..9) = 5
      +--rw two
         +--rw power?   int8 = 10
    """
}

test "properties are added and deleted" {
  expect power_line([
    on_power("b", "deviate delete \{ default 20; must a; } deviate add \{ mandatory true; }"),
  ]) == "+--rw power   int8"
  expect power_line([on_power("b", "deviate {each("add", "replace")} \{ config false; }")])
    == "+--ro power?   int8 = 20"
  expect run([
    module(
      "a",
      `
        leaf-list l { type t; default 1; default 2; }
        deviation /l { deviate add { default 3; } deviate delete { default 1; } }
        `,
    ),
  ]).text == "module: a\n  +--rw l*   t = 2, 3"
}

test "a deviation that doesn't match the model is refused" {
  expect power_line([on_power("b", "deviate add \{ default 5; }")])
    == "b.yang:2: power already has this default, at a.yang:4, so use deviate replace"
  expect power_line([on_power("b", "deviate delete \{ default 10; }")])
    == "b.yang:2: power has no default 10 to delete"
  expect power_line([on_power("b", "deviate delete \{ type int8; }")])
    == "b.yang:2: a type can be replaced, but not deleted"
  expect power_line([on_power("b", "deviate add \{ max-elements 2; }")])
    == "b.yang:2: the leaf power can't have max-elements"
  expect power_line([on_power("b", "deviate not-supported \{ default 20; }")])
    == "b.yang:2: default isn't allowed in deviate not-supported"
  expect power_line([on_power("b", "deviate remove;")])
    == "b.yang:2: deviate takes not-supported, add, replace or delete"
  expect power_line([module("b", "deviation /a:one/a:gain \{ deviate not-supported; }")])
    == "b.yang:2: /a:one has no a:gain"
}

test "a malformed deviate is at fault, and not a sound one that differs from it" {
  sound = on_power("c", "deviate replace \{ default 1; }")
  expect power_line([on_power("b", "deviate repalce \{ default 1; }"), sound])
    == "b.yang:2: deviate takes not-supported, add, replace or delete"
  expect power_line([on_power("b", "deviate not-supported \{ default 1; }"), sound])
    == "b.yang:2: default isn't allowed in deviate not-supported"
}
