import ./modules { Source }
import ./samples { drawn, module }

pub fn models() -> List<Source> {
  [
    module(
      "a",
      `
        feature beams; feature mimo { if-feature beams; } feature legacy;
        grouping tx { leaf power { type int8; default 10; units dBm; } }
        grouping spare { leaf gain { type int8; } }
        container radio { config false; when "../on"; if-feature "not legacy"; }
        `,
    ),
    module(
      "b",
      `
        augment /a:radio {
          if-feature a:mimo;
          container beam { uses a:tx {
            refine power { default 20; } } }
        }
        `,
    ),
    module(
      "c",
      `
        deviation /a:radio/b:beam/b:power {
          deviate replace { type int8 { range 0..23; } }
          deviate delete { units dBm; }
        }
        `,
    ),
  ]
}

test "a present field is traced to its definition, with each change on the way" {
  expect drawn(models(), "a:mimo a:beams", explain: "/radio/beam/power") == """
    /a:radio/b:beam/power is present
      defined as leaf power (a.yang:3)
      brought in by uses a:tx (b.yang:4)
      brought in by augment /a:radio (b.yang:2)
      its ancestor /a:radio meets if-feature "not legacy" (a.yang:5)
      its ancestor /a:radio/b:beam meets if-feature "a:mimo" (on augment /a:radio, b.yang:3)
      default 20 (b.yang:5)
      type int8 (0..23) (c.yang:3)
      its ancestor /a:radio has when ../on (a.yang:5)
      read-only, because its ancestor /a:radio has config false (a.yang:5)
      default was refined from 10 to 20 (b.yang:5)
      type was deviated from int8 to int8 (0..23) (c.yang:3)
      units was deviated from dBm to (not set) (c.yang:4)
    """
}

test "an absent field gets every reason, down to the feature that's missing" {
  device =
    module("d", "deviation /a:radio/b:beam \{ description 'No\n  array.'; deviate not-supported; }")
  expect drawn(models() + [device], "a:mimo a:legacy", explain: "beam") == """
    /a:radio/b:beam is absent
      because its ancestor /a:radio needs if-feature "not legacy" (a.yang:5)
        a:legacy is supported
      because it needs if-feature "a:mimo" (on augment /a:radio, b.yang:3)
        a:mimo is listed, but needs "beams" (a.yang:2)
        a:beams isn't in the device's feature list
      because it is declared not supported, by the deviation at d.yang:2
        "No array."
      defined as container beam (b.yang:4)
      brought in by augment /a:radio (b.yang:2)
    """
}

test "each field that a name fits is explained" {
  expect drawn([module("a", "anyxml x; rpc r \{ output \{ anyxml x; } }")], explain: "x") == """
    /a:x is present
      defined as anyxml x (a.yang:2)

    /a:r/output/x is present
      defined as anyxml x (a.yang:2)
    """
}

test "a path that no module defines gets pointers to the name" {
  expect drawn(models(), explain: "/radio/power") == """
    /radio/power isn't defined
      no supplied module puts power in /a:radio
      that name is defined at /a:radio/b:beam/power
    """
  expect drawn(models(), explain: "a:gain") == """
    a:gain isn't defined
      no supplied module puts a:gain in the tree
      leaf gain (a.yang:4) is in a grouping that the tree never uses
    """
  expect drawn(models(), explain: "/noise")
    == "/noise isn't defined\n  no supplied module puts noise at the top level"
}

test "an input that the tree leaves out says why" {
  body = "feature f; rpc r;\naugment /r/input \{ if-feature f; anyxml x; }"
  expect drawn([module("a", body)], explain: "/r/input") == """
    /a:r/input is present
      left out of the tree, because it's only implied and holds nothing
      implied by rpc r (a.yang:2)
    """
}

test "what's set aside is named by file and then line, between the changes and what's accepted" {
  theirs = "deviation /a:x \{ deviate replace \{ default 2; } }"
  sources = [
    module("a", "grouping g \{ leaf x \{ type int8; } } uses g \{ refine x \{ default 1; } }"),
    Source("z.yang", module("b", theirs).contents),
    module("c", "{theirs} {theirs}{"\n".repeat(8)}{theirs}"),
    module("d", theirs),
  ]
  expect drawn(sources, explain: "x", prefer: "d", shows_types: true) == """
    /a:x is present
      defined as leaf x (a.yang:2)
      brought in by uses g (a.yang:2)
      type int8 (a.yang:2)
      default 2 (d.yang:2)
      default was refined from (not set) to 1 (a.yang:2)
      default was deviated from 1 to 2 (d.yang:2)
      the deviation at c.yang:2 was set aside by --prefer
      the deviation at c.yang:2 was set aside by --prefer
      the deviation at c.yang:10 was set aside by --prefer
      the deviation at z.yang:2 was set aside by --prefer
      accepts int8 = 2
    """
}

// Explains x once b, c and then d have deviated it in these ways, with d preferred.
fn explained_after(deviates: [Str]) -> Text {
  sources = List.filled_by(3, at => module("bcd"[at..=at], "deviation /a:x \{\n{deviates[at]} }"))
  drawn([module("a", "anyxml x;")] + sources, explain: "x", prefer: "d")
}

test "a not-supported that stands is a reason, and only what comes with it is set aside" {
  (remove, change) = ("deviate not-supported;", "deviate add \{ config false; }")
  expect explained_after([remove, "{remove} {change}", "deviate add \{ config true; }"]) == """
    /a:x is absent
      because it is declared not supported, by the deviation at b.yang:2
      because it is declared not supported, by the deviation at c.yang:2
      defined as anyxml x (a.yang:2)
      config was deviated from (not set) to true (d.yang:3)
      the deviation at c.yang:2 was set aside by --prefer
    """
}

test "a preferred not-supported sets aside all but a config, even a not-supported" {
  remove = "deviate not-supported;"
  expect explained_after([remove, "deviate add \{ config false; must m; }", remove]) == """
    /a:x is absent
      because it is declared not supported, by the deviation at d.yang:2
      defined as anyxml x (a.yang:2)
      config was deviated from (not set) to false (c.yang:3)
      the deviation at b.yang:2 was set aside by --prefer
      the deviation at c.yang:2 was set aside by --prefer
    """
}

test "what's set aside on an implied case is named for its field, since its path means that" {
  remove = "deviation /a:pick/a:x \{ deviate not-supported; }"
  sources = [
    module("a", "choice pick \{ anyxml x; } augment /pick/x \{ anyxml y; }"),
    module("b", remove),
    module("c", remove),
  ]
  expect drawn(sources, explain: "/pick/x", prefer: "c") == """
    /a:pick/x/x is absent
      because its ancestor /a:pick/x is declared not supported, by the deviation at c.yang:2
      defined as anyxml x (a.yang:2)
      the deviation at b.yang:2 was set aside by --prefer
    """
  expect not drawn(sources, explain: each("y", "pick"), prefer: "c").contains("set aside")
}
