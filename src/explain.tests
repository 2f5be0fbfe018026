import server/scenarios { CommandResult, run_command }
import ./commands { printed, write_module }
import ./main { with_tool }
import ./modules { Source }
import ./samples { module, run }

pub fn models() -> List<Source> {
  [
    module(
      "a",
      `
        feature beams; feature mimo { if-feature beams; } feature legacy;
        grouping tx { leaf power { type int8; default 10; units dBm; } }
        grouping spare { leaf gain { type int8; } }
        container radio { config false; when "../on"; if-feature "not legacy"; }
        `,
    ),
    module(
      "b",
      `
        augment /a:radio {
          if-feature a:mimo;
          container beam { uses a:tx {
            refine power { default 20; } } }
        }
        `,
    ),
    module(
      "c",
      `
        deviation /a:radio/b:beam/b:power {
          deviate replace { type int8 { range 0..23; } }
          deviate delete { units dBm; }
        }
        `,
    ),
  ]
}

test "a present field is traced to its definition, with each change on the way" {
  expect run(models(), "a:mimo a:beams", explain: ["/radio/beam/power"]).text == """
    /a:radio/b:beam/power is present
      defined as leaf power (a.yang:3)
      brought in by uses a:tx (b.yang:4)
      brought in by augment /a:radio (b.yang:2)
      its ancestor /a:radio meets if-feature "not legacy" (a.yang:5)
      its ancestor /a:radio/b:beam meets if-feature "a:mimo" (on augment /a:radio, b.yang:3)
      default 20 (b.yang:5)
      type int8 (0..23) (c.yang:3)
      its ancestor /a:radio has when ../on (a.yang:5)
      read-only, because its ancestor /a:radio has config false (a.yang:5)
      default was refined from 10 to 20 (b.yang:5)
      type was deviated from int8 to int8 (0..23) (c.yang:3)
      units was deviated from dBm to (not set) (c.yang:4)
    """
}

test "an absent field gets every reason, down to the feature that's missing" {
  device =
    module("d", "deviation /a:radio/b:beam \{ description 'No\n  array.'; deviate not-supported; }")
  expect run(models() + [device], "a:mimo a:legacy", explain: ["beam"]).text == """
    /a:radio/b:beam is absent
      because its ancestor /a:radio needs if-feature "not legacy" (a.yang:5)
        a:legacy is supported
      because it needs if-feature "a:mimo" (on augment /a:radio, b.yang:3)
        a:mimo is listed, but needs "beams" (a.yang:2)
        a:beams isn't in the device's feature list
      because it is declared not supported, by the deviation at d.yang:2
        "No array."
      defined as container beam (b.yang:4)
      brought in by augment /a:radio (b.yang:2)
    """
}

test "each field that a name fits is explained" {
  expect run([module("a", "anyxml x; rpc r \{ output \{ anyxml x; } }")], explain: ["x"]).text
    == """
      /a:x is present
        defined as anyxml x (a.yang:2)

      /a:r/output/x is present
        defined as anyxml x (a.yang:2)
      """
}

test "a path that no module defines gets pointers to the name" {
  expect run(models(), explain: ["/radio/power"]).text == """
    /radio/power isn't defined
      no supplied module puts power in /a:radio
      that name is defined at /a:radio/b:beam/power
    """
  expect run(models(), explain: ["a:gain"]).text == """
    a:gain isn't defined
      no supplied module puts a:gain in the tree
      leaf gain (a.yang:4) is in a grouping that the tree never uses
    """
  expect run(models(), explain: ["/noise"]).text
    == "/noise isn't defined\n  no supplied module puts noise at the top level"
}

test "an input that the tree leaves out says why" {
  body = "feature f; rpc r;\naugment /r/input \{ if-feature f; anyxml x; }"
  expect run([module("a", body)], explain: ["/r/input"]).text == """
    /a:r/input is present
      left out of the tree, because it's only implied and holds nothing
      implied by rpc r (a.yang:2)
    """
}

test "an explanation follows a field through each use and refine" with scenarios {
  with_tool(() => {
    write_module("radio", `prefix r;`, [
      `grouping tx { leaf power { type int8; default 10; } }`,
      `grouping loud { uses tx { refine power { default 20; } } }`,
      `container macro { uses loud { refine power { default 30; } } }`,
      `container indoor { uses tx; }`,
    ])
    expect run_command("radio.yang -x power") == printed("""
      /radio:macro/power is present
        defined as leaf power (radio.yang:3)
        brought in by uses tx (radio.yang:4)
        brought in by uses loud (radio.yang:5)
        type int8 (radio.yang:3)
        default 30 (radio.yang:5)
        default was refined from 10 to 20 (radio.yang:4)
        default was refined from 20 to 30 (radio.yang:5)

      /radio:indoor/power is present
        defined as leaf power (radio.yang:3)
        brought in by uses tx (radio.yang:6)
        type int8 (radio.yang:3)
        default 10 (radio.yang:3)
      """)
  })
}

test "an undefined path's explanation says where else its name is defined" with scenarios {
  with_tool(() => {
    write_module("radio", `prefix r;`, [
      `grouping spare { leaf gain { type int8; } }`,
      `list cell { key id; leaf id { type uint8; } container tx { leaf power { type int8; } } }`,
    ])
    explained = """
      /r:cell[id='1']/power isn't defined
        no supplied module puts power in /radio:cell
        that name is defined at /radio:cell/tx/power

      gain isn't defined
        no supplied module puts gain in the tree
        leaf gain (radio.yang:3) is in a grouping that the tree never uses
      """
    expect run_command("radio.yang -x \"/r:cell[id='1']/power\" -x gain")
      == CommandResult { exit_code: 4, stdout: "{explained}\n" }
  })
}
