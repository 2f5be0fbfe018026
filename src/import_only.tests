// Tests --import-only.
import server/scenarios { CommandResult, run_command, write_file }
import ./commands { printed, write_module }
import ./deviations { base, on_power }
import ./explain { models }
import ./main { with_tool }
import ./modules { Source }
import ./samples { module, refusal, run, submodule }

const common_body = `
  feature sleep;
  grouping transmitter {
    leaf power { type int8; default 20; }
    leaf sleep-after { if-feature sleep; type uint16; }
  }
  container lab {
    leaf test-tone { type boolean; }
  }
  rpc calibrate;
  `

fn write_radio() {
  write_module("common", `prefix c;`, [common_body.trim()])
  write_module("radio", `prefix r; import common { prefix c; }`, [
    `container cell { uses c:transmitter; }`,
  ])
}

test "a module that's only imported lends its groupings and its features" with scenarios {
  with_tool(() => {
    write_radio()
    expect run_command("common.yang radio.yang --import-only common -e common:sleep") == printed("""
      module: radio
        +--rw cell
           +--rw power?         int8 = 20
           +--rw sleep-after?   uint16
      """)
  })
}

test "an imported module's nodes, and those added to them, are explained as absent" with scenarios {
  with_tool(() => {
    write_module("common", `prefix c;`, [common_body.trim()])
    write_module("probe", `prefix p; import common { prefix c; }`, [
      `augment "/c:lab" {`,
      `leaf level { type int8; } }`,
    ])
    expect run_command("probe.yang common.yang -i common -x test-tone -x level") == printed("""
      /common:lab/test-tone is absent
        because its ancestor /common:lab belongs to common, which is only imported
        defined as leaf test-tone (common.yang:9)

      /common:lab/probe:level is absent
        because its ancestor /common:lab belongs to common, which is only imported
        defined as leaf level (probe.yang:4)
        brought in by augment /c:lab (probe.yang:3)
      """)
  })
}

test "a module that's only imported lends its groupings, but has no nodes of its own" {
  library = module(
    "b",
    `
      include s; feature f;
      grouping g { container x { if-feature f; } uses inner { augment y { container z; } } }
      container own; rpc r; notification n; uses a:lent;
      augment /a:top { container added; }
      `,
  )
  part = submodule("s", "b", "grouping inner \{ container y; } container spare;")
  user = module("a", "grouping lent \{ container l; } container top \{ uses b:g; }")
  expect run([user, library, part], "b:f", import_only: ["b"]).text == """
    module: a
      +--rw top
         +--rw x
         +--rw y
            +--rw z
    """
  expect run([user, library, part], import_only: ["b"]).text
    == "module: a\n  +--rw top\n     +--rw y\n        +--rw z"
  expect run([user, library, part], "b:f", import_only: ["a", "b"]).text == ""
}

test "what's added to an imported module's node, or changed there, is absent with it" {
  expect run(
    [
      module("a", "container top;"),
      module("b", "container own; augment /a:top \{ container added; }"),
      module(
        "c",
        `
          augment /b:own { container x; }
          augment /a:top/b:added { container y; }
          deviation /b:own { deviate add { config false; } }
          `,
      ),
    ],
    import_only: ["b"],
  ).text == "module: a\n  +--rw top"
}

test "an imported module's nodes still have to expand" {
  (body, problem) = each(
    ("container x \{ uses a:g; }", "the module a wasn't supplied"),
    ("container x \{ if-feature f; }", "b has no feature named f"),
    ("augment /x \{ container y; }", "the top level has no b:x"),
  )
  expect refusal(() => run([module("b", body)], import_only: ["b"])) == "b.yang:2: {problem}"
}

test "only the highest imported node is given as a reason, beside any others" {
  device = module("d", "deviation /a:radio/b:beam \{ deviate not-supported; }")
  expect run(models() + [device], "a:*", explain: ["beam"], import_only: ["b", "a"]).text == """
    /a:radio/b:beam is absent
      because its ancestor /a:radio belongs to a, which is only imported
      because its ancestor /a:radio needs if-feature "not legacy" (a.yang:5)
        a:legacy is supported
      because it is declared not supported, by the deviation at d.yang:2
      defined as container beam (b.yang:4)
      brought in by augment /a:radio (b.yang:2)
    """
}

test "an imported module's case is the reason for its field, even if it's only implied" {
  sources = [module("a", "choice c;"), module("b", "augment /a:c \{ anyxml x; }")]
  expect run(sources, explain: ["x"], import_only: ["b"]).text == """
    /a:c/b:x/x is absent
      because its ancestor /a:c/b:x belongs to b, which is only imported
      defined as anyxml x (b.yang:2)
      brought in by augment /a:c (b.yang:2)
    """
}

fn write_base_and_other() {
  write_module("base", `prefix b;`, [
    `container cell {`,
    `leaf power { type int8; default 20; }`,
    `leaf tilt { type uint8; } }`,
  ])
  write_module("other", `prefix o; import base { prefix b; }`, [
    `augment "/b:cell" {`,
    `leaf boost { type boolean; } }`,
    `deviation "/b:cell/b:tilt" { deviate not-supported; }`,
    `deviation "/b:cell/b:power" { deviate replace { default 30; } }`,
  ])
}

test "an imported module's deviations change nothing and conflict with nothing" with scenarios {
  with_tool(() => {
    write_base_and_other()
    write_module("unit", `prefix u; import base { prefix b; }`, [
      `deviation "/b:cell/b:power" { deviate replace { default 10; } }`,
    ])
    expect run_command("-i other unit.yang other.yang base.yang") == printed("""
      module: base
        +--rw cell
           +--rw power?   int8 = 10
           +--rw tilt?    uint8
      """)
    expect run_command("base.yang other.yang -i other -x boost -x tilt") == printed("""
      /base:cell/other:boost is absent
        because it belongs to other, which is only imported
        defined as leaf boost (other.yang:4)
        brought in by augment /b:cell (other.yang:3)

      /base:cell/tilt is present
        defined as leaf tilt (base.yang:5)
        type uint8 (base.yang:5)
      """)
  })
}

test "an imported module's deviations are ignored, even ones that would be refused" {
  deviation = each(
    "deviation /a:one \{ deviate not-supported; }",
    "deviation /a:two/a:power \{ deviate replace \{ default 1; } }",
    "deviation /a:one/a:power \{ deviate replace \{ default 2; } }",
    "deviation /a:one/a:power \{ deviate replace \{ default 5; } }",
    "deviation /a:one/a:power \{ deviate delete \{ units dBm; } }",
    "deviation /a:missing \{ deviate not-supported; }",
    "deviation /unknown:one \{ deviate not-supported; }",
  )
  imported: List<Source> = if each(false, true) {
    [module("b", "include s;"), submodule("s", "b", "import a \{ prefix a; } {deviation}")]
  } else {
    [module("b", deviation)]
  }

  implemented = [base(), on_power("c", "deviate replace \{ default 5; }")]
  explain: List<Text> = each([], ["power"])
  expect run(implemented + imported, explain: explain, import_only: ["b"]).text
    == run(implemented, explain: explain).text
}

test "--import-only, given once or twice, covers the module's submodules too" with scenarios {
  with_tool(() => {
    write_module("kit", `prefix k;`, [`include kit-parts;`, `leaf kit-name { type string; }`])
    write_file(
      "kit-parts.yang",
      `
        submodule kit-parts {
          yang-version 1.1;
          belongs-to kit { prefix k; }
          grouping port { leaf speed { type uint32; } }
          container spares { uses port; }
        }
        `,
    )
    write_module("switch", `prefix s; import kit { prefix k; }`, [
      `container uplink { uses k:port; }`,
    ])
    expect run_command("kit.yang kit-parts.yang switch.yang {each("-i kit", "-i kit -i kit")}")
      == printed("module: switch\n  +--rw uplink\n     +--rw speed?   uint32")
  })
}

test "an --import-only name that no module has is ignored with a warning" with scenarios {
  with_tool(() => {
    write_radio()
    expect run_command("common.yang radio.yang {each("-i commmon", "-i commmon -i commmon")}")
      == printed(
        """
          module: common
            +--rw lab
            |  +--rw test-tone?   boolean
            +---x calibrate

          module: radio
            +--rw cell
               +--rw power?   int8 = 20
          """,
        stderr: "yangtree: --import-only: warning: commmon is ignored, because it wasn't supplied\n",
      )
  })
}

test "a submodule can't be only imported, and nor can a prefix or a file" with scenarios {
  with_tool(() => {
    write_module("kit", `prefix k;`, [`include parts;`])
    write_file("parts.yang", `submodule parts { belongs-to kit { prefix k; } container spares; }`)
    options = each("-i k -i kit.yang -i parts", "-i parts -i k -i parts -i kit.yang")
    expect run_command("kit.yang parts.yang {options}")
      == printed("module: kit\n  +--rw spares", stderr: """
        yangtree: --import-only: warning: k is ignored, because it wasn't supplied
        yangtree: --import-only: warning: kit.yang is ignored, because it wasn't supplied
        yangtree: --import-only: warning: parts is ignored, because it is a submodule of kit

        """)
  })
}

test "two versions of a module are refused, even if it's only imported" with scenarios {
  with_tool(() => {
    write_file("b.yang", "module a \{ prefix a; }")
    expect run_command("a.yang b.yang {each("", "-i a")}") == CommandResult {
      exit_code: 1,
      stderr: "yangtree: b.yang:1: a is also defined, differently, at a.yang:1\n",
    }
  })
}
