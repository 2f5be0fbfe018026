// Tests the command line, the output and the exit codes. The tests of an option's own rules are in
// the file for that subject.
import server/scenarios { CommandResult, run_command, start_command, write_file }
import ./commands { on_radio, printed, write_module }

// Lets the scene run the real main on a simulated machine, which starts with the module a.
pub fn with_tool(scene: fn()) {
  scenarios.run(
    main,
    autostart: false,
    files: [("a.yang", "module a \{ prefix a; leaf x \{ type string; } }")],
    scene,
  )
}

test "the tree is printed" with scenarios {
  with_tool(() => {
    expect run_command("a.yang") == CommandResult { stdout: "module: a\n  +--rw x?   string\n" }
  })
}

test "features come from files and from the command line" with scenarios {
  with_tool(() => {
    write_file(
      "b.yang",
      "module b \{ prefix p; feature f; feature g; container y \{ if-feature 'f and g'; } }",
    )
    write_file("list", "b:f\nc:h\n")
    warning = "yangtree: list:2: warning: c:h is ignored, because c wasn't supplied\n"
    expect run_command("b.yang") == CommandResult {}
    expect run_command("b.yang --features list") == CommandResult { stderr: warning }
    expect run_command("b.yang -f list --enable b:g")
      == CommandResult { stdout: "module: b\n  +--rw y\n", stderr: warning }
    expect run_command("b.yang -e b:f -e b:h")
      == CommandResult { exit_code: 1, stderr: "yangtree: --enable:2: b has no feature named h\n" }
  })
}

test "a path is explained, and one that no module defines exits with 4" with scenarios {
  with_tool(() => {
    about_x = "/a:x is present\n  defined as leaf x (a.yang:1)\n  type string (a.yang:1)\n"
    about_y = "y isn't defined\n  no supplied module puts y in the tree\n"
    expect run_command("a.yang --explain /a:x") == CommandResult { stdout: about_x }
    expect run_command("-x y -x x a.yang")
      == CommandResult { exit_code: 4, stdout: "{about_y}\n{about_x}" }
    expect run_command("a.yang -x /") == CommandResult {
      exit_code: 2,
      stderr: "yangtree: --explain takes a name or a path such as /radio/cell/id, not \"/\"\n",
    }
  })
}

test "a mandatory choice with no field left is printed with a warning" with scenarios {
  with_tool(() => {
    write_module("mgmt", `prefix m;`, [
      `feature ssh;`,
      `feature tls;`,
      `container listen { choice transport {`,
      `mandatory true;`,
      `leaf ssh-port { if-feature ssh; type uint16; }`,
      `case tls { leaf tls-port { if-feature tls; type uint16; } } } }`,
    ])
    warning = "/mgmt:listen/transport is mandatory, but none of its fields is present"
    expect run_command("mgmt.yang") == printed(
      "module: mgmt\n  +--rw listen\n     +--rw (transport)\n        +--:(tls)",
      stderr: "yangtree: mgmt.yang:6: warning: {warning}\n",
    )
    expect run_command("mgmt.yang -e mgmt:{each("ssh", "tls")}").stderr == ""
  })
}

test "two modules' rules that are spelled alike but name different leaves are both kept"
    with scenarios {
  with_tool(() => {
    write_module("radio", `prefix r;`, [
      `list cell {`,
      `  key id;`,
      `  leaf id { type uint8; }`,
      `  leaf power { type int8; } }`,
    ])
    for name in ["site", "vendor"] {
      write_module(name, on_radio, [
        `augment /r:cell { leaf limit { type int8; } }`,
        `deviation /r:cell/r:power { deviate add { must ". <= ../dev:limit"; } }`,
        `deviation /r:cell { deviate add { unique "dev:limit"; } }`,
        `deviation /r:cell/r:id { deviate add { must ". != ../r:power"; } }`,
      ])
    }

    expect run_command("radio.yang site.yang vendor.yang -x power -x cell -x id") == printed("""
      /radio:cell/power is present
        defined as leaf power (radio.yang:6)
        type int8 (radio.yang:6)
        must ". <= ../dev:limit" (site.yang:4)
        must ". <= ../dev:limit" (vendor.yang:4)
        must was deviated from (not set) to ". <= ../dev:limit" (site.yang:4)
        must was deviated from ". <= ../dev:limit" to ". <= ../dev:limit", ". <= ../dev:limit" (vendor.yang:4)

      /radio:cell is present
        defined as list cell (radio.yang:3)
        key id (radio.yang:4)
        unique dev:limit (site.yang:5)
        unique dev:limit (vendor.yang:5)
        unique was deviated from (not set) to dev:limit (site.yang:5)
        unique was deviated from dev:limit to dev:limit, dev:limit (vendor.yang:5)

      /radio:cell/id is present
        defined as leaf id (radio.yang:5)
        type uint8 (radio.yang:5)
        must ". != ../r:power" (site.yang:6)
        must was deviated from (not set) to ". != ../r:power" (site.yang:6)
      """)
  })
}

fn write_radio_with_defaults() {
  write_module("radio", `prefix r;`, [
    `identity source;`,
    `identity gnss { base source; }`,
    `typedef clock-source { type identityref { base source; } }`,
    `typedef address { type string; }`,
    `leaf mode { type enumeration { enum auto; enum manual; } default manual; }`,
    `leaf server { type address; default none; }`,
    `leaf peer { type string; default none; }`,
    `leaf clock { type clock-source; }`,
  ])
}

test "equal defaults agree, even if they look like names" with scenarios {
  with_tool(() => {
    write_radio_with_defaults()
    write_module("site", on_radio, [
      `import ietf-ntp { prefix ntp; }`,
      `deviation /r:mode { deviate replace { default auto; } }`,
      `deviation /r:server { deviate replace { default "ntp://10.0.0.1"; } }`,
      `deviation /r:peer { deviate replace { default "dev:830"; } }`,
      `deviation /r:clock { deviate replace { default r:gnss; } }`,
    ])
    write_module("vendor", `prefix dev; import radio { prefix q; }`, [
      `identity auto;`,
      `deviation /q:mode { deviate replace { default auto; } }`,
      `deviation /q:server { deviate replace { default "ntp://10.0.0.1"; } }`,
      `deviation /q:peer { deviate replace { default "dev:830"; } }`,
      `deviation /q:clock { deviate replace { default q:gnss; } }`,
    ])
    expect run_command("radio.yang site.yang vendor.yang") == printed("""
      module: radio
        +--rw mode?     enumeration = auto
        +--rw server?   address = ntp://10.0.0.1
        +--rw peer?     string = dev:830
        +--rw clock?    clock-source = r:gnss
      """)
  })
}

fn default_conflict(line: Int) -> CommandResult {
  message = "this default conflicts with the deviation at site.yang:{line}"
  CommandResult { exit_code: 1, stderr: "yangtree: vendor.yang:{line}: {message}\n" }
}

test "different strings conflict, even if they'd be the same name" with scenarios {
  with_tool(() => {
    write_radio_with_defaults()
    write_module("site", on_radio, [`deviation /r:server { deviate replace { default "r:830"; } }`])
    write_module("vendor", on_radio, [
      `deviation /r:server { deviate replace { default "radio:830"; } }`,
    ])
    expect run_command("radio.yang site.yang vendor.yang{each("", " -t")}") == default_conflict(3)
  })
}

test "different identities conflict, even if they're spelled alike" with scenarios {
  with_tool(() => {
    write_radio_with_defaults()
    for name in ["site", "vendor"] {
      write_module(name, on_radio, [
        `identity local { base r:source; }`,
        `deviation /r:clock { deviate replace { default dev:local; } }`,
      ])
    }

    expect run_command("radio.yang site.yang vendor.yang{each("", " -t")}") == default_conflict(4)
  })
}

test "the same limit agrees, even with blanks or a description, or said twice" with scenarios {
  with_tool(() => {
    write_module("radio", `prefix r;`, [
      `leaf power { type int8; }`,
      `leaf tilt { type int8; }`,
      `leaf gain { type int8; }`,
      `leaf name { type string; }`,
    ])
    gain = `deviation /r:gain { deviate replace { type int8 { range "1..5"; } } }`
    write_module("site", on_radio, [
      `deviation /r:power { deviate replace { type int8 { range "0..23"; } } }`,
      `deviation /r:tilt { deviate replace { type int8 { range "0..9"; } } }`,
      gain,
      `deviation /r:name { deviate replace { type string { length "1..8|16"; } } }`,
    ])
    write_module("vendor", on_radio, [
      `deviation /r:power { deviate replace { type int8 { range "0 .. 23"; } } }`,
      `deviation /r:tilt { deviate replace { type int8 {`,
      `  range "0..9" { description "Degrees down."; reference "Data sheet"; } } } }`,
      gain,
      gain,
      `deviation /r:name { deviate replace { type string { length "1..8 | 16"; } } }`,
    ])
    expect run_command("vendor.yang site.yang radio.yang") == printed("""
      module: radio
        +--rw power?   int8 (0..23)
        +--rw tilt?    int8 (0..9)
        +--rw gain?    int8 (1..5)
        +--rw name?    string (length 1..8|16)
      """)
  })
}

test "a listed feature is off without its prerequisite, and so are the fields that need it"
    with scenarios {
  with_tool(() => {
    write_module("radio", `prefix r;`, [
      `feature tdd; feature fdd; feature beams; feature sleep;`,
      `feature tracking { if-feature beams; }`,
      `leaf pattern { if-feature "tdd and not fdd"; type string; }`,
      `leaf offset { if-feature "fdd or (tdd and beams)"; type uint16; }`,
      `leaf interval { if-feature tracking; type uint8; }`,
      `leaf doze { if-feature sleep; type boolean; }`,
      `container antenna { if-feature beams; leaf slots { if-feature tdd; type uint8; } }`,
    ])
    write_file("unit.features", "# indoor unit\nradio:tdd, radio:tracking  # no radio:beams\n")
    tree = """
      module: radio
        +--rw pattern?   string
        +--rw doze?      boolean
      """
    expect run_command("radio.yang -f unit.features -e radio:sleep") == printed(
      tree,
      stderr: "yangtree: unit.features:2: warning: radio:tracking is off, because it needs \"beams\" (radio.yang:4)\n",
    )
  })
}

test "an explanation follows a field through each use and refine" with scenarios {
  with_tool(() => {
    write_module("radio", `prefix r;`, [
      `grouping tx { leaf power { type int8; default 10; } }`,
      `grouping loud { uses tx { refine power { default 20; } } }`,
      `container macro { uses loud { refine power { default 30; } } }`,
      `container indoor { uses tx; }`,
    ])
    expect run_command("radio.yang -x power") == printed("""
      /radio:macro/power is present
        defined as leaf power (radio.yang:3)
        brought in by uses tx (radio.yang:4)
        brought in by uses loud (radio.yang:5)
        type int8 (radio.yang:3)
        default 30 (radio.yang:5)
        default was refined from 10 to 20 (radio.yang:4)
        default was refined from 20 to 30 (radio.yang:5)

      /radio:indoor/power is present
        defined as leaf power (radio.yang:3)
        brought in by uses tx (radio.yang:6)
        type int8 (radio.yang:3)
        default 10 (radio.yang:3)
      """)
  })
}

test "lists, operations and notifications are printed with their marks" with scenarios {
  with_tool(() => {
    write_module("radio", `prefix r;`, [
      `list cell { key "r:id";`,
      `  leaf id { type uint8; }`,
      `  container lock { presence "locked"; status deprecated; when "../id > 1"; }`,
      `  action restart { input { leaf delay { type uint8; } } } }`,
      `rpc ping { output { leaf took { type uint16; } } }`,
      `notification alarm { anydata detail; }`,
    ])
    expect run_command("radio.yang") == printed("""
      module: radio
        +--rw cell* [id]
        |  +--rw id   uint8
        |  x--rw lock! \{when}
        |  +---x restart
        |     +---w input
        |        +---w delay?   uint8
        +---x ping
        |  +--ro output
        |     +--ro took?   uint16
        +---n alarm
           +--ro detail?   <anydata>
      """)
  })
}

test "an undefined path's explanation says where else its name is defined" with scenarios {
  with_tool(() => {
    write_module("radio", `prefix r;`, [
      `grouping spare { leaf gain { type int8; } }`,
      `list cell { key id; leaf id { type uint8; } container tx { leaf power { type int8; } } }`,
    ])
    explained = """
      /r:cell[id='1']/power isn't defined
        no supplied module puts power in /radio:cell
        that name is defined at /radio:cell/tx/power

      gain isn't defined
        no supplied module puts gain in the tree
        leaf gain (radio.yang:3) is in a grouping that the tree never uses
      """
    expect run_command("radio.yang -x \"/r:cell[id='1']/power\" -x gain")
      == CommandResult { exit_code: 4, stdout: "{explained}\n" }
  })
}

test "one replace of two defaults conflicts with a replace for each" with scenarios {
  with_tool(() => {
    write_module("radio", `prefix r;`, [`leaf-list band { type uint16; default 1; }`])
    write_module("site", on_radio, [
      `deviation /r:band { deviate replace { default 48; default 78; } }`,
    ])
    write_module("vendor", on_radio, [
      `deviation /r:band { deviate replace { default 48; } }`,
      `deviation /r:band { deviate replace { default 78; } }`,
    ])
    expect run_command("vendor.yang site.yang radio.yang") == default_conflict(3)
  })
}

test "two modules that swap a rule delete it once, and each add their own" with scenarios {
  with_tool(() => {
    write_module("radio", `prefix r;`, [`leaf power { type int8; must ". <= 40"; }`])
    write_module("site", on_radio, [
      `leaf limit { type int8; }`,
      `deviation /r:power { deviate delete { must ". <= 40"; } }`,
      `deviation /r:power { deviate add { must ". <= /dev:limit"; } }`,
    ])
    write_module("vendor", on_radio, [
      `leaf limit { type int8; }`,
      `deviation /r:power { deviate delete { must ". <= 40"; } }`,
      `deviation /r:power { deviate add { must ". <= /dev:limit"; } }`,
    ])
    expect run_command("vendor.yang site.yang radio.yang -x power") == printed("""
      /radio:power is present
        defined as leaf power (radio.yang:3)
        type int8 (radio.yang:3)
        must ". <= /dev:limit" (site.yang:5)
        must ". <= /dev:limit" (vendor.yang:5)
        must was deviated from ". <= 40" to (not set) (site.yang:4)
        must was deviated from (not set) to ". <= /dev:limit" (site.yang:5)
        must was deviated from ". <= /dev:limit" to ". <= /dev:limit", ". <= /dev:limit" (vendor.yang:5)
      """)
  })
}

test "a choice's defaults agree if they're spelled alike, even if they name different cases"
    with scenarios {
  with_tool(() => {
    write_module("radio", `prefix r;`, [`choice mode { leaf manual { type empty; } }`])
    write_module("site", on_radio, [
      `augment /r:mode { case auto { leaf level { type uint8; } } }`,
      `deviation /r:mode { deviate add { default dev:auto; } }`,
    ])
    write_module("vendor", on_radio, [
      `augment /r:mode { case auto { leaf level { type uint8; } } }`,
      `deviation /r:mode { deviate add { default dev:auto; } }`,
    ])
    expect run_command("vendor.yang site.yang radio.yang") == printed("""
      module: radio
        +--rw (mode)? = dev:auto
           +--:(manual)
           |  +--rw manual?   empty
           +--:(site:auto)
           |  +--rw level?   uint8
           +--:(vendor:auto)
              +--rw level?   uint8
      """)
  })
}

test "a mistake in a module exits with 1, and prints no tree" with scenarios {
  with_tool(() => {
    write_file("b.yang", "module b \{ prefix b;\n leef y; }")
    expect run_command("a.yang b.yang")
      == CommandResult { exit_code: 1, stderr: "yangtree: b.yang:2: unknown statement leef\n" }
  })
}

test "a module or a feature list in another encoding is refused at its line" with scenarios {
  with_tool(() => {
    latin_1: List<u8> = [0xa9]
    write_file("b.yang", concat(["module b \{ prefix b; // é\n\n// ", latin_1, " Vendor\n}"]))
    write_file("list", latin_1)
    expect run_command(each("b.yang list", "list b.yang"))
      == CommandResult { exit_code: 1, stderr: "yangtree: b.yang:3: this line isn't UTF-8 text\n" }
    expect run_command("a.yang -f list")
      == CommandResult { exit_code: 1, stderr: "yangtree: list:1: this line isn't UTF-8 text\n" }
  })
}

test "a wrong command line or an unreadable file exits with 2" with scenarios {
  with_tool(() => {
    expect run_command("x")
      == CommandResult { exit_code: 2, stderr: "yangtree: \"x\": no such file or folder\n" }
    expect run_command("").exit_code == 2
    expect run_command("--help").stdout.contains("usage")
  })
}

test "a reader that goes away ends the tool with 141" with scenarios {
  with_tool(() => {
    process = start_command("a.yang")
    process.close_output()
    expect process.wait_for_exit(1m) == 141
  })
}
