// Tests --types as a whole. The files for effective, typedefs, ranges, values and identities test
// its parts.
import server/scenarios { CommandResult, run_command }
import ./commands { printed, write_module }
import ./generator { StepCount, World }
import ./main { with_tool }
import ./model
import ./modules { Source }
import ./samples { module, run, typed }
import ./type_model { Device, LeafCount }

test "--types shows limits, units and defaults from an imported module's typedefs" with scenarios {
  with_tool(() => {
    write_module("kinds", `prefix k;`, [
      `typedef power { type int8 { range "-30 .. 46"; } units dBm; default 10; }`,
      `typedef indoor-power { type power { range "min..23"; } default 5; }`,
      `typedef slot { type uint8 { range "1..max"; } default 1; }`,
      `typedef label { type string { length "1..32"; pattern "[a-z]+"; } }`,
    ])
    write_module("radio", `prefix r; import kinds { prefix k; }`, [
      `grouping transmitter { leaf gain { type k:indoor-power; } }`,
      `list cell {`,
      `key id;`,
      `leaf id { type k:slot; }`,
      `leaf name { type k:label { length "4..max"; } }`,
      `leaf limit { type k:power; mandatory true; }`,
      `leaf boost { type k:indoor-power { range "min..0 | 20..max"; } units dB; default 0; }`,
      `leaf-list used { type k:slot; min-elements 1; }`,
      `leaf-list spare { type k:slot; }`,
      `container data { uses transmitter; }`,
      `container beacon { uses transmitter { refine gain { default -3; } } }`,
      `}`,
    ])
    expect run_command("--types radio.yang kinds.yang -i kinds") == printed("""
      module: radio
        +--rw cell* [id]
           +--rw id       uint8 (1..max)
           +--rw name?    string (length 4..32)
           +--rw limit    int8 (-30..46) [dBm]
           +--rw boost?   int8 (-30..0|20..23) [dB] = 0
           +--rw used*    uint8 (1..max)
           +--rw spare*   uint8 (1..max) = 1
           +--rw data
           |  +--rw gain?   int8 (-30..23) [dBm] = 5
           +--rw beacon
              +--rw gain?   int8 (-30..23) [dBm] = -3
      """)
  })
}

test "--types shows and explains the values that features and a deviation leave" with scenarios {
  with_tool(() => {
    write_module("carrier", `prefix c;`, [
      `feature fr2;`,
      `feature sleep;`,
      `typedef scs {`,
      `type enumeration {`,
      `enum khz15;`,
      `enum khz30;`,
      `enum khz60;`,
      `enum khz120 { if-feature fr2; }`,
      `}`,
      `default khz30;`,
      `}`,
      `typedef width { type uint8 { range "5|10|20"; } units MHz; default 10; }`,
      `typedef port-ref { type leafref { path "/c:port"; } }`,
      `grouping numerology { leaf spacing { type scs; } }`,
      `leaf port { type string; }`,
      `container tx { uses numerology; }`,
      `container rx { uses numerology; }`,
      `leaf bandwidth { type union { type width; type enumeration { enum "best fit"; enum wide { if-feature fr2; } } } }`,
      `leaf saving { type bits { bit doze { if-feature sleep; } bit off { if-feature "not sleep"; } } }`,
      `leaf band { type enumeration { enum n258 { if-feature fr2; } } }`,
      `leaf uplink { type port-ref; }`,
    ])
    write_module("vendor", `prefix v; import carrier { prefix c; }`, [
      `deviation "/c:tx/c:spacing" {`,
      `deviate replace { type c:scs { enum khz120; enum khz60; enum khz15; } }`,
      `}`,
    ])
    warning =
      "yangtree: carrier.yang:12: warning: /carrier:tx/spacing doesn't accept its default khz30\n"
    expect run_command("-t vendor.yang carrier.yang -e carrier:sleep") == printed(
      """
        module: carrier
          +--rw port?        string
          +--rw tx
          |  +--rw spacing?   enumeration (khz60, khz15) = khz30
          +--rw rx
          |  +--rw spacing?   enumeration (khz15, khz30, khz60) = khz30
          +--rw bandwidth?   union (uint8 (5|10|20), enumeration ("best fit"))
          +--rw saving?      bits (doze)
          +--rw band?        enumeration ()
          +--rw uplink?      -> /c:port
        """,
      stderr: warning,
    )
    expect run_command("-t carrier.yang vendor.yang -x /tx/spacing -x bandwidth") == printed(
      """
        /carrier:tx/spacing is present
          defined as leaf spacing (carrier.yang:16)
          brought in by uses numerology (carrier.yang:18)
          type c:scs (vendor.yang:4)
          type was deviated from scs to c:scs (vendor.yang:4)
          accepts enumeration (khz60, khz15) = khz30
          through typedef scs (carrier.yang:5)
          without khz30, because type c:scs doesn't list it (vendor.yang:4)
          without khz120, because it needs if-feature "fr2" (carrier.yang:10)

        /carrier:bandwidth is present
          defined as leaf bandwidth (carrier.yang:20)
          type union (carrier.yang:20)
          accepts union (uint8 (5|10|20), enumeration ("best fit"))
          through typedef width (carrier.yang:14)
          without wide, because it needs if-feature "fr2" (carrier.yang:20)
        """,
      stderr: warning,
    )
  })
}

test "--types explains an identityref across modules" with scenarios {
  with_tool(() => {
    write_module("timing", `prefix t;`, [
      `feature gnss;`,
      `identity source;`,
      `identity packet;`,
      `identity ptp { base source; base packet; }`,
      `identity gps { base source; if-feature gnss; }`,
      `identity holdover { base source; }`,
      `leaf source { type identityref { base source; } }`,
      `leaf backup { type identityref { base source; base packet; } }`,
    ])
    write_module("lab", `prefix l; import timing { prefix t; }`, [
      `identity bench { base t:source; }`,
    ])
    write_module("acme", `prefix a; import timing { prefix t; } import lab { prefix l; }`, [
      `identity white-rabbit { base t:ptp; }`,
      `identity rubidium { base l:bench; }`,
    ])
    expect run_command("-t timing.yang lab.yang acme.yang -i lab -x source -x backup")
      == printed("""
        /timing:source is present
          defined as leaf source (timing.yang:9)
          type identityref (timing.yang:9)
          accepts identityref (acme:rubidium, acme:white-rabbit, timing:holdover, timing:ptp)
          without lab:bench, because it belongs to lab, which is only imported
          without timing:gps, because it needs if-feature "gnss" (timing.yang:7)

        /timing:backup is present
          defined as leaf backup (timing.yang:10)
          type identityref (timing.yang:10)
          accepts identityref (acme:white-rabbit, timing:ptp)
        """)
  })
}

test "--types tells apart three typedefs of one name, and warns of a stranded default"
    with scenarios {
  with_tool(() => {
    write_module("common", `prefix c;`, [
      `typedef level { type decimal64 { fraction-digits 1; range "0..46.0"; } units dBm; default 30.0; }`,
      `grouping transmitter { leaf power { type level; } }`,
    ])
    write_module("radio", `prefix r; import common { prefix c; }`, [
      `container macro {`,
      `typedef level { type uint8 { range "0..7"; } }`,
      `uses c:transmitter;`,
      `leaf log { type level; }`,
      `}`,
      `container indoor { uses c:transmitter; }`,
    ])
    write_module("vendor", `prefix v; import common { prefix c; } import radio { prefix r; }`, [
      `typedef level { type c:level { range "min..23.5"; } }`,
      `deviation "/r:indoor/r:power" { deviate replace { type level; } }`,
    ])
    expect run_command("-t common.yang radio.yang vendor.yang") == printed(
      """
        module: radio
          +--rw macro
          |  +--rw power?   decimal64 (0..46.0) [dBm] = 30.0
          |  +--rw log?     uint8 (0..7)
          +--rw indoor
             +--rw power?   decimal64 (0..23.5) [dBm] = 30.0
        """,
      stderr: "yangtree: common.yang:3: warning: /radio:indoor/power doesn't accept its default 30.0\n",
    )
  })
}

test "--types warns of a missing module, and refuses a present field's undefined type"
    with scenarios {
  with_tool(() => {
    write_module("mgmt", `prefix m; import ietf-inet-types { prefix inet; }`, [
      `feature tls;`,
      `typedef service-port { type inet:port-number { range "1024..max"; } default 4334; }`,
      `container call-home {`,
      `leaf address { type inet:ip-address; }`,
      `leaf port { type service-port; }`,
      `leaf cipher { if-feature tls; type cypher-suite; }`,
      `}`,
    ])
    warning = "types aren't followed into ietf-inet-types, because it wasn't supplied"
    expect run_command("-t mgmt.yang") == printed(
      """
        module: mgmt
          +--rw call-home
             +--rw address?   inet:ip-address
             +--rw port?      inet:port-number (1024..max) = 4334
        """,
      stderr: "yangtree: mgmt.yang:6: warning: {warning}\n",
    )
    expect run_command("-t mgmt.yang -e mgmt:tls") == CommandResult {
      exit_code: 1,
      stderr: "yangtree: mgmt.yang:8: mgmt has no typedef named cypher-suite\n",
    }

    expect run_command("mgmt.yang -e mgmt:tls") == printed("""
      module: mgmt
        +--rw call-home
           +--rw address?   inet:ip-address
           +--rw port?      service-port
           +--rw cipher?    cypher-suite
      """)
  })
}

// Returns the lines that --types adds to the end of an explanation.
fn added_by_types(sources: [Source], path: Str, import_only: [Text] = []) -> Text {
  without = run(sources, explain: [path], import_only: import_only).text
  run(sources, explain: [path], import_only: import_only, shows_types: true).text
      .strip_prefix(without)
    else panic("the other lines stay as they are")
}

test "each value that's left out has its nearest reason, in the furthest list's order" {
  body = """
    feature f; feature g;
    typedef far \{ type enumeration \{ enum "p q" \{ if-feature f; } enum r; enum s;
    enum t \{ if-feature f; } enum u \{ if-feature f; } enum v; } units dB; }
    typedef mid \{ type far \{ enum v; enum u; enum s; enum t \{ if-feature "not f";
    if-feature "f  or g"; if-feature g; } } }
    typedef near \{ type a:mid \{ enum w \{ if-feature g; } enum u; enum t; enum v; enum y; } }
    leaf x \{ type near; default v; }
    """
  expect added_by_types([module("a", body)], "x") == """

      accepts enumeration (v, y) [dB] = v
      through typedef near (a.yang:7)
      through typedef mid (a.yang:5)
      through typedef far (a.yang:3)
      without "p q", because type a:mid doesn't list it (a.yang:7)
      without r, because type a:mid doesn't list it (a.yang:7)
      without s, because type a:mid doesn't list it (a.yang:7)
      without t, because it needs if-feature "f or g" (a.yang:6)
      without u, because it needs if-feature "f" (a.yang:4)
      without w, because it needs if-feature "g" (a.yang:7)
    """
}

test "a union's members take turns, and a typedef that they share is named once" {
  body = """
    feature f; typedef flags \{ type bits \{ bit z \{ if-feature f; } bit y; } }
    typedef inner \{ type union \{ type flags; type identityref \{ base b:root; } } }
    typedef last \{ type flags \{ bit z; } }
    leaf-list x \{ type union \{ type inner; type last; } }
    """
  other = `feature f; identity root; identity i { base root; if-feature f; }`
  expect added_by_types([module("a", body), module("b", other)], "x", import_only: ["b"]) == """

      accepts union (union (bits (y), identityref ()), bits ())
      through typedef inner (a.yang:3)
      through typedef flags (a.yang:2)
      through typedef last (a.yang:4)
      without z, because it needs if-feature "f" (a.yang:2)
      without b:i, because it belongs to b, which is only imported
      without z, because it needs if-feature "f" (a.yang:2)
      without y, because type flags doesn't list it (a.yang:4)
    """
}

test "nothing is added for an absent field, or for a node that has no type" {
  body = `feature f; leaf x { if-feature f; type int8; } container p; anydata q;`
  expect added_by_types([module("a", body)], each("x", "p", "q", "undefined")) == ""
}

test "each leaf accepts just what the model's does, for the same reasons" (
  seed: u64,
  leaves: LeafCount,
) {
  device = Device(seed, leaves)
  paths = device.leaves.keys()
  explained = run(
    device.sources(),
    type_model.feature_list,
    explain: paths,
    import_only: ["c"],
    shows_types: true,
  ).text
  endings = explained.split_text("\n\n").map(paragraph => {
    ending = paragraph.cut_text("  accepts ").1 else panic("{paragraph}")
    "accepts {ending}".lines().map(line => "{line.trim()}")
  })

  expect endings == device.leaves.map((_, meaning) => meaning.lines())

  rows = device.leaves.map((_, meaning) => "x: {meaning.lines()[0].trim_prefix("accepts ")}")
  warnings = device.leaves.filter_map((path, meaning) => meaning.warning(path))
  expect typed(device.sources(), type_model.feature_list, import_only: ["c"]).sorted()
    == (rows + warnings).sorted()
}

// Every generated type becomes an enumeration, whose one value is the name that the type had.
fn with_enumerations(source: Source) -> Source {
  lines = source.text().lines().map(line => {
    rest = line.strip_prefix("type ") else return "{line}"
    "type enumeration \{ enum {rest} }"
  })

  Source(source.file, lines.join("\n"))
}

test "--types changes no row but for its type, and each field keeps its own" (
  seed: u64,
  steps: StepCount,
) {
  world = World(seed, steps, has_imports: each(false, true))
  var fields = copy world.fields
  for edit field in fields {
    if edit field.settings.get("type") is some(name) { name = "enumeration ({name})" }
  }

  sources = world.sources().map(source => with_enumerations(source))
  expect run(sources, world.list_text(), import_only: world.import_only, shows_types: true).text
    == model.tree(fields).trim_end()
}
