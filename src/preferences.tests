// Tests --prefer.
import server/scenarios { CommandResult, run_command, write_file }
import ./commands { on_radio, printed, write_module }
import ./deviations { base, on_power, power_line }
import ./generator { StepCount, World }
import ./main { with_tool }
import ./modules { Source }
import ./prefer_model { DeviationCount, Site }
import ./samples { module, run }

// Which deviations give way.

fn write_site_and_vendor() {
  write_file(
    "radio.yang",
    `
      module radio {
        yang-version 1.1; namespace "urn:radio"; prefix r;
        container cell {
          leaf power { type int8 { range "-10..40"; } default 10; }
          leaf band { type uint16; }
          leaf tilt { type int8; }
        }
      }
      `,
  )
  write_module("site", on_radio, [
    `deviation /r:cell/r:power { deviate replace { type int8 { range "0..17"; } } }`,
  ])
  write_module("vendor", on_radio, [
    `deviation /r:cell/r:power { deviate replace { type int8 { range "0..23"; } default 20; } }`,
    `deviation /r:cell/r:band { deviate replace { type uint16 { range "48|78"; } } }`,
    `deviation /r:cell/r:power { deviate add { units dBm; } }`,
  ])
}

// The radio's tree, with the vendor's band and this power.
fn cell_with(power: Str) -> Text {
  """
    module: radio
      +--rw cell
         +--rw power?   {power}
         +--rw band?    uint16 (48|78)
         +--rw tilt?    int8
    """
}

// The warning that a property in the vendor's deviations of the power was dropped.
fn dropped(line: Int, keyword: Str) -> Text {
  "yangtree: vendor.yang:{line}: warning: --prefer drops this {keyword} of /radio:cell/power\n"
}

test "either the site's limits or the vendor's can take precedence" with scenarios {
  with_tool(() => {
    write_site_and_vendor()
    expect run_command("radio.yang site.yang vendor.yang --prefer site")
      == printed(cell_with("int8 (0..17) = 10"), dropped(3, "default") + dropped(5, "units"))
    expect run_command("vendor.yang site.yang radio.yang -p vendor -p vendor -t")
      == printed(cell_with("int8 (0..23) [dBm] = 20"))
  })
}

test "preferring a module prefers its submodules too" with scenarios {
  with_tool(() => {
    write_site_and_vendor()
    write_module("site", on_radio, [`include site-power;`])
    write_file(
      "site-power.yang",
      `
        submodule site-power {
          yang-version 1.1; belongs-to site { prefix site; } import radio { prefix r; }
          deviation /r:cell/r:power { deviate delete { default 10; } deviate add { units "dBm/MHz"; } }
        }
        `,
    )
    expect run_command("radio.yang site.yang site-power.yang vendor.yang -p site -t")
      == printed(cell_with("int8 (-10..40) [dBm/MHz]"), dropped(3, "type"))
  })
}

test "a preferred deviation of a container leaves those of its fields" with scenarios {
  with_tool(() => {
    write_site_and_vendor()
    write_module("site", on_radio, [`deviation /r:cell { deviate add { must "band = 78"; } }`])
    expect run_command("radio.yang site.yang vendor.yang -p site")
      == printed(cell_with("int8 (0..23) = 20"))
  })
}

test "a conflict between preferred modules, or on another node, is still refused" with scenarios {
  with_tool(() => {
    write_site_and_vendor()
    write_module("patch", on_radio, [
      `deviation /r:cell/r:band { deviate replace { type uint16 { range "78"; } } }`,
    ])
    expect run_command("radio.yang site.yang vendor.yang -p site -p vendor") == CommandResult {
      exit_code: 1,
      stderr: "yangtree: vendor.yang:3: this type conflicts with the deviation at site.yang:3\n",
    }

    expect run_command("radio.yang site.yang vendor.yang patch.yang -p site") == CommandResult {
      exit_code: 1,
      stderr: "yangtree: vendor.yang:4: this type conflicts with the deviation at patch.yang:3\n",
    }
  })
}

test "a preferred name that no module has is ignored with a warning" with scenarios {
  with_tool(() => {
    write_site_and_vendor()
    expect run_command("radio.yang vendor.yang -p campus") == printed(
      cell_with("int8 (0..23) = 20"),
      stderr: "yangtree: --prefer: warning: campus is ignored, because it wasn't supplied\n",
    )
  })
}

test "a submodule can't be preferred, and nor can a prefix or a file" with scenarios {
  with_tool(() => {
    write_module("kit", `prefix k;`, [
      `include parts;`,
      `deviation /x { deviate replace { type int8; } }`,
    ])
    write_file(
      "parts.yang",
      `
        submodule parts { belongs-to kit { prefix k; }
          leaf x { type string; }
          deviation /x { deviate add { default 1; } }
        }
        `,
    )
    options = each("-p k -p kit.yang -p parts -i z", "-i z -p parts -p k -p parts -p kit.yang")
    expect run_command("kit.yang parts.yang {options}")
      == printed("module: kit\n  +--rw x?   int8 = 1", stderr: """
        yangtree: --import-only: warning: z is ignored, because it wasn't supplied
        yangtree: --prefer: warning: k is ignored, because it wasn't supplied
        yangtree: --prefer: warning: kit.yang is ignored, because it wasn't supplied
        yangtree: --prefer: warning: parts is ignored, because it is a submodule of kit

        """)
  })
}

test "a preferred module's deviations of a node displace all of the others' but their config" {
  sources = [
    on_power("b", "deviate replace \{ type uint8; default 5; } deviate add \{ config false; }"),
    on_power("c", "deviate replace \{ type int16; }"),
    on_power("d", "deviate replace \{ default 6; }"),
  ]
  expect power_line(sources, preferred: ["b"]) == "+--ro power?   uint8 = 5"
  expect power_line(sources, preferred: each(["c"], ["c", "c"])) == "+--ro power?   int16 = 20"
  expect power_line(sources, preferred: each(["c", "d"], ["d", "c"])) == "+--ro power?   int16 = 6"
  expect power_line(sources, preferred: each([], ["a"], ["b", "c"], ["c", "b"]))
    == "c.yang:2: this type conflicts with the deviation at b.yang:2"
}

test "a preferred add or delete is checked against the refined node, before any deviation" {
  (vendor, site) = each(("b", "c"), ("c", "b"))
  theirs = on_power(vendor, "deviate delete \{ default 20; } deviate add \{ units dB; }")
  line = power_line(
    [theirs, on_power(site, "deviate delete \{ default 20; } deviate add \{ units dBm; }")],
    preferred: [site],
  )
  expect line == "+--rw power?   int8"
  expect power_line([theirs, on_power(site, "deviate add \{ default 5; }")], preferred: [site])
    == "{site}.yang:2: power already has this default, at a.yang:4, so use deviate replace"
  expect power_line([theirs, on_power(site, "deviate delete \{ units dB; }")], preferred: [site])
    == "{site}.yang:2: power has no units dB to delete"
}

test "a deviation that's set aside needs a target, but needn't suit it" {
  site = on_power("c", "deviate replace \{ default 5; }")
  expect power_line([on_power("b", "deviate delete \{ units dBm; }"), site], preferred: ["c"])
    == "+--rw power?   int8 = 5"
  expect power_line([module("b", "deviation /a:one/a:gain \{ deviate add; }"), site], preferred: [
    "c",
  ]) == "b.yang:2: /a:one has no a:gain"
}

test "the nodes above and below a preferred deviation, and other uses, are deviated as before" {
  (mine, theirs) = each(("one", "one/a:power"), ("one/a:power", "one"), ("two/a:power", "one"))
  site = module("c", "deviation /a:{mine} \{ deviate add \{ must m; } }")
  vendor = module("b", "deviation /a:{theirs} \{ deviate add \{ config false; } }")
  patch = module("d", "deviation /a:{theirs} \{ deviate add \{ config true; } }")
  expect power_line([site, vendor], preferred: ["c"]) == "+--ro power?   int8 = 20"
  expect power_line([site, vendor, patch], preferred: ["c"])
    == "d.yang:2: this config conflicts with the deviation at b.yang:2"
}

test "a preferred module that's only imported sets nothing aside" {
  sources = [base(), on_power("b", "deviate replace \{ default 5; }")]
  site = on_power("c", "deviate replace \{ default 6; }")
  explain: List<Text> = each([], ["power"])
  expect run(sources + [site], explain: explain, import_only: ["c"], preferred: ["c"]).text
    == run(sources, explain: explain).text
}

// A config or a not-supported that stands.

fn write_tx_and_rx() {
  write_module("radio", `prefix r;`, [
    `container tx {`,
    `  leaf power { type int8 { range "-10..40"; } default 10; }`,
    `}`,
    `container rx { leaf gain { type int8; } }`,
  ])
}

test "a vendor's config gives way only to a preferred config" with scenarios {
  with_tool(() => {
    write_tx_and_rx()
    write_module("site", on_radio, [
      `deviation /r:tx { deviate add { must "r:power <= 20"; } }`,
      `deviation /r:rx { deviate add { config true; } }`,
    ])
    write_module("vendor", on_radio, [
      `deviation /r:tx { deviate add { config false; } }`,
      `deviation /r:rx { deviate add { config false; } }`,
    ])
    expect run_command("radio.yang site.yang vendor.yang --prefer site") == printed("""
      module: radio
        +--ro tx
        |  +--ro power?   int8 (-10..40) = 10
        +--rw rx
           +--rw gain?   int8
      """)
  })
}

test "what's below a node inherits from the deviations that are applied to it" {
  vendor = module("b", "deviation /a:one \{ deviate add \{ config false; } }")
  site = module("c", "deviation /a:one \{ deviate add \{ must m; } }")
  expect power_line([vendor, site], preferred: ["c"]) == "+--ro power?   int8 = 20"

  writable = module("c", "deviation /a:one \{ deviate add \{ config true; } }")
  expect power_line([vendor, writable], preferred: ["c"]) == "+--rw power?   int8 = 20"
}

test "a config that stands is checked, and can conflict, as without --prefer" {
  site = on_power("c", each("deviate add \{ must m; }", "deviate not-supported;"))
  vendor = on_power("b", "deviate add \{ config false; }")
  expect power_line([vendor, site, on_power("d", "deviate add \{ config true; }")], preferred: [
    "c",
  ]) == "d.yang:2: this config conflicts with the deviation at b.yang:2"
  expect power_line([on_power("b", "deviate delete \{ config false; }"), site], preferred: ["c"])
    == "b.yang:2: power has no config false to delete"
}

test "preferring a module never brings back what another declares not supported" {
  also = each("", "deviate add \{ config true; }")
  vendor = module("b", "deviation /a:one \{ deviate not-supported; {also} }")
  site = module("c", "deviation /a:one \{ deviate add \{ config false; } }")
  expect run([base(), vendor, site], preferred: ["c"]).text
    == "module: a\n  +--rw two\n     +--rw power?   int8 = 10"
}

test "a vendor's not-supported stands, though its other deviation is set aside" with scenarios {
  with_tool(() => {
    write_module("radio", `prefix r;`, [`leaf tilt { type int8; }`])
    write_module("site", on_radio, [`deviation /r:tilt { deviate add { default 2; } }`])
    write_module("vendor", on_radio, [
      `deviation /r:tilt { description "Fixed antenna."; deviate not-supported; }`,
      `deviation /r:tilt { deviate add { units degrees; } }`,
    ])
    expect run_command("vendor.yang site.yang radio.yang -p site -x tilt") == printed("""
      /radio:tilt is absent
        because it is declared not supported, by the deviation at vendor.yang:3
          "Fixed antenna."
        defined as leaf tilt (radio.yang:3)
        default was deviated from (not set) to 2 (site.yang:3)
        the deviation at vendor.yang:4 was set aside by --prefer
      """)
  })
}

// Explains x once b, c and then d have deviated it in these ways, with d preferred.
fn explained_after(deviates: [Str]) -> Text {
  sources = List.filled_by(3, at => module("bcd"[at..=at], "deviation /a:x \{\n{deviates[at]} }"))
  run([module("a", "anyxml x;")] + sources, explain: ["x"], preferred: ["d"]).text
}

test "a not-supported that stands is a reason, and only what comes with it is set aside" {
  (remove, change) = ("deviate not-supported;", "deviate add \{ config false; }")
  expect explained_after([remove, "{remove} {change}", "deviate add \{ config true; }"]) == """
    /a:x is absent
      because it is declared not supported, by the deviation at b.yang:2
      because it is declared not supported, by the deviation at c.yang:2
      defined as anyxml x (a.yang:2)
      config was deviated from (not set) to true (d.yang:3)
      the deviation at c.yang:2 was set aside by --prefer
    """
}

test "a preferred not-supported sets aside all but a config, even a not-supported" {
  remove = "deviate not-supported;"
  expect explained_after([remove, "deviate add \{ config false; must m; }", remove]) == """
    /a:x is absent
      because it is declared not supported, by the deviation at d.yang:2
      defined as anyxml x (a.yang:2)
      config was deviated from (not set) to false (c.yang:3)
      the deviation at b.yang:2 was set aside by --prefer
      the deviation at c.yang:2 was set aside by --prefer
    """
}

test "a deviation that says not-supported twice is named twice, unless it gives way" {
  twice = "deviate not-supported; deviate not-supported;"
  (reason, nothing) = ("it is declared not supported", "deviate add;")
  expect explained_after([nothing, nothing, twice]).count(reason) == 2
  expect explained_after([twice, nothing, nothing]).count(reason) == 1
}

// What an explanation names as set aside.

test "an explanation names the deviations that --prefer set aside" with scenarios {
  with_tool(() => {
    write_site_and_vendor()
    write_module("patch", on_radio, [
      `deviation /r:cell/r:power { deviate replace { type int8 { range "0..21"; } } }`,
    ])
    expect run_command("radio.yang vendor.yang site.yang patch.yang -p site -t -x power -x band")
      == printed(
        """
          /radio:cell/power is present
            defined as leaf power (radio.yang:4)
            default 10 (radio.yang:4)
            type int8 (0..17) (site.yang:3)
            type was deviated from int8 (-10..40) to int8 (0..17) (site.yang:3)
            the deviation at patch.yang:3 was set aside by --prefer
            the deviation at vendor.yang:3 was set aside by --prefer
            the deviation at vendor.yang:5 was set aside by --prefer
            accepts int8 (0..17) = 10

          /radio:cell/band is present
            defined as leaf band (radio.yang:5)
            type uint16 (48|78) (vendor.yang:4)
            type was deviated from uint16 to uint16 (48|78) (vendor.yang:4)
            accepts uint16 (48|78)
          """,
        dropped(3, "default") + dropped(5, "units"),
      )
  })
}

test "a deviation is named as set aside only if something in it was" with scenarios {
  with_tool(() => {
    write_tx_and_rx()
    write_module("site", on_radio, [
      `deviation /r:tx { deviate add { must "r:power <= 20"; } }`,
      `deviation /r:rx { deviate add { must "r:gain <= 9"; } }`,
    ])
    write_module("vendor", on_radio, [
      `deviation /r:tx {`,
      `  deviate add {`,
      `    config false;`,
      `    must "r:power >= 0";`,
      `  }`,
      `}`,
      `deviation /r:rx { deviate add { config false; } }`,
    ])
    explained = """
      /radio:tx is present
        defined as container tx (radio.yang:3)
        must "r:power <= 20" (site.yang:3)
        config false (vendor.yang:5)
        must was deviated from (not set) to "r:power <= 20" (site.yang:3)
        config was deviated from (not set) to false (vendor.yang:4)
        the deviation at vendor.yang:3 was set aside by --prefer

      /radio:rx is present
        defined as container rx (radio.yang:6)
        must "r:gain <= 9" (site.yang:4)
        config false (vendor.yang:9)
        must was deviated from (not set) to "r:gain <= 9" (site.yang:4)
        config was deviated from (not set) to false (vendor.yang:9)
      """
    expect run_command("radio.yang site.yang vendor.yang -p site -x tx -x rx") == printed(
      explained,
      stderr: "yangtree: vendor.yang:6: warning: --prefer drops this must of /radio:tx\n",
    )
  })
}

test "what's set aside is named by file and then line, between the changes and what's accepted" {
  theirs = "deviation /a:x \{ deviate replace \{ default 2; } }"
  sources = [
    module("a", "grouping g \{ leaf x \{ type int8; } } uses g \{ refine x \{ default 1; } }"),
    Source("z.yang", module("b", theirs).contents),
    module("c", "{theirs} {theirs}{"\n".repeat(8)}{theirs}"),
    module("d", theirs),
  ]
  expect run(sources, explain: ["x"], preferred: ["d"], shows_types: true).text == """
    /a:x is present
      defined as leaf x (a.yang:2)
      brought in by uses g (a.yang:2)
      type int8 (a.yang:2)
      default 2 (d.yang:2)
      default was refined from (not set) to 1 (a.yang:2)
      default was deviated from 1 to 2 (d.yang:2)
      the deviation at c.yang:2 was set aside by --prefer
      the deviation at c.yang:2 was set aside by --prefer
      the deviation at c.yang:10 was set aside by --prefer
      the deviation at z.yang:2 was set aside by --prefer
      accepts int8 = 2
    """
}

test "what's set aside on an implied case is named for its field, since its path means that" {
  remove = "deviation /a:pick/a:x \{ deviate not-supported; }"
  sources = [
    module("a", "choice pick \{ anyxml x; } augment /pick/x \{ anyxml y; }"),
    module("b", remove),
    module("c", remove),
  ]
  expect run(sources, explain: ["/pick/x"], preferred: ["c"]).text == """
    /a:pick/x/x is absent
      because its ancestor /a:pick/x is declared not supported, by the deviation at c.yang:2
      defined as anyxml x (a.yang:2)
      the deviation at b.yang:2 was set aside by --prefer
    """
  expect not run(sources, explain: [each("y", "pick")], preferred: ["c"]).text.contains("set aside")
}

// The warnings about dropped properties.

test "a limit that --prefer drops gets a warning" with scenarios {
  with_tool(() => {
    write_tx_and_rx()
    write_module("site", on_radio, [`deviation /r:tx/r:power { deviate replace { default 30; } }`])
    write_module("vendor", on_radio, [
      `deviation /r:tx/r:power {`,
      `  deviate replace {`,
      `    default 20;`,
      `    type int8 { range "0..23"; } } }`,
    ])
    tree = """
      module: radio
        +--rw tx
        |  +--rw power?   int8 (-10..40) = 30
        +--rw rx
           +--rw gain?   int8
      """
    expect run_command("radio.yang site.yang vendor.yang -p site") == printed(
      tree,
      stderr: "yangtree: vendor.yang:6: warning: --prefer drops this type of /radio:tx/power\n",
    )
  })
}

test "only a present node gets a warning of what's dropped, even if it has no row" {
  body = ["extra/a:x", "one/a:power", "two/a:power", "reset/a:input"]
    .map(path => "deviation /a:{path} \{ deviate add \{ must @; } }")
    .join("\n")
  sources = [
    Source("a.yang", base().contents.replace("feature f;\n", "feature f; rpc reset;\n")),
    module("b", body.replace("@", "p") + "deviation /a:one \{ deviate not-supported; }"),
    module("c", body.replace("@", "q")),
  ]
  present: List<Text> = [
    "b.yang:4: --prefer drops this must of /a:two/power",
    "b.yang:5: --prefer drops this must of /a:reset/input",
  ]
  expect run(sources, preferred: ["c"]).warnings == present
  expect run(sources, "a:f", preferred: ["c"]).warnings
    == ["b.yang:2: --prefer drops this must of /a:extra/x"] + present
  expect run(sources, import_only: [each("a", "b", "c")], preferred: ["c"]).warnings.is_empty()
}

test "a dropped delete gets a warning, unless a preferred module adds or deletes that rule" {
  vendor = on_power("b", "deviate delete \{ must a; }")
  other = on_power("c", "deviate add \{ must b; }")
  expect run([base(), vendor, other], preferred: ["c"]).warnings
    == ["b.yang:2: --prefer drops this must of /a:one/power"]

  same = on_power("c", "deviate {each("add", "delete")} \{ must a; }")
  expect run([base(), vendor, same], preferred: ["c"]).warnings.is_empty()
}

// Generated deviations, compared with a model or with a run without the option.

test "--prefer gives just what editing the other modules by hand does, and says what it took out" (
  seed: u64,
  count: DeviationCount,
) {
  site = Site(seed, count)
  for path in [""] + prefer_model.paths { expect site.output(path) == site.expected(path) }
}

test "no deviation of a present node is dropped unnoticed, and nothing else is warned of" (
  seed: u64,
  count: DeviationCount,
) {
  site = Site(seed, count)
  if site.warnings() is some(warnings) { expect warnings == site.expected_warnings() }
}

// Leaves out what an explanation says about the node's ancestors.
fn own_lines(paragraph: Str) -> List<Text> {
  paragraph.lines().filter(line => not line.contains("its ancestor")).map(line => "{line}")
}

test "preferring a module never changes a node that it doesn't deviate" (
  seed: u64,
  count: DeviationCount,
) {
  site = Site(seed, count)
  for path in prefer_model.paths.filter(path => not site.has_preference_at(path)) {
    (before, after) = (site.without_preferences().output(path), site.output(path))
    if before.starts_with("/") and after.starts_with("/") {
      expect own_lines(after) == own_lines(before)
    }
  }
}

// Returns each row's rw or ro and its name.
fn access_marks(tree: Str) -> List<Text> {
  tree.lines().filter_map(line => "{(try line.cut_text("+--").1).cut('?').0}")
}

test "preferring a module that deviates no config never changes which fields are writable" (
  seed: u64,
  count: DeviationCount,
) {
  site = Site(seed, count)
  for name in ["b", "c", "d"] {
    before = site.without_config_in(name, is_preferred: false).output("")
    after = site.without_config_in(name, is_preferred: true).output("")
    if before.starts_with("module:") and after.starts_with("module:") {
      expect access_marks(after) == access_marks(before)
    }
  }
}

test "preferring modules makes no field present or absent" (seed: u64, steps: StepCount) {
  world = World(seed, steps, has_imports: each(false, true))
  names = Set.of(world.fields.map(field => field.step().name)).keys()
  (sources, features, import_only) = (world.sources(), world.list_text(), world.import_only)
  choices: List<List<Text>> = [["a"], ["b"], ["c"], ["a", "c"]]
  preferred = choices[Int(seed % 4)]
  explained =
    run(sources, features, explain: names, import_only: import_only, preferred: preferred).text
  expect explained.lines().filter(line => not line.starts_with(" "))
    == run(sources, features, explain: names, import_only: import_only).text
      .lines()
      .filter(line => not line.starts_with(" "))
}
