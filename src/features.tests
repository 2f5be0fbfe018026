import server/scenarios { run_command, write_file }
import ./commands { printed, write_module }
import ./main { with_tool }
import ./samples { module, submodule }

// Returns the supported features, and then any warnings, or else the problem.
fn resolved(list: Str, extra: Str = "") -> Text {
  all = modules.load([
    module(
      "a",
      "feature mimo \{ if-feature b:beams; } feature basic \{ if-feature 'not mimo'; } {extra}",
    ),
    module("b", "feature beams; feature gps;"),
  ])
  features = resolve(all, [Source("list", list)]) catch problem { return "{problem}" }

  names = features.supported.map(name => "{name}").sorted()
  (names + features.warnings.map(warning => "[{warning}]")).join(" ")
}

test "only listed features are supported" {
  expect resolved("") == ""
  expect resolved("\u{feff}# b:beams\r\n\r\n  b:gps  # fitted\r\n") == "b:gps"
  expect resolved("a:mimo,b:beams b:gps b:gps") == "a:mimo b:beams b:gps"
}

test "a wildcard takes each feature whose prerequisites hold" {
  expect resolved("b:*") == "b:beams b:gps"
  expect resolved("a:*") == "a:basic"
  expect resolved("*") == "a:mimo b:beams b:gps"
}

test "a listed feature is off if its prerequisite is" {
  expect resolved("a:basic\na:mimo")
    == `a:basic [list:2: a:mimo is off, because it needs "b:beams" (a.yang:2)]`
}

test "a misspelled entry is never silently ignored" {
  expect resolved("\nb:beam") == "list:2: b has no feature named beam"
  expect resolved("gps") == "list:1: expected module:feature, module:* or *, but found gps"
  expect resolved("b:") == "list:1: expected module:feature, module:* or *, but found b:"
  expect resolved("d:gps") == "[list:1: d:gps is ignored, because d wasn't supplied]"
}

test "features can't depend on each other" {
  expect resolved("", "feature x \{ if-feature 'not y'; } feature y \{ if-feature x; }")
    == "a.yang:2: features depend on each other: a:x needs a:y needs a:x"
  expect resolved("", "feature x \{ if-feature x; }")
    == "a.yang:2: features depend on each other: a:x needs a:x"
}

test "an entry that names a submodule is pointed to its module" {
  all = modules.load([module("a", "include s;"), submodule("s", "a", "feature f;")])
  expect resolve(all, [Source("list", "s:f")]).warnings.map(warning => warning.message)
    == ["s:f is ignored, because s is a submodule of a"]
}

test "a listed feature is off without its prerequisite, and so are the fields that need it"
    with scenarios {
  with_tool(() => {
    write_module("radio", `prefix r;`, [
      `feature tdd; feature fdd; feature beams; feature sleep;`,
      `feature tracking { if-feature beams; }`,
      `leaf pattern { if-feature "tdd and not fdd"; type string; }`,
      `leaf offset { if-feature "fdd or (tdd and beams)"; type uint16; }`,
      `leaf interval { if-feature tracking; type uint8; }`,
      `leaf doze { if-feature sleep; type boolean; }`,
      `container antenna { if-feature beams; leaf slots { if-feature tdd; type uint8; } }`,
    ])
    write_file("unit.features", "# indoor unit\nradio:tdd, radio:tracking  # no radio:beams\n")
    tree = """
      module: radio
        +--rw pattern?   string
        +--rw doze?      boolean
      """
    expect run_command("radio.yang -f unit.features -e radio:sleep") == printed(
      tree,
      stderr: "yangtree: unit.features:2: warning: radio:tracking is off, because it needs \"beams\" (radio.yang:4)\n",
    )
  })
}
