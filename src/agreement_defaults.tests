// Tests which of two modules' defaults agree.
import server/scenarios { CommandResult, run_command }
import ./agreement { Import, Prefixes, defaults_agree, on_x }
import ./commands { on_radio, printed, write_module }
import ./main { with_tool }
import ./modules { Source }
import ./samples { module }

fn write_radio_with_defaults() {
  write_module("radio", `prefix r;`, [
    `identity source;`,
    `identity gnss { base source; }`,
    `typedef clock-source { type identityref { base source; } }`,
    `typedef address { type string; }`,
    `leaf mode { type enumeration { enum auto; enum manual; } default manual; }`,
    `leaf server { type address; default none; }`,
    `leaf peer { type string; default none; }`,
    `leaf clock { type clock-source; }`,
  ])
}

test "equal defaults agree, even if they look like names" with scenarios {
  with_tool(() => {
    write_radio_with_defaults()
    write_module("site", on_radio, [
      `import ietf-ntp { prefix ntp; }`,
      `deviation /r:mode { deviate replace { default auto; } }`,
      `deviation /r:server { deviate replace { default "ntp://10.0.0.1"; } }`,
      `deviation /r:peer { deviate replace { default "dev:830"; } }`,
      `deviation /r:clock { deviate replace { default r:gnss; } }`,
    ])
    write_module("vendor", `prefix dev; import radio { prefix q; }`, [
      `identity auto;`,
      `deviation /q:mode { deviate replace { default auto; } }`,
      `deviation /q:server { deviate replace { default "ntp://10.0.0.1"; } }`,
      `deviation /q:peer { deviate replace { default "dev:830"; } }`,
      `deviation /q:clock { deviate replace { default q:gnss; } }`,
    ])
    expect run_command("radio.yang site.yang vendor.yang") == printed("""
      module: radio
        +--rw mode?     enumeration = auto
        +--rw server?   address = ntp://10.0.0.1
        +--rw peer?     string = dev:830
        +--rw clock?    clock-source = r:gnss
      """)
  })
}

fn default_conflict(line: Int) -> CommandResult {
  message = "this default conflicts with the deviation at site.yang:{line}"
  CommandResult { exit_code: 1, stderr: "yangtree: vendor.yang:{line}: {message}\n" }
}

test "different strings conflict, even if they'd be the same name" with scenarios {
  with_tool(() => {
    write_radio_with_defaults()
    write_module("site", on_radio, [`deviation /r:server { deviate replace { default "r:830"; } }`])
    write_module("vendor", on_radio, [
      `deviation /r:server { deviate replace { default "radio:830"; } }`,
    ])
    expect run_command("radio.yang site.yang vendor.yang{each("", " -t")}") == default_conflict(3)
  })
}

test "different identities conflict, even if they're spelled alike" with scenarios {
  with_tool(() => {
    write_radio_with_defaults()
    for name in ["site", "vendor"] {
      write_module(name, on_radio, [
        `identity local { base r:source; }`,
        `deviation /r:clock { deviate replace { default dev:local; } }`,
      ])
    }

    expect run_command("radio.yang site.yang vendor.yang{each("", " -t")}") == default_conflict(4)
  })
}

test "a choice's defaults agree if they're spelled alike, even if they name different cases"
    with scenarios {
  with_tool(() => {
    write_module("radio", `prefix r;`, [`choice mode { leaf manual { type empty; } }`])
    write_module("site", on_radio, [
      `augment /r:mode { case auto { leaf level { type uint8; } } }`,
      `deviation /r:mode { deviate add { default dev:auto; } }`,
    ])
    write_module("vendor", on_radio, [
      `augment /r:mode { case auto { leaf level { type uint8; } } }`,
      `deviation /r:mode { deviate add { default dev:auto; } }`,
    ])
    expect run_command("vendor.yang site.yang radio.yang") == printed("""
      module: radio
        +--rw (mode)? = dev:auto
           +--:(manual)
           |  +--rw manual?   empty
           +--:(site:auto)
           |  +--rw level?   uint8
           +--:(vendor:auto)
              +--rw level?   uint8
      """)
  })
}

// Kinds of type, and whether a default of each may name something. The last five can't be followed.
table Kind    | written: Str                        | may_name: Bool {
  string      | `type string;`                      | false
  enumeration | `type enumeration { enum n; }`      | false
  bits        | `type bits { bit n; }`              | false
  number      | `type int8;`                        | false
  identityref | `type identityref { base a:n; }`    | true
  instance    | `type instance-identifier;`         | true
  union       | `type union { type string; }`       | true
  leafref     | `type leafref { path "../other"; }` | true
  unsupplied  | `type far:t;`                       | true
  undefined   | `type a:missing;`                   | true
  undeclared  | `type nowhere:t;`                   | true
  circular    | `type a:circular;`                  | true
  typeless    | `type a:typeless;`                  | true
}

// How x comes by its type. One that's overridden is of the opposite kind.
type Route = direct | typedefs | inner_typedef | replaced | replaced_later | set_aside

table Default | text: Str {
  bare        | "n"
  prefixed    | "p:n"
  other       | "q:n"
  full        | "radio:n"
  address     | "p://10.0.0.1"
}

// A module that replaces the default of x, and may have an identity n.
data Side { prefixes: Prefixes, has_identity: Bool, default: Default }

fn Side.source(self, name: Str) -> Source {
  deviate = "deviate replace \{ default '{@default.text}'; }"
  on_x(name, @prefixes, deviate, if @has_identity { "identity n;" } else { "" })
}

// The default, if it's read as a name.
fn Side.named(self, name: Str) -> Text {
  (imported, rest) = match @default {
    :bare => return if @has_identity { "{name}:n" } else { "n" }
    :prefixed => (@prefixes.p, "n")
    :other => (@prefixes.q, "n")
    :full => (Import.undeclared, "n")
    :address => (@prefixes.p, "//10.0.0.1")
  }

  if imported is :undeclared { @default.text } else { "{imported.name}:{rest}" }
}

// Returns a, which defines x, and d, which may replace its type.
fn typed_x(keyword: Str, kind: Kind, route: Route) -> List<Source> {
  (right, wrong) =
    (kind.written, if kind.may_name { Kind.string.written } else { Kind.union.written })
  own = match route {
    :direct | :set_aside => right
    :typedefs => "type outer;"
    :inner_typedef => "type inner;"
    :replaced | :replaced_later => wrong
  }

  replacements: List<Str> = match route {
    :direct | :typedefs | :inner_typedef => []
    :replaced => [right]
    :replaced_later => [wrong, right]
    :set_aside => [wrong]
  }

  far = `import far { prefix far; }`
  deviations = replacements.map(each => "deviation /a:x \{ deviate replace \{ {each} } }")
  [
    module(
      "a",
      """
        {far} identity n; typedef circular \{ type circular; } typedef typeless;
        typedef outer \{ type base; } typedef base \{ {right} } typedef inner \{ {wrong} }
        grouping g \{ typedef inner \{ {right} } {keyword} x \{ {own} } } uses g;
        """,
    ),
    module("d", far + deviations.join(" ")),
  ]
}

test "defaults are compared by their text, unless their type may name something" (
  b: Side,
  c: Side,
  kind: Kind,
  route: Route,
  is_list: Bool,
) {
  base = typed_x(if is_list { "leaf-list" } else { "leaf" }, kind, route)
  preferred: List<Text> = if route is :set_aside { ["b", "c"] } else { [] }
  for other in [c, Side { ..c, default: b.default }] {
    expect defaults_agree(base + [b.source("b"), other.source("c")], preferred)
      == if kind.may_name { b.named("b") == other.named("c") } else { b.default == other.default }
  }
}

test "a choice's defaults are compared by their text" (b: Side, c: Side) {
  // The choice is absent, so there's no warning that it lacks its default case.
  choice = module("a", `feature f; choice x { if-feature f; }`)
  for other in [c, Side { ..c, default: b.default }] {
    expect defaults_agree([choice, b.source("b"), other.source("c")])
      == (b.default == other.default)
  }
}
