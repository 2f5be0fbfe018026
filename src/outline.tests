import server/scenarios { run_command }
import ./commands { printed, write_module }
import ./main { with_tool }
import ./samples { module, refusal, run }

test "each kind of node has its marks" {
  body = `
    list cell { key "a:id";
      leaf id { type uint8 { range "1..9"; } }
      leaf name { type string { length "1..8"; } mandatory true; }
      container lock { presence "locked"; status deprecated; anydata why; }
      choice mode { default tdd; case tdd { anyxml slots { when "../id > 1"; } } anyxml fdd; }
      leaf-list bands { type string; default n78; default "n 77"; status obsolete; }
    }
    container state { config false; leaf peer { type leafref { path "/cell/id"; } config true; } }
    rpc reset { input { leaf delay { type uint8; } } }
    rpc ping { output { leaf took { type uint8; } } }
    notification alarm { leaf text { type string; } }
    `
  expect run([module("a", body)]).text == """
    module: a
      +--rw cell* [id]
      |  +--rw id       uint8 (1..9)
      |  +--rw name     string (length 1..8)
      |  x--rw lock!
      |  |  +--rw why?   <anydata>
      |  +--rw (mode)? = tdd
      |  |  +--:(tdd)
      |  |  |  +--rw slots?   <anyxml> \{when}
      |  |  +--:(fdd)
      |  |     +--rw fdd?   <anyxml>
      |  o--rw bands*   string = n78, "n 77"
      +--ro state
      |  +--ro peer?   -> /cell/id
      +---x reset
      |  +---w input
      |     +---w delay?   uint8
      +---x ping
      |  +--ro output
      |     +--ro took?   uint8
      +---n alarm
         +--ro text?   string
    """
}

test "another module's leaf isn't a key for having its name" {
  expect run([
    module("a", "list l \{ key k; leaf k \{ type t; } }"),
    module("b", "augment /a:l \{ leaf k \{ type t; } }"),
  ]).text == "module: a\n  +--rw l* [k]\n     +--rw k      t\n     +--rw b:k?   t"
}

test "each module that has nodes gets a heading" {
  expect run([module("c", "container y;"), module("b", ""), module("a", "container x;")]).text
    == "module: a\n  +--rw x\n\nmodule: c\n  +--rw y"
}

test "a value can't add a line or control the terminal" {
  expect run([module("a", "leaf x \{ type t; default 'a\nb\u{1b}'; }")]).text
    == "module: a\n  +--rw x?   t = \"a\\nb\u{fffd}\""
}

test "each word that picks a mark is refused if any letter of it is lost" {
  (keyword, word) = each(
    ("config", "true"),
    ("config", "false"),
    ("mandatory", "true"),
    ("mandatory", "false"),
    ("status", "current"),
    ("status", "deprecated"),
    ("status", "obsolete"),
  )
  body = "anyxml x \{ {keyword} @; }"
  expect run([module("a", body.replace("@", word))]).text.starts_with("module: a")

  at = each(0..word.size)
  misspelled = module("a", body.replace("@", word[..at] + word[at + 1..]))
  expect refusal(() => run([misspelled])) is some(problem)
    and problem.starts_with("a.yang:2: {keyword} takes ")
}

test "lists, operations and notifications are printed with their marks" with scenarios {
  with_tool(() => {
    write_module("radio", `prefix r;`, [
      `list cell { key "r:id";`,
      `  leaf id { type uint8; }`,
      `  container lock { presence "locked"; status deprecated; when "../id > 1"; }`,
      `  action restart { input { leaf delay { type uint8; } } } }`,
      `rpc ping { output { leaf took { type uint16; } } }`,
      `notification alarm { anydata detail; }`,
    ])
    expect run_command("radio.yang") == printed("""
      module: radio
        +--rw cell* [id]
        |  +--rw id   uint8
        |  x--rw lock! \{when}
        |  +---x restart
        |     +---w input
        |        +---w delay?   uint8
        +---x ping
        |  +--ro output
        |     +--ro took?   uint16
        +---n alarm
           +--ro detail?   <anydata>
      """)
  })
}
