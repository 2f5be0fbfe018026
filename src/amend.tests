import ./samples { module, refusal, run }

const radio = "grouping radio \{ container tx \{ leaf power \{ type int8; default 10; } } }"

test "refining one use leaves the earlier and the later ones alone" {
  body = `
    container before { uses radio; }
    container refined {
      uses radio { refine tx/power { default 20; } refine a:tx { presence on; config false; } }
    }
    container after { uses radio; }
    `
  expect run([module("a", radio + body)]).text == """
    module: a
      +--rw before
      |  +--rw tx
      |     +--rw power?   int8 = 10
      +--rw refined
      |  +--ro tx!
      |     +--ro power?   int8 = 20
      +--rw after
         +--rw tx
            +--rw power?   int8 = 10
    """
}

test "the outer use's refine wins, even from another module" {
  library =
    module("b", radio + "grouping loud \{ uses radio \{ refine b:tx/b:power \{ default 20; } } }")
  user =
    module("a", "uses b:loud \{ refine tx/power \{ default 30; } } container c \{ uses b:loud; }")
  expect run([library, user]).text == """
    module: a
      +--rw tx
      |  +--rw power?   int8 = 30
      +--rw c
         +--rw tx
            +--rw power?   int8 = 20
    """
}

test "a refine replaces all of a leaf-list's defaults, and reaches into a choice" {
  body = `
    grouping g { leaf-list l { type t; default 1; default 2; } choice c { anyxml x; } }
    uses g { refine l { default 3; default 4; } refine c/x/x { mandatory true; } }
    `
  expect run([module("a", body)]).text == """
    module: a
      +--rw l*   t = 3, 4
      +--rw (c)?
         +--:(x)
            +--rw x   <anyxml>
    """
}

test "a refine can't reach a neighbor that came from another use" {
  body = "grouping other \{ anyxml x; } uses radio; uses other \{ refine tx/power \{ default 1; } }"
  expect refusal(() => run([module("a", radio + body)])) == "a.yang:2: the grouping has no tx/power"
}

test "a refine has to suit its target" {
  (refine, problem) = match each(0..4) {
    0 => ("tx/gain;", "the grouping has no tx/gain")
    1 => ("/tx;", "\"\" isn't a name")
    2 => ("tx \{ default 1; }", "the container tx can't have default")
    else => ("tx/power \{ default 1; default 2; }", "the leaf power can have only one default")
  }

  expect refusal(() => run([module("a", radio + "uses radio \{ refine {refine} }")]))
    == "a.yang:2: {problem}"
}

test "a refine adds a must to those that are there, in that use alone" {
  body =
    `grouping g { anyxml x { must a; } } uses g { refine x { must b; } } container c { uses g; }`
  explained = run([module("a", body)], explain: ["x"]).text
  musts = explained.lines().filter(line => line.starts_with("  must "))
  expect musts == [
    "  must a (a.yang:2)",
    "  must b (a.yang:2)",
    "  must was refined from a to a, b (a.yang:2)",
    "  must a (a.yang:2)",
  ]
}
