import ./samples { expanded, module, run, submodule }

test "nodes nest in the order that they're written" {
  expect expanded([module("a", "container z \{ anyxml y; list x \{ anydata w; } } anyxml v;")])
    == "z z/y z/x z/x/w v"
}

test "a submodule's nodes follow its module's" {
  expect expanded([submodule("s", "a", "anyxml y;"), module("a", "include s; anyxml x;")]) == "x y"
}

test "a choice's bare field gets a case, and an rpc gets an input and an output" {
  expect expanded([module("a", "choice c \{ anyxml x; case k \{ anyxml k; } }")])
    == "c c/x c/x/x c/k c/k/k"
  expect expanded([module("a", "rpc r \{ input \{ anyxml x; } }")])
    == "r r/input r/input/x r/output"
}

test "siblings can't share a name, even across a choice" {
  clash = "a.yang:3: x is already defined at a.yang:2"
  expect expanded([module("a", "anyxml x;\ncontainer x;")]) == clash
  expect expanded([module("a", "anyxml x;\nchoice c \{ anyxml x; }")]) == clash
  expect expanded([module("a", "choice c \{ case k \{ anyxml x; }\ncase l \{ anyxml x; } }")])
    == clash
  expect expanded([module("a", "choice c \{ case x;\nanyxml x; }")]) == clash
  expect expanded([module("a", "anyxml x; choice c \{ case x; }"), module("b", "anyxml x;")])
    == "x c c/x x"
}

test "each use adds the grouping's nodes where it stands" {
  body =
    "grouping g \{ anyxml x; uses h; } grouping h \{ anyxml y; } grouping unused \{ anyxml z; }"
      + "container p \{ anyxml first; uses g; anyxml last; } uses a:g;"
  expect expanded([module("a", body)]) == "p p/first p/x p/y p/last x y"
}

test "names in a grouping are looked up where it's defined, and its nodes belong to the user" {
  library = module("b", "grouping g \{ uses h; } grouping h \{ anyxml from-b; }")
  user = module("a", "container p \{ grouping h \{ anyxml from-a; } uses b:g; uses h; }")
  expect expanded([library, user]) == "p p/from-b p/from-a"
}

test "a nested grouping sees the scopes around it, and not those around its use" {
  body = "container p \{ grouping g \{ uses h; } grouping h \{ anyxml outer; }"
    + "container q \{ grouping h \{ anyxml inner; } uses g; uses h; } }"
  expect expanded([module("a", body)]) == "p p/q p/q/outer p/q/inner"
  expect expanded([module("a", "container p \{ grouping g; } uses g;")])
    == "a.yang:2: a has no grouping named g"
}

test "an augment in a use sees the scopes around that use, and not the grouping's" {
  body = `
    grouping g { grouping h { anyxml wrong; } container p; }
    container c { grouping h { anyxml right; } uses g { augment p { uses h; } } }
    `
  expect expanded([module("a", body)]) == "c c/p c/p/right"
}

test "a module and its submodules share their groupings" {
  expect expanded([
    module("a", "include s; uses g; grouping h \{ anyxml x; }"),
    submodule("s", "a", "grouping g \{ uses own:h; }"),
  ]) == "x"
}

test "a use hands its when and status to the grouping's top nodes" {
  body = "grouping g \{ container p \{ container q; } } uses g \{ when x; status deprecated; }"
  expect run([module("a", body)]).text == "module: a\n  x--rw p \{when}\n     +--rw q"
}

test "a use that can't be expanded is refused" {
  expect expanded([module("a", "uses b:g;")]) == "a.yang:2: the module b wasn't supplied"
  expect expanded([
    module("a", "grouping g \{ container p \{\nuses h; } }\ngrouping h \{ uses g; } uses g;"),
  ]) == "a.yang:3: the grouping h ends up using itself"
  expect expanded([module("a", "container p \{ grouping g;\ngrouping g; uses g; }")])
    == "a.yang:3: g is already defined at a.yang:2"
  expect expanded([module("a", "grouping g \{ anyxml x; }\nuses g;\nuses g;")])
    == "a.yang:2: x (by way of a.yang:4) is already defined at a.yang:2 (by way of a.yang:3)"
}

test "nesting is refused at the grouping that goes too deep" {
  var chain = "grouping g2000;"
  for link in 0..2000 { chain += "\ngrouping g{link} \{ uses g{link + 1}; }" }
  start = each("uses b:g0;", "container p; augment /p \{ uses b:g0; }")
  expect expanded([module("a", start), module("b", chain)])
    == "b.yang:1002: groupings and nodes are nested too deeply"
}

test "an augment may build on a later one, and additions are ordered by module" {
  expect expanded([
    module("c", "container top \{ anyxml own; } augment /top \{ anyxml late; }"),
    module("b", "augment /c:top \{ container mid; anyxml own; }"),
    module(
      "a",
      "augment /c:top/b:mid/deep \{ anyxml x; } augment /c:top/b:mid \{ container deep; }",
    ),
  ]) == "top top/own top/b:mid top/b:mid/a:deep top/b:mid/a:deep/x top/b:own top/late"
}

test "augmenting one use leaves another alone" {
  groups = "grouping g \{ container p; } grouping h \{ anyxml y; }"
  inside = "container one \{ uses g \{ augment p/q \{ uses h; } augment p \{ container q; } } }"
  expect expanded([module("a", groups + inside + "container two \{ uses g; }")])
    == "one one/p one/p/q one/p/q/y two two/p"
  expect expanded([
    module("a", groups + "container one \{ uses g; } container two \{ uses g; }"),
    module("b", "augment /a:one/a:p \{ uses a:h; }"),
  ]) == "one one/p one/p/b:y two two/p"
}

test "a grouping may be used again inside its own augment" {
  expect expanded([module("a", "grouping g \{ container p; } uses g \{ augment p \{ uses g; } }")])
    == "p p/p"
}

test "an augment adds cases to a choice, and fields to an input that wasn't written" {
  additions = `
    grouping g { anyxml z; }
    augment /a:c { case k; anyxml y; uses g { refine z { mandatory true; } } }
    augment /a:r/a:input { when "x"; anyxml i; }
    `
  expect run([module("a", "choice c; rpc r;"), module("b", additions)]).text == """
    module: a
      +--rw (c)?
      |  +--:(b:k)
      |  +--:(b:y)
      |  |  +--rw y?   <anyxml>
      |  +--:(b:z)
      |     +--rw z   <anyxml>
      +---x r
         +---w input
            +---w b:i?   <anyxml> \{when}
    """
}

fn augmented(augment: Str) -> Text {
  expanded([module("a", "container p \{ anyxml x; }"), module("b", "augment {augment}")])
}

test "an augment needs a target that can hold its nodes" {
  expect augmented("a:p;") == "b.yang:2: the path of this augment has to begin with /"
  expect augmented("/p;") == "b.yang:2: the top level has no b:p"
  expect augmented("/a:p/a:y;") == "b.yang:2: /a:p has no a:y"
  expect augmented("/c:p;") == "b.yang:2: the module c wasn't supplied"
  expect augmented("/a:p/a:x;") == "b.yang:2: the anyxml /a:p/x can't be augmented"
  expect augmented("/a:p \{ case k; }") == "b.yang:2: a case can only be added to a choice"
}

test "a use or an augment can't put an operation where it couldn't be written" {
  groups = "grouping g \{ action go; } grouping h \{ notification n; }\n"
  expect expanded([module("a", groups + "list l \{ uses g; } uses h;")])
    == "l l/go l/go/input l/go/output n"

  (body, refusal) = match each(0..4) {
    0 => ("uses g;", "a.yang:3: action (a.yang:2) isn't allowed in module")
    1 => (
      "choice c \{ case k \{ uses h; } }",
      "a.yang:3: notification (a.yang:2) isn't allowed in case",
    )
    2 => ("choice c; augment /c \{ action go; }", "a.yang:3: action isn't allowed in choice")
    else =>
      ("rpc r; augment /r/input \{ uses g; }", "a.yang:3: action (a.yang:2) isn't allowed in input")
  }

  expect expanded([module("a", groups + body)]) == refusal
}

test "the use that misplaces an operation is at fault, and not the sound grouping" {
  library = module("b", "grouping g \{ action go; }")
  expect expanded([module("a", "container fine \{ uses b:g; }\nuses b:g;"), library])
    == "a.yang:3: action (b.yang:2) isn't allowed in module"
}

// Where a use can stand, at the @, and what may be put there.
table Spot     | text: Str                     | allows: Str = "" {
  top          | "@"                           | "notification"
  container    | "container p \{ @ }"          | "action notification"
  list         | "choice c \{ list l \{ @ } }" | "action notification"
  case         | "choice c \{ case k \{ @ } }"
  added_case   | "choice c; augment /c \{ @ }"
  input        | "rpc r \{ input \{ @ } }"
  added_output | "rpc r; augment /r/output \{ @ }"
  notification | "notification n \{ @ }"
  used_case    | "grouping h \{ choice c \{ case k \{ @ } } } uses h;"
  added_in_use | "grouping h \{ choice c \{ case k; } } uses h \{ augment c/k \{ @ } }"
  below_input  | "rpc r \{ input \{ container p \{ @ } } }"
  below_output | "list l \{ action r \{ output \{ list m \{ container p \{ @ } } } } }"
  below_event  | "notification n \{ choice c \{ container p \{ @ } } }"
  added_below  | "notification n \{ container p; } augment /n/p \{ @ }"
}

test "an operation is refused just where it can't be, at the use that put it there" {
  (spot, kind) = (each(Spot.all), each("action", "notification"))
  library =
    module("b", "grouping direct \{ {kind} go; } grouping chained \{ anyxml x; uses direct; }")
  use = "\nuses b:{each("direct", "chained")};\n"
  outcome = expanded([module("a", spot.text.replace("@", use)), library])
  if spot.allows.contains(kind) {
    expect outcome.words().any(path => path.ends_with("go"))
  } else {
    expect outcome.starts_with("a.yang:3: {kind} (b.yang:2) isn't allowed in ")
  }
}

test "an action can't be inside an rpc, at any depth" {
  expect expanded([module("a", "rpc r \{ input \{ container c \{\naction go; } } }")])
    == "a.yang:3: action isn't allowed in rpc"
}
