import ./samples { expanded, module, submodule }

test "nodes nest in the order that they're written" {
  expect expanded([module("a", "container z \{ anyxml y; list x \{ anydata w; } } anyxml v;")])
    == "z z/y z/x z/x/w v"
}

test "a submodule's nodes follow its module's" {
  expect expanded([submodule("s", "a", "anyxml y;"), module("a", "include s; anyxml x;")]) == "x y"
}

test "a choice's bare field gets a case, and an rpc gets an input and an output" {
  expect expanded([module("a", "choice c \{ anyxml x; case k \{ anyxml k; } }")])
    == "c c/x c/x/x c/k c/k/k"
  expect expanded([module("a", "rpc r \{ input \{ anyxml x; } }")])
    == "r r/input r/input/x r/output"
}

test "siblings can't share a name, even across a choice" {
  clash = "a.yang:3: x is already defined at a.yang:2"
  expect expanded([module("a", "anyxml x;\ncontainer x;")]) == clash
  expect expanded([module("a", "anyxml x;\nchoice c \{ anyxml x; }")]) == clash
  expect expanded([module("a", "choice c \{ case k \{ anyxml x; }\ncase l \{ anyxml x; } }")])
    == clash
  expect expanded([module("a", "choice c \{ case x;\nanyxml x; }")]) == clash
  expect expanded([module("a", "anyxml x; choice c \{ case x; }"), module("b", "anyxml x;")])
    == "x c c/x x"
}
