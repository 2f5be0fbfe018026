import ./samples { module }

fn read(expression: Str) -> Expression {
  all = modules.load([
    module("a", "feature x; feature y; anyxml n \{ if-feature '{expression}'; }"),
    module("b", "feature z;"),
  ])
  unit = all.units[0]
  node = unit.root.child(:anyxml) else panic("the sample has a node")
  written_in(node, unit, all)[0].expression
}

fn problem_in(expression: Str) -> Text {
  _ = read(expression) catch e { return e.message }
  "no problem"
}

test "not binds tighter than and, which binds tighter than or" {
  (x, y, z) = (each(false, true), each(false, true), each(false, true))
  var supported = Set<Name>()
  if x { supported.add(Name { module: "a", local: "x" }) }
  if y { supported.add(Name { module: "a", local: "y" }) }
  if z { supported.add(Name { module: "b", local: "z" }) }

  expect read("a:x").holds(supported) == x
  expect read("not not x").holds(supported) == x
  expect read("x or y and b:z").holds(supported) == (x or (y and z))
  expect read("not x and y or b:z").holds(supported) == (((not x) and y) or z)
  expect read("(x or y)and\n not(b:z)").holds(supported) == ((x or y) and not z)
  expect read("not (x and y and b:z)").holds(supported) == not (x and y and z)
  expect read("x or y or b:z").holds(supported) == (x or y or z)
}

test "a malformed expression or an unknown feature is refused" {
  expect problem_in("") == "this if-feature has nothing where it needs a feature"
  expect problem_in("x and or y") == "this if-feature has or where it needs a feature"
  expect problem_in("x y") == "this if-feature has y where it needs an operator"
  expect problem_in("(x") == "this if-feature has nothing where it needs a closing parenthesis"
  expect problem_in("x or z") == "a has no feature named z"
  expect problem_in("c:x") == "the module c wasn't supplied"
  expect problem_in("(".repeat(2000)) == "this if-feature is nested too deeply"
}
