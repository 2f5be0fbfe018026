import ./samples { module, typed }

// Shows a leaf whose typedefs have these ranges, nearest first. An empty one is left out.
fn narrowed(ranges: [Str]) -> List<Text> {
  var body = "leaf x \{ type t0; } typedef t{ranges.size} \{ type int8; }"
  for at, range in ranges {
    limit = if range.is_empty() { "" } else { "range '{range}';" }
    body += "typedef t{at} \{ type t{at + 1} \{ {limit} } }"
  }

  typed([module("a", body)])
}

test "the nearest range is shown, with the next one's bounds for min and max" {
  expect narrowed([" 0 ..\n 9\t| 20 "]) == ["x: int8 (0..9|20)"]
  expect narrowed(["", "1..2", "0..9"]) == ["x: int8 (1..2)"]
  expect narrowed(["min..0 | 20..max", "min..23", "", "-30..46"]) == ["x: int8 (-30..0|20..23)"]
  expect narrowed(["min|max", "5|10..12|20"]) == ["x: int8 (5|20)"]
  expect narrowed(["min..max", "max", "0.0..46.50"]) == ["x: int8 (46.50..46.50)"]
}

test "min and max stay if no range says what they are" {
  expect narrowed(["min..max"]) == ["x: int8 (min..max)"]
  expect narrowed(["min..max", "1..max"]) == ["x: int8 (1..max)"]
  expect narrowed(["min..max", "min..-1|5"]) == ["x: int8 (min..5)"]
}

test "a range that YANG doesn't allow is still shown" {
  expect narrowed(["min..max", "10..20|-5..9"]) == ["x: int8 (-5..20)"]
  expect narrowed(["min..max", "low..high"]) == ["x: int8 (low..high)"]
  expect narrowed(["min..1..|", " "]) == ["x: int8 (..1..|)"]
}

test "a length is worked out as a range is" {
  body = `
    typedef label { type string { length "1..32"; pattern "[a-z]+"; } }
    leaf x { type label { length "4 .. max"; } }
    `
  expect typed([module("a", body)]) == ["x: string (length 4..32)"]
}

fn spelled(hundredths: Int, zeros: Str) -> Text {
  sign = if hundredths < 0 { "-" } else { "" }
  "{sign}{zeros}{hundredths.abs() / 100}.{(hundredths.abs() % 100).zero_pad(2)}{zeros}"
}

test "numbers are compared by their values" (one: i16, other: i16) {
  expect is_below(spelled(one, each("", "00")), spelled(other, each("", "0"))) == (one < other)
  expect is_below("{one}", spelled(other, "")) == (Int(one) * 100 < other)
}

expect is_below("18446744073709551614", "18446744073709551615")
expect not is_below("-0", "+0.0") and not is_below("0", "-0")
