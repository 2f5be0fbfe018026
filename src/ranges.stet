// The arguments of range and length statements (RFC 7950, sections 9.2.4 and 9.4.4).
import ./spelling { without_blanks }
import ./syntax { Statement }

// Each part has one bound or two, which keep their spelling.
pub type Range { parts: List<List<Text>> }

pub Range is Shown {
  fn text(self) -> Text { @parts.map(part => part.join("..")).join("|") }
}

fn parse(argument: Str) -> Range {
  text = without_blanks(argument)
  Range { parts: text.split('|').map(part => part.split_text("..").map(bound => "{bound}")) }
}

// Returns the first of these ranges, with its min and max worked out from those that follow.
pub fn nearest(statements: [Frozen<Statement>]) -> Range? {
  var found: Range? = none
  for statement in reverse statements {
    range = parse(statement.argument)
    found = if found is some(wider) { range.with_ends(wider.ends()) } else { range }
  }

  found
}

data Ends { lowest: Text, highest: Text }

// YANG puts the bounds in rising order, which settles it for any that aren't numbers.
fn Range.ends(self) -> Ends {
  bounds = @parts.flat_map(part => part)
  var ends = Ends { lowest: bounds[0], highest: bounds[bounds.size - 1] }
  for bound in bounds {
    if is_below(bound, ends.lowest) { ends.lowest = bound }
    if is_below(ends.highest, bound) { ends.highest = bound }
  }

  ends
}

fn Range.with_ends(self, ends: Ends) -> Range {
  Range {
    parts: @parts.map(part => part.map(bound => match bound {
      "min" => ends.lowest
      "max" => ends.highest
      else => bound
    })),
  }
}

// Whether `value` is a plain decimal number, and is outside this range of the named type.
pub fn Range.excludes(self, value: Str, type_name: Str) -> Bool {
  digits = unsigned(value)
  is_octal = type_name != "decimal64" and digits.size > 1 and digits[0] == '0' and is_digits(digits)
  if is_octal { return false }

  ends = if IntegerType.from_name(type_name) is some(integer) {
    Ends { lowest: integer.lowest, highest: integer.highest }
  } else {
    Ends { lowest: "min", highest: "max" }
  }

  @with_ends(ends).parts
    .all(part => is_below(value, part[0]) or is_below(part[part.size - 1], value))
}

table IntegerType | lowest: Str            | highest: Str {
  int8            | "-128"                 | "127"
  int16           | "-32768"               | "32767"
  int32           | "-2147483648"          | "2147483647"
  int64           | "-9223372036854775808" | "9223372036854775807"
  uint8           | "0"                    | "255"
  uint16          | "0"                    | "65535"
  uint32          | "0"                    | "4294967295"
  uint64          | "0"                    | "18446744073709551615"
}

// Numbers are compared by their digits, since no number type holds both a uint64 and a decimal64.
// There are no zeros before `whole` or after `fraction`, and zero isn't negative.
data Number { is_negative: Bool, whole: Text, fraction: Text }

fn number(text: Str) -> Number? {
  (whole, after_point) = unsigned(text).cut('.')
  var fraction = after_point else "0"
  if not is_digits(whole) or not is_digits(fraction) { return none }

  while fraction.strip_suffix("0") is some(shorter) { fraction = shorter }
  digits = whole[whole.skip(0, "0")..]
  is_zero = digits.is_empty() and fraction.is_empty()
  Number { is_negative: text.starts_with("-") and not is_zero, whole: digits, fraction }
}

fn unsigned(text: Str) -> Str { text.strip_prefix("-") else text.trim_prefix("+") }

fn is_digits(text: Str) -> Bool {
  not text.is_empty() and text.bytes.all(byte => byte.is_digit())
}

fn Number.magnitude(self) -> (Int, Str, Str) { (@whole.size, @whole, @fraction) }

// This is false unless both are decimal numbers.
fn is_below(left: Str, right: Str) -> Bool {
  one = number(left) else return false
  other = number(right) else return false
  if one.is_negative != other.is_negative { return one.is_negative }
  if one.is_negative {
    other.magnitude() < one.magnitude()
  } else {
    one.magnitude() < other.magnitude()
  }
}
