// Measured values and ranges of them. All are whole thousandths, so no bound is ever rounded.
import bytes { Bytes }

const scale = 1000

// A million million either way, in thousandths. This leaves i128 room for exact averages.
pub const max_value = 1_000_000_000_000 * scale

pub type Value = Int where -max_value <= it <= max_value
pub const value_rule = "a number from -10^12 to 10^12, with at most 3 decimal places"

type Thousandths = Decimal(3)

pub fn parse_value(text: Str) -> Value? {
  number = try Thousandths.read(text)
  Value.of(number.units)
}

// Writes a number of thousandths as a decimal, with no trailing zeros.
pub fn format(thousandths: i128) -> Text {
  sign = if thousandths < 0 { "-" } else { "" }
  size = thousandths.abs()
  "{sign}{size / scale}.{Int(size % scale).zero_pad(3)}".without_trailing_zeros()
}

// Both ends are included.
pub data Range { low: Value, high: Value } where low <= high
pub Range is Bytes

pub fn Range.has(self, value: Value) -> Bool { @low <= value <= @high }

// A range as wide as this one, with `value` as near its middle as the limits of a Value allow.
pub fn Range.centered_on(self, value: Value) -> Range {
  claim result.low <= value <= result.high and result.high - result.low == @high - @low

  width = @high - @low
  low = (value - width / 2).clamp(-max_value, max_value - width)
  Range { low, high: low + width }
}

pub fn Range.negated(self) -> Range { Range { low: -@high, high: -@low } }

// Reads a range such as "-2..7.5".
pub fn Range.parse(text: Str) -> Range? {
  (low_text, some(high_text)) = text.cut_text("..") else return none

  // "1...5" could be 1 to .5, or 1. to 5.
  if high_text.starts_with(".") { return none }
  low = try parse_value(low_text)
  high = try parse_value(high_text)
  if low <= high { Range { low, high } } else { none }
}

pub Range is Shown {
  fn text(self) -> Text { "{format(@low)}..{format(@high)}" }
}
