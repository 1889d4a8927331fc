// A survey's figure may have any number of decimal places, as mapping tools export them. Reading
// one keeps the millimetres on both sides of it, so that each use can round in its own safe
// direction.
import decimal
import ./units { Metres }

// Which way a figure lies from its nearest millimetre: -1 is below, 1 is above and 0 is on it.
pub type Lean = Int where -1 <= it <= 1

// This is far outside the range of every column, and only keeps the arithmetic from overflowing.
const max_millimetres = 1_000_000_000_000_000

pub data Figure {
  nearest: Metres where -max_millimetres <= it.units <= max_millimetres,
  lean: Lean,
}

pub fn Figure.down(self) -> Metres { @nearest + Metres.units(min(@lean, 0)) }
pub fn Figure.up(self) -> Metres { @nearest + Metres.units(max(@lean, 0)) }

pub fn Figure.is_within(self, low: Metres, high: Metres) -> Bool {
  low <= @down() and @up() <= high
}

// Whether parts / per_mm millimetres is between the figure rounded down and the figure rounded up.
pub spec fn Figure.brackets(self, parts: Int, per_mm: Int) -> Bool {
  @down().units * per_mm <= parts <= @up().units * per_mm
}

spec fn value_of(digits: [u8]) -> Int {
  last = digits.last() else return 0
  10 * value_of(digits[..digits.size - 1]) + Int(last) - Int('0')
}

// The figure that's these digits times 10^exponent millimetres.
fn Figure.of_digits(is_negative: Bool, digits: [u8], exponent: Int) -> Figure? {
  spec parts = (if is_negative { -1 } else { 1 }) * value_of(digits) * 10.power(max(exponent, 0))
  spec per_mm = 10.power(max(-exponent, 0))
  claim if result is some(figure) {
    figure.brackets(parts, per_mm)
      and (figure.lean == 0) == (figure.nearest.units * per_mm == parts)
  }

  whole_digits = digits.size + exponent
  var whole = 0, has_rest = false
  for at, byte in digits {
    invariant 0 <= whole < max_millimetres
    invariant 0
      <= value_of(digits[..at]) - whole * 10.power(max(at - whole_digits, 0))
      < 10.power(max(at - whole_digits, 0))
    invariant has_rest == (value_of(digits[..at]) != whole * 10.power(max(at - whole_digits, 0)))

    digit = try byte.to_digit(10)
    if at < whole_digits { whole = whole * 10 + digit } else if digit > 0 { has_rest = true }
    if whole >= max_millimetres { return none }
  }

  if whole > 0 and exponent > 0 {
    whole = try whole.checked_mul(try 10.checked_pow(exponent))
    if whole >= max_millimetres { return none }
  }

  sign = if is_negative { -1 } else { 1 }
  if not has_rest {
    return Figure { nearest: Metres.units(sign * whole), lean: 0 }
  }

  if digits.get(whole_digits) is some('5'..='9') {
    Figure { nearest: Metres.units(sign * (whole + 1)), lean: -sign }
  } else {
    Figure { nearest: Metres.units(sign * whole), lean: sign }
  }
}

pub Figure is Shown {
  fn text(self) -> Text { @nearest.text() }
}

pub Figure is FromText {
  misfit = "must be a number"

  // This doesn't go through a float, which would round a long figure in either direction.
  fn read(text: Str) -> Figure? {
    written = try decimal.split(text)
    Figure.of_digits(written.is_negative, written.digits(), written.scale() + Metres.places)
  }
}
