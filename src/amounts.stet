// Exact decimal numbers, for lengths, flows, pressures and coefficients in any units.
import big
import decimal

pub const places = 9

pub type Amount = Decimal(9)
pub type Positive = Amount where it > 0
pub type NonNegative = Amount where it >= 0

// A result doesn't fit in an Amount, which holds a little over nine billion.
pub data TooLarge {}

pub data BadNumber { message: Text }

pub const number_chars = ascii_set("0123456789.")

// Reads digits with an optional decimal point. `what` names the number in a failure.
pub fn read(text: Str, what: Str) -> NonNegative {
  if not text.bytes.all(byte => number_chars.has(byte)) or decimal.split(text) is none {
    fail BadNumber { message: "{what} must be a number such as 150 or 1.75, not '{text}'" }
  }

  amount = Amount.read(text)
    else fail BadNumber { message: "{what} is too large, or has over {places} decimal places" }
  amount
}

pub fn read_positive(text: Str, what: Str) -> Positive {
  amount = read(text, what)
  if amount == 0 { fail BadNumber { message: "{what} must be more than 0" } }
  amount
}

// Writes the shortest form, such as 2.5.
pub fn show(amount: Amount) -> Text { amount.text().without_trailing_zeros() }

// Writes every digit, and adds zeros to have at least as many decimal places as `pattern`.
pub fn show_like(amount: Amount, pattern: Amount) -> Text {
  wanted = max(places_used(amount), places_used(pattern))
  text = amount.text()
  text[..text.size - (places - wanted)].trim_suffix(".")
}

fn places_used(amount: Amount) -> Size { show(amount).cut('.').1?.size else 0 }

pub fn add(a: Amount, b: Amount) -> Amount { a.checked_add(b) else fail TooLarge {} }

pub fn subtract(a: Amount, b: Amount) -> Amount { a.checked_sub(b) else fail TooLarge {} }

// Whether `units` is the multiple of `step` that's nearest to numerator / denominator. A tie goes
// to the larger.
pub spec fn is_rounded(units: Int, numerator: Int, denominator: Int, step: Int) -> Bool {
  step > 0
    and units % step == 0
    and (2 * units - step) * denominator <= 2 * numerator < (2 * units + step) * denominator
}

// Divides one product by another, with no error before it rounds to a multiple of `step`. The
// quotient counts an Amount's smallest units.
pub fn round_quotient(numerator: big.Integer, denominator: big.Integer, step: Positive) -> Amount {
  proved require numerator.value() >= 0 and denominator.value() > 0
  claim if succeeds {
    result >= 0 and is_rounded(result.units, numerator.value(), denominator.value(), step.units)
  }

  steps = numerator.div_rounded(denominator.mul_int(step.units), :half_up)
    else panic("the divisor is positive")
  Amount.units(steps.mul_int(step.units).to_int() else fail TooLarge {})
}
