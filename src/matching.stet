// Decides whether a number that was found in a program stands for a value.
import big { Integer }
import ./ratio { power_of_ten, Ratio, Scientific }
import ./reply

// Programs work in doubles, so a number may be off by one part in this many.
const double_precision = 1_000_000_000_000_000

pub fn matches(number: Scientific, value: Ratio) -> Bool {
  // Zero matches only zero.
  claim if number.digits.is_zero() { result == value.is_zero() }

  // Written coarsely enough, any value would round to zero.
  if number.digits.is_zero() { return value.is_zero() }

  // All three become whole numbers, by counting in the finer of the two last places.
  shown = value.rounded(reply.value_digits)
  finest = min(number.exponent, shown.exponent)
  place = power_of_ten(number.exponent - finest).to_integer()
  shown_place = power_of_ten(shown.exponent - finest).to_integer()
  agrees(number.digits.mul(place), shown.digits.mul(shown_place), place)
}

// `place` is what a 1 in the number's last written digit is worth.
fn agrees(number: Integer, value: Integer, place: Integer) -> Bool {
  spec written = number.value()
  spec actual = value.value()
  spec unit = place.value()

  // It's rounded either way, or cut off toward zero, or within 1e-15.
  claim if 0 < unit <= written.abs() {
    result
      == (2 * actual - unit <= 2 * written <= 2 * actual + unit
        or (0 < written <= actual < written + unit)
        or (written - unit < actual <= written < 0)
        or 1_000_000_000_000_000 * (written - actual).abs() <= actual.abs())
  }

  // A number with the wrong sign is never called right, and nor is one that's over twice the value.
  claim if 0 < unit <= written.abs() and result {
    written.sign() == actual.sign() and written.abs() <= 2 * actual.abs()
  }

  gap = number.sub(value).abs()
  is_rounded = gap.mul_int(2).compare(place) <= 0
  is_cut_off = number.abs().compare(value.abs()) <= 0 and gap.compare(place) < 0
  is_as_near_as_a_double = gap.mul_int(double_precision).compare(value.abs()) <= 0
  is_rounded or is_cut_off or is_as_near_as_a_double
}
