// Fractions of any size. Values are kept as these and not as floats, so that converting units loses
// nothing, and terms that should cancel do so exactly.
import big { Integer, Nat }
import server/store

// How many significant digits are kept where a result can't be exact.
pub const working_digits = 60

// A fraction is always in its lowest terms, so `==` compares values.
pub type Ratio { numerator: Integer, denominator: Nat } where not denominator.is_zero()

pub Ratio is store.Row

pub fn Ratio.whole(n: Int) -> Ratio {
  Ratio { numerator: Integer.from_int(n), denominator: Nat.from_u64(1) }
}

fn reduced(numerator: Integer, denominator: Nat) -> Ratio {
  if numerator.is_zero() { return Ratio.whole(0) }
  common = numerator.magnitude.gcd(denominator)
  Ratio {
    numerator: Integer.from_sign_and_magnitude(
      numerator.negative,
      without_factor(numerator.magnitude, common),
    ),
    denominator: without_factor(denominator, common),
  }
}

fn without_factor(n: Nat, factor: Nat) -> Nat {
  division = n.div_rem(factor) else panic("zero isn't a factor of a denominator")
  division.quotient
}

pub fn Ratio.is_zero(self) -> Bool { @numerator.is_zero() }

pub fn Ratio.is_negative(self) -> Bool { @numerator.negative }

pub fn Ratio.is_at_most(self, other: Ratio) -> Bool {
  spec mine = @numerator.value() * other.denominator.value()
  spec theirs = other.numerator.value() * @denominator.value()
  claim result == (mine <= theirs)

  left = @numerator.mul(other.denominator.to_integer())
  right = other.numerator.mul((copy @denominator).to_integer())
  left.compare(right) <= 0
}

// ## Exact arithmetic

pub fn Ratio.negated(self) -> Ratio { Ratio { ..self, numerator: @numerator.neg() } }

pub fn Ratio.abs(self) -> Ratio { Ratio { ..self, numerator: @numerator.abs() } }

pub fn Ratio.plus(self, other: Ratio) -> Ratio { @minus(other.negated()) }

pub fn Ratio.minus(self, other: Ratio) -> Ratio {
  claim if self == other or (@is_zero() and other.is_zero()) { result.is_zero() }

  left = @numerator.mul(other.denominator.to_integer())
  right = other.numerator.mul((copy @denominator).to_integer())
  reduced(left.sub(right), @denominator.mul(other.denominator))
}

pub fn Ratio.times(self, other: Ratio) -> Ratio {
  claim if @is_zero() or other.is_zero() { result.is_zero() }

  reduced(@numerator.mul(other.numerator), @denominator.mul(other.denominator))
}

// Returns none for zero.
pub fn Ratio.inverse(self) -> Ratio? {
  if @is_zero() { return none }
  Ratio {
    numerator: Integer.from_sign_and_magnitude(@is_negative(), @denominator),
    denominator: @numerator.magnitude,
  }
}

// This is quicker than `times`, since the square of a fraction is already in its lowest terms.
pub fn Ratio.squared(self) -> Ratio {
  Ratio { numerator: @numerator.mul(@numerator), denominator: @denominator.mul(@denominator) }
}

// ## Approximations

// Returns none for a negative number. The root is exact if it's a fraction, and otherwise has at
// least `working_digits` digits right.
pub fn Ratio.sqrt(self) -> Ratio? {
  claim if @is_zero() { result is some(root) and root.is_zero() }

  if @is_negative() { return none }
  if @is_zero() { return self }

  // The root of n / d is the root of n * d, over d.
  scale = power_of_ten(working_digits)
  root = @numerator.magnitude.mul(@denominator).mul(scale).mul(scale).sqrt()
  reduced(root.to_integer(), @denominator.mul(scale))
}

// This is ten digits short of `working_digits`, which leaves room for rounding to build up.
const close_digits = 50
const close_factor: Nat = power_of_ten(close_digits)

// True if the difference is smaller in size than 1e-50 of the larger number.
pub fn Ratio.is_close_to(self, other: Ratio) -> Bool {
  spec mine = @numerator.value() * other.denominator.value()
  spec theirs = other.numerator.value() * @denominator.value()
  claim result == ((mine - theirs).abs() * big.power(10, 50) < max(mine.abs(), theirs.abs()))

  if @numerator.sign() != other.numerator.sign() { return false }
  left = @numerator.mul(other.denominator.to_integer())
  right = other.numerator.mul((copy @denominator).to_integer())
  gap = left.sub(right).magnitude.mul(close_factor)
  gap.compare(left.magnitude) < 0 or gap.compare(right.magnitude) < 0
}

// The number `digits` * 10^`exponent`.
pub data Scientific { digits: Integer, exponent: Int }

pub fn Scientific.to_ratio(self) -> Ratio {
  (above, below) = scaled(@digits, Nat.from_u64(1), @exponent)
  reduced(above, below)
}

pub fn ten_to(exponent: Int) -> Ratio {
  Scientific { digits: Integer.from_int(1), exponent }.to_ratio()
}

// Rounds to `count` significant digits. A tie goes to the even digit.
pub fn Ratio.rounded(self, count: Int) -> Scientific {
  require count >= 1

  exponent = @order() - (count - 1)
  (above, below) = scaled(@numerator, @denominator, -exponent)
  digits = above.div_rounded(below.to_integer(), :half_even) else panic("below isn't zero")
  Scientific { digits, exponent }
}

// Returns the power of ten that the first significant digit stands for.
fn Ratio.order(self) -> Int {
  estimate = @numerator.magnitude.decimal().size - @denominator.decimal().size
  (above, below) = scaled(@numerator, @denominator, -estimate)
  if above.magnitude.compare(below) < 0 { estimate - 1 } else { estimate }
}

// Multiplies a fraction by 10^`exponent`, without reducing it.
fn scaled(above: Integer, below: Nat, exponent: Int) -> (Integer, Nat) {
  if exponent < 0 { return (above, below.mul(power_of_ten(-exponent))) }
  (above.mul(power_of_ten(exponent).to_integer()), below)
}

pub fn power_of_ten(exponent: Size) -> Nat { Nat.from_u64(10).pow(exponent) }

// ## Limits

const max_order_bits = 3_330  // This is a little over 1e1000.
const max_exact_bits = 2_048  // This is a little over 600 digits.

// False for a number that's too large, or too near zero.
pub fn Ratio.is_in_range(self) -> Bool {
  @is_zero()
    or (@numerator.magnitude.bit_length() - @denominator.bit_length()).abs() <= max_order_bits
}

// Rounds a very long fraction to `working_digits`, which keeps a chain of results from growing
// without end. Returns none if it's short enough to stay exact.
pub fn Ratio.shortened(self) -> Ratio? {
  if min(@numerator.magnitude.bit_length(), @denominator.bit_length()) <= max_exact_bits {
    return none
  }

  @rounded(working_digits).to_ratio()
}
