// What kind of thing a quantity is, as powers of the seven base quantities.

pub const max_exponent = 99

pub type Exponent = Int where -max_exponent <= it <= max_exponent

// The powers are of mass, length, time, current, temperature, amount and luminous intensity.
pub data Dimension { powers: [Exponent; 7] = [0; 7] }

// The symbol of a unit for each base quantity, in the same order.
pub type BaseUnits = [Str; 7]

pub const si_units: BaseUnits = ["kg", "m", "s", "A", "K", "mol", "cd"]

// Returns none if an exponent would be out of range.
pub fn Dimension.times(self, other: Dimension) -> Dimension? {
  claim (result is not none) == every i in 0..7 { (@powers[i] + other.powers[i]).abs() <= 99 }
  claim if result is some(product) {
    every i in 0..7 { product.powers[i] == @powers[i] + other.powers[i] }
  }

  var product = Dimension {}
  for i, power in @powers { product.powers[i] = try Exponent.of(power + other.powers[i]) }
  product
}

pub fn Dimension.inverse(self) -> Dimension {
  claim every i in 0..7 { result.powers[i] == -@powers[i] }

  var inverse = Dimension {}
  for i, power in @powers { inverse.powers[i] = -power }
  inverse
}

// Returns none if an exponent is odd.
pub fn Dimension.sqrt(self) -> Dimension? {
  claim (result is not none) == every i in 0..7 { @powers[i] % 2 == 0 }
  claim if result is some(root) {
    every i in 0..7 { 2 * root.powers[i] == @powers[i] }
  }

  var root = Dimension {}
  for i, power in @powers {
    if power % 2 != 0 { return none }
    root.powers[i] = power / 2
  }

  root
}

// Returns units as a formula would have them, such as "[kg m^2 s^-1]".
pub fn Dimension.in_units(self, symbols: BaseUnits = si_units) -> Text {
  var factors = List<Text>()
  for i, power in @powers {
    if power == 1 { factors.push(symbols[i]) }
    if power != 1 and power != 0 { factors.push("{symbols[i]}^{power}") }
  }

  if factors.is_empty() { "[1]" } else { "[{factors.join(" ")}]" }
}

expect Dimension {}.in_units() == "[1]"
expect Dimension { powers: [1, 2, -1, 0, 0, 0, 0] }.in_units() == "[kg m^2 s^-1]"
