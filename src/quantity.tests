const plain = Dimension {}
const length = Dimension { powers: [0, 1, 0, 0, 0, 0, 0] }
const time = Dimension { powers: [0, 0, 1, 0, 0, 0, 0] }

fn exact(value: Int, dimension: Dimension = Dimension {}) -> Quantity {
  Quantity.exact(Ratio.whole(value), dimension)
}

fn measured(name: Str, value: Int, uncertainty: Int) -> Quantity {
  Quantity.measured(name, Ratio.whole(value), Ratio.whole(uncertainty))
}

test "independent uncertainties add in quadrature, and shared ones add directly" {
  a = measured("a", 10, 3)
  b = measured("b", 10, 4)
  expect a.plus(b).uncertainty() == Ratio.whole(5)
  expect a.minus(b).uncertainty() == Ratio.whole(5)
  expect a.times(b).uncertainty() == Ratio.whole(50)
  expect a.plus(a).uncertainty() == Ratio.whole(6)
  expect a.power(2).uncertainty() == Ratio.whole(60)
}

test "a measurement that cancels leaves nothing behind" (x: i16, y: u16, u: u8, v: u8) {
  a = measured("a", x, u).times(exact(1, length))
  b = measured("b", Int(y) + 1, v).times(exact(1, length))
  expect a.minus(a) == exact(0, length)
  expect a.plus(a.negated()) == exact(0, length)
  expect a.plus(b).minus(b) == a
  expect a.over(b).times(b) == a
  expect b.in_terms_of(b) == exact(1)
  expect b.power(3).times(b.power(-2)) == b
  expect b.power(2).sqrt() == b
}

test "different dimensions can't be added, subtracted or converted, even at zero" {
  value = each(0, 1)
  expect exact(value, length).plus(exact(value, time)) fails :mismatch(length, time)
  expect exact(value, length).minus(exact(value)) fails :mismatch(length, plain)
  expect exact(value, length).in_terms_of(exact(1, time)) fails :mismatch(length, time)
}

expect exact(1).over(measured("a", 0, 1)) fails :division_by_zero
expect exact(0).power(-1) fails :division_by_zero
expect exact(1, length).power(99).power(2) fails :exponent_too_large
expect exact(10).power(99).power(11) fails :out_of_range
expect exact(1, length).sqrt() fails :no_root_of(length)
expect exact(-1).sqrt() fails :root_of_negative
expect measured("a", 0, 1).sqrt() fails :root_of_uncertain_zero
expect exact(0).sqrt() == exact(0)
