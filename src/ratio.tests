type Divisor = Int where 1 <= it <= 30_000

fn fraction(above: Int, below: Int) -> Ratio {
  Ratio.whole(above).times(Ratio.whole(below).inverse() else panic("below is zero"))
}

fn scientific(digits: Int, exponent: Int) -> Scientific {
  Scientific { digits: Integer.from_int(digits), exponent }
}

test "arithmetic follows the school rules" (a: i16, b: Divisor, c: i16, d: Divisor) {
  left = fraction(a, b)
  right = fraction(c, d)
  expect left.plus(right) == fraction(a * d + c * b, b * d)
  expect left.minus(right) == fraction(a * d - c * b, b * d)
  expect left.times(right) == fraction(Int(a) * c, b * d)
  expect left.is_at_most(right) == (a * d <= c * b) and left.is_at_most(left)
  expect left.squared() == left.times(left)
  expect left.inverse() == if a == 0 { none } else { some(fraction(b, a)) }
}

test "the root of a square is exact" (a: u16, b: Divisor) {
  expect fraction(Int(a) * a, b * b).sqrt() == fraction(a, b)
}

test "other roots have 60 digits, and a negative number has none" {
  root = Ratio.whole(2).sqrt() else panic("2 is positive")
  expect root.rounded(60).digits.decimal()
    == "141421356237309504880168872420969807856967187537694807317668"
  expect Ratio.whole(-1).sqrt() is none
}

expect fraction(2, 3).rounded(3) == scientific(667, -3)
expect fraction(-1, 3_000).rounded(2) == scientific(-33, -5)
expect Ratio.whole(1_000).rounded(2) == scientific(10, 2)
expect Ratio.whole(125).rounded(2) == scientific(12, 1)
expect Ratio.whole(135).rounded(2) == scientific(14, 1)
expect Ratio.whole(999).rounded(2).to_ratio() == Ratio.whole(1_000)

test "a number is in range from 1e-1000 to 1e1000" {
  inside = scientific(1, each(-1_000, 0, 1_000)).to_ratio()
  expect inside.is_in_range() and inside.shortened() is none
  expect not scientific(1, each(-1_003, 1_003)).to_ratio().is_in_range()
}

test "a very long fraction is rounded" {
  long = fraction(1, 3).plus(scientific(1, -700).to_ratio())
  expect long.shortened() == fraction(1, 3).rounded(60).to_ratio()
}

test "numbers are close if they differ by less than 1e-50 of the larger" {
  size = scientific(each(-7, 1), each(-900, 0, 900)).to_ratio()
  lower = size.minus(size.times(ten_to(-50)))
  expect not size.is_close_to(lower) and not lower.is_close_to(size)

  // This gap is just 1e-50 of the smaller.
  higher = size.plus(size.times(ten_to(-50)))
  expect size.is_close_to(higher) and higher.is_close_to(size)
  expect not size.is_close_to(each(size.negated(), Ratio.whole(0)))
}
