import ./notation

fn read(text: Str) -> Scientific { notation.read_text(text, notation.read_signed) }

fn is_match(number: Str, value: Str) -> Bool { matches(read(number), read(value).to_ratio()) }

test "a value may be rounded or cut off at the last written digit" {
  sign = each("", "-")
  for number in ["2.72", "2.71", "2.7", "3", "2", "272e-2", "0.00271e3", "2.7180"] {
    expect is_match(sign + number, sign + "2.718")
  }

  for number in ["2.73", "2.70", "2.8", "2.6", "4", "1", "2.720", "3.0", "2.7181", "1e1"] {
    expect not is_match(sign + number, sign + "2.718")
  }
}

test "a tie may go either way, but cutting off never takes a whole unit" {
  expect is_match(each("2", "3"), "2.5") and is_match(each("3", "4"), "3.5")
  expect not is_match("3", "2.4999999999999999999")
  expect is_match("2", "2.9999999999999999999") and not is_match("2", "3")
}

test "rounding may carry into a new digit" {
  expect is_match(each("10", "10.0", "1e1", "9.9", "9"), "9.96")
  expect not is_match("10.00", "9.96")
}

test "the value is taken to 20 digits first" {
  expect is_match("3", "2.49999999999999999999")
  expect not is_match("2", "2.99999999999999999999")
}

test "a number may be off by 1e-15 of the value, and no more" {
  expect is_match(each("1.0000000000000010", "0.9999999999999990"), "1")
  expect not is_match(each("1.0000000000000010000000000000001", "0.9999999999999989999"), "1")
}

test "zero matches only zero, and only zero matches it" {
  zero = each("0", "-0", "0.000", "0e9999", "0e-9999")
  expect is_match(zero, "0")
  for other in ["0.4", "-1e-1000", "1e1000"] {
    expect not is_match(zero, other) and not is_match(other, "0")
  }
}

expect not is_match("-1", each("1", "0.5", "0.01"))

type Digits = Int where 1 <= it <= 999_999_999
type Dropped = Int where 0 <= it <= 9
type Nudge = Int where -2 <= it <= 2

// The model works on the value's digits, as a person would. Nine are too few for 1e-15 to matter.
test "a number matches just if it's what shortening the value by hand gives" (
  digits: Digits,
  dropped: Dropped,
  nudge: Nudge,
  exponent: i8,
  is_negative: Bool,
) {
  padded = digits.zero_pad(10)
  (head, tail) = (padded[..10 - dropped], padded[10 - dropped..])
  kept = head.to_int() else panic("those are digits")
  written = kept + nudge
  can_round_up = tail.get(0) is some('5'..='9')
  is_expected = written > 0 and (nudge == 0 or (nudge == 1 and can_round_up))

  (sign, signed) = if is_negative { ("-", -written) } else { ("", written) }
  expect is_match("{signed}e{exponent + dropped}", "{sign}{digits}e{exponent}") == is_expected
}
