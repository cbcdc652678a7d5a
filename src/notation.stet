// Reads and writes numbers such as 299792458 and 6.6743e-11.
import big { Integer }
import scan { Scanner }
import ./dimension { Exponent }
import ./ratio { Ratio, Scientific }
import ./refusal { Refusal }

const digits = ascii_set("0123456789")
pub const name_characters = ascii_set_where(c => c.is_letter() or c.is_digit() or c == '_')

// This only keeps a huge power from being worked out. `Ratio.is_in_range` has the real limit.
const max_written_exponent = 9_999

// One reading of a text. A fault in how the text is written comes first, wherever it is. So a
// reader holds any other, such as a number that's out of range, and goes on with some value in its
// place.
pub type Reading { held: List<Refusal> = [] }

pub fn Reading.hold(edit self, fault: Refusal) { @held.push(fault) }

// Fails with the first fault that was held, if the text is well written.
pub fn read_text<T, E>(
  text: Str,
  read: fn(edit Scanner, edit Reading) -> T fails E | Refusal,
) -> T {
  (found, faults) = read_with_faults(text, read)
  if faults.first() is some(fault) { fail fault }
  found
}

// This is the only way to start a reading, so no value gets out of one without its faults.
pub fn read_with_faults<T, E>(
  text: Str,
  read: fn(edit Scanner, edit Reading) -> T fails E | Refusal,
) -> (T, List<Refusal>) {
  var input = scan.new(text), reading = Reading {}
  found = read(edit input, edit reading)
  (found, reading.held)
}

// Returns a failure that says what should have come next.
pub fn expected(input: Scanner, what: Str) -> Refusal {
  rest = input.rest.trim()
  :syntax(
    if rest.is_empty() {
      "expected {what} at the end"
    } else {
      "expected {what} at \"{rest.first_bytes(20)}\""
    }
  )
}

pub fn skip_symbol(edit input: Scanner, symbol: Str) {
  if not input.eat_token(symbol) { fail expected(input, symbol) }
}

// Reads a whole number with an optional sign. Returns none if it doesn't fit in an Int.
fn read_integer(edit input: Scanner) -> Int? {
  start = input.offset()
  _ = input.eat("-") or input.eat("+")
  if input.eat_while(digits).is_empty() { fail expected(input, "a whole number") }
  input.text_since(start).to_int()
}

// Reads the whole number after a "^", which may be in parentheses.
pub fn read_power(edit input: Scanner, edit reading: Reading) -> Exponent {
  is_enclosed = input.eat_token("(")
  _ = input.skip_to_token()
  written = read_integer(edit input)
  if input.peek_byte() == '.' or (is_enclosed and not input.eat_token(")")) {
    fail Refusal.syntax("a power has to be a whole number")
  }

  if written is some(whole) and Exponent.of(whole) is some(power) { return power }
  reading.hold(:exponent_too_large)
  1
}

// Reads a number with no sign, and keeps all of its digits.
pub fn read_number(edit input: Scanner, edit reading: Reading) -> Ratio {
  number = read_unsigned(edit input, edit reading).to_ratio()
  if number.is_in_range() { return number }
  reading.hold(:out_of_range)
  Ratio.whole(1)
}

// Reads a number that may have a minus sign, just as it's written. So 1.50 is 150e-2, and not
// 15e-1.
pub fn read_signed(edit input: Scanner, edit reading: Reading) -> Scientific {
  is_negative = input.eat_token("-")
  size = read_unsigned(edit input, edit reading)
  if is_negative { Scientific { ..size, digits: size.digits.neg() } } else { size }
}

fn read_unsigned(edit input: Scanner, edit reading: Reading) -> Scientific {
  whole = input.eat_word(digits)
  fraction = if input.eat(".") { input.eat_while(digits) } else { "" }
  written = Integer.parse_decimal(whole + fraction) else fail expected(input, "a number")

  var exponent = 0
  if input.eat("e") or input.eat("E") {
    match read_integer(edit input) {
      some(given) if -max_written_exponent <= given <= max_written_exponent => exponent = given
      else => reading.hold(:out_of_range)
    }
  }

  Scientific { digits: written, exponent: exponent - fraction.size }
}

// Rounds to `count` significant digits, and leaves out zeros at the end of a fraction.
pub fn format(number: Ratio, count: Int) -> Text {
  require count >= 1

  claim if number.is_zero() { result == "0" }

  if number.is_zero() { return "0" }
  rounded = number.rounded(count)
  all_digits = rounded.digits.magnitude.decimal()
  order = rounded.exponent + all_digits.size - 1
  significant = all_digits.trim_end_chars("0")
  sign = if number.is_negative() { "-" } else { "" }

  match order {
    0..=11 => sign + with_point(significant, order + 1)
    -3..=-1 => sign + with_point("0".repeat(-order) + significant, 1)
    else => "{sign}{with_point(significant, 1)}e{order}"
  }
}

fn with_point(significant: Str, whole_digits: Size) -> Text {
  if significant.size <= whole_digits { return significant.pad_end(whole_digits, '0') }
  "{significant[..whole_digits]}.{significant[whole_digits..]}"
}
