// Reads formulas, such as "2 * h * R_inf / (c * alpha^2)" and "9.81 [m/s^2]". A bare name is a
// constant, and units go in brackets, so Planck's h is never taken for an hour.
//
// This is a part of formula.stet so that no other module can build a Formula, whose steps have to
// be in order.
part of formula

import scan { Scanner }
import ./notation { expected, read_number, read_power, Reading, skip_symbol }
import ./units

const max_name_size = 64
const pi_text = "3.14159265358979323846264338327950288419716939937510582097494"

// Reads as much as belongs to one formula, and leaves the rest.
pub fn read(edit input: Scanner, edit reading: Reading) -> Formula {
  var steps = List<Step>()
  read_sum(edit input, edit reading, edit steps) catch TooDeep(_) { fail Refusal.too_deep }
  Formula { steps }
}

// Reads units in square brackets as a whole formula, and leaves the rest.
pub fn read_units(edit input: Scanner, edit reading: Reading) -> Formula {
  Formula { steps: [:literal(units.read(edit input, edit reading))] }
}

// Reads the name of a constant.
pub fn read_name(edit input: Scanner) -> Text {
  if not (input.skip_to_token() is some(first) and first.is_letter()) {
    fail expected(input, "a name")
  }

  name = input.eat_while(notation.name_characters)
  if name is "pi" | "sqrt" or name.equals_no_case_ascii("in") {
    fail Refusal.syntax("{name} can't be the name of a constant")
  }

  if name.size > max_name_size {
    fail Refusal.syntax("a name may have {max_name_size} characters")
  }

  name
}

fn read_sum(edit input: Scanner, edit reading: Reading, edit steps: List<Step>) {
  max_depth 64

  read_product(edit input, edit reading, edit steps)
  loop {
    // Read as arithmetic, "5 +- 0.1" would quietly be 4.9.
    if input.eat_token("+-") { fail Refusal.syntax("only MEASURE takes an uncertainty") }
    operator: Operator = if input.eat("+") {
      :plus
    } else if input.eat("-") {
      :minus
    } else {
      return
    }

    read_product(edit input, edit reading, edit steps)
    steps.push(:binary(operator))
  }
}

fn read_product(edit input: Scanner, edit reading: Reading, edit steps: List<Step>) {
  read_factor(edit input, edit reading, edit steps)
  loop {
    _ = input.skip_to_token()
    operator: Operator = if input.eat("*") {
      :times
    } else if input.eat("/") {
      :over
    } else {
      return
    }

    read_factor(edit input, edit reading, edit steps)
    steps.push(:binary(operator))
  }
}

fn read_factor(edit input: Scanner, edit reading: Reading, edit steps: List<Step>) {
  is_negated = input.eat_token("-")
  read_operand(edit input, edit reading, edit steps)
  if input.eat_token("^") { steps.push(:power(read_power(edit input, edit reading))) }
  if is_negated { steps.push(:negate) }
}

fn read_operand(edit input: Scanner, edit reading: Reading, edit steps: List<Step>) {
  if input.eat_keyword("pi", notation.name_characters) {
    return steps.push(:literal(Quantity.exact(notation.read_text(pi_text, read_number))))
  }

  if input.eat_keyword("sqrt", notation.name_characters) {
    read_enclosed(edit input, edit reading, edit steps)
    return steps.push(:sqrt)
  }

  match input.skip_to_token() {
    some('(') => read_enclosed(edit input, edit reading, edit steps)
    some('[') => steps.push(:literal(units.read(edit input, edit reading)))
    some('0'..='9' | '.') => steps.push(:literal(read_amount(edit input, edit reading)))
    some('a'..='z' | 'A'..='Z') => steps.push(:constant(read_name(edit input)))
    else => fail expected(input, "a number, a name, [units] or (")
  }
}

fn read_enclosed(edit input: Scanner, edit reading: Reading, edit steps: List<Step>) {
  skip_symbol(edit input, "(")
  read_sum(edit input, edit reading, edit steps)
  skip_symbol(edit input, ")")
}

// Reads a number and any units after it.
fn read_amount(edit input: Scanner, edit reading: Reading) -> Quantity {
  number = Quantity.exact(read_number(edit input, edit reading))
  if input.skip_to_token() != '[' { return number }

  unit = units.read(edit input, edit reading)
  if input.skip_to_token() == '^' {
    fail Refusal.syntax("write 2 [m^2] or (2 [m])^2, since 2 [m]^2 could mean either")
  }

  number.times(unit) catch fault {
    reading.hold(fault)
    unit
  }
}
