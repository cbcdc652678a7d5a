// What a curator says that a constant is.
import scan { Scanner }
import ./formula { Formula }
import ./notation { expected, read_number, Reading, skip_symbol }
import ./quantity { Quantity }
import ./ratio { Ratio }
import ./units

pub type Origin = measured(value: Ratio, uncertainty: Ratio, unit: Quantity) | derived(Formula)

pub data Definition {
  origin: Origin,
  written: Text,  // What the curator wrote after the "=", including any note.
}

// Returns the constants that this one is worked out from directly.
pub fn Definition.inputs(self) -> List<Text> {
  claim if @origin is :derived(rule) { result == rule.names() } else { result.is_empty() }

  match @origin {
    :measured(_, _, _) => []
    :derived(rule) => rule.names()
  }
}

// Returns the command that would enter this definition again.
pub fn Definition.as_command(self, name: Str) -> Text {
  verb = match @origin {
    :measured(_, _, _) => "MEASURE"
    :derived(_) => "DEFINE"
  }

  "{verb} {name} = {@written}"
}

// Reads "name = value +- uncertainty [units] # note", where the units and the note are optional.
pub fn read_measured(edit input: Scanner, edit reading: Reading) -> (Text, Definition) {
  read_with(edit input, edit reading, read_measurement)
}

// Reads "name = formula # note", where the note is optional.
pub fn read_derived(edit input: Scanner, edit reading: Reading) -> (Text, Definition) {
  read_with(edit input, edit reading, read_formula)
}

fn read_with<E>(
  edit input: Scanner,
  edit reading: Reading,
  read_origin: fn(edit Scanner, edit Reading) -> Origin fails E,
) -> (Text, Definition) {
  name = formula.read_name(edit input)
  skip_symbol(edit input, "=")
  written: Text = input.rest.trim()
  origin = read_origin(edit input, edit reading)
  if input.skip_to_token() is some(next) and next != '#' {
    fail expected(input, "# or the end of the line")
  }

  (name, Definition { origin, written })
}

fn read_measurement(edit input: Scanner, edit reading: Reading) -> Origin {
  is_negative = input.eat_token("-")
  size = read_number(edit input, edit reading)
  skip_symbol(edit input, "+-")
  uncertainty = read_number(edit input, edit reading)
  has_units = input.skip_to_token() == '['
  unit = if has_units {
    units.read(edit input, edit reading)
  } else {
    Quantity.exact(Ratio.whole(1))
  }

  :measured(if is_negative { size.negated() } else { size }, uncertainty, unit)
}

fn read_formula(edit input: Scanner, edit reading: Reading) -> Origin {
  :derived(formula.read(edit input, edit reading))
}

test "a definition is shown as it was entered" {
  (name, entered) =
    notation.read_text("g_e =  -2.002 +- 1e-3 # the electron's g-factor ", read_measured)
  expect entered.as_command(name) == "MEASURE g_e = -2.002 +- 1e-3 # the electron's g-factor"
  expect entered.origin is :measured(value, _, _) and value.is_negative()
}

expect notation.read_text("E = m * c^2", read_derived).1.inputs() == ["m", "c"]

expect notation.read_text("pi = 3", read_derived) fails :syntax(
  "pi can't be the name of a constant"
)

expect notation.read_text("x = 1 2", read_derived) fails :syntax(
  "expected # or the end of the line at \"2\""
)

expect notation.read_text("x = 1 [m]", read_measured) fails :syntax("expected +- at \"[m]\"")
expect notation.read_text("x = 1 +- -1", read_measured) fails :syntax("expected a number at \"-1\"")
