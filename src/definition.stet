// What a curator says that a constant is.
import scan { Scanner }
import ./formula { Formula }
import ./notation { expected, read_number, Reading, skip_symbol }
import ./quantity { Quantity }
import ./ratio { Ratio }
import ./units

pub type Origin = measured(value: Ratio, uncertainty: Ratio, unit: Quantity) | derived(Formula)

pub data Definition {
  origin: Origin,
  written: Text,  // What the curator wrote after the "=", including any note.
}

// Returns the constants that this one is worked out from directly.
pub fn Definition.inputs(self) -> List<Text> {
  claim if @origin is :derived(rule) { result == rule.names() } else { result.is_empty() }

  match @origin {
    :measured(_, _, _) => []
    :derived(rule) => rule.names()
  }
}

// Returns the command that would enter this definition again.
pub fn Definition.as_command(self, name: Str) -> Text {
  verb = match @origin {
    :measured(_, _, _) => "MEASURE"
    :derived(_) => "DEFINE"
  }

  "{verb} {name} = {@written}"
}

// Reads a published definition's text again. Returns none if it's refused, or names other
// constants.
pub fn Definition.read_again(self, name: Str) -> Definition? {
  claim if result is some(again) { again.inputs() == @inputs() }

  text = "{name} = {@written}"
  (_, again) = {
    if @origin is :derived(_) {
      read_derived(text, is_published: true)
    } else {
      read_measured(text, is_published: true)
    }
  } catch _ {
    return none
  }

  if again.inputs() == @inputs() { again } else { none }
}

// Reads "name = value +- uncertainty [units] # note", where the units and the note are optional.
pub fn read_measured(text: Str, is_published: Bool = false) -> (Text, Definition) {
  read_with(text, is_published, (input, reading) => {
    is_negative = input.eat_token("-")
    size = read_number(edit input, edit reading)
    skip_symbol(edit input, "+-")
    uncertainty = read_number(edit input, edit reading)
    has_units = input.skip_to_token() == '['
    unit = if has_units {
      units.read(edit input, edit reading)
    } else {
      Quantity.exact(Ratio.whole(1))
    }

    :measured(if is_negative { size.negated() } else { size }, uncertainty, unit)
  })
}

// Reads "name = formula # note", where the note is optional.
pub fn read_derived(text: Str, is_published: Bool = false) -> (Text, Definition) {
  read_with(
    text,
    is_published,
    (input, reading) => :derived(formula.read(edit input, edit reading)),
  )
}

fn read_with<E>(
  text: Str,
  is_published: Bool,
  read_origin: fn(edit Scanner, edit Reading) -> Origin fails E,
) -> (Text, Definition) {
  notation.read_text(text, is_published: is_published, read: (input, reading) => {
    name = formula.read_name(edit input)
    skip_symbol(edit input, "=")
    written: Text = input.rest.trim()
    origin = read_origin(edit input, edit reading)
    if input.skip_to_token() is some(next) and next != '#' {
      fail expected(input, "# or the end of the line")
    }

    (name, Definition { origin, written })
  })
}

test "a definition is shown as it was entered" {
  (name, entered) = read_measured("g_e =  -2.002 +- 1e-3 # the electron's g-factor ")
  expect entered.as_command(name) == "MEASURE g_e = -2.002 +- 1e-3 # the electron's g-factor"
  expect entered.origin is :measured(value, _, _) and value.is_negative()
}

expect read_derived("E = m * c^2").1.inputs() == ["m", "c"]
expect read_derived("pi = 3") fails :syntax("pi can't be the name of a constant")
expect read_derived("x = 1 2") fails :syntax("expected # or the end of the line at \"2\"")
expect read_measured("x = 1 [m]") fails :syntax("expected +- at \"[m]\"")
expect read_measured("x = 1 +- -1") fails :syntax("expected a number at \"-1\"")
