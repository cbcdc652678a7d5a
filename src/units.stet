// Units, such as the "kg m^2/s" in a formula's brackets, and systems of them. Every unit is exact.
// One that has to be measured, such as the dalton, is a constant.
import scan { Scanner }
import ./dimension { BaseUnits, Dimension }
import ./notation { expected, read_power, Reading, skip_symbol }
import ./quantity { Quantity }
import ./ratio { Ratio }
import ./refusal { Refusal }

// Each of these is a symbol, a factor and the earlier units that it's made of.
const prefixable_units: List<(Text, Text, Text)> = [
  ("g", "0.001", "kg"),
  ("rad", "1", "1"),
  ("sr", "1", "1"),
  ("Hz", "1", "1/s"),
  ("N", "1", "kg m/s^2"),
  ("Pa", "1", "N/m^2"),
  ("J", "1", "N m"),
  ("W", "1", "J/s"),
  ("C", "1", "A s"),
  ("V", "1", "W/A"),
  ("F", "1", "C/V"),
  ("ohm", "1", "V/A"),
  ("S", "1", "A/V"),
  ("Wb", "1", "V s"),
  ("T", "1", "Wb/m^2"),
  ("H", "1", "Wb/A"),
  ("L", "0.001", "m^3"),
  ("eV", "1.602176634e-19", "J"),
  ("b", "1e-28", "m^2"),
  ("bar", "1e5", "Pa"),
  ("cal", "4.184", "J"),
]

const other_units: List<(Text, Text, Text)> = [
  ("min", "60", "s"),
  ("h", "60", "min"),
  ("d", "24", "h"),
  ("yr", "365.25", "d"),
  ("angstrom", "1e-10", "m"),
  ("au", "149597870700", "m"),
  ("ly", "299792458", "m yr/s"),
  ("in", "0.0254", "m"),
  ("ft", "12", "in"),
  ("mi", "5280", "ft"),
  ("lb", "0.45359237", "kg"),
  ("dyn", "1", "g cm/s^2"),
  ("erg", "1", "dyn cm"),
  ("atm", "101325", "Pa"),
]

// Each prefix has its power of ten.
const prefixes: List<(Text, Int)> = [
  ("q", -30),
  ("r", -27),
  ("y", -24),
  ("z", -21),
  ("a", -18),
  ("f", -15),
  ("p", -12),
  ("n", -9),
  ("u", -6),
  ("m", -3),
  ("c", -2),
  ("d", -1),
  ("da", 1),
  ("h", 2),
  ("k", 3),
  ("M", 6),
  ("G", 9),
  ("T", 12),
  ("P", 15),
  ("E", 18),
  ("Z", 21),
  ("Y", 24),
  ("R", 27),
  ("Q", 30),
]

data Unit { size: Quantity, takes_prefixes: Bool }
type Units = Map<Text, Unit>

const known: Units = define_all() catch _ { panic("a unit above is defined wrongly") }

fn define_all() -> Units {
  var units = Units()
  for i, symbol in dimension.si_units {
    var base = Dimension {}
    base.powers[i] = 1
    size = Quantity.exact(Ratio.whole(1), base)
    units[symbol] = Unit { size, takes_prefixes: symbol != "kg" }
  }

  for i, (symbol, factor, parts) in prefixable_units + other_units {
    product =
      notation.read_text(parts, (input, reading) => read_product(edit input, edit reading, units))
    size = Quantity.exact(notation.read_text(factor, notation.read_number)).times(product)
    units[symbol] = Unit { size, takes_prefixes: i < prefixable_units.size }
  }

  units
}

fn look_up(symbol: Str, units: Units) -> Quantity {
  if units.get(symbol) is some(unit) { return unit.size }
  for (prefix, exponent) in prefixes {
    unit = units.get(symbol.strip_prefix(prefix) else continue) else continue
    if unit.takes_prefixes {
      return unit.size.times(Quantity.exact(ratio.ten_to(exponent)))
    }
  }

  fail Refusal.unknown_unit(symbol)
}

// ## Reading units

// Reads units in square brackets, and returns one of them as a quantity.
pub fn read(edit input: Scanner, edit reading: Reading) -> Quantity {
  skip_symbol(edit input, "[")
  unit = read_product(edit input, edit reading, known) catch TooDeep(_) { fail Refusal.too_deep }
  skip_symbol(edit input, "]")
  unit
}

// Nothing may be multiplied after a division, since people read "J/kg K" in two ways.
fn read_product(edit input: Scanner, edit reading: Reading, units: Units) -> Quantity {
  max_depth 64

  var product = read_factor(edit input, edit reading, units)
  while input.eat_token("*") or (input.skip_to_token() is some(next) and starts_factor(next)) {
    factor = read_factor(edit input, edit reading, units)
    product = product.times(factor) catch fault { placeholder_after(edit reading, fault) }
  }

  while input.eat_token("/") {
    divisor = read_factor(edit input, edit reading, units)
    product = product.over(divisor) catch fault { placeholder_after(edit reading, fault) }
  }

  product
}

fn starts_factor(byte: u8) -> Bool { byte.is_letter() or byte == '(' }

fn read_factor(edit input: Scanner, edit reading: Reading, units: Units) -> Quantity {
  base = if input.eat_token("(") {
    inner = read_product(edit input, edit reading, units)
    skip_symbol(edit input, ")")
    inner
  } else {
    match input.eat_word(notation.name_characters) {
      "" => fail expected(input, "a unit")
      "1" => Quantity.exact(Ratio.whole(1))
      symbol => {
        // By its prefix this is a hectobar, which nobody means. It's still read as one, since
        // old_editions.stet overlooks this fault.
        if symbol == "hbar" { reading.hold(:hbar_as_unit) }
        look_up(symbol, units) catch fault { placeholder_after(edit reading, fault) }
      }
    }
  }

  if not input.eat_token("^") { return base }
  exponent = read_power(edit input, edit reading)
  base.power(exponent) catch fault { placeholder_after(edit reading, fault) }
}

// Holds a fault, and returns a unit to go on with.
fn placeholder_after(edit reading: Reading, fault: Refusal) -> Quantity {
  reading.hold(fault)
  Quantity.exact(Ratio.whole(1))
}

// ## Systems

pub table System | mass: Str | length: Str | time: Str {
  si             | "kg"      | "m"         | "s"
  cgs            | "g"       | "cm"        | "s"
  fps            | "lb"      | "ft"        | "s"
  astro          | "kg"      | "au"        | "d"
}

// Every system keeps SI's other four base units.
fn System.base_units(self) -> BaseUnits {
  var symbols = copy dimension.si_units
  (symbols[0], symbols[1], symbols[2]) = (@mass, @length, @time)
  symbols
}

// A unit that an answer is given in, and how the answer writes it.
pub data Scale { unit: Quantity, label: Text }

// The unit is read from its label, so the two can't disagree.
pub fn System.scale_for(self, kind: Dimension) -> Scale {
  label = kind.in_units(@base_units())
  Scale { unit: notation.read_text(label, read), label }
}

// Returns a line for each system, and then lines that list the units and the prefixes.
pub fn describe() -> List<Text> {
  systems = System.all.map(system => {
    "system {system.name.upper_ascii()} {system.base_units().join(" ")}"
  })

  symbols = known.keys()
  systems + [
    "prefixes {prefixes.map(((prefix, _)) => prefix).join(" ")}",
    "prefixable {symbols.filter(symbol => known[symbol].takes_prefixes).join(" ")}",
    "other {symbols.filter(symbol => not known[symbol].takes_prefixes).join(" ")}",
  ]
}
