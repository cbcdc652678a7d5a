import ./first_edition

fn unit(text: Str) -> Quantity { notation.read_text("[{text}]", read) }

fn convert(from: Str, to: Str) -> Text {
  notation.format(unit(from).in_terms_of(unit(to)).value, 12)
}

test "the named SI units are made of the right base units" {
  (symbol, base) = each(
    ("Hz", "s^-1"),
    ("N", "kg m s^-2"),
    ("Pa", "kg m^-1 s^-2"),
    ("J", "kg m^2 s^-2"),
    ("W", "kg m^2 s^-3"),
    ("C", "s A"),
    ("V", "kg m^2 s^-3 A^-1"),
    ("F", "kg^-1 m^-2 s^4 A^2"),
    ("ohm", "kg m^2 s^-3 A^-2"),
    ("S", "kg^-1 m^-2 s^3 A^2"),
    ("Wb", "kg m^2 s^-2 A^-1"),
    ("T", "kg s^-2 A^-1"),
    ("H", "kg m^2 s^-2 A^-2"),
  )
  expect unit(symbol).value == Ratio.whole(1)
  expect unit(symbol).dimension.in_units() == "[{base}]"
}

expect convert("mi/h", "km/h") == "1.609344"
expect convert("kW h", "MJ") == "3.6"
expect convert("erg", "J") == "1e-7"
expect convert("L", "cm^3") == "1000"
expect convert("ly", "km") == "9.46073047258e12"
expect convert("atm", "mbar") == "1013.25"
expect convert("fb", "angstrom^2") == "1e-23"
expect convert("kcal/mol", "kJ/mol") == "4.184"
expect convert("dam", "dm") == "100"
expect unit("J/(kg K)") == unit("J/kg/K") and unit("J/kg/K") == unit("J * kg^(-1) K^-1")

expect unit("J/kg K") fails :syntax("expected ] at \"K]\"")
expect unit("m^1.5") fails :syntax("a power has to be a whole number")
expect unit("m^(1/2)") fails :syntax("a power has to be a whole number")
expect unit("") fails :syntax("expected a unit at \"]\"")
expect unit("m2") fails :unknown_unit("m2")
expect unit("mkg") fails :unknown_unit("mkg")
expect unit("m^100") fails :exponent_too_large
expect unit("(".repeat(100)) fails :too_deep

test "no symbol can be read in two ways" {
  var readings = Set.of(known.keys())
  for symbol, entry in known {
    if not entry.takes_prefixes { continue }
    for (prefix, _) in prefixes {
      expect readings.add(prefix + symbol) or prefix + symbol == "kg"
    }
  }
}

test "a constant's name is never taken for a prefix and a unit" {
  for name, _ in first_edition.build().constants {
    if not known.has(name) {
      expect unit(name) fails reason and reason.code() == "unknown"
    }
  }
}

test "every other prefix goes with every unit that takes one" {
  constants = first_edition.build().constants
  for symbol, entry in known {
    expect unit(symbol) == entry.size
    for (prefix, exponent) in prefixes {
      if entry.takes_prefixes and not constants.has(prefix + symbol) {
        expect unit(prefix + symbol).in_terms_of(entry.size).value == ratio.ten_to(exponent)
      }
    }
  }
}

test "each system has a unit for any dimension" {
  system = each(System.all)
  kind = unit("J A^2/(K mol^3 cd^4)").dimension
  expect system.scale_for(kind).unit.dimension == kind
}

expect System.cgs.scale_for(unit("J").dimension)
  == Scale { unit: unit("erg"), label: "[g cm^2 s^-2]" }
