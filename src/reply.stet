// What the server sends back, and how it writes a quantity.
import ./notation
import ./quantity { Quantity }
import ./units { Scale, System }

// A value has more digits than a double can hold, so every program rounds it to the same one.
pub const value_digits = 20
pub const uncertainty_digits = 6

// The reply to a request that wasn't refused. One that is fails with a Refusal instead.
pub type Reply =
  | ok(Text)
  | lines(List<Text>)
  | warning(refused_lines: Size)  // PUBLISH's. It's written as an ERR, since nothing was saved.
  | goodbye

pub fn Reply.encode(self) -> Text {
  // A listing has its count, and then all of its lines.
  claim if self is :lines(lines) {
    result.bytes == "LINES {lines.size}\n".bytes + lines.flat_map(line => line.bytes + ['\n'])
  }

  match self {
    :ok(line) => "OK {line}\n"
    :lines(lines) => {
      var listing = "LINES {lines.size}\n"
      for line in lines { listing.add("{line}\n") }
      listing
    }
    :warning(count) => {
      lines = if count == 1 { "1 line was" } else { "{count} lines were" }
      "ERR state {lines} refused, so send PUBLISH again if the draft is right\n"
    }
    :goodbye => "OK goodbye\n"
  }
}

// Returns a text such as "6.6743e-11 +- 1.5e-15 [kg^-1 m^3 s^-2]".
pub fn in_scale(quantity: Quantity, scale: Scale) -> Text {
  claim if succeeds { quantity.dimension == scale.unit.dimension }
  claim if succeeds and quantity.is_exactly_zero() { result == "0 +- 0 {scale.label}" }

  labeled(quantity.in_terms_of(scale.unit), scale.label)
}

// This is for listings. A value that's out of range in the system is given in SI, so that it
// doesn't hide all the others.
pub fn in_system(quantity: Quantity, system: System) -> Text {
  in_scale(quantity, system.scale_for(quantity.dimension)) catch :out_of_range {
    labeled(quantity, quantity.dimension.in_units())
  }
}

fn labeled(number: Quantity, label: Str) -> Text {
  claim if number.is_exactly_zero() { result == "0 +- 0 {label}" }

  value = notation.format(number.value, value_digits)
  "{value} +- {notation.format(number.uncertainty(), uncertainty_digits)} {label}"
}
