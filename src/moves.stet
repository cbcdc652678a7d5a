// Says how far a value moved, for a line of PREVIEW, COMPARE or CHECK.
import ./notation
import ./quantity { Quantity }
import ./ratio { Ratio }

const figure_digits = 3

// Gives a shift as a fraction of the old value's size, and in its old standard uncertainties.
pub fn describe(was: Quantity, shift: Ratio) -> Text {
  if shift.is_zero() { return "same value" }

  var parts: List<Text> = [if shift.is_negative() { "down" } else { "up" }]
  for (yardstick, label) in [(was.value, "relative"), (was.uncertainty(), "sigma")] {
    figure = size_in(shift, yardstick) else continue
    parts.push("{notation.format(figure, figure_digits)} {label}")
  }

  parts.join(", ")
}

// Returns the number of sigmas that `describe` writes for a shift that isn't zero, if it writes
// one.
pub fn sigma_figure(was: Quantity, shift: Ratio) -> Ratio? {
  figure = try size_in(shift, was.uncertainty())
  figure.rounded(figure_digits).to_ratio()
}

// Returns how many yardsticks long a shift is, up or down, or none for a yardstick of 0.
fn size_in(shift: Ratio, yardstick: Ratio) -> Ratio? { shift.times(try yardstick.inverse()).abs() }
