import ./protocol
import ./notation

fn Catalog.after(self, lines: [Str]) -> Catalog {
  var changed = copy self
  for line in lines {
    changed = match protocol.parse(line) {
      :change(:enter(name, entered)) => changed.with_constant(name, entered)
      :change(:remove(name)) => changed.without(name)
      else => panic("that isn't a change")
    }
  }

  changed
}

fn square() -> Catalog {
  Catalog.new().after([
    "MEASURE side = 2 +- 0.1 [m]",
    "DEFINE area = side^2",
    "DEFINE half = area / 2",
    "DEFINE shape = area / side^2",
  ])
}

fn preview_of(lines: [Str], system: System = :si) -> List<Text> {
  describe(square(), square().after(lines), system).lines
}

test "everything that moves is listed, but not a value that the change cancels out of" {
  expect preview_of(["MEASURE side = 3 +- 0.1 [m]"]) == [
    "moved area 4 +- 0.4 [m^2] -> 9 +- 0.6 [m^2] (up, 1.25 relative, 12.5 sigma)",
    "moved half 2 +- 0.2 [m^2] -> 4.5 +- 0.3 [m^2] (up, 1.25 relative, 12.5 sigma)",
    "edited side 2 +- 0.1 [m] -> 3 +- 0.1 [m] (up, 0.5 relative, 10 sigma); MEASURE side = 3 +- 0.1 [m]",
  ]
}

test "a move is listed even if it's only in the uncertainty, or too small to print" {
  expect preview_of(["MEASURE side = 2 +- 0.05 [m]"])[0]
    == "moved area 4 +- 0.4 [m^2] -> 4 +- 0.2 [m^2] (same value)"
  expect preview_of(["MEASURE side = 2.000000000000000000000000000001 +- 0.1 [m]"])[0]
    == "moved area 4 +- 0.4 [m^2] -> 4 +- 0.4 [m^2] (up, 1e-30 relative, 1e-29 sigma)"
}

test "a constant that only comes to count as rounded hasn't moved" {
  expect preview_of(["DEFINE area = side^2 * (sqrt(2) / sqrt(2))"]).map(line => line.cut(';').0)
    == ["edited area 4 +- 0.4 [m^2] -> 4 +- 0.4 [m^2] (same value)"]
}

test "a constant that moves only by rounding is listed" {
  expect preview_of(["DEFINE area = side^2 * sqrt(2)^2 / 2"])[1]
    == "moved half 2 +- 0.2 [m^2] -> 2 +- 0.2 [m^2] (down, 1.04e-60 relative, 1.04e-59 sigma)"
}

expect preview_of(["REMOVE half", "DEFINE rim = 4 * side"], :cgs)
  == ["removed half 20000 +- 2000 [cm^2]", "added rim 800 +- 40 [cm]; DEFINE rim = 4 * side"]

expect preview_of(["DEFINE shape = 0.5"])
  == ["edited shape 1 +- 0 [1] -> 0.5 +- 0 [1] (down, 0.5 relative); DEFINE shape = 0.5"]

expect preview_of(["REMOVE shape", "DEFINE shape = [s]"])
  == ["edited shape 1 +- 0 [1] -> 1 +- 0 [s] (new dimension); DEFINE shape = [s]"]

expect preview_of(["MEASURE side = 3 +- 0.1 [m]", "MEASURE side = 2 +- 0.1 [m]"]).is_empty()

test "a value that's out of range in the session's units is given in SI" {
  expect preview_of(["DEFINE huge = 1e1000 [m^9]"], :cgs)
    == ["added huge 1e1000 +- 0 [m^9]; DEFINE huge = 1e1000 [m^9]"]
}

// ## Only the large moves

fn number(text: Str) -> Ratio { notation.read_text(text, notation.read_signed).to_ratio() }

// Returns the first two words of each line that's listed.
fn listed_over(sigmas: Str, lines: [Str], before: Catalog = square()) -> List<Text> {
  listing = describe(before, before.after(lines), :si, number(sigmas))
  listing.lines.map(line => line.words().list()[..2].join(" "))
}

test "a move is judged by its figure as it's written, whether it's up or down" {
  line = Catalog.new().after(["MEASURE x = 0 +- 1", "DEFINE y = x"])
  (moved, written, just_under) = each(
    ("4.544", "4.54", "4.539"),
    ("4.536", "4.54", "4.539"),
    ("4.545", "4.54", "4.539"),
    ("4.535", "4.54", "4.53{"9".repeat(700)}"),
    ("999.6", "1000", "999.9"),
    ("1e-900", "1e-900", "0"),
  )

  changes = ["MEASURE x = {each("", "-")}{moved} +- 7"]
  expect describe(line, line.after(changes), :si).lines[1].ends_with(", {written} sigma)")
  expect listed_over(written, changes, line) == ["edited x"]
  expect listed_over(just_under, changes, line) == ["edited x", "moved y"]
}

test "a move that keeps its value is left out, even if it had no uncertainty" {
  expect listed_over("0", ["MEASURE side = 2 +- 50 [m]"]) == ["edited side"]

  exact = Catalog.new().after(["DEFINE x = 1", "DEFINE y = x"])
  expect listed_over("0", ["MEASURE x = 1 +- 1"], exact) == ["edited x"]
}

test "a move with no sigma figure is listed, and so is a new dimension with the same number" {
  exact = Catalog.new().after(["DEFINE x = 1", "DEFINE y = x"])
  expect listed_over("1e1000", ["MEASURE x = 1.001 +- 1"], exact) == ["edited x", "moved y"]

  length = Catalog.new().after(["MEASURE x = 1 +- 1 [m]", "DEFINE y = x"])
  to_time = ["REMOVE y", "REMOVE x", "MEASURE x = 1 +- 1 [s]", "DEFINE y = x"]
  expect listed_over("1e1000", to_time, length) == ["edited x", "moved y"]
}

fn sigma_figure(line: Str) -> Text? { try (try line.strip_suffix(" sigma)")).cut_last(' ').1 }

// Applies the rule to a line of plain PREVIEW, as a reader would.
fn is_left_out_by_hand(line: Str, sigmas: F64) -> Bool {
  if not line.starts_with("moved ") { return false }
  if line.ends_with("(same value)") { return true }
  figure = sigma_figure(line) else return false
  (figure.to_float() else panic("that isn't a number")) <= sigmas
}

type Spread = Int where 0 <= it <= 9
data Sample { value: i8, spread: Spread, is_time: Bool }

fn Sample.entered(self) -> Text {
  units = if @is_time { "[s]" } else { "[m]" }
  if @spread == 0 { return "DEFINE x = {@value} {units}" }
  "MEASURE x = {@value} +- {@spread} {units} # (same value)"
}

// Returns a catalog in which each of the other constants follows x in its own way.
fn around(sample: Sample, extra: Str) -> Catalog {
  Catalog.new().after([
    sample.entered(),
    "MEASURE other = 3 +- 0.7",
    "DEFINE sigma = -x",
    "DEFINE product = x * other",
    "DEFINE root = sqrt(2) * x^2",
    "DEFINE nothing = x - x",
    "DEFINE {extra} = x",
  ])
}

test "the large moves are those that a reader would pick out" (was: Sample, now: Sample, n: u8) {
  (before, after) = (around(was, "first"), around(now, each("first", "second")))
  all = describe(before, after, :cgs).lines

  // Each line's own figure is tried too, as that's where the line drops out.
  figures = all.filter_map(line => sigma_figure(line))
  for sigmas in figures + ["0", "{n}e-1"] {
    limit = sigmas.to_float() else panic("that isn't a number")
    lines = all.filter(line => not is_left_out_by_hand(line, limit))
    expect describe(before, after, :cgs, number(sigmas))
      == Listing { lines, is_whole: lines == all }
  }
}
