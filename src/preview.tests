import ./protocol

fn Catalog.after(self, lines: [Str]) -> Catalog {
  var changed = copy self
  for line in lines {
    changed = match protocol.parse(line) {
      :change(:enter(name, entered)) => changed.with_constant(name, entered)
      :change(:remove(name)) => changed.without(name)
      else => panic("that isn't a change")
    }
  }

  changed
}

fn preview_of(lines: [Str], system: System = :si) -> List<Text> {
  square = Catalog.new().after([
    "MEASURE side = 2 +- 0.1 [m]",
    "DEFINE area = side^2",
    "DEFINE half = area / 2",
    "DEFINE shape = area / side^2",
  ])
  describe(square, square.after(lines), system)
}

test "everything that moves is listed, but not a value that the change cancels out of" {
  expect preview_of(["MEASURE side = 3 +- 0.1 [m]"]) == [
    "moved area 4 +- 0.4 [m^2] -> 9 +- 0.6 [m^2] (up, 1.25 relative, 12.5 sigma)",
    "moved half 2 +- 0.2 [m^2] -> 4.5 +- 0.3 [m^2] (up, 1.25 relative, 12.5 sigma)",
    "edited side 2 +- 0.1 [m] -> 3 +- 0.1 [m] (up, 0.5 relative, 10 sigma); MEASURE side = 3 +- 0.1 [m]",
  ]
}

test "a move is listed even if it's only in the uncertainty, or too small to print" {
  expect preview_of(["MEASURE side = 2 +- 0.05 [m]"])[0]
    == "moved area 4 +- 0.4 [m^2] -> 4 +- 0.2 [m^2] (same value)"
  expect preview_of(["MEASURE side = 2.000000000000000000000000000001 +- 0.1 [m]"])[0]
    == "moved area 4 +- 0.4 [m^2] -> 4 +- 0.4 [m^2] (up, 1e-30 relative, 1e-29 sigma)"
}

test "a constant that only comes to count as rounded hasn't moved" {
  expect preview_of(["DEFINE area = side^2 * (sqrt(2) / sqrt(2))"]).map(line => line.cut(';').0)
    == ["edited area 4 +- 0.4 [m^2] -> 4 +- 0.4 [m^2] (same value)"]
}

test "a constant that moves only by rounding is listed" {
  expect preview_of(["DEFINE area = side^2 * sqrt(2)^2 / 2"])[1]
    == "moved half 2 +- 0.2 [m^2] -> 2 +- 0.2 [m^2] (down, 1.04e-60 relative, 1.04e-59 sigma)"
}

expect preview_of(["REMOVE half", "DEFINE rim = 4 * side"], :cgs)
  == ["removed half 20000 +- 2000 [cm^2]", "added rim 800 +- 40 [cm]; DEFINE rim = 4 * side"]

expect preview_of(["DEFINE shape = 0.5"])
  == ["edited shape 1 +- 0 [1] -> 0.5 +- 0 [1] (down, 0.5 relative); DEFINE shape = 0.5"]

expect preview_of(["REMOVE shape", "DEFINE shape = [s]"])
  == ["edited shape 1 +- 0 [1] -> 1 +- 0 [s] (new dimension); DEFINE shape = [s]"]

expect preview_of(["MEASURE side = 3 +- 0.1 [m]", "MEASURE side = 2 +- 0.1 [m]"]).is_empty()

test "a value that's out of range in the session's units is given in SI" {
  expect preview_of(["DEFINE huge = 1e1000 [m^9]"], :cgs)
    == ["added huge 1e1000 +- 0 [m^9]; DEFINE huge = 1e1000 [m^9]"]
}
