import ./formula
import ./notation
import ./ratio

fn Catalog.entering(self, line: Str) -> Catalog {
  (name, entered) = if line.contains("+-") {
    notation.read_text(line, definition.read_measured)
  } else {
    notation.read_text(line, definition.read_derived)
  }

  @with_constant(name, entered)
}

fn catalog_of(lines: [Str]) -> Catalog {
  var built = Catalog.new()
  for line in lines { built = built.entering(line) }
  built
}

fn Catalog.shown(self, name: Str) -> Text {
  found = @constant(name).quantity
  "{notation.format(found.value, 9)} +- {notation.format(found.uncertainty(), 9)}"
}

fn square() -> Catalog {
  catalog_of([
    "side = 300 +- 10 [cm]",
    "area = side^2",
    "again = area / side",
    "density = 9 / area",
  ])
}

test "an uncertainty is followed back through derived constants" {
  expect square().shown("area") == "9 +- 0.6"
  expect square().shown("again") == "3 +- 0.1"
}

test "a new measurement moves everything that depends on it" {
  revised = square().entering("side = 6 +- 0.5 [m]")
  expect revised.shown("area") == "36 +- 6"
  expect revised.shown("again") == "6 +- 0.5"
}

test "a constant may be redefined in terms of a later one" {
  revised = square().entering("edge = 4 +- 1 [m]").entering("side = edge / 2")
  expect revised.shown("area") == "4 +- 2"
}

expect square().entering("new = new + 1") fails :cycle(["new", "new"])
expect square().entering("side = 0 * side") fails :cycle(["side", "side"])
expect square().entering("side = again") fails :cycle(["side", "again", "area", "side"])
expect square().entering("new = missing") fails :unknown_constant("missing")
expect square().entering("new = area + side") fails :mismatch(_, _)
expect square().entering("side = 3 +- 1 [s]") fails :changes_dimension("side", _, _)
expect square().entering("side = 0 +- 1 [m]") fails :breaks("again", :division_by_zero)
expect square().without("side") fails :in_use("side", "area")
expect square().without("missing") fails :unknown_constant("missing")
expect square().without("again").constants.keys() == ["side", "area", "density"]

test "rounding cancels in a definition, and follows the latest measurement" {
  roots = catalog_of(["y = 2 +- 1", "r = sqrt(y)", "gap = r^2 - y", "tiny = r + 1e-70 - r"])
  expect roots.shown("gap") == "0 +- 0"
  expect roots.shown("tiny") == "0 +- 0"
  expect roots.entering("y = 4 +- 1").shown("tiny") == "1e-70 +- 0"
  expect roots.entering("big = 1 / gap") fails :division_by_zero
}

test "a measurement that's written with too many digits counts as rounded" {
  long = "0." + "7".repeat(700)
  entered = each("y = {long} +- 1", "y = 1 +- {long}", "y = 1 +- 1 [ft^99 lb^99/(m^99 kg^99)]")
  expect catalog_of([entered, "tiny = y * (1 + 1e-55) - y"]).shown("tiny") == "0 +- 0"
}

// ## A model

type Name = a | b | c | d
type Rule = measure(u8) | add(Name, Name)
type Change = enter(Name, Rule) | remove(Name)

// Returns how many times each measurement is counted in a constant, by following the rules afresh.
// Returns none if that meets a missing name or goes round in a circle.
fn model_counts(rules: Map<Name, Rule>, name: Name, depth: Int = 0) -> List<Int>? {
  if depth > Name.all.size { return none }
  match try rules.get(name) {
    :measure(_) => Name.all.map(other => if other == name { 1 } else { 0 })
    :add(left, right) => {
      first = try model_counts(rules, left, depth + 1)
      second = try model_counts(rules, right, depth + 1)
      List.filled_by(first.size, i => first[i] + second[i])
    }
  }
}

fn Catalog.after(self, change: Change) -> Catalog {
  match change {
    :enter(name, :measure(value)) => @entering("{name} = {value} +- 1")
    :enter(name, :add(left, right)) => @entering("{name} = {left} + {right}")
    :remove(name) => @without(name.name)
  }
}

test "after any changes, the values are those of a fresh start" (changes: List<Change>) {
  var real = catalog_of(["a = 1 +- 1", "b = 2 +- 1"])
  var rules = Map<Name, Rule>.of_pairs([(:a, :measure(1)), (:b, :measure(2))])
  for change in changes {
    var next = copy rules, is_valid = true
    match change {
      :enter(name, rule) => next[name] = rule
      :remove(name) => is_valid = next.swap_remove(name) is not none
    }

    if not is_valid or next.keys().any(name => model_counts(next, name) is none) {
      expect real.after(change) fails _
      continue
    }

    real = real.after(change)
    rules = next
    expect real.constants.size == rules.size
    for name, _ in rules {
      var value = 0, variance = 0
      for i, count in model_counts(rules, name) else panic("it was valid") {
        if rules.get(Name.all[i]) is some(:measure(size)) { value += count * size }
        variance += count * count
      }

      found = real.constant(name.name).quantity
      expect found.value == ratio.Ratio.whole(value)
      expect found.variance() == ratio.Ratio.whole(variance)
    }
  }
}

// ## A model with units, and all of the arithmetic

table Shape  | pattern: Str {
  sum        | "X + Y"
  difference | "X - Y"
  product    | "X * Y"
  quotient   | "X / Y"
  hypotenuse | "sqrt(X^2 + Y^2)"
  converted  | "-X * 3 [ft] / Y"
}

type SmallValue = Int where -1 <= it <= 3
type Entry = plain(SmallValue) | length(SmallValue) | derived(Shape, Name, Name)
type Edits = List<(Name, Entry)> where it.size <= 30

fn Entry.written(self, spell: fn(Name) -> Text) -> Text {
  match self {
    :plain(value) => "{value} +- 0.25"
    :length(value) => "{value} +- 0.5 [cm]"
    :derived(shape, x, y) => shape.pattern.replace("X", spell(x)).replace("Y", spell(y))
  }
}

fn goes_round(entries: Map<Name, Entry>, name: Name, depth: Int = 0) -> Bool {
  :derived(_, x, y) = entries[name] else return false
  depth > entries.size or goes_round(entries, x, depth + 1) or goes_round(entries, y, depth + 1)
}

// Writes a constant out in full, in terms of measurements alone.
fn spelled_out(entries: Map<Name, Entry>, name: Name) -> Text {
  if entries[name] is not :derived(_, _, _) { return name.name }
  "({entries[name].written(input => spelled_out(entries, input))})"
}

// Works out each constant straight from the measurements, so it has nothing that could go stale.
fn from_measurements(entries: Map<Name, Entry>) -> List<Quantity> {
  var measurements = Catalog.new()
  for name, entry in entries {
    if entry is :derived(_, _, _) { continue }
    measurements = measurements.entering("{name} = {entry.written(input => input.name)}")
  }

  Name.all.map(name => {
    text = spelled_out(entries, name)
    notation.read_text(text, formula.read).evaluate(measurements)
  })
}

test "after any edits, each constant is what its measurements come to" (edits: Edits) {
  var entries = Map<Name, Entry>.of_pairs([
    (:a, :length(2)),
    (:b, :length(3)),
    (:c, :derived(:quotient, :a, :b)),
    (:d, :derived(:product, :c, :a)),
  ])
  var real = catalog_of(["a = 2 +- 0.5 [cm]", "b = 3 +- 0.5 [cm]", "c = a / b", "d = c * a"])
  for (name, entry) in edits {
    line = "{name} = {entry.written(input => input.name)}"
    var next = copy entries
    next[name] = entry
    if goes_round(next, name) {
      expect real.entering(line) fails :cycle(_)
      continue
    }

    quantities = from_measurements(next) catch _ {
      expect real.entering(line) fails reason and reason is not :cycle(_)
      continue
    }

    if quantities[Int(name)].dimension != real.constant(name.name).quantity.dimension {
      expect real.entering(line) fails :changes_dimension(_, _, _)
      continue
    }

    real = real.entering(line)
    entries = next
    expect Name.all.map(each => real.constant(each.name).quantity) == quantities
  }
}
