import ./notation
import ./ratio

fn Catalog.entering(self, line: Str) -> Catalog {
  (name, entered) = if line.contains("+-") {
    definition.read_measured(line)
  } else {
    definition.read_derived(line)
  }

  @with_constant(name, entered)
}

fn catalog_of(lines: [Str]) -> Catalog {
  var built = Catalog.new()
  for line in lines { built = built.entering(line) }
  built
}

fn Catalog.shown(self, name: Str) -> Text {
  found = @constant(name).quantity
  "{notation.format(found.value, 9)} +- {notation.format(found.uncertainty(), 9)}"
}

fn square() -> Catalog {
  catalog_of([
    "side = 300 +- 10 [cm]",
    "area = side^2",
    "again = area / side",
    "density = 9 / area",
  ])
}

test "an uncertainty is followed back through derived constants" {
  expect square().shown("area") == "9 +- 0.6"
  expect square().shown("again") == "3 +- 0.1"
}

test "a new measurement moves everything that depends on it" {
  revised = square().entering("side = 6 +- 0.5 [m]")
  expect revised.shown("area") == "36 +- 6"
  expect revised.shown("again") == "6 +- 0.5"
}

test "a constant may be redefined in terms of a later one" {
  revised = square().entering("edge = 4 +- 1 [m]").entering("side = edge / 2")
  expect revised.shown("area") == "4 +- 2"
}

expect square().entering("new = new + 1") fails :cycle(["new", "new"])
expect square().entering("side = 0 * side") fails :cycle(["side", "side"])
expect square().entering("side = again") fails :cycle(["side", "again", "area", "side"])
expect square().entering("new = missing") fails :unknown_constant("missing")
expect square().entering("new = area + side") fails :mismatch(_, _)
expect square().entering("side = 3 +- 1 [s]") fails :changes_dimension("side", _, _)
expect square().entering("side = 0 +- 1 [m]") fails :breaks("again", :division_by_zero)
expect square().without("side") fails :in_use("side", "area")
expect square().without("missing") fails :unknown_constant("missing")
expect square().without("again").constants.keys() == ["side", "area", "density"]

// ## A model

type Name = a | b | c | d
type Rule = measure(u8) | add(Name, Name)
type Change = enter(Name, Rule) | remove(Name)

// Returns how many times each measurement is counted in a constant, by following the rules afresh.
// Returns none if that meets a missing name or goes round in a circle.
fn model_counts(rules: Map<Name, Rule>, name: Name, depth: Int = 0) -> List<Int>? {
  if depth > Name.all.size { return none }
  match try rules.get(name) {
    :measure(_) => Name.all.map(other => if other == name { 1 } else { 0 })
    :add(left, right) => {
      first = try model_counts(rules, left, depth + 1)
      second = try model_counts(rules, right, depth + 1)
      List.filled_by(first.size, i => first[i] + second[i])
    }
  }
}

fn Catalog.after(self, change: Change) -> Catalog {
  match change {
    :enter(name, :measure(value)) => @entering("{name} = {value} +- 1")
    :enter(name, :add(left, right)) => @entering("{name} = {left} + {right}")
    :remove(name) => @without(name.name)
  }
}

test "after any changes, the values are those of a fresh start" (changes: List<Change>) {
  var real = catalog_of(["a = 1 +- 1", "b = 2 +- 1"])
  var rules = Map<Name, Rule>.of_pairs([(:a, :measure(1)), (:b, :measure(2))])
  for change in changes {
    var next = copy rules, is_valid = true
    match change {
      :enter(name, rule) => next[name] = rule
      :remove(name) => is_valid = next.swap_remove(name) is not none
    }

    if not is_valid or next.keys().any(name => model_counts(next, name) is none) {
      expect real.after(change) fails _
      continue
    }

    real = real.after(change)
    rules = next
    expect real.constants.size == rules.size
    for name, _ in rules {
      var value = 0, variance = 0
      for i, count in model_counts(rules, name) else panic("it was valid") {
        if rules.get(Name.all[i]) is some(:measure(size)) { value += count * size }
        variance += count * count
      }

      found = real.constant(name.name).quantity
      expect found.value == ratio.Ratio.whole(value)
      expect found.variance() == ratio.Ratio.whole(variance)
    }
  }
}
