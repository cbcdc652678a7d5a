import ./dimension { Dimension }
import ./ratio { Ratio }

type Letters {}

Letters is Scope {
  fn look_up(self, name: Str) -> Quantity fails Refusal {
    match name {
      "a" => Quantity.measured(name, Ratio.whole(3), Ratio.whole(1))
      "b" => Quantity.measured(name, Ratio.whole(5), Ratio.whole(2))
      else => Quantity.measured(name, Ratio.whole(7), Ratio.whole(3))
    }
  }
}

// Works out a formula in which a is 3 +- 1, b is 5 +- 2 and c is 7 +- 3.
fn evaluate(text: Str) -> Quantity {
  formula = notation.read_text(text, (input, reading) => {
    found = read(edit input, edit reading)
    if input.skip_to_token() is not none { fail expected(input, "the end") }
    found
  })

  formula.evaluate(Letters {})
}

fn value(text: Str) -> Text { notation.format(evaluate(text).value, 12) }

expect value("1 + 2 * 3") == "7"
expect value("10 - 2 - 3") == "5"
expect value("24 / 2 / 3 * 2") == "8"
expect value("-a^2") == "-9"
expect value("2 * -b - -1") == "-9"
expect value("(a + 1)^-2") == "0.0625"
expect value("sqrt(a^2 + 16) * pi") == "15.7079632679"
expect value("pin + sqrt2") == "14"
expect value("1 [km] + 50 [cm] + [m]") == "1001.5"
expect value("6 / 2 [ms]") == "3000"

expect value("1 [m] + 1 [s]") fails :mismatch(_, _)
expect value("sqrt((a - 3)^2 * [m])") fails :no_root_of(_)
expect value("sqrt(a^2 - 6 * a + 9)") == "0"  // No uncertain zeros are multiplied as it's written.
expect value("5 +- 0.1") fails :syntax("only MEASURE takes an uncertainty")
expect value("2 [m]^2") fails :syntax(_)
expect value("2^3^2") fails :syntax("expected the end at \"^2\"")
expect value("2 a") fails :syntax("expected the end at \"a\"")
expect value("(a") fails :syntax("expected ) at the end")
expect value("a *") fails :syntax("expected a number, a name, [units] or ( at the end")
expect value("a".repeat(65)) fails :syntax("a name may have 64 characters")
expect value("(".repeat(100)) fails :too_deep
expect value("1" + "+1".repeat(2_000)) == "2001"

// ## Generated formulas

type Leaf = a | b | c

type Tree =
  | leaf(Leaf)
  | sum(Tree, Tree)
  | difference(Tree, Tree)
  | product(Tree, Tree)
  | quotient(Tree, Tree)
  | root(Tree)

// Divisors and roots are kept above 1, so that every tree has a value.
fn Tree.written(self) -> Text {
  match self {
    :leaf(leaf) => leaf.name
    :sum(left, right) => "({left.written()} + {right.written()})"
    :difference(left, right) => "({left.written()} - {right.written()})"
    :product(left, right) => "({left.written()} * {right.written()})"
    :quotient(left, right) => "({left.written()} / (1 + {right.written()}^2))"
    :root(inner) => "sqrt(1 + {inner.written()}^2)"
  }
}

// A model in floats, which knows nothing of derivatives.
fn Tree.at(self, point: [F64; 3]) -> F64 {
  match self {
    :leaf(leaf) => point[Int(leaf)]
    :sum(left, right) => left.at(point) + right.at(point)
    :difference(left, right) => left.at(point) - right.at(point)
    :product(left, right) => left.at(point) * right.at(point)
    :quotient(left, right) => left.at(point) / (1.0 + right.at(point).powi(2))
    :root(inner) => (1.0 + inner.at(point).powi(2)).sqrt()
  }
}

// How far the floats' own rounding may have moved `at`, to first order. It only matters where large
// terms cancel.
fn Tree.float_error(self, point: [F64; 3]) -> F64 {
  inherited = match self {
    :leaf(_) => 0.0
    :sum(left, right) | :difference(left, right) =>
      left.float_error(point) + right.float_error(point)
    :product(left, right) => left.float_error(point) * right.at(point).abs()
      + right.float_error(point) * left.at(point).abs()
    :quotient(left, right) => (
      left.float_error(point) + right.float_error(point) * left.at(point).abs()
    ) / (1.0 + right.at(point).powi(2))
    :root(inner) => inner.float_error(point)
  }

  inherited + 2.0 * F64.epsilon() * @at(point).abs()
}

fn to_float(number: Ratio) -> F64 {
  notation.format(number, 17).to_float() else panic("a number")
}

test "each measurement's effect is how far the value moves when it's nudged" (tree: Tree) {
  found = evaluate(tree.written())
  center = [3.0, 5.0, 7.0]
  size = 1.0 + tree.at(center).abs()
  noise = tree.float_error(center)
  expect (to_float(found.value) - tree.at(center)).abs() <= 1e-9 * size + noise

  for i, leaf in Leaf.all {
    var above = copy center, below = copy center
    above[i] += F64(i + 1) * 1e-6
    below[i] -= F64(i + 1) * 1e-6
    moved = (tree.at(above) - tree.at(below)) / 2e-6
    effect = to_float(found.sources.get(leaf.name) else Ratio.whole(0))
    expect (effect - moved).abs() <= 1e-5 * (size + moved.abs()) + noise / 1e-6
  }
}

test "terms that cancel give zero where floats leave 1e-9" {
  root = "sqrt(1 + (a * c)^2)"
  found = evaluate("(a * c)^3 * ({root} + c - (c + ({root} - {root}^2) + {root}^2)) * c")
  expect found.value.is_zero() and found.sources.is_empty()
}

test "any formula minus itself is exactly zero" (tree: Tree) {
  found = evaluate("{tree.written()} - {tree.written()}")
  expect found.has_same_figures(Quantity.exact(Ratio.whole(0)))
}

test "a jumble of tokens is worked out or refused" (picks: List<u8>) {
  tokens = [
    "a", "1", "0", "[m]", "[", "]", "(", ")", "+", "-", "*", "/", "^", "sqrt", " ", "e", "é",
  ]
  _ = evaluate(picks.map(pick => tokens[pick % tokens.size]).join("")) catch _ { return }
}

// ## Generated formulas with uncertain zeros

type Weight = Int where -1 <= it <= 1
data Component { of_a: Weight, of_b: Weight, is_written_twice: Bool }
type Components = List<Component> where it.size <= 4

test "a length is called exactly zero only if no measurement could move it" (parts: Components) {
  squares = parts.map(part => {
    text = "({part.of_a} * (a - 3) + {part.of_b} * (b - 5))"
    if part.is_written_twice { " + {text} * {text}" } else { " + {text}^2" }
  })

  length = "sqrt(0{squares.join("")})"
  if parts.all(part => part.of_a == 0 and part.of_b == 0) {
    expect evaluate(length) == Quantity.exact(Ratio.whole(0))
  } else {
    expect evaluate(length) fails :root_of_uncertain_zero
  }
}

const small_operands: List<Text> = ["(a - 3)", "(b - 5)", "0", "1", "(a - 2)"]

type Degree = Int where -1 <= it <= 3

type Small =
  | operand(u8)
  | binary(Small, Operator, Small)
  | negated(Small)
  | power(Small, Degree)
  | root(Small)

fn Small.written(self) -> Text {
  match self {
    :operand(pick) => small_operands[pick % small_operands.size]
    :binary(left, operator, right) =>
      "({left.written()} {["+", "-", "*", "/"][Int(operator)]} {right.written()})"
    :negated(inner) => "(-{inner.written()})"
    :power(base, degree) => "({base.written()}^{degree})"
    :root(inner) => "sqrt({inner.written()})"
  }
}

// Returns this and all that's written in it, with each part after its own parts.
fn Small.parts(self) -> List<Small> {
  inner: List<Small> = match self {
    :operand(_) => []
    :binary(left, _, right) => left.parts() + right.parts()
    :negated(only) | :power(only, _) | :root(only) => only.parts()
  }

  inner + [self]
}

fn Small.is_uncertain_zero(self) -> Bool {
  found = evaluate(@written())
  found.value.is_zero() and not found.uncertainty().is_zero()
}

fn Small.multiplies_uncertain_zeros(self) -> Bool {
  match self {
    :binary(left, :times, right) => left.is_uncertain_zero() and right.is_uncertain_zero()
    :power(base, degree) => degree >= 2 and base.is_uncertain_zero()
    else => false
  }
}

test "a root of zero is refused just if it's uncertain, or multiplies uncertain zeros" (
  beside: Small,
  under: Small,
) {
  // The product makes sure that plenty of the roots are of zero.
  whole: Small = :binary(beside, :plus, :root(:binary(under, :times, :operand(2))))
  for part in whole.parts() {
    if part is :root(inner)
        and evaluate(inner.written()).value.is_zero()
        and (inner.is_uncertain_zero()
          or inner.parts().any(each => each.multiplies_uncertain_zeros())) {
      expect evaluate(part.written()) fails :root_of_uncertain_zero
      expect evaluate(whole.written()) fails :root_of_uncertain_zero
      return
    }

    _ = evaluate(part.written()) catch reason {
      expect reason is :division_by_zero | :root_of_negative | :out_of_range
      return
    }
  }
}

// ## Generated formulas that are rounded

// Each is in proportion to one measurement, or to none. The last soon makes a long fraction.
table Base | written: Str | source: Leaf? {
  two      | "2"          | none
  circle   | "pi"         | none
  a        | "a"          | :a
  b        | "b"          | :b
  thrice_b | "(3 * b)"    | :b
  long     | "(c * pi^9)" | :c
}

type HalfPower = Int where -4 <= it <= 4
type Factors = List<(Base, HalfPower)> where it.size <= 6

test "a product of roots is the root of the product, with no other sources" (factors: Factors) {
  var roots = "1", product = "1"
  for (base, halves) in factors {
    roots.add(" * sqrt({base.written})^{halves}")
    product = "{base.written}^{halves} * {product}"
  }

  for zero in [
    "{roots} - sqrt({product})",
    "-({roots})^2 + {product}",
    "{roots} / sqrt({product}) - 1",
  ] {
    found = evaluate(zero)
    expect found.value.is_zero() and found.sources.is_empty()
  }

  left_over = Leaf.all.filter(leaf => {
    factors.sum(((base, halves)) => if base.source == leaf { Int(halves) } else { 0 }) != 0
  })

  expect evaluate(roots).sources.keys().sorted() == left_over.map(leaf => "{leaf}")
}

table Number    | written: Text                 | is_rounded: Bool {
  third         | "(1 / 3)"                     | false
  circle        | "pi"                          | false
  measured      | "a"                           | false
  whole_root    | "sqrt(4 * b^2)"               | false
  root          | "sqrt(2)"                     | true
  measured_root | "sqrt(c)"                     | true
  long_product  | "(pi^12 / 900000)"            | true
  long_sum      | "(1 + 1e-700)"                | true
  long_effect   | "(1 + (a - 3) * pi^6 * pi^6)" | true
  long_literal  | "0.{"7".repeat(700)}"         | true
}

// Each of these keeps X above zero.
table Use | pattern: Str {
  sum     | "(N + X)"
  less    | "(X - -N)"
  product | "(X * N)"
  divisor | "(N / X)"
  power   | "(X^-1 * N^0)"
  root    | "sqrt((X * N)^2)"
}

type Uses = List<(Use, Number)> where it.size <= 2
type Places = Int where 1 <= it <= 100

test "a gap is lost exactly when it's under 1e-50 of something rounded" (
  first: Number,
  uses: Uses,
  places: Places,
) {
  var text: Text = first.written
  for (use, number) in uses {
    text = use.pattern.replace("X", text).replace("N", number.written)
  }

  is_rounded = first.is_rounded or uses.any(((_, number)) => number.is_rounded)
  gap = evaluate("{text} * (1 + 3e-{places}) - {text}")
  if is_rounded and places > 50 {
    expect gap.value.is_zero() and gap.sources.is_empty()
    return
  }

  wanted = evaluate("{text} * 3e-{places}")
  expect notation.format(gap.value.times(wanted.value.inverse() else panic("X > 0")), 6) == "1"
  expect gap.sources.keys().sorted() == wanted.sources.keys().sorted()
}

// ## Generated formulas with units

// There are few of these, so that the two sides of a sum often match.
table Amount | written: Str     | length: Int | time: Int {
  plain      | "a"              | 0           | 0
  distance   | "(b * [km])"     | 1           | 0
  area       | "(3 [ft^2])"     | 2           | 0
  speed      | "(c * 1 [mi/h])" | 1           | -1
}

type SmallPower = Int where -2 <= it <= 2

type Term =
  | amount(Amount)
  | sum(Term, Term)
  | difference(Term, Term)
  | product(Term, Term)
  | quotient(Term, Term)
  | power(Term, SmallPower)
  | root(Term)

// Every part is kept above zero, so that only its units can have it refused.
fn Term.written(self) -> Text {
  match self {
    :amount(amount) => amount.written
    :sum(left, right) => "({left.written()} + {right.written()})"
    :difference(left, right) => "({left.written()} - -{right.written()})"
    :product(left, right) => "({left.written()} * {right.written()})"
    :quotient(left, right) => "({left.written()} / {right.written()})"
    :power(base, exponent) => "({base.written()}^{exponent})"
    :root(inner) => "sqrt({inner.written()})"
  }
}

fn Term.depth(self) -> Int {
  match self {
    :amount(_) => 0
    :sum(left, right) | :difference(left, right) | :product(left, right) | :quotient(left, right) =>
      1 + max(left.depth(), right.depth())
    :power(inner, _) | :root(inner) => 1 + inner.depth()
  }
}

// At this depth, no power of a unit can pass 99.
type ShallowTerm { term: Term } where term.depth() <= 5

type UnitsError = unlike_terms | odd_root

// Returns the powers of length and time, as they'd be worked out by hand.
fn Term.powers(self) -> (Int, Int) fails UnitsError {
  match self {
    :amount(amount) => (amount.length, amount.time)
    :sum(left, right) | :difference(left, right) => {
      powers = left.powers()
      if powers == right.powers() { powers } else { fail UnitsError.unlike_terms }
    }
    :product(left, right) => {
      (first, second) = (left.powers(), right.powers())
      (first.0 + second.0, first.1 + second.1)
    }
    :quotient(left, right) => {
      (above, below) = (left.powers(), right.powers())
      (above.0 - below.0, above.1 - below.1)
    }
    :power(base, exponent) => {
      (length, time) = base.powers()
      (length * exponent, time * exponent)
    }
    :root(inner) => {
      (length, time) = inner.powers()
      if length % 2 != 0 or time % 2 != 0 { fail UnitsError.odd_root }
      (length / 2, time / 2)
    }
  }
}

test "a formula is refused exactly when its units don't work out" (drawn: ShallowTerm) {
  text = drawn.term.written()
  (length, time) = drawn.term.powers() catch problem {
    match problem {
      :unlike_terms => expect evaluate(text) fails :mismatch(_, _)
      :odd_root => expect evaluate(text) fails :no_root_of(_)
    }

    return
  }

  kind = Dimension { powers: [0, length, time, 0, 0, 0, 0] }
  expect evaluate(text).dimension == kind
  expect evaluate("{text} + [m^{length} s^{time}]").dimension == kind
  expect evaluate("{text} + [kg m^{length} s^{time}]") fails :mismatch(_, _)
  expect evaluate("{text} - {text}").has_same_figures(Quantity.exact(Ratio.whole(0), kind))
}
