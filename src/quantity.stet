// A value with a dimension and an uncertainty, and the only arithmetic that there is on them.
//
// An uncertainty isn't one number. It's kept apart for each original measurement, with its sign, so
// two quantities that share a measurement move together. It's carried to first order.
import server/store
import ./dimension { Dimension, Exponent }
import ./ratio { Ratio }
import ./refusal { Refusal }

pub type Quantity {
  pub readonly value: Ratio,  // This is in SI base units.
  pub readonly dimension: Dimension,

  // For each measurement, how far the value moves if that one rises by its standard uncertainty.
  // One that has no effect is left out.
  pub readonly sources: Map<Text, Ratio> = Map(),
}

pub Quantity is store.Row

pub fn Quantity.exact(value: Ratio, dimension: Dimension = Dimension {}) -> Quantity {
  Quantity { value: bounded(value), dimension }
}

// Returns a new measurement, which is independent of any with another name.
pub fn Quantity.measured(name: Str, value: Ratio, uncertainty: Ratio) -> Quantity {
  var measured = Quantity.exact(value)
  if not uncertainty.is_zero() { measured.sources[name] = bounded(uncertainty) }
  measured
}

// The power of one of the seven base quantities in this one's dimension.
pub spec fn Quantity.power_of(self, base: Int) -> Int { @dimension.powers.get(base) else 0 }

pub spec fn Quantity.is_exactly_zero(self) -> Bool { @value.is_zero() and @sources.is_empty() }

// ## Arithmetic

pub fn Quantity.plus(self, other: Quantity) -> Quantity {
  claim if fails { fails :mismatch(_, _) | :out_of_range }

  // Different dimensions are never added, and the same ones are never refused as different.
  claim (fails :mismatch(_, _)) == (@dimension != other.dimension)
  claim if succeeds { result.dimension == @dimension }

  @check_same_dimension(other)
  Quantity {
    value: bounded(@value.plus(other.value)),
    dimension: @dimension,
    sources: combine(@sources, other.sources, (mine, theirs) => mine.plus(theirs)),
  }
}

pub fn Quantity.minus(self, other: Quantity) -> Quantity {
  claim if fails { fails :mismatch(_, _) | :out_of_range }
  claim (fails :mismatch(_, _)) == (@dimension != other.dimension)
  claim if succeeds { result.dimension == @dimension }

  // A quantity minus itself is exactly zero, with no uncertainty.
  claim if self == other {
    succeeds and result.value.is_zero() and result.sources.is_empty()
  }

  @check_same_dimension(other)
  Quantity {
    value: bounded(@value.minus(other.value)),
    dimension: @dimension,
    sources: combine(@sources, other.sources, (mine, theirs) => mine.minus(theirs)),
  }
}

pub fn Quantity.negated(self) -> Quantity {
  claim if fails { fails :out_of_range }
  claim if succeeds { result.dimension == @dimension }

  Quantity { ..self, value: @value.negated(), sources: scale(@sources, Ratio.whole(-1)) }
}

pub fn Quantity.times(self, other: Quantity) -> Quantity {
  claim if fails { fails :out_of_range | :exponent_too_large }
  claim if succeeds {
    every i in 0..7 { result.power_of(i) == @power_of(i) + other.power_of(i) }
  }

  Quantity {
    value: bounded(@value.times(other.value)),
    dimension: @dimension.times(other.dimension) else fail Refusal.exponent_too_large,
    sources: combine(@sources, other.sources, (mine, theirs) => {
      mine.times(other.value).plus(theirs.times(@value))
    }),
  }
}

pub fn Quantity.over(self, other: Quantity) -> Quantity {
  claim if fails {
    fails :out_of_range | :exponent_too_large | :division_by_zero
  }

  claim if succeeds {
    every i in 0..7 { result.power_of(i) == @power_of(i) - other.power_of(i) }
  }

  inverse = other.value.inverse() else fail Refusal.division_by_zero
  quotient = @value.times(inverse)
  Quantity {
    value: bounded(quotient),
    dimension: @dimension.times(other.dimension.inverse()) else fail Refusal.exponent_too_large,
    sources: combine(@sources, other.sources, (mine, theirs) => {
      mine.minus(theirs.times(quotient)).times(inverse)
    }),
  }
}

pub fn Quantity.power(self, exponent: Exponent) -> Quantity {
  claim if fails {
    fails :out_of_range | :exponent_too_large | :division_by_zero
  }

  claim if succeeds {
    every i in 0..7 { result.power_of(i) == exponent * @power_of(i) }
  }

  var product = Quantity.exact(Ratio.whole(1))
  for done in 0..exponent.abs() {
    invariant every i in 0..7 {
      product.power_of(i) == (if exponent < 0 { -done } else { done }) * @power_of(i)
    }

    product = if exponent < 0 { product.over(self) } else { product.times(self) }
  }

  product
}

pub fn Quantity.sqrt(self) -> Quantity {
  claim if fails {
    fails :no_root_of(_) | :root_of_negative | :root_of_uncertain_zero | :out_of_range
  }

  claim (fails :no_root_of(_)) == any i in 0..7 { @power_of(i) % 2 != 0 }
  claim if succeeds {
    every i in 0..7 { 2 * result.power_of(i) == @power_of(i) }
  }

  dimension = @dimension.sqrt() else fail Refusal.no_root_of(@dimension)
  root = bounded(@value.sqrt() else fail Refusal.root_of_negative)
  if @sources.is_empty() { return Quantity { value: root, dimension } }

  // The slope is root / (2 * value), and not 1 / (2 * root). That halves each relative effect
  // exactly even if the root is rounded, so sources still cancel in a product of roots.
  half_inverse = @value.plus(@value).inverse() else fail Refusal.root_of_uncertain_zero
  Quantity { value: root, dimension, sources: scale(@sources, root.times(half_inverse)) }
}

// Returns how many of `unit` this is, as a plain number.
pub fn Quantity.in_terms_of(self, unit: Quantity) -> Quantity {
  claim if succeeds { @dimension == unit.dimension }
  claim if succeeds and @is_exactly_zero() { result.is_exactly_zero() }

  @check_same_dimension(unit)
  @over(unit)
}

fn Quantity.check_same_dimension(self, other: Quantity) {
  if @dimension != other.dimension { fail Refusal.mismatch(@dimension, other.dimension) }
}

fn bounded(take number: Ratio) -> Ratio { number.bounded() else fail Refusal.out_of_range }

// Works out each measurement's effect on a result from its effects on the two operands.
fn combine(
  left: Map<Text, Ratio>,
  right: Map<Text, Ratio>,
  effect_of: fn(Ratio, Ratio) -> Ratio,
) -> Map<Text, Ratio> {
  zero = Ratio.whole(0)
  var combined = Map<Text, Ratio>()
  for name in left.keys() + right.keys().filter(name => not left.has(name)) {
    effect = effect_of(left.get(name) else zero, right.get(name) else zero)
    if not effect.is_zero() { combined[name] = bounded(effect) }
  }

  combined
}

fn scale(sources: Map<Text, Ratio>, factor: Ratio) -> Map<Text, Ratio> {
  combine(sources, Map(), (effect, _) => effect.times(factor))
}

// ## The total uncertainty

// The square of an effect. It's rounded first, so that a sum of many stays short.
pub fn variance_from(effect: Ratio) -> Ratio {
  short = effect.rounded(ratio.working_digits).to_ratio()
  short.times(short)
}

pub fn Quantity.variance(self) -> Ratio {
  var total = Ratio.whole(0)
  for _, effect in @sources { total = total.plus(variance_from(effect)) }
  total
}

// Returns the standard uncertainty.
pub fn Quantity.uncertainty(self) -> Ratio {
  @variance().sqrt() else panic("a sum of squares isn't negative")
}
