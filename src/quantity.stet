// A value with a dimension and an uncertainty, and the only arithmetic that there is on them.
//
// An uncertainty isn't one number. It's kept apart for each original measurement, with its sign, so
// two quantities that share a measurement move together. It's carried to first order.
import server/store
import ./dimension { Dimension, Exponent }
import ./ratio { Ratio }
import ./refusal { Refusal }

pub type Quantity {
  pub readonly value: Ratio,  // This is in SI base units.
  pub readonly dimension: Dimension,

  // For each measurement, how far the value moves if that one rises by its standard uncertainty.
  // One that has no effect is left out.
  pub readonly sources: Map<Text, Ratio> = Map(),

  // True if an irrational root, or the shortening of a long fraction, went into any of its numbers.
  pub readonly is_rounded: Bool = false,
}

pub Quantity is store.Row

pub fn Quantity.exact(value: Ratio, dimension: Dimension = Dimension {}) -> Quantity {
  claim succeeds == value.is_in_range()

  with_value(value, dimension, is_rounded: false)
}

// Returns a new measurement, which is independent of any with another name.
pub fn Quantity.measured(name: Str, value: Ratio, uncertainty: Ratio) -> Quantity {
  var measured = Quantity.exact(value)
  measured.set_effect(name, uncertainty)
  measured
}

// The power of one of the seven base quantities in this one's dimension.
pub spec fn Quantity.power_of(self, base: Int) -> Int { @dimension.powers.get(base) else 0 }

pub spec fn Quantity.is_exactly_zero(self) -> Bool { @value.is_zero() and @sources.is_empty() }

pub fn Quantity.is_uncertain_zero(self) -> Bool { @value.is_zero() and not @sources.is_empty() }

spec fn Quantity.effect_of(self, name: Text) -> Ratio { @sources.get(name) else Ratio.whole(0) }

spec fn Quantity.differs_only_by_rounding_from(self, other: Quantity) -> Bool {
  (@is_rounded or other.is_rounded)
    and (@value == other.value or @value.is_close_to(other.value))
    and every name: Text {
      (mine, theirs) = (@effect_of(name), other.effect_of(name))
      mine == theirs or mine.is_close_to(theirs)
    }
}

// True if the two differ in nothing but whether they count as rounded.
pub fn Quantity.has_same_figures(self, other: Quantity) -> Bool {
  @value == other.value and @dimension == other.dimension and @sources == other.sources
}

// Only old_editions.stet needs this. It's here because no other module can write a quantity's
// fields.
pub fn Quantity.with_mark(self, is_rounded: Bool) -> Quantity { Quantity { ..self, is_rounded } }

// ## Arithmetic

pub fn Quantity.plus(self, other: Quantity) -> Quantity {
  claim if fails { fails :mismatch(_, _) | :out_of_range }

  // Different dimensions are never added, and the same ones are never refused as different.
  claim (fails :mismatch(_, _)) == (@dimension != other.dimension)
  claim if succeeds { result.dimension == @dimension }

  @check_same_dimension(other)
  is_rounded = @is_rounded or other.is_rounded
  with_value(sum(@value, other.value, is_rounded), @dimension, is_rounded)
    .with_effects(@sources, other.sources, (mine, theirs) => sum(mine, theirs, is_rounded))
}

pub fn Quantity.minus(self, other: Quantity) -> Quantity {
  claim if fails { fails :mismatch(_, _) | :out_of_range }
  claim (fails :mismatch(_, _)) == (@dimension != other.dimension)
  claim if succeeds { result.dimension == @dimension }

  // A quantity minus itself is exactly zero, with no uncertainty.
  claim if self == other {
    succeeds and result.value.is_zero() and result.sources.is_empty()
  }

  // So is one minus another that only rounding sets apart from it.
  claim if @dimension == other.dimension and @differs_only_by_rounding_from(other) {
    succeeds and result.is_exactly_zero()
  }

  // With nothing rounded, the value is the exact difference, however small, or its first digits.
  claim if succeeds and not @is_rounded and not other.is_rounded {
    exact = @value.minus(other.value)
    result.value == (exact.shortened() else exact)
  }

  @check_same_dimension(other)
  is_rounded = @is_rounded or other.is_rounded
  with_value(difference(@value, other.value, is_rounded), @dimension, is_rounded)
    .with_effects(@sources, other.sources, (mine, theirs) => difference(mine, theirs, is_rounded))
}

pub fn Quantity.negated(self) -> Quantity {
  claim if fails { fails :out_of_range }
  claim if succeeds { result.dimension == @dimension }

  Quantity {
    value: @value.negated(),
    dimension: @dimension,
    is_rounded: @is_rounded,
  }.with_scaled_effects(@sources, Ratio.whole(-1))
}

pub fn Quantity.times(self, other: Quantity) -> Quantity {
  claim if fails { fails :out_of_range | :exponent_too_large }
  claim if succeeds {
    every i in 0..7 { result.power_of(i) == @power_of(i) + other.power_of(i) }
  }

  is_rounded = @is_rounded or other.is_rounded
  with_value(@value.times(other.value), @dimension.times(other.dimension), is_rounded)
    .with_effects(@sources, other.sources, (mine, theirs) => {
      sum(mine.times(other.value), theirs.times(@value), is_rounded)
    })
}

pub fn Quantity.over(self, other: Quantity) -> Quantity {
  claim if fails {
    fails :out_of_range | :exponent_too_large | :division_by_zero
  }

  claim if succeeds {
    every i in 0..7 { result.power_of(i) == @power_of(i) - other.power_of(i) }
  }

  inverse = other.value.inverse() else fail Refusal.division_by_zero
  quotient = @value.times(inverse)
  is_rounded = @is_rounded or other.is_rounded
  with_value(quotient, @dimension.times(other.dimension.inverse()), is_rounded)
    .with_effects(@sources, other.sources, (mine, theirs) => {
      difference(mine, theirs.times(quotient), is_rounded).times(inverse)
    })
}

pub fn Quantity.power(self, exponent: Exponent) -> Quantity {
  claim if fails {
    fails :out_of_range | :exponent_too_large | :division_by_zero
  }

  claim if succeeds {
    every i in 0..7 { result.power_of(i) == exponent * @power_of(i) }
  }

  var product = with_value(Ratio.whole(1), Dimension {}, @is_rounded)
  for done in 0..exponent.abs() {
    invariant every i in 0..7 {
      product.power_of(i) == (if exponent < 0 { -done } else { done }) * @power_of(i)
    }

    product = if exponent < 0 { product.over(self) } else { product.times(self) }
  }

  product
}

pub fn Quantity.sqrt(self) -> Quantity {
  claim if fails {
    fails :no_root_of(_) | :root_of_negative | :root_of_uncertain_zero | :out_of_range
  }

  claim (fails :no_root_of(_)) == any i in 0..7 { @power_of(i) % 2 != 0 }
  claim if succeeds {
    every i in 0..7 { 2 * result.power_of(i) == @power_of(i) }
  }

  dimension = @dimension.sqrt() else fail Refusal.no_root_of(@dimension)
  number = @value.sqrt() else fail Refusal.root_of_negative
  root = with_value(number, dimension, @is_rounded or number.squared() != @value)
  if @sources.is_empty() { return root }

  // The slope is root / (2 * value), and not 1 / (2 * root). That halves each relative effect
  // exactly even if the root is rounded, so sources still cancel in a product of roots.
  half_inverse = @value.plus(@value).inverse() else fail Refusal.root_of_uncertain_zero
  root.with_scaled_effects(@sources, root.value.times(half_inverse))
}

// Returns how many of `unit` this is, as a plain number.
pub fn Quantity.in_terms_of(self, unit: Quantity) -> Quantity {
  claim if succeeds { @dimension == unit.dimension }
  claim if succeeds and @is_exactly_zero() { result.is_exactly_zero() }

  @check_same_dimension(unit)
  @over(unit)
}

// Returns how far `other`'s value is above this one's. It's zero just where `minus` would say so,
// but it's never too large or too small to give.
pub fn Quantity.shift_to(self, other: Quantity) -> Ratio {
  require @dimension == other.dimension

  claim if @value == other.value
      or ((@is_rounded or other.is_rounded) and other.value.is_close_to(@value)) {
    result.is_zero()
  } else {
    result == other.value.minus(@value)
  }

  difference(other.value, @value, @is_rounded or other.is_rounded)
}

fn Quantity.check_same_dimension(self, other: Quantity) {
  if @dimension != other.dimension { fail Refusal.mismatch(@dimension, other.dimension) }
}

// ## Rounding

// Digits can't tell rounding from a real difference, so a tiny one between rounded numbers is taken
// to be zero. Every sum or difference of two values, or of two effects, has to come through here.
fn difference(left: Ratio, right: Ratio, is_rounded: Bool) -> Ratio {
  if is_rounded and left.is_close_to(right) { Ratio.whole(0) } else { left.minus(right) }
}

fn sum(left: Ratio, right: Ratio, is_rounded: Bool) -> Ratio {
  difference(left, right.negated(), is_rounded)
}

// Shortens a long fraction, and records that it did.
fn bounded(take number: Ratio, edit is_rounded: Bool) -> Ratio {
  if not number.is_in_range() { fail Refusal.out_of_range }
  short = number.shortened() else return number
  is_rounded = true
  short
}

// Starts a result, with no uncertainty yet. There's no dimension if one of its powers is too large.
fn with_value(take number: Ratio, dimension: Dimension?, is_rounded: Bool) -> Quantity {
  var is_now_rounded = is_rounded
  value = bounded(number, edit is_now_rounded)
  Quantity {
    value,
    dimension: dimension else fail Refusal.exponent_too_large,
    is_rounded: is_now_rounded,
  }
}

fn Quantity.set_effect(edit self, name: Str, take effect: Ratio) {
  if not effect.is_zero() { @sources[name] = bounded(effect, edit @is_rounded) }
}

// Works out each measurement's effect on a result from its effects on the two operands.
fn Quantity.with_effects(
  take self,
  left: Map<Text, Ratio>,
  right: Map<Text, Ratio>,
  effect_of: fn(Ratio, Ratio) -> Ratio,
) -> Quantity {
  zero = Ratio.whole(0)
  var combined = self
  for name in left.keys() + right.keys().filter(name => not left.has(name)) {
    combined.set_effect(name, effect_of(left.get(name) else zero, right.get(name) else zero))
  }

  combined
}

fn Quantity.with_scaled_effects(take self, sources: Map<Text, Ratio>, factor: Ratio) -> Quantity {
  @with_effects(sources, Map(), (effect, _) => effect.times(factor))
}

// ## The total uncertainty

// The square of an effect. It's rounded first, so that a sum of many stays short.
pub fn variance_from(effect: Ratio) -> Ratio {
  short = effect.rounded(ratio.working_digits).to_ratio()
  short.times(short)
}

pub fn Quantity.variance(self) -> Ratio {
  var total = Ratio.whole(0)
  for _, effect in @sources { total = total.plus(variance_from(effect)) }
  total
}

// Returns the standard uncertainty.
pub fn Quantity.uncertainty(self) -> Ratio {
  @variance().sqrt() else panic("a sum of squares isn't negative")
}
