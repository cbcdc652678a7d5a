// Formulas, and how they're worked out. formula_reader.stet reads them from text.
import server/store
import ./by_hand {
  is_minus_itself, multiplied_zeros_after, powers_after, powers_in, stack_after, step_powers,
  take_step,
}
import ./dimension { Exponent }
import ./quantity { Quantity }
import ./refusal { Refusal }
import ./roots { RootCheck }

part formula_reader

pub type Operator = plus | minus | times | over

// A step takes its operands off a stack, and puts its result there.
pub type Step =
  | literal(Quantity)
  | constant(name: Text)
  | binary(Operator)
  | negate
  | power(Exponent)
  | sqrt

// The steps are in postfix order, so a long sum needs no deep recursion to work out or to save.
pub type Formula { pub readonly steps: List<Step> }

pub Formula is store.Row

pub spec fn Formula.looks_up(self, wanted: Text) -> Bool {
  any step in @steps { step is :constant(name) and name == wanted }
}

// Returns the constants that the formula names. One may come more than once.
pub fn Formula.names(self) -> List<Text> {
  claim every step in @steps {
    if step is :constant(name) { result.has(name) }
  }

  claim every name in result { @looks_up(name) }

  @steps.filter_map(step => if step is :constant(name) { some(name) } else { none })
}

// Gives the quantities that the names in a formula stand for.
pub trait Scope { look_up(self, name: Str) -> Quantity fails Refusal }

pub fn Formula.evaluate<S: Scope>(self, scope: S) -> Quantity {
  // It gives what the steps come to, and is refused only if one of them is, or for a root.
  claim if succeeds {
    stack_after(@steps, scope) returns stack and identical(stack.last(), some(result))
  }

  claim if fails {
    stack_after(@steps, scope) fails _ or multiplied_zeros_after(@steps, scope) is none
  }

  // It never takes the root of a zero in which uncertain zeros are multiplied.
  claim if succeeds { multiplied_zeros_after(@steps, scope) is not none }

  // A catalog relies on these two, to keep its constants in order and to report only real cycles.
  claim if succeeds {
    every step in @steps {
      if step is :constant(name) { scope.look_up(name) returns _ }
    }
  }

  claim never fails :cycle(_)

  // Unlike dimensions are never added or subtracted, anywhere in the formula, and the result has
  // the dimension that the formula's units give.
  claim if succeeds {
    every base in 0..7 {
      powers_after(@steps, base, scope) is some(powers) and powers.last() == result.power_of(base)
    }
  }

  // A formula whose units work out is never refused for them.
  claim if fails :mismatch(_, _) | :no_root_of(_) { not by_hand.units_work_out(@steps, scope) }

  // Any formula that has a value, minus itself, is exactly zero with no uncertainty.
  claim if is_minus_itself(@steps, scope) { succeeds and result.is_exactly_zero() }

  proof by_hand.ends_on_equal_operands(@steps, scope)
  var stack = List<Quantity>(), root_check = RootCheck.new()
  for done, step in @steps {
    invariant stack_after(@steps[..done], scope) returns expected and identical(expected, stack)
    invariant every base in 0..7 {
      powers_after(@steps[..done], base, scope) == powers_in(stack, base)
    }

    invariant multiplied_zeros_after(@steps[..done], scope) is some(has_zeros)
      and has_zeros.size == stack.size
      and root_check.agrees_with(has_zeros)

    invariant if done == @steps.size and is_minus_itself(@steps, scope) {
      stack.last() is some(top) and top.is_exactly_zero()
    }

    proof if done + 1 < @steps.size {
      by_hand.refusals_stay(@steps[..@steps.size - 1], done + 1, scope)
    }

    prove every base in 0..7 {
      if powers_after(@steps[..done + 1], base, scope) is none {
        powers_after(@steps, base, scope) is none
      }
    } by {
      by_hand.mistakes_stay(@steps, done + 1, base, scope)
    }

    proof by_hand.refused_roots_stay(@steps, done + 1, scope)
    root_check.apply(step, edit stack, scope)
  }

  pop(edit stack)
}

pub fn Step.apply<S: Scope>(self, edit stack: List<Quantity>, scope: S) {
  claim if succeeds {
    take_step(old stack, self, scope) returns next and identical(next, stack)
  }

  claim if fails { take_step(old stack, self, scope) fails _ }
  claim if succeeds and self is :constant(name) { scope.look_up(name) returns _ }
  claim never fails :cycle(_)
  claim if self is :binary(:minus)
      and old stack.size == 2
      and identical((old stack)[0], (old stack)[1]) {
    succeeds and stack.last() is some(top) and top.is_exactly_zero()
  }

  claim if succeeds {
    every base in 0..7 {
      step_powers(powers_in(old stack, base), self, base, scope) == powers_in(stack, base)
    }
  }

  claim if fails :mismatch(_, _) | :no_root_of(_) {
    any base in 0..7 {
      step_powers(powers_in(old stack, base), self, base, scope) is none
    }
  }

  outcome = match self {
    :literal(literal) => literal
    :constant(name) => scope.look_up(name)
    :binary(operator) => {
      right = pop(edit stack)
      operator.apply(pop(edit stack), right)
    }
    :negate => pop(edit stack).negated()
    :power(exponent) => pop(edit stack).power(exponent)
    :sqrt => pop(edit stack).sqrt()
  }

  stack.push(outcome)
}

fn pop(edit stack: List<Quantity>) -> Quantity {
  stack.pop() else panic("the parser puts each operand before the step that takes it")
}

fn Operator.apply(self, left: Quantity, right: Quantity) -> Quantity {
  claim if succeeds {
    by_hand.combined(left, self, right) returns found and identical(found, result)
  }

  claim if fails { by_hand.combined(left, self, right) fails _ }
  claim (fails :mismatch(_, _)) == (self is :plus | :minus and left.dimension != right.dimension)
  claim if self is :minus and left == right { succeeds and result.is_exactly_zero() }

  match self {
    :plus => left.plus(right)
    :minus => left.minus(right)
    :times => left.times(right)
    :over => left.over(right)
  }
}
