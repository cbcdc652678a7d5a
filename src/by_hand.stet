// What a formula's steps come to, as they'd be worked out by hand. Only claims use this, so keep it
// apart from the code that it checks.
import ./formula { Operator, Scope, Step }
import ./quantity { Quantity }
import ./refusal { Refusal }

// ## Dimensions

// True if the steps never add or subtract unlike dimensions, or take a root that has none.
pub spec fn units_work_out<S: Scope>(steps: [Step], scope: S) -> Bool {
  every base in 0..7 { powers_after(steps, base, scope) is not none }
}

// Follows the power of one base quantity, such as length, through some steps, and returns the stack
// of those powers. Returns none if the steps add or subtract unlike powers, or halve an odd one.
pub spec fn powers_after<S: Scope>(steps: [Step], base: Int, scope: S) -> [Int]? {
  step = steps.last() else return some([])
  step_powers(try powers_after(steps[..steps.size - 1], base, scope), step, base, scope)
}

pub spec fn powers_in(stack: [Quantity], base: Int) -> [Int] {
  stack.map(each => each.power_of(base))
}

pub spec fn step_powers<S: Scope>(stack: [Int], step: Step, base: Int, scope: S) -> [Int]? {
  opaque

  match step {
    :literal(literal) => stack + [literal.power_of(base)]
    :constant(name) => if scope.look_up(name) returns found {
      stack + [found.power_of(base)]
    } else {
      none
    }
    :binary(operator) => {
      if stack.size < 2 { return none }
      (left, right) = (stack[stack.size - 2], stack[stack.size - 1])
      stack[..stack.size - 2] + match operator {
        :plus | :minus => if left == right { [left] } else { return none }
        :times => [left + right]
        :over => [left - right]
      }
    }
    :negate => if stack.is_empty() { none } else { stack }
    :power(exponent) => {
      top = try stack.last()
      stack[..stack.size - 1] + [exponent * top]
    }
    :sqrt => {
      top = try stack.last()
      if top % 2 == 0 { stack[..stack.size - 1] + [top / 2] } else { none }
    }
  }
}

// Later steps can't make up for a mistake in the units.
pub proof fn mistakes_stay<S: Scope>(steps: [Step], done: Int, base: Int, scope: S) {
  require 0 <= done <= steps.size

  claim if powers_after(steps[..done], base, scope) is none {
    powers_after(steps, base, scope) is none
  }

  if done < steps.size { mistakes_stay(steps[..steps.size - 1], done, base, scope) }
}

// ## Values

// Returns the stack of quantities that some steps leave.
pub spec fn stack_after<S: Scope>(steps: [Step], scope: S) -> [Quantity] fails Refusal {
  step = steps.last() else return []
  take_step(stack_after(steps[..steps.size - 1], scope), step, scope)
}

pub spec fn take_step<S: Scope>(stack: [Quantity], step: Step, scope: S) -> [Quantity]
    fails Refusal {
  opaque

  kept = stack.size - operand_count(step)
  if kept < 0 { fail :syntax("an operand is missing") }
  stack[..kept] + [work_out(step, stack[kept..], scope)]
}

spec fn operand_count(step: Step) -> Int {
  match step {
    :literal(_) | :constant(_) => 0
    :negate | :power(_) | :sqrt => 1
    :binary(_) => 2
  }
}

spec fn work_out<S: Scope>(step: Step, operands: [Quantity], scope: S) -> Quantity fails Refusal {
  require operands.size == operand_count(step)

  match step {
    :literal(literal) => literal
    :constant(name) => scope.look_up(name)
    :binary(operator) => combined(operands[0], operator, operands[1])
    :negate => operands[0].negated()
    :power(exponent) => operands[0].power(exponent)
    :sqrt => operands[0].sqrt()
  }
}

pub spec fn combined(left: Quantity, operator: Operator, right: Quantity) -> Quantity
    fails Refusal {
  opaque

  match operator {
    :plus => left.plus(right)
    :minus => left.minus(right)
    :times => left.times(right)
    :over => left.over(right)
  }
}

// Once a step is refused, so is the whole formula.
pub proof fn refusals_stay<S: Scope>(steps: [Step], done: Int, scope: S) {
  require 0 <= done <= steps.size

  claim if stack_after(steps[..done], scope) fails _ { stack_after(steps, scope) fails _ }

  if done < steps.size { refusals_stay(steps[..steps.size - 1], done, scope) }
}

// Steps come to the same in two scopes that agree on the names that they look up.
pub proof fn same_names_same_result<S: Scope>(steps: [Step], one: S, other: S) {
  require every step in steps {
    if step is :constant(name) and one.look_up(name) returns was {
      other.look_up(name) returns now and identical(was, now)
    }
  }

  claim if stack_after(steps, one) returns was {
    stack_after(steps, other) returns now and identical(was, now)
  }

  claim every base in 0..7 {
    if powers_after(steps, base, one) is some(was) { powers_after(steps, base, other) == was }
  }

  if steps.size > 0 { same_names_same_result(steps[..steps.size - 1], one, other) }
}

// ## Roots of uncertain zeros

// For each quantity that some steps leave, says whether what's written for it anywhere multiplies
// two uncertain zeros, or raises one to a power of 2 or more. Returns none if the steps take the
// root of such a quantity that comes to zero.
pub spec fn multiplied_zeros_after<S: Scope>(steps: [Step], scope: S) -> [Bool]? {
  claim if result is some(has_zeros) and stack_after(steps, scope) returns stack {
    has_zeros.size == stack.size
  }

  step = steps.last() else return some([])
  earlier = steps[..steps.size - 1]
  if stack_after(earlier, scope) returns stack {
    step_multiplied_zeros(try multiplied_zeros_after(earlier, scope), step, stack)
  } else {
    none
  }
}

pub spec fn step_multiplied_zeros(has_zeros: [Bool], step: Step, stack: [Quantity]) -> [Bool]? {
  opaque

  claim if result is some(next) {
    has_zeros.size == stack.size and next.size == stack.size - operand_count(step) + 1
  }

  kept = stack.size - operand_count(step)
  if kept < 0 or has_zeros.size != stack.size { return none }
  has_zeros[..kept] + [
    match step {
      :literal(_) | :constant(_) => false
      :binary(operator) => has_zeros[kept]
        or has_zeros[kept + 1]
        or (operator is :times
          and stack[kept].is_uncertain_zero()
          and stack[kept + 1].is_uncertain_zero())
      :negate => has_zeros[kept]
      :power(exponent) => has_zeros[kept] or (exponent >= 2 and stack[kept].is_uncertain_zero())
      :sqrt => if has_zeros[kept] and stack[kept].value.is_zero() {
        return none
      } else {
        has_zeros[kept]
      }
    },
  ]
}

// Once a root is refused, so is the whole formula.
pub proof fn refused_roots_stay<S: Scope>(steps: [Step], done: Int, scope: S) {
  require 0 <= done <= steps.size

  claim if multiplied_zeros_after(steps[..done], scope) is none {
    multiplied_zeros_after(steps, scope) is none
  }

  if done < steps.size { refused_roots_stay(steps[..steps.size - 1], done, scope) }
}

// ## A formula minus itself

// True of the steps of "(f) - (f)", for any formula f that has a value.
pub spec fn is_minus_itself<S: Scope>(steps: [Step], scope: S) -> Bool {
  half = steps[..steps.size / 2]
  identical(steps, half + half + [:binary(:minus)])
    and stack_after(half, scope) returns stack
    and stack.size == 1
    and multiplied_zeros_after(half, scope) is not none
}

pub proof fn ends_on_equal_operands<S: Scope>(steps: [Step], scope: S) {
  claim if is_minus_itself(steps, scope) {
    steps.last() is some(:binary(:minus))
      and stack_after(steps[..steps.size - 1], scope) returns stack
      and stack.size == 2
      and identical(stack[0], stack[1])
      and multiplied_zeros_after(steps, scope) is not none
  }

  half = steps[..steps.size / 2]
  steps_stack_up(half, half, scope)
  multiplied_zeros_stack_up(half, half, scope)
}

// Steps that have a value by themselves put it on top of whatever came before them.
proof fn steps_stack_up<S: Scope>(first: [Step], second: [Step], scope: S) {
  claim if stack_after(first, scope) returns below and stack_after(second, scope) returns above {
    stack_after(first + second, scope) returns both and identical(both, below + above)
  }

  if second.size > 0 { steps_stack_up(first, second[..second.size - 1], scope) }
}

proof fn multiplied_zeros_stack_up<S: Scope>(first: [Step], second: [Step], scope: S) {
  claim if stack_after(first, scope) returns _
      and multiplied_zeros_after(first, scope) is some(below)
      and multiplied_zeros_after(second, scope) is some(above) {
    multiplied_zeros_after(first + second, scope) == below + above
  }

  if second.size > 0 {
    steps_stack_up(first, second[..second.size - 1], scope)
    multiplied_zeros_stack_up(first, second[..second.size - 1], scope)
  }
}
