// What a formula's steps come to, as they'd be worked out by hand. Only claims use this, so keep it
// apart from the code that it checks.
import ./formula { Step }
import ./quantity { Quantity }
import ./refusal { Refusal }

// Gives the quantity that a constant's name stands for.
pub type LookUp = fn(Str) -> Quantity fails Refusal

// ## Dimensions

// Follows the power of one base quantity, such as length, through some steps, and returns the stack
// of those powers. Returns none if the steps add or subtract unlike powers, or halve an odd one.
pub spec fn powers_after(steps: [Step], base: Int, look_up: LookUp) -> [Int]? {
  step = steps.last() else return some([])
  step_powers(try powers_after(steps[..steps.size - 1], base, look_up), step, base, look_up)
}

pub spec fn powers_in(stack: [Quantity], base: Int) -> [Int] {
  stack.map(each => each.power_of(base))
}

pub spec fn step_powers(stack: [Int], step: Step, base: Int, look_up: LookUp) -> [Int]? {
  opaque

  match step {
    :literal(literal) => stack + [literal.power_of(base)]
    :constant(name) => if look_up(name) returns found {
      stack + [found.power_of(base)]
    } else {
      none
    }
    :binary(operator) => {
      if stack.size < 2 { return none }
      (left, right) = (stack[stack.size - 2], stack[stack.size - 1])
      stack[..stack.size - 2] + match operator {
        :plus | :minus => if left == right { [left] } else { return none }
        :times => [left + right]
        :over => [left - right]
      }
    }
    :negate => if stack.is_empty() { none } else { stack }
    :power(exponent) => {
      top = try stack.last()
      stack[..stack.size - 1] + [exponent * top]
    }
    :sqrt => {
      top = try stack.last()
      if top % 2 == 0 { stack[..stack.size - 1] + [top / 2] } else { none }
    }
  }
}

// Later steps can't make up for a mistake in the units.
pub proof fn mistakes_stay(steps: [Step], done: Int, base: Int, look_up: LookUp) {
  require 0 <= done <= steps.size

  claim if powers_after(steps[..done], base, look_up) is none {
    powers_after(steps, base, look_up) is none
  }

  if done < steps.size { mistakes_stay(steps[..steps.size - 1], done, base, look_up) }
}

// ## Values

// Returns the stack of quantities that some steps leave.
pub spec fn stack_after(steps: [Step], look_up: LookUp) -> [Quantity] fails Refusal {
  step = steps.last() else return []
  take_step(stack_after(steps[..steps.size - 1], look_up), step, look_up)
}

pub spec fn take_step(stack: [Quantity], step: Step, look_up: LookUp) -> [Quantity] fails Refusal {
  opaque

  kept = stack.size - operand_count(step)
  if kept < 0 { fail :syntax("an operand is missing") }
  stack[..kept] + [work_out(step, stack[kept..], look_up)]
}

spec fn operand_count(step: Step) -> Int {
  match step {
    :literal(_) | :constant(_) => 0
    :negate | :power(_) | :sqrt => 1
    :binary(_) => 2
  }
}

spec fn work_out(step: Step, operands: [Quantity], look_up: LookUp) -> Quantity fails Refusal {
  require operands.size == operand_count(step)

  match step {
    :literal(literal) => literal
    :constant(name) => look_up(name)
    :binary(:plus) => operands[0].plus(operands[1])
    :binary(:minus) => operands[0].minus(operands[1])
    :binary(:times) => operands[0].times(operands[1])
    :binary(:over) => operands[0].over(operands[1])
    :negate => operands[0].negated()
    :power(exponent) => operands[0].power(exponent)
    :sqrt => operands[0].sqrt()
  }
}

// Once a step is refused, so is the whole formula.
pub proof fn refusals_stay(steps: [Step], done: Int, look_up: LookUp) {
  require 0 <= done <= steps.size

  claim if stack_after(steps[..done], look_up) fails _ { stack_after(steps, look_up) fails _ }

  if done < steps.size { refusals_stay(steps[..steps.size - 1], done, look_up) }
}

// ## A formula minus itself

// True of the steps of "(f) - (f)", for any formula f that has a value.
pub spec fn is_minus_itself(steps: [Step], look_up: LookUp) -> Bool {
  half = steps[..steps.size / 2]
  identical(steps, half + half + [:binary(:minus)])
    and stack_after(half, look_up) returns stack
    and stack.size == 1
}

pub proof fn ends_on_equal_operands(steps: [Step], look_up: LookUp) {
  claim if is_minus_itself(steps, look_up) {
    steps.last() is some(:binary(:minus))
      and stack_after(steps[..steps.size - 1], look_up) returns stack
      and stack.size == 2
      and identical(stack[0], stack[1])
  }

  half = steps[..steps.size / 2]
  steps_stack_up(half, half, look_up)
  prove if is_minus_itself(steps, look_up) { identical(steps[..steps.size - 1], half + half) }
}

// Steps that have a value by themselves put it on top of whatever came before them.
proof fn steps_stack_up(first: [Step], second: [Step], look_up: LookUp) {
  claim if stack_after(first, look_up) returns below
      and stack_after(second, look_up) returns above {
    stack_after(first + second, look_up) returns both and identical(both, below + above)
  }

  if second.size > 0 {
    prove identical(
      (first + second)[..first.size + second.size - 1],
      first + second[..second.size - 1],
    )
    steps_stack_up(first, second[..second.size - 1], look_up)
  }
}
