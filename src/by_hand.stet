// What a formula's steps come to, as they'd be worked out by hand. Only claims use this, so keep it
// apart from the code that it checks.
import ./formula { Step }
import ./quantity { Quantity }
import ./refusal { Refusal }

// Follows the power of one base quantity, such as length, through some steps, and returns the stack
// of those powers. Returns none if the steps add or subtract unlike powers, or halve an odd one.
pub spec fn powers_after(
  steps: [Step],
  base: Int,
  look_up: fn(Str) -> Quantity fails Refusal,
) -> [Int]? {
  step = steps.last() else return some([])
  stack = try powers_after(steps[..steps.size - 1], base, look_up)
  match step {
    :literal(literal) => stack + [literal.power_of(base)]
    :constant(name) => if look_up(name) returns found {
      stack + [found.power_of(base)]
    } else {
      none
    }
    :binary(operator) => {
      if stack.size < 2 { return none }
      (left, right) = (stack[stack.size - 2], stack[stack.size - 1])
      stack[..stack.size - 2] + match operator {
        :plus | :minus => if left == right { [left] } else { return none }
        :times => [left + right]
        :over => [left - right]
      }
    }
    :negate => if stack.is_empty() { none } else { stack }
    :power(exponent) => {
      top = try stack.last()
      stack[..stack.size - 1] + [exponent * top]
    }
    :sqrt => {
      top = try stack.last()
      if top % 2 == 0 { stack[..stack.size - 1] + [top / 2] } else { none }
    }
  }
}

// Later steps can't make up for a mistake in the units.
pub proof fn mistakes_stay(
  steps: [Step],
  done: Int,
  base: Int,
  look_up: fn(Str) -> Quantity fails Refusal,
) {
  require 0 <= done <= steps.size

  claim if powers_after(steps[..done], base, look_up) is none {
    powers_after(steps, base, look_up) is none
  }

  if done < steps.size { mistakes_stay(steps[..steps.size - 1], done, base, look_up) }
}
