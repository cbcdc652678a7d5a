// The rule on roots of zero. To first order, multiplying two uncertain zeros gives an exact zero,
// as dx^2 does for dx = 0 +- 1. But the root of that is as uncertain as dx itself, so it's refused.
import ./formula { Scope, Step }
import ./quantity { Quantity }
import ./refusal { Refusal }

// Follows one formula as its steps are applied.
pub type RootCheck {
  // The position on the stack, counting from 1, of the highest quantity whose formula multiplies
  // uncertain zeros anywhere, or 0 if there's none. Any lower one can be forgotten, since it can't
  // come under a root until it has been combined with this one.
  multiplied_zeros_at: Size = 0,
}

pub fn RootCheck.new() -> RootCheck { RootCheck {} }

// Applies a step, and refuses it if it takes the root of a zero that multiplies uncertain zeros.
pub fn RootCheck.apply<S: Scope>(edit self, step: Step, edit stack: List<Quantity>, scope: S) {
  // These have to be found first, since the step takes its operands off the stack.
  multiplies_zeros = multiplies_uncertain_zeros(step, stack)
  hides_uncertainty = takes_root_of_zero(step, stack) and @multiplied_zeros_at == stack.size

  // The step's own refusal comes first, so that sqrt(dx^3) for a length is refused for its units.
  step.apply(edit stack, scope)
  if hides_uncertainty { fail Refusal.root_of_uncertain_zero }

  // The result is on top, and takes over from any operand that had multiplied zeros.
  @multiplied_zeros_at = if multiplies_zeros {
    stack.size
  } else {
    min(@multiplied_zeros_at, stack.size)
  }
}

fn multiplies_uncertain_zeros(step: Step, stack: [Quantity]) -> Bool {
  match step {
    :binary(:times) => stack.last_items(2).all(factor => factor.is_uncertain_zero())
    :power(exponent) => exponent >= 2 and stack.last() is some(base) and base.is_uncertain_zero()
    :literal(_) | :constant(_) | :binary(_) | :negate | :sqrt => false
  }
}

fn takes_root_of_zero(step: Step, stack: [Quantity]) -> Bool {
  step is :sqrt and stack.last() is some(under) and under.value.is_zero()
}

// `has_zeros` says, for each quantity on the stack, whether its formula multiplies uncertain zeros.
pub spec fn RootCheck.agrees_with(self, has_zeros: [Bool]) -> Bool {
  @multiplied_zeros_at <= has_zeros.size
    and (@multiplied_zeros_at == 0 or has_zeros[@multiplied_zeros_at - 1])
    and every at in @multiplied_zeros_at..has_zeros.size { not has_zeros[at] }
}
