// Works out which constants are rounded, in an edition that was saved before quantities were marked
// as such. state.stet asks for that each time it reads one from disk.
//
// A published definition was accepted by the rules of its day. So nothing here may refuse one for
// what has been ruled out since, which is `[hbar]`, some roots of zero, and dividing by rounding.
part of catalog

import ./notation

// Returns the catalog with its rounded constants marked.
pub fn Catalog.with_marks(self) -> Catalog {
  // Each constant keeps the value and the uncertainty that it was published with.
  claim every name: Text {
    (was, now) = (@quantity_of(name), result.quantity_of(name))
    was?.value == now?.value and was?.dimension == now?.dimension and was?.sources == now?.sources
  }

  var marked = Catalog {}
  for name, saved in @constants {
    // The server never saved a definition that can't be read or worked out. But the saved type
    // allows one, and it mustn't cost an edition, so that constant would just go unmarked.
    constant = marked.mark(name, saved) else saved
    marked.append(name, constant.definition, constant.quantity)
  }

  marked
}

// Marks a constant whose inputs are marked already.
fn Catalog.mark(self, name: Str, saved: Constant) -> Constant? {
  // Only its text shows whether a number in a definition was shortened.
  definition = try read_again(name, saved.definition)
  is_rounded = {
    match definition.origin {
      :measured(_, _, _) => @work_out(name, definition).is_rounded
      :derived(formula) => @has_rounded_step(formula)
    }
  } catch _ {
    return none
  }

  Constant { ..saved, definition, quantity: saved.quantity.with_mark(is_rounded) }
}

// Returns none if the text can't be read, or names other constants.
fn read_again(name: Str, published: Definition) -> Definition? {
  claim if result is some(again) { again.inputs() == published.inputs() }

  text = "{name} = {published.written}"
  ((_, again), faults) = {
    match published.origin {
      :measured(_, _, _) => notation.read_with_faults(text, definition.read_measured)
      :derived(_) => notation.read_with_faults(text, definition.read_derived)
    }
  } catch _ {
    return none
  }

  if faults.any(fault => fault is not :hbar_as_unit) { return none }
  if again.inputs() == published.inputs() { again } else { none }
}

// This stops at the first rounded step. That's quicker than `evaluate`, and it works for a formula
// that divides by rounding which is now called zero, or has a root that's now refused.
fn Catalog.has_rounded_step(self, published: formula.Formula) -> Bool {
  var stack = List<Quantity>()
  for step in published.steps {
    step.apply(edit stack, self)
    if stack[stack.size - 1].is_rounded { return true }
  }

  false
}
