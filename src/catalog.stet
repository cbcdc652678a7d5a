// A set of constants, each with its definition and the quantity that it comes to.
import server/store
import ./definition { Definition }
import ./formula { Scope }
import ./quantity { Quantity }
import ./refusal { Refusal }

const max_constants = 2_000

pub data Constant {
  definition: Definition,
  quantity: Quantity,
  rank: Size,  // This is its position in the catalog.
}

// Each constant comes after those that its formula names, so none can depend on itself.
pub type Catalog { pub readonly constants: Map<Text, Constant> = Map() }
  claim every _, constant in @constants { constant.rank < @constants.size }
  claim every _, constant in @constants {
    every input in constant.definition.inputs() {
      @constants.get(input) is some(earlier) and earlier.rank < constant.rank
    }
  }

pub Catalog is store.Row

pub fn Catalog.new() -> Catalog { Catalog {} }

pub fn Catalog.constant(self, name: Str) -> read Constant fails Refusal {
  @constants.get(name) else fail Refusal.unknown_constant(name)
}

pub Catalog is Scope {
  fn look_up(self, name: Str) -> Quantity fails Refusal { @constant(name).quantity }
}

// Returns a catalog in which a constant is added or replaced, and all that depend on it are worked
// out again.
pub fn Catalog.with_constant(self, name: Str, definition: Definition) -> Catalog {
  affected = @affected_by(name)
  if definition.inputs().first_where(input => affected.has(input)) is some(input) {
    fail Refusal.cycle(path_back(name, input, affected))
  }

  var revised = @only(other => not affected.has(other))
  if revised.constants.size + affected.size > max_constants { fail Refusal.full(max_constants) }

  quantity = revised.work_out(name, definition)
  if @constants.get(name) is some(earlier) and earlier.quantity.dimension != quantity.dimension {
    fail Refusal.changes_dimension(name, earlier.quantity.dimension, quantity.dimension)
  }

  // allow(slow-guard): it only looks up each name in one formula.
  revised.append(name, definition, quantity)
  for dependent, constant in @constants {
    if dependent == name or not affected.has(dependent) { continue }
    moved = revised.work_out(dependent, constant.definition) catch reason {
      fail Refusal.breaks(dependent, reason)
    }

    // allow(slow-guard): it only looks up each name in one formula.
    revised.append(dependent, constant.definition, moved)
  }

  revised
}

// Returns a catalog without a constant, which nothing may depend on.
pub fn Catalog.without(self, name: Str) -> Catalog {
  _ = @constant(name)
  if @affected_by(name).keys().get(1) is some(user) { fail Refusal.in_use(name, user) }
  @only(other => other != name)
}

fn Catalog.work_out(self, name: Str, definition: Definition) -> Quantity {
  match definition.origin {
    :measured(value, uncertainty, unit) => Quantity.measured(name, value, uncertainty).times(unit)
    :derived(formula) => formula.evaluate(self)
  }
}

// This is the only function that puts a constant in a catalog. The proof of the Catalog's claims
// rests on these two checks, which run on every call.
fn Catalog.append(edit self, name: Str, take definition: Definition, take quantity: Quantity) {
  require not @constants.has(name)
  require definition.inputs().all(input => @constants.has(input))

  rank = @constants.size
  @constants[name] = Constant { definition, quantity, rank }
}

// Copies some of the constants, which have to include their own inputs.
fn Catalog.only(self, is_kept: fn(Str) -> Bool) -> Catalog {
  var kept = Catalog {}
  for name, constant in @constants {
    // allow(slow-guard): it only looks up each name in one formula.
    if is_kept(name) { kept.append(name, constant.definition, constant.quantity) }
  }

  kept
}

// Returns `name`, and then each constant that depends on it, with the input that makes it do so.
fn Catalog.affected_by(self, name: Str) -> Map<Text, Text?> {
  var affected = Map<Text, Text?>()
  affected[name] = none
  for other, constant in @constants {
    inputs = constant.definition.inputs()
    if inputs.first_where(input => affected.has(input)) is some(input) { affected[other] = input }
  }

  affected
}

// Returns the chain of constants that would lead from `name` back to itself.
fn path_back(name: Str, input: Str, affected: Map<Text, Text?>) -> List<Text> {
  var path: List<Text> = [name, input]
  while affected[path[path.size - 1]] is some(next) { path.push(next) }
  path
}

// ## No constant depends on itself

// True if the formula for `user` has a step that looks up `used`.
pub spec fn Catalog.names_directly(self, user: Text, used: Text) -> Bool {
  @constants.get(user) is some(constant)
    and constant.definition.origin is :derived(formula)
    and any step in formula.steps { step is :constant(name) and name == used }
}

// In any catalog, a chain of constants that each name the next never ends where it began.
pub proof fn no_constant_depends_on_itself(catalog: Catalog, chain: [Text]) {
  require chain.size >= 2
  require every i in 1..chain.size { catalog.names_directly(chain[i - 1], chain[i]) }

  claim chain[0] != chain[chain.size - 1]

  ranks_fall_along(catalog, chain, chain.size - 1)
}

proof fn ranks_fall_along(catalog: Catalog, chain: [Text], end: Int) {
  require 1 <= end < chain.size
  require every i in 1..chain.size { catalog.names_directly(chain[i - 1], chain[i]) }

  claim catalog.constants.get(chain[0]) is some(first)
    and catalog.constants.get(chain[end]) is some(last)
    and last.rank < first.rank

  prove catalog.names_directly(chain[end - 1], chain[end])

  if end > 1 { ranks_fall_along(catalog, chain, end - 1) }
}
