// A set of constants, each with its definition and the quantity that it comes to.
import server/store
import ./by_hand
import ./definition { Definition }
import ./formula { Scope }
import ./quantity { Quantity }
import ./refusal { Refusal }

part old_editions

const max_constants = 2_000

pub data Constant {
  definition: Definition,
  quantity: Quantity,
  rank: Size,  // This is its position in the catalog.
}

// Each constant comes after those that its formula names, so none can depend on itself.
pub type Catalog { pub readonly constants: Map<Text, Constant> = Map() }
  claim every _, constant in @constants { constant.rank < @constants.size }
  claim every position, entry in @constants.entry_list() { entry.value.rank == position }
  claim every _, constant in @constants {
    every input in constant.definition.inputs() {
      @constants.get(input) is some(earlier) and earlier.rank < constant.rank
    }
  }

pub Catalog is store.Row

pub fn Catalog.new() -> Catalog {
  claim result.is_up_to_date()

  Catalog {}
}

pub fn Catalog.constant(self, name: Str) -> read Constant fails Refusal {
  @constants.get(name) else fail Refusal.unknown_constant(name)
}

pub Catalog is Scope {
  fn look_up(self, name: Str) -> Quantity fails Refusal {
    claim if succeeds {
      identical(some(result), @quantity_of(name))
    } else {
      not @constants.has(name)
    }

    @constant(name).quantity
  }
}

// Returns a catalog in which a constant is added or replaced, and all that depend on it are worked
// out again.
pub fn Catalog.with_constant(self, name: Str, definition: Definition) -> Catalog {
  // It's refused as a cycle exactly when it would make one, and the refusal shows a real one.
  claim every path: List<Text> {
    if @would_be_cycle(name, definition, path) { fails :cycle(_) }
  }

  claim if fails :cycle(path) { @would_be_cycle(name, definition, path) }

  // It changes that one definition and no other, and leaves no quantity out of date.
  claim if succeeds {
    every other: Text {
      identical(
        result.definition_of(other),
        if other == name { some(definition) } else { @definition_of(other) },
      )
    }
  }

  claim if succeeds and @is_up_to_date() { result.is_up_to_date() }

  affected = @affected_by(name)
  prove every path: List<Text> {
    if @would_be_cycle(name, definition, path) { affected.has(path[1]) }
  } by {
    spreads_along(self, affected, path, 1)
  }

  if definition.inputs().first_where(input => affected.has(input)) is some(input) {
    fail Refusal.cycle(@path_back(name, input, affected))
  }

  var revised = @all_except(affected)
  if revised.constants.size + affected.size > max_constants { fail Refusal.full(max_constants) }

  quantity = revised.work_out(name, definition)
  if @constants.get(name) is some(earlier) and earlier.quantity.dimension != quantity.dimension {
    fail Refusal.changes_dimension(name, earlier.quantity.dimension, quantity.dimension)
  }

  revised.append(name, definition, quantity)
  for dependent, constant in @constants {
    invariant if @is_up_to_date() { revised.is_up_to_date() }
    invariant every other, done in revised.constants {
      identical(
        some(done.definition),
        if other == name { some(definition) } else { @definition_of(other) },
      )
    }

    invariant every other: Text {
      revised.constants.has(other)
        == (other == name
          or (@constants.has(other) and not (affected.has(other) and _rest.has(other))))
    }

    if dependent == name or not affected.has(dependent) { continue }
    moved = revised.work_out(dependent, constant.definition) catch reason {
      fail Refusal.breaks(dependent, reason)
    }

    revised.append(dependent, constant.definition, moved)
  }

  revised
}

// Returns a catalog without a constant, which nothing may depend on.
pub fn Catalog.without(self, name: Str) -> Catalog {
  claim succeeds
    == (@constants.has(name) and every user, _ in @constants { not @names_directly(user, name) })

  claim if succeeds {
    every other: Text {
      identical(
        result.definition_of(other),
        if other == name { none } else { @definition_of(other) },
      )
    }
  }

  claim if succeeds and @is_up_to_date() { result.is_up_to_date() }

  _ = @constant(name)
  affected = @affected_by(name)
  if affected.keys().get(1) is some(user) { fail Refusal.in_use(name, user) }
  @all_except(affected)
}

fn Catalog.work_out(self, name: Str, definition: Definition) -> Quantity {
  claim if succeeds {
    every input in definition.inputs() { @constants.has(input) }
  }

  claim if succeeds { @comes_to(name, definition, result) }
  claim never fails :cycle(_)

  match definition.origin {
    :measured(value, uncertainty, unit) => Quantity.measured(name, value, uncertainty).times(unit)
    :derived(formula) => formula.evaluate(self)
  }
}

// This is the only function that puts a constant in a catalog.
fn Catalog.append(edit self, name: Str, take definition: Definition, take quantity: Quantity) {
  proved require not @constants.has(name)
  proved require every input in definition.inputs() { @constants.has(input) }

  claim identical(@constants.get(name)?.definition, some(definition))
    and identical(@constants.get(name)?.quantity, some(quantity))
  claim every other: Text {
    other == name or identical(@constants.get(other), (old @constants).get(other))
  }

  claim if (old self).is_up_to_date() and (old self).comes_to(name, definition, quantity) {
    @is_up_to_date()
  }

  spec before = self
  rank = @constants.size
  @constants[name] = Constant { definition, quantity, rank }
  prove every other, constant in @constants {
    if before.comes_to(other, constant.definition, constant.quantity) {
      @comes_to(other, constant.definition, constant.quantity)
    }
  } by {
    only_inputs_matter(before, self, other, constant)
  }
}

// One constant and all that depend on it. Each of those has the input that makes it do so.
type Affected = Map<Text, Text?>

// Copies the constants that aren't affected.
fn Catalog.all_except(self, affected: Affected) -> Catalog {
  proved require @has_all_dependents(affected)
  claim every name: Text {
    result.constants.has(name) == (@constants.has(name) and not affected.has(name))
  }

  claim every name, copied in result.constants {
    identical(some(copied.definition), @definition_of(name))
  }

  claim if @is_up_to_date() { result.is_up_to_date() }

  var kept = Catalog {}
  for name, constant in @constants {
    invariant if @is_up_to_date() { kept.is_up_to_date() }
    invariant every other, copied in kept.constants {
      @constants.get(other) is some(original)
        and identical(copied.definition, original.definition)
        and identical(copied.quantity, original.quantity)
    }

    invariant every other: Text {
      kept.constants.has(other)
        == (@constants.has(other) and not affected.has(other) and not _rest.has(other))
    }

    if affected.has(name) { continue }
    proof only_inputs_matter(self, kept, name, constant)
    kept.append(name, constant.definition, constant.quantity)
  }

  kept
}

// Returns `name`, and then each constant that depends on it.
fn Catalog.affected_by(self, name: Str) -> Affected {
  claim result.keys().first() == name
  claim if result.keys().get(1) is some(user) { @names_directly(user, name) }
  claim @has_all_dependents(result) and @all_lead_back(name, result)

  var affected = Affected()
  affected[name] = none
  for other, constant in @constants {
    invariant affected.keys().first() == name and @all_lead_back(name, affected)
    invariant if affected.keys().get(1) is some(user) { @names_directly(user, name) }
    invariant every user, _ in affected { user == name or not _rest.has(user) }
    invariant every user, done in @constants {
      _rest.has(user)
        or affected.has(user)
        or every input in done.definition.inputs() { not affected.has(input) }
    }

    if other == name { continue }
    inputs = constant.definition.inputs()
    if inputs.first_where(input => affected.has(input)) is some(input) { affected[other] = input }
  }

  affected
}

// Returns the chain of constants that would lead from `name` back to itself.
fn Catalog.path_back(self, name: Str, input: Str, affected: Affected) -> List<Text> {
  proved require affected.has(input) and @all_lead_back(name, affected)
  claim never panics
  claim terminates
  claim result.size >= 2
    and result[0] == name
    and result[1] == input
    and result[result.size - 1] == name
  claim every i in 2..result.size { @names_directly(result[i - 1], result[i]) }

  var path: List<Text> = [name, input]
  while affected[path[path.size - 1]] is some(next) {
    decreases if @constants.get(path[path.size - 1]) is some(last) { last.rank + 1 } else { 0 }
    invariant path.size >= 2
      and path[0] == name
      and path[1] == input
      and affected.has(path[path.size - 1])

    path.push(next)
  }

  path
}

// ## No quantity is out of date

// True if each constant's units work out, and its quantity is what its definition comes to here.
//
// This isn't a claim on the type, because that would be tested whenever an edition is read from
// disk. Any later change to the rounding would then make old editions unreadable.
pub spec fn Catalog.is_up_to_date(self) -> Bool {
  every name, constant in @constants { @comes_to(name, constant.definition, constant.quantity) }
}

pub spec fn Catalog.comes_to(self, name: Text, definition: Definition, quantity: Quantity) -> Bool {
  opaque

  match definition.origin {
    :measured(value, uncertainty, unit) => Quantity.measured(
      name, value, uncertainty,
    ) returns number
      and number.times(unit) returns found
      and identical(found, quantity)
    :derived(formula) => by_hand.stack_after(formula.steps, self) returns stack
      and identical(stack.last(), some(quantity))
      and by_hand.units_work_out(formula.steps, self)
  }
}

pub spec fn Catalog.definition_of(self, name: Text) -> Definition? {
  @constants.get(name)?.definition
}

pub spec fn Catalog.quantity_of(self, name: Text) -> Quantity? { @constants.get(name)?.quantity }

proof fn only_inputs_matter(one: Catalog, other: Catalog, name: Text, constant: Constant) {
  require every input in constant.definition.inputs() {
    one.constants.get(input) is some(was)
      and other.constants.get(input) is some(now)
      and identical(was.quantity, now.quantity)
  }

  claim if one.comes_to(name, constant.definition, constant.quantity) {
    other.comes_to(name, constant.definition, constant.quantity)
  }

  if constant.definition.origin is :derived(formula) {
    by_hand.same_names_same_result(formula.steps, one, other)
  }
}

// ## No constant depends on itself

// True if the formula for `user` has a step that looks up `used`.
pub spec fn Catalog.names_directly(self, user: Text, used: Text) -> Bool {
  @constants.get(user) is some(constant)
    and constant.definition.origin is :derived(formula)
    and formula.looks_up(used)
}

// In any catalog, a chain of constants that each name the next never ends where it began.
pub proof fn no_constant_depends_on_itself(catalog: Catalog, chain: [Text]) {
  require chain.size >= 2
  require every i in 1..chain.size { catalog.names_directly(chain[i - 1], chain[i]) }

  claim chain[0] != chain[chain.size - 1]

  ranks_fall_along(catalog, chain, chain.size - 1)
}

proof fn ranks_fall_along(catalog: Catalog, chain: [Text], end: Int) {
  require 1 <= end < chain.size
  require every i in 1..chain.size { catalog.names_directly(chain[i - 1], chain[i]) }

  claim catalog.constants.get(chain[0]) is some(first)
    and catalog.constants.get(chain[end]) is some(last)
    and last.rank < first.rank

  if end > 1 { ranks_fall_along(catalog, chain, end - 1) }
}

// True if `path` leads from `name`, as `definition` would define it, back to `name`.
pub spec fn Catalog.would_be_cycle(self, name: Text, definition: Definition, path: [Text]) -> Bool {
  path.size >= 2
    and path[0] == name
    and path[path.size - 1] == name
    and definition.origin is :derived(formula)
    and formula.looks_up(path[1])
    and every i in 2..path.size { @names_directly(path[i - 1], path[i]) }
}

spec fn Catalog.has_all_dependents(self, affected: Affected) -> Bool {
  every user, constant in @constants {
    affected.has(user) or every input in constant.definition.inputs() { not affected.has(input) }
  }
}

spec fn Catalog.all_lead_back(self, name: Text, affected: Affected) -> Bool {
  affected.has(name) and every user, link in affected {
    match link {
      some(input) => user != name and affected.has(input) and @names_directly(user, input)
      none => user == name
    }
  }
}

// If a chain ends at an affected constant, then the one at `start` is affected too.
proof fn spreads_along(catalog: Catalog, affected: Affected, chain: [Text], start: Int) {
  require catalog.has_all_dependents(affected)
  decreases chain.size - start

  claim if 0 <= start < chain.size
      and affected.has(chain[chain.size - 1])
      and every i in start + 1..chain.size { catalog.names_directly(chain[i - 1], chain[i]) } {
    affected.has(chain[start])
  }

  if start + 1 < chain.size { spreads_along(catalog, affected, chain, start + 1) }
}
