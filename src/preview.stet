// Compares a draft with the edition that it revises, or one edition with another.
import ./catalog { Catalog, Constant }
import ./moves
import ./quantity { Quantity }
import ./ratio { Ratio }
import ./reply
import ./units { System }

// A constant differs even if only its wording, or the sources of its uncertainty, have changed.
fn differs(before: Catalog, after: Catalog, name: Str) -> Bool {
  was = before.constants.get(name) else return after.constants.has(name)
  now = after.constants.get(name) else return true
  not was.quantity.has_same_figures(now.quantity) or was.definition != now.definition
}

fn changed_names(before: Catalog, after: Catalog) -> List<Text> {
  // No constant is added, removed or moved unlisted.
  claim every name, now in after.constants {
    result.has(name) or is_unmoved(before.quantity_of(name), now.quantity)
  }

  claim every name, _ in before.constants { result.has(name) or after.constants.has(name) }

  added = after.constants.keys().filter(name => not before.constants.has(name))
  (before.constants.keys() + added).filter(name => differs(before, after, name))
}

// Some lines, and whether none was left out.
pub data Listing { lines: List<Text>, is_whole: Bool }

// Lists each constant that differs, in order of name. With `over`, it leaves out the `moved` lines
// of that many sigmas or less, and those that say "same value".
pub fn describe(before: Catalog, after: Catalog, system: System, over: Ratio? = none) -> Listing {
  // Without `over`, there's a line for each constant that differs.
  claim if succeeds and over is none {
    result.is_whole and result.lines.size == changed_names(before, after).size
  }

  // A listing that counts as a review hides nothing, however small.
  claim if succeeds and result.is_whole { shows_every_move(result.lines, before, after, system) }

  // Only a small move is ever left out.
  claim if succeeds and over is some(sigmas) {
    shows_every_move_over(result.lines, before, after, system, sigmas)
  }

  changed = changed_names(before, after).sorted()
  listed = changed.filter(
    name => not (over is some(sigmas) and is_small_move(before, after, name, sigmas))
  )
  lines = listed.map(name => describe_one(before, after, name, system))
  prove every name: Text {
    is_unmoved(before.quantity_of(name), after.quantity_of(name)) or changed.has(name)
  }

  prove if over is some(sigmas) {
    every name in changed {
      listed.has(name) or may_be_left_out(before, after, name, sigmas)
    }
  }

  prove if listed.size == changed.size { listed == changed }
  prove every name in listed {
    any line in lines {
      shows(line, name, before.quantity_of(name), after.quantity_of(name), system)
    }
  }

  proof lists_every_move(lines, listed, before, after, system, over)
  Listing { lines, is_whole: listed.size == changed.size }
}

fn is_small_move(before: Catalog, after: Catalog, name: Str, sigmas: Ratio) -> Bool {
  claim result == may_be_left_out(before, after, name, sigmas)

  was = before.constants.get(name) else return false
  now = after.constants.get(name) else return false
  if was.definition != now.definition { return false }
  if was.quantity.dimension != now.quantity.dimension { return false }

  shift = now.quantity.value.minus(was.quantity.value)
  if shift.is_zero() { return true }

  // It's the figure as it's written that counts, so 4.544 sigma isn't over 4.54.
  figure = moves.sigma_figure(was.quantity, shift) else return false
  figure.is_at_most(sigmas)
}

fn describe_one(before: Catalog, after: Catalog, name: Str, system: System) -> Text {
  claim if succeeds {
    shows(result, name, before.quantity_of(name), after.quantity_of(name), system)
  }

  now = after.constants.get(name)
    else return "removed {name} {reply.in_system(before.constants[name].quantity, system)}"

  if before.constants.get(name) is some(was) { return describe_change(name, was, now, system) }
  "added {name} {reply.in_system(now.quantity, system)}; {now.definition.as_command(name)}"
}

fn describe_change(name: Str, was: Constant, now: Constant, system: System) -> Text {
  values = "{reply.in_system(was.quantity, system)} -> {reply.in_system(now.quantity, system)}"
  movement = "{name} {values} ({describe_shift(was.quantity, now.quantity)})"
  if was.definition == now.definition { return "moved {movement}" }
  "edited {movement}; {now.definition.as_command(name)}"
}

fn describe_shift(was: Quantity, now: Quantity) -> Text {
  claim if was.dimension != now.dimension { result == "new dimension" }

  if was.dimension != now.dimension { return "new dimension" }
  moves.describe(was, now.value.minus(was.value))
}

// ## Every value that moves is shown

// True if there's a line for each constant that's added or removed, or whose value or uncertainty
// is different.
pub spec fn shows_every_move(
  lines: [Text],
  before: Catalog,
  after: Catalog,
  system: System,
) -> Bool {
  opaque

  every name: Text {
    (was, now) = (before.quantity_of(name), after.quantity_of(name))
    is_unmoved(was, now) or any line in lines { shows(line, name, was, now, system) }
  }
}

// The same, except for the moves that a curator asked to have left out.
pub spec fn shows_every_move_over(
  lines: [Text],
  before: Catalog,
  after: Catalog,
  system: System,
  sigmas: Ratio,
) -> Bool {
  opaque

  every name: Text {
    (was, now) = (before.quantity_of(name), after.quantity_of(name))
    is_unmoved(was, now)
      or may_be_left_out(before, after, name, sigmas)
      or any line in lines { shows(line, name, was, now, system) }
  }
}

// With `over`, every line is just as it would be without.
pub proof fn over_only_leaves_lines_out(
  before: Catalog,
  after: Catalog,
  system: System,
  sigmas: Ratio,
) {
  claim if describe(before, after, system, sigmas) returns picked
      and describe(before, after, system) returns all {
    picked.lines.size <= all.lines.size and every line in picked.lines { all.lines.has(line) }
  }
}

// A line for each name that's listed is enough, if the list has every constant that it should.
proof fn lists_every_move(
  lines: [Text],
  listed: [Text],
  before: Catalog,
  after: Catalog,
  system: System,
  over: Ratio?,
) {
  require every name in listed {
    any line in lines {
      shows(line, name, before.quantity_of(name), after.quantity_of(name), system)
    }
  }

  claim if (every name: Text {
    is_unmoved(before.quantity_of(name), after.quantity_of(name)) or listed.has(name)
  }) {
    shows_every_move(lines, before, after, system)
  }

  claim if over is some(sigmas)
      and (every name: Text {
        is_unmoved(before.quantity_of(name), after.quantity_of(name))
          or listed.has(name)
          or may_be_left_out(before, after, name, sigmas)
      }) {
    shows_every_move_over(lines, before, after, system, sigmas)
  }
}

// True if the constant keeps its definition and its dimension, and either keeps its value too or
// moves by at most `sigmas` of its old uncertainty, to three digits.
spec fn may_be_left_out(before: Catalog, after: Catalog, name: Text, sigmas: Ratio) -> Bool {
  opaque

  was = before.constants.get(name) else return false
  now = after.constants.get(name) else return false
  shift = now.quantity.value.minus(was.quantity.value)
  was.definition == now.definition
    and was.quantity.dimension == now.quantity.dimension
    and (shift.is_zero()
      or (was.quantity.uncertainty().inverse() is some(per_sigma)
        and shift.times(per_sigma).abs().rounded(3).to_ratio().is_at_most(sigmas)))
}

spec fn is_unmoved(was: Quantity?, now: Quantity?) -> Bool {
  was?.value == now?.value and was?.dimension == now?.dimension and was?.sources == now?.sources
}

// True if the line names the constant, and gives its old and new quantities in that order.
spec fn shows(line: Text, name: Text, was: Quantity?, now: Quantity?, system: System) -> Bool {
  opaque

  match (was, now) {
    (some(from), some(to)) => reply.in_system(from, system) returns first
      and reply.in_system(to, system) returns second
      and (line.starts_with("moved {name} {first} -> {second} ")
        or line.starts_with("edited {name} {first} -> {second} "))
    (none, some(to)) =>
      reply.in_system(to, system) returns added and line.starts_with("added {name} {added};")
    (some(from), none) =>
      reply.in_system(from, system) returns removed and line == "removed {name} {removed}"
    (none, none) => false
  }
}
