import ./ratio

test "a catalog that was saved without its marks gets the same ones back" (edits: Edits) {
  var real = catalog_of(["a = 3 +- 0.5", "b = 4 +- 0.5", "c = sqrt(a^2 + b^2)", "d = pi^6 / c"])
  for (name, entry) in edits {
    real = real.entering("{name} = {entry.written(input => input.name)}") catch _ { continue }
  }

  var unmarked = Catalog.new()
  for name, constant in real.constants {
    unmarked.append(name, constant.definition, constant.quantity.with_mark(false))
  }

  expect unmarked.with_marks() == real
}

// Returns whether `last` gets a mark, in an edition that was saved with it after the other lines.
fn is_marked_later(lines: [Str], last: Str) -> Bool {
  var unmarked = catalog_of(lines)
  ((name, published), _) = notation.read_with_faults(last, definition.read_derived)
  unmarked.append(name, published, Quantity.exact(ratio.Ratio.whole(1)))
  unmarked.with_marks().constant(name).quantity.is_rounded
}

test "a published definition gets its mark even if it would be refused today" {
  expect is_marked_later([], "p = 2 [hbar] * sqrt(2)")
  expect not is_marked_later([], "p = 2 [hbar] * sqrt(4)")
  expect is_marked_later(["dx = 0 +- 1"], "r = sqrt(dx^2) + sqrt(2)")
}

test "a definition that no server could have saved is left as it was" {
  expect not is_marked_later([], each("p = [furlong] * sqrt(2)", "p = [hbar] * 1e5000 * sqrt(2)"))
}
