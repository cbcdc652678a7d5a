fn empty_edition() -> Edition {
  Edition {
    title: "empty",
    curator: "ann",
    published: Moment.epoch(),
    catalog: Frozen.of(Catalog.new()),
  }
}

// Returns whether the store's rules allow this edit of a State that has one edition.
fn is_allowed(make_edit: fn(edit State)) -> Bool {
  var before = State {}
  _ = before.publish(0, empty_edition())

  var after = copy before, tx = saved_state.fake_tx("", Moment.epoch())
  make_edit(edit after)
  saved_state.run_rules(before, after, edit tx)
  tx.broken_rule is none
}

test "an edition can be added, but not changed or removed" {
  expect is_allowed(state => state.editions.insert(2, empty_edition()))
  expect not is_allowed(state => {
    _ = state.editions.update(1, first => { first.title = "x" })
  })

  expect not is_allowed(state => state.editions.remove(1))
}

test "a new edition has to take the next number" {
  expect not is_allowed(state => state.editions.insert(each(-1, 0, 3), empty_edition()))
}

test "only a revision of the latest edition can be published" {
  var state = State {}
  expect state.publish(0, empty_edition()) == 1
  expect state.publish(1, empty_edition()) == 2
  expect state.publish(each(0, 1, 3), empty_edition()) fails :stale(2)
}
