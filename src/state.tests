// Returns whether the store's rules allow this edit of a State that has one edition.
fn is_allowed(make_edit: fn(edit State)) -> Bool {
  var before = State {}
  before.publish_first(Moment.epoch())

  var after = copy before, tx = saved_state.fake_tx("", Moment.epoch())
  make_edit(edit after)
  saved_state.run_rules(before, after, edit tx)
  tx.broken_rule is none
}

test "an edition can be added, but not changed or removed" {
  expect is_allowed(state => state.editions.insert(2, state.editions.all().values()[0]))
  expect not is_allowed(state => {
    _ = state.editions.update(1, first => { first.title = "x" })
  })

  expect not is_allowed(state => state.editions.remove(1))
}
