// These tests break each rule in `State.rules` on purpose. The routes never do, so nothing else
// would notice if a rule were weakened or removed.

fn is_allowed(before: State, user: Str, change: fn(edit State)) -> Bool {
  var after = copy before, tx = saved_state.fake_tx(user, Moment.epoch())
  change(edit after)
  saved_state.run_rules(before, after, edit tx)
  tx.broken_rule is none
}

fn create(edit state: State, user: Str, id: Str) {
  state.dashboards.insert(id, Private(id, Dashboard { name: "Ops", creator: user }))
}

test "a user creates at most 1,000 dashboards" {
  expect is_allowed(
    State {},
    "ann",
    state => for i in 0..1_000 { create(edit state, "ann", "{i}") },
  )
  expect not is_allowed(
    State {},
    "ann",
    state => for i in 0..1_001 { create(edit state, "ann", "{i}") },
  )
}
