// These break each rule in `State.rules` on purpose. The routes never do, so nothing else would
// notice if a rule were weakened.

// Returns the name of the rule that refuses this edit.
fn broken_by(before: State, make_edit: fn(edit State)) -> Text? {
  var after = copy before, tx = saved_state.fake_tx("pat", Moment.epoch())
  make_edit(edit after)
  saved_state.run_rules(before, after, edit tx)
  tx.broken_rule.map(broken => "{broken}")
}

fn sample() -> State {
  var state = State {}
  state.items.insert("herb", Item { value: 5, stack_limit: 20 })
  state
}

test "an item never changes" {
  rule = "an item never changes"
  expect broken_by(sample(), state => state.items.put("moss", Item { value: 1 })) is none
  expect broken_by(sample(), state => state.items.put("herb", Item { value: 1 })) == rule
  expect broken_by(sample(), state => state.items.remove("herb")) == rule
}
