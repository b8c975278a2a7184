// These break each rule in `State.rules` on purpose. The routes never do, so nothing else would
// notice if a rule were weakened.
import ./inventory { Stack }
import ./recipes { Recipe }
import ./samples { carrying, stack }

// Returns the name of the rule that refuses this edit.
fn broken_by(before: State, make_edit: fn(edit State)) -> Text? {
  var after = copy before, tx = saved_state.fake_tx("pat", Moment.epoch())
  make_edit(edit after)
  saved_state.run_rules(before, after, edit tx)
  tx.broken_rule.map(broken => "{broken}")
}

fn sample() -> State {
  var state = State {}
  state.items.insert("herb", Item { value: 5, stack_limit: 20 })
  state.characters.insert("ama", Character {
    player: "nadia",
    version: 1,
    inventory: carrying(1, []),
  })

  recipes: Recipes = Map.of_pairs([("herb", Recipe { coins_per_leftover: 1 })])
  state.migrations.insert("m", Migration {
    title: "Herbs",
    designer: "dina",
    allowed_loss: 8,
    recipes,
  })

  state
}

test "an item never changes" {
  rule = "an item never changes"
  expect broken_by(sample(), state => state.items.put("moss", Item { value: 1 })) is none
  expect broken_by(sample(), state => state.items.put("herb", Item { value: 1 })) == rule
  expect broken_by(sample(), state => state.items.remove("herb")) == rule
}

fn save_ama(edit state: State, version: Size, take backpack: List<Stack>) {
  inventory = carrying(1, backpack)
  state.characters.put("ama", Character { player: "nadia", version, inventory })
}

test "every inventory is sound" {
  rule = "every inventory is sound"
  expect broken_by(sample(), state => save_ama(edit state, 2, [stack("herb", 20)])) is none
  expect broken_by(sample(), state => save_ama(edit state, 2, [stack("herb", 21)])) == rule
  expect broken_by(sample(), state => state.characters.remove("ama")) == rule
}

test "each change to a character has the next version" {
  rule = "each change to a character has the next version"
  expect broken_by(sample(), state => save_ama(edit state, each(1, 3), [stack("herb")])) == rule
}

test "a migration's terms never change" {
  rule = "a migration's terms never change"
  expect broken_by(sample(), state => _ = state.migrations.update("m", m => m.allowed_loss = 9))
    == rule
  expect broken_by(sample(), state => _ = state.migrations.update("m", m => m.recipes = Map()))
    == rule
}
