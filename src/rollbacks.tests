// Rollbacks of migrations from before earlier inventories, or the order of starting, were kept.
import ./commits
import ./inventory { Inventory }
import ./recipes { Recipe }
import ./samples { carrying, catalog, recipe, stack, wearing }

// Eto, who has this inventory, is converted by these recipes. His original is then lost.
fn converted_long_ago(take inventory: Inventory, take recipes: List<(Text, Recipe)>) -> State {
  var state = State {}
  for id, item in catalog() { state.items.insert(id, item) }
  state.characters.insert("eto", Character { player: "samuel", version: 1, inventory })
  state.migrations.insert("m", Migration {
    title: "Rework",
    designer: "dina",
    allowed_loss: 1_000_000,
    recipes: Map.of_pairs(recipes),
  })

  expect commits.commit_portion(edit state, "m", 1, Moment.epoch()).converted == 1
  state.originals.remove("eto")
  state
}

test "a character with no original counts as changed, and gets their old items back unworn" {
  before = wearing([("left", "old_ring")], slots: 1)
  var state = converted_long_ago(before, [("old_ring", recipe(1, "ring", 1))])

  // One that's left from another migration is no use.
  if each(false, true) {
    state.originals.put("eto", Original { migration: "n", converted_version: 2, inventory: before })
  }

  expect count_remaining(state, "m") == Counts { reversed: 1 }
  expect roll_back(edit state, "m", 1) == Counts { reversed: 1 }
  expect state.characters.get("eto")
    == Character { player: "samuel", version: 3, inventory: carrying(1, [stack("old_ring")]) }
}

test "the stacks that a reversal makes count toward its work, even if it's then too rich" {
  var shelved = carrying(1_000, [])
  shelved.chest.add("ring", 1_000)
  state = converted_long_ago(shelved, [("ring", Recipe { coins_per_leftover: 1 })])
  receipt = state.receipts.get(("m", "eto")) else panic("he was converted")

  (coins, rollback) = each((1_000, Rollback.reversed), (1_000_000_000_000, :stands))
  eto = Character {
    player: "samuel",
    version: 3,
    inventory: Inventory { ..carrying(1_000, []), coins },
  }

  decision = Decision.of(receipt, eto, none, catalog())
  expect decision.rollback() == rollback
    and work_to_roll_back(receipt, eto, none, decision) == 1_000
}

// Starts a copy of "m", which finds nobody to convert.
fn start_copy(edit state: State, id: Str) {
  first = state.migrations.get("m") else panic("it was committed")
  state.migrations.insert(id, Migration { ..first, progress: :draft })
  expect commits.commit_portion(edit state, id, 1, Moment.epoch()).converted == 0
}

test "a migration can only be got back to if the start of the one after it was recorded" {
  var state =
    converted_long_ago(carrying(1, [stack("old_ring")]), [("old_ring", recipe(1, "ring", 1))])
  state.starts.remove("m")
  start_copy(edit state, "n")
  is_recorded = each(false, true)
  if not is_recorded { state.starts.remove("n") }

  start_copy(edit state, "o")
  for id in ["o", "o", "n", "n"] { expect roll_back(edit state, id, 1) == Counts {} }
  if is_recorded {
    expect roll_back(edit state, "m", 1) == Counts { reversed: 1 }
  } else {
    expect roll_back(edit state, "m", 1) fails error.Error { status: 409, .. }
  }
}
