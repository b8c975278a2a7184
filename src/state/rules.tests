// These break each rule on purpose. The routes never do, so nothing else would
// notice if a rule were weakened.
import ../inventory { Stack }
import ../items { StackSize }
import ../recipes { Exchange, Recipe }
import ../samples { carrying, stack }

// Returns the name of the rule that refuses this edit.
fn broken_by(before: State, make_edit: fn(edit State), role: Role = :game) -> Text? {
  var after = copy before, tx = saved_state.fake_tx("pat", Moment.epoch(), role: role.code)
  make_edit(edit after)
  saved_state.run_rules(before, after, edit tx)
  tx.broken_rule.map(broken => "{broken}")
}

fn sample() -> State {
  var state = State {}
  state.items.insert("herb", Item { value: 5, stack_limit: 20 })
  state.characters.insert("ama", Character {
    player: "nadia",
    version: 1,
    inventory: carrying(1, []),
  })

  recipes: Recipes = Map.of_pairs([("herb", Recipe { coins_per_leftover: 1 })])
  state.migrations.insert("m", Migration {
    title: "Herbs",
    designer: "dina",
    allowed_loss: 8,
    recipes,
  })

  state
}

test "an item never changes" {
  rule = "an item never changes"
  expect broken_by(sample(), state => state.items.put("moss", Item { value: 1 }), :designer) is none
  expect broken_by(sample(), state => state.items.put("herb", Item { value: 1 })) == rule
  expect broken_by(sample(), state => state.items.remove("herb")) == rule
}

fn save_ama(edit state: State, version: Size, take backpack: List<Stack>) {
  inventory = carrying(1, backpack)
  state.characters.put("ama", Character { player: "nadia", version, inventory })
}

test "every inventory is sound" {
  rule = "every inventory is sound"
  expect broken_by(sample(), state => save_ama(edit state, 2, [stack("herb", 20)])) is none
  expect broken_by(sample(), state => save_ama(edit state, 2, [stack("herb", 21)])) == rule
  expect broken_by(sample(), state => state.characters.remove("ama")) == rule
}

test "each change to a character has the next version" {
  rule = "each change to a character has the next version"
  expect broken_by(sample(), state => save_ama(edit state, each(1, 3), [stack("herb")])) == rule
}

test "a migration's terms never change" {
  rule = "a migration's terms never change"
  expect broken_by(sample(), state => _ = state.migrations.update("m", m => m.allowed_loss = 9))
    == rule
  expect broken_by(sample(), state => _ = state.migrations.update("m", m => m.recipes = Map()))
    == rule
}

// Ama has that many herbs, which the open migration retires. Each is worth 5, and is paid 1.
fn migrating(herbs: StackSize) -> State {
  var state = sample()
  save_ama(edit state, 1, [stack("herb", herbs)])
  state.retired.insert("herb", "m")
  state.current = "m"
  state
}

// Gives Ama a receipt that says that two herbs were exchanged for 2 coins.
fn issue(edit state: State, outcome: Outcome, loss: Int, accepted_loss: Coins? = none) {
  paid = Exchange {
    item: "herb",
    converted: 0,
    compensated: 2,
    coins: 2,
    new_item: none,
    new_count: 0,
  }

  report = Report { loss, exchanges: [paid], unequipped: [], to_chest: Map() }
  state.receipts.put(("m", "ama"), Receipt { outcome, report, at: Moment.epoch(), accepted_loss })
}

fn set_extra_coins(edit state: State, extra_coins: Coins) {
  _ = state.receipts.update(("m", "ama"), receipt => receipt.extra_coins = extra_coins)
}

// Takes all of Ama's herbs for these coins.
fn pay_ama(edit state: State, coins: Coins) {
  inventory = Inventory { ..carrying(1, []), coins }
  state.characters.put("ama", Character { player: "nadia", version: 2, inventory })
}

test "an item stays retired, and no character gains one" {
  expect broken_by(migrating(2), state => state.retired.remove("herb"))
    == "an item stays retired, unless its migration is rolled back"
  expect broken_by(migrating(2), state => save_ama(edit state, 2, [stack("herb", 2)])) is none
  expect broken_by(migrating(2), state => save_ama(edit state, 2, [stack("herb", 3)]))
    == "only a rollback gives a character a retired item"
}

test "a receipt is final unless it's a hold" {
  rule = "a receipt is final unless it's a hold"
  var held = migrating(2), kept = migrating(2)
  issue(edit held, :held, 8)
  issue(edit kept, :kept, 8)
  expect broken_by(held, state => issue(edit state, :kept, 8), :producer) is none
  expect broken_by(held, state => state.receipts.remove(("m", "ama")), :producer) == rule
  expect broken_by(kept, state => issue(edit state, :held, 8), :producer) == rule
}

fn original_of_ama(state: State) -> Original {
  ama = state.characters.get("ama") else panic("she's in the sample")
  Original { migration: "m", converted_version: 2, inventory: ama.inventory }
}

// Whether the rules let a producer take Ama's herbs for 2 coins, with this receipt.
fn may_convert(before: State, outcome: Outcome, loss: Int, accepted_loss: Coins? = none) -> Bool {
  broken = broken_by(before, role: :producer, make_edit: state => {
    state.originals.put("ama", original_of_ama(before))
    pay_ama(edit state, 2)
    issue(edit state, outcome, loss, accepted_loss)
  })

  broken is none
}

test "a receipt says what its change did, within the allowed loss" {
  expect may_convert(migrating(2), :converted, 8)
  expect not may_convert(migrating(2), :converted, 7)
  expect not may_convert(migrating(3), :converted, 13)
  expect not may_convert(migrating(3), :approved, 13, accepted_loss: 13)  // She wasn't held first.

  var held = migrating(3)
  issue(edit held, :held, 13)
  expect may_convert(held, :approved, 13, accepted_loss: 13)
  expect not may_convert(held, :approved, 13, accepted_loss: 12)
  expect not may_convert(held, :kept, 13)

  rule = "a receipt says what its change did, within the allowed loss"
  expect broken_by(migrating(2), state => issue(edit state, :converted, 0), :producer) == rule
  expect broken_by(held, state => issue(edit state, :nothing_left, 0), :producer) == rule
}

// Whether the rules let a producer take Ama's two herbs, which are worth 10, for these coins. Her
// receipt has the true loss.
fn may_pay(outcome: Outcome, coins: Coins, extra_coins: Coins) -> Bool {
  var before = migrating(2)
  if outcome == :approved { issue(edit before, :held, 8) }
  broken = broken_by(before, role: :producer, make_edit: state => {
    state.originals.put("ama", original_of_ama(before))
    pay_ama(edit state, coins)
    issue(edit state, outcome, 10 - coins, accepted_loss: 8)
    set_extra_coins(edit state, extra_coins)
  })

  broken is none
}

test "only an approval pays extra coins, up to the loss, and its receipt says how many" {
  expect may_pay(:approved, 5, extra_coins: 3) and may_pay(:approved, 10, extra_coins: 8)
  expect not may_pay(:approved, 11, extra_coins: 9)
  expect not may_pay(:approved, 5, extra_coins: each(0, 2, 4))
  expect may_pay(:converted, 2, extra_coins: 0) and not may_pay(:converted, 5, extra_coins: 3)

  var held = migrating(2)
  issue(edit held, :held, 8)
  expect broken_by(held, role: :producer, make_edit: state => {
    issue(edit state, :kept, 8)
    set_extra_coins(edit state, 3)
  }) == "a receipt says what its change did, within the allowed loss"
}

// Converts Ama's two herbs, and keeps this as what she had.
fn convert_ama(edit state: State, original: Original?) {
  if original is some(kept) { state.originals.put("ama", kept) }
  pay_ama(edit state, 2)
  issue(edit state, :converted, 8)
}

test "a conversion keeps the inventory that it replaced" {
  rule = "a conversion keeps the inventory that it replaced"
  (before, original) = (migrating(2), original_of_ama(migrating(2)))
  expect broken_by(before, state => convert_ama(edit state, original), :producer) is none

  wrong: Original? = each(
    none,
    original_of_ama(migrating(3)),
    Original { ..original, migration: "n" },
    Original { ..original, converted_version: 3 },
  )
  expect broken_by(before, state => convert_ama(edit state, wrong), :producer) == rule

  var converted = copy before
  convert_ama(edit converted, original)
  expect broken_by(converted, state => state.originals.remove("ama"), :producer) == rule
  expect broken_by(
    converted,
    state => state.originals.put("ama", original_of_ama(state)),
    :producer,
  ) == rule
}

test "only the game changes a character without a new receipt" {
  rule = "only the game changes a character without a new receipt"
  var settled = migrating(2)
  issue(edit settled, :converted, 8)
  expect broken_by(each(migrating(2), settled), state => pay_ama(edit state, 2), :producer) == rule
}

test "a character stays with their player" {
  expect broken_by(sample(), state => change(edit state, "ama", ama => ama.player = "samuel"))
    == "a character stays with their player"
}

fn change(edit state: State, id: Str, make_edit: fn(edit Character)) {
  var character = state.characters.get(id) else panic("they're in the sample")
  character.version += 1
  make_edit(edit character)
  state.characters.put(id, character)
}

// The rule that's broken if Ama's shelf of 5 herbs goes to `left`, and someone gets `carried`. Bih
// is the same player's, and Che is another's.
fn broken_by_move(left: Size, taker: Str, carried: StackSize) -> Text? {
  var before = sample()
  change(edit before, "ama", ama => ama.inventory.chest.add("herb", 5))
  for (id, player) in [("bih", "nadia"), ("che", "yvonne")] {
    before.characters.insert(id, Character { player, version: 1, inventory: carrying(1, []) })
  }

  broken_by(before, state => {
    change(edit state, "ama", ama => {
      ama.inventory.chest.counts["herb"] = left
      if taker == "ama" { ama.inventory.backpack.push(stack("herb", carried)) }
    })

    if taker != "ama" {
      change(edit state, taker, other => other.inventory.backpack.push(stack("herb", carried)))
    }
  })
}

test "a chest only changes by a conversion, a rollback or its player's claim" {
  rule = "a chest only changes by a conversion, a rollback or its player's claim"
  expect broken_by_move(2, each("ama", "bih"), 3) is none
  expect broken_by_move(2, each("ama", "bih"), each(2, 4)) == rule
  expect broken_by_move(2, "che", 3) == rule
  expect broken_by_move(6, "ama", 1) == rule
}

fn move_to(edit state: State, id: Str, progress: Progress) {
  _ = state.migrations.update(id, migration => migration.progress = progress)
}

// Like `migrating`, with a second draft, "n", and with "m" this far on.
fn migrated_to(progress: Progress) -> State {
  var state = migrating(2)
  state.migrations.insert("n", state.migrations.get("m") else panic("it's in the sample"))
  move_to(edit state, "m", progress)
  state
}

test "a migration never goes back, and only a draft is removed" {
  rule = "a migration never goes back, and only a draft is removed"
  (partway, finished) = (migrated_to(:reached("aba")), migrated_to(:visited_all))
  expect broken_by(partway, state => move_to(edit state, "m", :reached("abe")), :producer) is none
  expect broken_by(partway, state => state.migrations.remove("n"), :designer) is none

  before = each(partway, finished)
  earlier = each(Progress.draft, :reached("ab"))
  expect broken_by(before, state => move_to(edit state, "m", earlier), :producer) == rule
  expect broken_by(before, state => state.migrations.remove("m"), :designer) == rule
}

fn start_second(edit state: State) {
  move_to(edit state, "n", :reached("abe"))
  state.starts.insert("n", Start { number: 1, previous: "m" })
  state.current = "n"
}

test "one migration is open at a time" {
  rule = "one migration is open at a time"
  finished = migrated_to(:visited_all)
  expect broken_by(finished, start_second, :producer) is none
  expect broken_by(finished, state => move_to(edit state, "n", :visited_all), :producer) == rule

  var reviewing = copy finished
  issue(edit reviewing, :held, 8)
  expect broken_by(each(migrated_to(:reached("abe")), reviewing), start_second, :producer) == rule
}

const order_rule = "migrations start in order, and only a void one is passed over"

test "a migration's start is recorded truly, and for good" {
  finished = migrated_to(:visited_all)
  wrong: Start? =
    each(none, Start { number: 2, previous: "m" }, Start { number: 1, previous: none })
  var started = copy finished
  start_second(edit started)
  expect broken_by(started, state => record_start(edit state, wrong), :producer) == order_rule
  expect broken_by(finished, role: :producer, make_edit: state => {
    start_second(edit state)
    record_start(edit state, wrong)
  }) == order_rule
}

fn record_start(edit state: State, start: Start?) {
  if start is some(given) { state.starts.put("n", given) } else { state.starts.remove("n") }
}

test "an earlier migration is only current again if the one after it is void" {
  var before = migrated_to(:visited_all)
  start_second(edit before)
  (progress, outcome) = (each(Progress.visited_all, :rolled_back), each(Outcome.all))
  move_to(edit before, "n", progress)
  before.receipts.insert(("n", "ama"), Receipt { outcome, report: none, at: Moment.epoch() })
  is_void = progress == :rolled_back and outcome is :held | :kept | :nothing_left
  expect (broken_by(before, state => state.current = "m", :producer) is none) == is_void
  expect broken_by(before, state => state.current = none, :producer) is not none
}

test "a designer writes items and drafts, and a producer commits" {
  rule = "a designer writes items and drafts, and a producer commits"
  (before, role) = (migrated_to(:reached("aba")), each(Role.all))
  draft = before.migrations.get("n") else panic("it's in the sample")
  for broken in [
    broken_by(before, state => state.items.insert("moss", Item { value: 1 }), role),
    broken_by(before, state => state.migrations.insert("o", draft), role),
    broken_by(before, state => state.migrations.remove("n"), role),
  ] {
    expect broken == if role == :designer { none } else { rule }
  }

  expect broken_by(before, state => move_to(edit state, "m", :reached("abe")), role)
    == if role == :producer { none } else { rule }
}

test "only a producer writes a receipt" {
  role = each(Role.all)
  expect broken_by(migrating(2), state => issue(edit state, :held, 8), role)
    == if role == :producer { none } else { "only a producer writes a receipt" }
}

test "a rollback only goes forward, from a migration that has started" {
  rule = "a migration never goes back, and only a draft is removed"
  order: List<Progress> = [
    :reached("ama"),
    :visited_all,
    :rolling_back("aba"),
    :rolling_back("ama"),
    :rolled_back,
  ]
  (from, to) = (each(0..order.size), each(0..order.size))
  expect broken_by(
    migrated_to(order[from]),
    state => move_to(edit state, "m", order[to]),
    :producer,
  ) == if from <= to { none } else { rule }
  expect broken_by(migrated_to(:draft), state => move_to(edit state, "m", :rolled_back), :producer)
    == rule
}

test "another migration can start once a rollback ends, even if someone was held" {
  var midway = migrated_to(:rolling_back("aba"))
  issue(edit midway, :held, 8)
  expect broken_by(midway, start_second, :producer) == "one migration is open at a time"
  move_to(edit midway, "m", :rolled_back)
  expect broken_by(midway, start_second, :producer) is none
}

test "a rollback only frees the items that its own migration retired" {
  rule = "an item stays retired, unless its migration is rolled back"
  var before = migrated_to(:rolled_back)
  before.retired.insert("moss", "earlier")
  expect broken_by(before, state => state.retired.remove("herb"), :producer) is none
  expect broken_by(before, state => state.retired.put("herb", "n"), :producer) == rule
  expect broken_by(before, state => state.retired.remove("moss"), :producer) == rule
}

test "nobody is held or reviewed once a rollback has begun" {
  rule = "a receipt says what its change did, within the allowed loss"
  var before = migrated_to(:rolling_back("aba"))
  expect broken_by(before, state => issue(edit state, :held, 8), :producer) == rule
  issue(edit before, :held, 8)
  expect broken_by(before, state => issue(edit state, :kept, 8), :producer) == rule
}

// Ama's two herbs were paid for with 2 coins, and the rollback has begun. An earlier migration
// retired herbs. If she has `played` since, she has 10 coins.
fn mid_rollback(played: Bool) -> State {
  var state = migrated_to(:rolling_back("aba"))
  state.retired.put("herb", "earlier")
  convert_ama(edit state, original_of_ama(state))
  if played { change(edit state, "ama", ama => ama.inventory.coins = 10) }
  state
}

// Gives Ama's receipt this rollback, and her the inventory if there is one.
fn roll_back_ama(edit state: State, rollback: Rollback?, inventory: Inventory? = none) {
  _ = state.receipts.update(("m", "ama"), receipt => receipt.rollback = rollback)
  if inventory is some(given) { change(edit state, "ama", ama => ama.inventory = given) }
}

fn broken_by_rollback(before: State, rollback: Rollback?, inventory: Inventory? = none) -> Text? {
  broken_by(before, state => roll_back_ama(edit state, rollback, inventory), :producer)
}

fn owning(herbs: StackSize, coins: Coins, shelved: Size = 0) -> Inventory {
  var inventory = Inventory { ..carrying(1, [stack("herb", herbs)]), coins }
  inventory.chest.add("herb", shelved)
  inventory
}

const rollback_rule = "a rollback undoes a whole conversion or none of it, once"

test "a character who hasn't changed can only be restored, and exactly" {
  before = mid_rollback(played: false)
  expect broken_by_rollback(before, :restored, owning(2, 0)) is none
  expect broken_by_rollback(before, :restored, each(owning(1, 0, shelved: 1), owning(2, 2)))
    == rollback_rule
  expect broken_by_rollback(before, :reversed, owning(2, 0)) == rollback_rule
  expect broken_by_rollback(before, each(Rollback.all)) == rollback_rule
}

test "a character who has changed gets the whole exchange back, or keeps what they have" {
  before = mid_rollback(played: true)
  expect broken_by_rollback(before, :reversed, each(owning(2, 8), owning(1, 8, shelved: 1))) is none
  expect broken_by_rollback(before, :stands) is none
  for wrong in [owning(1, 8), owning(3, 8), owning(2, 7), owning(2, 10)] {
    expect broken_by_rollback(before, :reversed, wrong) == rollback_rule
  }

  expect broken_by_rollback(before, :restored, owning(2, 0)) == rollback_rule
  expect broken_by_rollback(before, :stands, carrying(1, [])) == rollback_rule
  expect broken_by_rollback(before, :untouched) == rollback_rule
}

test "a rollback takes back the extra coins too, and leaves them on the receipt" {
  var before = mid_rollback(played: true)
  set_extra_coins(edit before, 3)
  expect broken_by_rollback(before, :reversed, owning(2, 5)) is none
  expect broken_by_rollback(before, :reversed, owning(2, 8)) == rollback_rule
  expect broken_by(before, role: :producer, make_edit: state => {
    set_extra_coins(edit state, 0)
    roll_back_ama(edit state, :reversed, owning(2, 8))
  }) == "a receipt is final unless it's a hold"
}

test "a receipt is rolled back once, by a producer, in a rollback, and keeps what it said" {
  var before = mid_rollback(played: true)
  expect broken_by(before, state => roll_back_ama(edit state, :stands), each(Role.game, :designer))
    == "only a producer writes a receipt"

  var stood = copy before, committed = copy before
  roll_back_ama(edit stood, :stands)
  expect broken_by_rollback(stood, :reversed, owning(2, 8))
    == "only a rollback gives a character a retired item"
  stood.retired.remove("herb")
  expect broken_by_rollback(stood, :reversed, owning(2, 8)) == rollback_rule
  move_to(edit committed, "m", :visited_all)
  expect broken_by_rollback(committed, :stands) == rollback_rule

  issue(edit before, :held, 8)
  expect broken_by_rollback(before, :untouched) is none
    and broken_by_rollback(before, :stands) == rollback_rule
  expect broken_by(before, role: :producer, make_edit: state => {
    issue(edit state, :kept, 8)
    roll_back_ama(edit state, :untouched)
  }) == rollback_rule
}
