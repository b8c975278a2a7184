import random
import ./conversion
import ./recipes { Exchange }
import ./samples { any_inventory, any_recipes, bag, carrying, catalog, singles, stack, wearing }

fn exchange(old_item: Str, converted: Size, new_item: Str, new_count: Size) -> Exchange {
  Exchange { item: old_item, converted, compensated: 0, coins: 0, new_item, new_count }
}

fn reversed(
  owner: Inventory,
  exchanges: [Exchange],
  take once_worn: List<(Text, Text)> = [],
) -> Inventory {
  expect owner.flaw(catalog()) is none
  :reversed(after) = judge(owner, Payout { exchanges }, Map.of_pairs(once_worn), catalog())
    else panic("it wasn't reversed")
  expect after.flaw(catalog()) is none
  after
}

test "items are taken from the shelf, then from the backpack, and last from what's worn" {
  var owner = wearing([("left", "ring")])
  owner.backpack.push(stack("ring"))
  owner.chest.add("ring", 1)
  rings = each(1..=3)
  after = reversed(owner, [exchange("stone", 1, "ring", rings)])
  expect after.chest.counts.is_empty()
  expect after.backpack.has(stack("ring")) == (rings < 2) and after.worn.has("left") == (rings < 3)
}

test "the last stack is taken first, and a bag's contents come just after it" {
  pouch = bag("pouch", [stack("herb", 6), stack("herb", 7)])
  owner = carrying(3, [stack("herb", 5), pouch, stack("herb", 8)])
  expect reversed(owner, [exchange("stone", 1, "herb", 16)]).backpack
    == [stack("herb", 5), bag("pouch", [stack("herb", 5)]), stack("stone")]

  nested = carrying(2, [bag("pouch", [bag("pouch", []), stack("ring")])])
  expect reversed(nested, [exchange("stone", 1, "pouch", 1)]).backpack
    == [bag("pouch", [stack("ring")]), stack("stone")]
}

test "a bag that's taken is emptied at every depth, and all of that is packed again" {
  owner = carrying(1, [bag("pouch", [bag("old_sack", [stack("stone", 2)]), stack("herb", 3)])])
  after = reversed(owner, [exchange("old_ring", 3, "pouch", 1)])
  expect after.backpack == [bag("old_sack", List.filled(3, stack("old_ring")) + [stack("herb", 3)])]
  expect after.chest.counts == Map.of_pairs([("stone", 2)])
}

test "old gear goes back on if its slot is empty and it still fits" {
  exchanges = [exchange("royal_ring", 1, "ring", 1)]
  once_worn: List<(Text, Text)> = [("left", "royal_ring")]
  expect reversed(wearing([("right", "ring")], level: 20), exchanges, once_worn).worn
    == Map.of_pairs(once_worn)

  owner = each(
    wearing([("left", "ring")], level: 19),
    wearing([("left", "old_ring"), ("right", "ring")], level: 20),
  )
  after = reversed(owner, exchanges, once_worn)
  expect after.backpack == [stack("royal_ring")] and after.worn.size == owner.worn.size - 1
}

test "of two worn rings, the one in the old ring's slot is taken" {
  (slot, other) = each(("left", "right"), ("right", "left"))
  owner = wearing([("left", "ring"), ("right", "ring")])
  after =
    reversed(owner, [exchange("old_ring", 1, "ring", 1)], [(slot, "old_ring"), (other, "ring")])
  expect after.worn == Map.of_pairs([(slot, "old_ring"), (other, "ring")])
}

test "gear that the player took off stays off, even if its bag is emptied" {
  owner = carrying(2, [bag("pouch", [stack("amulet")])])
  after = reversed(owner, [exchange("stone", 1, "pouch", 1)], [("neck", "amulet")])
  expect after.worn.is_empty() and after.backpack == [stack("amulet"), stack("stone")]
}

test "a shortfall counts what all the exchanges gave" {
  exchanges = [
    Exchange { ..exchange("old_herb", 3, "herb", 2), compensated: 1, coins: 7 },
    Exchange { ..exchange("stone", 3, "herb", 2), compensated: 1, coins: 1 },
    Exchange { ..exchange("old_ring", 0, "ring", 0), compensated: 1 },
  ]

  owner = Inventory { ..carrying(1, [stack("herb", 3)]), coins: 7 }
  expect judge(owner, Payout { exchanges }, Map(), catalog())
    == :short(Shortfall { coins: 1, items: Map.of_pairs([("herb", 1)]) })
}

test "extra coins are taken back with those of the exchanges, and count toward a shortfall" {
  exchanges = [Exchange { ..exchange("old_herb", 3, "herb", 2), compensated: 2, coins: 14 }]
  owner = Inventory { ..carrying(1, [stack("herb", 2)]), coins: 20 }
  expect judge(owner, Payout { exchanges, extra_coins: 6 }, Map(), catalog())
    == :reversed(carrying(1, [stack("old_herb", 5)]))
  expect judge(owner, Payout { exchanges, extra_coins: 7 }, Map(), catalog())
    == :short(Shortfall { coins: 1 })
}

test "a reversal may reach the limits on items and worth, but not pass them" {
  over = each(0, 1)
  var hoarder = carrying(1, [stack("herb")])
  hoarder.chest.add("stone", 1_000_000_000 - 3 + over)
  miser = Inventory { ..carrying(1, [stack("herb")]), coins: 1_000_000_000_000 - 30 + over }
  exchanges = [exchange("old_herb", 3, "herb", 1)]
  reversal = judge(each(hoarder, miser), Payout { exchanges }, Map(), catalog())
  expect if over == 0 { reversal is :reversed(_) } else { reversal is :too_rich }
}

// A stack in the model, which lists them all in a row, with each bag's contents just after it.
data Listed { item: Text, count: Int, depth: Int }

fn in_a_row(stacks: [Stack], depth: Int = 0) -> List<Listed> {
  stacks.flat_map(each => {
    [Listed { item: each.item, count: each.count, depth }] + in_a_row(each.contents, depth + 1)
  })
}

// Takes one item at a time, and returns the stacks that stay where they were.
fn model_backpack(owner: Inventory, given: [Text]) -> List<Listed> {
  var row = in_a_row(owner.backpack), shelf = copy owner.chest
  for item in given {
    if shelf.withdraw(item, 1) == 1 { continue }
    at = row.find_last_where(each => each.item == item and each.count > 0) else continue
    row[at].count -= 1
  }

  while row.find_where(each => each.count == 0) is some(at) {
    depth = row.remove(at).depth
    while at < row.size and row[at].depth > depth { _ = row.remove(at) }
  }

  row
}

test "a reversal agrees with a model that takes one item at a time" (seed: u64) {
  var rng = random.new(seed)
  (before, recipes) = (any_inventory(edit rng), any_recipes(edit rng))
  converted = conversion.convert(before, recipes, catalog())
  extra_coins = rng.below(2) * rng.below(50)

  // Since then, they've done nothing, or have come by other things.
  var owner = Inventory { ..converted.inventory, coins: converted.inventory.coins + extra_coins }
  if rng.below(4) > 0 {
    owner = any_inventory(edit rng)
    owner.coins += rng.below(200)
    for item, count in converted.inventory.tally().counts {
      owner.chest.add(item, max(0, count - owner.tally().of(item) - rng.below(20) / 19))
    }
  }

  old_items = singles(before).filter(item => recipes.has(item))
  var given = singles(converted.inventory), owned = singles(owner), missing = Map<Text, Size>()
  for item in singles(before) {
    if given.find(item) is some(at) { _ = given.remove(at) }
  }

  for item in given {
    if owned.find(item) is some(at) {
      _ = owned.remove(at)
    } else {
      missing.get_or_insert(item, 0) += 1
    }
  }

  coins = owner.coins - (converted.inventory.coins - before.coins) - extra_coins
  payout = Payout { exchanges: converted.exchanges, extra_coins }
  reversal = judge(owner, payout, before.worn, catalog())
  if coins < 0 or not missing.is_empty() {
    expect reversal == :short(Shortfall { coins: max(-coins, 0), items: missing })
    return
  }

  :reversed(after) = reversal else panic("nobody here is that rich")
  expect singles(after) == (owned + old_items).sorted() and after.coins == coins
  expect after.flaw(catalog()) is none

  var due = payout.new_items()
  var shelf = copy owner.chest
  var loose = Tally {}
  take_shelved(edit shelf, edit due)
  expect in_a_row(take_carried(owner.backpack, edit due, edit loose))
    == model_backpack(owner, given)
}
