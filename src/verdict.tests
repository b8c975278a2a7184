import random
import ./inventory { Stack }
import ./items { Item }
import ./recipes { Recipe }
import ./samples { carrying, catalog, recipe, stack }

fn only(old_item: Str, take only_recipe: Recipe) -> Recipes {
  Map.of_pairs([(copy old_item, only_recipe)])
}

test "a character may lose exactly the allowed value, but no more" {
  // Five old herbs are worth 50. They become two herbs worth 30, and 14 coins.
  before = carrying(1, [stack("old_herb", 5)])
  recipes = only("old_herb", recipe(3, "herb", 2, coins_per_leftover: 7))
  expect judge(before, recipes, 6, catalog()) is :allowed(change) and change.report.loss == 6
  expect judge(before, recipes, 5, catalog()) is :loses_too_much(_)
  expect judge(carrying(1, [stack("herb")]), recipes, 0, catalog()) is :unaffected
}

test "gear that ends in the chest is reported, and isn't a loss" {
  var before = carrying(0, [])
  before.worn["left"] = "old_ring"
  before.chest.add("royal_ring", 3)
  verdict = judge(before, only("old_ring", recipe(1, "royal_ring", 1)), 0, catalog())
  expect verdict is :allowed(change)
    and change.report.unequipped == ["left"]
    and change.report.to_chest == Map.of_pairs([("royal_ring", 1)])
}

test "the most generous recipes on the largest hoard are too rich, and don't overflow" {
  var items = catalog(), before = carrying(1_000, [])
  items["star"] = Item { value: 1_000_000_000 }
  before.chest.add("stone", 1_000_000_000)
  generous = each(recipe(1, "star", 1_000), Recipe { coins_per_leftover: 1_000_000_000 })
  expect judge(before, only("stone", generous), 0, items) is :too_rich
}

fn any_stacks(edit rng: random.Rng, slots: Int, depth: Int) -> List<Stack> {
  var stacks = List<Stack>()
  for _ in 0..min(slots, rng.below(slots + 3)) {
    at = rng.below(catalog().size)
    (id, item) = (copy catalog().key_at(at), copy catalog().value_at(at))
    contents = any_stacks(edit rng, if depth < 8 { item.bag_slots } else { 0 }, depth + 1)
    stacks.push(Stack { item: id, count: 1 + rng.below(item.stack_limit), contents })
  }

  stacks
}

fn any_inventory(edit rng: random.Rng) -> Inventory {
  slots = rng.below(10)
  var owner = carrying(slots, any_stacks(edit rng, slots, 0))
  owner.coins = rng.below(100)
  for slot in ["left", "right"] {
    if rng.below(3) > 0 {
      owner.worn[slot] = if rng.below(2) == 0 { "ring" } else { "old_ring" }
    }
  }

  for id, _ in catalog() {
    if rng.below(4) == 0 { owner.chest.add(id, rng.below(60)) }
  }

  owner
}

// Any item may become any other, so bags turn into herbs and herbs into bags.
fn any_recipes(edit rng: random.Rng) -> Recipes {
  var ids = catalog().keys(), recipes = Map<Text, Recipe>()
  rng.shuffle(edit ids)
  retired = 1 + rng.below(ids.size - 1)
  for id in ids[..retired] {
    product = ids[retired + rng.below(ids.size - retired)]
    recipes[id] = recipe(1 + rng.below(3), product, 1 + rng.below(3), rng.below(40))
    if rng.below(5) == 0 { recipes[id].gives = none }
  }

  recipes
}

// The model keeps one entry for every single item, and knows nothing of stacks or bags.
fn singles_in(stacks: [Stack]) -> List<Text> {
  stacks.flat_map(each => List.filled(each.count, copy each.item) + singles_in(each.contents))
}

fn singles(owner: Inventory) -> List<Text> {
  var all = owner.worn.values() + singles_in(owner.backpack)
  for item, count in owner.chest.counts { all.grow_by(count, copy item) }
  all.sorted()
}

fn has_room(stacks: [Stack], slots: Int, depth: Int, id: Str) -> Bool {
  stacks.size < slots or stacks.any(each => {
    item = copy catalog()[each.item]
    (each.item == id and each.count < item.stack_limit)
      or (depth < 8 and has_room(each.contents, item.bag_slots, depth + 1, id))
  })
}

test "a conversion agrees with a model that exchanges one batch at a time" (seed: u64) {
  var rng = random.new(seed)
  (before, recipes) = (any_inventory(edit rng), any_recipes(edit rng))
  expect before.flaw(catalog()) is none

  var owned = singles(before).filter(item => not recipes.has(item)), coins: Int = before.coins
  var exchanges = List<Exchange>()
  for item, each in recipes {
    var left = singles(before).count(single => single == item), converted = 0, new_count = 0
    if left == 0 { continue }
    while each.gives is some(product) and left >= each.batch {
      left -= each.batch
      converted += each.batch
      new_count += product.count
      owned.grow_by(product.count, copy product.item)
    }

    paid = left * each.coins_per_leftover
    coins += paid
    exchanges.push(Exchange {
      item,
      converted,
      compensated: left,
      coins: paid,
      new_item: each.gives?.item,
      new_count,
    })
  }

  verdict = judge(before, recipes, 1_000_000, catalog())
  expect (verdict is :unaffected) == exchanges.is_empty()
  if exchanges.is_empty() { return }
  :allowed(Change { after, report }) = verdict else panic("nobody here has that much to lose")
  expect singles(after) == owned.sorted() and after.coins == coins and report.exchanges == exchanges

  worth_before = before.coins + singles(before).sum(item => Int(catalog()[item].value))
  expect report.loss == worth_before - coins - owned.sum(item => Int(catalog()[item].value))

  // The game can save the result, nothing is in the chest that would fit, and nothing is left to
  // do.
  expect after.flaw(catalog()) is none
  for item, _ in report.to_chest {
    expect not has_room(after.backpack, after.backpack_slots, 0, item)
  }

  expect judge(after, recipes, 0, catalog()) is :unaffected
}
