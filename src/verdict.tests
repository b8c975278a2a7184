import random
import ./inventory { Stack }
import ./items { Item }
import ./recipes { Recipe }
import ./samples { any_inventory, any_recipes, carrying, catalog, recipe, singles, stack }

fn only(old_item: Str, take only_recipe: Recipe) -> Recipes {
  Map.of_pairs([(copy old_item, only_recipe)])
}

test "a character may lose exactly the allowed value, but no more" {
  // Five old herbs are worth 50. They become two herbs worth 30, and 14 coins.
  before = carrying(1, [stack("old_herb", 5)])
  recipes = only("old_herb", recipe(3, "herb", 2, coins_per_leftover: 7))
  expect judge(before, recipes, 6, catalog()) is :allowed(change) and change.report.loss == 6
  expect judge(before, recipes, 5, catalog()) is :loses_too_much(_)
  expect judge(carrying(1, [stack("herb")]), recipes, 0, catalog()) is :unaffected
}

test "gear that ends in the chest is reported, and isn't a loss" {
  var before = carrying(0, [])
  before.worn["left"] = "old_ring"
  before.chest.add("royal_ring", 3)
  verdict = judge(before, only("old_ring", recipe(1, "royal_ring", 1)), 0, catalog())
  expect verdict is :allowed(change)
    and change.report.unequipped == ["left"]
    and change.report.to_chest == Map.of_pairs([("royal_ring", 1)])
}

test "the most generous recipes on the largest hoard are too rich, and don't overflow" {
  var items = catalog(), before = carrying(1_000, [])
  items["star"] = Item { value: 1_000_000_000 }
  before.chest.add("stone", 1_000_000_000)
  generous = each(recipe(1, "star", 1_000), Recipe { coins_per_leftover: 1_000_000_000 })
  expect judge(before, only("stone", generous), 0, items) is :too_rich
}

fn has_room(stacks: [Stack], slots: Int, depth: Int, id: Str) -> Bool {
  stacks.size < slots or stacks.any(each => {
    item = copy catalog()[each.item]
    (each.item == id and each.count < item.stack_limit)
      or (depth < 8 and has_room(each.contents, item.bag_slots, depth + 1, id))
  })
}

test "a conversion agrees with a model that exchanges one batch at a time" (seed: u64) {
  var rng = random.new(seed)
  (before, recipes) = (any_inventory(edit rng), any_recipes(edit rng))
  expect before.flaw(catalog()) is none

  var owned = singles(before).filter(item => not recipes.has(item)), coins: Int = before.coins
  var exchanges = List<Exchange>()
  for item, each in recipes {
    var left = singles(before).count(single => single == item), converted = 0, new_count = 0
    if left == 0 { continue }
    while each.gives is some(product) and left >= each.batch {
      left -= each.batch
      converted += each.batch
      new_count += product.count
      owned.grow_by(product.count, copy product.item)
    }

    paid = left * each.coins_per_leftover
    coins += paid
    exchanges.push(Exchange {
      item,
      converted,
      compensated: left,
      coins: paid,
      new_item: each.gives?.item,
      new_count,
    })
  }

  verdict = judge(before, recipes, 1_000_000, catalog())
  expect (verdict is :unaffected) == exchanges.is_empty()
  if exchanges.is_empty() { return }
  :allowed(Change { after, report }) = verdict else panic("nobody here has that much to lose")
  expect singles(after) == owned.sorted() and after.coins == coins and report.exchanges == exchanges

  worth_before = before.coins + singles(before).sum(item => Int(catalog()[item].value))
  expect report.loss == worth_before - coins - owned.sum(item => Int(catalog()[item].value))

  // The game can save the result, nothing is in the chest that would fit, and nothing is left to
  // do.
  expect after.flaw(catalog()) is none
  for item, _ in report.to_chest {
    expect not has_room(after.backpack, after.backpack_slots, 0, item)
  }

  expect judge(after, recipes, 0, catalog()) is :unaffected
}
