import ./recipes { Recipe }
import ./samples { bag, carrying, catalog, nested, recipe, stack, wearing }

fn converted(before: Inventory, take recipes: List<(Text, Recipe)>) -> Inventory {
  expect before.flaw(catalog()) is none
  after = convert(before, Map.of_pairs(recipes), catalog()).inventory
  expect after.flaw(catalog()) is none
  after
}

test "a batch is made from every bag and the chest, and the leftovers are paid for" {
  var before =
    carrying(3, [bag("pouch", [stack("old_herb", 2)]), stack("old_herb", 2), stack("stone")])
  before.chest.add("old_herb", 3)
  after = converted(before, [("old_herb", recipe(3, "herb", 2, coins_per_leftover: 7))])
  expect after.backpack == [bag("pouch", [stack("herb", 4)]), stack("stone")]
  expect after.coins == 7 and after.chest.counts.is_empty()
}

test "new items join their own stacks, are split at the limit, and overflow to the chest" {
  before = carrying(3, [stack("old_herb", 50), stack("herb", 15)])
  after = converted(before, [("old_herb", recipe(1, "herb", 1))])
  expect after.backpack == [stack("herb", 20), stack("herb", 20), stack("herb", 20)]
  expect after.chest.counts == Map.of_pairs([("herb", 5)])
}

test "what's already in the chest stays there" {
  var before = carrying(3, [stack("old_herb")])
  before.chest.add("herb", 4)
  after = converted(before, [("old_herb", recipe(1, "herb", 1))])
  expect after.backpack == [stack("herb")] and after.chest == before.chest
}

test "a smaller bag takes the first of the old bag's contents" {
  contents: List<Stack> = [
    bag("pouch", [stack("ring")]),
    stack("amulet"),
    stack("old_herb", 3),
    stack("stone"),
  ]
  recipes: List<(Text, Recipe)> = [
    ("old_sack", recipe(1, "pouch", 1)),
    ("old_herb", recipe(3, "herb", 2)),
  ]
  after = converted(carrying(1, [bag("old_sack", contents)]), recipes)
  expect after.backpack
    == [bag("pouch", [bag("pouch", [stack("ring"), stack("herb", 2)]), stack("amulet")])]
  expect after.chest.counts == Map.of_pairs([("stone", 1)])
}

test "retired bags are emptied at every depth" {
  inner = bag("old_sack", [stack("stone", 4), bag("pouch", [stack("ring")])])
  before = carrying(2, [bag("old_sack", [inner, stack("stone", 4)])])
  after = converted(before, [("old_sack", Recipe { coins_per_leftover: 30 })])
  expect after.backpack == [bag("pouch", [stack("stone", 5), stack("stone", 3)]), stack("ring")]
  expect after.coins == 60 and after.chest.counts.is_empty()
}

test "a conversion stops at 1,000 stacks and 8 bags deep, and the rest goes to the chest" {
  crowded = carrying(1_000, List.filled(499, bag("pouch", [stack("old_herb")])))
  expect converted(crowded, [("old_herb", recipe(1, "ring", 2))]).chest.of("ring") == 497

  // A full tree of pouches has 511, and 8 are there already.
  after =
    converted(carrying(1, nested(8, [stack("old_herb")])), [("old_herb", recipe(1, "pouch", 600))])
  expect after.chest.of("pouch") == 600 - (511 - 8)
}

test "new gear stays on if it fits" {
  after = converted(wearing([("right", "old_ring"), ("neck", "amulet")], slots: 1), [
    ("old_ring", recipe(1, "ring", 1)),
  ])
  expect after.worn == Map.of_pairs([("right", "ring"), ("neck", "amulet")])
  expect after.backpack.is_empty()
}

test "new gear comes off if it needs a higher level or another slot, or isn't gear" {
  product = each("royal_ring", "amulet", "stone")
  recipes: List<(Text, Recipe)> = [("old_ring", recipe(1, product, 1))]
  roomy = converted(wearing([("left", "old_ring")], slots: 1), recipes)
  expect roomy.worn.is_empty() and roomy.backpack == [stack(product)]

  full = converted(wearing([("left", "old_ring")], slots: 0), recipes)
  expect full.worn.is_empty() and full.chest.of(product) == 1
}

test "when two worn rings become one, only one is worn" {
  before = wearing([("left", "old_ring"), ("right", "old_ring")], slots: 1)
  after = converted(before, [("old_ring", recipe(2, "ring", 1))])
  expect after.worn == Map.of_pairs([("left", "ring")]) and after.backpack.is_empty()
}
