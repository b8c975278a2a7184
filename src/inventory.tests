import ./samples { bag, carrying, catalog, nested, stack, wearing }

fn flaw_of(inventory: Inventory) -> Text {
  flaw = inventory.flaw(catalog()) else return "sound"
  "{flaw.problem} {flaw.about}"
}

test "a tally counts what's worn, in bags and in the chest" {
  var owner = carrying(2, [stack("ring"), bag("old_sack", [bag("pouch", [stack("ring")])])])
  owner.worn["left"] = "ring"
  owner.chest.add("ring", 2)
  expect owner.tally().of("ring") == 5 and owner.tally().total() == 7
}

test "an item is worth the same whether it's worn, in a bag or in the chest" {
  var owner = carrying(1, [bag("old_sack", [bag("pouch", [stack("herb", 3)])])])
  owner.coins = 7
  owner.worn["left"] = "ring"
  owner.chest.add("herb", 2)
  expect owner.worth(catalog()) == 7 + 100 + 30 + 30 + 5 * 15
}

test "stacks and bags may be full, but no more" {
  expect flaw_of(carrying(1, [bag("pouch", [stack("herb", 20), stack("stone", 5)])])) == "sound"
  expect flaw_of(carrying(1, [bag("pouch", [stack("herb", 21)])])) == "over_stack_limit herb"
  expect flaw_of(carrying(1, [bag("pouch", List.filled(3, stack("herb")))])) == "bag_overfull pouch"
  expect flaw_of(carrying(1, [bag("herb", [stack("stone")])])) == "bag_overfull herb"
  expect flaw_of(carrying(0, [stack("herb")])) == "backpack_overfull backpack"
  expect flaw_of(carrying(1, [stack("moss")])) == "unknown_item moss"
}

test "gear needs its slot and its level" {
  expect flaw_of(wearing([("right", "royal_ring")], level: 20)) == "sound"
  expect flaw_of(wearing([("right", "royal_ring")], level: 19)) == "does_not_fit royal_ring"
  expect flaw_of(wearing([("neck", "ring")], level: 20)) == "does_not_fit ring"
  expect flaw_of(wearing([("neck", "herb")], level: 20)) == "does_not_fit herb"
  expect flaw_of(wearing([("neck", "moss")], level: 20)) == "unknown_item moss"
}

test "an inventory has up to 1,000 stacks, inside up to 8 bags" {
  expect flaw_of(carrying(1, nested(8, [stack("pouch")]))) == "sound"
  expect flaw_of(carrying(1, nested(9, [stack("herb")]))) == "nested_too_deep pouch"

  var full = carrying(501, List.filled(500, bag("pouch", [stack("herb")])))
  expect flaw_of(full) == "sound"
  full.backpack.push(stack("herb"))
  expect flaw_of(full) == "too_many_stacks backpack"
}

test "an inventory may be worth a trillion coins, and have a billion items" {
  var rich = Inventory { ..carrying(1, [stack("herb", 2)]), coins: 999_999_999_970 }
  expect rich.worth(catalog()) == 1_000_000_000_000 and flaw_of(rich) == "sound"
  rich.coins += 1
  expect flaw_of(rich) == "too_rich backpack"

  var hoarder = carrying(0, [])
  hoarder.chest.add("stone", 1_000_000_000)
  expect flaw_of(hoarder) == "sound"
  hoarder.chest.add("herb", 1)
  expect flaw_of(hoarder) == "too_rich backpack"
}
