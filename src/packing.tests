import ./samples { bag, carrying, catalog, nested, stack }

fn stowed(take owner: Inventory, loose: List<(Text, Size)>) -> Inventory {
  stow(edit owner, Tally { counts: Map.of_pairs(loose) }, catalog())
  expect owner.flaw(catalog()) is none
  owner
}

test "stacks are topped up, then free slots are used, and the rest goes to the chest" {
  owner = stowed(carrying(2, [bag("pouch", [stack("herb", 18)])]), [("herb", 45)])
  expect owner.backpack == [bag("pouch", [stack("herb", 20), stack("herb", 20)]), stack("herb", 20)]
  expect owner.chest.counts == Map.of_pairs([("herb", 3)])
}

test "a bag gets the last slot, and the most valuable items get the slots in it" {
  owner = stowed(carrying(1, []), [("stone", 1), ("herb", 1), ("ring", 1), ("pouch", 1)])
  expect owner.backpack == [bag("pouch", [stack("ring"), stack("herb")])]
  expect owner.chest.counts == Map.of_pairs([("stone", 1)])
}

test "bags aren't nested past the limit" {
  owner = stowed(carrying(1, []), [("pouch", 600)])
  expect count_stacks(owner.backpack) == 511 and owner.chest.of("pouch") == 89
  expect stowed(carrying(1, nested(8, [])), [("herb", 200)]).chest.of("herb") == 20
}

test "no more than 1,000 stacks are carried, however many slots there are" {
  owner = stowed(carrying(1_000, [bag("pouch", [])]), [("ring", 1_000)])
  expect count_stacks(owner.backpack) == 1_000 and owner.chest.of("ring") == 1
}
