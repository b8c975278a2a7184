// A small game that the tests share.
import random
import ./inventory { Inventory, Stack }
import ./items { Catalog, Gear, GearSlots, Item, Level, Price, SlotCount, StackSize }
import ./recipes { BatchSize, Product, Recipe, Recipes }

fn gear(value: Price, slots: GearSlots, min_level: Level = 0) -> Item {
  Item { value, gear: Gear { slots, min_level } }
}

pub fn catalog() -> Catalog {
  Map.of_pairs([
    ("old_herb", Item { value: 10, stack_limit: 50 }),
    ("herb", Item { value: 15, stack_limit: 20 }),
    ("stone", Item { value: 1, stack_limit: 5 }),
    ("sack", Item { value: 30, bag_slots: 1 }),
    ("old_sack", Item { value: 30, bag_slots: 4 }),
    ("pouch", Item { value: 30, bag_slots: 2 }),
    ("old_ring", gear(100, ["left", "right"])),
    ("ring", gear(100, ["left", "right"])),
    ("royal_ring", gear(100, ["left", "right"], min_level: 20)),
    ("amulet", gear(100, ["neck"])),
  ])
}

pub fn stack(item: Str, count: StackSize = 1) -> Stack { Stack { item, count } }

pub fn bag(item: Str, take contents: List<Stack>) -> Stack { Stack { item, contents } }

pub fn carrying(backpack_slots: SlotCount, take backpack: List<Stack>) -> Inventory {
  Inventory { level: 10, backpack_slots, backpack }
}

// Each piece of gear is a slot and an item. The backpack is empty.
pub fn wearing(
  take worn: List<(Text, Text)>,
  level: Level = 10,
  slots: SlotCount = 2,
) -> Inventory {
  Inventory { level, backpack_slots: slots, worn: Map.of_pairs(worn) }
}

// That many pouches, each inside the last, around the stacks.
pub fn nested(pouches: Int, take stacks: List<Stack>) -> List<Stack> {
  if pouches == 0 { stacks } else { [bag("pouch", nested(pouches - 1, stacks))] }
}

pub fn recipe(
  batch: BatchSize,
  item: Str,
  count: BatchSize,
  coins_per_leftover: Price = 0,
) -> Recipe {
  Recipe { batch, gives: Product { item, count }, coins_per_leftover }
}

fn any_stacks(edit rng: random.Rng, slots: Int, depth: Int) -> List<Stack> {
  var stacks = List<Stack>()
  for _ in 0..min(slots, rng.below(slots + 3)) {
    at = rng.below(catalog().size)
    (id, item) = (copy catalog().key_at(at), copy catalog().value_at(at))
    contents = any_stacks(edit rng, if depth < 8 { item.bag_slots } else { 0 }, depth + 1)
    stacks.push(Stack { item: id, count: 1 + rng.below(item.stack_limit), contents })
  }

  stacks
}

pub fn any_inventory(edit rng: random.Rng) -> Inventory {
  slots = rng.below(10)
  var owner = carrying(slots, any_stacks(edit rng, slots, 0))
  owner.coins = rng.below(100)
  for slot in ["left", "right"] {
    if rng.below(3) > 0 {
      owner.worn[slot] = if rng.below(2) == 0 { "ring" } else { "old_ring" }
    }
  }

  for id, _ in catalog() {
    if rng.below(4) == 0 { owner.chest.add(id, rng.below(60)) }
  }

  owner
}

// Any item may become any other, so bags turn into herbs and herbs into bags.
pub fn any_recipes(edit rng: random.Rng) -> Recipes {
  var ids = catalog().keys(), recipes = Map<Text, Recipe>()
  rng.shuffle(edit ids)
  retired = 1 + rng.below(ids.size - 1)
  for id in ids[..retired] {
    product = ids[retired + rng.below(ids.size - retired)]
    recipes[id] = recipe(1 + rng.below(3), product, 1 + rng.below(3), rng.below(40))
    if rng.below(5) == 0 { recipes[id].gives = none }
  }

  recipes
}

// A model keeps one entry for every single item, and knows nothing of stacks or bags.
fn singles_in(stacks: [Stack]) -> List<Text> {
  stacks.flat_map(each => List.filled(each.count, copy each.item) + singles_in(each.contents))
}

pub fn singles(owner: Inventory) -> List<Text> {
  var all = owner.worn.values() + singles_in(owner.backpack)
  for item, count in owner.chest.counts { all.grow_by(count, copy item) }
  all.sorted()
}
