// A small game that the tests share.
import ./inventory { Inventory, Stack }
import ./items { Catalog, Gear, GearSlots, Item, Level, Price, SlotCount, StackSize }
import ./recipes { BatchSize, Product, Recipe }

fn gear(value: Price, slots: GearSlots, min_level: Level = 0) -> Item {
  Item { value, gear: Gear { slots, min_level } }
}

pub fn catalog() -> Catalog {
  Map.of_pairs([
    ("old_herb", Item { value: 10, stack_limit: 50 }),
    ("herb", Item { value: 15, stack_limit: 20 }),
    ("stone", Item { value: 1, stack_limit: 5 }),
    ("old_sack", Item { value: 30, bag_slots: 4 }),
    ("pouch", Item { value: 30, bag_slots: 2 }),
    ("old_ring", gear(100, ["left", "right"])),
    ("ring", gear(100, ["left", "right"])),
    ("royal_ring", gear(100, ["left", "right"], min_level: 20)),
    ("amulet", gear(100, ["neck"])),
  ])
}

pub fn stack(item: Str, count: StackSize = 1) -> Stack { Stack { item, count } }

pub fn bag(item: Str, take contents: List<Stack>) -> Stack { Stack { item, contents } }

pub fn carrying(backpack_slots: SlotCount, take backpack: List<Stack>) -> Inventory {
  Inventory { level: 10, backpack_slots, backpack }
}

// That many pouches, each inside the last, around the stacks.
pub fn nested(pouches: Int, take stacks: List<Stack>) -> List<Stack> {
  if pouches == 0 { stacks } else { [bag("pouch", nested(pouches - 1, stacks))] }
}

pub fn recipe(
  batch: BatchSize,
  item: Str,
  count: BatchSize,
  coins_per_leftover: Price = 0,
) -> Recipe {
  Recipe { batch, gives: Product { item, count }, coins_per_leftover }
}
