// What one character owns, and what makes that sound.
part proofs/inventory

import json { Json }
import ./items { Catalog, Coins, Level, SlotCount, StackSize, price_of }
import ./tally { Tally }

// These two bound the size of a save, and the work of converting it.
pub const max_stacks = 1_000
pub const max_nesting = 8  // A stack can be inside this many bags.

// These keep every total within an Int, even over all characters or after the most generous recipe.
const max_owned = 1_000_000_000
pub const max_worth = 1_000_000_000_000

// A stack takes one slot. Only a bag has contents.
pub data Stack is Json { item: Text, count: StackSize = 1, contents: List<Stack> = [] }

pub data Inventory {
  level: Level,
  backpack_slots: SlotCount,
  coins: Coins = 0,
  worn: Map<Text, Text> = Map(),  // an item for each gear slot that's in use
  backpack: List<Stack> = [],
  chest: Tally = Tally {},  // this character's shelf in their player's claim chest
}

// How many of an item the stack holds, at any depth.
pub spec fn Stack.held(self, item: Text) -> Int {
  claim result >= 0

  inside = @contents.sum(stack => stack.held(item))
  if @item == item { inside + @count } else { inside }
}

pub spec fn held_in(stacks: [Stack], item: Text) -> Int { stacks.sum(stack => stack.held(item)) }

// How many of an item the character owns: worn, carried or in the chest.
pub spec fn Inventory.held(self, item: Text) -> Int {
  @worn.values().count(each => each == item) + held_in(@backpack, item) + @chest.of(item)
}

pub spec fn Stack.value(self, catalog: Catalog) -> Int {
  @count * price_of(catalog, @item) + @contents.sum(stack => stack.value(catalog))
}

// The coins, and the price of all that's worn, carried or in the chest.
pub spec fn Inventory.value(self, catalog: Catalog) -> Int {
  @coins
    + @worn.values().sum(item => price_of(catalog, item))
    + @backpack.sum(stack => stack.value(catalog))
    + @chest.value(catalog)
}

pub spec fn Stack.item_count(self) -> Int { @count + @contents.sum(stack => stack.item_count()) }

pub spec fn Inventory.item_count(self) -> Int {
  @worn.size + @backpack.sum(stack => stack.item_count()) + @chest.counts.values().sum()
}

// No stack is over its limit, and no bag is overfull, at any depth.
pub spec fn Stack.is_sound(self, catalog: Catalog) -> Bool {
  catalog.get(@item) is some(item)
    and @count <= item.stack_limit
    and @contents.size <= item.bag_slots
    and every stack in @contents { stack.is_sound(catalog) }
}

pub spec fn all_sound(stacks: [Stack], catalog: Catalog) -> Bool {
  every stack in stacks { stack.is_sound(catalog) }
}

// `depth` is the number of bags around the stack.
pub spec fn Stack.is_shallow(self, depth: Int) -> Bool {
  depth <= max_nesting and every stack in @contents { stack.is_shallow(depth + 1) }
}

pub spec fn all_shallow(stacks: [Stack], depth: Int) -> Bool {
  every stack in stacks { stack.is_shallow(depth) }
}

// This stack, and those inside it at any depth.
pub spec fn Stack.stack_count(self) -> Int {
  claim result >= 1

  1 + @contents.sum(stack => stack.stack_count())
}

pub spec fn stacks_in(stacks: [Stack]) -> Int { stacks.sum(stack => stack.stack_count()) }

pub spec fn can_wear(id: Text, slot: Text, level: Level, catalog: Catalog) -> Bool {
  catalog.get(id) is some(item)
    and item.gear is some(gear)
    and gear.slots.any(each => each == slot)
    and level >= gear.min_level
}

pub spec fn all_fit(worn: Map<Text, Text>, level: Level, catalog: Catalog) -> Bool {
  every slot, id in worn { can_wear(id, slot, level, catalog) }
}

pub spec fn Inventory.is_sound(self, catalog: Catalog) -> Bool {
  @backpack.size <= @backpack_slots
    and all_sound(@backpack, catalog)
    and all_shallow(@backpack, 0)
    and stacks_in(@backpack) <= max_stacks
    and all_fit(@worn, @level, catalog)
}

pub spec fn Inventory.is_over_wealth_limits(self, catalog: Catalog) -> Bool {
  @item_count() > max_owned or @value(catalog) > max_worth
}

pub spec fn Inventory.may_be_saved(self, catalog: Catalog) -> Bool {
  @is_sound(catalog) and not @is_over_wealth_limits(catalog) and every item: Text {
    if @held(item) > 0 { catalog.has(item) }
  }
}

// Adds a stack, and all that's inside it, to a tally.
pub fn Stack.add_to(self, edit tally: Tally) {
  claim every item: Text { tally.of(item) == (old tally).of(item) + @held(item) }
  claim every catalog: Catalog {
    tally.value(catalog) == (old tally).value(catalog) + @value(catalog)
  }

  claim tally.counts.values().sum() == (old tally).counts.values().sum() + @item_count()

  tally.add(@item, @count)
  for stack in @contents { stack.add_to(edit tally) }
}

pub fn Inventory.tally(self) -> Tally {
  claim every item: Text { result.of(item) == @held(item) }
  claim every catalog: Catalog { @coins + result.value(catalog) == @value(catalog) }
  claim result.counts.values().sum() == @item_count()

  var owned = copy @chest
  for item in @worn.values() { owned.add(item, 1) }
  for stack in @backpack { stack.add_to(edit owned) }
  owned
}

pub fn Inventory.worth(self, catalog: Catalog) -> i128 {
  claim result == @value(catalog)

  @coins + @tally().worth(catalog)
}

pub fn Inventory.is_too_rich(self, catalog: Catalog) -> Bool {
  claim result == @is_over_wealth_limits(catalog)
  claim result or every item: Text {
    if @held(item) > 0 { catalog.has(item) }
  }

  @tally().total() > max_owned or @worth(catalog) > max_worth
}

pub fn count_stacks(stacks: [Stack]) -> Size {
  claim result == stacks_in(stacks)

  var count = 0
  for stack in stacks { count += 1 + count_stacks(stack.contents) }
  count
}

pub table Problem   | message: Literal {
  unknown_item      | "that item isn't in the catalog"
  over_stack_limit  | "that stack is over its limit"
  bag_overfull      | "that item holds more stacks than it has slots"
  nested_too_deep   | "that bag is nested too deeply to hold anything"
  does_not_fit      | "that item can't be worn in that slot at that level"
  backpack_overfull | "the backpack holds more stacks than it has slots"
  too_many_stacks   | "there are too many stacks"
  too_rich          | "there are too many items, or they're worth too much"
}

// `about` is the item at fault, or "backpack".
pub data Flaw { problem: Problem, about: Text }

// Returns the first thing that's wrong with the inventory.
pub fn Inventory.flaw(self, catalog: Catalog) -> Flaw? {
  claim (result is none) == @may_be_saved(catalog)

  if @backpack.size > @backpack_slots {
    return Flaw { problem: :backpack_overfull, about: "backpack" }
  }

  for stack in @backpack {
    if stack.flaw(0, catalog) is some(flaw) { return flaw }
  }

  for slot, id in @worn {
    item = catalog.get(id) else return Flaw { problem: :unknown_item, about: id }
    if not item.fits(slot, @level) { return Flaw { problem: :does_not_fit, about: id } }
  }

  if count_stacks(@backpack) > max_stacks {
    return Flaw { problem: :too_many_stacks, about: "backpack" }
  }

  if @is_too_rich(catalog) { return Flaw { problem: :too_rich, about: "backpack" } }
  none
}

// `depth` is the number of bags around the stack.
fn Stack.flaw(self, depth: Size, catalog: Catalog) -> Flaw? {
  claim if result is none { @is_sound(catalog) }
  claim if depth <= max_nesting {
    (result is none) == (@is_sound(catalog) and @is_shallow(depth))
  }

  item = catalog.get(@item) else return Flaw { problem: :unknown_item, about: @item }
  if @count > item.stack_limit { return Flaw { problem: :over_stack_limit, about: @item } }
  if @contents.size > item.bag_slots { return Flaw { problem: :bag_overfull, about: @item } }
  for stack in @contents {
    if depth >= max_nesting { return Flaw { problem: :nested_too_deep, about: @item } }
    if stack.flaw(depth + 1, catalog) is some(flaw) { return flaw }
  }

  none
}
