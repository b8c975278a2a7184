// Converting one inventory by a set of recipes.
import ./inventory {
  Inventory, Stack, all_fit, all_shallow, all_sound, can_wear, held_in, stacks_in,
}
import ./items { Catalog, Level, StackSize, known }
import ./packing
import ./recipes as recipe_book { Exchange, Recipes, given_by, taken_by }
import ./tally { Tally }

pub data Converted { inventory: Inventory, exchanges: List<Exchange> }

// The coins that the recipes owe for what this inventory holds.
pub spec fn coins_due(before: Inventory, recipes: Recipes) -> Int {
  recipes.entry_list().sum(each => each.value.pays(before.held(each.key)))
}

// How many of an item the recipes make from what this inventory holds.
pub spec fn items_due(before: Inventory, recipes: Recipes, item: Text) -> Int {
  recipes.entry_list().sum(each => each.value.makes(before.held(each.key), item))
}

// The exchanges follow the recipes, and account for every difference in items and coins.
pub spec fn explains(
  exchanges: [Exchange],
  before: Inventory,
  after: Inventory,
  recipes: Recipes,
) -> Bool {
  after.coins == before.coins + exchanges.sum(each => each.coins)
    and (every item: Text {
      after.held(item) == before.held(item) - taken_by(exchanges, item) + given_by(exchanges, item)
    })
    and every each in exchanges {
      before.held(each.item) > 0
        and recipes.get(each.item) is some(recipe)
        and each.follows(recipe, before.held(each.item))
    }
}

// What may be worn in place of this gear: itself if it isn't retired, or else its product.
spec fn heir_of(id: Text, recipes: Recipes) -> Text? {
  if recipes.get(id) is some(recipe) { recipe.gives?.item } else { id }
}

pub fn convert(before: Inventory, recipes: Recipes, catalog: Catalog) -> Converted {
  // Each item is either kept or exchanged, and all that it's exchanged for arrives.
  claim every item: Text {
    kept = if recipes.has(item) { 0 } else { before.held(item) }
    result.inventory.held(item) == kept + items_due(before, recipes, item)
  }

  claim every item, _ in recipes { result.inventory.held(item) == 0 }
  claim result.inventory.coins == before.coins + coins_due(before, recipes)
  claim explains(result.exchanges, before, result.inventory, recipes)
  claim result.inventory.level == before.level
    and result.inventory.backpack_slots == before.backpack_slots
  claim if before.is_sound(catalog) { result.inventory.is_sound(catalog) }

  // The chest keeps all but its retired items, and only gets what there's no room to carry.
  claim every item: Text {
    recipes.has(item) or result.inventory.chest.of(item) >= before.chest.of(item)
  }

  claim every item: Text {
    if before.is_sound(catalog) and result.inventory.chest.of(item) > before.chest.of(item) {
      packing.has_no_room(result.inventory, item, catalog)
    }
  }

  // Gear that isn't retired stays on, and nothing goes on but in the slot of what it replaces.
  claim every slot, id in before.worn { recipes.has(id) or result.inventory.worn.get(slot) == id }

  claim every slot, id in result.inventory.worn {
    before.worn.get(slot) is some(was) and heir_of(was, recipes) == id
  }

  // New gear that fits is only left off if all that was made of it is being worn.
  claim every slot, was in before.worn {
    if not result.inventory.worn.has(slot)
        and heir_of(was, recipes) is some(heir)
        and can_wear(heir, slot, before.level, catalog) {
      result.inventory.worn.values().count(each => each == heir)
        == before.worn.values().count(each => each == heir) + items_due(before, recipes, heir)
    }
  }

  proceeds = recipe_book.proceeds_of(before.tally(), recipes)
  prove every item: Text { proceeds.made.of(item) == items_due(before, recipes, item) }
  prove every item, _ in recipes { items_due(before, recipes, item) == 0 }
  var loose = copy proceeds.made, after = copy before
  after.coins += proceeds.coins
  after.chest = without_retired(before.chest, recipes)

  // New items are worn if they can be, then join stacks of their kind, and then take the old
  // items' slots.
  after.worn = replace_worn(before.worn, before.level, edit loose, recipes, catalog)
  prove every item: Text {
    if recipes.has(item) { loose.of(item) == 0 }
  }

  packing.top_up(edit after.backpack, edit loose, catalog)
  prove every item: Text {
    if recipes.has(item) { loose.of(item) == 0 }
  }

  after.backpack = replace_carried(after.backpack, edit loose, recipes, catalog)
  packing.stow(edit after, loose, catalog)
  Converted { inventory: after, exchanges: proceeds.exchanges }
}

fn without_retired(chest: Tally, recipes: Recipes) -> Tally {
  claim every item: Text {
    result.of(item) == if recipes.has(item) { 0 } else { chest.of(item) }
  }

  Tally { counts: chest.counts.filter((item, _) => not recipes.has(item)) }
}

// This gear is retired, and nothing that's loose can take its place.
spec fn has_no_heir(
  was: Text,
  slot: Text,
  level: Level,
  loose: Tally,
  recipes: Recipes,
  catalog: Catalog,
) -> Bool {
  recipes.has(was)
    and if heir_of(was, recipes) is some(heir) {
      loose.of(heir) == 0 or not can_wear(heir, slot, level, catalog)
    }
}

// Takes off retired gear, and puts its product on if one is loose and fits that slot.
fn replace_worn(
  worn: Map<Text, Text>,
  level: Level,
  edit loose: Tally,
  recipes: Recipes,
  catalog: Catalog,
) -> Map<Text, Text> {
  claim every item: Text {
    kept = if recipes.has(item) { 0 } else { worn.values().count(each => each == item) }
    result.values().count(each => each == item) + loose.of(item) == kept + (old loose).of(item)
  }

  claim if all_fit(worn, level, catalog) { all_fit(result, level, catalog) }
  claim every slot, id in result { worn.get(slot) is some(was) and heir_of(was, recipes) == id }
  claim every slot, was in worn {
    result.has(slot) or has_no_heir(was, slot, level, loose, recipes, catalog)
  }

  var replaced = Map<Text, Text>()
  for done in 0..worn.size {
    invariant every i in done..worn.size { not replaced.has(worn.key_at(i)) }
    invariant every item: Text {
      kept = if recipes.has(item) { 0 } else { worn.values()[..done].count(each => each == item) }
      replaced.values().count(each => each == item) + loose.of(item) == kept + (old loose).of(item)
    }

    invariant every i in 0..done {
      replaced.has(worn.key_at(i))
        or has_no_heir(worn.value_at(i), worn.key_at(i), level, loose, recipes, catalog)
    }

    (slot, id) = (worn.key_at(done), worn.value_at(done))
    match recipes.get(id) {
      none => replaced[slot] = id
      some(recipe) => {
        product = recipe.gives else continue
        if known(catalog, product.item).fits(slot, level) and loose.withdraw(product.item, 1) == 1 {
          replaced[slot] = product.item
        }
      }
    }
  }

  replaced
}

// Removes retired stacks, and gives each one's slot to its product if any is loose. What a retired
// bag held stays in the bag that replaces it, as far as it fits, and the rest becomes loose.
fn replace_carried(
  stacks: [Stack],
  edit loose: Tally,
  recipes: Recipes,
  catalog: Catalog,
) -> List<Stack> {
  claim every item: Text {
    kept = if recipes.has(item) { 0 } else { held_in(stacks, item) }
    held_in(result, item) + loose.of(item) == kept + (old loose).of(item)
  }

  claim if all_sound(stacks, catalog) { all_sound(result, catalog) }
  claim result.size <= stacks.size and stacks_in(result) <= stacks_in(stacks)
  claim every depth: Size {
    if all_shallow(stacks, depth) { all_shallow(result, depth) }
  }

  var replaced = List<Stack>()
  for done, stack in stacks {
    invariant stacks_in(replaced) <= stacks_in(stacks[..done])

    successor = successor_of(stack, edit loose, recipes, catalog)
    var contents = replace_carried(stack.contents, edit loose, recipes, catalog)
    match successor {
      none => packing.spill(edit contents, 0, edit loose)
      some((item, count)) => {
        packing.spill(edit contents, known(catalog, item).bag_slots, edit loose)
        replaced.push(Stack { item, count, contents })
      }
    }
  }

  replaced
}

// The item and the count that will be in this stack's slot, if it's to hold anything.
fn successor_of(
  stack: Stack,
  edit loose: Tally,
  recipes: Recipes,
  catalog: Catalog,
) -> (Text, StackSize)? {
  recipe = recipes.get(stack.item) else return (copy stack.item, stack.count)
  product = try recipe.gives
  count = loose.withdraw(product.item, known(catalog, product.item).stack_limit)
  if count == 0 { none } else { (copy product.item, count) }
}
