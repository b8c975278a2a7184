// Putting loose items into a backpack and the bags inside it, and emptying a bag again.
import ./inventory {
  Inventory, Stack, all_sound, all_shallow, count_stacks, held_in, max_nesting, max_stacks,
  stacks_in,
}
import ./items { Catalog, known }
import ./tally { Tally }

// No stack of this item is under its limit, in this stack or at any depth inside it.
spec fn is_topped_up(stack: Stack, id: Text, catalog: Catalog) -> Bool {
  (stack.item != id or (catalog.get(id) is some(item) and stack.count >= item.stack_limit))
    and every inner in stack.contents { is_topped_up(inner, id, catalog) }
}

spec fn all_topped_up(stacks: [Stack], id: Text, catalog: Catalog) -> Bool {
  every stack in stacks { is_topped_up(stack, id, catalog) }
}

// Neither this stack nor any inside it has a free slot, unless it's too deep to hold anything.
spec fn is_packed(stack: Stack, depth: Int, catalog: Catalog) -> Bool {
  depth >= max_nesting
    or (catalog.get(stack.item) is some(item)
      and stack.contents.size >= item.bag_slots
      and every inner in stack.contents { is_packed(inner, depth + 1, catalog) })
}

spec fn all_packed(stacks: [Stack], depth: Int, catalog: Catalog) -> Bool {
  every stack in stacks { is_packed(stack, depth, catalog) }
}

// One more of this item could neither join a stack nor start one.
pub spec fn has_no_room(owner: Inventory, id: Text, catalog: Catalog) -> Bool {
  all_topped_up(owner.backpack, id, catalog)
    and (stacks_in(owner.backpack) >= max_stacks
      or (owner.backpack.size >= owner.backpack_slots and all_packed(owner.backpack, 0, catalog)))
}

// Carries as much as there's room for, and puts the rest in the chest.
pub fn stow(edit owner: Inventory, take loose: Tally, catalog: Catalog) {
  claim every item: Text {
    owner.held(item) == (old owner).held(item) + (old loose).of(item)
  }

  claim if (old owner).is_sound(catalog) { owner.is_sound(catalog) }
  claim identical(owner, Inventory { ..old owner, backpack: owner.backpack, chest: owner.chest })

  // Nothing leaves the chest, and it only gets what was loose and has no room.
  claim every item: Text {
    0 <= owner.chest.of(item) - (old owner).chest.of(item) <= (old loose).of(item)
  }

  claim every item: Text {
    if (old owner).is_sound(catalog) and owner.chest.of(item) > (old owner).chest.of(item) {
      has_no_room(owner, item, catalog)
    }
  }

  top_up(edit owner.backpack, edit loose, catalog)

  var spare_stacks = max_stacks - count_stacks(owner.backpack)
  order = packing_order(loose, catalog)
  for done, id in order {
    // Whatever is still loose has yet to have its turn, and has no stack to join.
    invariant every item: Text {
      if loose.of(item) > 0 {
        all_topped_up(owner.backpack, item, catalog) and order[done..].has(item)
      }
    }

    fill(edit owner.backpack, owner.backpack_slots, 0, id, edit loose, edit spare_stacks, catalog)
    if loose.of(id) > 0 { break }  // There's no free slot left.
  }

  owner.chest.add_all(loose)
}

// Bags go first, since they make room for the rest. Then the most valuable items get the slots.
fn packing_order(loose: Tally, catalog: Catalog) -> List<Text> {
  claim every item: Text {
    if loose.of(item) > 0 { result.has(item) }
  }

  loose.counts.keys().sorted_by(id => {
    item = known(catalog, id)
    (-item.bag_slots, -item.value, id[..])
  })
}

// Moves loose items onto these stacks and those inside them, up to their limits.
pub fn top_up(edit stacks: List<Stack>, edit loose: Tally, catalog: Catalog) {
  claim every item: Text {
    held_in(stacks, item) + loose.of(item) == held_in(old stacks, item) + (old loose).of(item)
  }

  claim if all_sound(old stacks, catalog) { all_sound(stacks, catalog) }
  claim every item: Text { loose.of(item) <= (old loose).of(item) }
  claim every item: Text {
    if loose.of(item) > 0 { all_topped_up(stacks, item, catalog) }
  }

  claim stacks.size == (old stacks).size and stacks_in(stacks) == stacks_in(old stacks)
  claim every depth: Size {
    if all_shallow(old stacks, depth) { all_shallow(stacks, depth) }
  }

  for done, edit stack in stacks {
    // What's loose only shrinks, so a stack that was topped up while some was left is still full.
    invariant every item: Text {
      if loose.of(item) > 0 {
        every i in 0..done { is_topped_up(stacks[i], item, catalog) }
      }
    }

    stack.count += loose.withdraw(stack.item, known(catalog, stack.item).stack_limit - stack.count)

    // allow(may-not-terminate): it walks down bags, which are nested at most `max_nesting` deep.
    top_up(edit stack.contents, edit loose, catalog)
  }
}

// Makes new stacks of one loose item in a container's free slots, and then in its bags' slots.
// `depth` is the number of bags around `stacks`.
fn fill(
  edit stacks: List<Stack>,
  slots: Int,
  depth: Size,
  id: Str,
  edit loose: Tally,
  edit spare_stacks: Int,
  catalog: Catalog,
) {
  claim every item: Text {
    held_in(stacks, item) + loose.of(item) == held_in(old stacks, item) + (old loose).of(item)
  }

  claim if all_sound(old stacks, catalog) { all_sound(stacks, catalog) }
  claim if (old stacks).size <= slots { stacks.size <= slots }
  claim if depth <= max_nesting and all_shallow(old stacks, depth) { all_shallow(stacks, depth) }
  claim stacks_in(stacks) + spare_stacks == stacks_in(old stacks) + old spare_stacks
  claim if old spare_stacks >= 0 { spare_stacks >= 0 }
  claim every item: Text { loose.of(item) <= (old loose).of(item) }
  claim spare_stacks <= old spare_stacks
  claim every item: Text {
    if loose.of(item) > 0 and all_topped_up(old stacks, item, catalog) {
      all_topped_up(stacks, item, catalog)
    }
  }

  claim if loose.of(id) > 0 and spare_stacks > 0 and all_sound(old stacks, catalog) {
    stacks.size >= slots and all_packed(stacks, depth, catalog)
  }

  while stacks.size < slots and spare_stacks > 0 and loose.of(id) > 0 {
    stacks.push(Stack { item: id, count: loose.withdraw(id, known(catalog, id).stack_limit) })
    spare_stacks -= 1
  }

  if depth >= max_nesting or loose.of(id) == 0 { return }
  for edit stack in stacks {
    bag_slots = known(catalog, stack.item).bag_slots
    if bag_slots > 0 {
      // allow(may-not-terminate): `depth` goes up, and stops at `max_nesting`.
      fill(edit stack.contents, bag_slots, depth + 1, id, edit loose, edit spare_stacks, catalog)
    }
  }
}

// Makes loose whatever is past the first `slots` stacks. A bag among those is emptied too.
pub fn spill(edit stacks: List<Stack>, slots: Size, edit loose: Tally) {
  claim every item: Text {
    held_in(stacks, item) + loose.of(item) == held_in(old stacks, item) + (old loose).of(item)
  }

  claim stacks == (old stacks)[..min(slots, (old stacks).size)]
  claim stacks_in(stacks) <= stacks_in(old stacks)

  while stacks.size > slots {
    stacks[stacks.size - 1].add_to(edit loose)
    stacks.truncate(stacks.size - 1)
  }
}
