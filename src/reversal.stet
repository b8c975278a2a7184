// Decision a conversion in an inventory that has changed since.
import json { Json }
import ./inventory {
  Inventory, Stack, all_fit, all_shallow, all_sound, can_wear, held_in, stacks_in,
}
import ./items { Catalog, Coins, known }
import ./packing
import ./payout { Payout, undoes }
import ./tally { Tally }

// What a character was given and no longer owns.
pub data Shortfall is Json { coins: Coins = 0, items: Map<Text, Size> = Map() }

pub fn Shortfall.is_empty(self) -> Bool { @coins == 0 and @items.is_empty() }

pub type Reversal =
  | reversed(Inventory)
  | short(Shortfall)
  | too_rich  // The result would have too many items or too much value to save.

pub spec fn owns_all_given(owner: Inventory, payout: Payout) -> Bool {
  owner.coins >= payout.paid() and every item: Text { owner.held(item) >= payout.gave(item) }
}

// Whether this lists just what the owner was given and lacks.
pub spec fn Shortfall.is_true_of(self, owner: Inventory, payout: Payout) -> Bool {
  @coins == max(payout.paid() - owner.coins, 0) and every item: Text {
    lacking = payout.gave(item) - owner.held(item)
    if lacking > 0 {
      @items.get(item) is some(count) and count == lacking
    } else {
      not @items.has(item)
    }
  }
}

// `once_worn` is what they wore before the conversion.
pub fn judge(
  owner: Inventory,
  payout: Payout,
  once_worn: Map<Text, Text>,
  catalog: Catalog,
) -> Reversal {
  claim (result is :short(_)) == not owns_all_given(owner, payout)
  claim if result is :short(shortfall) { shortfall.is_true_of(owner, payout) }
  claim if result is not :short(_) {
    (result is :too_rich)
      == take_back(owner, payout, once_worn, catalog).is_over_wealth_limits(catalog)
  }

  claim if result is :reversed(after) {
    identical(after, take_back(owner, payout, once_worn, catalog)) and undoes(payout, owner, after)
  }

  // A result that the store refused would stop the rollback for good.
  claim if owner.is_sound(catalog) and result is :reversed(after) { after.may_be_saved(catalog) }

  shortfall = shortfall_of(owner, payout)
  if not shortfall.is_empty() { return :short(shortfall) }

  after = take_back(owner, payout, once_worn, catalog)
  if after.is_too_rich(catalog) { :too_rich } else { :reversed(after) }
}

fn shortfall_of(owner: Inventory, payout: Payout) -> Shortfall {
  claim result.is_true_of(owner, payout)
  claim result.is_empty() == owns_all_given(owner, payout)

  owned = owner.tally()
  var missing = Map<Text, Size>()
  for item, count in payout.new_items().counts {
    if count > owned.of(item) { missing[item] = count - owned.of(item) }
  }

  Shortfall { coins: max(payout.coins() - owner.coins, 0), items: missing }
}

// Takes back what was given, and returns the old items.
fn take_back(
  owner: Inventory,
  payout: Payout,
  once_worn: Map<Text, Text>,
  catalog: Catalog,
) -> Inventory {
  proved require owns_all_given(owner, payout)
  claim undoes(payout, owner, result)
  claim result.level == owner.level and result.backpack_slots == owner.backpack_slots
  claim if owner.is_sound(catalog) { result.is_sound(catalog) }

  // Items are taken from the shelf first, and it only gets what there's no room to carry.
  claim every item: Text {
    left = max(owner.chest.of(item) - payout.gave(item), 0)
    result.chest.of(item) >= left
      and if owner.is_sound(catalog) and result.chest.of(item) > left {
        packing.has_no_room(result, item, catalog)
      }
  }

  // Gear is only taken if there's too little of it on the shelf and in the backpack.
  claim every slot, id in owner.worn {
    result.worn.get(slot) == id
      or payout.gave(id) > owner.chest.of(id) + held_in(owner.backpack, id)
  }

  // Nothing goes on but an old item, in the slot that it had.
  claim every slot, id in result.worn {
    owner.worn.get(slot) == id or (once_worn.get(slot) == id and payout.took(id) > 0)
  }

  old_items = payout.old_items()
  var after = copy owner, due = payout.new_items(), loose = Tally {}
  after.coins -= payout.coins()
  take_shelved(edit after.chest, edit due)
  after.backpack = take_carried(owner.backpack, edit due, edit loose)
  prove every item: Text {
    due.of(item) == max(payout.gave(item) - owner.chest.of(item) - held_in(owner.backpack, item), 0)
  }

  // The slots that had old items are emptied first, so that those can go back on.
  old_gear = once_worn.filter((_, id) => old_items.of(id) > 0)
  after.worn = take_worn(after.worn, Set.of(old_gear.keys()), edit due)
  after.worn = take_worn(after.worn, Set.of(after.worn.keys()), edit due)
  prove every item: Text { due.of(item) == 0 } by {
    prove if due.of(item) > 0 { after.worn.values().count(each => each == item) == 0 }
  }

  prove every item: Text {
    after.held(item) + loose.of(item) == owner.held(item) - payout.gave(item)
  }

  prove every slot, id in after.worn { owner.worn.get(slot) == id }
  prove every slot, id in old_gear { once_worn.get(slot) == id and payout.took(id) > 0 }
  prove every slot, id in owner.worn {
    after.worn.get(slot) == id or payout.gave(id) > owner.chest.of(id) + held_in(owner.backpack, id)
  }

  prove if owner.is_sound(catalog) { after.is_sound(catalog) }

  loose.add_all(old_items)
  wear_again(edit after, old_gear, edit loose, catalog)
  packing.stow(edit after, loose, catalog)
  after
}

fn take_shelved(edit chest: Tally, edit due: Tally) {
  claim every item: Text {
    taken = min((old chest).of(item), (old due).of(item))
    chest.of(item) == (old chest).of(item) - taken and due.of(item) == (old due).of(item) - taken
  }

  items = due.counts.keys()
  for done, item in items {
    invariant every each: Text {
      taken = if items[..done].has(each) {
        min((old chest).of(each), (old due).of(each))
      } else {
        0
      }

      chest.of(each) == (old chest).of(each) - taken and due.of(each) == (old due).of(each) - taken
    }

    _ = due.withdraw(item, chest.withdraw(item, due.of(item)))
  }
}

// Takes what's due, from the last stack to the first, and returns the stacks that are left. What
// was in a bag that's taken becomes loose.
fn take_carried(stacks: [Stack], edit due: Tally, edit loose: Tally) -> List<Stack> {
  claim every item: Text {
    due.of(item) == max((old due).of(item) - held_in(stacks, item), 0)
  }

  claim every item: Text {
    held_in(result, item) + loose.of(item) - due.of(item)
      == held_in(stacks, item) + (old loose).of(item) - (old due).of(item)
  }

  claim every catalog: Catalog {
    if all_sound(stacks, catalog) { all_sound(result, catalog) }
  }

  claim result.size <= stacks.size and stacks_in(result) <= stacks_in(stacks)
  claim every depth: Size {
    if all_shallow(stacks, depth) { all_shallow(result, depth) }
  }

  var left = List<Stack>()
  for at, stack in reverse stacks {
    invariant stacks_in(left) <= stacks_in(stacks[at..])
    invariant every catalog: Catalog {
      if all_sound(stacks, catalog) { all_sound(left, catalog) }
    }

    invariant every depth: Size {
      if all_shallow(stacks, depth) { all_shallow(left, depth) }
    }

    var contents = take_carried(stack.contents, edit due, edit loose)
    count = stack.count - due.withdraw(stack.item, stack.count)
    if count > 0 {
      left.push(Stack { item: stack.item, count, contents })
    } else {
      packing.spill(edit contents, 0, edit loose)
    }
  }

  left.reverse()
  left
}

// Takes what's due from these slots, and returns the gear that's left.
fn take_worn(worn: Map<Text, Text>, slots: Set<Text>, edit due: Tally) -> Map<Text, Text> {
  claim every item: Text {
    result.values().count(each => each == item) - due.of(item)
      == worn.values().count(each => each == item) - (old due).of(item)
  }

  claim every item: Text { due.of(item) <= (old due).of(item) }
  claim every slot, id in result {
    worn.get(slot) == id and (not slots.has(slot) or due.of(id) == 0)
  }

  claim every slot, id in worn { result.has(slot) or (old due).of(id) > 0 }

  var left = Map<Text, Text>()
  for done in 0..worn.size {
    invariant every i in done..worn.size { not left.has(worn.key_at(i)) }
    invariant every item: Text {
      left.values().count(each => each == item) - due.of(item)
        == worn.values()[..done].count(each => each == item) - (old due).of(item)
    }

    (slot, id) = (worn.key_at(done), worn.value_at(done))
    if not slots.has(slot) or due.withdraw(id, 1) == 0 { left[slot] = id }
  }

  left
}

// Puts each piece of loose gear back in its slot, if that's empty and it still fits.
fn wear_again(edit owner: Inventory, gear: Map<Text, Text>, edit loose: Tally, catalog: Catalog) {
  claim identical(owner, Inventory { ..old owner, worn: owner.worn })
  claim every item: Text {
    owner.held(item) + loose.of(item) == (old owner).held(item) + (old loose).of(item)
  }

  claim if (old owner).is_sound(catalog) { owner.is_sound(catalog) }
  claim every slot, id in (old owner).worn { owner.worn.get(slot) == id }
  claim every slot, id in owner.worn {
    (old owner).worn.get(slot) == id
      or (gear.get(slot) == id and can_wear(id, slot, owner.level, catalog))
  }

  for slot, id in gear {
    if owner.worn.has(slot) or not known(catalog, id).fits(slot, owner.level) { continue }
    if loose.withdraw(id, 1) == 1 { owner.worn[slot] = id }
  }
}
