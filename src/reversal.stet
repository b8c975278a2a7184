// Decision a conversion in an inventory that has changed since.
import json { Json }
import ./conversion
import ./inventory {
  Inventory, Stack, all_fit, all_shallow, all_sound, can_wear, held_in, stacks_in,
}
import ./items { Catalog, Coins, known }
import ./packing
import ./recipes { Exchange, given_by, taken_by }
import ./tally { Tally }

// What a character was given and no longer owns.
pub data Shortfall is Json { coins: Coins = 0, items: Map<Text, Size> = Map() }

pub fn Shortfall.is_empty(self) -> Bool { @coins == 0 and @items.is_empty() }

pub type Reversal =
  | reversed(Inventory)
  | short(Shortfall)
  | too_rich  // The result would have too many items or too much value to save.

spec fn coins_given(exchanges: [Exchange], extra_coins: Coins) -> Int {
  exchanges.sum(each => each.coins) + extra_coins
}

// In going from `was` to `now`, all the old items came back, and just what was given for them left.
// `extra_coins` is what an approval paid for them on top of the exchanges.
pub spec fn undoes(
  exchanges: [Exchange],
  extra_coins: Coins,
  was: Inventory,
  now: Inventory,
) -> Bool {
  now.coins == was.coins - coins_given(exchanges, extra_coins) and every item: Text {
    now.held(item) == was.held(item) + taken_by(exchanges, item) - given_by(exchanges, item)
  }
}

pub spec fn owns_all_given(owner: Inventory, exchanges: [Exchange], extra_coins: Coins) -> Bool {
  owner.coins >= coins_given(exchanges, extra_coins)
    and every item: Text { owner.held(item) >= given_by(exchanges, item) }
}

// Whether this lists just what the owner was given and lacks.
pub spec fn Shortfall.is_true_of(
  self,
  owner: Inventory,
  exchanges: [Exchange],
  extra_coins: Coins,
) -> Bool {
  @coins == max(coins_given(exchanges, extra_coins) - owner.coins, 0) and every item: Text {
    lacking = given_by(exchanges, item) - owner.held(item)
    if lacking > 0 {
      @items.get(item) is some(count) and count == lacking
    } else {
      not @items.has(item)
    }
  }
}

// `once_worn` is what they wore before these exchanges were made.
pub fn judge(
  owner: Inventory,
  exchanges: [Exchange],
  extra_coins: Coins,
  once_worn: Map<Text, Text>,
  catalog: Catalog,
) -> Reversal {
  claim (result is :short(_)) == not owns_all_given(owner, exchanges, extra_coins)
  claim if result is :short(shortfall) { shortfall.is_true_of(owner, exchanges, extra_coins) }
  claim if result is not :short(_) {
    (result is :too_rich)
      == take_back(owner, exchanges, extra_coins, once_worn, catalog).is_over_wealth_limits(catalog)
  }

  claim if result is :reversed(after) {
    identical(after, take_back(owner, exchanges, extra_coins, once_worn, catalog))
      and undoes(exchanges, extra_coins, owner, after)
  }

  // A result that the store refused would stop the rollback for good.
  claim if owner.is_sound(catalog) and result is :reversed(after) { after.may_be_saved(catalog) }

  shortfall = shortfall_of(owner, exchanges, extra_coins)
  if not shortfall.is_empty() { return :short(shortfall) }

  after = take_back(owner, exchanges, extra_coins, once_worn, catalog)
  if after.is_too_rich(catalog) { :too_rich } else { :reversed(after) }
}

// A whole conversion, added up. It took the old items, and gave the new ones and the coins.
data Trade { old_items: Tally = Tally {}, new_items: Tally = Tally {}, coins: Coins = 0 }

fn Trade.of(exchanges: [Exchange], extra_coins: Coins) -> Trade {
  claim result.coins == coins_given(exchanges, extra_coins)
  claim every item: Text { result.old_items.of(item) == taken_by(exchanges, item) }
  claim every item: Text { result.new_items.of(item) == given_by(exchanges, item) }

  var trade = Trade { coins: extra_coins }
  for each in exchanges {
    trade.old_items.add(each.item, each.converted + each.compensated)
    if each.new_item is some(new_item) { trade.new_items.add(new_item, each.new_count) }
    trade.coins += each.coins
  }

  trade
}

// Whether `now` differs from `was` by just the old items' return, and the loss of what was given.
pub fn undoes_by_tally(
  exchanges: [Exchange],
  extra_coins: Coins,
  was: Inventory,
  now: Inventory,
) -> Bool {
  claim result == undoes(exchanges, extra_coins, was, now)

  trade = Trade.of(exchanges, extra_coins)
  var with_old = was.tally(), with_new = now.tally()
  with_old.add_all(trade.old_items)
  with_new.add_all(trade.new_items)
  now.coins == was.coins - trade.coins
    and with_old.counts.all((item, count) => with_new.of(item) == count)
    and with_new.counts.all((item, count) => with_old.of(item) == count)
}

fn shortfall_of(owner: Inventory, exchanges: [Exchange], extra_coins: Coins) -> Shortfall {
  claim result.is_true_of(owner, exchanges, extra_coins)
  claim result.is_empty() == owns_all_given(owner, exchanges, extra_coins)

  (trade, owned) = (Trade.of(exchanges, extra_coins), owner.tally())
  var missing = Map<Text, Size>()
  for item, count in trade.new_items.counts {
    if count > owned.of(item) { missing[item] = count - owned.of(item) }
  }

  Shortfall { coins: max(trade.coins - owner.coins, 0), items: missing }
}

// Takes back what was given, and returns the old items.
fn take_back(
  owner: Inventory,
  exchanges: [Exchange],
  extra_coins: Coins,
  once_worn: Map<Text, Text>,
  catalog: Catalog,
) -> Inventory {
  proved require owns_all_given(owner, exchanges, extra_coins)
  claim undoes(exchanges, extra_coins, owner, result)
  claim result.level == owner.level and result.backpack_slots == owner.backpack_slots
  claim if owner.is_sound(catalog) { result.is_sound(catalog) }

  // Items are taken from the shelf first, and it only gets what there's no room to carry.
  claim every item: Text {
    left = max(owner.chest.of(item) - given_by(exchanges, item), 0)
    result.chest.of(item) >= left
      and if owner.is_sound(catalog) and result.chest.of(item) > left {
        packing.has_no_room(result, item, catalog)
      }
  }

  // Gear is only taken if there's too little of it on the shelf and in the backpack.
  claim every slot, id in owner.worn {
    result.worn.get(slot) == id
      or given_by(exchanges, id) > owner.chest.of(id) + held_in(owner.backpack, id)
  }

  // Nothing goes on but an old item, in the slot that it had.
  claim every slot, id in result.worn {
    owner.worn.get(slot) == id or (once_worn.get(slot) == id and taken_by(exchanges, id) > 0)
  }

  trade = Trade.of(exchanges, extra_coins)
  var after = copy owner, due = copy trade.new_items, loose = Tally {}
  after.coins -= trade.coins
  take_shelved(edit after.chest, edit due)
  after.backpack = take_carried(owner.backpack, edit due, edit loose)
  prove every item: Text {
    due.of(item)
      == max(given_by(exchanges, item) - owner.chest.of(item) - held_in(owner.backpack, item), 0)
  }

  // The slots that had old items are emptied first, so that those can go back on.
  old_gear = once_worn.filter((_, id) => trade.old_items.of(id) > 0)
  after.worn = take_worn(after.worn, Set.of(old_gear.keys()), edit due)
  after.worn = take_worn(after.worn, Set.of(after.worn.keys()), edit due)
  prove every item: Text { due.of(item) == 0 } by {
    prove if due.of(item) > 0 { after.worn.values().count(each => each == item) == 0 }
  }

  prove every item: Text {
    after.held(item) + loose.of(item) == owner.held(item) - given_by(exchanges, item)
  }

  prove every slot, id in after.worn { owner.worn.get(slot) == id }
  prove every slot, id in old_gear { once_worn.get(slot) == id and taken_by(exchanges, id) > 0 }
  prove every slot, id in owner.worn {
    after.worn.get(slot) == id
      or given_by(exchanges, id) > owner.chest.of(id) + held_in(owner.backpack, id)
  }

  prove if owner.is_sound(catalog) { after.is_sound(catalog) }

  loose.add_all(trade.old_items)
  wear_again(edit after, old_gear, edit loose, catalog)
  packing.stow(edit after, loose, catalog)
  after
}

fn take_shelved(edit chest: Tally, edit due: Tally) {
  claim every item: Text {
    taken = min((old chest).of(item), (old due).of(item))
    chest.of(item) == (old chest).of(item) - taken and due.of(item) == (old due).of(item) - taken
  }

  items = due.counts.keys()
  for done, item in items {
    invariant every each: Text {
      taken = if items[..done].has(each) {
        min((old chest).of(each), (old due).of(each))
      } else {
        0
      }

      chest.of(each) == (old chest).of(each) - taken and due.of(each) == (old due).of(each) - taken
    }

    _ = due.withdraw(item, chest.withdraw(item, due.of(item)))
  }
}

// Takes what's due, from the last stack to the first, and returns the stacks that are left. What
// was in a bag that's taken becomes loose.
fn take_carried(stacks: [Stack], edit due: Tally, edit loose: Tally) -> List<Stack> {
  claim every item: Text {
    due.of(item) == max((old due).of(item) - held_in(stacks, item), 0)
  }

  claim every item: Text {
    held_in(result, item) + loose.of(item) - due.of(item)
      == held_in(stacks, item) + (old loose).of(item) - (old due).of(item)
  }

  claim every catalog: Catalog {
    if all_sound(stacks, catalog) { all_sound(result, catalog) }
  }

  claim result.size <= stacks.size and stacks_in(result) <= stacks_in(stacks)
  claim every depth: Size {
    if all_shallow(stacks, depth) { all_shallow(result, depth) }
  }

  var left = List<Stack>()
  for at, stack in reverse stacks {
    invariant stacks_in(left) <= stacks_in(stacks[at..])
    invariant every catalog: Catalog {
      if all_sound(stacks, catalog) { all_sound(left, catalog) }
    }

    invariant every depth: Size {
      if all_shallow(stacks, depth) { all_shallow(left, depth) }
    }

    var contents = take_carried(stack.contents, edit due, edit loose)
    count = stack.count - due.withdraw(stack.item, stack.count)
    if count > 0 {
      left.push(Stack { item: stack.item, count, contents })
    } else {
      conversion.spill(edit contents, 0, edit loose)
    }
  }

  left.reverse()
  left
}

// Takes what's due from these slots, and returns the gear that's left.
fn take_worn(worn: Map<Text, Text>, slots: Set<Text>, edit due: Tally) -> Map<Text, Text> {
  claim every item: Text {
    result.values().count(each => each == item) - due.of(item)
      == worn.values().count(each => each == item) - (old due).of(item)
  }

  claim every item: Text { due.of(item) <= (old due).of(item) }
  claim every slot, id in result {
    worn.get(slot) == id and (not slots.has(slot) or due.of(id) == 0)
  }

  claim every slot, id in worn { result.has(slot) or (old due).of(id) > 0 }

  var left = Map<Text, Text>()
  for done in 0..worn.size {
    invariant every i in done..worn.size { not left.has(worn.key_at(i)) }
    invariant every item: Text {
      left.values().count(each => each == item) - due.of(item)
        == worn.values()[..done].count(each => each == item) - (old due).of(item)
    }

    (slot, id) = (worn.key_at(done), worn.value_at(done))
    if not slots.has(slot) or due.withdraw(id, 1) == 0 { left[slot] = id }
  }

  left
}

// Puts each piece of loose gear back in its slot, if that's empty and it still fits.
fn wear_again(edit owner: Inventory, gear: Map<Text, Text>, edit loose: Tally, catalog: Catalog) {
  claim identical(owner, Inventory { ..old owner, worn: owner.worn })
  claim every item: Text {
    owner.held(item) + loose.of(item) == (old owner).held(item) + (old loose).of(item)
  }

  claim if (old owner).is_sound(catalog) { owner.is_sound(catalog) }
  claim every slot, id in (old owner).worn { owner.worn.get(slot) == id }
  claim every slot, id in owner.worn {
    (old owner).worn.get(slot) == id
      or (gear.get(slot) == id and can_wear(id, slot, owner.level, catalog))
  }

  for slot, id in gear {
    if owner.worn.has(slot) or not known(catalog, id).fits(slot, owner.level) { continue }
    if loose.withdraw(id, 1) == 1 { owner.worn[slot] = id }
  }
}
