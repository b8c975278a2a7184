// Undoing a conversion in an inventory that has changed since.
import json { Json }
import ./conversion
import ./inventory { Inventory, Stack }
import ./items { Catalog, Coins, known }
import ./packing
import ./recipes { Exchange }
import ./tally { Tally }

// What a character was given and no longer owns.
pub data Shortfall is Json { coins: Coins = 0, items: Map<Text, Size> = Map() }

pub fn Shortfall.is_empty(self) -> Bool { @coins == 0 and @items.is_empty() }

pub type Reversal =
  | reversed(Inventory)
  | short(Shortfall)
  | too_rich  // The result would have too many items or too much value to save.

// `once_worn` is what they wore before these exchanges were made.
pub fn judge(
  owner: Inventory,
  exchanges: [Exchange],
  once_worn: Map<Text, Text>,
  catalog: Catalog,
) -> Reversal {
  trade = Trade.of(exchanges)
  shortfall = trade.shortfall(owner)
  if not shortfall.is_empty() { return :short(shortfall) }

  after = trade.undo(owner, once_worn, catalog)
  if after.is_too_rich(catalog) { :too_rich } else { :reversed(after) }
}

// A conversion's exchanges, added up. It took the old items, and gave the new ones and the coins.
pub data Trade { old_items: Tally = Tally {}, new_items: Tally = Tally {}, coins: Coins = 0 }

pub fn Trade.of(exchanges: [Exchange]) -> Trade {
  var trade = Trade {}
  for each in exchanges {
    trade.old_items.add(each.item, each.converted + each.compensated)
    if each.new_item is some(new_item) { trade.new_items.add(new_item, each.new_count) }
    trade.coins += each.coins
  }

  trade
}

// Whether `now` differs from `was` by just the old items' return, and the loss of what was given.
pub fn Trade.is_undone(self, was: Inventory, now: Inventory) -> Bool {
  var with_old = was.tally(), with_new = now.tally()
  with_old.add_all(@old_items)
  with_new.add_all(@new_items)
  now.coins == was.coins - @coins
    and with_old.counts.all((item, count) => with_new.of(item) == count)
    and with_new.counts.all((item, count) => with_old.of(item) == count)
}

fn Trade.shortfall(self, owner: Inventory) -> Shortfall {
  owned = owner.tally()
  var missing = Map<Text, Size>()
  for item, count in @new_items.counts {
    if count > owned.of(item) { missing[item] = count - owned.of(item) }
  }

  Shortfall { coins: max(@coins - owner.coins, 0), items: missing }
}

// Takes back what was given, which the owner has all of, and returns the old items.
fn Trade.undo(self, owner: Inventory, once_worn: Map<Text, Text>, catalog: Catalog) -> Inventory {
  var after = copy owner, due = copy @new_items, loose = Tally {}
  after.coins -= @coins
  take_shelved(edit after.chest, edit due)
  after.backpack = take_carried(owner.backpack, edit due, edit loose)

  // The slots that had old items are emptied first, so that those can go back on.
  old_gear = once_worn.filter((_, id) => @old_items.of(id) > 0)
  after.worn = take_worn(after.worn, Set.of(old_gear.keys()), edit due)
  after.worn = take_worn(after.worn, Set.of(after.worn.keys()), edit due)

  loose.add_all(@old_items)
  wear_again(edit after, old_gear, edit loose, catalog)
  packing.stow(edit after, loose, catalog)
  after
}

fn take_shelved(edit chest: Tally, edit due: Tally) {
  for item in due.counts.keys() { _ = due.withdraw(item, chest.withdraw(item, due.of(item))) }
}

// Takes what's due, from the last stack to the first, and returns the stacks that are left. What
// was in a bag that's taken becomes loose.
fn take_carried(stacks: [Stack], edit due: Tally, edit loose: Tally) -> List<Stack> {
  var left = List<Stack>()
  for stack in reverse stacks {
    var contents = take_carried(stack.contents, edit due, edit loose)
    count = stack.count - due.withdraw(stack.item, stack.count)
    if count > 0 {
      left.push(Stack { item: stack.item, count, contents })
    } else {
      conversion.spill(edit contents, 0, edit loose)
    }
  }

  left.reverse()
  left
}

// Takes what's due from these slots, and returns the gear that's left.
fn take_worn(worn: Map<Text, Text>, slots: Set<Text>, edit due: Tally) -> Map<Text, Text> {
  var left = Map<Text, Text>()
  for slot, id in worn {
    if not slots.has(slot) or due.withdraw(id, 1) == 0 { left[slot] = id }
  }

  left
}

// Puts each piece of loose gear back in its slot, if that's empty and it still fits.
fn wear_again(edit owner: Inventory, gear: Map<Text, Text>, edit loose: Tally, catalog: Catalog) {
  for slot, id in gear {
    if owner.worn.has(slot) or not known(catalog, id).fits(slot, owner.level) { continue }
    if loose.withdraw(id, 1) == 1 { owner.worn[slot] = id }
  }
}
