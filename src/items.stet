// What the game's items are: their worth, how they stack, and whether they're bags or gear.
import json { Json }

// The name of an item, a character, a player or a gear slot.
pub type Id = Text
  where 1 <= it.size <= 100
      and it.bytes.all(byte => byte >= ' ' and byte != '/')
      and it != "."
      and it != "..", "must have 1 to 100 bytes, with no slash or control character"

// The server refuses a path that has DEL, or dots that a proxy might take for a folder, or a part
// that's just U+FFFD. This isn't part of `Id`, since rows that were saved without it still have to
// load.
pub fn fits_in_path(id: Id) -> Bool {
  id != "\u{fffd}"
    and not id.has(0x7f)
    and not id.split_in(ascii_set(";\\")).any(part => part is "." | "..")
}

pub type Coins = Int where it >= 0
pub type Price = Int where 0 <= it <= 1_000_000_000
pub type StackSize = Int where 1 <= it <= 1_000_000
pub type SlotCount = Int where 0 <= it <= 1_000
pub type Level = Int where 0 <= it <= 1_000_000
pub type GearSlots = List<Id> where 1 <= it.size <= 20, "must have 1 to 20 slots"

// Gear can be worn in any one of its slots, as a ring can on either hand.
pub data Gear is Json { slots: GearSlots, min_level: Level = 0 }

// An item is a bag if it has any `bag_slots`.
pub data Item is Json {
  value: Price,
  stack_limit: StackSize = 1,
  bag_slots: SlotCount = 0,
  gear: Gear? = none,
} where bag_slots == 0 or (stack_limit == 1 and gear is none), "a bag can't be stacked or worn"

pub type Catalog = Map<Text, Item>

pub fn Item.fits(self, slot: Str, level: Level) -> Bool {
  @gear is some(gear) and gear.min_level <= level and gear.slots.any(each => each == slot)
}

// Looks up an item of an inventory or a recipe that has been checked. Items are never removed.
pub fn known(catalog: Catalog, id: Str) -> read Item {
  catalog.get(id) else panic("a checked item is in the catalog")
}

pub spec fn price_of(catalog: Catalog, id: Text) -> Int {
  if catalog.get(id) is some(item) { item.value } else { 0 }
}
