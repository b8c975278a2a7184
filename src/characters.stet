// The changes that the game makes to characters, on the stored data.
import error
import ./inventory { Inventory }
import ./packing
import ./replies { about }
import ./state { Character, State }
import ./tally { Tally }

// A character who doesn't exist yet has version 0.
pub fn check_version(stored: Character?, loaded: Size) {
  if loaded != (stored?.version else 0) {
    fail error.conflict("load the character again, since it has changed", code: "stale_version")
  }
}

// Fails unless the inventory may be saved in place of `was`.
pub fn check_inventory(state: State, was: Inventory?, inventory: Inventory) {
  if state.flaw_in(inventory) is some(flaw) {
    fail about(error.new(422, "{flaw.problem.message}", code: "{flaw.problem}"), flaw.about)
  }

  if state.retired_gain(was, inventory) is some(item) {
    fail about(error.conflict("a character can't gain a retired item", code: "retired_item"), item)
  }
}

// Moves items from a shelf of the player's chest to the character's backpack, if they all fit.
pub fn claim_from_chest(
  edit state: State,
  id: Str,
  shelf: Str,
  item: Str,
  count: Size,
) -> Character {
  character = error.found(state.characters.get(id))
  var inventory = copy character.inventory
  if shelf == id {
    take_from_shelf(edit inventory, item, count)
  } else {
    sibling = state.characters.get(shelf) else fail no_such_shelf()
    if sibling.player != character.player { fail no_such_shelf() }
    var remaining = copy sibling.inventory
    take_from_shelf(edit remaining, item, count)
    state.characters.put(shelf, sibling.with_inventory(remaining))
  }

  var loose = Tally {}
  loose.add(item, count)
  shelved = inventory.chest.of(item)
  packing.stow(edit inventory, loose, state.catalog())
  overflow = inventory.chest.of(item) - shelved
  if overflow > 0 {
    fail error.conflict("there's only room for {count - overflow}", code: "no_room")
  }

  check_inventory(state, character.inventory, inventory)
  changed = character.with_inventory(inventory)
  state.characters.put(id, changed)
  changed
}

fn take_from_shelf(edit owner: Inventory, item: Str, count: Size) {
  there = owner.chest.withdraw(item, count)
  if there < count {
    fail error.conflict("that shelf only has {there}", code: "not_in_chest")
  }
}

fn no_such_shelf() -> error.Error {
  error.conflict("the player has no such shelf", code: "no_such_shelf")
}
