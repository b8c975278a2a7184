// The changes that the game makes to characters, on the stored data.
import error
import ./inventory { Inventory, held_in }
import ./items { Catalog, fits_in_path }
import ./packing
import ./replies { about }
import ./state { Character, State, one_catalog_decides }
import ./tally { Tally }
import ./validity { is_valid }

// A trial reads them all in one request.
const max_characters = 200_000

// Saves what the game sent, whose `version` is the one that it loaded.
pub fn save(edit state: State, id: Str, sent: Character) -> Character {
  claim if succeeds {
    state.characters.row(id) is some(now)
      and identical(now, result)
      and state.characters.differs_only_at(old state.characters, id)
      and result.player == sent.player
      and result.version == sent.version + 1
      and identical(result.inventory, Inventory { ..sent.inventory, chest: result.inventory.chest })
  }

  // A save is made from the latest version, and leaves the chest alone.
  claim if succeeds {
    if (old state).characters.row(id) is some(was) {
      was.version == sent.version and identical(result.inventory.chest, was.inventory.chest)
    } else {
      sent.version == 0 and result.inventory.chest.counts.is_empty()
    }
  }

  // A save from the latest version is taken if it keeps the limits and gains nothing retired.
  claim if (old state).characters.row(id) is some(was) {
    kept = Inventory { ..sent.inventory, chest: was.inventory.chest }
    succeeds
      == (was.version == sent.version
        and was.player == sent.player
        and (old state).accepts(kept)
        and (old state).gains_nothing_retired(was.inventory, kept))
  }

  claim if succeeds and is_valid(old state) { is_valid(state) }

  was = state.characters.get(id)
  check_version(was, sent.version)
  if was is some(stored) and stored.player != sent.player {
    fail error.conflict("the character belongs to another player", code: "other_player")
  }

  if was is none and not fits_in_path(sent.player) {
    fail error.new(422, "no path could name that player's chest", code: "bad_player")
  }

  if was is none and state.characters.size() >= max_characters {
    fail error.conflict("there's room for {max_characters} characters", code: "too_many_characters")
  }

  inventory = Inventory { ..sent.inventory, chest: was?.inventory.chest else Tally {} }
  check_inventory(state, was?.inventory, inventory)
  saved = sent.with_inventory(inventory)
  state.characters.put(id, saved)
  saved
}

// A character who doesn't exist yet has version 0.
fn check_version(stored: Character?, loaded: Size) {
  if loaded != (stored?.version else 0) {
    fail error.conflict("load the character again, since it has changed", code: "stale_version")
  }
}

// Fails unless the inventory may be saved in place of `was`.
fn check_inventory(state: State, was: Inventory?, inventory: Inventory) {
  if state.flaw_in(inventory) is some(flaw) {
    fail about(error.new(422, "{flaw.problem.message}", code: "{flaw.problem}"), flaw.about)
  }

  if state.retired_gain(was, inventory) is some(item) {
    fail about(error.conflict("a character can't gain a retired item", code: "retired_item"), item)
  }
}

// The character has `taken` fewer of the item on their shelf, and `carried` more in their backpack.
// Nothing else of theirs has changed.
spec fn has_moved(was: Character, now: Character, item: Text, taken: Int, carried: Int) -> Bool {
  (before, after) = (was.inventory, now.inventory)
  now.player == was.player
    and identical(after, Inventory { ..before, backpack: after.backpack, chest: after.chest })
    and every each: Text {
      after.chest.of(each) == before.chest.of(each) - (if each == item { taken } else { 0 })
        and held_in(after.backpack, each)
          == held_in(before.backpack, each) + (if each == item { carried } else { 0 })
    }
}

// Moves items from a shelf of the player's chest to the character's backpack, if they all fit.
pub fn claim_from_chest(
  edit state: State,
  id: Str,
  version: Size,
  shelf: Str,
  item: Str,
  count: Size,
) -> Character {
  claim if succeeds {
    (old state).characters.row(id) is some(was)
      and state.characters.row(id) is some(now)
      and identical(now, result)
      and was.version == version
      and has_moved(was, now, item, if shelf == id { count } else { 0 }, count)
  }

  claim if succeeds and shelf != id {
    (old state).characters.row(shelf) is some(was)
      and state.characters.row(shelf) is some(now)
      and was.player == result.player
      and has_moved(was, now, item, count, 0)
  }

  claim every other: Text {
    if other != id and other != shelf {
      identical(state.characters.row(other), (old state).characters.row(other))
    }
  }

  claim if succeeds and is_valid(old state) { is_valid(state) }

  character = error.found(state.characters.get(id))
  check_version(character, version)
  var inventory = copy character.inventory
  catalog = state.catalog()
  if shelf == id {
    take_from_shelf(edit inventory, item, count)
  } else {
    sibling = state.characters.get(shelf) else fail no_such_shelf()
    if sibling.player != character.player { fail no_such_shelf() }
    var remaining = copy sibling.inventory
    take_from_shelf(edit remaining, item, count)
    prove if is_valid(state) { state.accepts(remaining) } by {
      one_catalog_decides(state, remaining, catalog)
    }

    state.characters.put(shelf, sibling.with_inventory(remaining))
  }

  var loose = Tally {}
  loose.add(item, count)
  shelved = inventory.chest.of(item)
  packing.stow(edit inventory, loose, catalog)
  overflow = inventory.chest.of(item) - shelved
  if overflow > 0 {
    fail error.conflict("there's only room for {count - overflow}", code: "no_room")
  }

  check_inventory(state, character.inventory, inventory)
  changed = character.with_inventory(inventory)
  state.characters.put(id, changed)
  changed
}

fn take_from_shelf(edit owner: Inventory, item: Str, count: Size) {
  claim every catalog: Catalog {
    if (old owner).may_be_saved(catalog) { owner.may_be_saved(catalog) }
  }

  there = owner.chest.withdraw(item, count)
  if there < count {
    fail error.conflict("that shelf only has {there}", code: "not_in_chest")
  }
}

fn no_such_shelf() -> error.Error {
  error.conflict("the player has no such shelf", code: "no_such_shelf")
}
