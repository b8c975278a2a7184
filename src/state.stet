// The stored data, and the rules that every change to it has to pass.
import server/saved_state { Tx }
import server/store
import ./inventory { Flaw, Inventory }
import ./items { Catalog, Id, Item }

// `version` goes up with every change, so that the game can't save over one that it hasn't seen.
pub data Character { player: Id, version: Size, inventory: Inventory }

pub type State {
  pub items: store.Table<Text, Item> = store.Table(),
  pub characters: store.Table<Text, Character> = store.Table(),
}

pub State is store.Tables

pub const database = saved_state.Database<State>.new()

// The part of the catalog that has these items.
pub fn State.catalog_of(self, ids: [Text]) -> Catalog { Map.of_pairs(@items.get_all(ids)) }

pub fn State.flaw_in(self, inventory: Inventory) -> Flaw? {
  inventory.flaw(@catalog_of(inventory.tally().counts.keys()))
}

pub State is saved_state.Stored {
  fn rules(before: State, after: State, edit tx: Tx) {
    // A new table won't compile until it's listed here.
    State { items, characters } = after

    // Saved inventories were checked against these, and trials were valued by them.
    tx.guard_rule("an item never changes", items.all_old_rows(before.items, _ => false))

    are_sound = characters.all_changes(before.characters, (_, _, now) => {
      now is some(character) and after.flaw_in(character.inventory) is none
    })

    tx.guard_rule("every inventory is sound", are_sound)

    are_newer = characters.all_changes(before.characters, (_, was, now) => {
      now?.version == (was?.version else 0) + 1
    })

    tx.guard_rule("each change to a character has the next version", are_newer)
  }
}
