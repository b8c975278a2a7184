// The stored data, and the rules that every change to it has to pass.
import server/saved_state { Tx }
import server/store
import ./inventory { Flaw, Inventory }
import ./items { Catalog, Coins, Id, Item }
import ./recipes { Recipes }

// `version` goes up with every change, so that the game can't save over one that it hasn't seen.
pub data Character { player: Id, version: Size, inventory: Inventory }

pub type Title = Text where 1 <= it.char_count() <= 200

pub data Migration { title: Title, designer: Text, allowed_loss: Coins, recipes: Recipes }

pub type State {
  pub items: store.Table<Text, Item> = store.Table(),
  pub characters: store.Table<Text, Character> = store.Table(),
  pub migrations: store.Table<Text, Migration> = store.Table(),
}

pub State is store.Tables

pub const database = saved_state.Database<State>.new()

pub fn State.catalog(self) -> Catalog { Map.of_pairs(@items.all().to_list()) }

// The part of the catalog that has these items.
pub fn State.catalog_of(self, ids: [Text]) -> Catalog { Map.of_pairs(@items.get_all(ids)) }

pub fn State.flaw_in(self, inventory: Inventory) -> Flaw? {
  inventory.flaw(@catalog_of(inventory.tally().counts.keys()))
}

pub State is saved_state.Stored {
  fn rules(before: State, after: State, edit tx: Tx) {
    // A new table won't compile until it's listed here.
    State { items, characters, migrations } = after

    // Saved inventories were checked against these, and trials were valued by them.
    tx.guard_rule("an item never changes", items.all_old_rows(before.items, _ => false))

    are_sound = characters.all_changes(before.characters, (_, _, now) => {
      now is some(character) and after.flaw_in(character.inventory) is none
    })

    tx.guard_rule("every inventory is sound", are_sound)

    are_newer = characters.all_changes(before.characters, (_, was, now) => {
      now?.version == (was?.version else 0) + 1
    })

    tx.guard_rule("each change to a character has the next version", are_newer)

    // So a producer commits just what they tried.
    have_same_terms = migrations.all_changes(before.migrations, (_, was, now) => {
      (some(old_terms), some(terms)) = (was, now) else return true
      terms.recipes == old_terms.recipes and terms.allowed_loss == old_terms.allowed_loss
    })

    tx.guard_rule("a migration's terms never change", have_same_terms)
  }
}
