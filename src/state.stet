// The stored data, and the rules that every change to it has to pass.
import server/saved_state { Tx }
import server/store
import ./items { Item }

pub type State { pub items: store.Table<Text, Item> = store.Table() }
pub State is store.Tables

pub const database = saved_state.Database<State>.new()

pub State is saved_state.Stored {
  fn rules(before: State, after: State, edit tx: Tx) {
    // A new table won't compile until it's listed here.
    State { items } = after

    // Saved inventories were checked against these, and trials were valued by them.
    tx.guard_rule("an item never changes", items.all_old_rows(before.items, _ => false))
  }
}
