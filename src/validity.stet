// What's true of the stored data as a whole. `State.rules` proves that every change keeps it so.
import ./inventory { Inventory }
import ./payout { undoes }
import ./recipes { Recipes }
import ./state { State }

pub spec fn is_valid(state: State) -> Bool {
  keeps_every_limit(state)
    and leaves_nobody_behind(state)
    and has_no_receipts_ahead(state)
    and has_retired_old_items(state)
    and has_one_open(state)
    and gives_nothing_retired(state)
    and retires_nothing_else(state)
    and has_rolled_back_those_passed(state)
    and has_true_originals(state)
    and took_retired_items_from_keepers(state)
    and has_numbered_starts(state)
    and returns_only_past_void(state)
}

pub proof fn new_state_is_valid() { claim is_valid(State {}) }

pub spec fn keeps_every_limit(state: State) -> Bool {
  every id: Text {
    if state.characters.row(id) is some(character) { state.accepts(character.inventory) }
  }
}

pub spec fn has_no_old_items(owner: Inventory, recipes: Recipes) -> Bool {
  every item: Text {
    if recipes.has(item) { owner.held(item) == 0 }
  }
}

// Everyone whom a migration has passed has none of its old items, then or ever after, unless their
// receipt says that they're held or that a producer let them keep those. That ends with its
// rollback.
pub spec fn leaves_nobody_behind(state: State) -> Bool {
  every id: Text {
    every character: Text {
      if state.migrations.row(id) is some(migration)
          and state.characters.row(character) is some(passed)
          and migration.progress.has_passed(character) {
        has_no_old_items(passed.inventory, migration.recipes)
          or state.receipts.row((id, character))?.outcome is some(:held | :kept)
      }
    }
  }
}

// A migration only has receipts for those whom it has passed, so it never comes to someone who has
// been dealt with. Once its rollback has begun, it comes to nobody.
pub spec fn has_no_receipts_ahead(state: State) -> Bool {
  every id: Text {
    every character: Text {
      if state.receipts.row((id, character)) is not none {
        state.characters.row(character) is not none
          and state.migrations.row(id) is some(migration)
          and (migration.progress.has_passed(character) or migration.progress.rollback_has_begun())
      }
    }
  }
}

// The migration is current, or was when another started, and so may be again.
pub spec fn is_in_line(state: State, id: Text) -> Bool {
  state.current == id or any later: Text { state.starts.row(later)?.previous == id }
}

// Rolling a migration back can't free an item that an earlier one still needs retired.
pub spec fn has_retired_old_items(state: State) -> Bool {
  every id: Text {
    every item: Text {
      if state.migrations.row(id) is some(migration)
          and migration.progress.is_in_force()
          and migration.recipes.has(item) {
        state.retired.row(item) is some(first)
          and (first == id or state.started_after(id, first) or not is_in_line(state, first))
      }
    }
  }
}

pub spec fn retires_nothing_else(state: State) -> Bool {
  every item: Text {
    if state.retired.row(item) is some(id) {
      state.migrations.row(id) is some(migration)
        and migration.progress.is_in_force()
        and migration.recipes.has(item)
    }
  }
}

// Only the current migration has anyone left to visit, to review or to roll back.
pub spec fn has_one_open(state: State) -> Bool {
  (every id: Text {
    if state.migrations.row(id)?.progress is some(:reached(_) | :rolling_back(_)) {
      state.current == id
    }
  })
    and every id: Text {
      every character: Text {
        if state.receipts.row((id, character))?.outcome == :held {
          state.current == id or state.migrations.row(id)?.progress == :rolled_back
        }
      }
    }
}

// No conversion that's still to come can hand out a retired item. Only a later migration can have
// retired a product, and those after the current one are void.
pub spec fn gives_nothing_retired(state: State) -> Bool {
  (if state.current is some(current) {
    state.migrations.row(current) is some(migration) and state.can_give_all(migration.recipes)
  })
    and every id: Text {
      if is_in_line(state, id) {
        state.migrations.row(id) is some(migration)
          and migration.progress is not :draft
          and every _, recipe in migration.recipes {
            if recipe.gives is some(product) and state.retired.row(product.item) is some(later) {
              state.started_after(later, id)
            }
          }
      }
    }
}

// A rollback has dealt with just the receipts that it has passed, so it comes to each one once.
pub spec fn has_rolled_back_those_passed(state: State) -> Bool {
  every id: Text {
    every character: Text {
      if state.receipts.row((id, character)) is some(receipt)
          and state.migrations.row(id) is some(migration) {
        (receipt.rollback is not none) == migration.progress.rollback_has_passed(character)
      }
    }
  }
}

// An original may be saved again. Until its character changes, doing so undoes just the payout on
// their receipt.
pub spec fn has_true_originals(state: State) -> Bool {
  every id: Text {
    if state.originals.row(id) is some(original) {
      state.accepts(original.inventory)
        and state.characters.row(id) is some(character)
        and state.receipts.row((original.migration, id)) is some(receipt)
        and receipt.outcome.is_conversion()
        and receipt.payout() is some(payout)
        and original.converted_version <= character.version
        and if original.converted_version == character.version {
          undoes(payout, character.inventory, original.inventory)
        }
    }
  }
}

// If a migration took an earlier one's old item from a character, they had been let keep it. So a
// rollback can return it without undoing the earlier migration's work.
pub spec fn took_retired_items_from_keepers(state: State) -> Bool {
  every id: Text {
    every earlier: Text {
      every character: Text {
        every item: Text {
          if is_in_line(state, id)
              and earlier != id
              and not state.started_after(earlier, id)
              and state.migrations.row(earlier) is some(migration)
              and migration.progress.is_in_force()
              and migration.recipes.has(item)
              and state.receipts.row((id, character)) is some(receipt)
              and receipt.outcome.is_conversion()
              and receipt.payout() is some(payout)
              and payout.took(item) > 0 {
            state.receipts.row((earlier, character))?.outcome == :kept
          }
        }
      }
    }
  }
}

// So the next migration to start counts as coming after all the others.
pub spec fn has_numbered_starts(state: State) -> Bool {
  every id: Text {
    if state.starts.row(id) is some(start) {
      1 <= start.number <= state.starts.size()
        and state.migrations.row(id) is some(migration)
        and migration.progress is not :draft
    }
  }
}

// Every migration that started after the current one is void. So is every one between a migration
// and its `previous`. So a rollback never undoes a migration once a later one has converted anyone.
pub spec fn returns_only_past_void(state: State) -> Bool {
  (every id: Text {
    if state.current is some(current) and state.started_after(id, current) { state.is_void(id) }
  })
    and every id: Text {
      every other: Text {
        if state.starts.row(id)?.previous is some(previous)
            and other != id
            and state.started_after(other, previous)
            and not state.started_after(other, id) {
          state.is_void(other)
        }
      }
    }
}
