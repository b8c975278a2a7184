// What's true of the stored data as a whole. `State.rules` proves that every change keeps it so.
import ./inventory { Inventory }
import ./recipes { Recipes }
import ./state { State }

pub spec fn is_valid(state: State) -> Bool {
  keeps_every_limit(state)
    and leaves_nobody_behind(state)
    and has_no_receipts_ahead(state)
    and has_retired_old_items(state)
    and has_one_open(state)
    and gives_nothing_retired(state)
}

pub proof fn new_state_is_valid() { claim is_valid(State {}) }

pub spec fn keeps_every_limit(state: State) -> Bool {
  every id: Text {
    if state.characters.row(id) is some(character) { state.accepts(character.inventory) }
  }
}

pub spec fn has_no_old_items(owner: Inventory, recipes: Recipes) -> Bool {
  every item: Text {
    if recipes.has(item) { owner.held(item) == 0 }
  }
}

// Everyone whom a migration has passed has none of its old items, then or ever after, unless their
// receipt says that they're held or that a producer let them keep those.
pub spec fn leaves_nobody_behind(state: State) -> Bool {
  every id: Text {
    every character: Text {
      if state.migrations.row(id) is some(migration)
          and state.characters.row(character) is some(passed)
          and migration.progress.has_passed(character) {
        has_no_old_items(passed.inventory, migration.recipes)
          or state.receipts.row((id, character))?.outcome is some(:held | :kept)
      }
    }
  }
}

// A migration only has receipts for those whom it has passed, so it never comes to someone who has
// been dealt with.
pub spec fn has_no_receipts_ahead(state: State) -> Bool {
  every id: Text {
    every character: Text {
      if state.receipts.row((id, character)) is not none {
        state.characters.row(character) is not none
          and state.migrations.row(id) is some(migration)
          and migration.progress.has_passed(character)
      }
    }
  }
}

pub spec fn has_retired_old_items(state: State) -> Bool {
  every id: Text {
    every item: Text {
      if state.migrations.row(id) is some(migration)
          and migration.progress is not :draft
          and migration.recipes.has(item) {
        state.retired.row(item) is not none
      }
    }
  }
}

// Only the last migration to start has anyone left to visit or to review.
pub spec fn has_one_open(state: State) -> Bool {
  (every id: Text {
    if state.migrations.row(id)?.progress is some(:reached(_)) { state.last_started == id }
  })
    and every id: Text {
      every character: Text {
        if state.receipts.row((id, character))?.outcome == :held { state.last_started == id }
      }
    }
}

// No conversion that's still to come can hand out a retired item.
pub spec fn gives_nothing_retired(state: State) -> Bool {
  if state.last_started is some(id) {
    state.migrations.row(id) is some(migration)
      and migration.progress is not :draft
      and state.can_give_all(migration.recipes)
  }
}
