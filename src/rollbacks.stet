// Rolling a migration back, on the stored data. As in a portion, a character's inventory, their
// receipt and the rollback's place are saved together or not at all.
import error
import json { Json }
import ./inventory { Inventory, max_stacks }
import ./items { Catalog }
import ./migrations { PortionSize, max_portion_work, work_in }
import ./recipes { Recipes }
import ./reversal { Shortfall }
import ./state { Character, Migration, Original, Progress, Receipt, Rollback, State }

pub data Counts is Json {
  restored: Int = 0,
  reversed: Int = 0,
  stands: Int = 0,
  untouched: Int = 0,
}

fn Counts.total(self) -> Int { @restored + @reversed + @stands + @untouched }

fn Counts.add(edit self, rollback: Rollback) {
  match rollback {
    :restored => @restored += 1
    :reversed => @reversed += 1
    :stands => @stands += 1
    :untouched => @untouched += 1
  }
}

// Deals with the next receipts in order of character id. The first call also brings the old items
// out of retirement.
pub fn roll_back(edit state: State, id: Str, size: PortionSize) -> Counts {
  var migration = migration_to_roll_back(state, id)
  if migration.progress is :rolled_back { return Counts {} }

  (catalog, waiting) = (state.catalog(), next_receipts(state, id, migration.progress, size + 1))
  if not migration.progress.is_undoing() { reinstate(edit state, id, migration.recipes) }
  counts = undo_each(edit state, id, waiting.first_items(size), catalog)

  done = counts.total()
  migration.progress = if done == waiting.size {
    :rolled_back
  } else {
    :rolling_back(waiting[done - 1])
  }

  state.migrations.put(id, migration)
  counts
}

// Counts what a rollback would do with the receipts that it has yet to reach.
pub fn forecast(state: State, id: Str) -> Counts {
  _ = migration_to_roll_back(state, id)
  catalog = state.catalog()
  var counts = Counts {}
  for row in state.receipts.all().under(id) {
    (character_id, receipt) = (row.key().1, row.value())
    if receipt.rollback is not none { continue }
    character = state.characters.get(character_id) else panic("a character is never removed")
    counts.add(
      Undoing.of(receipt, character, state.original_of(id, character_id), catalog).rollback
    )
  }

  counts
}

// A later migration may have converted what an earlier one gave, so only the last can be undone.
fn migration_to_roll_back(state: State, id: Str) -> Migration {
  migration = error.found(state.migrations.get(id))
  if state.last_started != id {
    fail error.conflict("only the last migration to start can be rolled back", code: "not_last")
  }

  migration
}

// The first characters whose receipts a rollback hasn't reached, up to `most` of them.
fn next_receipts(state: State, id: Str, progress: Progress, most: Int) -> List<Text> {
  keys = if progress is :rolling_back(last) {
    state.receipts.all().under(id).after((id, last)).limit(most).keys()
  } else {
    state.receipts.all().under(id).limit(most).keys()
  }

  keys.map(key => copy key.1)
}

// An old item that an earlier migration retired stays so.
fn reinstate(edit state: State, id: Str, recipes: Recipes) {
  for old_item, _ in recipes {
    if state.retired.get(old_item) == id { state.retired.remove(old_item) }
  }
}

// Deals with these characters in turn, until it has done a portion's work.
fn undo_each(edit state: State, id: Str, ids: [Text], catalog: Catalog) -> Counts {
  var counts = Counts {}, work = 0
  for character_id in ids {
    receipt = state.receipts.get((id, character_id)) else panic("its key was just listed")
    character = state.characters.get(character_id) else panic("a character is never removed")
    original = state.original_of(id, character_id)
    undoing = Undoing.of(receipt, character, original, catalog)
    work += work_of(receipt, character, original, undoing)
    counts.add(undoing.rollback)

    Undoing { rollback, after, short_of } = undoing
    state.receipts.put((id, character_id), Receipt { ..receipt, rollback, short_of })
    if after is some(inventory) {
      state.characters.put(character_id, character.with_inventory(inventory))
    }

    if work >= max_portion_work { break }
  }

  counts
}

// What a rollback does to one character. There's no `after` if nothing of theirs changes.
data Undoing { rollback: Rollback, after: Inventory? = none, short_of: Shortfall? = none }

fn Undoing.of(
  receipt: Receipt,
  character: Character,
  original: Original?,
  catalog: Catalog,
) -> Undoing {
  if not receipt.outcome.is_conversion() { return Undoing { rollback: :untouched } }
  if original is some(kept) and kept.converted_version == character.version {
    return Undoing { rollback: :restored, after: kept.inventory }
  }

  report = receipt.report else panic("a conversion has a report")
  once_worn = original?.inventory.worn else Map()
  match take reversal.judge(character.inventory, report.exchanges, once_worn, catalog) {
    :reversed(after) => Undoing { rollback: :reversed, after }
    :short(short_of) => Undoing { rollback: :stands, short_of }
    :too_rich => Undoing { rollback: :stands, short_of: Shortfall {} }
  }
}

// The largest thing that was read or made. A character may have sold all that they had, and their
// original and their receipt be as large as ever.
fn work_of(receipt: Receipt, character: Character, original: Original?, undoing: Undoing) -> Int {
  var work = work_in(character.inventory)
  if original is some(kept) { work = max(work, work_in(kept.inventory)) }
  if undoing.after is some(after) { work = max(work, work_in(after)) }
  if receipt.report is some(report) {
    work = max(work, max(report.exchanges.size, max(report.to_chest.size, report.unequipped.size)))
  }

  // A reversal that was too rich was thrown away, and may have been this large.
  if undoing.short_of?.is_empty() == true { max(work, max_stacks) } else { work }
}
