// The steps of a migration, on the stored data. Each is part of one change, so a character's new
// inventory, their receipt and the migration's place are saved together or not at all.
import error
import json { Json }
import server/saved_state { Tx }
import ./inventory { Inventory, count_stacks }
import ./items { Catalog, Coins }
import ./recipes { Recipes }
import ./replies { about }
import ./state { Character, Migration, Receipt, State }
import ./verdict

// Fails unless the recipes name only items in the catalog, and give none that's retired.
pub fn check_items(state: State, recipes: Recipes) {
  for old_item, recipe in recipes {
    check_known(state, old_item)
    product = recipe.gives else continue
    check_known(state, product.item)
    if state.retired.has(product.item) {
      fail about(
        error.conflict("a recipe gives a retired item", code: "retired_item"),
        product.item,
      )
    }
  }
}

fn check_known(state: State, item: Str) {
  if not state.items.has(item) {
    fail about(error.new(422, "that item isn't in the catalog", code: "unknown_item"), item)
  }
}

// Other writers wait for a portion, so one ends early once it has read about this many stacks.
const max_portion_work = 10_000

pub data Portion is Json { visited: Int = 0, converted: Int = 0, held: Int = 0 }

// Commits the next characters in order of id. The first portion also retires the old items, so no
// character can gain one behind the migration's back.
pub fn commit_portion(edit state: State, id: Str, size: Size, now: Moment) -> Portion {
  var migration = error.found(state.migrations.get(id)), portion = Portion {}, work = 0
  if migration.progress is :draft { start(edit state, id, migration.recipes) }

  waiting = match migration.progress {
    :draft => state.characters.all().limit(size + 1).keys()
    :reached(last) => state.characters.all().after(last).limit(size + 1).keys()
    :visited_all => return portion
  }

  catalog = state.catalog()
  for character_id in waiting.first_items(size) {
    character = state.characters.get(character_id) else panic("its key was just listed")
    work += work_in(character.inventory)
    receipt = visit(edit state, migration, character_id, character, catalog, now)
    portion.visited += 1
    if receipt is some(issued) {
      if issued.outcome is :held { portion.held += 1 } else { portion.converted += 1 }
      state.receipts.insert((id, character_id), issued)
    }

    if work >= max_portion_work { break }
  }

  is_last = portion.visited == waiting.size
  migration.progress = if is_last { :visited_all } else { :reached(waiting[portion.visited - 1]) }
  state.migrations.put(id, migration)
  portion
}

// One runs at a time, or a late conversion could hand out what the next migration has retired.
fn start(edit state: State, id: Str, recipes: Recipes) {
  if state.open_migration() is some(open) {
    fail about(error.conflict("another migration isn't done", code: "migration_open"), open)
  }

  check_items(state, recipes)
  for old_item, _ in recipes {
    if not state.retired.has(old_item) { state.retired.insert(old_item, id) }
  }

  state.last_started = id
}

fn work_in(inventory: Inventory) -> Int {
  count_stacks(inventory.backpack) + inventory.worn.size + inventory.chest.counts.size
}

// Converts the character or holds them, and returns their receipt if they have any old items.
fn visit(
  edit state: State,
  migration: Migration,
  id: Str,
  character: Character,
  catalog: Catalog,
  now: Moment,
) -> Receipt? {
  match verdict.judge(character.inventory, migration.recipes, migration.allowed_loss, catalog) {
    :unaffected => none
    :allowed(change) => {
      state.characters.put(id, character.with_inventory(change.after))
      Receipt { outcome: :converted, report: change.report, at: now }
    }
    :loses_too_much(change) => Receipt { outcome: :held, report: change.report, at: now }
    :too_rich => Receipt { outcome: :held, report: none, at: now }
  }
}

// Converts a held character. They may have played since they were held, so this works the loss out
// afresh, and refuses if it's more than the producer has accepted.
pub fn approve(
  edit state: State,
  tx: Tx,
  id: Str,
  character_id: Str,
  accepted_loss: Coins,
) -> Receipt {
  check_held(state, id, character_id)
  migration = state.migrations.get(id) else panic("a migration with receipts is never removed")
  character = state.characters.get(character_id) else panic("a character is never removed")
  var receipt = Receipt {
    outcome: :approved,
    report: none,
    at: tx.now,
    reviewer: tx.user_id,
    accepted_loss,
  }

  match verdict.judge(character.inventory, migration.recipes, accepted_loss, state.catalog()) {
    :unaffected => receipt.outcome = :nothing_left
    :allowed(change) => {
      state.characters.put(character_id, character.with_inventory(change.after))
      receipt.report = change.report
    }
    :loses_too_much(change) => {
      fail error.conflict("the character would lose {change.report.loss}", code: "loses_too_much")
    }
    :too_rich => fail error.conflict("the character would be too rich to save", code: "too_rich")
  }

  state.receipts.put((id, character_id), receipt)
  receipt
}

// Lets a held character keep their old items. A later migration can offer other terms for them.
pub fn keep(edit state: State, tx: Tx, id: Str, character_id: Str) -> Receipt {
  check_held(state, id, character_id)
  receipt = Receipt { outcome: :kept, report: none, at: tx.now, reviewer: tx.user_id }
  state.receipts.put((id, character_id), receipt)
  receipt
}

fn check_held(state: State, id: Str, character_id: Str) {
  if error.found(state.receipts.get((id, character_id))).outcome != :held {
    fail error.conflict("the character isn't held", code: "not_held")
  }
}
