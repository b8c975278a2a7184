// Rolling a migration back, on the stored data. As in a portion, a character's inventory, their
// receipt and the rollback's place are saved together or not at all. state/order.stet explains
// which migration can be rolled back.
part proofs/rollbacks

import error
import json { Json }
import ./decision { Decision, is_due }
import ./items { Catalog }
import ./payout { undoes }
import ./portions { PortionSize, max_portion_work, stacks_of, work_to_roll_back }
import ./proofs/terms { has_same_other_receipts }
import ./recipes { Recipes }
import ./state {
  Character, Migration, Original, Progress, Receipt, Rollback, State, one_catalog_decides,
}
import ./validity { is_valid }

pub data Counts is Json {
  restored: Int = 0,
  reversed: Int = 0,
  stands: Int = 0,
  untouched: Int = 0,
}

fn Counts.total(self) -> Int { @restored + @reversed + @stands + @untouched }

fn Counts.add(edit self, rollback: Rollback) {
  match rollback {
    :restored => @restored += 1
    :reversed => @reversed += 1
    :stands => @stands += 1
    :untouched => @untouched += 1
  }
}

// Deals with the next receipts in order of character id. The first call also brings the old items
// out of retirement.
pub fn roll_back(edit state: State, id: Str, size: PortionSize) -> Counts {
  claim succeeds
    == ((old state).migrations.row(id) is some(was)
      and was.progress is not :draft
      and (old state).current is some(current)
      and (id == current or (old state).started_after(id, current)))

  // It's never taken once a later migration has converted anyone.
  claim every later: Text {
    if succeeds and is_valid(old state) and (old state).started_after(later, id) {
      (old state).is_void(later)
    }
  }

  claim if succeeds { returns_if_void(old state, state, id) }
  claim if succeeds { retreats(old state, state, id) }
  claim if succeeds {
    rolls_back_those_passed(old state, state, id, (old state).catalog())
  }

  claim if succeeds and is_valid(old state) { reinstates(old state, state, id) }
  claim if succeeds and is_valid(old state) { is_valid(state) }

  var migration = migration_to_roll_back(state, id)
  if migration.progress is :rolled_back { return Counts {} }

  (catalog, waiting) = (state.catalog(), next_receipts(state, id, migration.progress, size + 1))
  if not migration.progress.rollback_has_begun() { reinstate(edit state, id, migration.recipes) }
  counts = roll_back_each(edit state, id, waiting.first_items(size), catalog)

  done = counts.total()
  migration.progress = if done == waiting.size {
    :rolled_back
  } else {
    :rolling_back(waiting[done - 1])
  }

  state.migrations.put(id, migration)
  prove if is_valid(old state) { is_valid(state) } by {
    rollback_keeps_valid(old state, state, id, (old state).catalog())
  }

  state.return_if_void(id)
  counts
}

// Counts what a rollback would do with the receipts that it has yet to reach.
pub fn count_remaining(state: State, id: Str) -> Counts {
  _ = migration_to_roll_back(state, id)
  catalog = state.catalog()
  var counts = Counts {}
  for row in state.receipts.all().under(id) {
    (character_id, receipt) = (row.key().1, row.value())
    if receipt.rollback is not none { continue }
    character = state.characters.get(character_id) else panic("a character is never removed")
    original = state.original_of(id, character_id)
    counts.add(Decision.of(receipt, character, original, catalog).rollback())
  }

  counts
}

// A migration can't be tried, committed or reviewed once its rollback has begun.
pub fn check_not_begun(state: State, id: Str) {
  if state.rollback_has_begun(id) {
    fail error.conflict("the migration's rollback has begun", code: "rolled_back")
  }
}

fn migration_to_roll_back(state: State, id: Str) -> Migration {
  migration = error.found(state.migrations.get(id))
  if migration.progress is :draft or not state.is_current_or_later(id) {
    fail error.conflict("only the last migration to start can be rolled back", code: "not_last")
  }

  migration
}

// The first characters whose receipts a rollback hasn't reached, up to `most` of them.
fn next_receipts(state: State, id: Str, progress: Progress, most: Int) -> List<Text> {
  proved require progress is not :rolled_back
  claim every each in result {
    state.receipts.row((id, each)) is not none and not progress.rollback_has_passed(each)
  }

  claim every i in 1..result.size { result[i - 1] < result[i] }
  claim result.size <= max(most, 0)
  claim every each: Text {
    if state.receipts.row((id, each)) is not none and not progress.rollback_has_passed(each) {
      result.has(each) or (result.size >= most and every listed in result { listed < each })
    }
  }

  keys = if progress is :rolling_back(last) {
    state.receipts.all().under(id).after((id, last)).limit(most).keys()
  } else {
    state.receipts.all().under(id).limit(most).keys()
  }

  prove every key in keys { key.0 == id }
  prove every i in 1..keys.size { keys[i - 1] < keys[i] }
  prove every i in 1..keys.size { keys[i - 1].1 < keys[i].1 }
  keys.map(key => copy key.1)
}

// An old item that an earlier migration retired stays so.
fn reinstate(edit state: State, id: Str, recipes: Recipes) {
  claim identical(state, State { ..old state, retired: state.retired })
  claim every item: Text {
    was = (old state).retired.row(item)
    state.retired.row(item) == if recipes.has(item) and was == id { none } else { was }
  }

  for old_item, _ in recipes {
    if state.retired.get(old_item) == id { state.retired.remove(old_item) }
  }
}

// Deals with these characters in turn, until it has done a portion's work.
fn roll_back_each(edit state: State, id: Str, ids: [Text], catalog: Catalog) -> Counts {
  proved require every i in 1..ids.size { ids[i - 1] < ids[i] }
  claim min(1, ids.size) <= result.total() <= ids.size
  claim rolls_back_just(old state, state, id, ids[..result.total()], catalog)

  // It goes no further once it has read, or saved, a portion's worth of stacks.
  claim result.total() <= 1
    or (stacks_of(old state, ids[..result.total() - 1]) < max_portion_work
      and stacks_of(state, ids[..result.total() - 1]) < max_portion_work)

  var counts = Counts {}, work = 0
  for done, character_id in ids {
    invariant counts.total() == done
    invariant rolls_back_just(old state, state, id, ids[..done], catalog)
    invariant stacks_of(old state, ids[..done]) <= work < max_portion_work
    invariant stacks_of(state, ids[..done]) <= work

    receipt = state.receipts.get((id, character_id)) else panic("its key was just listed")
    character = state.characters.get(character_id) else panic("a character is never removed")
    original = state.original_of(id, character_id)
    decision = Decision.of(receipt, character, original, catalog)
    work += work_to_roll_back(receipt, character, original, decision)
    (rollback, short_of) = (decision.rollback(), decision.short_of())
    counts.add(rollback)

    state.receipts.put((id, character_id), Receipt { ..receipt, rollback, short_of })
    if take decision is :restored(after) | :reversal(:reversed(after)) {
      state.characters.put(character_id, character.with_inventory(after))
    }

    if work >= max_portion_work { break }
  }

  counts
}
