// Committing a migration, on the stored data. Each portion is one change, so a character's new
// inventory, their receipt and the migration's place are saved together or not at all.
part proofs/commits

import error
import json { Json }
import ./drafts
import ./inventory { Inventory }
import ./items { Catalog }
import ./portions { PortionSize, max_portion_work, stacks_of, work_to_convert }
import ./proofs/terms { has_same_other_receipts, keeps_originals }
import ./recipes { Recipes }
import ./replies { about }
import ./rollbacks
import ./state {
  Character, Migration, Original, Progress, Receipt, Start, State, one_catalog_decides,
  original_is_borne_out, receipt_is_borne_out,
}
import ./validity { is_valid }
import ./verdict { Verdict }

pub data Portion is Json { visited: Int = 0, converted: Int = 0, held: Int = 0 }

// Commits the next characters in order of id. The first portion also retires the old items, so no
// character can gain one behind the migration's back.
pub fn commit_portion(edit state: State, id: Str, size: PortionSize, now: Moment) -> Portion {
  claim if (old state).migrations.row(id) is some(was) and was.progress.is_in_force() { succeeds }
  claim if succeeds {
    starts_if_draft(old state, state, id)
      and advances(old state, state, id)
      and keeps_originals(old state, state, id)
  }

  claim if succeeds { keeps_receipts_and_players(old state, state) }
  claim if succeeds and is_valid(old state) {
    visits_those_passed(old state, state, id, (old state).catalog())
  }

  claim if succeeds and is_valid(old state) { is_valid(state) } by {
    portion_keeps_valid(old state, state, id, (old state).catalog())
  }

  claim every each: Text {
    if succeeds and is_valid(old state) { records_visit(old state, state, id, each) }
  } by {
    if succeeds and is_valid(old state) {
      portion_records_visit(old state, state, id, each, (old state).catalog())
    }
  }

  rollbacks.check_not_begun(state, id)
  var migration = error.found(state.migrations.get(id))
  if migration.progress is :visited_all { return Portion {} }

  (catalog, waiting) = (state.catalog(), next_characters(state, migration.progress, size + 1))
  if migration.progress is :draft { start(edit state, id, migration.recipes) }
  portion = visit_each(edit state, id, migration, waiting.first_items(size), catalog, now)

  is_finished = portion.visited == waiting.size
  migration.progress = if is_finished {
    :visited_all
  } else {
    :reached(waiting[portion.visited - 1])
  }

  state.migrations.put(id, migration)
  portion
}

// Visits these characters in turn, until it has done a portion's work.
fn visit_each(
  edit state: State,
  id: Str,
  migration: Migration,
  ids: [Text],
  catalog: Catalog,
  now: Moment,
) -> Portion {
  proved require every i in 1..ids.size { ids[i - 1] < ids[i] }
  claim min(1, ids.size) <= result.visited <= ids.size
  claim visits(old state, state, id, migration, ids[..result.visited], catalog)
  claim keeps_receipts_and_players(old state, state)

  // It goes no further once it has read, or saved, a portion's worth of stacks.
  claim result.visited <= 1
    or (stacks_of(old state, ids[..result.visited - 1]) < max_portion_work
      and stacks_of(state, ids[..result.visited - 1]) < max_portion_work)

  var portion = Portion {}, work = 0
  for done, character_id in ids {
    invariant portion.visited == done
    invariant visits(old state, state, id, migration, ids[..done], catalog)
    invariant keeps_receipts_and_players(old state, state)
    invariant stacks_of(old state, ids[..done]) <= work < max_portion_work
    invariant stacks_of(state, ids[..done]) <= work

    character = state.characters.get(character_id) else panic("its key was just listed")
    judged = verdict.judge(character.inventory, migration.recipes, migration.allowed_loss, catalog)
    work += work_to_convert(character.inventory, judged)
    receipt = carry_out(edit state, id, character_id, character, judged, now)
    portion.visited += 1
    if receipt is some(issued) {
      if issued.outcome is :held { portion.held += 1 } else { portion.converted += 1 }
      state.receipts.insert((id, character_id), issued)
    }

    if work >= max_portion_work { break }
  }

  portion
}

// The first characters that a migration hasn't passed, up to `most` of them.
fn next_characters(state: State, progress: Progress, most: Int) -> List<Text> {
  proved require not progress.rollback_has_begun()
  claim every id in result {
    state.characters.row(id) is not none and not progress.has_passed(id)
  }

  claim every i in 1..result.size { result[i - 1] < result[i] }
  claim result.size <= max(most, 0)
  claim every id: Text {
    if state.characters.row(id) is not none and not progress.has_passed(id) {
      result.has(id) or (result.size >= most and every listed in result { listed < id })
    }
  }

  match progress {
    :draft => state.characters.all().limit(most).keys()
    :reached(last) => state.characters.all().after(last).limit(most).keys()
    :visited_all | :rolling_back(_) | :rolled_back => []
  }
}

// One runs at a time, or a late conversion could hand out what the next migration has retired.
fn start(edit state: State, id: Str, recipes: Recipes) {
  claim if succeeds { starts(old state, state, id, recipes) }
  claim identical(state, State {
    ..old state,
    retired: state.retired,
    current: state.current,
    starts: state.starts,
  })

  if state.open_migration() is some(open) {
    fail about(error.conflict("another migration isn't done", code: "migration_open"), open)
  }

  drafts.check_items(state, recipes)
  for old_item, _ in recipes {
    if not state.retired.has(old_item) { state.retired.insert(old_item, id) }
  }

  state.make_current(id)
}

// Converts the character or holds them, and returns their receipt if they have any old items.
fn carry_out(
  edit state: State,
  migration: Str,
  id: Str,
  character: Character,
  judged: Verdict,
  now: Moment,
) -> Receipt? {
  claim if identical((old state).characters.row(id), some(character)) {
    state.characters.row(id) is some(saved)
      and carries_out(judged, character, saved, result)
      and keeps_originals(old state, state, migration)
  }

  claim identical(state, State {
    ..old state,
    characters: state.characters,
    originals: state.originals,
  })

  claim every other: Text {
    other == id or identical(state.characters.row(other), (old state).characters.row(other))
  }

  match judged {
    :unaffected => none
    :allowed(change) => {
      save_converted(edit state, migration, id, character, change.after)
      Receipt { outcome: :converted, report: change.report, at: now }
    }
    :loses_too_much(change) => Receipt { outcome: :held, report: change.report, at: now }
    :too_rich => Receipt { outcome: :held, report: none, at: now }
  }
}

// Keeps the inventory that's replaced, in case the migration is rolled back.
pub fn save_converted(
  edit state: State,
  migration: Str,
  id: Str,
  was: Character,
  after: Inventory,
) {
  now = was.with_inventory(after)
  original = Original { migration, converted_version: now.version, inventory: was.inventory }
  state.originals.put(id, original)
  state.characters.put(id, now)
}
