// The rules that every change to the stored data has to pass.
import server/saved_state { Tx }
import ./access { Role }
import ./inventory { Inventory, other_items_are_ignored }
import ./items { Catalog }
import ./recipes { Recipes }
import ./reversal { undoes_by_tally }
import ./state { Character, Original, Progress, Receipt, Start, State }
import ./tally { Tally }
import ./validity { has_no_old_items, is_valid }

pub inline fn check(before: State, after: State, edit tx: Tx) {
  // A new table won't compile until it's listed here.
  State { items, retired, characters, migrations, current, starts, receipts, originals } = after

  // Saved inventories were checked against these, and trials were valued by them.
  kept_items = tx.keeps_rule("an item never changes", items.all_old_rows(before.items, _ => false))
  proved require kept_items

  are_sound = characters.all_changes(before.characters, (_, _, now) => {
    now is some(character) and after.flaw_in(character.inventory) is none
  })

  tx.guard_rule("every inventory is sound", are_sound)

  are_newer = characters.all_changes(before.characters, (_, was, now) => {
    now?.version == (was?.version else 0) + 1
  })

  tx.guard_rule("each change to a character has the next version", are_newer)

  // So a producer commits just what they tried.
  have_same_terms = migrations.all_changes(before.migrations, (_, was, now) => {
    (some(old_terms), some(terms)) = (was, now) else return true
    terms.recipes == old_terms.recipes and terms.allowed_loss == old_terms.allowed_loss
  })

  kept_terms = tx.keeps_rule("a migration's terms never change", have_same_terms)
  proved require kept_terms

  go_forward = migrations.all_changes(before.migrations, (_, was, now) => {
    is_as_far(now?.progress else :draft, was?.progress else :draft)
  })

  kept_progress =
    tx.keeps_rule("a migration never goes back, and only a draft is removed", go_forward)
  proved require kept_progress

  is_start = current != before.current
    and current is some(started)
    and before.migrations.read(started, migration => migration.progress is :draft) == true
  moving = if is_start { current } else { before.current }
  only_one_moves = migrations.all_changes(before.migrations, (id, was, now) => {
    (now?.progress else :draft) == (was?.progress else :draft) or moving == id
  })

  is_one_open = only_one_moves and (not is_start or before.open_migration() is none)
  tx.guard_rule("one migration is open at a time", is_one_open)

  are_in_order = starts.all_changes(before.starts, (id, _, _) => is_start and current == id)
    and if is_start {
      records_start(before, after)
    } else {
      current == before.current or returns_to_previous(before, after)
    }

  tx.guard_rule("migrations start in order, and only a void one is passed over", are_in_order)

  is_by_designer = tx.role == Role.designer.code
  have_roles = items.all_changes(before.items, (_, _, _) => is_by_designer)
    and migrations.all_changes(before.migrations, (_, _, now) => {
      if now is none or now?.progress == :draft {
        is_by_designer
      } else {
        tx.role == Role.producer.code
      }
    })

  tx.guard_rule("a designer writes items and drafts, and a producer commits", have_roles)

  stay_retired = retired.all_changes(before.retired, (_, was, now) => {
    if was is some(migration) { now is none and after.rollback_has_begun(migration) } else { true }
  })

  kept_retired =
    tx.keeps_rule("an item stays retired, unless its migration is rolled back", stay_retired)
  proved require kept_retired

  gain_none = characters.all_changes(before.characters, (id, was, now) => {
    undoes_conversion(before, after, id)
      or (now is some(character)
        and after.retired_gain(was?.inventory, character.inventory) is none)
  })

  tx.guard_rule("only a rollback gives a character a retired item", gain_none)

  are_final = receipts.all_changes(before.receipts, (_, was, now) => {
    earlier = was else return true
    now is some(receipt) and (earlier.outcome == :held or repeats(receipt, earlier))
  })

  kept_receipts = tx.keeps_rule("a receipt is final unless it's a hold", are_final)
  proved require kept_receipts

  are_true = receipts.all_changes(before.receipts, ((migration, character), was, now) => {
    now?.rollback is not none
      or (now is some(receipt)
        and not after.rollback_has_begun(migration)
        and (was?.outcome == :held or (was is none and receipt.outcome is :converted | :held))
        and receipt_is_borne_out(receipt, before, after, migration, character))
  })

  are_producers = receipts.all_changes(before.receipts, (_, _, _) => tx.role == Role.producer.code)
  tx.guard_rule(
    "a receipt says what a producer's change did, within the allowed loss",
    are_true and are_producers,
  )

  are_undone_once = receipts.all_changes(before.receipts, ((migration, character), was, now) => {
    was?.rollback is none
      and (now?.rollback is none
        or (was is some(earlier)
          and now is some(receipt)
          and repeats(receipt, earlier)
          and rollback_is_borne_out(receipt, before, after, migration, character)))
  })

  tx.guard_rule("a rollback undoes a whole conversion or none of it, once", are_undone_once)

  are_originals = originals.all_changes(before.originals, (id, _, now) => {
    now is some(original) and original_is_borne_out(original, before, after, id)
  })

  have_originals = receipts.all_changes(before.receipts, ((migration, character), _, now) => {
    now?.outcome.is_conversion() != true
      or now?.rollback is not none
      or originals.read(character, original => original.migration == migration) == true
  })

  tx.guard_rule(
    "a conversion keeps the inventory that it replaced",
    are_originals and have_originals,
  )

  have_receipts = tx.role == Role.game.code
    or characters.all_changes(before.characters, (id, _, _) => {
      settles(before, after, id) or undoes_conversion(before, after, id)
    })

  tx.guard_rule("only the game changes a character without a new receipt", have_receipts)

  keep_players = characters.all_changes(before.characters, (_, was, now) => {
    was is none or now?.player == was?.player
  })

  kept_players = tx.keeps_rule("a character stays with their player", keep_players)
  proved require kept_players

  keep_chests = characters.all_changes(before.characters, (id, was, now) => {
    settles(before, after, id)
      or undoes_conversion(before, after, id)
      or (now is some(character)
        and only_claims(before, after, was?.inventory.chest else Tally {}, character))
  })

  tx.guard_rule(
    "a chest only changes by a conversion, a rollback or its player's claim",
    keep_chests,
  )

  if not tx.skips_proof {
    proved require if is_valid(before) { is_valid(after) }
    proved require if is_valid(before) { are_sound }
    proved require if is_valid(before) { is_one_open }
    proved require if is_valid(before) { are_in_order }
    proved require if is_valid(before) { gain_none }
    proved require if is_valid(before) { are_newer }
    proved require if is_valid(before) { are_true }
    proved require if is_valid(before) { are_undone_once }
    proved require if is_valid(before) { are_originals and have_originals }
  }
}

fn is_as_far(now: Progress, was: Progress) -> Bool {
  match (was, now) {
    (:draft, _) => not now.rollback_has_begun()
    (:reached(from), :reached(to)) | (:rolling_back(from), :rolling_back(to)) => from <= to
    (:reached(_) | :visited_all, :visited_all | :rolling_back(_)) | (_, :rolled_back) => true
    else => false
  }
}

// Whether the receipt says what `earlier` did, apart from any rollback.
fn repeats(receipt: Receipt, earlier: Receipt) -> Bool {
  receipt.outcome == earlier.outcome
    and receipt.report == earlier.report
    and receipt.at == earlier.at
    and receipt.reviewer == earlier.reviewer
    and receipt.accepted_loss == earlier.accepted_loss
    and receipt.extra_coins == earlier.extra_coins
}

// Whether the current migration is recorded as following all that had started.
fn records_start(before: State, after: State) -> Bool {
  after.current is some(current)
    and after.starts.get(current)
      == Start { number: before.starts.size() + 1, previous: before.current }
}

// Whether the migration that was current is void, and has made way for the one before it.
fn returns_to_previous(before: State, after: State) -> Bool {
  before.current is some(current)
    and after.is_void_by_count(current)
    and before.starts.get(current)?.previous is some(previous)
    and after.current == previous
}

// Whether this change gives the character their final receipt in the current migration.
fn settles(before: State, after: State, id: Str) -> Bool {
  after.current is some(current)
    and after.is_settled(current, id)
    and not before.is_settled(current, id)
}

// Whether this change undoes the character's conversion, going by their receipt.
fn undoes_conversion(before: State, after: State, id: Str) -> Bool {
  after.current is some(current)
    and after.receipts.read((current, id), now => now.rollback is some(:restored | :reversed))
      == true
    and before.receipts.read((current, id), was => was.rollback is none) == true
}

// Whether the character's shelf has gained nothing since it was `shelf`, and their player still
// owns just as many of each item that it has lost.
fn only_claims(before: State, after: State, shelf: Tally, now: Character) -> Bool {
  now.inventory.chest.counts.all((item, count) => count <= shelf.of(item))
    and shelf.counts.all((item, count) => {
      now.inventory.chest.of(item) == count
        or after.characters.total_change(before.characters, each => {
          if each.player == now.player { each.inventory.tally().of(item) } else { 0 }
        }) == 0
    })
}

// Whether a change did to the character what this receipt says. It values the saved inventories
// itself, so it doesn't rely on the conversion or its verdict.
pub fn receipt_is_borne_out(
  receipt: Receipt,
  before: State,
  after: State,
  migration_id: Str,
  character_id: Str,
) -> Bool {
  migration = after.migrations.get(migration_id) else return false
  was = before.characters.get(character_id) else return false
  now = after.characters.get(character_id) else return false
  if receipt.extra_coins > 0 and receipt.outcome != :approved { return false }

  has_old_items = has_any(now.inventory, migration.recipes)
  allowed_loss = match receipt.outcome {
    :held | :kept => return now == was
    :nothing_left => return now == was and not has_old_items
    :converted => migration.allowed_loss
    :approved => receipt.accepted_loss else return false
  }

  report = receipt.report else return false
  loss = worth_of(before, was.inventory) - worth_of(after, now.inventory)
  paid = now.inventory.coins - was.inventory.coins
  report.loss == loss
    and loss <= allowed_loss
    and not has_old_items
    and paid - receipt.extra_coins == report.exchanges.sum(each => each.coins)
    and (receipt.extra_coins == 0 or loss >= 0)  // Extra coins never make a gain.
}

// Whether a change did to the character what this receipt's `rollback` says.
fn rollback_is_borne_out(
  receipt: Receipt,
  before: State,
  after: State,
  migration: Str,
  id: Str,
) -> Bool {
  if before.current != migration or not after.rollback_has_begun(migration) { return false }
  was = before.characters.get(id) else return false
  now = after.characters.get(id) else return false
  if not receipt.outcome.is_conversion() { return receipt.rollback == :untouched and now == was }

  report = receipt.report else return false
  is_returned = undoes_by_tally(report.exchanges, receipt.extra_coins, was.inventory, now.inventory)
  if before.original_of(migration, id) is some(original)
      and original.converted_version == was.version {
    return receipt.rollback == :restored and is_returned and now.inventory == original.inventory
  }

  if receipt.rollback == :stands {
    now == was
  } else {
    receipt.rollback == :reversed and is_returned
  }
}

// Whether this change converted the character from this inventory.
pub fn original_is_borne_out(original: Original, before: State, after: State, id: Str) -> Bool {
  after.current == original.migration
    and settles(before, after, id)
    and before.characters.read(id, was => was.inventory == original.inventory) == true
    and after.characters.read(id, now => now.version == original.converted_version) == true
}

fn has_any(owner: Inventory, recipes: Recipes) -> Bool {
  claim result == not has_no_old_items(owner, recipes)

  owner.tally().counts.any((item, count) => count > 0 and recipes.has(item))
}

fn worth_of(state: State, owner: Inventory) -> i128 {
  claim every catalog: Catalog {
    if state.describes(owner, catalog) { result == owner.value(catalog) }
  } by {
    other_items_are_ignored(owner, catalog, state.catalog_of(owner))
  }

  owner.worth(state.catalog_of(owner))
}
