// The rules that tie receipts, and the inventories that are kept for a rollback, to what really
// happened to a character.
part of state

fn receipts_are_final(before: State, after: State, edit tx: Tx) {
  holds = after.receipts.all_changes(before.receipts, (_, was, now) => {
    earlier = was else return true
    now is some(receipt) and (earlier.outcome == :held or repeats(receipt, earlier))
  })

  kept = tx.keeps_rule("a receipt is final unless it's a hold", holds)
  proved require kept
}

// Whether the receipt says what `earlier` did, apart from any rollback.
fn repeats(receipt: Receipt, earlier: Receipt) -> Bool {
  receipt.outcome == earlier.outcome
    and receipt.report == earlier.report
    and receipt.at == earlier.at
    and receipt.reviewer == earlier.reviewer
    and receipt.accepted_loss == earlier.accepted_loss
    and receipt.extra_coins == earlier.extra_coins
}

// A receipt that has a `rollback` is left to the next rule.
fn receipts_tell_the_truth(before: State, after: State, edit tx: Tx) {
  holds = after.receipts.all_changes(before.receipts, ((migration, character), was, now) => {
    now?.rollback is not none
      or (now is some(receipt)
        and not after.rollback_has_begun(migration)
        and (was?.outcome == :held or (was is none and receipt.outcome is :converted | :held))
        and receipt_is_borne_out(receipt, before, after, migration, character))
  })

  tx.guard_rule("a receipt says what its change did, within the allowed loss", holds)
  proved require if may_assume_valid(before, tx) { holds }
}

// Whether a change did to the character what this receipt says. It values the saved inventories
// itself, so it doesn't rely on the conversion or its verdict.
pub fn receipt_is_borne_out(
  receipt: Receipt,
  before: State,
  after: State,
  migration_id: Str,
  character_id: Str,
) -> Bool {
  migration = after.migrations.get(migration_id) else return false
  was = before.characters.get(character_id) else return false
  now = after.characters.get(character_id) else return false
  if receipt.extra_coins > 0 and receipt.outcome != :approved { return false }

  has_old_items = has_any(now.inventory, migration.recipes)
  allowed_loss = match receipt.outcome {
    :held | :kept => return now == was
    :nothing_left => return now == was and not has_old_items
    :converted => migration.allowed_loss
    :approved => receipt.accepted_loss else return false
  }

  report = receipt.report else return false
  loss = worth_of(before, was.inventory) - worth_of(after, now.inventory)
  paid = now.inventory.coins - was.inventory.coins
  report.loss == loss
    and loss <= allowed_loss
    and not has_old_items
    and paid - receipt.extra_coins == report.exchanges.sum(each => each.coins)
    and (receipt.extra_coins == 0 or loss >= 0)  // Extra coins never make a gain.
}

fn has_any(owner: Inventory, recipes: Recipes) -> Bool {
  claim result == not has_no_old_items(owner, recipes)

  owner.tally().counts.any((item, count) => count > 0 and recipes.has(item))
}

fn worth_of(state: State, owner: Inventory) -> i128 {
  claim every catalog: Catalog {
    if state.describes(owner, catalog) { result == owner.value(catalog) }
  } by {
    other_items_are_ignored(owner, catalog, state.catalog_of(owner))
  }

  owner.worth(state.catalog_of(owner))
}

fn rollbacks_undo_all_or_nothing(before: State, after: State, edit tx: Tx) {
  holds = after.receipts.all_changes(before.receipts, ((migration, character), was, now) => {
    was?.rollback is none
      and (now?.rollback is none
        or (was is some(earlier)
          and now is some(receipt)
          and repeats(receipt, earlier)
          and rollback_is_borne_out(receipt, before, after, migration, character)))
  })

  tx.guard_rule("a rollback undoes a whole conversion or none of it, once", holds)
  proved require if may_assume_valid(before, tx) { holds }
}

// Whether a change did to the character what this receipt's `rollback` says.
fn rollback_is_borne_out(
  receipt: Receipt,
  before: State,
  after: State,
  migration: Str,
  id: Str,
) -> Bool {
  if before.current != migration or not after.rollback_has_begun(migration) { return false }
  was = before.characters.get(id) else return false
  now = after.characters.get(id) else return false
  if not receipt.outcome.is_conversion() { return receipt.rollback == :untouched and now == was }

  payout = receipt.payout() else return false
  is_returned = undoes_by_tally(payout, was.inventory, now.inventory)
  if before.original_of(migration, id) is some(original)
      and original.converted_version == was.version {
    return receipt.rollback == :restored and is_returned and now.inventory == original.inventory
  }

  if receipt.rollback == :stands {
    now == was
  } else {
    receipt.rollback == :reversed and is_returned
  }
}

fn conversions_keep_originals(before: State, after: State, edit tx: Tx) {
  each_is_borne_out = after.originals.all_changes(before.originals, (id, _, now) => {
    now is some(original) and original_is_borne_out(original, before, after, id)
  })

  none_is_missing = after.receipts.all_changes(
    before.receipts,
    ((migration, character), _, now) => {
      now?.outcome.is_conversion() != true
        or now?.rollback is not none
        or after.originals.read(character, original => original.migration == migration) == true
    },
  )

  holds = each_is_borne_out and none_is_missing
  tx.guard_rule("a conversion keeps the inventory that it replaced", holds)
  proved require if may_assume_valid(before, tx) { holds }
}

// Whether this change converted the character from this inventory.
pub fn original_is_borne_out(original: Original, before: State, after: State, id: Str) -> Bool {
  after.current == original.migration
    and settles(before, after, id)
    and before.characters.read(id, was => was.inventory == original.inventory) == true
    and after.characters.read(id, now => now.version == original.converted_version) == true
}
