// The terms that the claims in rollbacks.stet are written in.
part of rollbacks

// The character's receipt was given its rollback, and they were dealt with accordingly.
spec fn was_rolled_back(
  before: State,
  after: State,
  id: Text,
  each: Text,
  catalog: Catalog,
) -> Bool {
  before.receipts.row((id, each)) is some(had)
    and after.receipts.row((id, each)) is some(receipt)
    and before.characters.row(each) is some(was)
    and after.characters.row(each) is some(now)
    and identical(receipt, Receipt {
      ..had,
      rollback: receipt.rollback,
      short_of: receipt.short_of,
    })
    and receipt.rollback is some(rollback)
    and is_due(
      rollback,
      receipt.short_of,
      now.inventory,
      had,
      was,
      before.original_of(id, each),
      catalog,
    )
    and if rollback is :restored | :reversed {
      now.player == was.player and now.version == was.version + 1
    } else {
      identical(now, was)
    }
}

spec fn is_left_alone(before: State, after: State, id: Text, each: Text) -> Bool {
  identical(after.characters.row(each), before.characters.row(each))
    and identical(after.receipts.row((id, each)), before.receipts.row((id, each)))
}

// These characters were dealt with, and nothing else has changed.
spec fn rolls_back_just(
  before: State,
  after: State,
  id: Text,
  ids: [Text],
  catalog: Catalog,
) -> Bool {
  identical(after, State { ..before, characters: after.characters, receipts: after.receipts })
    and has_same_other_receipts(before, after, id)
    and every each: Text {
      if ids.has(each) {
        was_rolled_back(before, after, id, each, catalog)
      } else {
        is_left_alone(before, after, id, each)
      }
    }
}

// Just those whose receipts the rollback has passed between the two states were dealt with.
spec fn rolls_back_those_passed(before: State, after: State, id: Text, catalog: Catalog) -> Bool {
  before.migrations.row(id) is some(was)
    and after.migrations.row(id) is some(moved)
    and every each: Text {
      if before.receipts.row((id, each)) is not none
          and moved.progress.rollback_has_passed(each)
          and not was.progress.rollback_has_passed(each) {
        was_rolled_back(before, after, id, each, catalog)
      } else {
        is_left_alone(before, after, id, each)
      }
    }
}

// The rollback has got further or is at its end, and no other migration has changed.
spec fn retreats(before: State, after: State, id: Text) -> Bool {
  before.migrations.row(id) is some(was)
    and after.migrations.row(id) is some(moved)
    and identical(moved, Migration { ..was, progress: moved.progress })
    and match moved.progress {
      :draft | :reached(_) | :visited_all => false
      :rolling_back(last) =>
        before.receipts.row((id, last)) is not none and not was.progress.rollback_has_passed(last)
      :rolled_back => true
    }
    and (every other: Text {
      other == id or identical(after.migrations.row(other), before.migrations.row(other))
    })
    and has_same_other_receipts(before, after, id)
    and identical(after.items, before.items)
    and identical(after.originals, before.originals)
    and identical(after.starts, before.starts)
}

// If the migration has just become void, the one that was current when it started is so again.
spec fn returns_if_void(before: State, after: State, id: Text) -> Bool {
  if after.is_void(id)
      and before.migrations.row(id)?.progress != :rolled_back
      and before.starts.row(id)?.previous is some(previous) {
    after.current == previous
  } else {
    after.current == before.current
  }
}

// What this migration retired no longer is, and what others retired still is.
spec fn reinstates(before: State, after: State, id: Text) -> Bool {
  every item: Text {
    after.retired.row(item)
      == if before.retired.row(item) == id { none } else { before.retired.row(item) }
  }
}

proof fn rollback_keeps_valid(before: State, after: State, id: Text, catalog: Catalog) {
  require is_valid(before), before.current == id, after.current == id
  require retreats(before, after, id), reinstates(before, after, id)
  require rolls_back_those_passed(before, after, id, catalog)
  require every item: Text { identical(catalog.get(item), before.items.row(item)) }
  claim is_valid(after)

  prove every each: Text {
    if after.characters.row(each) is some(now) { after.accepts(now.inventory) }
  } by {
    if before.characters.row(each) is some(was) and after.characters.row(each) is some(now) {
      one_catalog_decides(before, was.inventory, catalog)
      one_catalog_decides(after, now.inventory, catalog)
    }
  }

  prove validity.has_retired_old_items(after)
  prove validity.retires_nothing_else(after)
  prove validity.gives_nothing_retired(after)
  prove validity.has_no_receipts_ahead(after)
  prove validity.has_one_open(after)
  prove validity.has_rolled_back_those_passed(after)
  prove validity.has_true_originals(after)
  prove validity.took_retired_items_from_keepers(after)
  prove validity.has_numbered_starts(after)
  prove validity.returns_only_past_void(after)
  prove every each: Text {
    if before.characters.row(each) is some(was) and after.characters.row(each) is some(now) {
      identical(now, was)
        or (before.receipts.row((id, each)) is some(receipt)
          and receipt.outcome.is_conversion()
          and receipt.payout() is some(payout)
          and undoes(payout, was.inventory, now.inventory))
    }
  }

  prove validity.leaves_nobody_behind(after)
}
