// The terms that the claims in commits.stet are written in.
part of commits

// The verdict was carried out on the character, and `receipt` records that.
spec fn carries_out(judged: Verdict, was: Character, now: Character, receipt: Receipt?) -> Bool {
  identical(receipt?.report, judged.change()?.report)
    and receipt?.rollback is none
    and (receipt?.extra_coins else 0) == 0
    and match judged {
      :unaffected => identical(now, was) and receipt is none
      :allowed(change) => receipt?.outcome == :converted and now.is_next_of(was, change.after)
      :loses_too_much(_) | :too_rich => identical(now, was) and receipt?.outcome == :held
    }
}

// The character, if there is one, was judged by the migration's terms and dealt with accordingly.
spec fn was_visited(
  was: Character?,
  now: Character?,
  receipt: Receipt?,
  terms: Migration,
  catalog: Catalog,
) -> Bool {
  was is some(before)
    and now is some(after)
    and verdict.judge(before.inventory, terms.recipes, terms.allowed_loss, catalog) returns _
    and carries_out(
      verdict.judge(before.inventory, terms.recipes, terms.allowed_loss, catalog),
      before,
      after,
      receipt,
    )
}

// No receipt that was there has changed, and nobody has another player.
spec fn keeps_receipts_and_players(before: State, after: State) -> Bool {
  (every key: (Text, Text) {
    before.receipts.row(key) is none or identical(after.receipts.row(key), before.receipts.row(key))
  })
    and every each: Text {
      after.characters.row(each)?.player == before.characters.row(each)?.player
    }
}

// If the character has a new receipt or a new original, it passes the store's own check of it.
spec fn records_visit(before: State, after: State, id: Text, each: Text) -> Bool {
  (if before.receipts.row((id, each)) is none and after.receipts.row((id, each)) is some(receipt) {
    if receipt_is_borne_out(receipt, before, after, id, each) returns is_true { is_true }
  })
    and if after.originals.row(each) is some(original)
        and not identical(before.originals.row(each), some(original)) {
          original_is_borne_out(original, before, after, each)
        }
}

// Just those whom the migration has passed between the two states were visited, each of them once.
spec fn visits_those_passed(before: State, after: State, id: Text, catalog: Catalog) -> Bool {
  before.migrations.row(id) is some(was)
    and after.migrations.row(id) is some(moved)
    and every each: Text {
      (had, has) = (before.characters.row(each), after.characters.row(each))
      receipt = after.receipts.row((id, each))
      if had is not none and moved.progress.has_passed(each) and not was.progress.has_passed(each) {
        was_visited(had, has, receipt, was, catalog)
      } else {
        identical(has, had) and identical(receipt, before.receipts.row((id, each)))
      }
    }
}

// The migration has got further or is at its end, and no other has changed.
spec fn advances(before: State, after: State, id: Text) -> Bool {
  before.migrations.row(id) is some(was)
    and after.migrations.row(id) is some(moved)
    and not was.progress.rollback_has_begun()
    and identical(moved, Migration { ..was, progress: moved.progress })
    and match moved.progress {
      :draft | :rolling_back(_) | :rolled_back => false
      :reached(last) =>
        before.characters.row(last) is not none and not was.progress.has_passed(last)
      :visited_all => true
    }
    and (every other: Text {
      other == id or identical(after.migrations.row(other), before.migrations.row(other))
    })
    and has_same_other_receipts(before, after, id)
}

// No other migration was open, and this one's old items are now retired, but none of its products.
spec fn starts(before: State, after: State, id: Text, recipes: Recipes) -> Bool {
  before.has_none_open()
    and after.current == id
    and after.starts.row(id) == Start { number: after.starts.size(), previous: before.current }
    and after.starts.size() == before.starts.size() + 1
    and after.starts.differs_only_at(before.starts, id)
    and after.can_give_all(recipes)
    and every item: Text {
      is_new = recipes.has(item) and before.retired.row(item) is none
      after.retired.row(item) == if is_new { some(id) } else { before.retired.row(item) }
    }
}

spec fn starts_if_draft(before: State, after: State, id: Text) -> Bool {
  if before.migrations.row(id) is some(was) and was.progress is :draft {
    starts(before, after, id, was.recipes)
  } else {
    after.current == before.current
      and identical(after.starts, before.starts)
      and identical(after.retired, before.retired)
  }
}

// These characters were visited, and nothing else has changed.
spec fn visits(
  before: State,
  after: State,
  id: Text,
  terms: Migration,
  ids: [Text],
  catalog: Catalog,
) -> Bool {
  identical(after, State {
    ..before,
    characters: after.characters,
    receipts: after.receipts,
    originals: after.originals,
  })
    and has_same_other_receipts(before, after, id)
    and keeps_originals(before, after, id)
    and every each: Text {
      (had, has) = (before.characters.row(each), after.characters.row(each))
      receipt = after.receipts.row((id, each))
      if ids.has(each) {
        before.receipts.row((id, each)) is not none
          or was_visited(had, has, receipt, terms, catalog)
      } else {
        identical(has, had) and identical(receipt, before.receipts.row((id, each)))
      }
    }
}

proof fn portion_keeps_valid(before: State, after: State, id: Text, catalog: Catalog) {
  require is_valid(before), starts_if_draft(before, after, id), advances(before, after, id)
  require visits_those_passed(before, after, id, catalog), identical(after.items, before.items)
  require keeps_originals(before, after, id)
  require every item: Text { identical(catalog.get(item), before.items.row(item)) }
  claim is_valid(after)

  prove every each: Text {
    if after.characters.row(each) is some(now) { after.accepts(now.inventory) }
  } by {
    if after.characters.row(each) is some(now) {
      one_catalog_decides(after, now.inventory, catalog)
    }
  }

  prove validity.has_retired_old_items(after)
  prove validity.gives_nothing_retired(after)
  prove validity.has_no_receipts_ahead(after)
  prove validity.has_one_open(after)
  prove every each: Text {
    if after.characters.row(each) is some(now) {
      before.characters.row(each) is some(was)
        and after.gains_nothing_retired(was.inventory, now.inventory)
    }
  }

  prove validity.leaves_nobody_behind(after)
  prove validity.retires_nothing_else(after)
  prove validity.has_rolled_back_those_passed(after)
  prove validity.has_true_originals(after)
  prove validity.took_retired_items_from_keepers(after)
  prove validity.has_numbered_starts(after)
  prove validity.returns_only_past_void(after)
}

proof fn portion_records_visit(
  before: State,
  after: State,
  id: Text,
  each: Text,
  catalog: Catalog,
) {
  require is_valid(before), starts_if_draft(before, after, id), advances(before, after, id)
  require visits_those_passed(before, after, id, catalog), identical(after.items, before.items)
  require keeps_originals(before, after, id)
  require every item: Text { identical(catalog.get(item), before.items.row(item)) }
  claim records_visit(before, after, id, each)

  was = before.characters.row(each) else return
  now = after.characters.row(each) else return
  terms = after.migrations.row(id) else return
  prove before.describes(was.inventory, catalog) and after.describes(now.inventory, catalog)
  if before.receipts.row((id, each)) is none and after.receipts.row((id, each)) is some(receipt) {
    prove receipt.extra_coins == 0
    prove receipt.outcome is :held | :converted
    prove if receipt.outcome == :held { identical(now, was) }
    prove if receipt.outcome == :converted {
      receipt.report is some(report)
        and report.loss == was.inventory.value(catalog) - now.inventory.value(catalog)
        and report.loss <= terms.allowed_loss
        and now.inventory.coins == was.inventory.coins + report.exchanges.sum(one => one.coins)
        and validity.has_no_old_items(now.inventory, terms.recipes)
    }
  }

  prove if now.version != was.version { before.receipts.row((id, each)) is none }
  prove if now.version != was.version { after.receipts.row((id, each))?.outcome == :converted }
  prove if now.version != was.version { after.current == id }
}
