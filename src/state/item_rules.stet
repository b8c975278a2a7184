// The rules about the catalog.
part of state

// Saved inventories were checked against the items, and trials were valued by them.
fn items_never_change(before: State, after: State, edit tx: Tx) {
  holds = after.items.all_old_rows(before.items, _ => false)
  kept = tx.keeps_rule("an item never changes", holds)
  proved require kept
}

fn items_stay_retired(before: State, after: State, edit tx: Tx) {
  holds = after.retired.all_changes(before.retired, (_, was, now) => {
    if was is some(migration) { now is none and after.rollback_has_begun(migration) } else { true }
  })

  kept = tx.keeps_rule("an item stays retired, unless its migration is rolled back", holds)
  proved require kept
}
