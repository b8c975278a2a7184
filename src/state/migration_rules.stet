// The rules about migrations. order.stet explains their order.
part of state

// So a producer commits just what they tried.
fn terms_never_change(before: State, after: State, edit tx: Tx) {
  holds = after.migrations.all_changes(before.migrations, (_, was, now) => {
    (some(old_terms), some(terms)) = (was, now) else return true
    terms.recipes == old_terms.recipes and terms.allowed_loss == old_terms.allowed_loss
  })

  kept = tx.keeps_rule("a migration's terms never change", holds)
  proved require kept
}

fn migrations_never_go_back(before: State, after: State, edit tx: Tx) {
  holds = after.migrations.all_changes(before.migrations, (_, was, now) => {
    is_as_far(now?.progress else :draft, was?.progress else :draft)
  })

  kept = tx.keeps_rule("a migration never goes back, and only a draft is removed", holds)
  proved require kept
}

fn is_as_far(now: Progress, was: Progress) -> Bool {
  match (was, now) {
    (:draft, _) => not now.rollback_has_begun()
    (:reached(from), :reached(to)) | (:rolling_back(from), :rolling_back(to)) => from <= to
    (:reached(_) | :visited_all, :visited_all | :rolling_back(_)) | (_, :rolled_back) => true
    else => false
  }
}

fn one_migration_is_open(before: State, after: State, edit tx: Tx) {
  is_start = starts_a_draft(before, after)
  current = if is_start { after.current } else { before.current }
  only_current_moves = after.migrations.all_changes(before.migrations, (id, was, now) => {
    (now?.progress else :draft) == (was?.progress else :draft) or current == id
  })

  holds = only_current_moves and (not is_start or before.open_migration() is none)
  tx.guard_rule("one migration is open at a time", holds)
  proved require if may_assume_valid(before, tx) { holds }
}

// Whether this change makes a draft the current migration.
fn starts_a_draft(before: State, after: State) -> Bool {
  after.current != before.current
    and after.current is some(current)
    and before.migrations.read(current, migration => migration.progress is :draft) == true
}

fn migrations_stay_in_order(before: State, after: State, edit tx: Tx) {
  is_start = starts_a_draft(before, after)
  holds = after.starts.all_changes(before.starts, (id, _, _) => is_start and after.current == id)
    and if is_start {
      records_start(before, after)
    } else {
      after.current == before.current or returns_to_previous(before, after)
    }

  tx.guard_rule("migrations start in order, and only a void one is passed over", holds)
  proved require if may_assume_valid(before, tx) { holds }
}

// Whether the current migration is recorded as following all that had started.
fn records_start(before: State, after: State) -> Bool {
  after.current is some(current)
    and after.starts.get(current)
      == Start { number: before.starts.size() + 1, previous: before.current }
}

// Whether the migration that was current is void, and the previous one is current again.
fn returns_to_previous(before: State, after: State) -> Bool {
  before.current is some(current)
    and after.is_void_by_count(current)
    and before.starts.get(current)?.previous is some(previous)
    and after.current == previous
}
