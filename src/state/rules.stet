// The rules that every change to the stored data has to pass.
//
// Each rule is a function in one of the *_rules.stet files here. All of them are checked whenever a
// change is saved. One that breaks a rule saves nothing and gets 500, since its route has a bug. A
// rule's last lines show whether it's also proved that no route can break it:
// - `keeps_rule`, and then `proved require kept`. It's proved whatever is stored.
// - `guard_rule`, and then `proved require if may_assume_valid(…)`. The proof needs facts about
//   rows that the change doesn't read, so it assumes that the data was as validity.stet describes.
//   `keeps_rule` can't assume that.
// - `guard_rule` alone. It isn't proved, and a comment says so.
part of state

pub State is saved_state.Stored {
  fn rules(before: State, after: State, edit tx: Tx) {
    // A new table won't compile until it's listed here, as a reminder to give it rules.
    State {
      items: _,
      retired: _,
      characters: _,
      migrations: _,
      current: _,
      starts: _,
      receipts: _,
      originals: _,
    } = after

    items_never_change(before, after, edit tx)
    items_stay_retired(before, after, edit tx)

    terms_never_change(before, after, edit tx)
    migrations_never_go_back(before, after, edit tx)
    one_migration_is_open(before, after, edit tx)
    migrations_stay_in_order(before, after, edit tx)

    inventories_are_sound(before, after, edit tx)
    versions_go_up_by_one(before, after, edit tx)
    characters_keep_their_players(before, after, edit tx)
    only_rollbacks_give_retired_items(before, after, edit tx)
    chests_are_accounted_for(before, after, edit tx)

    receipts_are_final(before, after, edit tx)
    receipts_tell_the_truth(before, after, edit tx)
    rollbacks_undo_all_or_nothing(before, after, edit tx)
    conversions_keep_originals(before, after, edit tx)

    designers_draft_and_producers_commit(before, after, edit tx)
    producers_write_receipts(before, after, edit tx)
    the_game_saves_characters(before, after, edit tx)

    // Valid data stays valid. This is proved and never checked, since a check would read every row.
    proved require if may_assume_valid(before, tx) { is_valid(after) }
  }
}

// Only the tests that break a rule on purpose skip the proof.
spec fn may_assume_valid(before: State, tx: Tx) -> Bool { not tx.skips_proof and is_valid(before) }

// Whether this change gives the character their final receipt in the current migration.
fn settles(before: State, after: State, id: Str) -> Bool {
  after.current is some(current)
    and after.is_settled(current, id)
    and not before.is_settled(current, id)
}

// Whether this change undoes the character's conversion, going by their receipt.
fn undoes_conversion(before: State, after: State, id: Str) -> Bool {
  after.current is some(current)
    and after.receipts.read((current, id), now => now.rollback is some(:restored | :reversed))
      == true
    and before.receipts.read((current, id), was => was.rollback is none) == true
}
