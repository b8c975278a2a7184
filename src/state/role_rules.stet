// The rules about who may write what. None is proved, since a proof doesn't know that a change has
// the role of its handler's caller.
part of state

fn designers_draft_and_producers_commit(before: State, after: State, edit tx: Tx) {
  holds = after.items.all_changes(before.items, (_, _, _) => is_by(tx, :designer))
    and after.migrations.all_changes(before.migrations, (_, _, now) => {
      is_by(tx, if now is none or now?.progress == :draft { :designer } else { :producer })
    })

  tx.guard_rule("a designer writes items and drafts, and a producer commits", holds)
}

fn producers_write_receipts(before: State, after: State, edit tx: Tx) {
  holds = after.receipts.all_changes(before.receipts, (_, _, _) => is_by(tx, :producer))
  tx.guard_rule("only a producer writes a receipt", holds)
}

fn the_game_saves_characters(before: State, after: State, edit tx: Tx) {
  holds = is_by(tx, :game) or after.characters.all_changes(before.characters, (id, _, _) => {
    settles(before, after, id) or undoes_conversion(before, after, id)
  })

  tx.guard_rule("only the game changes a character without a new receipt", holds)
}

fn is_by(tx: Tx, role: Role) -> Bool { tx.role == role.code }
