// The terms that the claims in reviews.stet are written in.
part of reviews

// The character was held and now has this receipt, and nobody else is affected.
spec fn is_review(
  before: State,
  after: State,
  id: Text,
  character: Text,
  receipt: Receipt,
) -> Bool {
  before.receipts.row((id, character))?.outcome == :held
    and not before.rollback_has_begun(id)
    and receipt.rollback is none
    and identical(after.receipts.row((id, character)), some(receipt))
    and keeps_originals(before, after, id)
    and after.receipts.differs_only_at(before.receipts, (id, character))
    and identical(after, State {
      ..before,
      characters: after.characters,
      receipts: after.receipts,
      originals: after.originals,
    })
    and every other: Text {
      other == character or identical(after.characters.row(other), before.characters.row(other))
    }
}

// The change was made to the character, and the receipt's extra coins were paid on top of it. The
// receipt has the change's report, with that much less of a loss.
spec fn carries_out_with_extra(
  change: Change,
  was: Character,
  now: Character,
  receipt: Receipt,
) -> Bool {
  now.is_next_of(was, Inventory { ..change.after, coins: now.inventory.coins })
    and now.inventory.coins == change.after.coins + receipt.extra_coins
    and receipt.report is some(report)
    and identical(report, Report { ..change.report, loss: report.loss })
    and report.loss == change.report.loss - receipt.extra_coins
}
