// The terms that the claims in reviews.stet are written in.
part of reviews

spec fn awaits_review(state: State, id: Text, character: Text) -> Bool {
  state.receipts.row((id, character))?.outcome == :held and not state.rollback_has_begun(id)
}

// The character was held and now has this receipt, and nobody else is affected.
spec fn is_review(
  before: State,
  after: State,
  id: Text,
  character: Text,
  receipt: Receipt,
) -> Bool {
  awaits_review(before, id, character)
    and receipt.rollback is none
    and identical(after.receipts.row((id, character)), some(receipt))
    and keeps_originals(before, after, id)
    and after.receipts.differs_only_at(before.receipts, (id, character))
    and identical(after, State {
      ..before,
      characters: after.characters,
      receipts: after.receipts,
      originals: after.originals,
    })
    and every other: Text {
      other == character or identical(after.characters.row(other), before.characters.row(other))
    }
}

// The character wouldn't be too rich, and would lose no more than this.
spec fn is_covered(judged: Verdict, cover: Int) -> Bool {
  match judged {
    :unaffected => true
    :allowed(change) | :loses_too_much(change) => change.report.loss <= cover
    :too_rich => false
  }
}

// The verdict's change was made to the character, and the coins that were offered were paid on top
// of it, up to the loss. The receipt has the change's report, with that much less of a loss.
spec fn carries_out_with_extra(
  judged: Verdict,
  offered: Coins,
  was: Character,
  now: Character,
  receipt: Receipt,
) -> Bool {
  match judged {
    :unaffected =>
      receipt.outcome == :nothing_left and receipt.extra_coins == 0 and identical(now, was)
    :allowed(change) | :loses_too_much(change) => {
      receipt.outcome == :approved
        and receipt.extra_coins == min(offered, max(change.report.loss, 0))
        and now.is_next_of(was, Inventory { ..change.after, coins: now.inventory.coins })
        and now.inventory.coins == change.after.coins + receipt.extra_coins
        and receipt.report is some(report)
        and identical(report, Report { ..change.report, loss: report.loss })
        and report.loss == change.report.loss - receipt.extra_coins
    }
    :too_rich => false
  }
}

// Any report on the receipt has what the character was really paid and what they really lost. That
// loss was accepted, and extra coins didn't turn it into a gain.
spec fn has_true_loss(
  before: State,
  after: State,
  character: Text,
  receipt: Receipt,
  catalog: Catalog,
) -> Bool {
  report = receipt.report else return true
  before.characters.row(character) is some(was)
    and after.characters.row(character) is some(now)
    and now.inventory.coins
      == was.inventory.coins + report.exchanges.sum(each => each.coins) + receipt.extra_coins
    and report.loss == was.inventory.value(catalog) - now.inventory.value(catalog)
    and receipt.accepted_loss is some(accepted)
    and report.loss <= accepted
    and (receipt.extra_coins == 0 or report.loss >= 0)
}
