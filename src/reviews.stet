// A producer's review of a held character, on the stored data.
part proofs/reviews

import error
import server/saved_state { Tx }
import ./commits
import ./inventory { Inventory }
import ./items { Catalog, Coins }
import ./proofs/terms { keeps_originals }
import ./rollbacks
import ./state { Character, Receipt, State, one_catalog_decides }
import ./validity { is_valid }
import ./verdict { Report, Verdict }

// Converts a held character. They may have played since they were held, so this works the loss out
// afresh. It pays up to `extra_coins` of that, and refuses if the rest is more than the producer
// has accepted.
pub fn approve(
  edit state: State,
  tx: Tx,
  id: Str,
  character_id: Str,
  accepted_loss: Coins,
  extra_coins: Coins,
) -> Receipt {
  spec catalog = (old state).catalog()

  // It ends one hold and affects nobody else, or it changes nothing.
  claim if succeeds { is_review(old state, state, id, character_id, result) }
  claim if fails { identical(state, old state) }

  // It's taken just if what's accepted and what's offered cover the loss between them.
  claim if awaits_review(old state, id, character_id)
      and (old state).migrations.row(id) is some(terms)
      and (old state).characters.row(character_id) is some(was) {
    judged = verdict.judge(was.inventory, terms.recipes, accepted_loss, catalog)
    succeeds == is_covered(judged, accepted_loss + extra_coins)
  }

  // The character gets their conversion, and as many of the extra coins as they'd lose.
  claim if succeeds {
    (old state).migrations.row(id) is some(terms)
      and (old state).characters.row(character_id) is some(was)
      and state.characters.row(character_id) is some(now)
      and carries_out_with_extra(
        verdict.judge(was.inventory, terms.recipes, accepted_loss, catalog),
        extra_coins,
        was,
        now,
        result,
      )
  }

  // The receipt is true of the saved inventories. This doesn't go by the verdict, as the two above
  // do, so it can't share a mistake in that.
  claim if succeeds {
    result.accepted_loss == accepted_loss
      and has_true_loss(old state, state, character_id, result, catalog)
  }

  claim if succeeds and is_valid(old state) { is_valid(state) }

  check_held(state, id, character_id)
  migration = state.migrations.get(id) else panic("a migration with receipts is never removed")
  character = state.characters.get(character_id) else panic("a character is never removed")
  var receipt = Receipt {
    outcome: :approved,
    report: none,
    at: tx.now,
    reviewer: tx.user_id,
    accepted_loss,
  }

  var judged = verdict.judge(character.inventory, migration.recipes, accepted_loss, state.catalog())
  match edit judged {
    :unaffected => receipt.outcome = :nothing_left
    :allowed(change) | :loses_too_much(change) => {
      receipt.extra_coins = change.pay_toward_loss(extra_coins)
      if change.report.loss > accepted_loss {
        fail error.conflict("the character would lose {change.report.loss}", code: "loses_too_much")
      }

      commits.save_converted(edit state, id, character_id, character, change.after)
      receipt.report = change.report
    }
    :too_rich => fail error.conflict("the character would be too rich to save", code: "too_rich")
  }

  state.receipts.put((id, character_id), receipt)
  prove if is_valid(old state) { validity.keeps_every_limit(state) } by {
    if state.characters.row(character_id) is some(now) {
      one_catalog_decides(state, now.inventory, catalog)
    }
  }

  prove if is_valid(old state) { validity.has_true_originals(state) }
  prove if is_valid(old state) { validity.took_retired_items_from_keepers(state) }
  prove if is_valid(old state) { validity.leaves_nobody_behind(state) }
  receipt
}

// Lets a held character keep their old items. A later migration can offer other terms for them.
pub fn keep(edit state: State, tx: Tx, id: Str, character_id: Str) -> Receipt {
  claim if succeeds { is_review(old state, state, id, character_id, result) }
  claim if succeeds {
    result.outcome == :kept and identical(state.characters, old state.characters)
  }

  claim if fails { identical(state, old state) }

  check_held(state, id, character_id)
  receipt = Receipt { outcome: :kept, report: none, at: tx.now, reviewer: tx.user_id }
  state.receipts.put((id, character_id), receipt)
  receipt
}

fn check_held(state: State, id: Str, character_id: Str) {
  rollbacks.check_not_begun(state, id)
  if error.found(state.receipts.get((id, character_id))).outcome != :held {
    fail error.conflict("the character isn't held", code: "not_held")
  }
}
