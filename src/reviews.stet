// A producer's review of a held character, on the stored data.
part proofs/reviews

import error
import server/saved_state { Tx }
import ./commits
import ./inventory { Inventory }
import ./items { Coins }
import ./proofs/terms { keeps_originals }
import ./rollbacks
import ./state { Character, Receipt, State, one_catalog_decides }
import ./validity { is_valid }
import ./verdict { Change, Report }

// Converts a held character. They may have played since they were held, so this works the loss out
// afresh. It pays up to `extra_coins` of that, and refuses if the rest is more than the producer
// has accepted.
pub fn approve(
  edit state: State,
  tx: Tx,
  id: Str,
  character_id: Str,
  accepted_loss: Coins,
  extra_coins: Coins,
) -> Receipt {
  claim if succeeds { is_review(old state, state, id, character_id, result) }
  claim if succeeds {
    (old state).migrations.row(id) is some(terms)
      and (old state).characters.row(character_id) is some(was)
      and state.characters.row(character_id) is some(now)
      and result.accepted_loss == accepted_loss
      and match verdict.judge(was.inventory, terms.recipes, accepted_loss, (old state).catalog()) {
        :unaffected =>
          result.outcome == :nothing_left and result.extra_coins == 0 and identical(now, was)
        :allowed(change) | :loses_too_much(change) => {
          result.outcome == :approved
            and result.extra_coins == min(extra_coins, max(change.report.loss, 0))
            and change.report.loss - result.extra_coins <= accepted_loss
            and carries_out_with_extra(change, was, now, result)
        }
        :too_rich => false
      }
  }

  // The receipt has what they were really paid and what they really lost, and nobody gains by extra
  // coins.
  claim if succeeds and result.report is some(report) {
    (old state).characters.row(character_id) is some(was)
      and state.characters.row(character_id) is some(now)
      and now.inventory.coins
        == was.inventory.coins + report.exchanges.sum(each => each.coins) + result.extra_coins
      and report.loss
        == was.inventory.value((old state).catalog()) - now.inventory.value((old state).catalog())
      and report.loss <= accepted_loss
      and (result.extra_coins == 0 or report.loss >= 0)
  }

  // It's taken if what's offered and what's accepted cover the loss between them.
  claim if (old state).receipts.row((id, character_id))?.outcome == :held
      and not (old state).rollback_has_begun(id)
      and (old state).migrations.row(id) is some(terms)
      and (old state).characters.row(character_id) is some(was) {
    succeeds
      == match verdict.judge(was.inventory, terms.recipes, accepted_loss, (old state).catalog()) {
        :unaffected => true
        :allowed(change) | :loses_too_much(change) =>
          change.report.loss <= accepted_loss + extra_coins
        :too_rich => false
      }
  }

  claim if fails { identical(state, old state) }
  claim if succeeds and is_valid(old state) { is_valid(state) }

  check_held(state, id, character_id)
  migration = state.migrations.get(id) else panic("a migration with receipts is never removed")
  character = state.characters.get(character_id) else panic("a character is never removed")
  var receipt = Receipt {
    outcome: :approved,
    report: none,
    at: tx.now,
    reviewer: tx.user_id,
    accepted_loss,
  }

  var judged = verdict.judge(character.inventory, migration.recipes, accepted_loss, state.catalog())
  match edit judged {
    :unaffected => receipt.outcome = :nothing_left
    :allowed(change) | :loses_too_much(change) => {
      receipt.extra_coins = change.pay_toward_loss(extra_coins)
      if change.report.loss > accepted_loss {
        fail error.conflict("the character would lose {change.report.loss}", code: "loses_too_much")
      }

      commits.save_converted(edit state, id, character_id, character, change.after)
      receipt.report = change.report
    }
    :too_rich => fail error.conflict("the character would be too rich to save", code: "too_rich")
  }

  state.receipts.put((id, character_id), receipt)
  prove if is_valid(old state) { validity.keeps_every_limit(state) } by {
    if state.characters.row(character_id) is some(now) {
      one_catalog_decides(state, now.inventory, (old state).catalog())
    }
  }

  prove if is_valid(old state) { validity.has_true_originals(state) }
  prove if is_valid(old state) { validity.took_retired_items_from_keepers(state) }
  prove if is_valid(old state) { validity.leaves_nobody_behind(state) }
  receipt
}

// Lets a held character keep their old items. A later migration can offer other terms for them.
pub fn keep(edit state: State, tx: Tx, id: Str, character_id: Str) -> Receipt {
  claim if succeeds { is_review(old state, state, id, character_id, result) }
  claim if succeeds {
    result.outcome == :kept and identical(state.characters, old state.characters)
  }

  claim if fails { identical(state, old state) }

  check_held(state, id, character_id)
  receipt = Receipt { outcome: :kept, report: none, at: tx.now, reviewer: tx.user_id }
  state.receipts.put((id, character_id), receipt)
  receipt
}

fn check_held(state: State, id: Str, character_id: Str) {
  rollbacks.check_not_begun(state, id)
  if error.found(state.receipts.get((id, character_id))).outcome != :held {
    fail error.conflict("the character isn't held", code: "not_held")
  }
}
