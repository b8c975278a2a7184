// Receipts, and a producer's review of the characters who were held.
import error
import json { Json }
import server/http { Request, Response, SignedIn }
import server/verbs { Verbs }
import ./access { Producer }
import ./bodies { NoFields }
import ./items { Coins }
import ./paging { PageSize }
import ./reversal { Shortfall }
import ./reviews
import ./state { Outcome, Receipt, Rollback, database }
import ./verdict { Report }

pub fn add_routes(edit router: http.Router<Text>) {
  router.read("GET /migrations/:id/receipts", list)
  router.read("GET /migrations/:id/receipts/:character", show)
  router.write("POST /migrations/:id/receipts/:character/approve", approve)
  router.write("POST /migrations/:id/receipts/:character/keep", keep)
}

data ReceiptView is Json {
  character: Text,
  outcome: Outcome,
  at: Moment,
  reviewer: Text?,
  accepted_loss: Coins?,
  extra_coins: Coins?,
  report: Report?,
  rollback: Rollback?,
  short_of: Shortfall?,
}

fn ReceiptView.of(character: Str, receipt: Receipt) -> ReceiptView {
  Receipt { outcome, report, at, reviewer, accepted_loss, extra_coins, rollback, short_of } =
    receipt
  ReceiptView {
    character,
    outcome,
    at,
    reviewer,
    accepted_loss,
    extra_coins: if extra_coins > 0 { extra_coins } else { none },
    report,
    rollback,
    short_of,
  }
}

data Wanted is http.Query {
  outcome: Outcome?,
  rollback: Rollback?,
  from: Text = "",
  limit: PageSize = 50,
}

data Receipts is Json { receipts: List<ReceiptView>, next: Text? }

fn list(_: SignedIn<Text>, request: Request, id: Str, wanted: Wanted) -> Receipts {
  database.read(request, state => {
    if not state.migrations.has(id) { fail error.not_found() }
    page = match (wanted.rollback, wanted.outcome) {
      (none, none) => state.receipts.all().under(id).page(wanted.from, wanted.limit, list_entry)
      (none, some(outcome)) => {
        rows = state.receipts.all_with_key(it => it.outcome, (id, outcome.name))
        rows.page(wanted.from, wanted.limit, list_entry)
      }
      (some(rollback), outcome) => {
        rows = state.receipts.all_with_key(it => it.rollback, (id, rollback.name))
        rows.page(wanted.from, wanted.limit, (key, receipt) => {
          if outcome is none or outcome == receipt.outcome {
            list_entry(key, receipt)
          } else {
            none
          }
        })
      }
    }

    Receipts { receipts: page.items, next: page.next }
  })
}

fn list_entry(key: (Text, Text), receipt: Receipt) -> ReceiptView? {
  ReceiptView.of(key.1, receipt)
}

fn show(_: SignedIn<Text>, request: Request, id: Str, character: Str) -> ReceiptView {
  receipt = database.read(request, state => state.receipts.get((id, character)))
  ReceiptView.of(character, error.found(receipt))
}

type ExtraCoins = Int where 0 <= it <= 1_000_000_000_000
data Approval is Json { accepted_loss: Coins, extra_coins: ExtraCoins = 0 }

fn approve(
  producer: Producer,
  request: Request,
  id: Str,
  character: Str,
  sent: Approval,
) -> Response {
  database.write(request, producer.caller, (state, tx) => {
    receipt = reviews.approve(edit state, tx, id, character, sent.accepted_loss, sent.extra_coins)
    http.json_of(200, ReceiptView.of(character, receipt))
  })
}

fn keep(
  producer: Producer,
  request: Request,
  id: Str,
  character: Str,
  body: http.Body,
  fields: http.Later<NoFields>,
) -> Response {
  bodies.check_empty(body, fields)
  database.write(request, producer.caller, (state, tx) => {
    receipt = reviews.keep(edit state, tx, id, character)
    http.json_of(200, ReceiptView.of(character, receipt))
  })
}
