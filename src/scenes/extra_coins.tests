// Approvals that pay toward a character's loss, and their rollbacks. Ama's 35 old herbs would lose
// her 6, so she's held.
import json
import tasks
import server/scenarios { power_loss, start }
import ../inventory { Inventory }
import ../items { Coins }
import ../samples { carrying, stack }
import ./steps {
  approve, commit, counts, designer, draft, expect_own, game, look_first, migrate, old_herbs,
  producer, refusal, roll_back, save, save_own, summary, with_catalog,
}

with scenarios

// The outcome, extra coins and loss on Ama's receipt, as in "approved 4 2". A dash is one that's
// left out.
fn terms_of_ama(migration: Str) -> Text {
  receipt = json.parse(game().get("{migration}/receipts/ama").body)
  numbers = [receipt.at("extra_coins"), receipt.at("report").at("loss")].map(number => {
    if number.opt_int() is some(given) { "{given}" } else { "-" }
  })

  "{receipt.at("outcome").text()} {numbers.join(" ")}"
}

fn expect_still_held(migration: Str) {
  expect terms_of_ama(migration) == "held - 6" and summary("ama") == "v1 0c old_herb:35"
}

fn converted_herbs(coins: Coins) -> Inventory {
  Inventory { ..carrying(2, [stack("herb", 20), stack("herb", 2)]), coins }
}

test "an approval can pay the whole difference, and only once" {
  with_catalog(() => {
    save_own("ama", old_herbs(35))
    migration = migrate(held: 1)
    receipt = approve(migration, "ama", 0, extra_coins: 6)
    expect summary("ama") == "v2 20c herb:20 herb:2" and terms_of_ama(migration) == "approved 6 0"
    expect receipt.int_at("accepted_loss") == 0 and receipt.int_at("report.exchanges.0.coins") == 14
    expect producer().get(migration).text_at("stage") == "done"

    power_loss()
    start([])
    expect game().get("{migration}/receipts/ama").body == receipt.body
    expect game().get("{migration}/receipts").json_at("receipts.0") == receipt.body
    expect refusal(approve(migration, "ama", 0, extra_coins: 6)) == "409 not_held"
    expect summary("ama") == "v2 20c herb:20 herb:2"
  })
}

test "an approval can pay part of the difference, if it accepts the rest" {
  with_catalog(() => {
    save_own("ama", old_herbs(35))
    migration = migrate(held: 1)
    refused = approve(migration, "ama", 1, extra_coins: 4)
    expect refusal(refused) == "409 loses_too_much"
    expect refused.text_at("message") == "the character would lose 2"
    expect_still_held(migration)
    expect approve(migration, "ama", 2, extra_coins: 4).status() == 200
    expect summary("ama") == "v2 18c herb:20 herb:2" and terms_of_ama(migration) == "approved 4 2"
  })
}

test "no more extra is paid than the loss, however much is offered or accepted" {
  with_catalog(() => {
    save_own("ama", old_herbs(35))
    migration = migrate(held: 1)
    _ = approve(migration, "ama", each(6, Int.max_value()), extra_coins: 1_000_000_000_000)
    expect summary("ama") == "v2 20c herb:20 herb:2" and terms_of_ama(migration) == "approved 6 0"
  })
}

test "the extra coins go by what the character has at the approval" {
  with_catalog(() => {
    save_own("ama", old_herbs(35))
    migration = migrate(held: 1)
    (played, ama, terms) = each(
      (old_herbs(34), "v3 10c herb:20 herb:2", "approved 3 0"),
      (old_herbs(33), "v3 0c herb:20 herb:2", "approved - 0"),
      (carrying(2, []), "v2 0c", "nothing_left - -"),
    )

    save_own("ama", played, 1)
    expect approve(migration, "ama", 0, extra_coins: 6).status() == 200
    expect summary("ama") == ama and terms_of_ama(migration) == terms
  })
}

test "a character who now gains is paid nothing extra, and keeps the gain" {
  with_catalog(() => {
    save_own("ama", carrying(2, [stack("old_herb"), stack("stone")]))
    recipes = `{"old_herb":{"coins_per_leftover":0},"stone":{"coins_per_leftover":5}}`
    migration = draft(recipes, allowed_loss: 0)
    expect commit(migration).int_at("held") == 1
    save_own("ama", carrying(2, [stack("stone")]), 1)
    _ = approve(migration, "ama", 0, extra_coins: 6)
    expect summary("ama") == "v3 5c" and terms_of_ama(migration) == "approved - -4"
  })
}

test "an approval with no extra coins has none on its receipt" {
  with_catalog(() => {
    save_own("ama", old_herbs(35))
    migration = migrate(held: 1)
    body = each(`{"accepted_loss":6}`, `{"accepted_loss":6,"extra_coins":0}`)
    expect not producer().post("{migration}/receipts/ama/approve", body).contains("extra_coins")
    expect summary("ama") == "v2 14c herb:20 herb:2" and terms_of_ama(migration) == "approved - 6"
  })
}

test "only a producer pays extra coins, and only a whole number from 0 to a trillion" {
  with_catalog(() => {
    save_own("ama", old_herbs(35))
    migration = migrate(held: 1)
    (path, body) = ("{migration}/receipts/ama/approve", `{"accepted_loss":0,"extra_coins":6}`)
    for extra in ["-1", "1.5", `"six"`, `"6"`, "1000000000001", "null"] {
      expect producer().post(path, body.replace("6", extra)).status() == 400
    }

    for other in [game(), designer()] { expect other.post(path, body).status() == 403 }
    expect_still_held(migration)
  })
}

test "a character who has the most worth that's allowed can be paid the whole difference" {
  with_catalog(() => {
    save_own("ama", old_herbs(35))
    migration = migrate(held: 1)
    save_own("ama", Inventory { ..old_herbs(35), coins: 1_000_000_000_000 - 350 }, 1)
    expect approve(migration, "ama", 0, extra_coins: 1_000_000_000_000).int_at("extra_coins") == 6
    expect summary("ama") == "v3 {1_000_000_000_000 - 330}c herb:20 herb:2"
  })
}

test "whatever fails while two producers pay, the extra coins come once, with the conversion" {
  set_time_limit(120s)
  with_catalog(() => {
    save_own("ama", old_herbs(35))
    migration = migrate(held: 1)
    replies =
      simulate(() => tasks.map_index(2, i => approve(migration, "ama", 2, extra_coins: 4 + i)))
    power_loss()
    start([])
    terms = terms_of_ama(migration)
    expect (terms, summary("ama")) is ("held - 6", "v1 0c old_herb:35")
      | ("approved 4 2", "v2 18c herb:20 herb:2")
      | ("approved 5 1", "v2 19c herb:20 herb:2")
    for i, reply in replies {
      if reply.end is :status(200) { expect terms == "approved {4 + i} {2 - i}" }
    }
  })
}

test "a payment that's repeated with its idempotency key is made once, even after a restart" {
  with_catalog(() => {
    save_own("ama", old_herbs(35))
    migration = migrate(held: 1)
    (path, body) = ("{migration}/receipts/ama/approve", `{"accepted_loss":0,"extra_coins":6}`)
    retrying = producer().with_header("idempotency-key", "approval-0123456789abcdef")
    first = retrying.post(path, body)
    power_loss()
    start([])
    expect retrying.post(path, body).body == first.body and first.int_at("extra_coins") == 6
    expect summary("ama") == "v2 20c herb:20 herb:2"
  })
}

test "a save that races a payment is either what's paid for or refused" {
  with_catalog(() => {
    save_own("ama", old_herbs(35))
    migration = migrate(held: 1)
    (saved, _) = simulate(only: [], () => {
      tasks.all(() => save("ama", old_herbs(34), 1, "ama"), () => approve(migration, "ama", 0, 6))
    })

    ending = (saved.status(), terms_of_ama(migration), summary("ama"))
    expect ending is (200, "approved 3 0", "v3 10c herb:20 herb:2")
      | (409, "approved 6 0", "v2 20c herb:20 herb:2")
  })
}

test "a rollback takes back the extra coins, whether or not the character has played since" {
  with_catalog(() => {
    save_own("ama", old_herbs(35))
    migration = migrate(held: 1)
    _ = approve(migration, "ama", 0, extra_coins: 6)
    (coins, rollback, ama) = each(
      (none, "restored", "v3 0c old_herb:35"),
      (some(20), "reversed", "v4 0c old_herb:35"),
      (some(120), "reversed", "v4 100c old_herb:35"),
    )

    if coins is some(now) { save_own("ama", converted_herbs(now), 2) }
    expect look_first(migration).int_at(rollback) == 1
      and roll_back(migration).int_at(rollback) == 1
    expect summary("ama") == ama and terms_of_ama(migration) == "approved 6 0"
  })
}

test "a conversion stands if the character has spent any of the extra coins" {
  with_catalog(() => {
    save_own("ama", old_herbs(35))
    migration = migrate(held: 1)
    _ = approve(migration, "ama", 0, extra_coins: 6)
    save_own("ama", converted_herbs(19), 2)
    expect counts(look_first(migration)) == "done 0 0 1 0"
    expect counts(roll_back(migration)) == "rolled_back 0 0 1 0"
    expect_own("ama", 3, converted_herbs(19))
    expect game().get("{migration}/receipts/ama").json_at("short_of") == `{"coins":1,"items":{}}`
  })
}
