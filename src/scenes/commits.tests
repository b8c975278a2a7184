// Committing a migration in portions.
import tasks
import server/scenarios { power_loss, start }
import ../inventory { Inventory }
import ../samples { carrying, stack }
import ./steps {
  commit, designer, draft, game, old_herbs, producer, refusal, save, summary, upload, with_catalog,
  with_characters,
}

with scenarios

fn expect_committed_once() {
  expect ["ama", "bih", "che", "eto", "fon"].map(id => summary(id))
    == ["v2 7c herb:2", "v2 7c", "v2 0c herb:2", "v1 0c old_herb:5", "v1 0c stone:1"]
}

test "a commit resumes where it stopped, and holds the character who would lose too much" {
  with_characters(() => {
    migration = draft()
    for other in [game(), designer()] {
      expect other.post("{migration}/portions", "\{}").status() == 403
    }

    expect commit(migration, 2).body == `{"visited":2,"converted":2,"held":0,"stage":"committing"}`
    expect summary("che") == "v1 0c old_herb:3"
    expect refusal(designer().delete(migration)) == "409 already_started"

    power_loss()
    start([])
    expect commit(migration, 3).body == `{"visited":3,"converted":1,"held":1,"stage":"reviewing"}`
    expect commit(migration).body == `{"visited":0,"converted":0,"held":0,"stage":"reviewing"}`
    expect_committed_once()
  })
}

test "a migration with no characters is done at once" {
  with_catalog(() => {
    expect commit(draft()).body == `{"visited":0,"converted":0,"held":0,"stage":"done"}`
    expect commit("/migrations/none").status() == 404
  })
}

test "once a commit has begun, old items can be spent but not gained" {
  with_characters(() => {
    migration = draft()
    _ = commit(migration, 1)
    expect refusal(save("ama", old_herbs(4), 1)) == "409 stale_version"
    expect refusal(save("ama", old_herbs(4), 2)) == "409 retired_item old_herb"
    expect refusal(save("abe", old_herbs(1))) == "409 retired_item old_herb"
    expect refusal(save("eto", old_herbs(6), 1, "samuel")) == "409 retired_item old_herb"

    // With one fewer left over, Eto is within the limit.
    expect save("eto", old_herbs(4), 1, "samuel").status() == 200
    expect commit(migration).text_at("stage") == "done" and summary("eto") == "v3 7c herb:2"
  })
}

test "one migration is open at a time, and a later one can't give what it retired" {
  with_characters(() => {
    first = draft(allowed_loss: 6)
    backward = `{"stone":{"gives":{"item":"old_herb","count":1},"coins_per_leftover":0}}`
    (second, third) = (draft(backward), draft(`{"herb":{"coins_per_leftover":15}}`))
    _ = commit(first, 1)
    expect commit(third).text_at("error") == "migration_open"
    expect commit(first).text_at("stage") == "done"

    for reply in [commit(second), producer().get("{second}/trial"), upload(backward)] {
      expect refusal(reply) == "409 retired_item old_herb"
    }

    expect commit(third).text_at("stage") == "done" and summary("ama") == "v3 37c"
  })
}

test "a portion ends at 10,000 stacks, even if it's the conversion that makes them" {
  with_catalog(() => {
    for i in 0..12 { _ = save("c{i}", carrying(1_000, [stack("old_herb", 50)])) }
    to_rings = draft(`{"old_herb":{"gives":{"item":"ring","count":20},"coins_per_leftover":0}}`)
    expect [commit(to_rings), commit(to_rings)].map(reply => reply.int_at("visited")) == [10, 2]

    to_coins = draft(`{"ring":{"coins_per_leftover":100}}`)
    expect [commit(to_coins), commit(to_coins)].map(reply => reply.int_at("visited")) == [10, 2]
  })
}

test "the stacks that are made for a character who's too rich count toward a portion too" {
  with_catalog(() => {
    hoard = Inventory { ..carrying(1_000, [stack("old_herb", 50)]), coins: 999_999_999_000 }
    for i in 0..12 { _ = save("c{i}", hoard) }
    to_rings = draft(`{"old_herb":{"gives":{"item":"ring","count":20},"coins_per_leftover":0}}`)
    expect commit(to_rings).body == `{"visited":10,"converted":0,"held":10,"stage":"committing"}`
  })
}

test "whatever fails while two producers commit, each character is converted once" {
  set_time_limit(120s)
  with_characters(() => {
    migration = draft()
    _ = simulate(() => tasks.map_index(2, _ => commit(migration, 2)))
    expect commit(migration).text_at("stage") == "reviewing"
    power_loss()
    start([])
    expect_committed_once()
  })
}

test "a portion that's repeated with its idempotency key goes no further, even after a restart" {
  with_characters(() => {
    path = "{draft()}/portions"
    retrying = producer().with_header("idempotency-key", "portion-0123456789abcdef")
    first = retrying.post(path, `{"size":2}`)
    power_loss()
    start([])
    expect retrying.post(path, `{"size":2}`).body == first.body and first.int_at("converted") == 2
    expect summary("ama") == "v2 7c herb:2" and summary("che") == "v1 0c old_herb:3"
  })
}

test "a save that races a commit is either converted or refused" {
  with_characters(() => {
    migration = draft()
    (saved, _) = simulate(
      only: [],
      () => tasks.all(() => save("ama", old_herbs(6), 1), () => commit(migration)),
    )
    expect (saved.status(), summary("ama")) is (200, "v3 0c herb:4") | (409, "v2 7c herb:2")
  })
}
