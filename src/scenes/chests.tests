// The claim chest.
import tasks
import server/scenarios
import ../samples { carrying }
import ./steps {
  claim_herbs, commit, designer, draft, game, migrate, old_herbs, producer, refusal, save, shelves,
  summary, with_catalog, with_overflow,
}

with scenarios

test "what didn't fit waits in the chest, through saves, until there's room" {
  with_overflow(() => {
    expect shelves() == `[{"character":"ama","items":{"herb":30}}]`
    expect game().get("/players/nobody/chest").status() == 404
    expect refusal(claim_herbs("ama", 2, 1)) == "409 no_room"
    expect save("ama", carrying(3, []), 2).status() == 200
    expect refusal(claim_herbs("ama", 3, 31)) == "409 not_in_chest"

    body = `{"version":3,"item":"herb","count":30}`
    for other in [designer(), producer()] {
      expect other.post("/characters/ama/claims", body).status() == 403
    }

    expect game().post("/characters/ama/claims", body).status() == 200
    expect refusal(game().post("/characters/ama/claims", body)) == "409 stale_version"
    expect summary("ama") == "v4 0c herb:20 herb:10" and shelves() == "[]"
  })
}

test "a chest is shown in pages, which leave out empty shelves" {
  with_catalog(() => {
    for (id, count) in [("ama", 33), ("bih", 3), ("che", 36)] {
      _ = save(id, old_herbs(count, slots: 1))
    }

    _ = migrate(converted: 3)
    path = "/players/nadia/chest"
    first = game().get("{path}?limit=1")
    expect first.json_at("shelves") == `[{"character":"ama","items":{"herb":2}}]`
    expect game().get("{path}?limit=1&from={first.text_at("next")}").body
      == `{"shelves":[{"character":"che","items":{"herb":4}}]}`
    for limit in [0, 201] { expect game().get("{path}?limit={limit}").status() == 400 }
    expect claim_herbs("ama", 2, count: 0).status() == 400
  })
}

test "only the same player's characters share a chest" {
  with_overflow(() => {
    expect refusal(claim_herbs("che", 1, 1)) == "409 no_such_shelf"
    expect claim_herbs("bih", 1, 16).text_at("message") == "there's only room for 15"
    expect claim_herbs("bih", 1, 15).status() == 200
    expect summary("bih") == "v2 0c herb:20"
      and shelves() == `[{"character":"ama","items":{"herb":15}}]`
  })
}

test "two characters can't both claim the same items" {
  with_overflow(() => {
    _ = save("abe", carrying(2, []))
    _ = save("bih", carrying(2, []), 1)
    (abe, bih) = simulate(
      only: [],
      () => tasks.all(() => claim_herbs("abe", 1, 20), () => claim_herbs("bih", 2, 20)),
    )
    expect [abe.status(), bih.status()].sorted() == [200, 409]
    expect shelves() == `[{"character":"ama","items":{"herb":10}}]`
  })
}

test "herbs that are claimed while a migration pays for them are paid for once" {
  with_overflow(() => {
    migration = draft(`{"herb":{"coins_per_leftover":15}}`)
    (claimed, _) = simulate(only: [], () => {
      tasks.all(() => claim_herbs("bih", 1, 15), () => commit(migration))
    })

    expect (claimed.status(), summary("ama"), summary("bih")) is (200, "v4 525c", "v3 300c")
      | (409, "v3 750c", "v2 75c")
    expect shelves() == "[]"
  })
}

test "a later migration converts the chest, and its items can't slip to a character who's done" {
  with_overflow(() => {
    _ = save("abe", carrying(2, []))
    migration = draft(`{"herb":{"coins_per_leftover":15}}`)
    _ = commit(migration, 1)
    expect refusal(claim_herbs("abe", 1, 20)) == "409 retired_item herb"
    _ = commit(migration)
    expect summary("ama") == "v3 750c" and shelves() == "[]"
  })
}
