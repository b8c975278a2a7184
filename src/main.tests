// Tests that go through every route. Those of each subject are in scenes/.
import json
import server/access_test { Customer }
import server/request_search
import server/scenarios { TestClient, stored_rows }
import ./inventory { Inventory }
import ./samples { carrying, catalog, stack }
import ./scenes/steps {
  approve, claim_herbs, commit, designer, draft, error_of, game, herb_recipes, keep, old_herbs,
  producer, roll_back, save, save_body, upload_body, with_characters, with_server,
}

with scenarios

// The request is refused if it has one more field, and is then taken as it is.
fn expect_read_whole(caller: TestClient, method: Str, path: Str, body: Str) {
  stored = stored_rows()
  with_more = `{"dry_run":true` + if body == `{}` { "}" } else { ",{body[1..]}" }
  refused = caller.call(method, path, with_more)
  expect "{method} {path} {refused.status()}" == "{method} {path} 400"
  expect error_of(refused) == "unknown_name" and stored_rows() == stored
  expect error_of(caller.call(method, path, body)) == ""
}

test "every write refuses a field that it doesn't know, and then changes nothing" {
  with_characters(() => {
    migration = draft(allowed_loss: 0)
    expect_read_whole(designer(), "POST", "/items", `{"items":{"moss":{"value":1}}}`)
    expect_read_whole(designer(), "POST", "/migrations", upload_body(herb_recipes, 0))
    expect_read_whole(designer(), "DELETE", draft(), `{}`)
    full = carrying(1, [stack("old_herb", 35)])
    expect_read_whole(game(), "PUT", "/characters/ama", save_body(full, 1, "nadia"))
    for (route, body) in [
      ("portions", `{}`),
      ("receipts/ama/approve", `{"accepted_loss":6}`),
      ("receipts/bih/keep", `{}`),
    ] {
      expect_read_whole(producer(), "POST", "{migration}/{route}", body)
    }

    _ = save("ama", carrying(1, []), 3)
    claimed = `{"version":4,"item":"herb","count":2}`
    expect_read_whole(game(), "POST", "/characters/ama/claims", claimed)
    expect_read_whole(producer(), "POST", "{migration}/rollback", `{}`)
  })
}

// Rolls one migration back, passes through each stage of another, and leaves that open, for the
// search to start from.
fn set_up_studio(name: Str) -> Customer {
  _ = designer().post("/items", json.object().put("items", catalog()).finish())
  for id in ["ama", "bih", "che", "eto"] { _ = save(id, old_herbs(5), player: name) }
  _ = save("abe", carrying(1, [stack("old_herb", 36)]), player: name)
  mistake = draft(allowed_loss: 6)
  _ = commit(mistake, 2)
  _ = save("ama", Inventory { ..carrying(2, [stack("herb", 2)]), coins: 14 }, 2, name)
  _ = roll_back(mistake, 1)
  _ = roll_back(mistake, 1)
  migration = draft()
  _ = commit(migration, 4)
  _ = approve(migration, "ama", 6)
  _ = approve(migration, "che", 2, extra_coins: 4)
  _ = claim_herbs("ama", 5, 1, "abe")
  _ = keep(migration, "bih")
  _ = draft(`{"herb":{"gives":{"item":"stone","count":9},"coins_per_leftover":0}}`)
  Customer { people: [producer(), designer(), game()] }
}

test "no sequence of requests breaks a rule, panics or gets a 500" (seed: request_search.Seed) {
  request_search.run(with_server, seed, set_up_studio)
}
