// The catalog of items.
import server/scenarios { anonymous, kill, start }
import ./steps {
  add_numbered_items, client, commit, designer, draft, game, producer, refusal, with_catalog,
  with_server,
}

with scenarios

const herb = `{"items":{"herb":{"value":15,"stack_limit":20}}}`

test "an item survives a crash, and can be uploaded again but not changed" {
  with_server(() => {
    expect designer().post("/items", herb).int_at("added") == 1
    kill()
    start([])
    expect designer().post("/items", herb).int_at("added") == 0

    changed = `{"items":{"moss":{"value":1},"herb":{"value":16,"stack_limit":20}}}`
    expect refusal(designer().post("/items", changed)) == "409 item_exists herb"
    expect designer().post("/items", `{"items":{"moss":{"value":2}}}`).int_at("added") == 1
  })
}

test "an item doesn't stack and isn't a bag, unless it says so" {
  with_server(() => {
    _ = designer().post("/items", `{"items":{"band":{"value":5,"gear":{"slots":["left"]}}}}`)
    expect game().get("/items").json_at("items.0")
      == `{"id":"band","value":5,"stack_limit":1,"bag_slots":0,"gear":{"slots":["left"],"min_level":0}}`
  })
}

test "an item that makes no sense is refused" {
  with_server(() => {
    for item in [
      `"a":{"value":-1}`,
      `"a":{"value":1,"stack_limit":0}`,
      `"a":{"value":1,"stack_limit":2,"bag_slots":4}`,
      `"a":{"value":1,"bag_slots":4,"gear":{"slots":["back"]}}`,
      `"a":{"value":1,"gear":{"slots":[]}}`,
      `"a/b":{"value":1}`,
      `"":{"value":1}`,
    ] {
      expect designer().post("/items", "\{\"items\":\{{item}}}").status() == 400
    }
  })
}

test "only a designer adds items" {
  with_server(() => {
    expect anonymous().post("/items", herb).status() == 401
    expect client("stranger").post("/items", herb).status() == 401
    expect refusal(game().post("/items", herb)) == "403 wrong_role"
    expect refusal(producer().post("/items", herb)) == "403 wrong_role"
  })
}

test "the catalog has room for 50,000 items" {
  set_time_limit(120s)
  with_server(() => {
    expect add_numbered_items(0, 25_000).int_at("added") == 25_000
    expect add_numbered_items(25_000, 24_999).int_at("added") == 24_999
    expect refusal(add_numbered_items(49_999, 2)) == "409 catalog_full"
    expect add_numbered_items(49_999, 1).int_at("added") == 1
    expect add_numbered_items(49_999, 1).int_at("added") == 0
  })
}

test "the catalog shows which migration retired an item" {
  with_catalog(() => {
    migration = draft()
    expect not game().get("/items").contains("retired_by")
    _ = commit(migration)
    next = game().get("/items?limit=2").text_at("next")
    listed = game().get("/items?from={next}")
    expect listed.text_at("items.0.id") == "old_herb" and listed.int_at("items.0.stack_limit") == 50
    expect "/migrations/{listed.text_at("items.0.retired_by")}" == migration
  })
}
