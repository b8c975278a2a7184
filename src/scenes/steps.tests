// What the scenes in this folder share. A scene runs the real server on a simulated network, disk
// and clock.
import json
import server/scenarios { Reply, TestClient, as_user }
import ../inventory { Inventory }
import ../items { Coins, SlotCount, StackSize }
import ../main
import ../samples { bag, carrying, catalog, stack }

// ---- Scenes to start from

// `saved` has any files that the data folder starts with.
pub fn with_server(scene: fn(), saved: [(Str, [u8])] = []) {
  tokens = [
    "GAME_TOKENS=realm:realm-0123456789abcdef",
    "DESIGNER_TOKENS=dina:dina-0123456789abcdef",
    "PRODUCER_TOKENS=pat:pat-0123456789abcdef",
  ]

  paths = saved.map(((name, _)) => "data/{name}")
  files = List.filled_by(saved.size, i => (paths[i][..], saved[i].1))
  scenarios.run(main.main, settings: tokens, files: files, scene)
}

pub fn with_catalog(scene: fn()) {
  with_server(() => {
    expect designer().post("/items", json.object().put("items", catalog()).finish()).status() == 200
    scene()
  })
}

// By `herb_recipes`, Ama and Bih lose 3 each, Che nothing, and Eto 6. Fon has nothing to convert.
pub fn with_characters(scene: fn()) {
  with_catalog(() => {
    expect save("ama", old_herbs(4), player: "nadia").status() == 201
    expect save("bih", old_herbs(1), player: "samuel").status() == 201
    expect save("che", old_herbs(3), player: "yvonne").status() == 201
    expect save("eto", old_herbs(5), player: "samuel").status() == 201
    expect save("fon", carrying(1, [stack("stone")]), player: "paul").status() == 201
    scene()
  })
}

// Ama's one slot takes 20 of her 50 new herbs. Bih is the same player's, and Che is another's.
pub fn with_overflow(scene: fn()) {
  with_catalog(() => {
    _ = save("ama", carrying(1, [stack("old_herb", 25)]))
    _ = save("bih", carrying(1, [stack("herb", 5)]))
    _ = save("che", carrying(1, []), player: "yvonne")
    _ = commit(draft(`{"old_herb":{"gives":{"item":"herb","count":2},"coins_per_leftover":0}}`))
    scene()
  })
}

// ---- Callers

pub fn client(name: Str) -> TestClient {
  as_user(name).with_header("authorization", "Bearer {name}-0123456789abcdef")
}

pub fn game() -> TestClient { client("realm") }

pub fn designer() -> TestClient { client("dina") }

pub fn producer() -> TestClient { client("pat") }

// ---- Items

// Uploads that many items, whose ids go up from "item{first}".
pub fn add_numbered_items(first: Int, count: Int) -> Reply {
  var items = json.object()
  for i in first..first + count { items = items.raw("item{i}", `{"value":1}`) }
  designer().post("/items", json.object().object("items", items).finish())
}

// ---- Characters

pub fn old_herbs(count: StackSize, slots: SlotCount = 2) -> Inventory {
  carrying(slots, [stack("old_herb", count)])
}

pub fn sack_of(item: Str, count: StackSize, coins: Coins = 0) -> Inventory {
  Inventory { ..carrying(1, [bag("sack", [stack(item, count)])]), coins }
}

pub fn save_body(inventory: Inventory, version: Int, player: Str) -> Text {
  json.object()
    .put("player", player)
    .put("version", version)
    .put("level", inventory.level)
    .put("backpack_slots", inventory.backpack_slots)
    .put("coins", inventory.coins)
    .put("worn", inventory.worn)
    .raw("backpack", json.encode_deep(inventory.backpack) catch _ { panic("too deep") })
    .finish()
}

pub fn save(id: Str, inventory: Inventory, version: Int = 0, player: Str = "nadia") -> Reply {
  game().put("/characters/{id}", save_body(inventory, version, player))
}

// Saves a character who has a player to themselves.
pub fn save_own(id: Str, inventory: Inventory, version: Int = 0) {
  expect save(id, inventory, version, player: id).int_at("version") == version + 1
}

pub fn claim_herbs(id: Str, version: Int, count: Int, shelf: Str = "ama") -> Reply {
  body = json.object()
    .put("version", version)
    .put("item", "herb")
    .put("count", count)
    .put("shelf", shelf)
  game().post("/characters/{id}/claims", body.finish())
}

// A character's version, coins and backpack, as in "v2 7c herb:2".
pub fn summary(id: Str) -> Text {
  loaded = game().get("/characters/{id}")
  stacks = List.filled_by(loaded.int_at("backpack.size"), i => {
    " {loaded.text_at("backpack.{i}.item")}:{loaded.int_at("backpack.{i}.count")}"
  })

  "v{loaded.int_at("version")} {loaded.int_at("coins")}c{stacks.join("")}"
}

pub fn expect_own(id: Str, version: Int, inventory: Inventory, shelf: Str = "") {
  loaded = json.decode<json.Tree>(game().get("/characters/{id}").body)
  expect loaded == json.decode<json.Tree>(save_body(inventory, version, id))
  chest = game().get("/players/{id}/chest")
  expect shelf
    == if chest.int_at("shelves.size") == 0 { "" } else { chest.json_at("shelves.0.items") }
}

pub fn shelves() -> Text { game().get("/players/nadia/chest").json_at("shelves") }

// ---- Migrations

// Three old herbs, worth 30, become two herbs, worth 30. Each one that's left over loses 3.
pub const herb_recipes =
  `{"old_herb":{"batch":3,"gives":{"item":"herb","count":2},"coins_per_leftover":7}}`

pub fn upload_body(recipes: Str, allowed_loss: Int) -> Text {
  json.object()
    .put("title", "Rework")
    .put("allowed_loss", allowed_loss)
    .raw("recipes", recipes)
    .finish()
}

pub fn upload(recipes: Str, allowed_loss: Int = 3) -> Reply {
  designer().post("/migrations", upload_body(recipes, allowed_loss))
}

// Returns the new migration's path.
pub fn draft(recipes: Str = herb_recipes, allowed_loss: Int = 3) -> Text {
  "/migrations/{upload(recipes, allowed_loss).text_at("id")}"
}

pub fn commit(migration: Str, size: Int = 100) -> Reply {
  producer().post("{migration}/portions", json.object().put("size", size).finish())
}

// Uploads `herb_recipes`, and commits it in one portion that has to convert and hold that many.
// Returns its path.
pub fn migrate(converted: Int = 0, held: Int = 0, allowed_loss: Int = 0) -> Text {
  migration = draft(herb_recipes, allowed_loss)
  portion = commit(migration)
  expect portion.int_at("converted") == converted and portion.int_at("held") == held
  expect portion.text_at("stage") == if held == 0 { "done" } else { "reviewing" }
  migration
}

pub fn approve(
  migration: Str,
  character: Str,
  accepted_loss: Int,
  extra_coins: Int? = none,
) -> Reply {
  var body = json.object().put("accepted_loss", accepted_loss)
  if extra_coins is some(offered) { body = body.put("extra_coins", offered) }
  producer().post("{migration}/receipts/{character}/approve", body.finish())
}

pub fn keep(migration: Str, character: Str) -> Reply {
  producer().post("{migration}/receipts/{character}/keep", "")
}

pub fn roll_back(migration: Str, size: Int = 100) -> Reply {
  producer().post("{migration}/rollback", json.object().put("size", size).finish())
}

pub fn look_first(migration: Str) -> Reply { producer().get("{migration}/rollback") }

// ---- Replies

// A refusal's status and code, and what it's about if it says.
pub fn refusal(reply: Reply) -> Text {
  subject = if reply.body.contains(`"about"`) { " {reply.text_at("about")}" } else { "" }
  "{reply.status()} {reply.text_at("error")}{subject}"
}

pub fn error_of(reply: Reply) -> Text {
  if reply.status() < 300 { "" } else { reply.text_at("error") }
}

pub fn ranked(reply: Reply) -> Text {
  entries = List.filled_by(reply.int_at("players.size"), i => {
    "{reply.text_at("players.{i}.player")} {reply.int_at("players.{i}.loss")}"
  })

  entries.join(", ")
}

// A trial's totals for those who lose gear, and for those who overflow.
pub fn warnings(tried: Reply) -> List<Int> {
  ["losing_gear", "overflowing"].map(name => tried.int_at("totals.{name}"))
}

// A rollback's stage, and its counts of restored, reversed, stands and untouched.
pub fn counts(reply: Reply) -> Text {
  numbers = ["restored", "reversed", "stands", "untouched"].map(name => "{reply.int_at(name)}")
  "{reply.text_at("stage")} {numbers.join(" ")}"
}

pub fn is_anything_retired() -> Bool { game().get("/items").contains("retired_by") }
