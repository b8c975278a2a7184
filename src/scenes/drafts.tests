// Uploading and discarding drafts.
import json
import server/scenarios
import ./steps {
  add_numbered_items, designer, draft, game, herb_recipes, producer, refusal, upload, upload_body,
  with_catalog, with_server,
}

with scenarios

test "only a designer uploads or discards a draft" {
  with_catalog(() => {
    migration = draft()
    expect producer().get(migration).json_at("recipes") == herb_recipes
    expect producer().get("/migrations").text_at("migrations.0.designer") == "dina"
    for other in [game(), producer()] {
      expect other.post("/migrations", upload_body(herb_recipes, 3)).status() == 403
      expect other.delete(migration).status() == 403
    }

    expect designer().delete(migration).status() == 204
    expect designer().get(migration).status() == 404
  })
}

test "recipes that make no sense are refused" {
  with_catalog(() => {
    expect refusal(upload(herb_recipes.replace("old_herb", "moss"))) == "422 unknown_item moss"
    expect refusal(upload(herb_recipes.replace(`"herb"`, `"moss"`))) == "422 unknown_item moss"
    for recipes in [
      `{}`,
      `{"herb":{}}`,
      `{"herb":{"batch":0,"coins_per_leftover":1}}`,
      `{"herb":{"coins_per_leftover":-1}}`,
      `{"herb":{"coins_per_leftover":1},"herb":{"coins_per_leftover":2}}`,
      `{"herb":{"gives":{"item":"herb","count":2},"coins_per_leftover":1}}`,
      `{"herb":{"gives":{"item":"stone","count":2},"coins_per_leftover":1},"stone":{"coins_per_leftover":1}}`,
    ] {
      expect upload(recipes).status() == 400
    }

    expect upload(herb_recipes, allowed_loss: -1).status() == 400
    expect designer().get("/migrations").int_at("migrations.size") == 0
  })
}

test "a title has 1 to 200 characters, and migrations are listed in pages" {
  with_catalog(() => {
    for (length, status) in [(0, 400), (201, 400), (200, 201)] {
      body = upload_body(herb_recipes, 0).replace("Rework", "é".repeat(length))
      expect designer().post("/migrations", body).status() == status
    }

    for _ in 0..2 { _ = draft() }
    first = designer().get("/migrations?limit=2")
    last = designer().get("/migrations?limit=2&from={first.text_at("next")}")
    expect first.int_at("migrations.size") == 2 and last.int_at("migrations.size") == 1
    expect not first.contains(last.text_at("migrations.0.id")) and not last.contains(`"next"`)
  })
}

test "a draft has up to 2,000 recipes" {
  with_server(() => {
    expect add_numbered_items(0, 2_001).status() == 200
    for (count, status) in [(2_000, 201), (2_001, 400)] {
      var recipes = json.object()
      for i in 0..count { recipes = recipes.raw("item{i}", `{"coins_per_leftover":1}`) }
      expect upload(recipes.finish()).status() == status
    }
  })
}
