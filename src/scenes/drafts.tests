// Uploading and discarding drafts.
import server/scenarios
import ./steps {
  designer, draft, game, herb_recipes, producer, refusal, upload, upload_body, with_catalog,
}

with scenarios

test "only a designer uploads or discards a draft" {
  with_catalog(() => {
    migration = draft()
    expect producer().get(migration).json_at("recipes") == herb_recipes
    expect producer().get("/migrations").text_at("migrations.0.designer") == "dina"
    for other in [game(), producer()] {
      expect other.post("/migrations", upload_body(herb_recipes, 3)).status() == 403
      expect other.delete(migration).status() == 403
    }

    expect designer().delete(migration).status() == 204
    expect designer().get(migration).status() == 404
  })
}

test "recipes that make no sense are refused" {
  with_catalog(() => {
    expect refusal(upload(herb_recipes.replace("old_herb", "moss"))) == "422 unknown_item moss"
    expect refusal(upload(herb_recipes.replace(`"herb"`, `"moss"`))) == "422 unknown_item moss"
    for recipes in [
      `{}`,
      `{"herb":{}}`,
      `{"herb":{"batch":0,"coins_per_leftover":1}}`,
      `{"herb":{"coins_per_leftover":-1}}`,
      `{"herb":{"coins_per_leftover":1},"herb":{"coins_per_leftover":2}}`,
      `{"herb":{"gives":{"item":"herb","count":2},"coins_per_leftover":1}}`,
      `{"herb":{"gives":{"item":"stone","count":2},"coins_per_leftover":1},"stone":{"coins_per_leftover":1}}`,
    ] {
      expect upload(recipes).status() == 400
    }

    expect upload(herb_recipes, allowed_loss: -1).status() == 400
    expect designer().get("/migrations").int_at("migrations.size") == 0
  })
}
