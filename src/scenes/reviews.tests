// Receipts, and reviews of the characters who were held.
import tasks
import server/scenarios
import ../inventory { Inventory }
import ../samples { carrying }
import ./steps {
  approve, commit, designer, draft, game, herb_recipes, keep, migrate, old_herbs, producer, ranked,
  refusal, save, save_own, summary, with_catalog, with_characters,
}

with scenarios

test "each receipt has what the preview showed, and they can be listed by outcome" {
  with_characters(() => {
    migration = draft()
    affected = ["ama", "bih", "che", "eto"]
    previews = affected.map(id => producer().get("{migration}/trial/{id}").json_at("report"))
    _ = commit(migration)
    expect affected.map(id => game().get("{migration}/receipts/{id}").json_at("report")) == previews
    expect game().get("{migration}/receipts/fon").status() == 404
    expect producer().get(migration).json_at("receipts")
      == `{"converted":3,"held":1,"approved":0,"kept":0,"nothing_left":0}`

    held = producer().get("{migration}/receipts?outcome=held")
    expect held.int_at("receipts.size") == 1 and held.text_at("receipts.0.character") == "eto"
    next = producer().get("{migration}/receipts?limit=2").text_at("next")
    expect producer().get("{migration}/receipts?from={next}").text_at("receipts.0.character")
      == "che"
  })
}

test "a held character is converted once a producer accepts their whole loss" {
  with_characters(() => {
    migration = migrate(converted: 3, held: 1, allowed_loss: 3)
    for other in [game(), designer()] {
      expect other.post("{migration}/receipts/eto/approve", `{"accepted_loss":6}`).status() == 403
      expect other.post("{migration}/receipts/eto/keep", "").status() == 403
    }

    expect commit(draft()).text_at("error") == "migration_open"
    expect refusal(approve(migration, "ama", 6)) == "409 not_held"
    expect refusal(approve(migration, "eto", 5)) == "409 loses_too_much"
    expect approve(migration, "eto", 6).text_at("reviewer") == "pat"
    expect refusal(approve(migration, "eto", 6)) == "409 not_held"
    expect summary("eto") == "v2 14c herb:2"
      and producer().get(migration).text_at("stage") == "done"
  })
}

test "an approval applies to what the character has now" {
  with_characters(() => {
    migration = draft(allowed_loss: 0)
    _ = commit(migration)
    _ = save("ama", old_herbs(2), 1)
    _ = save("bih", carrying(1, []), 1, "samuel")
    expect refusal(approve(migration, "ama", 3)) == "409 loses_too_much"
    expect approve(migration, "bih", 3).text_at("outcome") == "nothing_left"
    expect summary("ama") == "v2 0c old_herb:2" and summary("bih") == "v2 0c"
  })
}

test "a character who keeps their old items can be offered better terms later" {
  with_characters(() => {
    migration = migrate(converted: 3, held: 1, allowed_loss: 3)
    expect keep(migration, "eto").text_at("outcome") == "kept"
      and summary("eto") == "v1 0c old_herb:5"
    expect refusal(approve(migration, "eto", 6)) == "409 not_held"
    tried = producer().get("{migration}/trial")
    expect tried.int_at("totals.settled") == 4 and ranked(tried) == ""

    expect commit(draft(herb_recipes.replace(":7", ":10"))).int_at("converted") == 1
    expect summary("eto") == "v2 20c herb:2" and summary("ama") == "v2 7c herb:2"
  })
}

test "a character who would be too rich is held, and can only keep their items" {
  with_catalog(() => {
    _ = save("ama", Inventory { ..old_herbs(1), coins: 999_999_999_990 })
    migration = draft(herb_recipes.replace(":7", ":11"))
    expect producer().get("{migration}/trial?held=true").text_at("players.0.characters.0.forecast")
      == "too_rich"
    expect commit(migration).int_at("held") == 1
    expect refusal(approve(migration, "ama", 0)) == "409 too_rich"
    expect refusal(approve(migration, "ama", 0, extra_coins: 6)) == "409 too_rich"
    expect keep(migration, "ama").status() == 200
  })
}

test "letting a character keep their items takes no body but an empty object" {
  with_catalog(() => {
    save_own("bih", old_herbs(35, slots: 1))
    migration = migrate(held: 1)
    path = "{migration}/receipts/bih/keep"
    for body in [`{"extra_coins":6}`, `{"extra_coins":0}`, `{"note":null}`, `{"":{}}`] {
      expect refusal(producer().post(path, body)) == "400 unknown_name"
    }

    for body in ["[1]", "junk", "[]", "null", "0", `""`, " ", `{`, `{}{}`] {
      expect producer().post(path, body).status() == 400
      expect producer().post(path, body, :text).status() == 400
    }

    expect game().get("{migration}/receipts/bih").text_at("outcome") == "held"
    expect producer().get(migration).text_at("stage") == "reviewing"
    kept = producer().post(path, each("", `{}`, "\{ }\n"))
    expect kept.status() == 200 and kept.text_at("outcome") == "kept"
    expect summary("bih") == "v1 0c old_herb:35"
  })
}

test "a wrong role is refused first, then a body, and then what the path names" {
  with_catalog(() => {
    _ = save("bih", old_herbs(35, slots: 1))
    migration = migrate(held: 1)
    body = `{"extra_coins":6}`
    expect refusal(game().post("{migration}/receipts/bih/keep", body)) == "403 wrong_role"
    expect refusal(producer().post("{migration}/receipts/nobody/keep", body)) == "400 unknown_name"
    expect keep(migration, "nobody").status() == 404
    expect designer().call("DELETE", migration, "[1]").status() == 400
    expect refusal(designer().delete(migration)) == "409 already_started"
    expect producer().get(migration).text_at("stage") == "reviewing"
  })
}

test "when reviews race, only one decides" {
  with_characters(() => {
    migration = migrate(converted: 3, held: 1, allowed_loss: 3)
    statuses = simulate(only: [], () => tasks.map_index(3, i => {
      (if i == 0 { keep(migration, "eto") } else { approve(migration, "eto", 6) }).status()
    }))

    expect statuses.sorted() == [200, 409, 409]
    expect summary("eto") == if statuses[0] == 200 { "v1 0c old_herb:5" } else { "v2 14c herb:2" }
  })
}
