// Trials, and previews of one character.
import json
import random
import server/scenarios { stored_rows }
import ../inventory { Inventory }
import ../samples { any_inventory, any_recipes, bag, carrying, stack }
import ../verdict { Report }
import ./steps {
  commit, designer, draft, game, herb_recipes, keep, migrate, old_herbs, producer, ranked, save,
  save_own, summary, warnings, with_catalog, with_characters,
}

with scenarios

data Previewed is json.Json { report: Report? }

// Compares each character in a trial with their own preview, and the totals with all of those.
fn expect_previews_shown(migration: Str) {
  var losing_gear = 0, overflowing = 0
  tried = json.parse(producer().get("{migration}/trial").body)
  for player in tried.at("players").items() {
    for entry in player.at("characters").items() {
      preview = producer().get("{migration}/trial/{entry.at("character").text()}")
      report = json.decode<Previewed>(preview.body).report
      shown = ["loss", "slots_emptied", "items_to_chest"].map(name => entry.at(name).opt_int())
      expect shown == [report?.loss, report?.unequipped.size, report?.to_chest.values().sum()]
      if (shown[1] else 0) > 0 { losing_gear += 1 }
      if (shown[2] else 0) > 0 { overflowing += 1 }
    }
  }

  query = "skip=1&limit=1&held=true"
  expect warnings(producer().get("{migration}/trial?{query}")) == [losing_gear, overflowing]
}

test "a trial ranks players by what their characters lose, and changes nothing" {
  with_characters(() => {
    migration = draft()
    stored = stored_rows("characters")
    tried = producer().get("{migration}/trial")
    expect tried.json_at("totals")
      == `{"settled":0,"unaffected":1,"allowed":3,"held":1,"lost":12,"gained":0,"coins_paid":28,"losing_gear":0,"overflowing":0}`
    expect ranked(tried) == "samuel 9, nadia 3, yvonne 0"
    expect tried.json_at("players.0.characters.1")
      == `{"character":"eto","forecast":"loses_too_much","loss":6,"slots_emptied":0,"items_to_chest":0}`
    expect ranked(producer().get("{migration}/trial?skip=1&limit=1")) == "nadia 3"
    expect ranked(producer().get("{migration}/trial?skip=9")) == ""
    expect ranked(producer().get("{migration}/trial?held=true")) == "samuel 9"
    expect stored_rows("characters") == stored
  })
}

test "a trial shows gains, breaks ties by name, and follows the latest saves" {
  with_characters(() => {
    migration = draft(herb_recipes.replace(":7", ":12"))
    _ = save("che", old_herbs(1), 1, "yvonne")
    tried = designer().get("{migration}/trial")
    expect ranked(tried) == "nadia -2, yvonne -2, samuel -6" and tried.int_at("totals.gained") == 10
  })
}

test "a preview shows what one character would end up with" {
  with_characters(() => {
    migration = draft()
    eto = producer().get("{migration}/trial/eto")
    expect eto.text_at("forecast") == "loses_too_much" and eto.int_at("report.loss") == 6
    expect eto.json_at("after")
      == `{"coins":14,"worn":{},"backpack":[{"item":"herb","count":2,"contents":[]}]}`
    expect producer().get("{migration}/trial/fon").body == `{"forecast":"unaffected"}`
    expect producer().get("{migration}/trial/nobody").status() == 404
  })
}

test "a trial shows who would lose the use of their gear, and whose items would go to the chest" {
  with_catalog(() => {
    recipes = """
      \{"old_herb": \{"batch": 3, "gives": \{"item": "herb", "count": 2}, "coins_per_leftover": 7},
       "old_ring": \{"gives": \{"item": "royal_ring", "count": 1}, "coins_per_leftover": 0},
       "old_sack": \{"coins_per_leftover": 30}}
      """
    save_own("ama", old_herbs(33))
    save_own("bih", old_herbs(35, slots: 1))
    var che = carrying(1, [bag("old_sack", List.filled(4, stack("amulet")))])
    che.worn["left"] = "old_ring"
    save_own("che", che)

    migration = draft(recipes, allowed_loss: 0)
    tried = producer().get("{migration}/trial")
    expect List.filled_by(3, i => tried.json_at("players.{i}.characters.0")) == [
      `{"character":"bih","forecast":"loses_too_much","loss":6,"slots_emptied":0,"items_to_chest":2}`,
      `{"character":"ama","forecast":"allowed","loss":0,"slots_emptied":0,"items_to_chest":0}`,
      `{"character":"che","forecast":"allowed","loss":0,"slots_emptied":1,"items_to_chest":4}`,
    ]
    for query in ["", "?held=true", "?limit=1"] {
      expect warnings(producer().get("{migration}/trial{query}")) == [1, 2]
    }

    expect commit(migration).body == `{"visited":3,"converted":2,"held":1,"stage":"reviewing"}`
    expect warnings(producer().get("{migration}/trial")) == [0, 1]
  })
}

test "a character who would be too rich has no numbers in a trial, and no report once held" {
  with_catalog(() => {
    _ = save("ama", Inventory { ..old_herbs(1, slots: 1), coins: 999_999_999_990 })
    migration = draft(`{"old_herb":{"coins_per_leftover":11}}`, allowed_loss: 0)
    tried = producer().get("{migration}/trial")
    expect tried.json_at("players")
      == `[{"player":"nadia","loss":0,"characters":[{"character":"ama","forecast":"too_rich"}]}]`
    expect tried.json_at("totals")
      == `{"settled":0,"unaffected":0,"allowed":0,"held":1,"lost":0,"gained":0,"coins_paid":0,"losing_gear":0,"overflowing":0}`

    _ = commit(migration)
    receipt = producer().get("{migration}/receipts/ama")
    expect receipt.text_at("outcome") == "held" and not receipt.contains("report")
  })
}

test "a trial shows a held character as held, whatever they have now" {
  with_characters(() => {
    migration = draft(allowed_loss: 0)
    _ = commit(migration)
    _ = save("ama", old_herbs(3), 1)
    _ = save("bih", carrying(1, []), 1, "samuel")
    expect commit(migration).text_at("stage") == "reviewing"
      and summary("ama") == "v2 0c old_herb:3"

    tried = producer().get("{migration}/trial?held=true")
    expect ranked(tried) == "samuel 6, nadia 0"
    expect tried.int_at("totals.held") == 3 and tried.int_at("totals.allowed") == 0
    ama = producer().get("{migration}/trial/ama")
    expect ama.text_at("forecast") == "still_held" and ama.int_at("after.backpack.0.count") == 2
    expect producer().get("{migration}/trial/bih").body == `{"forecast":"still_held"}`
  })
}

test "a preview shows no conversion for a character who was let keep their items" {
  with_characters(() => {
    migration = migrate(converted: 3, held: 1, allowed_loss: 3)
    _ = keep(migration, "eto")
    expect producer().get("{migration}/trial/eto").body == `{"forecast":"settled"}`
  })
}

test "a trial shows what every preview does, before a commit and during it" (seed: u64) {
  set_time_limit(120s)
  with_catalog(() => {
    var rng = random.new(seed)
    for i in 0..6 {
      expect save("c{i}", any_inventory(edit rng), player: "p{rng.below(3)}").status() == 201
    }

    migration = draft(json.encode(any_recipes(edit rng)), rng.below(200))
    expect_previews_shown(migration)
    expect commit(migration, 3).status() == 200
    _ = save("c0", carrying(1, []), 1, game().get("/characters/c0").text_at("player"))
    expect_previews_shown(migration)
  })
}
