// Rolling one migration back.
import json
import tasks
import server/scenarios { power_loss, start }
import ../inventory { Inventory, Stack }
import ../samples { bag, carrying, stack }
import ./steps {
  approve, claim_herbs, commit, counts, designer, draft, expect_own, game, herb_recipes,
  is_anything_retired, keep, look_first, migrate, old_herbs, producer, refusal, roll_back, sack_of,
  save, save_own, summary, with_catalog, with_characters, with_overflow,
}

with scenarios

fn listed(migration: Str, query: Str) -> Text {
  page = json.parse(game().get("{migration}/receipts?{query}").body)
  page.at("receipts").items().map(each => copy each.at("character").text()).join(" ")
}

fn expect_closed(migration: Str, once_held: Str) {
  for reply in [
    commit(migration),
    producer().get("{migration}/trial"),
    producer().get("{migration}/trial/{once_held}"),
    approve(migration, once_held, 100),
    keep(migration, once_held),
  ] {
    expect refusal(reply) == "409 rolled_back"
  }
}

fn eto_with(ring: Str, take satchel: Stack) -> Inventory {
  Inventory { ..carrying(1, [satchel]), worn: Map.of_pairs([("left", copy ring)]) }
}

const gear_recipes = """
  \{"old_ring": \{"gives": \{"item": "ring", "count": 1}, "coins_per_leftover": 0},
   "sack": \{"gives": \{"item": "pouch", "count": 1}, "coins_per_leftover": 0}}
  """

test "a rollback restores those who haven't changed, with every stack in its place" {
  with_catalog(() => {
    bih = carrying(3, [stack("old_herb"), stack("stone"), stack("old_herb", 2)])
    save_own("bih", bih)
    save_own("ama", sack_of("old_herb", 35))
    migration = migrate(converted: 2, allowed_loss: 10)
    expect_own("ama", 2, sack_of("herb", 20, coins: 14), shelf: `{"herb":2}`)
    expect counts(look_first(migration)) == "done 2 0 0 0" and is_anything_retired()
    expect counts(roll_back(migration)) == "rolled_back 2 0 0 0"
    expect counts(look_first(migration)) == "rolled_back 0 0 0 0"
    expect not is_anything_retired()
    expect counts(roll_back(migration)) == "rolled_back 0 0 0 0"
    for (id, inventory) in [("ama", sack_of("old_herb", 35)), ("bih", bih)] {
      for stale in [1, 2] {
        expect refusal(save(id, inventory, stale, id)) == "409 stale_version"
      }

      expect_own(id, 3, inventory)
    }
  })
}

test "a rollback reverses a conversion, and leaves what was earned since" {
  with_catalog(() => {
    save_own("ama", sack_of("old_herb", 35))
    migration = migrate(converted: 1, allowed_loss: 10)
    save_own("ama", sack_of("herb", 20, coins: 114), 2)
    expect counts(roll_back(migration)) == "rolled_back 0 1 0 0"
    expect_own("ama", 4, sack_of("old_herb", 35, coins: 100))
    receipt = game().get("{migration}/receipts/ama")
    expect receipt.text_at("outcome") == "converted" and receipt.int_at("report.loss") == 6
    expect receipt.text_at("rollback") == "reversed" and not receipt.contains("short_of")
  })
}

test "old items that there's no room for go to the shelf" {
  with_catalog(() => {
    save_own("bih", old_herbs(3))
    save_own("ama", sack_of("old_herb", 35))
    migration = migrate(converted: 2, allowed_loss: 10)
    save_own("bih", carrying(2, [stack("herb", 20), stack("herb", 5)]), 2)
    expect counts(roll_back(migration)) == "rolled_back 1 1 0 0"
    expect_own("bih", 4, carrying(2, [stack("herb", 20), stack("herb", 3)]), `{"old_herb":3}`)
  })
}

test "a reversal puts old gear back on, and repacks the bag that it takes" {
  with_catalog(() => {
    eto = eto_with("old_ring", bag("sack", [stack("herb", 5)]))
    save_own("eto", eto)
    migration = draft(gear_recipes, 10)
    _ = commit(migration)
    save_own("eto", eto_with("ring", bag("pouch", [stack("herb", 5), stack("stone")])), 2)
    expect counts(roll_back(migration)) == "rolled_back 0 1 0 0"
    expect_own("eto", 4, eto, shelf: `{"stone":1}`)
  })
}

test "a conversion stands if the character no longer owns what they were given" {
  with_catalog(() => {
    save_own("ama", sack_of("old_herb", 35))
    migration = migrate(converted: 1, allowed_loss: 10)
    save_own("ama", sack_of("herb", 19, coins: 10), 2)
    expect counts(roll_back(migration)) == "rolled_back 0 0 1 0"
    expect_own("ama", 3, sack_of("herb", 19, coins: 10), shelf: `{"herb":2}`)
    receipt = game().get("{migration}/receipts/ama")
    expect receipt.text_at("rollback") == "stands"
    expect receipt.json_at("short_of") == `{"coins":4,"items":{"herb":1}}`
    expect listed(migration, "rollback=stands") == "ama"
  })
}

test "a conversion stands if another character has claimed from the shelf" {
  with_catalog(() => {
    save_own("bih", old_herbs(35, slots: 1))
    migration = migrate(held: 1)
    _ = approve(migration, "bih", 0, extra_coins: 6)
    expect summary("bih") == "v2 20c herb:20"
    _ = save("abe", carrying(1, []), player: "bih")
    expect claim_herbs("abe", 1, 2, "bih").status() == 200

    expect counts(roll_back(migration)) == "rolled_back 0 0 1 0"
    expect game().get("{migration}/receipts/bih").json_at("short_of")
      == `{"coins":0,"items":{"herb":2}}`
    expect_own("bih", 3, Inventory { ..carrying(1, [stack("herb", 20)]), coins: 20 })
  })
}

test "a conversion stands if reversing it would make the character too rich" {
  with_catalog(() => {
    save_own("ama", sack_of("old_herb", 35))
    migration = migrate(converted: 1, allowed_loss: 10)
    rich = sack_of("herb", 20, coins: 1_000_000_000_000 - 360)
    save_own("ama", rich, 2)
    expect counts(roll_back(migration)) == "rolled_back 0 0 1 0"
    expect_own("ama", 3, rich, shelf: `{"herb":2}`)
    expect game().get("{migration}/receipts/ama").json_at("short_of") == `{"coins":0,"items":{}}`
  })
}

test "a rollback can stop a migration midway, and make way for a better one" {
  with_catalog(() => {
    for (id, count) in [("a", 3), ("b", 2), ("c", 3)] { save_own(id, old_herbs(count)) }
    (migration, better) = (draft(allowed_loss: 0), draft(herb_recipes.replace(":7", ":10"), 0))
    expect commit(migration, 2).body == `{"visited":2,"converted":1,"held":1,"stage":"committing"}`
    expect counts(roll_back(migration, 1)) == "rolling_back 1 0 0 0" and not is_anything_retired()
    expect_closed(migration, "b")
    expect commit(better).status() == 409
    expect counts(look_first(migration)) == "rolling_back 0 0 0 1"

    power_loss()
    start([])
    expect counts(roll_back(migration, 1)) == "rolled_back 0 0 0 1"
    expect ["a", "b"].map(id => summary(id)) == ["v3 0c old_herb:3", "v1 0c old_herb:2"]
    expect game().get("{migration}/receipts/b").text_at("rollback") == "untouched"
    expect game().get("{migration}/receipts/c").status() == 404

    expect commit(better).text_at("stage") == "done"
    expect ["a", "b", "c"].map(id => summary(id)) == ["v4 0c herb:2", "v2 20c", "v2 0c herb:2"]
    expect_closed(migration, "b")
    for reply in [roll_back(migration), look_first(migration)] {
      expect refusal(reply) == "409 not_last"
    }
  })
}

test "an item that an earlier migration retired comes back, and stays retired" {
  with_catalog(() => {
    save_own("b", old_herbs(2))
    (first, second) = (draft(allowed_loss: 0), draft(`{"old_herb":{"coins_per_leftover":10}}`, 0))
    _ = commit(first)
    _ = keep(first, "b")
    expect commit(second).text_at("stage") == "done" and summary("b") == "v2 20c"
    has_played = each(false, true)
    if has_played { save_own("b", Inventory { ..carrying(2, []), coins: 20 }, 2) }

    expect roll_back(second).int_at(if has_played { "reversed" } else { "restored" }) == 1
    version = if has_played { 4 } else { 3 }
    expect_own("b", version, old_herbs(2))
    listed = game().get("/items")
    expect listed.text_at("items.2.id") == "old_herb"
    expect "/migrations/{listed.text_at("items.2.retired_by")}" == first
    expect refusal(save("b", old_herbs(3), version, "b")) == "409 retired_item old_herb"
    expect refusal(roll_back(first)) == "409 not_last"
  })
}

test "only a producer rolls back, and only a migration that has started" {
  with_catalog(() => {
    expect refusal(roll_back(draft())) == "409 not_last"
    expect refusal(look_first(draft())) == "409 not_last"
    expect roll_back("/migrations/none").status() == 404
    expect look_first("/migrations/none").status() == 404
    save_own("ama", sack_of("old_herb", 35))
    migration = migrate(converted: 1, allowed_loss: 10)
    for other in [game(), designer()] {
      expect other.post("{migration}/rollback", "\{}").status() == 403
      expect counts(other.get("{migration}/rollback")) == "done 1 0 0 0"
    }

    expect roll_back(migration, 0).status() == 400 and roll_back(migration, 1_001).status() == 400
    expect producer().get(migration).text_at("stage") == "done"
  })
}

test "receipts can be listed by their rollback, their outcome or both" {
  with_characters(() => {
    migration = draft(allowed_loss: 0)
    _ = commit(migration)
    _ = approve(migration, "ama", 3)
    _ = keep(migration, "bih")
    expect counts(look_first(migration)) == "reviewing 2 0 0 2"
    expect listed(migration, "rollback=restored") == ""

    _ = roll_back(migration)
    expect listed(migration, "rollback=restored") == "ama che"
    expect listed(migration, "rollback=restored&outcome=converted&limit=1") == "che"
    expect listed(migration, "rollback=untouched") == "bih eto"
    expect listed(migration, "outcome=held") == "eto"
    next = game().get("{migration}/receipts?rollback=untouched&limit=1").text_at("next")
    expect listed(migration, "rollback=untouched&from={next}") == "eto"
    expect game().get("{migration}/receipts?rollback=held").status() == 400
  })
}

test "a rollback ends at 10,000 stacks, whether the character had them before or has them now" {
  with_catalog(() => {
    (rings, amulets) = each((1_000, 0), (1, 1_000))
    for i in 0..12 {
      save_own("c{i}", carrying(1_000, List.filled(rings, stack("ring"))))
    }

    migration = draft(`{"ring":{"coins_per_leftover":100}}`)
    while commit(migration).text_at("stage") != "done" {}
    now = Inventory { ..carrying(1_000, List.filled(amulets, stack("amulet"))), coins: 100 }
    for i in 0..12 { save_own("c{i}", now, 2) }
    dealt_with = [roll_back(migration), roll_back(migration)].map(
      reply => reply.int_at("reversed") + reply.int_at("stands")
    )
    expect dealt_with == [10, 2]
  })
}

test "whatever fails while two producers roll back, each conversion is undone once" {
  set_time_limit(120s)
  with_characters(() => {
    migration = migrate(converted: 3, held: 1, allowed_loss: 3)
    _ = save("bih", Inventory { ..carrying(2, []), coins: 20 }, 2, "samuel")
    _ = simulate(() => tasks.map_index(2, _ => roll_back(migration, 1)))
    expect roll_back(migration).text_at("stage") == "rolled_back"
    power_loss()
    start([])
    expect ["ama", "bih", "che", "eto"].map(id => summary(id))
      == ["v3 0c old_herb:4", "v4 13c old_herb:1", "v3 0c old_herb:3", "v1 0c old_herb:5"]
  })
}

test "a save that races a rollback is either reversed or refused" {
  with_catalog(() => {
    save_own("ama", sack_of("old_herb", 35))
    migration = migrate(converted: 1, allowed_loss: 10)
    (saved, _) = simulate(only: [], () => {
      tasks.all(() => save("ama", sack_of("herb", 20, 114), 2, "ama"), () => roll_back(migration))
    })

    (version, coins) = if saved.status() == 200 { (4, 100) } else { (3, 0) }
    expect saved.status() is 200 | 409
    expect_own("ama", version, sack_of("old_herb", 35, coins))
  })
}

test "a trade that races a rollback doubles nothing, if the giver is saved first" {
  with_catalog(() => {
    save_own("ama", old_herbs(30))
    save_own("bih", carrying(2, []))
    migration = draft()
    _ = commit(migration)
    _ = simulate(
      only: [],
      () => tasks.all(
        () => roll_back(migration),
        () => {
          if save("ama", carrying(2, []), 2, "ama").status() == 200 {
            save_own("bih", carrying(2, [stack("herb", 20)]), 1)
          }
        },
      ),
    )

    expect (summary("ama"), summary("bih")) is ("v3 0c", "v2 0c herb:20")
      | ("v3 0c old_herb:30", "v1 0c")
  })
}

test "an approval that races a rollback is either undone or refused" {
  with_characters(() => {
    migration = migrate(converted: 3, held: 1, allowed_loss: 3)
    (approved, _) = simulate(only: [], () => {
      tasks.all(() => approve(migration, "eto", 6), () => roll_back(migration, 1))
    })

    _ = roll_back(migration)
    expect (approved.status(), summary("eto")) is (200, "v3 0c old_herb:5")
      | (409, "v1 0c old_herb:5")
  })
}

test "herbs that another character claims during a rollback aren't also taken back" {
  with_overflow(() => {
    migration = "/migrations/{game().get("/migrations").text_at("migrations.0.id")}"
    (claimed, _) = simulate(only: [], () => {
      tasks.all(() => claim_herbs("bih", 1, 15), () => roll_back(migration))
    })

    expect (claimed.status(), summary("ama"), summary("bih")) is (
      200,
      "v3 0c herb:20",
      "v2 0c herb:20",
    ) | (409, "v3 0c old_herb:25", "v1 0c herb:5")
  })
}
