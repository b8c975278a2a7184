// These tests run the real server on a simulated network, disk and clock.
import json
import random
import tasks
import server/access_test { Customer }
import server/request_search
import server/scenarios { Reply, TestClient, power_loss, start, stored_rows }
import ./inventory { Inventory, Stack }
import ./model { Kind, Plan, Studio, Who }
import ./samples { bag, carrying, catalog, stack }
import ./scenes/steps {
  approve, claim_herbs, commit, counts, designer, draft, error_of, expect_own, game, herb_recipes,
  is_anything_retired, keep, look_first, migrate, old_herbs, producer, ranked, refusal, roll_back,
  sack_of, save, save_body, save_own, summary, upload_body, warnings, with_catalog, with_characters,
  with_overflow, with_server,
}

with scenarios

fn listed(migration: Str, query: Str) -> Text {
  page = json.parse(game().get("{migration}/receipts?{query}").body)
  page.at("receipts").items().map(each => copy each.at("character").text()).join(" ")
}

test "a rollback restores those who haven't changed, with every stack in its place" {
  with_catalog(() => {
    bih = carrying(3, [stack("old_herb"), stack("stone"), stack("old_herb", 2)])
    save_own("bih", bih)
    save_own("ama", sack_of("old_herb", 35))
    migration = migrate(converted: 2, allowed_loss: 10)
    expect_own("ama", 2, sack_of("herb", 20, coins: 14), shelf: `{"herb":2}`)
    expect counts(look_first(migration)) == "done 2 0 0 0" and is_anything_retired()
    expect counts(roll_back(migration)) == "rolled_back 2 0 0 0"
    expect counts(look_first(migration)) == "rolled_back 0 0 0 0"
    expect not is_anything_retired()
    expect counts(roll_back(migration)) == "rolled_back 0 0 0 0"
    for (id, inventory) in [("ama", sack_of("old_herb", 35)), ("bih", bih)] {
      for stale in [1, 2] {
        expect refusal(save(id, inventory, stale, id)) == "409 stale_version"
      }

      expect_own(id, 3, inventory)
    }
  })
}

test "a rollback reverses a conversion, and leaves what was earned since" {
  with_catalog(() => {
    save_own("ama", sack_of("old_herb", 35))
    migration = migrate(converted: 1, allowed_loss: 10)
    save_own("ama", sack_of("herb", 20, coins: 114), 2)
    expect counts(roll_back(migration)) == "rolled_back 0 1 0 0"
    expect_own("ama", 4, sack_of("old_herb", 35, coins: 100))
    receipt = game().get("{migration}/receipts/ama")
    expect receipt.text_at("outcome") == "converted" and receipt.int_at("report.loss") == 6
    expect receipt.text_at("rollback") == "reversed" and not receipt.contains("short_of")
  })
}

test "a conversion stands if the character no longer owns what they were given" {
  with_catalog(() => {
    save_own("ama", sack_of("old_herb", 35))
    migration = migrate(converted: 1, allowed_loss: 10)
    save_own("ama", sack_of("herb", 19, coins: 10), 2)
    expect counts(roll_back(migration)) == "rolled_back 0 0 1 0"
    expect_own("ama", 3, sack_of("herb", 19, coins: 10), shelf: `{"herb":2}`)
    receipt = game().get("{migration}/receipts/ama")
    expect receipt.text_at("rollback") == "stands"
    expect receipt.json_at("short_of") == `{"coins":4,"items":{"herb":1}}`
    expect listed(migration, "rollback=stands") == "ama"
  })
}

test "a rollback can stop a migration midway, and make way for a better one" {
  with_catalog(() => {
    for (id, count) in [("a", 3), ("b", 2), ("c", 3)] { save_own(id, old_herbs(count)) }
    (migration, better) = (draft(allowed_loss: 0), draft(herb_recipes.replace(":7", ":10"), 0))
    expect commit(migration, 2).body == `{"visited":2,"converted":1,"held":1,"stage":"committing"}`
    expect counts(roll_back(migration, 1)) == "rolling_back 1 0 0 0" and not is_anything_retired()
    expect_closed(migration, "b")
    expect commit(better).status() == 409
    expect counts(look_first(migration)) == "rolling_back 0 0 0 1"

    power_loss()
    start([])
    expect counts(roll_back(migration, 1)) == "rolled_back 0 0 0 1"
    expect ["a", "b"].map(id => summary(id)) == ["v3 0c old_herb:3", "v1 0c old_herb:2"]
    expect game().get("{migration}/receipts/b").text_at("rollback") == "untouched"
    expect game().get("{migration}/receipts/c").status() == 404

    expect commit(better).text_at("stage") == "done"
    expect ["a", "b", "c"].map(id => summary(id)) == ["v4 0c herb:2", "v2 20c", "v2 0c herb:2"]
    expect_closed(migration, "b")
    for reply in [roll_back(migration), look_first(migration)] {
      expect refusal(reply) == "409 not_last"
    }
  })
}

fn expect_closed(migration: Str, once_held: Str) {
  for reply in [
    commit(migration),
    producer().get("{migration}/trial"),
    producer().get("{migration}/trial/{once_held}"),
    approve(migration, once_held, 100),
    keep(migration, once_held),
  ] {
    expect refusal(reply) == "409 rolled_back"
  }
}

test "only a producer rolls back, and only a migration that has started" {
  with_catalog(() => {
    expect refusal(roll_back(draft())) == "409 not_last"
    expect refusal(look_first(draft())) == "409 not_last"
    expect roll_back("/migrations/none").status() == 404
    expect look_first("/migrations/none").status() == 404
    save_own("ama", sack_of("old_herb", 35))
    migration = migrate(converted: 1, allowed_loss: 10)
    for other in [game(), designer()] {
      expect other.post("{migration}/rollback", "\{}").status() == 403
      expect counts(other.get("{migration}/rollback")) == "done 1 0 0 0"
    }

    expect roll_back(migration, 0).status() == 400 and roll_back(migration, 1_001).status() == 400
    expect producer().get(migration).text_at("stage") == "done"
  })
}

test "receipts can be listed by their rollback, their outcome or both" {
  with_characters(() => {
    migration = draft(allowed_loss: 0)
    _ = commit(migration)
    _ = approve(migration, "ama", 3)
    _ = keep(migration, "bih")
    expect counts(look_first(migration)) == "reviewing 2 0 0 2"
    expect listed(migration, "rollback=restored") == ""

    _ = roll_back(migration)
    expect listed(migration, "rollback=restored") == "ama che"
    expect listed(migration, "rollback=restored&outcome=converted&limit=1") == "che"
    expect listed(migration, "rollback=untouched") == "bih eto"
    expect listed(migration, "outcome=held") == "eto"
    next = game().get("{migration}/receipts?rollback=untouched&limit=1").text_at("next")
    expect listed(migration, "rollback=untouched&from={next}") == "eto"
    expect game().get("{migration}/receipts?rollback=held").status() == 400
  })
}

test "old items that there's no room for go to the shelf" {
  with_catalog(() => {
    save_own("bih", old_herbs(3))
    save_own("ama", sack_of("old_herb", 35))
    migration = migrate(converted: 2, allowed_loss: 10)
    save_own("bih", carrying(2, [stack("herb", 20), stack("herb", 5)]), 2)
    expect counts(roll_back(migration)) == "rolled_back 1 1 0 0"
    expect_own("bih", 4, carrying(2, [stack("herb", 20), stack("herb", 3)]), `{"old_herb":3}`)
  })
}

fn eto_with(ring: Str, take satchel: Stack) -> Inventory {
  Inventory { ..carrying(1, [satchel]), worn: Map.of_pairs([("left", copy ring)]) }
}

const gear_recipes = """
  \{"old_ring": \{"gives": \{"item": "ring", "count": 1}, "coins_per_leftover": 0},
   "sack": \{"gives": \{"item": "pouch", "count": 1}, "coins_per_leftover": 0}}
  """

test "a reversal puts old gear back on, and repacks the bag that it takes" {
  with_catalog(() => {
    eto = eto_with("old_ring", bag("sack", [stack("herb", 5)]))
    save_own("eto", eto)
    migration = draft(gear_recipes, 10)
    _ = commit(migration)
    save_own("eto", eto_with("ring", bag("pouch", [stack("herb", 5), stack("stone")])), 2)
    expect counts(roll_back(migration)) == "rolled_back 0 1 0 0"
    expect_own("eto", 4, eto, shelf: `{"stone":1}`)
  })
}

test "an item that an earlier migration retired comes back, and stays retired" {
  with_catalog(() => {
    save_own("b", old_herbs(2))
    (first, second) = (draft(allowed_loss: 0), draft(`{"old_herb":{"coins_per_leftover":10}}`, 0))
    _ = commit(first)
    _ = keep(first, "b")
    expect commit(second).text_at("stage") == "done" and summary("b") == "v2 20c"
    has_played = each(false, true)
    if has_played { save_own("b", Inventory { ..carrying(2, []), coins: 20 }, 2) }

    expect roll_back(second).int_at(if has_played { "reversed" } else { "restored" }) == 1
    version = if has_played { 4 } else { 3 }
    expect_own("b", version, old_herbs(2))
    listed = game().get("/items")
    expect listed.text_at("items.2.id") == "old_herb"
    expect "/migrations/{listed.text_at("items.2.retired_by")}" == first
    expect refusal(save("b", old_herbs(3), version, "b")) == "409 retired_item old_herb"
    expect refusal(roll_back(first)) == "409 not_last"
  })
}

test "a conversion stands if reversing it would make the character too rich" {
  with_catalog(() => {
    save_own("ama", sack_of("old_herb", 35))
    migration = migrate(converted: 1, allowed_loss: 10)
    rich = sack_of("herb", 20, coins: 1_000_000_000_000 - 360)
    save_own("ama", rich, 2)
    expect counts(roll_back(migration)) == "rolled_back 0 0 1 0"
    expect_own("ama", 3, rich, shelf: `{"herb":2}`)
    expect game().get("{migration}/receipts/ama").json_at("short_of") == `{"coins":0,"items":{}}`
  })
}

test "a rollback ends at 10,000 stacks, whether the character had them before or has them now" {
  with_catalog(() => {
    (rings, amulets) = each((1_000, 0), (1, 1_000))
    for i in 0..12 {
      save_own("c{i}", carrying(1_000, List.filled(rings, stack("ring"))))
    }

    migration = draft(`{"ring":{"coins_per_leftover":100}}`)
    while commit(migration).text_at("stage") != "done" {}
    now = Inventory { ..carrying(1_000, List.filled(amulets, stack("amulet"))), coins: 100 }
    for i in 0..12 { save_own("c{i}", now, 2) }
    dealt_with = [roll_back(migration), roll_back(migration)].map(
      reply => reply.int_at("reversed") + reply.int_at("stands")
    )
    expect dealt_with == [10, 2]
  })
}

test "whatever fails while two producers roll back, each conversion is undone once" {
  set_time_limit(120s)
  with_characters(() => {
    migration = migrate(converted: 3, held: 1, allowed_loss: 3)
    _ = save("bih", Inventory { ..carrying(2, []), coins: 20 }, 2, "samuel")
    _ = simulate(() => tasks.map_index(2, _ => roll_back(migration, 1)))
    expect roll_back(migration).text_at("stage") == "rolled_back"
    power_loss()
    start([])
    expect ["ama", "bih", "che", "eto"].map(id => summary(id))
      == ["v3 0c old_herb:4", "v4 13c old_herb:1", "v3 0c old_herb:3", "v1 0c old_herb:5"]
  })
}

test "a save that races a rollback is either reversed or refused" {
  with_catalog(() => {
    save_own("ama", sack_of("old_herb", 35))
    migration = migrate(converted: 1, allowed_loss: 10)
    (saved, _) = simulate(only: [], () => {
      tasks.all(() => save("ama", sack_of("herb", 20, 114), 2, "ama"), () => roll_back(migration))
    })

    (version, coins) = if saved.status() == 200 { (4, 100) } else { (3, 0) }
    expect saved.status() is 200 | 409
    expect_own("ama", version, sack_of("old_herb", 35, coins))
  })
}

test "a trade that races a rollback doubles nothing, if the giver is saved first" {
  with_catalog(() => {
    save_own("ama", old_herbs(30))
    save_own("bih", carrying(2, []))
    migration = draft()
    _ = commit(migration)
    _ = simulate(
      only: [],
      () => tasks.all(
        () => roll_back(migration),
        () => {
          if save("ama", carrying(2, []), 2, "ama").status() == 200 {
            save_own("bih", carrying(2, [stack("herb", 20)]), 1)
          }
        },
      ),
    )

    expect (summary("ama"), summary("bih")) is ("v3 0c", "v2 0c herb:20")
      | ("v3 0c old_herb:30", "v1 0c")
  })
}

test "an approval that races a rollback is either undone or refused" {
  with_characters(() => {
    migration = migrate(converted: 3, held: 1, allowed_loss: 3)
    (approved, _) = simulate(only: [], () => {
      tasks.all(() => approve(migration, "eto", 6), () => roll_back(migration, 1))
    })

    _ = roll_back(migration)
    expect (approved.status(), summary("eto")) is (200, "v3 0c old_herb:5")
      | (409, "v1 0c old_herb:5")
  })
}

test "herbs that another character claims during a rollback aren't also taken back" {
  with_overflow(() => {
    migration = "/migrations/{game().get("/migrations").text_at("migrations.0.id")}"
    (claimed, _) = simulate(only: [], () => {
      tasks.all(() => claim_herbs("bih", 1, 15), () => roll_back(migration))
    })

    expect (claimed.status(), summary("ama"), summary("bih")) is (
      200,
      "v3 0c herb:20",
      "v2 0c herb:20",
    ) | (409, "v3 0c old_herb:25", "v1 0c herb:5")
  })
}

test "a conversion stands if another character has claimed from the shelf" {
  with_catalog(() => {
    save_own("bih", old_herbs(35, slots: 1))
    migration = migrate(held: 1)
    _ = approve(migration, "bih", 0, extra_coins: 6)
    expect summary("bih") == "v2 20c herb:20"
    _ = save("abe", carrying(1, []), player: "bih")
    expect claim_herbs("abe", 1, 2, "bih").status() == 200

    expect counts(roll_back(migration)) == "rolled_back 0 0 1 0"
    expect game().get("{migration}/receipts/bih").json_at("short_of")
      == `{"coins":0,"items":{"herb":2}}`
    expect_own("bih", 3, Inventory { ..carrying(1, [stack("herb", 20)]), coins: 20 })
  })
}

fn expect_not_last(migration: Str) {
  for reply in [look_first(migration), roll_back(migration)] {
    expect refusal(reply) == "409 not_last"
  }
}

test "a migration can be rolled back once its duplicate has been" {
  with_catalog(() => {
    save_own("ama", old_herbs(33))
    first = migrate(converted: 1)
    duplicate = migrate(converted: 0)
    expect_not_last(first)
    for _ in 0..2 { expect counts(roll_back(duplicate)) == "rolled_back 0 0 0 0" }
    listed = game().get("/items")
    expect listed.text_at("items.2.id") == "old_herb"
    expect "/migrations/{listed.text_at("items.2.retired_by")}" == first

    power_loss()
    start([])
    expect counts(look_first(first)) == "done 1 0 0 0"
    expect counts(roll_back(first)) == "rolled_back 1 0 0 0" and not is_anything_retired()
    expect_own("ama", 3, old_herbs(33))
    for again in [first, duplicate] { expect counts(roll_back(again)) == "rolled_back 0 0 0 0" }
    expect_own("ama", 3, old_herbs(33))
  })
}

test "a rollback that races a new migration either holds it off or is refused" {
  with_catalog(() => {
    save_own("ama", old_herbs(33))
    save_own("che", old_herbs(3))
    first = migrate(converted: 2)
    _ = roll_back(migrate(converted: 0))
    buyout = draft(`{"herb":{"coins_per_leftover":15}}`)
    (undone, bought) =
      simulate(only: [], () => { tasks.all(() => roll_back(first, 1), () => commit(buyout)) })

    ending = (error_of(undone), error_of(bought), summary("ama"))
    expect ending is ("", "migration_open", "v3 0c old_herb:33") | ("not_last", "", "v3 330c")
  })
}

test "whatever fails while a duplicate is rolled back, the first is then undone once" {
  set_time_limit(120s)
  with_catalog(() => {
    save_own("ama", old_herbs(33))
    save_own("bih", old_herbs(35, slots: 1))
    first = migrate(converted: 1, held: 1)
    expect keep(first, "bih").status() == 200
    both = [migrate(held: 1), copy first]
    _ = simulate(() => tasks.map(both, migration => roll_back(migration)))
    power_loss()
    start([])
    for migration in both {
      expect roll_back(migration).text_at("stage") == "rolled_back"
    }

    expect summary("ama") == "v3 0c old_herb:33" and summary("bih") == "v1 0c old_herb:35"
  })
}

test "a migration can be rolled back after two in a row that only held someone" {
  with_catalog(() => {
    save_own("ama", old_herbs(33))
    save_own("bih", old_herbs(35, slots: 1))
    first = migrate(converted: 1, held: 1)
    expect keep(first, "bih").status() == 200
    expect counts(roll_back(migrate(held: 1))) == "rolled_back 0 0 0 1"
    third = migrate(held: 1)
    expect keep(third, "bih").status() == 200
    expect counts(roll_back(third)) == "rolled_back 0 0 0 1"
    expect counts(roll_back(first)) == "rolled_back 1 0 0 1"
    expect summary("ama") == "v3 0c old_herb:33" and summary("bih") == "v1 0c old_herb:35"
  })
}

test "a migration can't be rolled back once a later one has converted anyone" {
  with_catalog(() => {
    save_own("ama", old_herbs(33))
    save_own("bih", old_herbs(35, slots: 1))
    first = migrate(converted: 1, held: 1)
    expect keep(first, "bih").status() == 200
    second = migrate(held: 1)
    expect approve(second, "bih", 6).status() == 200
    expect counts(roll_back(second)) == "rolled_back 1 0 0 0"
    expect summary("bih") == "v3 0c old_herb:35"
    expect_not_last(first)
    expect counts(roll_back(migrate(held: 1))) == "rolled_back 0 0 0 1"
    expect_not_last(first)
    expect summary("ama") == "v2 0c herb:20 herb:2"
  })
}

// The request is refused if it has one more field, and is then taken as it is.
fn expect_read_whole(caller: TestClient, method: Str, path: Str, body: Str) {
  stored = stored_rows()
  with_more = `{"dry_run":true` + if body == `{}` { "}" } else { ",{body[1..]}" }
  refused = caller.call(method, path, with_more)
  expect "{method} {path} {refused.status()}" == "{method} {path} 400"
  expect error_of(refused) == "unknown_name" and stored_rows() == stored
  expect error_of(caller.call(method, path, body)) == ""
}

test "every write refuses a field that it doesn't know, and then changes nothing" {
  with_characters(() => {
    migration = draft(allowed_loss: 0)
    expect_read_whole(designer(), "POST", "/items", `{"items":{"moss":{"value":1}}}`)
    expect_read_whole(designer(), "POST", "/migrations", upload_body(herb_recipes, 0))
    expect_read_whole(designer(), "DELETE", draft(), `{}`)
    full = carrying(1, [stack("old_herb", 35)])
    expect_read_whole(game(), "PUT", "/characters/ama", save_body(full, 1, "nadia"))
    for (route, body) in [
      ("portions", `{}`),
      ("receipts/ama/approve", `{"accepted_loss":6}`),
      ("receipts/bih/keep", `{}`),
    ] {
      expect_read_whole(producer(), "POST", "{migration}/{route}", body)
    }

    _ = save("ama", carrying(1, []), 3)
    claimed = `{"version":4,"item":"herb","count":2}`
    expect_read_whole(game(), "POST", "/characters/ama/claims", claimed)
    expect_read_whole(producer(), "POST", "{migration}/rollback", `{}`)
  })
}

fn draft_of(plan: Plan) -> Text {
  recipe = json.object()
    .put("batch", plan.batch)
    .object("gives", json.object().put("item", plan.gives.name).put("count", plan.count))
    .put("coins_per_leftover", plan.pays)
  draft(json.object().object(plan.takes.name, recipe).finish(), plan.allows)
}

fn save_both(edit studio: Studio, who: Who, kind: Kind, count: Int) {
  owner = studio.owners[Int(who)]
  var inventory = Inventory { ..carrying(1, []), coins: owner.coins }
  if count > 0 { inventory.backpack.push(stack(kind.name, count)) }
  expect error_of(save(who.name, inventory, owner.version, who.player))
    == studio.save(who, kind, count)
}

// Takes a random step on both the server and the model. Most steps are ones that could succeed.
fn step_both(edit studio: Studio, edit rng: random.Rng, paths: [Text], may_roll_back: Bool) {
  (who, other) = (Who.all[rng.below(3)], Who.all[rng.below(3)])
  (any_plan, any_kind) = (Plan.all[rng.below(3)], Kind.all[rng.below(3)])
  plan = if rng.below(5) == 0 { any_plan } else { studio.open_plan() else any_plan }
  path = paths[Int(plan)]
  held = if studio.is_held(plan, other) { other } else { who }
  match rng.below(if may_roll_back { 14 } else { 12 }) {
    0..=2 => save_both(edit studio, who, any_kind, max(0, rng.below(12) - 4))
    3..=5 => {
      kind =
        Kind.all.first_where(each => studio.owners[Int(other)].shelf[Int(each)] > 0) else any_kind
      count = 1 + rng.below(6)
      body = json.object()
        .put("version", studio.owners[Int(who)].version)
        .put("item", kind.name)
        .put("count", count)
        .put("shelf", other.name)
      expect error_of(game().post("/characters/{who}/claims", body.finish()))
        == studio.take_from(other, who, kind, count)
    }
    6 | 7 => {
      size = 1 + rng.below(3)
      expect error_of(commit(path, size)) == studio.commit(plan, size)
    }
    8 => {
      accepted = rng.below(12)
      expect error_of(approve(path, held.name, accepted)) == studio.review(plan, held, accepted)
    }
    9 => {
      (accepted, offered) = (rng.below(12), rng.below(12))
      expect error_of(approve(path, held.name, accepted, offered))
        == studio.review(plan, held, accepted, offered)
    }
    10 => expect error_of(keep(path, held.name)) == studio.review(plan, held, none)
    11 => {
      power_loss()
      start([])
    }
    else => {
      (last, size) = (studio.started.last() else plan, 1 + rng.below(3))
      expect_counts(roll_back(paths[Int(last)], size), studio.roll_back(last, size))
      expect_migration_of(studio, last, paths[Int(last)])
    }
  }

  expect_owners_of(studio)
  expect_migration_of(studio, plan, path)
}

fn expect_counts(reply: Reply, expected: List<Int>?) {
  numbers = expected else {
    expect error_of(reply) == "not_last"
    return
  }

  expect counts(reply) == "{reply.text_at("stage")} {numbers.map(each => "{each}").join(" ")}"
}

fn expect_owners_of(studio: Studio) {
  for who in Who.all {
    owner = studio.owners[Int(who)]
    stacks = Kind.all.filter_map(kind => {
      if owner.carried[Int(kind)] > 0 { some(" {kind}:{owner.carried[Int(kind)]}") } else { none }
    })

    expect summary(who.name) == "v{owner.version} {owner.coins}c{stacks.join("")}"

    var shelf = [0; 3]
    chest = json.parse(game().get("/players/{who.player}/chest").body)
    for each in chest.at("shelves").items() {
      if each.at("character").text() != who.name { continue }
      for kind in Kind.all {
        shelf[Int(kind)] = each.at("items").at(kind.name).opt_int() else 0
      }
    }

    expect shelf == owner.shelf
  }
}

fn expect_migration_of(studio: Studio, plan: Plan, path: Str) {
  expect producer().get(path).text_at("stage") == studio.stage(plan)
  var undone = copy studio
  expect_counts(look_first(path), undone.roll_back(plan, 3))

  var losses = Map<Text, Int>(), held = 0, lost = 0, gained = 0, coins_paid = 0, overflowing = 0
  for who in Who.all {
    receipt = producer().get("{path}/receipts/{who}")
    outcome = if receipt.status() == 404 { none } else { some(receipt.text_at("outcome")) }
    expect outcome == studio.outcomes.get((plan, who))
    expect json.parse(receipt.body).at("rollback").opt_text() == studio.rollbacks.get((plan, who))
    expect json.parse(receipt.body).at("extra_coins").opt_int() == studio.extras.get((plan, who))
    if studio.trial_refusal(plan) != "" { continue }
    forecast = studio.forecast(plan, who)
    expect producer().get("{path}/trial/{who}").text_at("forecast") == forecast
    if forecast is "settled" | "unaffected" { continue }

    owner = studio.owners[Int(who)]
    loss = owner.loss(plan) else 0
    losses.get_or_insert(who.player, 0) += loss
    if forecast != "allowed" { held += 1 }
    if loss > 0 { lost += loss } else { gained -= loss }
    after = owner.converted(plan)
    coins_paid += after.coins - owner.coins
    if after.shelf[Int(plan.gives)] > owner.shelf[Int(plan.gives)] { overflowing += 1 }
  }

  tried = producer().get("{path}/trial")
  expect error_of(tried) == studio.trial_refusal(plan)
  if studio.trial_refusal(plan) != "" { return }
  ranking = losses.map((player, loss) => (-loss, copy player)).sorted()
  expect ranked(tried) == ranking.map(((gain, player)) => "{player} {-gain}").join(", ")
  expect ["held", "lost", "gained", "coins_paid"].map(name => tried.int_at("totals.{name}"))
    == [held, lost, gained, coins_paid]
  expect warnings(tried) == [0, overflowing]
}

fn compare_with_model(seed: u64, may_roll_back: Bool) {
  with_catalog(() => {
    var studio = Studio {}, rng = random.new(seed)
    paths = Plan.all[..3].map(plan => draft_of(plan))
    for who in Who.all { save_both(edit studio, who, :old_herb, rng.below(51)) }
    for _ in 0..30 { step_both(edit studio, edit rng, paths, may_roll_back) }
  })
}

test "the server agrees with a plain model through saves, claims and three migrations" (seed: u64) {
  set_time_limit(120s)
  compare_with_model(seed, may_roll_back: false)
}

test "the server agrees with a plain model when those migrations are rolled back" (seed: u64) {
  set_time_limit(120s)
  compare_with_model(seed, may_roll_back: true)
}

// Ends a hold on both the server and the model, with any of the three outcomes.
fn review_both(edit studio: Studio, edit rng: random.Rng, plan: Plan, path: Str, who: Who) {
  if rng.below(3) > 0 {
    expect error_of(keep(path, who.name)) == studio.review(plan, who, none)
    return
  }

  if rng.below(2) == 0 { save_both(edit studio, who, :old_herb, 0) }
  expect error_of(approve(path, who.name, 1_000)) == studio.review(plan, who, 1_000)
}

// Mostly goes on with the latest migration that isn't rolled back, and then looks at every one.
fn roll_back_both(edit studio: Studio, edit rng: random.Rng, paths: [Text]) {
  any_plan = Plan.all[rng.below(Plan.all.size)]
  latest = studio.started.last_where(each => studio.stage(each) != "rolled_back") else any_plan
  (plan, size) = (if rng.below(4) == 0 { any_plan } else { latest }, 1 + rng.below(3))
  expect_counts(roll_back(paths[Int(plan)], size), studio.roll_back(plan, size))
  expect_owners_of(studio)
  for each in Plan.all {
    var undone = copy studio
    expect_counts(look_first(paths[Int(each)]), undone.roll_back(each, 3))
  }
}

test "the server agrees with a plain model on which of five migrations can be undone" (seed: u64) {
  set_time_limit(120s)
  with_catalog(() => {
    var studio = Studio {}, rng = random.new(seed), order = copy Plan.all[..]
    paths = Plan.all.map(plan => draft_of(plan))
    for who in Who.all { save_both(edit studio, who, :old_herb, rng.below(51)) }
    rng.shuffle(edit order)
    for plan in order {
      path = paths[Int(plan)]
      expect error_of(commit(path)) == studio.commit(plan, 3)
      for who in Who.all {
        if studio.is_held(plan, who) and rng.below(4) > 0 {
          review_both(edit studio, edit rng, plan, path, who)
        }
      }

      for _ in 0..rng.below(3) { roll_back_both(edit studio, edit rng, paths) }
    }

    for _ in 0..3 { roll_back_both(edit studio, edit rng, paths) }
  })
}

// Rolls one migration back, passes through each stage of another, and leaves that open, for the
// search to start from.
fn set_up_studio(name: Str) -> Customer {
  _ = designer().post("/items", json.object().put("items", catalog()).finish())
  for id in ["ama", "bih", "che", "eto"] { _ = save(id, old_herbs(5), player: name) }
  _ = save("abe", carrying(1, [stack("old_herb", 36)]), player: name)
  mistake = draft(allowed_loss: 6)
  _ = commit(mistake, 2)
  _ = save("ama", Inventory { ..carrying(2, [stack("herb", 2)]), coins: 14 }, 2, name)
  _ = roll_back(mistake, 1)
  _ = roll_back(mistake, 1)
  migration = draft()
  _ = commit(migration, 4)
  _ = approve(migration, "ama", 6)
  _ = approve(migration, "che", 2, extra_coins: 4)
  _ = claim_herbs("ama", 5, 1, "abe")
  _ = keep(migration, "bih")
  _ = draft(`{"herb":{"gives":{"item":"stone","count":9},"coins_per_leftover":0}}`)
  Customer { people: [producer(), designer(), game()] }
}

test "no sequence of requests breaks a rule, panics or gets a 500" (seed: request_search.Seed) {
  request_search.run(with_server, seed, set_up_studio)
}
