// Which migration can be rolled back, when several have started. Ama's 33 old herbs convert with no
// loss, and Bih's 35 would lose her 6.
import tasks
import server/scenarios { power_loss, start }
import ./steps {
  approve, commit, counts, draft, error_of, expect_own, game, is_anything_retired, keep, look_first,
  migrate, old_herbs, refusal, roll_back, save_own, summary, with_catalog,
}

with scenarios

fn expect_not_last(migration: Str) {
  for reply in [look_first(migration), roll_back(migration)] {
    expect refusal(reply) == "409 not_last"
  }
}

test "a migration can be rolled back once its duplicate has been" {
  with_catalog(() => {
    save_own("ama", old_herbs(33))
    first = migrate(converted: 1)
    duplicate = migrate(converted: 0)
    expect_not_last(first)
    for _ in 0..2 { expect counts(roll_back(duplicate)) == "rolled_back 0 0 0 0" }
    listed = game().get("/items")
    expect listed.text_at("items.2.id") == "old_herb"
    expect "/migrations/{listed.text_at("items.2.retired_by")}" == first

    power_loss()
    start([])
    expect counts(look_first(first)) == "done 1 0 0 0"
    expect counts(roll_back(first)) == "rolled_back 1 0 0 0" and not is_anything_retired()
    expect_own("ama", 3, old_herbs(33))
    for again in [first, duplicate] { expect counts(roll_back(again)) == "rolled_back 0 0 0 0" }
    expect_own("ama", 3, old_herbs(33))
  })
}

test "a migration can be rolled back after two in a row that only held someone" {
  with_catalog(() => {
    save_own("ama", old_herbs(33))
    save_own("bih", old_herbs(35, slots: 1))
    first = migrate(converted: 1, held: 1)
    expect keep(first, "bih").status() == 200
    expect counts(roll_back(migrate(held: 1))) == "rolled_back 0 0 0 1"
    third = migrate(held: 1)
    expect keep(third, "bih").status() == 200
    expect counts(roll_back(third)) == "rolled_back 0 0 0 1"
    expect counts(roll_back(first)) == "rolled_back 1 0 0 1"
    expect summary("ama") == "v3 0c old_herb:33" and summary("bih") == "v1 0c old_herb:35"
  })
}

test "a migration can't be rolled back once a later one has converted anyone" {
  with_catalog(() => {
    save_own("ama", old_herbs(33))
    save_own("bih", old_herbs(35, slots: 1))
    first = migrate(converted: 1, held: 1)
    expect keep(first, "bih").status() == 200
    second = migrate(held: 1)
    expect approve(second, "bih", 6).status() == 200
    expect counts(roll_back(second)) == "rolled_back 1 0 0 0"
    expect summary("bih") == "v3 0c old_herb:35"
    expect_not_last(first)
    expect counts(roll_back(migrate(held: 1))) == "rolled_back 0 0 0 1"
    expect_not_last(first)
    expect summary("ama") == "v2 0c herb:20 herb:2"
  })
}

test "a rollback that races a new migration either holds it off or is refused" {
  with_catalog(() => {
    save_own("ama", old_herbs(33))
    save_own("che", old_herbs(3))
    first = migrate(converted: 2)
    _ = roll_back(migrate(converted: 0))
    buyout = draft(`{"herb":{"coins_per_leftover":15}}`)
    (undone, bought) =
      simulate(only: [], () => { tasks.all(() => roll_back(first, 1), () => commit(buyout)) })

    ending = (error_of(undone), error_of(bought), summary("ama"))
    expect ending is ("", "migration_open", "v3 0c old_herb:33") | ("not_last", "", "v3 330c")
  })
}

test "whatever fails while a duplicate is rolled back, the first is then undone once" {
  set_time_limit(120s)
  with_catalog(() => {
    save_own("ama", old_herbs(33))
    save_own("bih", old_herbs(35, slots: 1))
    first = migrate(converted: 1, held: 1)
    expect keep(first, "bih").status() == 200
    both = [migrate(held: 1), copy first]
    _ = simulate(() => tasks.map(both, migration => roll_back(migration)))
    power_loss()
    start([])
    for migration in both {
      expect roll_back(migration).text_at("stage") == "rolled_back"
    }

    expect summary("ama") == "v3 0c old_herb:33" and summary("bih") == "v1 0c old_herb:35"
  })
}
