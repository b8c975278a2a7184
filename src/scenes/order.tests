// Which migration can be rolled back, when several have started. Ama's 33 old herbs convert with no
// loss, and Bih's 35 would lose her 6.
import tasks
import server/scenarios { kill, power_loss, start }
import ./steps {
  approve, commit, counts, draft, error_of, expect_own, game, is_anything_retired, keep, look_first,
  migrate, old_herbs, refusal, roll_back, save, save_own, shelves, summary, with_catalog,
  with_server,
}

with scenarios

fn expect_not_last(migration: Str) {
  for reply in [look_first(migration), roll_back(migration)] {
    expect refusal(reply) == "409 not_last"
  }
}

// Ama and Bih were converted by `first`, whose rollback has dealt with just Ama. `duplicate` has
// been rolled back, and `third` is one more copy, which is still a draft.
fn expect_rollback_resumes(first: Str, duplicate: Str, third: Str) {
  refused = commit(third)
  expect refusal(refused) == "409 migration_open {first.trim_prefix("/migrations/")}"
  expect counts(roll_back(first)) == "rolled_back 1 0 0 0"
  expect commit(third).int_at("converted") == 2
  expect summary("ama") == "v4 0c herb:20"
  expect shelves() == `[{"character":"ama","items":{"herb":2}}]`
  for migration in [first, duplicate] { expect_not_last(migration) }
}

// The data folder of the release at 524da7d, which was stopped at that same point.
const mid_rollback = embed "mid_rollback/"

test "a migration can be rolled back once its duplicate has been" {
  with_catalog(() => {
    save_own("ama", old_herbs(33))
    first = migrate(converted: 1)
    duplicate = migrate(converted: 0)
    expect_not_last(first)
    for _ in 0..2 { expect counts(roll_back(duplicate)) == "rolled_back 0 0 0 0" }
    listed = game().get("/items")
    expect listed.text_at("items.2.id") == "old_herb"
    expect "/migrations/{listed.text_at("items.2.retired_by")}" == first

    power_loss()
    start([])
    expect counts(look_first(first)) == "done 1 0 0 0"
    expect counts(roll_back(first)) == "rolled_back 1 0 0 0" and not is_anything_retired()
    expect_own("ama", 3, old_herbs(33))
    for again in [first, duplicate] { expect counts(roll_back(again)) == "rolled_back 0 0 0 0" }
    expect_own("ama", 3, old_herbs(33))
  })
}

test "a migration can be rolled back after two in a row that only held someone" {
  with_catalog(() => {
    save_own("ama", old_herbs(33))
    save_own("bih", old_herbs(35, slots: 1))
    first = migrate(converted: 1, held: 1)
    expect keep(first, "bih").status() == 200
    expect counts(roll_back(migrate(held: 1))) == "rolled_back 0 0 0 1"
    third = migrate(held: 1)
    expect keep(third, "bih").status() == 200
    expect counts(roll_back(third)) == "rolled_back 0 0 0 1"
    expect counts(roll_back(first)) == "rolled_back 1 0 0 1"
    expect summary("ama") == "v3 0c old_herb:33" and summary("bih") == "v1 0c old_herb:35"
  })
}

test "a migration can't be rolled back once a later one has converted anyone" {
  with_catalog(() => {
    save_own("ama", old_herbs(33))
    save_own("bih", old_herbs(35, slots: 1))
    first = migrate(converted: 1, held: 1)
    expect keep(first, "bih").status() == 200
    second = migrate(held: 1)
    expect approve(second, "bih", 6).status() == 200
    expect counts(roll_back(second)) == "rolled_back 1 0 0 0"
    expect summary("bih") == "v3 0c old_herb:35"
    expect_not_last(first)
    expect counts(roll_back(migrate(held: 1))) == "rolled_back 0 0 0 1"
    expect_not_last(first)
    expect summary("ama") == "v2 0c herb:20 herb:2"
  })
}

test "a rollback past a duplicate goes on after a restart, and holds off a new migration" {
  with_catalog(() => {
    _ = save("ama", old_herbs(33, slots: 1))
    _ = save("bih", old_herbs(3, slots: 1))
    third = draft(allowed_loss: 0)
    first = migrate(converted: 2)
    duplicate = migrate(converted: 0)
    expect counts(roll_back(duplicate)) == "rolled_back 0 0 0 0"
    expect counts(roll_back(first, 1)) == "rolling_back 1 0 0 0"

    kill()
    start([])
    expect_rollback_resumes(first, duplicate, third)
  })
}

test "a rollback past a duplicate goes on from the data of an earlier release" {
  with_server(saved: mid_rollback, scene: () => {
    expect_rollback_resumes(
      first: "/migrations/066481319495e03fb1fc59c44e3ee2b0",
      duplicate: "/migrations/066481319495e1ab66c06f7863504ba7",
      third: "/migrations/066481319499c87e41d8e7314d9589e3",
    )
  })
}

test "a rollback that races a new migration either holds it off or is refused" {
  with_catalog(() => {
    save_own("ama", old_herbs(33))
    save_own("che", old_herbs(3))
    first = migrate(converted: 2)
    _ = roll_back(migrate(converted: 0))
    buyout = draft(`{"herb":{"coins_per_leftover":15}}`)
    (rolled_back, bought) =
      simulate(only: [], () => { tasks.all(() => roll_back(first, 1), () => commit(buyout)) })

    ending = (error_of(rolled_back), error_of(bought), summary("ama"))
    expect ending is ("", "migration_open", "v3 0c old_herb:33") | ("not_last", "", "v3 330c")
  })
}

test "whatever fails while a duplicate is rolled back, the first is then rolled back once" {
  set_time_limit(120s)
  with_catalog(() => {
    save_own("ama", old_herbs(33))
    save_own("bih", old_herbs(35, slots: 1))
    first = migrate(converted: 1, held: 1)
    expect keep(first, "bih").status() == 200
    both = [migrate(held: 1), copy first]
    _ = simulate(() => tasks.map(both, migration => roll_back(migration)))
    power_loss()
    start([])
    for migration in both {
      expect roll_back(migration).text_at("stage") == "rolled_back"
    }

    expect summary("ama") == "v3 0c old_herb:33" and summary("bih") == "v1 0c old_herb:35"
  })
}
