// Random steps, each taken on both the server and the plain model in src/model.tests.
import json
import random
import server/scenarios { Reply, power_loss, start }
import ../inventory { Inventory }
import ../model { Kind, Plan, Studio, Who }
import ../samples { carrying, stack }
import ./steps {
  approve, commit, counts, draft, error_of, game, keep, look_first, producer, ranked, roll_back,
  save, summary, warnings, with_catalog,
}

with scenarios

fn draft_of(plan: Plan) -> Text {
  recipe = json.object()
    .put("batch", plan.batch)
    .object("gives", json.object().put("item", plan.gives.name).put("count", plan.count))
    .put("coins_per_leftover", plan.pays)
  draft(json.object().object(plan.takes.name, recipe).finish(), plan.allows)
}

fn expect_counts(reply: Reply, expected: List<Int>?) {
  numbers = expected else {
    expect error_of(reply) == "not_last"
    return
  }

  expect counts(reply) == "{reply.text_at("stage")} {numbers.map(each => "{each}").join(" ")}"
}

fn expect_owners_of(studio: Studio) {
  for who in Who.all {
    owner = studio.owners[Int(who)]
    stacks = Kind.all.filter_map(kind => {
      if owner.carried[Int(kind)] > 0 { some(" {kind}:{owner.carried[Int(kind)]}") } else { none }
    })

    expect summary(who.name) == "v{owner.version} {owner.coins}c{stacks.join("")}"

    var shelf = [0; 3]
    chest = json.parse(game().get("/players/{who.player}/chest").body)
    for each in chest.at("shelves").items() {
      if each.at("character").text() != who.name { continue }
      for kind in Kind.all {
        shelf[Int(kind)] = each.at("items").at(kind.name).opt_int() else 0
      }
    }

    expect shelf == owner.shelf
  }
}

fn expect_migration_of(studio: Studio, plan: Plan, path: Str) {
  expect producer().get(path).text_at("stage") == studio.stage(plan)
  var ahead = copy studio
  expect_counts(look_first(path), ahead.roll_back(plan, 3))

  var losses = Map<Text, Int>(), held = 0, lost = 0, gained = 0, coins_paid = 0, overflowing = 0
  for who in Who.all {
    receipt = producer().get("{path}/receipts/{who}")
    outcome = if receipt.status() == 404 { none } else { some(receipt.text_at("outcome")) }
    expect outcome == studio.outcomes.get((plan, who))
    expect json.parse(receipt.body).at("rollback").opt_text() == studio.rollbacks.get((plan, who))
    expect json.parse(receipt.body).at("extra_coins").opt_int() == studio.extras.get((plan, who))
    if studio.trial_refusal(plan) != "" { continue }
    forecast = studio.forecast(plan, who)
    expect producer().get("{path}/trial/{who}").text_at("forecast") == forecast
    if forecast is "settled" | "unaffected" { continue }

    owner = studio.owners[Int(who)]
    loss = owner.loss(plan) else 0
    losses.get_or_insert(who.player, 0) += loss
    if forecast != "allowed" { held += 1 }
    if loss > 0 { lost += loss } else { gained -= loss }
    after = owner.converted(plan)
    coins_paid += after.coins - owner.coins
    if after.shelf[Int(plan.gives)] > owner.shelf[Int(plan.gives)] { overflowing += 1 }
  }

  tried = producer().get("{path}/trial")
  expect error_of(tried) == studio.trial_refusal(plan)
  if studio.trial_refusal(plan) != "" { return }
  ranking = losses.map((player, loss) => (-loss, copy player)).sorted()
  expect ranked(tried) == ranking.map(((gain, player)) => "{player} {-gain}").join(", ")
  expect ["held", "lost", "gained", "coins_paid"].map(name => tried.int_at("totals.{name}"))
    == [held, lost, gained, coins_paid]
  expect warnings(tried) == [0, overflowing]
}

fn save_both(edit studio: Studio, who: Who, kind: Kind, count: Int) {
  owner = studio.owners[Int(who)]
  var inventory = Inventory { ..carrying(1, []), coins: owner.coins }
  if count > 0 { inventory.backpack.push(stack(kind.name, count)) }
  expect error_of(save(who.name, inventory, owner.version, who.player))
    == studio.save(who, kind, count)
}

// Takes a random step on both the server and the model. Most steps are ones that could succeed.
fn step_both(edit studio: Studio, edit rng: random.Rng, paths: [Text], may_roll_back: Bool) {
  (who, other) = (Who.all[rng.below(3)], Who.all[rng.below(3)])
  (any_plan, any_kind) = (Plan.all[rng.below(3)], Kind.all[rng.below(3)])
  plan = if rng.below(5) == 0 { any_plan } else { studio.open_plan() else any_plan }
  path = paths[Int(plan)]
  held = if studio.is_held(plan, other) { other } else { who }
  match rng.below(if may_roll_back { 14 } else { 12 }) {
    0..=2 => save_both(edit studio, who, any_kind, max(0, rng.below(12) - 4))
    3..=5 => {
      kind =
        Kind.all.first_where(each => studio.owners[Int(other)].shelf[Int(each)] > 0) else any_kind
      count = 1 + rng.below(6)
      body = json.object()
        .put("version", studio.owners[Int(who)].version)
        .put("item", kind.name)
        .put("count", count)
        .put("shelf", other.name)
      expect error_of(game().post("/characters/{who}/claims", body.finish()))
        == studio.take_from(other, who, kind, count)
    }
    6 | 7 => {
      size = 1 + rng.below(3)
      expect error_of(commit(path, size)) == studio.commit(plan, size)
    }
    8 => {
      accepted = rng.below(12)
      expect error_of(approve(path, held.name, accepted)) == studio.review(plan, held, accepted)
    }
    9 => {
      (accepted, offered) = (rng.below(12), rng.below(12))
      expect error_of(approve(path, held.name, accepted, offered))
        == studio.review(plan, held, accepted, offered)
    }
    10 => expect error_of(keep(path, held.name)) == studio.review(plan, held, none)
    11 => {
      power_loss()
      start([])
    }
    else => {
      (last, size) = (studio.started.last() else plan, 1 + rng.below(3))
      expect_counts(roll_back(paths[Int(last)], size), studio.roll_back(last, size))
      expect_migration_of(studio, last, paths[Int(last)])
    }
  }

  expect_owners_of(studio)
  expect_migration_of(studio, plan, path)
}

// Ends a hold on both the server and the model, with any of the three outcomes.
fn review_both(edit studio: Studio, edit rng: random.Rng, plan: Plan, path: Str, who: Who) {
  if rng.below(3) > 0 {
    expect error_of(keep(path, who.name)) == studio.review(plan, who, none)
    return
  }

  if rng.below(2) == 0 { save_both(edit studio, who, :old_herb, 0) }
  expect error_of(approve(path, who.name, 1_000)) == studio.review(plan, who, 1_000)
}

// Mostly goes on with the latest migration that isn't rolled back, and then looks at every one.
fn roll_back_both(edit studio: Studio, edit rng: random.Rng, paths: [Text]) {
  any_plan = Plan.all[rng.below(Plan.all.size)]
  latest = studio.started.last_where(each => studio.stage(each) != "rolled_back") else any_plan
  (plan, size) = (if rng.below(4) == 0 { any_plan } else { latest }, 1 + rng.below(3))
  expect_counts(roll_back(paths[Int(plan)], size), studio.roll_back(plan, size))
  expect_owners_of(studio)
  for each in Plan.all {
    var ahead = copy studio
    expect_counts(look_first(paths[Int(each)]), ahead.roll_back(each, 3))
  }
}

fn compare_with_model(seed: u64, may_roll_back: Bool) {
  with_catalog(() => {
    var studio = Studio {}, rng = random.new(seed)
    paths = Plan.all[..3].map(plan => draft_of(plan))
    for who in Who.all { save_both(edit studio, who, :old_herb, rng.below(51)) }
    for _ in 0..30 { step_both(edit studio, edit rng, paths, may_roll_back) }
  })
}

test "the server agrees with a plain model through saves, claims and three migrations" (seed: u64) {
  set_time_limit(120s)
  compare_with_model(seed, may_roll_back: false)
}

test "the server agrees with a plain model when those migrations are rolled back" (seed: u64) {
  set_time_limit(120s)
  compare_with_model(seed, may_roll_back: true)
}

test "the server agrees with a plain model on which of five can be rolled back" (seed: u64) {
  set_time_limit(120s)
  with_catalog(() => {
    var studio = Studio {}, rng = random.new(seed), order = copy Plan.all[..]
    paths = Plan.all.map(plan => draft_of(plan))
    for who in Who.all { save_both(edit studio, who, :old_herb, rng.below(51)) }
    rng.shuffle(edit order)
    for plan in order {
      path = paths[Int(plan)]
      expect error_of(commit(path)) == studio.commit(plan, 3)
      for who in Who.all {
        if studio.is_held(plan, who) and rng.below(4) > 0 {
          review_both(edit studio, edit rng, plan, path, who)
        }
      }

      for _ in 0..rng.below(3) { roll_back_both(edit studio, edit rng, paths) }
    }

    for _ in 0..3 { roll_back_both(edit studio, edit rng, paths) }
  })
}
