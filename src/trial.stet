// Trying a migration on every inventory. Nothing is saved, so a trial is never out of date.
import json { Json }
import ./state { Migration, State }
import ./verdict { Verdict }

pub type Forecast = unaffected | allowed | loses_too_much | too_rich

pub fn Forecast.of(verdict: Verdict) -> Forecast {
  match verdict {
    :unaffected => :unaffected
    :allowed(_) => :allowed
    :loses_too_much(_) => :loses_too_much
    :too_rich => :too_rich
  }
}

// A character who would be too rich to save has no `loss`.
pub data CharacterLoss is Json { character: Text, forecast: Forecast, loss: Int? }
pub data PlayerLoss is Json { player: Text, loss: Int, characters: List<CharacterLoss> }

pub fn PlayerLoss.has_held(self) -> Bool { @characters.any(each => each.forecast != :allowed) }

// The sums cover the characters who would be held for losing too much, as well as the others.
pub data Totals is Json {
  settled: Int = 0,
  unaffected: Int = 0,
  allowed: Int = 0,
  held: Int = 0,
  lost: Int = 0,
  gained: Int = 0,
  coins_paid: Int = 0,
}

// `players` has everyone who is affected, from the largest loss down.
pub data Trial { totals: Totals, players: List<PlayerLoss> }

// Once a commit has begun, this shows what it has left to do.
pub fn run(state: State, id: Str, migration: Migration) -> Trial {
  catalog = state.catalog()
  var totals = Totals {}, by_player = Map<Text, List<CharacterLoss>>()
  for row in state.characters.all() {
    if state.is_settled(id, row.key()) {
      totals.settled += 1
      continue
    }

    character = row.value()
    judged = verdict.judge(character.inventory, migration.recipes, migration.allowed_loss, catalog)
    totals.add(judged)
    if judged is :unaffected { continue }
    entry = CharacterLoss {
      character: row.key(),
      forecast: Forecast.of(judged),
      loss: judged.change()?.report.loss,
    }

    by_player.get_or_insert(character.player, []).push(entry)
  }

  var players = by_player.map((player, characters) => {
    PlayerLoss { player, loss: characters.filter_map(each => each.loss).sum(), characters }
  })

  players.sort_by(each => (-each.loss, each.player[..]))
  Trial { totals, players }
}

fn Totals.add(edit self, judged: Verdict) {
  match judged {
    :unaffected => @unaffected += 1
    :allowed(_) => @allowed += 1
    :loses_too_much(_) | :too_rich => @held += 1
  }

  change = judged.change() else return
  if change.report.loss > 0 { @lost += change.report.loss } else { @gained -= change.report.loss }
  @coins_paid += change.report.exchanges.sum(exchange => exchange.coins)
}
