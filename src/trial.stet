// Trying a migration on every inventory. Nothing is saved, so a trial is never out of date.
import json { Json }
import ./items { Catalog }
import ./state { Migration, State }
import ./validity { has_no_old_items, is_valid }
import ./verdict { Verdict }

pub type Forecast = unaffected | allowed | loses_too_much | too_rich

pub fn Forecast.of(verdict: Verdict) -> Forecast {
  match verdict {
    :unaffected => :unaffected
    :allowed(_) => :allowed
    :loses_too_much(_) => :loses_too_much
    :too_rich => :too_rich
  }
}

// A character who would be too rich to save has no `loss`.
pub data CharacterLoss is Json { character: Text, forecast: Forecast, loss: Int? }
pub data PlayerLoss is Json { player: Text, loss: Int, characters: List<CharacterLoss> }

pub fn PlayerLoss.has_held(self) -> Bool { @characters.any(each => each.forecast != :allowed) }

// The sums cover the characters who would be held for losing too much, as well as the others.
pub data Totals is Json {
  settled: Int = 0,
  unaffected: Int = 0,
  allowed: Int = 0,
  held: Int = 0,
  lost: Int = 0,
  gained: Int = 0,
  coins_paid: Int = 0,
}

// `players` has everyone who is affected, from the largest loss down.
pub data Trial { totals: Totals, players: List<PlayerLoss> }

// The entry is for one of this player's characters, and has the verdict that a commit would reach.
spec fn is_foreseen(
  entry: CharacterLoss,
  player: Text,
  state: State,
  terms: Migration,
  catalog: Catalog,
) -> Bool {
  state.characters.row(entry.character) is some(character)
    and character.player == player
    and verdict.judge(character.inventory, terms.recipes, terms.allowed_loss, catalog) returns _
    and entry.shows(verdict.judge(character.inventory, terms.recipes, terms.allowed_loss, catalog))
}

spec fn CharacterLoss.shows(self, judged: Verdict) -> Bool {
  @loss == judged.change()?.report.loss and match judged {
    :unaffected => false
    :allowed(_) => @forecast == :allowed
    :loses_too_much(_) => @forecast == :loses_too_much
    :too_rich => @forecast == :too_rich
  }
}

// The character has old items, and the migration has yet to settle what becomes of them.
spec fn is_affected(state: State, id: Text, terms: Migration, character: Text) -> Bool {
  state.characters.row(character) is some(stored)
    and not has_no_old_items(stored.inventory, terms.recipes)
    and state.receipts.row((id, character))?.outcome is none | some(:held)
}

// Once a commit has begun, this shows what it has left to do.
pub fn run(state: State, id: Str, migration: Migration) -> Trial {
  claim every each in result.players {
    every entry in each.characters {
      is_foreseen(entry, each.player, state, migration, state.catalog())
    }
  }

  claim every character: Text {
    if is_affected(state, id, migration, character) {
      any each in result.players {
        any entry in each.characters { entry.character == character }
      }
    }
  }

  // It's only "allowed" for those whom a portion has yet to reach, and it hides nobody who's held.
  claim if is_valid(state) and identical(state.migrations.row(id), some(migration)) {
    every each in result.players {
      every entry in each.characters {
        if entry.forecast == :allowed { not migration.progress.has_passed(entry.character) }
      }
    }
  }

  claim every character: Text {
    if is_valid(state) and state.receipts.row((id, character))?.outcome == :held {
      any each in result.players {
        any entry in each.characters { entry.character == character }
      }
    }
  }

  claim every each in result.players {
    each.loss == each.characters.sum(entry => entry.loss else 0)
  }

  claim every i in 1..result.players.size { result.players[i - 1].loss >= result.players[i].loss }

  catalog = state.catalog()
  var totals = Totals {}, by_player = Map<Text, List<CharacterLoss>>()
  for row in state.characters.all() {
    invariant every player, entries in by_player {
      every entry in entries { is_foreseen(entry, player, state, migration, catalog) }
    }

    invariant every each: Text {
      if is_affected(state, id, migration, each) and not _rest.rows_left().has(each) {
        state.characters.row(each) is some(stored)
          and by_player.get(stored.player) is some(entries)
          and any entry in entries { entry.character == each }
      }
    }

    if state.is_settled(id, row.key()) {
      totals.settled += 1
      continue
    }

    character = row.value()
    judged = verdict.judge(character.inventory, migration.recipes, migration.allowed_loss, catalog)
    totals.add(judged)
    if judged is :unaffected { continue }
    entry = CharacterLoss {
      character: row.key(),
      forecast: Forecast.of(judged),
      loss: judged.change()?.report.loss,
    }

    by_player.get_or_insert(character.player, []).push(entry)
  }

  var players = by_player.map((player, characters) => {
    PlayerLoss { player, loss: characters.sum(each => each.loss else 0), characters }
  })

  players.sort_by(each => (-each.loss, each.player[..]))
  Trial { totals, players }
}

fn Totals.add(edit self, judged: Verdict) {
  match judged {
    :unaffected => @unaffected += 1
    :allowed(_) => @allowed += 1
    :loses_too_much(_) | :too_rich => @held += 1
  }

  change = judged.change() else return
  if change.report.loss > 0 { @lost += change.report.loss } else { @gained -= change.report.loss }
  @coins_paid += change.report.exchanges.sum(exchange => exchange.coins)
}
