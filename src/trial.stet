// Trying a migration on every inventory. Nothing is saved, so a trial is never out of date.
import json { Json }
import ./inventory { Inventory }
import ./items { Catalog }
import ./state { Migration, State }
import ./validity { has_no_old_items, is_valid }
import ./verdict { Change, Verdict }

pub type Forecast =
  | settled  // They have a final receipt, so the migration will do no more to them.
  | unaffected
  | allowed
  | loses_too_much
  | too_rich
  | still_held  // They're no longer over a limit, but only a review ends a hold.

// `change` is what a portion or an approval would do.
pub data Outlook { forecast: Forecast, change: Change? = none }

// What's yet to become of one character, who has this inventory.
pub fn outlook_of(
  state: State,
  id: Str,
  migration: Migration,
  character: Str,
  inventory: Inventory,
  catalog: Catalog,
) -> Outlook {
  claim (result.forecast == :settled)
    == (state.receipts.row((id, character)) is some(receipt) and receipt.outcome != :held)
  claim if result.forecast == :settled {
    result.change is none
  } else {
    judged = verdict.judge(inventory, migration.recipes, migration.allowed_loss, catalog)
    identical(result.change, judged.change())
      and result.forecast.shows(judged, state.receipts.row((id, character)) is not none)
  }

  if state.is_settled(id, character) { return Outlook { forecast: :settled } }

  is_held = state.receipts.has((id, character))
  match take verdict.judge(inventory, migration.recipes, migration.allowed_loss, catalog) {
    :unaffected => Outlook { forecast: if is_held { :still_held } else { :unaffected } }
    :allowed(change) => Outlook { forecast: if is_held { :still_held } else { :allowed }, change }
    :loses_too_much(change) => Outlook { forecast: :loses_too_much, change }
    :too_rich => Outlook { forecast: :too_rich }
  }
}

// There are no numbers for a character who would be too rich to save, or who has no old items left.
pub data CharacterLoss is Json {
  character: Text,
  forecast: Forecast,
  loss: Int?,
  slots_emptied: Int?,
  items_to_chest: Int?,
}

pub data PlayerLoss is Json { player: Text, loss: Int, characters: List<CharacterLoss> }

pub fn PlayerLoss.has_held(self) -> Bool { @characters.any(each => each.forecast != :allowed) }

// `held` counts those who are or would be held. The totals after it cover them, as well as the
// others.
pub data Totals is Json {
  settled: Int = 0,
  unaffected: Int = 0,
  allowed: Int = 0,
  held: Int = 0,
  lost: Int = 0,
  gained: Int = 0,
  coins_paid: Int = 0,
  losing_gear: Int = 0,
  overflowing: Int = 0,
}

// `players` has everyone who is affected or held, from the largest loss down.
pub data Trial { totals: Totals, players: List<PlayerLoss> }

// The entry is for one of this player's characters, and has the verdict on what they own now.
spec fn is_foreseen(
  entry: CharacterLoss,
  player: Text,
  state: State,
  id: Text,
  terms: Migration,
  catalog: Catalog,
) -> Bool {
  state.characters.row(entry.character) is some(character)
    and character.player == player
    and verdict.judge(character.inventory, terms.recipes, terms.allowed_loss, catalog) returns _
    and entry.shows(
      verdict.judge(character.inventory, terms.recipes, terms.allowed_loss, catalog),
      state.receipts.row((id, entry.character))?.outcome == :held,
    )
}

spec fn CharacterLoss.shows(self, judged: Verdict, is_held: Bool) -> Bool {
  @loss == judged.change()?.report.loss
    and @slots_emptied == judged.change()?.report.unequipped.size
    and @items_to_chest == judged.change()?.report.to_chest.values().sum()
    and @forecast != :unaffected
    and @forecast.shows(judged, is_held)
}

spec fn Forecast.shows(self, judged: Verdict, is_held: Bool) -> Bool {
  match judged {
    :unaffected | :allowed(_) if is_held => self == :still_held
    :unaffected => self == :unaffected
    :allowed(_) => self == :allowed
    :loses_too_much(_) => self == :loses_too_much
    :too_rich => self == :too_rich
  }
}

// The character is held, or has old items and no receipt.
spec fn is_pending(state: State, id: Text, terms: Migration, character: Text) -> Bool {
  state.characters.row(character) is some(stored) and match state.receipts.row((id, character)) {
    some(receipt) => receipt.outcome == :held
    none => not has_no_old_items(stored.inventory, terms.recipes)
  }
}

// Once a commit has begun, this shows what it has left to do.
pub fn run(state: State, id: Str, migration: Migration) -> Trial {
  claim every each in result.players {
    every entry in each.characters {
      is_foreseen(entry, each.player, state, id, migration, state.catalog())
    }
  }

  claim every character: Text {
    if is_pending(state, id, migration, character) {
      any each in result.players {
        any entry in each.characters { entry.character == character }
      }
    }
  }

  // It's only "allowed" for those whom a portion has yet to reach.
  claim if is_valid(state) and identical(state.migrations.row(id), some(migration)) {
    every each in result.players {
      every entry in each.characters {
        if entry.forecast == :allowed { not migration.progress.has_passed(entry.character) }
      }
    }
  }

  claim every each in result.players {
    each.loss == each.characters.sum(entry => entry.loss else 0)
  }

  claim every i in 1..result.players.size { result.players[i - 1].loss >= result.players[i].loss }

  catalog = state.catalog()
  var totals = Totals {}, by_player = Map<Text, List<CharacterLoss>>()
  for row in state.characters.all() {
    invariant every player, entries in by_player {
      every entry in entries { is_foreseen(entry, player, state, id, migration, catalog) }
    }

    invariant if is_valid(state) and identical(state.migrations.row(id), some(migration)) {
      every _, entries in by_player {
        every entry in entries {
          if entry.forecast == :allowed { not migration.progress.has_passed(entry.character) }
        }
      }
    }

    invariant every each: Text {
      if is_pending(state, id, migration, each) and not _rest.rows_left().has(each) {
        state.characters.row(each) is some(stored)
          and by_player.get(stored.player) is some(entries)
          and any entry in entries { entry.character == each }
      }
    }

    character = row.value()
    outlook = outlook_of(state, id, migration, row.key(), character.inventory, catalog)
    totals.add(outlook)
    if outlook.forecast is :settled | :unaffected { continue }
    entry = CharacterLoss {
      character: row.key(),
      forecast: outlook.forecast,
      loss: outlook.change?.report.loss,
      slots_emptied: outlook.change?.report.unequipped.size,
      items_to_chest: outlook.change?.report.to_chest.values().sum(),
    }

    by_player.get_or_insert(character.player, []).push(entry)
  }

  var players = by_player.map((player, characters) => {
    PlayerLoss { player, loss: characters.sum(each => each.loss else 0), characters }
  })

  players.sort_by(each => (-each.loss, each.player[..]))
  Trial { totals, players }
}

fn Totals.add(edit self, outlook: Outlook) {
  match outlook.forecast {
    :settled => @settled += 1
    :unaffected => @unaffected += 1
    :allowed => @allowed += 1
    :loses_too_much | :too_rich | :still_held => @held += 1
  }

  change = outlook.change else return
  if change.report.loss > 0 { @lost += change.report.loss } else { @gained -= change.report.loss }
  @coins_paid += change.report.exchanges.sum(exchange => exchange.coins)
  if not change.report.unequipped.is_empty() { @losing_gear += 1 }
  if not change.report.to_chest.is_empty() { @overflowing += 1 }
}
