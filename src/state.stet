// The stored data. state/queries.stet looks things up in it, and state/rules.stet says how it may
// change.
part state/order, state/queries, state/rules
part state/character_rules, state/item_rules, state/migration_rules
part state/receipt_rules, state/role_rules

import server/saved_state { Tx }
import server/store
import ./access { Role }
import ./inventory { Flaw, Inventory, other_items_are_ignored }
import ./items { Catalog, Coins, Id, Item }
import ./payout { Payout, undoes_by_tally }
import ./recipes { Recipes }
import ./reversal { Shortfall }
import ./tally { Tally }
import ./validity { has_no_old_items, is_valid }
import ./verdict { Report }

// `version` goes up with every change, so that the game can't save over one that it hasn't seen.
pub data Character { player: Id, version: Size, inventory: Inventory }

pub spec fn Character.is_next_of(self, was: Character, inventory: Inventory) -> Bool {
  @player == was.player and @version == was.version + 1 and identical(@inventory, inventory)
}

pub fn Character.with_inventory(self, take inventory: Inventory) -> Character {
  Character { player: @player, version: @version + 1, inventory }
}

pub data CharacterIndexes { player: store.Index<Text> }

CharacterIndexes is store.Indexes<Text, Character> {
  fn add_keys(edit self, _id: Text, character: Character) { @player.add(character.player) }
}

pub type Title = Text where 1 <= it.char_count() <= 200

// Characters are visited in order of id, and `reached` has the last one that was. A rollback goes
// through their receipts in the same way.
pub type Progress = draft | reached(Text) | visited_all | rolling_back(Text) | rolled_back

// The rollback may have finished too.
pub fn Progress.rollback_has_begun(self) -> Bool { self is :rolling_back(_) | :rolled_back }

// Once a rollback has begun, the migration no longer counts as having passed anyone.
pub spec fn Progress.has_passed(self, character: Text) -> Bool {
  match self {
    :draft | :rolling_back(_) | :rolled_back => false
    :reached(last) => character <= last
    :visited_all => true
  }
}

// Whether the migration has started, and its rollback hasn't.
pub spec fn Progress.is_in_force(self) -> Bool { self is :reached(_) | :visited_all }

pub spec fn Progress.rollback_has_passed(self, character: Text) -> Bool {
  match self {
    :draft | :reached(_) | :visited_all => false
    :rolling_back(last) => character <= last
    :rolled_back => true
  }
}

pub data Migration {
  title: Title,
  designer: Text,
  allowed_loss: Coins,
  recipes: Recipes,
  progress: Progress = :draft,
}

// A migration's place in the order of starting, from 1, and the one that was current until then.
pub data Start { number: Size, previous: Text? }

pub type Outcome =
  | converted
  | held
  | approved      // They were held, and then converted by a producer.
  | kept          // They were held, and a producer let them keep their old items.
  | nothing_left  // They were held, and had used up their old items by the time of the approval.

pub fn Outcome.is_conversion(self) -> Bool { self is :converted | :approved }

pub type Rollback =
  | restored   // They hadn't changed since their conversion, and have just what they had before it.
  | reversed   // They had, so they gave back what they were given, and got their old items.
  | stands     // They no longer own what they were given, or a reversal would make them too rich.
  | untouched  // They were never converted. Any hold has lapsed.

// What a migration did to a character who had old items. While they're held, `report` is what it
// would have done, unless that would have made them too rich to save.
pub data Receipt {
  outcome: Outcome,
  report: Report?,
  at: Moment,
  reviewer: Text? = none,
  accepted_loss: Coins? = none,
  extra_coins: Coins = 0,  // what an approval paid on top of the report's exchanges
  rollback: Rollback? = none,
  short_of: Shortfall? = none,  // for a conversion that stands
}

pub fn Receipt.payout(self) -> Payout? {
  // The code and the claims about a rollback both ask here, so a slip would go unnoticed without
  // these.
  claim (result is none) == (@report is none)
  claim if result is some(payout) and @report is some(report) {
    payout.exchanges == report.exchanges and payout.extra_coins == @extra_coins
  }

  report = try @report
  Payout { exchanges: report.exchanges, extra_coins: @extra_coins }
}

// What a character had before a migration converted them, and the version that it left them at.
pub data Original { migration: Text, converted_version: Size, inventory: Inventory }

// Each is by migration, and then by the name of the case.
pub data ReceiptIndexes { outcome: store.Index<(Text, Text)>, rollback: store.Index<(Text, Text)> }

ReceiptIndexes is store.Indexes<(Text, Text), Receipt> {
  fn add_keys(edit self, key: (Text, Text), receipt: Receipt) {
    @outcome.add((key.0, receipt.outcome.name))
    if receipt.rollback is some(rollback) { @rollback.add((key.0, rollback.name)) }
  }
}

pub type State {
  pub items: store.Table<Text, Item> = store.Table(),
  pub retired: store.Table<Text, Text> = store.Table(),  // the migration that retired each item
  pub characters: store.Table<Text, Character, store.InMemory, CharacterIndexes> = store.Table(),
  pub migrations: store.Table<Text, Migration> = store.Table(),

  // These two keep the order of migrations, which state/order.stet explains.
  pub current: Text? = none,
  pub starts: store.Table<Text, Start> = store.Table(),  // by migration

  // by migration and character
  pub receipts: store.Table<(Text, Text), Receipt, store.InMemory, ReceiptIndexes> = store.Table(),

  // By character, for their latest conversion, since no earlier one can be rolled back. There's
  // none for a conversion from before this table was added.
  pub originals: store.Table<Text, Original> = store.Table(),
}

// `current` was first called `last_started`, and saved data still has it under that name.
pub State is store.Tables { current as "last_started" }

pub const database = saved_state.Database<State>.new()
