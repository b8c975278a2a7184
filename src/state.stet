// The stored data, and the rules that every change to it has to pass.
part state/order

import server/saved_state { Tx }
import server/store
import ./access { Role }
import ./inventory { Flaw, Inventory, other_items_are_ignored }
import ./items { Catalog, Coins, Id, Item }
import ./recipes { Recipes }
import ./reversal { Shortfall, undoes_by_tally }
import ./tally { Tally }
import ./validity { has_no_old_items, is_valid }
import ./verdict { Report }

// `version` goes up with every change, so that the game can't save over one that it hasn't seen.
pub data Character { player: Id, version: Size, inventory: Inventory }

pub spec fn Character.is_next_of(self, was: Character, inventory: Inventory) -> Bool {
  @player == was.player and @version == was.version + 1 and identical(@inventory, inventory)
}

pub fn Character.with_inventory(self, take inventory: Inventory) -> Character {
  Character { player: @player, version: @version + 1, inventory }
}

pub data CharacterIndexes { player: store.Index<Text> }

CharacterIndexes is store.Indexes<Text, Character> {
  fn add_keys(edit self, _id: Text, character: Character) { @player.add(character.player) }
}

pub type Title = Text where 1 <= it.char_count() <= 200

// Characters are visited in order of id, and `reached` has the last one that was. A rollback goes
// through their receipts in the same way.
pub type Progress = draft | reached(Text) | visited_all | rolling_back(Text) | rolled_back

// The rollback may have finished too.
pub fn Progress.rollback_has_begun(self) -> Bool { self is :rolling_back(_) | :rolled_back }

// Once a rollback has begun, the migration no longer counts as having passed anyone.
pub spec fn Progress.has_passed(self, character: Text) -> Bool {
  match self {
    :draft | :rolling_back(_) | :rolled_back => false
    :reached(last) => character <= last
    :visited_all => true
  }
}

// Whether the migration has started, and its rollback hasn't.
pub spec fn Progress.is_in_force(self) -> Bool { self is :reached(_) | :visited_all }

pub spec fn Progress.rollback_has_passed(self, character: Text) -> Bool {
  match self {
    :draft | :reached(_) | :visited_all => false
    :rolling_back(last) => character <= last
    :rolled_back => true
  }
}

// Whether this is `earlier`, or is further on.
fn Progress.follows(self, earlier: Progress) -> Bool {
  match (earlier, self) {
    (:draft, _) => not @rollback_has_begun()
    (:reached(was), :reached(now)) | (:rolling_back(was), :rolling_back(now)) => was <= now
    (:reached(_) | :visited_all, :visited_all | :rolling_back(_)) | (_, :rolled_back) => true
    else => false
  }
}

pub data Migration {
  title: Title,
  designer: Text,
  allowed_loss: Coins,
  recipes: Recipes,
  progress: Progress = :draft,
}

// A migration's place in the order of starting, from 1, and the one that was current until then.
pub data Start { number: Size, previous: Text? }

pub type Outcome =
  | converted
  | held
  | approved      // They were held, and then converted by a producer.
  | kept          // They were held, and a producer let them keep their old items.
  | nothing_left  // They were held, and had used up their old items by the time of the approval.

pub fn Outcome.is_conversion(self) -> Bool { self is :converted | :approved }

pub type Rollback =
  | restored   // They hadn't changed since their conversion, and have just what they had before it.
  | reversed   // They had, so they gave back what they were given, and got their old items.
  | stands     // They no longer own what they were given, or a reversal would make them too rich.
  | untouched  // They were never converted. Any hold has lapsed.

// What a migration did to a character who had old items. While they're held, `report` is what it
// would have done, unless that would have made them too rich to save.
pub data Receipt {
  outcome: Outcome,
  report: Report?,
  at: Moment,
  reviewer: Text? = none,
  accepted_loss: Coins? = none,
  extra_coins: Coins = 0,  // what an approval paid on top of the report's exchanges
  rollback: Rollback? = none,
  short_of: Shortfall? = none,  // for a conversion that stands
}

// Whether this says what `earlier` did, apart from any rollback.
fn Receipt.repeats(self, earlier: Receipt) -> Bool {
  @outcome == earlier.outcome
    and @report == earlier.report
    and @at == earlier.at
    and @reviewer == earlier.reviewer
    and @accepted_loss == earlier.accepted_loss
    and @extra_coins == earlier.extra_coins
}

// What a character had before a migration converted them, and the version that it left them at.
pub data Original { migration: Text, converted_version: Size, inventory: Inventory }

// Each is by migration, and then by the name of the case.
pub data ReceiptIndexes { outcome: store.Index<(Text, Text)>, rollback: store.Index<(Text, Text)> }

ReceiptIndexes is store.Indexes<(Text, Text), Receipt> {
  fn add_keys(edit self, key: (Text, Text), receipt: Receipt) {
    @outcome.add((key.0, receipt.outcome.name))
    if receipt.rollback is some(rollback) { @rollback.add((key.0, rollback.name)) }
  }
}

pub type State {
  pub items: store.Table<Text, Item> = store.Table(),
  pub retired: store.Table<Text, Text> = store.Table(),  // the migration that retired each item
  pub characters: store.Table<Text, Character, store.InMemory, CharacterIndexes> = store.Table(),
  pub migrations: store.Table<Text, Migration> = store.Table(),

  // These two keep the order of migrations, which state/order.stet explains.
  pub current: Text? = none,
  pub starts: store.Table<Text, Start> = store.Table(),  // by migration

  // by migration and character
  pub receipts: store.Table<(Text, Text), Receipt, store.InMemory, ReceiptIndexes> = store.Table(),

  // By character, for their latest conversion, since no earlier one can be rolled back. There's
  // none for a conversion from before this table was added.
  pub originals: store.Table<Text, Original> = store.Table(),
}

// `current` was first called `last_started`, and saved data still has it under that name.
pub State is store.Tables { current as "last_started" }

pub const database = saved_state.Database<State>.new()

pub fn State.catalog(self) -> Catalog {
  claim every id: Text { identical(result.get(id), @items.row(id)) }

  Map.of_pairs(@items.all().to_list())
}

// The part of the catalog that this inventory needs.
fn State.catalog_of(self, inventory: Inventory) -> Catalog {
  claim @describes(inventory, result)

  Map.of_pairs(@items.get_all(inventory.tally().counts.keys()))
}

// Whether the catalog has the stored items, as far as this inventory is concerned.
pub spec fn State.describes(self, owner: Inventory, catalog: Catalog) -> Bool {
  every id: Text {
    if owner.held(id) > 0 { identical(catalog.get(id), @items.row(id)) }
  }
}

// Whether the inventory keeps every limit, going by the stored items.
pub spec fn State.accepts(self, owner: Inventory) -> Bool {
  (every id: Text {
    if owner.held(id) > 0 { @items.row(id) is not none }
  })
    and every catalog: Catalog {
      if @describes(owner, catalog) { owner.may_be_saved(catalog) }
    }
}

pub proof fn one_catalog_decides(state: State, owner: Inventory, catalog: Catalog) {
  require state.describes(owner, catalog)
  claim state.accepts(owner) == owner.may_be_saved(catalog)

  prove every other: Catalog {
    if state.describes(owner, other) { owner.may_be_saved(other) == owner.may_be_saved(catalog) }
  } by {
    other_items_are_ignored(owner, other, catalog)
  }
}

pub fn State.flaw_in(self, owner: Inventory) -> Flaw? {
  claim (result is none) == @accepts(owner) by {
    one_catalog_decides(self, owner, @catalog_of(owner))
  }

  owner.flaw(@catalog_of(owner))
}

pub spec fn State.can_give_all(self, recipes: Recipes) -> Bool {
  every _, recipe in recipes {
    if recipe.gives is some(product) { @retired.row(product.item) is none }
  }
}

pub spec fn State.gains_nothing_retired(self, was: Inventory?, now: Inventory) -> Bool {
  every item: Text {
    @retired.row(item) is none
      or now.held(item) <= if was is some(before) { before.held(item) } else { 0 }
  }
}

// Returns a retired item that `now` has more of than `was`.
pub fn State.retired_gain(self, was: Inventory?, now: Inventory) -> Text? {
  claim (result is none) == @gains_nothing_retired(was, now)

  owned_before = was.map(inventory => inventory.tally()) else Tally {}
  for item, count in now.tally().counts {
    if count > owned_before.of(item) and @retired.has(item) { return item }
  }

  none
}

pub fn State.count_of(self, migration: Str, outcome: Outcome) -> Int {
  @receipts.count_by(it => it.outcome, (migration, outcome.name))
}

pub fn State.is_settled(self, migration: Str, character: Str) -> Bool {
  @receipts.read((migration, character), receipt => receipt.outcome != :held) == true
}

// What the character had before this migration converted them, if that was kept.
pub fn State.original_of(self, migration: Str, character: Str) -> Original? {
  original = try @originals.get(character)
  if original.migration == migration { original } else { none }
}

pub fn State.rollback_has_begun(self, id: Str) -> Bool {
  @migrations.read(id, migration => migration.progress.rollback_has_begun()) == true
}

pub type Stage = draft | committing | reviewing | done | rolling_back | rolled_back

pub fn State.stage_of(self, id: Str) -> Stage {
  match @migrations.read(id, migration => copy migration.progress)
      else panic("the migration is there") {
    :draft => :draft
    :reached(_) => :committing
    :visited_all => if @count_of(id, :held) > 0 { :reviewing } else { :done }
    :rolling_back(_) => :rolling_back
    :rolled_back => :rolled_back
  }
}

pub State is saved_state.Stored {
  fn rules(before: State, after: State, edit tx: Tx) {
    // A new table won't compile until it's listed here.
    State { items, retired, characters, migrations, current, starts, receipts, originals } = after

    // Saved inventories were checked against these, and trials were valued by them.
    kept_items =
      tx.keeps_rule("an item never changes", items.all_old_rows(before.items, _ => false))
    proved require kept_items

    are_sound = characters.all_changes(before.characters, (_, _, now) => {
      now is some(character) and after.flaw_in(character.inventory) is none
    })

    tx.guard_rule("every inventory is sound", are_sound)

    are_newer = characters.all_changes(before.characters, (_, was, now) => {
      now?.version == (was?.version else 0) + 1
    })

    tx.guard_rule("each change to a character has the next version", are_newer)

    // So a producer commits just what they tried.
    have_same_terms = migrations.all_changes(before.migrations, (_, was, now) => {
      (some(old_terms), some(terms)) = (was, now) else return true
      terms.recipes == old_terms.recipes and terms.allowed_loss == old_terms.allowed_loss
    })

    kept_terms = tx.keeps_rule("a migration's terms never change", have_same_terms)
    proved require kept_terms

    go_forward = migrations.all_changes(before.migrations, (_, was, now) => {
      (now?.progress else :draft).follows(was?.progress else :draft)
    })

    kept_progress =
      tx.keeps_rule("a migration never goes back, and only a draft is removed", go_forward)
    proved require kept_progress

    is_start = current != before.current
      and current is some(started)
      and before.migrations.read(started, migration => migration.progress is :draft) == true
    moving = if is_start { current } else { before.current }
    only_one_moves = migrations.all_changes(before.migrations, (id, was, now) => {
      (now?.progress else :draft) == (was?.progress else :draft) or moving == id
    })

    is_one_open = only_one_moves and (not is_start or before.open_migration() is none)
    tx.guard_rule("one migration is open at a time", is_one_open)

    are_in_order = starts.all_changes(before.starts, (id, _, _) => is_start and current == id)
      and if is_start {
        records_start(before, after)
      } else {
        current == before.current or returns_to_previous(before, after)
      }

    tx.guard_rule("migrations start in order, and only a void one is passed over", are_in_order)

    is_by_designer = tx.role == Role.designer.code
    have_roles = items.all_changes(before.items, (_, _, _) => is_by_designer)
      and migrations.all_changes(before.migrations, (_, _, now) => {
        if now is none or now?.progress == :draft {
          is_by_designer
        } else {
          tx.role == Role.producer.code
        }
      })

    tx.guard_rule("a designer writes items and drafts, and a producer commits", have_roles)

    stay_retired = retired.all_changes(before.retired, (_, was, now) => {
      if was is some(migration) {
        now is none and after.rollback_has_begun(migration)
      } else {
        true
      }
    })

    kept_retired =
      tx.keeps_rule("an item stays retired, unless its migration is rolled back", stay_retired)
    proved require kept_retired

    gain_none = characters.all_changes(before.characters, (id, was, now) => {
      undoes_conversion(before, after, id)
        or (now is some(character)
          and after.retired_gain(was?.inventory, character.inventory) is none)
    })

    tx.guard_rule("only a rollback gives a character a retired item", gain_none)

    are_final = receipts.all_changes(before.receipts, (_, was, now) => {
      earlier = was else return true
      now is some(receipt) and (earlier.outcome == :held or receipt.repeats(earlier))
    })

    kept_receipts = tx.keeps_rule("a receipt is final unless it's a hold", are_final)
    proved require kept_receipts

    are_true = receipts.all_changes(before.receipts, ((migration, character), was, now) => {
      now?.rollback is not none
        or (now is some(receipt)
          and not after.rollback_has_begun(migration)
          and (was?.outcome == :held or (was is none and receipt.outcome is :converted | :held))
          and receipt.is_borne_out(before, after, migration, character))
    })

    are_producers =
      receipts.all_changes(before.receipts, (_, _, _) => tx.role == Role.producer.code)
    tx.guard_rule(
      "a receipt says what a producer's change did, within the allowed loss",
      are_true and are_producers,
    )

    are_undone_once = receipts.all_changes(before.receipts, ((migration, character), was, now) => {
      was?.rollback is none
        and (now?.rollback is none
          or (was is some(earlier)
            and now is some(receipt)
            and receipt.repeats(earlier)
            and receipt.rollback_is_borne_out(before, after, migration, character)))
    })

    tx.guard_rule("a rollback undoes a whole conversion or none of it, once", are_undone_once)

    are_originals = originals.all_changes(before.originals, (id, _, now) => {
      now is some(original) and original.is_borne_out(before, after, id)
    })

    have_originals = receipts.all_changes(before.receipts, ((migration, character), _, now) => {
      now?.outcome.is_conversion() != true
        or now?.rollback is not none
        or originals.read(character, original => original.migration == migration) == true
    })

    tx.guard_rule(
      "a conversion keeps the inventory that it replaced",
      are_originals and have_originals,
    )

    have_receipts = tx.role == Role.game.code
      or characters.all_changes(before.characters, (id, _, _) => {
        settles(before, after, id) or undoes_conversion(before, after, id)
      })

    tx.guard_rule("only the game changes a character without a new receipt", have_receipts)

    keep_players = characters.all_changes(before.characters, (_, was, now) => {
      was is none or now?.player == was?.player
    })

    kept_players = tx.keeps_rule("a character stays with their player", keep_players)
    proved require kept_players

    keep_chests = characters.all_changes(before.characters, (id, was, now) => {
      settles(before, after, id)
        or undoes_conversion(before, after, id)
        or (now is some(character)
          and only_claims(before, after, was?.inventory.chest else Tally {}, character))
    })

    tx.guard_rule(
      "a chest only changes by a conversion, a rollback or its player's claim",
      keep_chests,
    )

    if not tx.skips_proof {
      proved require if is_valid(before) { is_valid(after) }
      proved require if is_valid(before) { are_sound }
      proved require if is_valid(before) { is_one_open }
      proved require if is_valid(before) { are_in_order }
      proved require if is_valid(before) { gain_none }
      proved require if is_valid(before) { are_newer }
      proved require if is_valid(before) { are_true }
      proved require if is_valid(before) { are_undone_once }
      proved require if is_valid(before) { are_originals and have_originals }
    }
  }
}

// Whether the current migration is recorded as following all that had started.
fn records_start(before: State, after: State) -> Bool {
  after.current is some(current)
    and after.starts.get(current)
      == Start { number: before.starts.size() + 1, previous: before.current }
}

// Whether the migration that was current is void, and has made way for the one before it.
fn returns_to_previous(before: State, after: State) -> Bool {
  before.current is some(current)
    and after.is_void_by_count(current)
    and before.starts.get(current)?.previous is some(previous)
    and after.current == previous
}

// Whether this change gives the character their final receipt in the current migration.
fn settles(before: State, after: State, id: Str) -> Bool {
  after.current is some(current)
    and after.is_settled(current, id)
    and not before.is_settled(current, id)
}

// Whether this change undoes the character's conversion, going by their receipt.
fn undoes_conversion(before: State, after: State, id: Str) -> Bool {
  after.current is some(current)
    and after.receipts.read((current, id), now => now.rollback is some(:restored | :reversed))
      == true
    and before.receipts.read((current, id), was => was.rollback is none) == true
}

// Whether the character's shelf has gained nothing since it was `shelf`, and their player still
// owns just as many of each item that it has lost.
fn only_claims(before: State, after: State, shelf: Tally, now: Character) -> Bool {
  now.inventory.chest.counts.all((item, count) => count <= shelf.of(item))
    and shelf.counts.all((item, count) => {
      now.inventory.chest.of(item) == count
        or after.characters.total_change(before.characters, each => {
          if each.player == now.player { each.inventory.tally().of(item) } else { 0 }
        }) == 0
    })
}

// Whether a change did to the character what this receipt says. It values the saved inventories
// itself, so it doesn't rely on the conversion or its verdict.
pub fn Receipt.is_borne_out(
  self,
  before: State,
  after: State,
  migration_id: Str,
  character_id: Str,
) -> Bool {
  migration = after.migrations.get(migration_id) else return false
  was = before.characters.get(character_id) else return false
  now = after.characters.get(character_id) else return false
  if @extra_coins > 0 and @outcome != :approved { return false }

  has_old_items = has_any(now.inventory, migration.recipes)
  allowed_loss = match @outcome {
    :held | :kept => return now == was
    :nothing_left => return now == was and not has_old_items
    :converted => migration.allowed_loss
    :approved => @accepted_loss else return false
  }

  report = @report else return false
  loss = before.worth_of(was.inventory) - after.worth_of(now.inventory)
  paid = now.inventory.coins - was.inventory.coins
  report.loss == loss
    and loss <= allowed_loss
    and not has_old_items
    and paid - @extra_coins == report.exchanges.sum(each => each.coins)
    and (@extra_coins == 0 or loss >= 0)  // Extra coins never make a gain.
}

// Whether a change did to the character what this receipt's `rollback` says.
fn Receipt.rollback_is_borne_out(
  self,
  before: State,
  after: State,
  migration: Str,
  id: Str,
) -> Bool {
  if before.current != migration or not after.rollback_has_begun(migration) { return false }
  was = before.characters.get(id) else return false
  now = after.characters.get(id) else return false
  if not @outcome.is_conversion() { return @rollback == :untouched and now == was }

  report = @report else return false
  is_returned = undoes_by_tally(report.exchanges, @extra_coins, was.inventory, now.inventory)
  if before.original_of(migration, id) is some(original)
      and original.converted_version == was.version {
    return @rollback == :restored and is_returned and now.inventory == original.inventory
  }

  if @rollback == :stands { now == was } else { @rollback == :reversed and is_returned }
}

// Whether this change converted the character from this inventory.
pub fn Original.is_borne_out(self, before: State, after: State, id: Str) -> Bool {
  after.current == @migration
    and settles(before, after, id)
    and before.characters.read(id, was => was.inventory == @inventory) == true
    and after.characters.read(id, now => now.version == @converted_version) == true
}

fn has_any(owner: Inventory, recipes: Recipes) -> Bool {
  claim result == not has_no_old_items(owner, recipes)

  owner.tally().counts.any((item, count) => count > 0 and recipes.has(item))
}

fn State.worth_of(self, owner: Inventory) -> i128 {
  claim every catalog: Catalog {
    if @describes(owner, catalog) { result == owner.value(catalog) }
  } by {
    other_items_are_ignored(owner, catalog, @catalog_of(owner))
  }

  owner.worth(@catalog_of(owner))
}
