// What the routes and the rules ask of the stored data.
part of state

pub fn State.catalog(self) -> Catalog {
  claim every id: Text { identical(result.get(id), @items.row(id)) }

  Map.of_pairs(@items.all().to_list())
}

// The part of the catalog that this inventory needs.
fn State.catalog_of(self, inventory: Inventory) -> Catalog {
  claim @describes(inventory, result)

  Map.of_pairs(@items.get_all(inventory.tally().counts.keys()))
}

// Whether the catalog has the stored items, as far as this inventory is concerned.
pub spec fn State.describes(self, owner: Inventory, catalog: Catalog) -> Bool {
  every id: Text {
    if owner.held(id) > 0 { identical(catalog.get(id), @items.row(id)) }
  }
}

// Whether the inventory keeps every limit, going by the stored items.
pub spec fn State.accepts(self, owner: Inventory) -> Bool {
  (every id: Text {
    if owner.held(id) > 0 { @items.row(id) is not none }
  })
    and every catalog: Catalog {
      if @describes(owner, catalog) { owner.may_be_saved(catalog) }
    }
}

pub proof fn one_catalog_decides(state: State, owner: Inventory, catalog: Catalog) {
  require state.describes(owner, catalog)
  claim state.accepts(owner) == owner.may_be_saved(catalog)

  prove every other: Catalog {
    if state.describes(owner, other) { owner.may_be_saved(other) == owner.may_be_saved(catalog) }
  } by {
    other_items_are_ignored(owner, other, catalog)
  }
}

pub fn State.flaw_in(self, owner: Inventory) -> Flaw? {
  claim (result is none) == @accepts(owner) by {
    one_catalog_decides(self, owner, @catalog_of(owner))
  }

  owner.flaw(@catalog_of(owner))
}

pub spec fn State.can_give_all(self, recipes: Recipes) -> Bool {
  every _, recipe in recipes {
    if recipe.gives is some(product) { @retired.row(product.item) is none }
  }
}

pub spec fn State.gains_nothing_retired(self, was: Inventory?, now: Inventory) -> Bool {
  every item: Text {
    @retired.row(item) is none
      or now.held(item) <= if was is some(before) { before.held(item) } else { 0 }
  }
}

// Returns a retired item that `now` has more of than `was`.
pub fn State.retired_gain(self, was: Inventory?, now: Inventory) -> Text? {
  claim (result is none) == @gains_nothing_retired(was, now)

  owned_before = was.map(inventory => inventory.tally()) else Tally {}
  for item, count in now.tally().counts {
    if count > owned_before.of(item) and @retired.has(item) { return item }
  }

  none
}

pub fn State.count_of(self, migration: Str, outcome: Outcome) -> Int {
  @receipts.count_by(it => it.outcome, (migration, outcome.name))
}

pub fn State.is_settled(self, migration: Str, character: Str) -> Bool {
  @receipts.read((migration, character), receipt => receipt.outcome != :held) == true
}

// What the character had before this migration converted them, if that was kept.
pub fn State.original_of(self, migration: Str, character: Str) -> Original? {
  original = try @originals.get(character)
  if original.migration == migration { original } else { none }
}

pub fn State.rollback_has_begun(self, id: Str) -> Bool {
  @migrations.read(id, migration => migration.progress.rollback_has_begun()) == true
}

pub type Stage = draft | committing | reviewing | done | rolling_back | rolled_back

pub fn State.stage_of(self, id: Str) -> Stage {
  match @migrations.read(id, migration => copy migration.progress)
      else panic("the migration is there") {
    :draft => :draft
    :reached(_) => :committing
    :visited_all => if @count_of(id, :held) > 0 { :reviewing } else { :done }
    :rolling_back(_) => :rolling_back
    :rolled_back => :rolled_back
  }
}
