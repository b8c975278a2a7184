// What a rollback would do to one character. Rolling back and looking first both ask here, so they
// can't disagree.
import ./inventory { Inventory }
import ./items { Catalog }
import ./reversal { Reversal, Shortfall }
import ./state { Character, Original, Receipt, Rollback }

pub type Decision =
  | untouched
  | restored(Inventory)
  | reversal(Reversal)  // They've changed since their conversion, or have no original.

pub fn Decision.of(
  receipt: Receipt,
  character: Character,
  original: Original?,
  catalog: Catalog,
) -> Decision {
  claim is_due(
    result.rollback(),
    result.short_of(),
    result.after() else character.inventory,
    receipt,
    character,
    original,
    catalog,
  )

  if not receipt.outcome.is_conversion() { return :untouched }
  if original is some(kept) and kept.converted_version == character.version {
    return :restored(kept.inventory)
  }

  payout = receipt.payout() else panic("a conversion has a report")
  :reversal(reversal.judge(character.inventory, payout, worn_in(original), catalog))
}

// With no original, the old items come back unworn.
fn worn_in(original: Original?) -> Map<Text, Text> { original?.inventory.worn else Map() }

pub fn Decision.rollback(self) -> Rollback {
  match self {
    :untouched => :untouched
    :restored(_) => :restored
    :reversal(:reversed(_)) => :reversed
    :reversal(:short(_) | :too_rich) => :stands
  }
}

// A receipt shows someone who would be too rich as short of nothing.
pub fn Decision.short_of(self) -> Shortfall? {
  match self {
    :reversal(:short(shortfall)) => shortfall
    :reversal(:too_rich) => Shortfall {}
    :untouched | :restored(_) | :reversal(:reversed(_)) => none
  }
}

// The character's new inventory, if anything of theirs changes.
pub fn Decision.after(self) -> read Inventory? {
  match self {
    :restored(after) | :reversal(:reversed(after)) => after
    :untouched | :reversal(:short(_) | :too_rich) => none
  }
}

// Whether a character who has this receipt is due this rollback, and `after` if it changes them.
pub spec fn is_due(
  rollback: Rollback,
  short_of: Shortfall?,
  after: Inventory,
  receipt: Receipt,
  was: Character,
  original: Original?,
  catalog: Catalog,
) -> Bool {
  if not receipt.outcome.is_conversion() { return rollback == :untouched and short_of is none }
  if original is some(kept) and kept.converted_version == was.version {
    return rollback == :restored and short_of is none and identical(after, kept.inventory)
  }

  payout = receipt.payout() else return false
  once_worn = worn_in(original)
  reversal.judge(was.inventory, payout, once_worn, catalog) returns _
    and match reversal.judge(was.inventory, payout, once_worn, catalog) {
      :reversed(inventory) =>
        rollback == :reversed and short_of is none and identical(after, inventory)
      :short(shortfall) => rollback == :stands and identical(short_of, some(shortfall))
      :too_rich => rollback == :stands and short_of?.is_empty() == true
    }
}
