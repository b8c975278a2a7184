// What a migration would do to one character, and whether it may. Trials, commits and reviews all
// ask here, so they can't disagree.
import json { Json }
import ./conversion
import ./inventory { Inventory }
import ./items { Catalog, Coins }
import ./recipes { Exchange, Recipes }
import ./tally { Tally }

// A negative `loss` is a gain.
pub data Report is Json {
  loss: Int,
  exchanges: List<Exchange>,
  unequipped: List<Text>,     // the gear slots that are left empty
  to_chest: Map<Text, Size>,  // what didn't fit
}

// Whether the report says just what happened in going from `before` to `after`.
pub spec fn Report.is_true_of(
  self,
  before: Inventory,
  after: Inventory,
  recipes: Recipes,
  catalog: Catalog,
) -> Bool {
  @loss == before.value(catalog) - after.value(catalog)
    and conversion.explains(@exchanges, before, after, recipes)
    and (every slot: Text {
      @unequipped.has(slot) == (before.worn.has(slot) and not after.worn.has(slot))
    })
    and lists_gains(@to_chest, before.chest, after.chest)
}

spec fn lists_gains(gains: Map<Text, Size>, before: Tally, after: Tally) -> Bool {
  every item: Text {
    gained = after.of(item) - before.of(item)
    if gained > 0 {
      gains.get(item) is some(count) and count == gained
    } else {
      not gains.has(item)
    }
  }
}

pub data Change { after: Inventory, report: Report }

// Adds coins that make up for the loss, as far as those offered go, and returns how many.
pub fn Change.pay_toward_loss(edit self, offered: Coins) -> Coins {
  paid = min(offered, max(@report.loss, 0))
  @after.coins += paid
  @report.loss -= paid
  paid
}

pub type Verdict =
  | unaffected  // The character has no item that the recipes retire.
  | allowed(Change)
  | loses_too_much(Change)
  | too_rich  // The result would have too many items or too much value to save.

pub fn Verdict.change(self) -> read Change? {
  match self {
    :allowed(change) | :loses_too_much(change) => change
    :unaffected | :too_rich => none
  }
}

pub fn judge(
  before: Inventory,
  recipes: Recipes,
  allowed_loss: Coins,
  catalog: Catalog,
) -> Verdict {
  claim (result is :unaffected) == every item, _ in recipes { before.held(item) == 0 }

  claim if result is not :unaffected {
    (result is :too_rich)
      == conversion.convert(before, recipes, catalog).inventory.is_over_wealth_limits(catalog)
  }

  claim if result.change() is some(change) {
    change.after == conversion.convert(before, recipes, catalog).inventory
  }

  claim if result.change() is some(change) {
    change.report.is_true_of(before, change.after, recipes, catalog)
  }

  claim if result is :allowed(change) { change.report.loss <= allowed_loss }
  claim if result is :loses_too_much(change) { change.report.loss > allowed_loss }

  // No old item is left, and the only items that are gained are the recipes' products.
  claim if result.change() is some(change) {
    every item: Text {
      if recipes.has(item) {
        change.after.held(item) == 0
      } else {
        change.after.held(item) == before.held(item)
          or any _, recipe in recipes { recipe.gives?.item == item }
      }
    }
  }

  // A result that the store refused would stop the migration for good.
  claim if before.is_sound(catalog) and result.change() is some(change) {
    change.after.may_be_saved(catalog)
  }

  owned = before.tally()
  if recipes.all((item, _) => owned.of(item) == 0) { return :unaffected }

  conversion.Converted { inventory: after, exchanges } =
    conversion.convert(before, recipes, catalog)
  if after.is_too_rich(catalog) { return :too_rich }

  loss = Int(before.worth(catalog) - after.worth(catalog))
  unequipped = before.worn.keys().filter(slot => not after.worn.has(slot))
  report = Report { loss, exchanges, unequipped, to_chest: added_to_chest(before, after) }
  change = Change { after, report }
  if loss <= allowed_loss { :allowed(change) } else { :loses_too_much(change) }
}

fn added_to_chest(before: Inventory, after: Inventory) -> Map<Text, Size> {
  claim lists_gains(result, before.chest, after.chest)

  var added = Map<Text, Size>()
  for item, count in after.chest.counts {
    if count > before.chest.of(item) { added[item] = count - before.chest.of(item) }
  }

  added
}
