// Recipes, and the arithmetic of exchanging old items by them.
import json { Json }
import ./items { Coins, Price }
import ./tally { Tally }

pub type BatchSize = Int where 1 <= it <= 1_000

pub data Product is Json { item: Text, count: BatchSize }

// Each full batch of the old item gives the product, and each one that's left over is paid for.
// With no product, they're all left over.
pub data Recipe is Json { batch: BatchSize = 1, gives: Product? = none, coins_per_leftover: Price }

// Each recipe is under the item that it retires. There are no chains, so nothing is converted
// twice.
pub type Recipes = Map<Text, Recipe>
  where every _, recipe in it {
    if recipe.gives is some(product) { not it.has(product.item) }
  }, "a recipe can't give an item that's being retired"

// What became of one kind of old item.
pub data Exchange is Json {
  item: Text,
  converted: Size,
  compensated: Size,
  coins: Coins,
  new_item: Text?,
  new_count: Size,
}

// How many of `item` a recipe makes from that many old items.
pub spec fn Recipe.makes(self, owned: Int, item: Text) -> Int {
  if @gives is some(product) and product.item == item { owned / @batch * product.count } else { 0 }
}

pub spec fn Recipe.pays(self, owned: Int) -> Int {
  @coins_per_leftover * if @gives is none { owned } else { owned % @batch }
}

// Whether this is what the recipe does with that many old items.
pub spec fn Exchange.follows(self, recipe: Recipe, owned: Int) -> Bool {
  @converted + @compensated == owned
    and @coins == @compensated * recipe.coins_per_leftover
    and @new_item == recipe.gives?.item
    and if recipe.gives is some(product) {
      @compensated == owned % recipe.batch and @new_count == owned / recipe.batch * product.count
    } else {
      @converted == 0 and @new_count == 0
    }
}

// How many of an item these exchanges say that they took, and that they gave.
pub spec fn taken_by(exchanges: [Exchange], item: Text) -> Int {
  exchanges.sum(each => if each.item == item { each.converted + each.compensated } else { 0 })
}

pub spec fn given_by(exchanges: [Exchange], item: Text) -> Int {
  exchanges.sum(each => if each.new_item == item { each.new_count } else { 0 })
}

pub fn Recipe.exchange(self, old_item: Str, owned: Size) -> Exchange {
  claim result.item == old_item and result.follows(self, owned)

  // `follows` implies this, but the proof of `proceeds_of` needs the longer search without it.
  claim every item: Text {
    @makes(owned, item) == if result.new_item == item { result.new_count } else { 0 }
  }

  // No whole batch is paid off when it could have been converted. This is said apart from
  // `follows`, so that a slip in that can't hide it.
  claim if @gives is not none { result.compensated < @batch }

  batches = if @gives is none { 0 } else { owned / @batch }
  converted = batches * @batch
  compensated = owned - converted
  Exchange {
    item: old_item,
    converted,
    compensated,
    coins: compensated * @coins_per_leftover,
    new_item: @gives?.item,
    new_count: batches * (@gives?.count else 0),
  }
}

// All that a character gets for their old items.
pub data Proceeds { exchanges: List<Exchange> = [], made: Tally = Tally {}, coins: Coins = 0 }

// Batches are made from all that's owned, so splitting a pile between bags costs nothing.
pub fn proceeds_of(owned: Tally, recipes: Recipes) -> Proceeds {
  claim result.coins == recipes.entry_list().sum(each => each.value.pays(owned.of(each.key)))
  claim every item: Text {
    result.made.of(item)
      == recipes.entry_list().sum(each => each.value.makes(owned.of(each.key), item))
  }

  claim result.coins == result.exchanges.sum(each => each.coins)
  claim every item: Text { given_by(result.exchanges, item) == result.made.of(item) }
  claim every item: Text {
    taken_by(result.exchanges, item) == if recipes.has(item) { owned.of(item) } else { 0 }
  }

  claim every each in result.exchanges {
    owned.of(each.item) > 0
      and recipes.get(each.item) is some(recipe)
      and each.follows(recipe, owned.of(each.item))
  }

  var proceeds = Proceeds {}
  for old_item, recipe in recipes {
    count = owned.of(old_item)
    if count == 0 { continue }
    exchange = recipe.exchange(old_item, count)
    if exchange.new_item is some(new_item) { proceeds.made.add(new_item, exchange.new_count) }
    proceeds.coins += exchange.coins
    proceeds.exchanges.push(exchange)
  }

  proceeds
}
