import ./samples { recipe }

// The old herbs converted and paid for, and the new herbs and coins that they bring.
fn three_for_two(owned: Size) -> (Int, Int, Int, Int) {
  exchange = recipe(3, "herb", 2, coins_per_leftover: 7).exchange("old_herb", owned)
  (exchange.converted, exchange.compensated, exchange.new_count, exchange.coins)
}

test three_for_two {
  2 => (0, 2, 0, 14)
  3 => (3, 0, 2, 0)
  7 => (6, 1, 4, 7)
}

test "a recipe with no product pays for every item" {
  exchange = Recipe { batch: 3, coins_per_leftover: 7 }.exchange("old_herb", 7)
  expect exchange.compensated == 7 and exchange.coins == 49 and exchange.new_item is none
}

test "two recipes may give the same item, and only those that apply are listed" {
  recipes: Recipes = Map.of_pairs([
    ("old_herb", recipe(3, "herb", 2, coins_per_leftover: 7)),
    ("old_ring", recipe(1, "ring", 1)),
    ("stone", recipe(2, "herb", 1, coins_per_leftover: 1)),
  ])

  proceeds = proceeds_of(Tally { counts: Map.of_pairs([("stone", 5), ("old_herb", 4)]) }, recipes)
  expect proceeds.made.counts == Map.of_pairs([("herb", 4)]) and proceeds.coins == 8
  expect proceeds.exchanges.map(exchange => exchange.item) == ["old_herb", "stone"]
}
