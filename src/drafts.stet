// Checking a draft's recipes, when it's uploaded, when it's tried and when it starts.
import error
import ./recipes { Recipes }
import ./replies { about }
import ./state { State }

// Fails unless the recipes name only items in the catalog, and give none that's retired.
pub fn check_items(state: State, recipes: Recipes) {
  claim if succeeds { state.can_give_all(recipes) }

  for old_item, recipe in recipes {
    check_known(state, old_item)
    product = recipe.gives else continue
    check_known(state, product.item)
    if state.retired.has(product.item) {
      fail about(
        error.conflict("a recipe gives a retired item", code: "retired_item"),
        product.item,
      )
    }
  }
}

fn check_known(state: State, item: Str) {
  if not state.items.has(item) {
    fail about(error.new(422, "that item isn't in the catalog", code: "unknown_item"), item)
  }
}
