// The steps of a migration, on the stored data.
import error
import ./recipes { Recipes }
import ./replies { about }
import ./state { State }

// Fails unless every item that the recipes name is in the catalog.
pub fn check_items(state: State, recipes: Recipes) {
  for old_item, recipe in recipes {
    check_known(state, old_item)
    if recipe.gives is some(product) { check_known(state, product.item) }
  }
}

fn check_known(state: State, item: Str) {
  if not state.items.has(item) {
    fail about(error.new(422, "that item isn't in the catalog", code: "unknown_item"), item)
  }
}
