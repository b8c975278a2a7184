// Why the store may check an inventory against a part of the catalog.
part of inventory

pub spec fn agree_on(owner: Inventory, a: Catalog, b: Catalog) -> Bool {
  every id: Text {
    if owner.held(id) > 0 { identical(a.get(id), b.get(id)) }
  }
}

// Only the part of the catalog that an inventory holds has any bearing on it.
pub proof fn other_items_are_ignored(owner: Inventory, a: Catalog, b: Catalog) {
  require agree_on(owner, a, b)
  claim owner.value(a) == owner.value(b) and owner.is_sound(a) == owner.is_sound(b)

  prove every stack in owner.backpack {
    stack.value(a) == stack.value(b) and stack.is_sound(a) == stack.is_sound(b)
  } by {
    stack_ignores_other_items(stack, a, b)
  }

  prove owner.chest.value(a) == owner.chest.value(b)
  prove every _, id in owner.worn { owner.held(id) > 0 }
}

proof fn stack_ignores_other_items(stack: Stack, a: Catalog, b: Catalog) {
  require every id: Text {
    if stack.held(id) > 0 { identical(a.get(id), b.get(id)) }
  }

  claim stack.value(a) == stack.value(b) and stack.is_sound(a) == stack.is_sound(b)

  prove every inner in stack.contents {
    inner.value(a) == inner.value(b) and inner.is_sound(a) == inner.is_sound(b)
  } by {
    stack_ignores_other_items(inner, a, b)
  }
}
