// How many there are of each item, with no stacks or places.
import ./items { Catalog, known, price_of }

pub data Tally { counts: Map<Text, Size> = Map() }

pub fn Tally.of(self, item: Str) -> Size { @counts.get(item) else 0 }

pub fn Tally.total(self) -> Int { @counts.values().sum() }

pub spec fn Tally.value(self, catalog: Catalog) -> Int {
  @counts.entry_list().sum(each => each.value * price_of(catalog, each.key))
}

pub fn Tally.worth(self, catalog: Catalog) -> i128 {
  claim result == @value(catalog)
  claim every item: Text {
    if @of(item) > 0 { catalog.has(item) }
  }

  var total = i128(0)
  for done in 0..@counts.size {
    invariant total
      == @counts.entry_list()[..done].sum(each => each.value * price_of(catalog, each.key))

    total += i128(@counts.value_at(done)) * known(catalog, @counts.key_at(done)).value
  }

  total
}

pub fn Tally.add(edit self, item: Str, count: Size) {
  claim every other: Text {
    @of(other) == (old self).of(other) + if other == item { count } else { 0 }
  }

  claim every catalog: Catalog {
    @value(catalog) == (old self).value(catalog) + count * price_of(catalog, item)
  }

  claim @counts.values().sum() == (old @counts).values().sum() + count

  if count > 0 { @counts.get_or_insert(item, 0) += count }
}

// Removes as many as there are, up to `most`, and returns how many that was.
pub fn Tally.withdraw(edit self, item: Str, most: Size) -> Size {
  claim result == min(most, (old self).of(item))
  claim every other: Text {
    @of(other) == (old self).of(other) - if other == item { result } else { 0 }
  }

  claim @counts.values().sum() == (old @counts).values().sum() - result
  claim every catalog: Catalog {
    @value(catalog) == (old self).value(catalog) - result * price_of(catalog, item)
  }

  there = @of(item)
  if there <= most {
    @counts.swap_remove(item)
    return there
  }

  @counts[item] = there - most
  most
}

pub fn Tally.add_all(edit self, more: Tally) {
  claim every item: Text { @of(item) == (old self).of(item) + more.of(item) }

  for item, count in more.counts { @add(item, count) }
}
