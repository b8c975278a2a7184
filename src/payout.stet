// What one conversion gave a character, and the old items that it was for.
import ./inventory { Inventory }
import ./items { Coins }
import ./recipes { Exchange, given_by, taken_by }
import ./tally { Tally }

// `extra_coins` is what an approval paid on top of the exchanges.
pub data Payout { exchanges: [Exchange], extra_coins: Coins = 0 }

pub spec fn Payout.took(self, item: Text) -> Int { taken_by(@exchanges, item) }

pub spec fn Payout.gave(self, item: Text) -> Int { given_by(@exchanges, item) }

pub spec fn Payout.paid(self) -> Int { @exchanges.sum(each => each.coins) + @extra_coins }

pub fn Payout.old_items(self) -> Tally {
  claim every item: Text { result.of(item) == @took(item) }

  var items = Tally {}
  for each in @exchanges { items.add(each.item, each.converted + each.compensated) }
  items
}

pub fn Payout.new_items(self) -> Tally {
  claim every item: Text { result.of(item) == @gave(item) }

  var items = Tally {}
  for each in @exchanges {
    if each.new_item is some(new_item) { items.add(new_item, each.new_count) }
  }

  items
}

pub fn Payout.coins(self) -> Coins {
  claim result == @paid()

  var coins = @extra_coins
  for each in @exchanges { coins += each.coins }
  coins
}

// In going from `was` to `now`, all the old items came back, and just what was given for them left.
pub spec fn undoes(payout: Payout, was: Inventory, now: Inventory) -> Bool {
  now.coins == was.coins - payout.paid() and every item: Text {
    now.held(item) == was.held(item) + payout.took(item) - payout.gave(item)
  }
}

pub fn undoes_by_tally(payout: Payout, was: Inventory, now: Inventory) -> Bool {
  claim result == undoes(payout, was, now)

  var with_old = was.tally(), with_new = now.tally()
  with_old.add_all(payout.old_items())
  with_new.add_all(payout.new_items())
  now.coins == was.coins - payout.coins()
    and with_old.counts.all((item, count) => with_new.of(item) == count)
    and with_new.counts.all((item, count) => with_old.of(item) == count)
}
