// Terms that the claims about commits, reviews and rollbacks share.
import ../state { State }

pub spec fn has_same_other_receipts(before: State, after: State, id: Text) -> Bool {
  every key: (Text, Text) {
    key.0 == id or identical(after.receipts.row(key), before.receipts.row(key))
  }
}

// Each character who was changed has their earlier inventory kept, and no other original has
// changed.
pub spec fn keeps_originals(before: State, after: State, id: Text) -> Bool {
  every each: Text {
    if before.characters.row(each) is some(was)
        and after.characters.row(each) is some(now)
        and now.version != was.version {
      after.originals.row(each) is some(original)
        and original.migration == id
        and original.converted_version == now.version
        and identical(original.inventory, was.inventory)
    } else {
      identical(after.originals.row(each), before.originals.row(each))
    }
  }
}
