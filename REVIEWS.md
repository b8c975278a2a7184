# Reviews

## 2027-01-07, at c520bf0
One minor bug. The service itself never lost an item or a coin, or paid one twice.

The examples use the README's herbs and its recipe: 3 old herbs become 2 herbs, and a leftover is paid 7 coins.

### Bug
**A player whose whole id is U+FFFD gets a character, and their chest can't be shown.** That's the mark left by a badly decoded name. Longer ids that contain it work.
- **Input:** `PUT /characters/ama` with `{"player":"\ufffd","level":10,"coins":0,"worn":{},"backpack_slots":1,"backpack":[{"item":"old_herb","count":35}]}`. Commit the recipe with an allowed loss of 10, and then `GET /players/%EF%BF%BD/chest`.
- **Right answer:** The chest shows Ama's 2 herbs, or else the save gets 422 `bad_player`, as it does for the player `.;`. NOTES.md says that a new character's player has to have an id that fits in a path.
- **What it did:** The save got 201 and the receipt has `"to_chest":{"herb":2}`, but the chest got 404 `not_found`. She can't be moved to another player. A claim that names the herbs still works.

### Gaps, for the owner to decide
1. **A trade of old items during a commit destroys them.** After the first portion, a giver was saved without 30 old herbs (200), and the receiver's save with them got 409 `retired_item`. Nobody was paid. README.md warns of this, and the owner has accepted it.
2. **A trade of new items during a rollback can double them,** and nothing warns of that. A receiver was saved with the giver's 20 herbs. The rollback then restored the giver's 30 old herbs, and the giver's save got 409 `stale_version`. Both kept what they had. The game avoids this if it saves the giver first, or stops those trades.
3. **Spending one extra coin makes a conversion stand for good.** This is the open question in NOTES.md. Ama was paid 14 + 6 coins and spent 1, so the rollback left her converted and short of 1 coin, though she had all that the recipe gave. Once she had 100 coins, another call changed nothing.
4. **`keep` ignores its body.** Sent `{"extra_coins":6}`, it got 200, paid nothing and ended the hold. An approval refuses a field that it doesn't know, so a producer could think that this paid.

### What was tried, on the built server
- 600 random migrations against a separate model, with nested bags, gear, claims, play in between, extra coins, restarts and rollbacks. Trials, previews, receipts, inventories and the look before a rollback all agreed.
- Three racing approvals and a save for each of 1,500 held characters, with five kills. Each was paid once. Also racing portions, racing claims on one shelf, and an `Idempotency-Key` repeated across a restart.
- Strangers and wrong roles, odd numbers for `extra_coins`, misspelt and repeated fields, paging, and about 14,000 odd ids.
- Data from the first release, and from just before extra coins, each left halfway through a commit. Both opened, and could be finished and rolled back.
- A journal that was cut short or had a bit flipped, and a second server on the same folder. The server refused to start, and said why.
- The limits on stacks, nesting, items and worth, and a payment of a trillion coins. With 50,000 items and 2,000 recipes, 30,000 small characters took 1 s to try, 4 s to commit and 1 s to roll back. The limits of 200,000 characters and 100,000 keys a day weren't tried, nor was a full disk.
