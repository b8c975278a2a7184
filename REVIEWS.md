# Reviews

## 2027-01-07, at c520bf0
One minor bug. The service itself never lost an item or a coin, or paid one twice.

The examples use the README's herbs and its recipe: 3 old herbs become 2 herbs, and a leftover is paid 7 coins.

### Bug
**A player whose whole id is U+FFFD gets a character, and their chest can't be shown.** That's the mark left by a badly decoded name. Longer ids that contain it work.
- **Input:** `PUT /characters/ama` with `{"player":"\ufffd","level":10,"coins":0,"worn":{},"backpack_slots":1,"backpack":[{"item":"old_herb","count":35}]}`. Commit the recipe with an allowed loss of 10, and then `GET /players/%EF%BF%BD/chest`.
- **Right answer:** The chest shows Ama's 2 herbs, or else the save gets 422 `bad_player`, as it does for the player `.;`. NOTES.md says that a new character's player has to have an id that fits in a path.
- **What it did:** The save got 201 and the receipt has `"to_chest":{"herb":2}`, but the chest got 404 `not_found`. She can't be moved to another player. A claim that names the herbs still works.

### Gaps, for the owner to decide
1. **A trade of old items during a commit destroys them.** After the first portion, a giver was saved without 30 old herbs (200), and the receiver's save with them got 409 `retired_item`. Nobody was paid. README.md warns of this, and the owner has accepted it.
2. **A trade of new items during a rollback can double them,** and nothing warns of that. A receiver was saved with the giver's 20 herbs. The rollback then restored the giver's 30 old herbs, and the giver's save got 409 `stale_version`. Both kept what they had. The game avoids this if it saves the giver first, or stops those trades.
3. **Spending one extra coin makes a conversion stand for good.** This is the open question in NOTES.md. Ama was paid 14 + 6 coins and spent 1, so the rollback left her converted and short of 1 coin, though she had all that the recipe gave. Once she had 100 coins, another call changed nothing.
4. **`keep` ignores its body.** Sent `{"extra_coins":6}`, it got 200, paid nothing and ended the hold. An approval refuses a field that it doesn't know, so a producer could think that this paid.

### What was tried, on the built server
- 600 random migrations against a separate model, with nested bags, gear, claims, play in between, extra coins, restarts and rollbacks. Trials, previews, receipts, inventories and the look before a rollback all agreed.
- Three racing approvals and a save for each of 1,500 held characters, with five kills. Each was paid once. Also racing portions, racing claims on one shelf, and an `Idempotency-Key` repeated across a restart.
- Strangers and wrong roles, odd numbers for `extra_coins`, misspelt and repeated fields, paging, and about 14,000 odd ids.
- Data from the first release, and from just before extra coins, each left halfway through a commit. Both opened, and could be finished and rolled back.
- A journal that was cut short or had a bit flipped, and a second server on the same folder. The server refused to start, and said why.
- The limits on stacks, nesting, items and worth, and a payment of a trillion coins. With 50,000 items and 2,000 recipes, 30,000 small characters took 1 s to try, 4 s to commit and 1 s to roll back. The limits of 200,000 characters and 100,000 keys a day weren't tried, nor was a full disk.

## 2027-01-07, a second review, at ea96c81
No new bug. The code is the same as in the review above, so its bug and gaps are still open. The examples use the same herbs and recipe.

### Gaps, for the owner to decide
These all follow NOTES.md or the store's limits, and nothing was lost in any of them.
1. **A commit that fills the memory can be neither finished nor rolled back,** until the server is given more. With `STET_MEMORY=256M`, 20,000 characters of 40 stacks took 87 MB, and the trial allowed them all. The portions got 507 after 12,600. So did a new character and the rollback, which only got partway after a restart. With more memory it finished correctly. README.md gives the growth, but not what happens at the limit.
2. **A migration that converts nobody ends the last one's rollback for good.** The recipe was uploaded twice, as a repeat without a key would do. After the first copy was done, one portion of the second converted nobody. Rolling back the first then got 409 `not_last`, even once the second was `rolled_back`.
3. **An ordinary claim from the shared chest makes a conversion stand.** Ama's 33 old herbs became 20 herbs in her one slot and 2 on her shelf. Her player's other character claimed those 2. The rollback left Ama converted and short of 2 herbs, though the player had all 22. A player could also do this on purpose, to keep a recipe that was too generous.
4. **The ranking doesn't show who loses the use of their things.** A level 10 character's only sword became one for level 50 at the same price, and her full sack was paid for. She was left unarmed, with the new sword and 19 of her 20 gems in the chest. The trial showed `allowed` and a loss of 0, and she wasn't held. Before the commit, only her own preview showed this.

### What was tried, on the built server
- 200,000 characters of 20 stacks, with 100-byte ids. A trial took 2 s, the commit 12 s, a restart after a kill 4 s and the rollback 11 s. The commit's counts matched the trial's, and paging gave each of 87,996 holds once. A load and a save took at most about 50 ms during the commit, and during ten trials at once. Characters past the limit were refused.
- The daily limit on keys. Write 100,001 got 429 and was taken without its key, and an earlier key still got its first reply after a restart. Also a key reused on another route, by another role, and after a refusal.
- A full disk, imitated by a limit on file size at three points in a commit. The portion got 507, everyone was wholly converted or untouched, and the commit went on once there was room.
- A data folder reached through a link, and replaced while in use. Writes then got 503, and none was acknowledged and lost.
- 15 races among portions, rollbacks, approvals with extra coins, saves and claims from another character's shelf. Every player's items and coins added up.
- The costliest requests that I could build: 50,000 items with 20 long slot names each, 2,000 recipes, hundreds of bags to repack, and 40,000 worn items. No portion, rollback, preview or claim took over 0.25 s.
- An item, a recipe or a gear slot named twice in one body, the largest numbers, ids that look percent-encoded, and tokens that are missing, short or shared between roles.
