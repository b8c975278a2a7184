# Player inventory migration

An HTTP service that converts retired items across every saved inventory in a game. A designer uploads recipes, a producer tries them on everyone and sees who loses most, and then commits them in portions that survive a restart. Items are restacked, retired bags are emptied, gear that no longer fits comes off, and what there's no room for goes to the player's claim chest. A character who would lose too much is held for review, and the last migration can be rolled back. NOTES.md has the finer rules.

## Running it
Build it with `stet build`, and give each role a comma-separated list of `name:token` pairs. Use random tokens, and a different one for each role.

```sh
GAME_TOKENS=realm:game-0123456789abcdef \
DESIGNER_TOKENS=dina:designer-0123456789abcdef \
PRODUCER_TOKENS=pat:producer-0123456789abcdef \
tmp/main
```

It listens on `HOST` and `PORT` (127.0.0.1:8080), and keeps its data in the folder `DATA` (data/). In another shell:

```sh
call() { curl -s -w '\n' -X "$2" "127.0.0.1:8080$3" -H "Authorization: Bearer $1-0123456789abcdef" ${4:+--json "$4"}; }

call designer POST /items '{"items": {
  "old_herb": {"value": 10, "stack_limit": 50},
  "herb": {"value": 15, "stack_limit": 20},
  "sack": {"value": 30, "bag_slots": 1},
  "ring": {"value": 100, "gear": {"slots": ["left", "right"], "min_level": 5}}}}'

call game PUT /characters/ama '{"player": "nadia", "level": 10, "coins": 0, "worn": {"left": "ring"},
  "backpack_slots": 1, "backpack": [{"item": "sack", "contents": [{"item": "old_herb", "count": 35}]}]}'

# Three old herbs become two new ones, and each one that's left over is paid 7 coins.
id=$(call designer POST /migrations '{"title": "New herbs", "allowed_loss": 5, "recipes": {
  "old_herb": {"batch": 3, "gives": {"item": "herb", "count": 2}, "coins_per_leftover": 7}}}' | cut -d'"' -f4)

call producer GET /migrations/$id/trial                       # Ama would lose 6,
call producer POST /migrations/$id/portions '{"size": 200}'   # so she's held.
call producer POST /migrations/$id/receipts/ama/approve '{"accepted_loss": 2, "extra_coins": 4}'
call game GET /characters/ama       # She has 14 + 4 coins, and 20 herbs in the sack.
call game GET /players/nadia/chest  # The other 2 are here.

call producer GET /migrations/$id/rollback                    # One would be restored,
call producer POST /migrations/$id/rollback '{"size": 200}'   # and now she has her 35 old herbs.
```

**For the game's programmers:** stop all trades of a migration's old items before its first portion. From then on, a save that gains one is refused. In a trade, the giver's save would be taken and the receiver's refused, so the items would be gone, unpaid.

A trade during a rollback can double its items, since the service can't tell a trade from two saves. Say that the game saves the receiver with the giver's 20 new herbs. The rollback then restores the giver's 30 old herbs, and the giver's save gets 409 `stale_version`, so both keep theirs. One rule avoids that: **save the giver first, and the receiver only if that save was taken.** If the receiver's save then gets `stale_version`, load them again and repeat it.

## Routes
Any token may read, and each write belongs to one role.

| Route | Role | What it does |
|-|-|-|
| `POST /items` | designer | Adds items to the catalog |
| `GET /items` | | Lists them, each with the migration that retired it |
| `GET /characters/:id` | | Loads a character, with their `version` |
| `PUT /characters/:id` | game | Saves one. Send the `version` that was loaded, or none for a new character |
| `GET /players/:id/chest` | | Shows the claim chest, which has a shelf for each character |
| `POST /characters/:id/claims` | game | Moves `{version, item, count}` from the chest to the backpack. Add `shelf` to take from another of the player's characters |
| `POST /migrations` | designer | Uploads a draft. A recipe with no `gives` pays for every item |
| `DELETE /migrations/:id` | designer | Discards a draft |
| `GET /migrations`, `GET /migrations/:id` | | Shows the `stage`: `draft`, `committing`, `reviewing`, `done`, `rolling_back` or `rolled_back` |
| `GET /migrations/:id/trial` | | Tries it on everyone, and ranks players by loss. It takes `skip`, `limit` and `held=true` |
| `GET /migrations/:id/trial/:character` | | Shows what one character would end up with |
| `POST /migrations/:id/portions` | producer | Commits up to `{size}` more characters. Repeat it while the stage is `committing` |
| `GET /migrations/:id/receipts`, `…/receipts/:character` | | Shows what was done to each character. `outcome=held` lists the holds, and `rollback=stands` those whose conversion stands |
| `POST …/receipts/:character/approve` | producer | Converts a held character, if they lose no more than `{accepted_loss}`. Add `extra_coins` to pay toward their loss |
| `POST …/receipts/:character/keep` | producer | Lets a held character keep their old items |
| `POST /migrations/:id/rollback` | producer | Rolls back up to `{size}` more receipts. Repeat it while the stage is `rolling_back` |
| `GET /migrations/:id/rollback` | | Counts what that would do with the receipts that are left, and shows the `stage` |

A trial gives each character a `forecast`: `unaffected`, `allowed`, `loses_too_much` or `too_rich`. Once a commit has begun, it may also be `settled`, if their receipt is final, or `still_held`, if they're no longer over a limit but have yet to be reviewed.

A character can lose the use of their things without losing any value. So each one who has a `loss` also has `slots_emptied`, the number of gear slots that would be left empty, and `items_to_chest`, the number of items that would go to the chest. The totals `losing_gear` and `overflowing` count the characters for whom each is above 0, held or not, and whatever page or filter was asked for. Neither number changes the ranking, or who is held.

An approval's `extra_coins` is a whole number from 0 to a trillion, and is 0 if it's left out. No more is paid than the character would lose, so a large number pays the whole difference. If the loss that's left is over `accepted_loss`, the reply is 409 `loses_too_much`, and nothing is paid. The receipt's `extra_coins` is what was paid, and is left out if nothing was. Its report has the `loss` that's left, and its `exchanges` have just what the recipes paid.

A rollback gives each receipt a `rollback`, and replies with a count of each:
- `restored`: They hadn't changed since their conversion, and have exactly their earlier inventory.
- `reversed`: They gave back the new items and coins, including any extra coins, got all their old items, and kept everything else.
- `stands`: Nothing of theirs changed. `short_of` has the `coins` and `items` that they lack, and has none if a reversal would have made them too rich.
- `untouched`: They were never converted, and any hold has lapsed.

Once it has begun, the migration's portions, trials and reviews get 409 `rolled_back`.

Only the last migration to start can be rolled back, and any other gets 409 `not_last`. But one that converted nobody, such as a duplicate upload, stops counting once it's `rolled_back`. So roll that back first, and then the one before it. This works through several in a row, and only the outcomes `converted` and `approved` count as converting someone.

**A limit with older data:** earlier releases didn't record the order in which migrations started. If one of them started the migration that converted nobody, the migration before it still gets `not_last`. A rollback can still get back as far as the last migration that they started.

A list takes `limit`, and `from` with the `next` of the page before. A refusal looks like `{"error":"over_stack_limit","message":"…","about":"herb"}`. A write whose body has a field that it doesn't know gets 400 `unknown_name`. `keep` and `DELETE` have no fields, so send them no body or `{}`, since any other gets 400. A write may have an `Idempotency-Key` header, but each name gets only 100,000 keys a day. Saves and claims are safe to repeat without one.

On four cores, 10,000 characters with 64 stacks each took under a second to try, and about 3 seconds each to commit and to roll back. 200,000 took 16 seconds to try, 72 to commit, 10 to 17 to look at a rollback, and 51 to 61 to carry it out. They took 1 GB before the commit and 4.8 GB after it, with a recipe for every stack. Of that, 1 GB is the inventory that's kept from before each character's latest conversion.

## How far it can be trusted
**Proved of one conversion:**
- No item that has a recipe remains. Every other item is still owned, whether it's worn, in a bag at any depth or in the chest. The character gains exactly the new items and coins that the recipes give for all that they owned.
- An inventory that kept the limits on stack sizes, slots, gear, the number of stacks and nesting still does.
- The chest keeps all but its retired items, and only gains an item if the finished backpack has no room for one more of it.
- Gear that isn't retired stays on. A new item that fits the old one's slot is worn there, unless all that were made of it are being worn.
- The verdict is `too_rich` just if the result would be over the limits on items or worth. Otherwise it's `allowed` if the inventory's value drops by no more than the allowed loss, and `loses_too_much` if it drops by more. Value is the coins, and the price of all that's worn, carried or in the chest.
- A report's `loss`, `unequipped` and `to_chest` say just what changed. Its `exchanges` follow the recipes, and account for every difference in items and coins.

**Proved of one reversal,** which undoes the conversion of a character who has changed since:
- It returns all the old items on the receipt, and takes just the new items and coins, including any extra coins. An inventory that kept the limits still does.
- It's refused only if the character owns less than they were given, and then `short_of` is exact, or if the result would be over the limits on items or worth.
- Items come off the shelf first, and gear is taken only if the shelf and the backpack have too few. The shelf only gets what the finished backpack has no room for. Nothing is put on but an old item, in the slot that it had.

**Proved of each step:**
- A portion judges each character whom it passes, once. It converts those who are `allowed`, and changes no other inventory. Those who would lose too much or be too rich are held. It always gets further or reaches the end, and goes no further once it has read or saved 10,000 stacks.
- An approval pays the extra coins that were offered, or the character's whole loss if that's less, in the same step as their conversion. Someone who loses nothing gets none, and a portion never pays any.
- Until a rollback begins, an approval is taken just if the character is held, wouldn't be too rich, and is left with no more of a loss than was accepted. It ends the hold, so it can't pay twice. One that's refused changes nothing.
- Letting a held character keep their old items changes nothing of theirs. If it's refused, nothing changes at all.
- A rollback is refused if a migration that started later has converted anyone, or isn't `rolled_back`. It's accepted for the last migration to start. When it finishes one that converted nobody, it's accepted again for the one that could be rolled back before, if that was recorded.
- A rollback deals once with each receipt that it passes, and touches nobody else. It restores those who haven't changed and whose earlier inventory was kept, and reverses the other conversions unless that's refused. It always gets further or reaches the end, and goes no further once it has read or saved 10,000 of its characters' stacks.
- A trial lists everyone who is held, or has old items and isn't settled, with the verdict on what they own now, and the `slots_emptied` and `items_to_chest` of its report. It only shows someone as `allowed` if a portion has yet to reach them. It ranks players from the largest loss down, with one character's gain offsetting another's loss.
- A save is only taken if it was made from the latest version, and it leaves the chest alone. For a character who exists, it's taken if it also keeps their player and the limits, and gains nothing retired.
- A claim moves exactly its count from a shelf of the same player's to the backpack, and changes no other items or coins.

**Proved for every route,** including any that's added later:
- Everyone whom a migration has passed has none of its old items, then or ever after, unless they're held or were let keep them, or its own rollback has begun. Nobody whom it hasn't reached gets a receipt, and what a receipt says is final unless it's a hold.
- A receipt for a conversion has just the coins that were paid, and the true loss, which was allowed or accepted. Only an approval has extra coins, and they never turn a loss into a gain.
- A conversion saves a copy of the inventory that it replaced, and a character who hasn't changed since can only be rolled back to that.
- A rollback returns all of a character's old items and takes just what they were given, or changes nothing of theirs. It comes to each receipt once, and `rolled_back` means that it has come to them all. Nobody is converted, held or reviewed once it has begun.
- Every saved inventory keeps every limit, and only a rollback gives a character a retired item. Each change to a character raises their version by one, and they stay with their player.
- Each migration's place in the order of starting is recorded once. Nobody's conversion is undone after a later migration has converted anyone.
- One migration is open at a time. It only goes forward, with any rollback as its last step, and only a draft is removed. Items, recipes and a migration's allowed loss never change.
- An item is retired just while a migration with a recipe for it has started, and that migration's rollback hasn't.
- Every route but `/healthz` needs a token.

**Where the proofs stop:**
- They cover calls that return, and so not a panic or a request that runs out of time or memory.
- Where a step is said to be taken, or to get further, the checks on chests and roles below could still refuse to save it. That they let a good change through is only tested.
- They take the store's word for its tables, and for saving a change whole or not at all.
- Those about stored data assume that it was all saved by these routes, starting from an empty store (src/validity.stet). Nothing checks that at startup. Data from before rollbacks were added is taken to be valid too.
- They use the code's own numbers for the limits, such as 1,000 stacks and 8 bags. Tests pin those.
- Most rules for every route are proved as `State.rules` words them. That those words refuse a bad change is only tested.

**Checked on every saved change,** which is refused otherwise, but not proved for every route:
- Only a conversion or a rollback adds to a chest. Apart from those, whatever leaves it stays with the same player.
- Only a designer writes items and drafts, and only a producer commits, rolls back or issues a receipt. Only the game changes a character without a new receipt, or a rollback on one.

Most of what's proved for every route is checked on each change too, in `State.rules`. Three things rest on the proof alone: that a migration or a rollback leaves nobody behind, that nobody gets a receipt before a migration reaches them, and which items are retired.

**Only tested:**
- That handlers pass on what was sent and reply with what was saved, that each write refuses a field that it doesn't know, that `extra_coins` is kept to its range, and that each role's token is told apart. The server is compared with a plain model through saves, claims, reviews with and without extra coins, and up to five migrations and their rollbacks.
- Crashes, power losses, a full disk, and racing or repeated requests. A script also kills the built server while it commits 5,000 characters, and while it rolls them back.
- Which slot an item ends up in, and which items get the last slots. So it isn't proved that a stack outside any retired bag stays where it is, and out of the chest.
- Which stack or gear slot a reversal takes from, and that old gear goes back on where it fits.
- That looking at a rollback gives the counts that it will have, and the filters on receipts. That a trial is refused once a rollback has begun.
- That a new character, a claim that fits, a first portion and letting a character keep their items are accepted, and that a new character's player has an id that fits in a path.
- A trial's totals, including `losing_gear` and `overflowing`, its ties, pages and `held=true`, and that it lists each character once and leaves out those who are settled. The counts in the reply to a portion or a rollback, and that it keeps to its `size` and doesn't end too soon.
