# Player inventory migration

When a game reworks its items, thousands of saved characters still carry the old ones. This HTTP service keeps those characters' inventories, and converts the old items in all of them while the game goes on.

A designer uploads a *migration*, which has a recipe for each old item. A producer tries it on everyone, sees who would lose the most, and commits it in portions that survive a restart. Items are restacked, retired bags are emptied, gear that no longer fits comes off, and what there's no room for goes to the player's claim chest. A character who would lose too much is held for review, and the last migration can be rolled back. NOTES.md has the rules that must always hold, and the finer points that this page leaves out.

## Running a migration
Build the service and start it. Each role gets a comma-separated list of `name:token` pairs. In real use, choose random tokens, and a different one for each role.

```sh
stet build
GAME_TOKENS=realm:game-0123456789abcdef \
DESIGNER_TOKENS=dina:designer-0123456789abcdef \
PRODUCER_TOKENS=pat:producer-0123456789abcdef \
tmp/main
```

It listens on `HOST` and `PORT` (127.0.0.1:8080), and keeps its data in the folder `DATA` (data/). With that folder new, run this in another shell:

```sh
call() {
  curl -s -w '\n' -X "$2" "127.0.0.1:8080$3" -d "$4" \
    -H "Authorization: Bearer $1-0123456789abcdef" -H 'Content-Type: application/json'
}

# 1. A designer adds the items, and the game saves its characters.
call designer POST /items '{"items": {
  "old_herb": {"value": 10, "stack_limit": 50},
  "herb": {"value": 15, "stack_limit": 20},
  "sack": {"value": 30, "bag_slots": 1},
  "ring": {"value": 100, "gear": {"slots": ["left", "right"], "min_level": 5}}}}'

call game PUT /characters/ama '{"player": "nadia", "level": 10, "coins": 0, "worn": {"left": "ring"},
  "backpack_slots": 1, "backpack": [{"item": "sack", "contents": [{"item": "old_herb", "count": 35}]}]}'

# 2. The designer uploads a draft. Three old herbs become two herbs, and a leftover is paid 7 coins.
id=$(call designer POST /migrations '{"title": "New herbs", "allowed_loss": 5, "recipes": {
  "old_herb": {"batch": 3, "gives": {"item": "herb", "count": 2}, "coins_per_leftover": 7}}}' | cut -d'"' -f4)

# 3. A producer tries it. Ama would lose 6, which is more than is allowed.
call producer GET /migrations/$id/trial

# 4. The producer commits it, and would repeat this while the stage is "committing". Ama is held.
call producer POST /migrations/$id/portions '{"size": 200}'

# 5. The producer pays 4 of her loss and accepts the other 2. The stage is then "done".
call producer POST /migrations/$id/receipts/ama/approve '{"accepted_loss": 2, "extra_coins": 4}'
call game GET /characters/ama       # She has 14 + 4 coins, and 20 herbs in the sack.
call game GET /players/nadia/chest  # The other 2 herbs are here.

# 6. If it was a mistake, the producer looks first, and then rolls it back.
call producer GET /migrations/$id/rollback
call producer POST /migrations/$id/rollback '{"size": 200}'
call game GET /characters/ama       # She has her 35 old herbs again.
```

### Two warnings about trades
The service can't tell a trade between players from two saves, so the game's programmers have to guard against these.

**Stop all trades of a migration's old items before its first portion.** From then on those items are *retired*, and a save that gains one is refused. In a trade, the giver's save would be taken and the receiver's refused, so the items would be gone, unpaid.

**Save the giver first, and the receiver only if that save was taken.** Otherwise a trade during a rollback can double its items. Say that the game saves the receiver with the giver's 20 new herbs. The rollback then restores the giver's 30 old herbs, and the giver's save gets 409 `stale_version`, so both keep theirs. If you save in the right order and the receiver's save gets `stale_version`, load them again and repeat it.

## What you send
**An item** has a `value`, which is its price in coins. Its `stack_limit` is how many fit in one slot, and is 1 if it's left out. An item with `bag_slots` is a bag that holds that many stacks, and a bag can't be stacked or worn. An item with `gear` can be worn in any one of its `slots`, by a character of at least its `min_level`. An item never changes, so to change its price or its stack limit, add a new item and migrate to it one for one.

**A character** belongs to a `player`, and has a `level` and `coins`. `worn` names the item in each gear slot that's in use. The `backpack` has up to `backpack_slots` stacks, each with an `item`, a `count` (1 if it's left out) and, for a bag, its `contents`. A save has to have the `version` that was loaded, or none for a new character.

**A migration** has a `title` of 1 to 200 characters, its `recipes`, and an `allowed_loss`, which is the most value that one character may lose without being held. A character's value is their coins, plus the price of all that they wear, carry or have in the chest.

**A recipe** goes under the id of the old item that it retires. Each full `batch` of that item (1 if it's left out) becomes what the recipe `gives`, which is a `count` of a new `item`. Each old item that's left over is paid `coins_per_leftover`. A recipe with no `gives` pays that for every item.

## Trials, reviews and rollbacks
### Reading a trial
A trial ranks players from the largest loss down, and gives each of their characters a `forecast`. That's `unaffected` if they have no old items, `allowed`, `loses_too_much`, or `too_rich` if the result would be over the limits on items or worth. Once a commit has begun, it may also be `settled`, if their receipt is final, or `still_held`, if they're no longer over a limit but have yet to be reviewed.

A character can lose the use of their things without losing any value. So each one who has a `loss` also has `slots_emptied`, the number of gear slots that would be left empty, and `items_to_chest`, the number of items that would go to the chest. The totals `losing_gear` and `overflowing` count the characters for whom each is above 0, held or not, and whatever page or filter was asked for. Neither number changes the ranking, or who is held.

### Reviewing a hold
A portion gives a receipt to each character who has old items, with the outcome `converted` or `held`. The migration is `reviewing` until a producer has dealt with every hold. `keep` lets the character keep their old items, and `approve` converts them if they lose no more than `accepted_loss`.

An approval may also offer up to a trillion `extra_coins` toward the loss. No more is paid than the character would lose, so a large number pays the whole difference. If the loss that's left is over `accepted_loss`, the reply is 409 `loses_too_much`, and nothing is paid. The receipt's `extra_coins` is what was paid, and is left out if nothing was. Its report has the `loss` that's left, and its `exchanges` have just what the recipes paid.

### Rolling back
A rollback can begin at any time after the first portion, and from then on the migration's portions, trials and reviews get 409 `rolled_back`. It gives each receipt a `rollback`, and replies with a count of each kind:
- `restored` means that the character hadn't changed since their conversion, and has exactly their earlier inventory.
- `reversed` means that they gave back the new items and coins, including any extra coins, got all their old items, and kept everything else.
- `stands` means that nothing of theirs changed. `short_of` has the `coins` and `items` that they lack, and has none if a reversal would have made them too rich.
- `untouched` means that they were never converted. Any hold has lapsed, though its outcome is still `held`.

Only the last migration to start can be rolled back, and any other gets 409 `not_last`. But one that converted nobody, such as a duplicate upload, is *void* once it's `rolled_back`, and no longer counts. So roll that back first, and then the one before it. This works through several in a row, and only the outcomes `converted` and `approved` count as converting someone.

**There's a limit with older data,** since earlier releases didn't record the order in which migrations started. If one of them started the migration that converted nobody, the migration before it still gets `not_last`. A rollback can still get back as far as the last migration that they started.

## Routes
Any token may read, and each write belongs to one role.

| Route | Role | What it does |
|-|-|-|
| `POST /items` | designer | Adds items to the catalog |
| `GET /items` | | Lists them, each with the migration that retired it |
| `GET /characters/:id` | | Loads a character, with their `version` |
| `PUT /characters/:id` | game | Saves one |
| `GET /players/:id/chest` | | Shows the claim chest, which has a shelf for each character |
| `POST /characters/:id/claims` | game | Moves `{version, item, count}` from the chest to the backpack. Add `shelf` to take from another of the player's characters |
| `POST /migrations` | designer | Uploads a draft |
| `DELETE /migrations/:id` | designer | Discards a draft |
| `GET /migrations`, `GET /migrations/:id` | | Shows the `stage`: `draft`, `committing`, `reviewing`, `done`, `rolling_back` or `rolled_back` |
| `GET /migrations/:id/trial` | | Tries it on everyone. It takes `skip`, `limit` and `held=true` |
| `GET /migrations/:id/trial/:character` | | Shows what one character would end up with |
| `POST /migrations/:id/portions` | producer | Commits up to `{size}` more characters. Repeat it while the stage is `committing` |
| `GET /migrations/:id/receipts`, `…/receipts/:character` | | Shows what was done to each character. `outcome=held` lists the holds, and `rollback=stands` those whose conversion stands |
| `POST …/receipts/:character/approve` | producer | Converts a held character, given `{accepted_loss}` and any `extra_coins` |
| `POST …/receipts/:character/keep` | producer | Lets a held character keep their old items |
| `POST /migrations/:id/rollback` | producer | Rolls back up to `{size}` more receipts. Repeat it while the stage is `rolling_back` |
| `GET /migrations/:id/rollback` | | Counts what that would do with the receipts that are left |

A list takes a `limit` of 1 to 200, and `from` with the `next` of the page before. A refusal looks like `{"error":"over_stack_limit","message":"…","about":"herb"}`. A write whose body has a field that it doesn't know gets 400 `unknown_name`. `keep` and `DELETE` have no fields, so send them no body or `{}`, since any other gets 400.

A write may have an `Idempotency-Key` header, but a name that has used 100,000 keys in a day gets 429. Saves and claims are safe to repeat without one, since the version stops a repeat.

## Time and memory
On four cores, 10,000 characters with 64 stacks each took under a second to try, and about 3 seconds each to commit and to roll back. 200,000 took 16 seconds to try, 72 to commit, 10 to 17 to look at a rollback, and 51 to 61 to carry it out.

All the data is kept in memory, and a commit makes it grow, since it adds receipts and keeps each converted character's earlier inventory. Those 200,000 characters took 1 GB before the commit and 4.8 GB after it, with a recipe for every stack. A trial doesn't say whether the result will fit.

**If a commit fills the memory, its portions get 507 `memory`.** That happens once three quarters of the limit is in use, which is `STET_MEMORY` if that's set, and otherwise the container's or the machine's. The refused portion saves nothing, so each character is either wholly converted or untouched. A rollback can get 507 then too, as can the game's saves. Restart the service with more memory, and repeat the call, which goes on from where it stopped. For example, with `STET_MEMORY=256M`, 20,000 characters of 40 stacks got 507 after 11,580, and the commit finished after a restart with `STET_MEMORY=1G`.

## What is proved, and what is only tested
**In short,** it's proved that a conversion gives exactly what the recipes say and loses no other item, that every saved inventory keeps its limits, and that nobody's conversion loses them more than was allowed or accepted. It's also proved that a migration leaves nobody behind and converts nobody twice, and that a rollback undoes a whole conversion or none of it. Who may write what, and what may leave a chest, are checked on every change but aren't proved for every route. The HTTP layer, crashes, races and the slot that each item ends up in are only tested.

`stet prove` runs the proofs, and `stet test --scripts` runs the tests. The rest of this section says more exactly what they cover.

### Proved of each step
**A conversion** leaves no item that has a recipe, keeps every other item, and gives exactly the new items and coins that are due for all that the character owned. An inventory that kept the limits on stacks, slots, gear and nesting still does, and the chest only gains an item if the finished backpack has no room for it. Gear that isn't retired stays on, and new gear that fits the old one's slot is worn there unless all that was made of it is being worn. The verdict follows from the true loss and the limits on items and worth, and the report says just what changed.

**A trial** lists everyone who is held, or has old items and isn't settled, with the verdict on what they own now and the numbers from its report. It ranks players by the sum of their characters' losses, and only shows someone as `allowed` if a portion has yet to reach them.

**A portion** judges each character whom it passes, once. It converts those who are `allowed`, holds those who would lose too much or be too rich, and changes no other inventory.

**An approval** is taken just if the character is held, no rollback has begun, and they'd be left within the accepted loss and not too rich. It pays the extra coins that were offered, or the whole loss if that's less, in the step that converts them and ends the hold. Letting a character keep their items changes nothing of theirs, and a review that's refused changes nothing at all.

**A rollback** is accepted for the last migration to start, or for the one before a void one if that was recorded. It's refused if any later migration isn't void. It deals once with each receipt that it passes, and touches nobody else. It restores those who haven't changed and whose earlier inventory was kept, and reverses the other conversions unless that's refused. Like a portion, it always gets further or reaches the end, and goes no further once it has read or saved 10,000 of its characters' stacks.

**A reversal** is refused only if the character owns less than they were given, and then `short_of` is exact, or if they'd be too rich. It takes from the shelf first and from what's worn last. It puts nothing on but an old item in its old slot, and only shelves what there's no room to carry.

**A save** is only taken from the latest version, and leaves the chest alone. For a character who exists, it's taken if it also keeps their player and the limits, and gains nothing retired. **A claim** moves exactly its count from a shelf of the same player's to the backpack, and changes no other items or coins.

### Proved of every route, including any that's added later
- Everyone whom a migration has passed has none of its old items, unless they're held or were let keep them, or its rollback has begun. Nobody gets a receipt before it reaches them.
- What a receipt says is final unless it's a hold. A conversion's receipt has the coins that were paid and the true loss, which was allowed or accepted. Only an approval has extra coins, and they never turn a loss into a gain.
- A rollback returns all of a character's old items and takes just what they were given, or changes nothing of theirs. A conversion keeps the inventory that it replaced, and someone who hasn't changed since can only be rolled back to that.
- A rollback comes to each receipt once, and to all of them before it's `rolled_back`. Nobody is converted, held or reviewed once it has begun, and no conversion is undone after a later migration has converted anyone.
- Every saved inventory keeps every limit, and only a rollback gives a character a retired item. Each change to a character raises their version by one, and they stay with their player.
- One migration is open at a time, and it only goes forward. Only a draft is removed. Items, recipes, an allowed loss and the order of starting never change. An item is retired just while a migration with a recipe for it has started, and that migration's rollback hasn't.
- Every route but `/healthz` needs a token.

Most of these are also checked whenever a change is saved. Three facts about the data rest on the proof alone: that a migration or a rollback leaves nobody behind, that nobody gets a receipt early, and which items are retired.

### Checked on every change, but not proved of every route
A change is refused unless it keeps these rules. Only a conversion or a rollback adds to a chest, and apart from those, whatever leaves it stays with the same player. Only a designer writes items and drafts, and only a producer commits, rolls back or writes a receipt. Only the game changes a character without a new receipt, or a rollback on one.

### Only tested
**The HTTP layer.** Tests show that handlers pass on what was sent and reply with what was saved, that roles are told apart, and that bad bodies and bad ids are refused. They also cover pages and filters, a trial's totals and ties, that it lists each character once and leaves out those who are settled, and that it's refused once a rollback has begun. The server is compared with a plain model through saves, claims, reviews, and up to five migrations and their rollbacks.

**Failures.** Tests simulate crashes, power losses, a full disk, and racing or repeated requests. A script kills the built server while it commits 5,000 characters, and while it rolls them back. Filling the memory has only been tried by hand.

**Where things end up.** No proof says which slot an item gets, or that a stack outside any retired bag stays where it is and out of the chest. Nor does one say which stack or gear slot a reversal takes from, or that old gear goes back on where it fits.

**That good requests get through.** Tests show that a new character, a claim that fits, a first portion and a `keep` are accepted, and that the checks on chests and roles let good changes be saved. They show that a portion or a rollback keeps to its `size`, doesn't end too soon and reports true counts, and that looking first gives the counts that a rollback will have.

### What the proofs assume
They cover calls that return, and so not a panic or a request that runs out of time or memory. They take the store's word for its tables, and for saving a change whole or not at all. They assume that all stored data, even an earlier release's, is as src/validity.stet describes, which these routes keep true from an empty store on. Nothing checks that at startup. They also use the code's own numbers for the limits, and the store's rules as they're worded, so tests pin those numbers and show that each rule refuses a bad change.
