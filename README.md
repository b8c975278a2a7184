# Player inventory migration

An HTTP service that converts retired items across every saved inventory in a game. A designer uploads recipes, a producer tries them on everyone and sees who loses most, and then commits them in portions that survive a restart. Items are restacked, retired bags are emptied, gear that no longer fits comes off, and what there's no room for goes to the player's claim chest. A character who would lose too much is held for review. NOTES.md has the finer rules.

## Running it
Build it with `stet build`, and give each role a comma-separated list of `name:token` pairs. Use random tokens, and a different one for each role.

```sh
GAME_TOKENS=realm:game-0123456789abcdef \
DESIGNER_TOKENS=dina:designer-0123456789abcdef \
PRODUCER_TOKENS=pat:producer-0123456789abcdef \
tmp/main
```

It listens on `HOST` and `PORT` (127.0.0.1:8080), and keeps its data in the folder `DATA` (data/). In another shell:

```sh
call() { curl -s -w '\n' -X "$2" "127.0.0.1:8080$3" -H "Authorization: Bearer $1-0123456789abcdef" ${4:+--json "$4"}; }

call designer POST /items '{"items": {
  "old_herb": {"value": 10, "stack_limit": 50},
  "herb": {"value": 15, "stack_limit": 20},
  "sack": {"value": 30, "bag_slots": 1},
  "ring": {"value": 100, "gear": {"slots": ["left", "right"], "min_level": 5}}}}'

call game PUT /characters/ama '{"player": "nadia", "level": 10, "coins": 0, "worn": {"left": "ring"},
  "backpack_slots": 1, "backpack": [{"item": "sack", "contents": [{"item": "old_herb", "count": 35}]}]}'

# Three old herbs become two new ones, and each one that's left over is paid 7 coins.
id=$(call designer POST /migrations '{"title": "New herbs", "allowed_loss": 5, "recipes": {
  "old_herb": {"batch": 3, "gives": {"item": "herb", "count": 2}, "coins_per_leftover": 7}}}' | cut -d'"' -f4)

call producer GET /migrations/$id/trial                       # Ama would lose 6,
call producer POST /migrations/$id/portions '{"size": 200}'   # so she's held.
call producer POST /migrations/$id/receipts/ama/approve '{"accepted_loss": 6}'
call game GET /characters/ama       # She has 14 coins, and 20 herbs in the sack.
call game GET /players/nadia/chest  # The other 2 are here.
```

## Routes
Any token may read, and each write belongs to one role.

| Route | Role | What it does |
|-|-|-|
| `POST /items` | designer | Adds items to the catalog |
| `GET /items` | | Lists them, each with the migration that retired it |
| `GET /characters/:id` | | Loads a character, with their `version` |
| `PUT /characters/:id` | game | Saves one. Send the `version` that was loaded, or none for a new character |
| `GET /players/:id/chest` | | Shows the claim chest, which has a shelf for each character |
| `POST /characters/:id/claims` | game | Moves `{version, item, count}` from the chest to the backpack. Add `shelf` to take from another of the player's characters |
| `POST /migrations` | designer | Uploads a draft. A recipe with no `gives` pays for every item |
| `DELETE /migrations/:id` | designer | Discards a draft |
| `GET /migrations`, `GET /migrations/:id` | | Shows the `stage`: `draft`, `committing`, `reviewing` or `done` |
| `GET /migrations/:id/trial` | | Tries it on everyone, and ranks players by loss. It takes `skip`, `limit` and `held=true` |
| `GET /migrations/:id/trial/:character` | | Shows what one character would end up with |
| `POST /migrations/:id/portions` | producer | Commits up to `{size}` more characters. Repeat it while the stage is `committing` |
| `GET /migrations/:id/receipts`, `…/receipts/:character` | | Shows what was done to each character. `outcome=held` lists those to review |
| `POST …/receipts/:character/approve` | producer | Converts a held character, if they lose no more than `{accepted_loss}` |
| `POST …/receipts/:character/keep` | producer | Lets a held character keep their old items |

A list takes `limit`, and `from` with the `next` of the page before. A refusal looks like `{"error":"over_stack_limit","message":"…","about":"herb"}`. A write may have an `Idempotency-Key` header.

On four cores, 10,000 characters with 64 stacks each took under a second to try, and about 3 seconds to commit. 200,000 took 16 and 68 seconds, and 1.6 GB.

## How far it can be trusted
**Proved,** for every conversion of one inventory that returns:
- Every item that no recipe retires is still owned, whether it's worn, in a bag at any depth or in the chest. No retired item remains. The character gains exactly the new items and coins that the recipes give for all that they owned.
- If no stack was over its limit, no bag was overfull and all gear fitted, that's still so.
- The verdict on a conversion is "allowed" only if the inventory's worth drops by no more than the allowed loss, and "loses too much" only if it drops by more. Adding up that worth is only tested.

**Checked on every saved change,** which is refused otherwise:
- No stack is over its limit, no bag is overfull and all gear fits. No character gains a retired item.
- Only the game changes a character without a new receipt. Only a producer issues one, and it's final unless it's a hold.
- A converted character has none of the old items, and lost no more than was allowed or accepted. Holding a character changes nothing of theirs.
- Items and a migration's terms never change.

**Only tested:**
- Every character is reached, and converted once, through crashes, power losses, a full disk and racing requests. A script also kills the built server while it commits 5,000 characters.
- Where items end up, including that the chest only gets what doesn't fit. The figures on receipts are compared with a plain model.
- The trial's totals and ranking, claims from the chest, refusing stale saves, and who may call each route.
