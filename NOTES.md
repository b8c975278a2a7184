# Notes

## Open questions about the spec
SPEC.md is a brief, so these were decided here. The owner may want other answers.
- **What is an inventory's value?** Its coins, plus each item at the catalog's price, wherever it is. So an item that moves to the claim chest isn't a loss.
- **What is the allowed loss?** One number of coins for each migration. It applies to each character, so gains on one recipe offset losses on another. Losing exactly that much is allowed.
- **When is an old item "kept"?** When no recipe names it, or when a producer reviews a held character and lets them keep their old items.
- **Does the game go on during a migration?** Yes. But once the first portion is committed, a save that gains a retired item is refused, so the game has to stop handing those out by then, and old saves have to be loaded before then.
- **Can retired items be traded?** No, and the game has to stop that before the first portion. Otherwise the giver's save is taken and the receiver's is refused, so the items are gone, unpaid. The alternative is a route that saves both characters at once.
- **Can a player have two characters online?** A claim from another character's shelf raises that one's version, so their next save is refused until they're loaded again. The alternative is a version that leaves out the chest.
- **Can a migration be stopped?** No. If a bad recipe holds thousands, each needs a review of their own before another migration can start. The alternative is a review of many at once.
- **Does the game send an `Idempotency-Key` with every save?** It's assumed not to, since the version already stops a repeat. One name's writes with a key get 429 after 100,000 in a day. That can be raised, but each key keeps its reply in memory for the day.

## Rules that must always hold
1. Each of my old items is kept, converted or paid for exactly once, even if the service restarts or a request is repeated.
2. Nothing of mine vanishes for lack of room. What doesn't fit is in my claim chest.
3. No stack of mine is over its limit, no bag is overfull, and I only wear what fits me.
4. If I would lose more than the allowed value, nothing of mine changes until a producer accepts that loss.
5. A trial changes nothing, and a commit does what the trial showed, unless my inventory has changed since.
6. A save from before the migration can't undo it, or bring my old items back.
7. Only the game saves inventories, only a designer writes items and recipes, and only a producer commits or reviews.

## Other rules
**Items and saves**
- An item never changes. To change its price or its stack limit, add a new item and migrate to it one for one.
- A bag can't be stacked or worn. A character stays with their player, and is never deleted.
- A save with too large a stack, an overfull bag or gear that doesn't fit is refused, and not repaired.
- Each change to a character raises their version, including a conversion and a claim from their shelf. The game then has to load them again.

**Converting**
- Batches are made from all that a character has, whether it's worn, in any bag or on their shelf of the chest. A player's characters aren't pooled.
- A recipe can't give an item that its own migration or an earlier one retires. It may take one that's already retired, which is how to offer better terms to those who kept theirs.
- A new item is worn in the old one's slot if it fits. Otherwise it joins a stack of its kind, takes an old stack's slot, takes a free slot or goes to the chest, in that order.
- A bag that replaces a retired one keeps as many of its first stacks as it has slots for. The rest are packed again, and any bag among them is emptied. Bags get the free slots first, and then the most valuable items.
- The chest holds totals and not stacks, so it never fills. A claim is split into stacks, and is refused unless all of it fits. A retired item can't be claimed from another character's shelf.

**Migrations**
- A trial is worked out on request from the latest saves, and a commit doesn't require one. A player's loss is the sum of their characters', and ties go by name.
- The first portion retires the old items, and there's no undoing it. No other migration can start until every held character has been reviewed.
- A portion goes in order of character id, and ends early at about 10,000 stacks, counting each inventory before or after its conversion, whichever is larger. A character with no old items gets no receipt.
- A held character can go on playing. An approval applies to what they have then, and its outcome is `nothing_left` if they've used up their old items.
- A character whose result would be over the limits on items or worth is held as `too_rich`, and can't be approved while that's so.

**Limits**
- There can be 200,000 characters, 50,000 items and 2,000 recipes in a migration. A request may be 1 MB, a portion 1,000 characters, and a trial ten minutes.
- A character can have 1,000 stacks inside up to 8 bags, a billion items, and a worth of a trillion coins. What a conversion would add beyond those stacks or that depth goes to the chest.
- A price is up to a billion coins, a stack limit up to a million, a bag up to 1,000 slots, and a recipe's batch and product up to 1,000 each. An id has 1 to 100 bytes and no slash.
- A new character's id, and their player's, have to fit in a path. So neither can have an ASCII control character, or a `.` or `..` that stands alone or is set off by `;` or `\`.
