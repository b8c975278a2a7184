# Notes

## Rules that must always hold
1. Each of my old items is kept, converted or paid for exactly once, and any extra coins come in the same step, even if the service restarts or a request is repeated.
2. Nothing of mine vanishes for lack of room. What doesn't fit is in my claim chest, and every new character's player has a chest that can be shown.
3. No stack of mine is over its limit, no bag is overfull, and I only wear what fits me.
4. If a conversion would lose me more than the allowed value, nothing of mine changes until a producer accepts that loss or pays it. If their review is refused, I'm still held.
5. My receipt gives just what I was paid and what I really lost, which is no more than was allowed or accepted.
6. A trial changes nothing, and a commit does what the trial showed, unless my inventory has changed since.
7. Only a rollback can undo my conversion or give me a retired item. A save from before the migration can't.
8. A rollback gives me back all my old items and takes back exactly what I was given for them, or it changes nothing of mine. It does so once at most, even across restarts and repeated requests, and never after a later migration has converted anyone.
9. If I haven't changed since my conversion, a rollback gives me back exactly the inventory that I had.
10. Only the game saves inventories, only a designer writes items and recipes, and only a producer commits, reviews or rolls back.

## Other rules
**Items and saves**
- An item never changes. To change its price or its stack limit, add a new item and migrate to it one for one.
- A bag can't be stacked or worn. A character stays with their player, and is never deleted.
- A save with too large a stack, an overfull bag or gear that doesn't fit is refused, and not repaired.
- Each change to a character raises their version, including a conversion, its undoing and another character's claim from their shelf. The game then has to load them again.
- The game goes on during a migration, but a save that gains a retired item is refused. So before the first portion, it has to stop handing out and trading the old items, and old saves have to be loaded.
- Stored data isn't checked at startup.

**Converting**
- An inventory's value is its coins, plus each item at the catalog's price, wherever it is. So an item that moves to the claim chest isn't a loss.
- The allowed loss is one number of coins for each migration. It applies to each character, so gains on one recipe offset losses on another. Losing exactly that much is allowed.
- An old item is "kept" when no recipe names it, or when a producer lets a held character keep their old items.
- Batches are made from all that a character has, whether it's worn, in any bag or on their shelf of the chest. A player's characters aren't pooled.
- A recipe can't give an item that its own migration or an earlier one retires. It may take one that's already retired, which is how to offer better terms to those who kept theirs.
- A new item is worn in the old one's slot if it fits. Otherwise it joins a stack of its kind, takes an old stack's slot, takes a free slot or goes to the chest, in that order.
- A bag that replaces a retired one keeps as many of its first stacks as it has slots for. The rest are packed again, and any bag among them is emptied. Bags get the free slots first, and then the most valuable items.
- The chest holds totals and not stacks, so it never fills. A claim is split into stacks, and is refused unless all of it fits. A retired item can't be claimed from another character's shelf.

**Migrations**
- A trial is worked out on request from the latest saves, and a commit doesn't require one. A player's loss is the sum of their characters', and ties go by name.
- The first portion retires the old items. No migration can start while another is `committing`, `reviewing` or `rolling_back`.
- A portion goes in order of character id, and ends early at about 10,000 stacks, counting each inventory before or after its conversion, whichever is larger. A character with no old items gets no receipt.
- A held character can go on playing. An approval applies to what they have then, and its outcome is `nothing_left` if they've used up their old items.
- An approval's extra coins, of which up to a trillion may be offered, are cut to what the character would lose then. So someone who would lose nothing, or has no old items left, gets none. The accepted loss is compared with the loss that's left.
- A character whose result would be over the limits on items or worth is held as `too_rich`, and can't be approved while that's so.

**Rolling back**
- A migration is *void* if it's `rolled_back` and had converted nobody. A rollback is taken just if every migration that started later is void. Once it has finished, further calls change nothing, and succeed by that same rule.
- From the first call on, its portions, trials, previews and reviews are refused, and its old items are no longer retired. Those that an earlier migration retired stay so, though their owners still get them back.
- A call goes through the receipts in order of character id, and ends early as a portion does. It counts the largest of a character's inventory now, after the rollback and before the conversion, and the lists in their receipt.
- The allowed loss doesn't apply to a rollback. Undoing a recipe that was too generous takes the gain back, with no hold.
- A receipt keeps what it said, so a hold that has lapsed still has the outcome `held`.
- A converted character is `restored` if their version hasn't risen since. Otherwise they're `reversed` if they own all the new items and coins that they were given, counting gear, bags and their own shelf.
- A rollback takes back an approval's extra coins too, so the conversion of someone who's short of them stands. So does that of someone who's short because their player's other character claimed from their shelf.
- A conversion `stands` if they own less, or if reversing it would put them over the limits on items or worth. In the second case, `short_of` has no coins and no items.
- A reversal takes items from the shelf, then from the backpack, and last from what's worn. In the backpack it starts at the last stack, and a bag's contents come just after the bag. In what's worn, it starts with the slots that had old items.
- A bag that's taken is emptied, and so is any bag inside it. An old item that was worn goes back in its slot, if that's now empty and the item fits. The rest join a stack of their kind, take a free slot or go to the chest, as in a conversion. Stacks that stay keep their order, and new ones come after them.
- A character who was converted before earlier inventories were kept counts as changed since, and gets their old items back unworn.

**Limits**
- There can be 200,000 characters, 50,000 items and 2,000 recipes in a migration. A request may be 1 MB, a portion 1,000 characters, and a trial ten minutes.
- A character can have 1,000 stacks inside up to 8 bags, a billion items, and a worth of a trillion coins. What a conversion would add beyond those stacks or that depth goes to the chest.
- A price is up to a billion coins, a stack limit up to a million, a bag up to 1,000 slots, and a recipe's batch and product up to 1,000 each. An id has 1 to 100 bytes and no slash.
- A new character's id, and their player's, have to fit in a path. So neither can have an ASCII control character, or a `.` or `..` that stands alone or is set off by `;` or `\`. Nor can it be just U+FFFD, the mark of a badly decoded name. A character who already has such a player can still be saved.
- The game needn't send an `Idempotency-Key` with a save, since the version stops a repeat. One name's writes with a key get 429 after 100,000 in a day.
