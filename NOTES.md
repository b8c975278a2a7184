# Notes

## Rules that must always hold
1. Each of my old items is kept, converted or paid for exactly once, and any extra coins come in the same step, even if the service restarts or a request is repeated.
2. Nothing of mine vanishes for lack of room. What doesn't fit is in my claim chest, and every new character's player has a chest that can be shown.
3. No stack of mine is over its limit, no bag is overfull, and I only wear what fits me.
4. If a conversion would lose me more than the allowed value, nothing of mine changes until a producer accepts that loss or pays it. If their review is refused, I'm still held.
5. My receipt gives just what I was paid and what I really lost, which is no more than was allowed or accepted.
6. A trial changes nothing, and a commit does what the trial showed, unless my inventory has changed since.
7. Only a rollback can undo my conversion or give me a retired item. A save from before the migration can't.
8. A rollback gives me back all my old items and takes back exactly what I was given for them, or it changes nothing of mine. It does so once at most, even across restarts and repeated requests, and never after a later migration has converted anyone.
9. If I haven't changed since my conversion, a rollback gives me back exactly the inventory that I had.
10. Only the game saves inventories, only a designer writes items and recipes, and only a producer commits, reviews or rolls back.

## Other rules
**Saves**
- A character stays with their player, and is never deleted.
- A save with too large a stack, an overfull bag or gear that doesn't fit is refused, and not repaired.
- A conversion, its undoing and another character's claim from their shelf each raise a character's version, so the game then has to load them again.
- A retired item can't be gained even by a new character. So before the first portion, the game has to load its old saves, and stop handing out the old items.

**Converting**
- The allowed loss applies to all of a character's recipes together, so gains on one offset losses on another.
- Batches are made from all that a character has, whether it's worn, in any bag or on their shelf of the chest. A player's characters aren't pooled.
- A recipe can't give an item that its own migration or an earlier one retires. It may take one that's already retired, which is how to offer better terms to those who kept theirs.
- A new item that isn't worn joins a stack of its kind, takes an old stack's slot, takes a free slot or goes to the chest, in that order.
- A bag that replaces a retired one keeps as many of its first stacks as it has slots for. The rest are packed again, and any bag among them is emptied. Bags get the free slots first, and then the most valuable items.
- The chest holds totals and not stacks, so it never fills. A claim is split into stacks, and is refused unless all of it fits. A retired item can't be claimed from another character's shelf.

**Migrations**
- A commit doesn't require a trial. In a trial, ties go by the player's name.
- No migration can start while another is `committing`, `reviewing` or `rolling_back`.
- A portion or a rollback goes in order of character id, and ends early at about 10,000 stacks. Each character counts as the largest inventory of theirs that it reads or makes, or in a rollback, the longest list on their receipt if that's more.
- A held character can go on playing. An approval and its extra coins go by what they have then, and its outcome is `nothing_left` if they've used up their old items.

**Rolling back**
- Once a rollback has finished, further calls change nothing, and succeed so long as every later migration is void.
- Old items that an earlier migration retired stay retired, though their owners still get them back.
- The allowed loss doesn't apply to a rollback. Undoing a recipe that was too generous takes the gain back, with no hold.
- A character has changed since their conversion if their version has risen. One who was converted before earlier inventories were kept counts as changed, and gets their old items back unworn.
- What a character still owns counts their gear, their bags and their own shelf. So a conversion stands if they're short of one extra coin, or of what their player's other character claimed from their shelf.
- In the backpack, a reversal takes from the last stack first, and a bag's contents come just after the bag. In what's worn, it starts with the slots that had old items.
- A bag that's taken is emptied, and so is any bag inside it. An old item that was worn goes back in its slot, if that's now empty and the item fits. The rest join a stack of their kind, take a free slot or go to the chest. Stacks that stay keep their order, and new ones come after them.

**Limits**
- There can be 200,000 characters, 50,000 items and 2,000 recipes in a migration. A request may be 1 MB, a portion 1,000 characters, and a trial ten minutes.
- A character can have 1,000 stacks inside up to 8 bags, a billion items, and a worth of a trillion coins. What a conversion would add beyond those stacks or that depth goes to the chest.
- A price is up to a billion coins, a stack limit up to a million, a bag up to 1,000 slots, and a recipe's batch and product up to 1,000 each. An id has 1 to 100 bytes and no slash.
- A new character's id, and their player's, have to fit in a path. So neither can have an ASCII control character, or a `.` or `..` that stands alone or is set off by `;` or `\`. Nor can it be just U+FFFD, the mark of a badly decoded name. A character who already has such a player can still be saved.
