# Notes

## Open questions about the spec
SPEC.md is a brief, so these were decided here. The owner may want other answers.
- **What is an inventory's value?** Its coins, plus each item at the catalog's price, wherever it is. So an item that moves to the claim chest isn't a loss.
- **What is the allowed loss?** One number of coins for each migration. It applies to each character, so gains on one recipe offset losses on another. Losing exactly that much is allowed.
- **When is an old item "kept"?** When no recipe names it, or when a producer reviews a held character and lets them keep their old items.
- **Does the game go on during a migration?** Yes. But once the first portion is committed, a save that gains a retired item is refused, so the game has to stop handing those out by then, and old saves have to be loaded before then.

## Rules that must always hold
1. Each of my old items is kept, converted or paid for exactly once, even if the service restarts or a request is repeated.
2. Nothing of mine vanishes for lack of room. What doesn't fit is in my claim chest.
3. No stack of mine is over its limit, no bag is overfull, and I only wear what fits me.
4. If I would lose more than the allowed value, nothing of mine changes until a producer accepts that loss.
5. A trial changes nothing, and a commit does what the trial showed, unless my inventory has changed since.
6. A save from before the migration can't undo it, or bring my old items back.
7. Only the game saves inventories, only a designer writes items and recipes, and only a producer commits or reviews.
