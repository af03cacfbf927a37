# Notes

## Open questions
- **What should an inconsistent comparison get?** SPEC.md only makes promises for a consistent one. For now `sort` fails with `Inconsistent` when an answer contradicts the earlier ones. It can't notice a contradiction in a pair that it skipped, and then returns a result that agrees with every answer that it was given.
- **What does "follows the input where it is free to" mean when items compete?** For now each place goes to the earliest item of the input that has nothing less than it left to place. So `[big, other, small]` becomes `[other, small, big]`, and not `[small, big, other]`.

## Rules that must always hold
1. Every item appears exactly once in the order, once in the layers and once in the chains.
2. With a consistent comparison, no item comes before one that is less than it, and otherwise the order follows the input.
3. No pair is compared twice, either way round, and no pair is compared if the earlier answers settle it. A result agrees with every answer that was given.
4. With a consistent comparison, whatever is inferred is what the comparison would have said.
5. Every chain ascends, the items of the incomparable set are mutually incomparable, and there are as many chains as items in that set.
6. An item's layer is the first one above everything less than it, and its neighbors are exactly the items with nothing in between.
7. No comparison, however wrong, makes the package panic or hang.
8. Repeating the same few items only adds time in proportion to the repeats, and to the positions that a call returns.

## Other rules
- Equal items keep the input's order, but aren't pulled together in the order.
- Equal items share a layer, a chain and their neighbors, and aren't each other's neighbors. Only the first of them can be in the incomparable set.
- An item is always `:equal` to itself, even if the comparison wouldn't say so, as with a NaN. That's never asked.
- The comparison's first argument is always the item that's later in the input.
- Asking about a position that isn't an item's is the caller's mistake, and panics.
