# Notes

## Open questions
None.

## Rules that must always hold
These hold of a changed result as they do of a fresh one, and the input is then the current list. Where they ask for a consistent comparison, whatever is said to be alike has to be true too.

1. Every item appears exactly once in the order, once in the layers, once in the chains and once in a list with urgent items brought forward.
2. With a consistent comparison, no item comes before one that is less than it. Within that rule, each place of the order goes to the earliest item that's free to take it, and each urgent item comes as early as the places of the more urgent ones allow. The items that aren't brought forward follow, in the order's sequence.
3. Every chain ascends, the items of the incomparable set are mutually incomparable, and there are as many chains as items in that set.
4. An item's layer is the first one above everything less than it, and its neighbors are exactly the items with nothing in between.
5. Across a sort and every successful change, no pair is compared twice, either way round, and an addition only compares pairs with a new item. Except in a checked sort, no pair is compared if the earlier answers settle it. Sorting part of a list and adding the rest takes no more comparisons than sorting it whole.
6. A result agrees with every answer that was given about its items. With a consistent comparison, whatever is inferred is what the comparison would have said.
7. A checked sort that succeeds has asked about every pair exactly once, and gives the ordinary sort's result. It stops at the first answer that the earlier ones rule out, and names it.
8. With a consistent comparison, the order, layers, neighbors, urgent orders and standing of every pair are exactly those of a fresh ordinary sort of the current list, whatever was added, removed or said to be alike. The chains and the incomparable set may differ from that sort's, but are as many, and alike items never share a chain.
9. An addition that succeeds puts all of its items in the list. One that fails adds none, forgets its answers and leaves every answer of the result as it was. Items that were to come from the caller's own list are then all still there, in the order given.
10. Removing and bringing forward make no comparisons. What was learned through a removed item stays known, and that item is never given to the comparison again. Bringing forward changes no answer of the result, and remembers nothing.
11. No comparison, however wrong, makes the package panic or hang. A contradiction that's seen is a failure, and one in a skipped pair goes unnoticed.
12. The caller's list never slips out of step with the positions unnoticed: a list of the wrong length panics.
13. Repeating the same few items, as equal ones or as ones that are said to be alike, only adds time to a call in proportion to the repeats, and to the positions that it returns. 40,500 alike boxes of 27 sizes take under a million comparisons, and with their chains, under a tenth of the time that they take without saying it.
14. Time, memory and comparisons follow the items that are there now, and not how many have come and gone. Among 10,000 random boxes that are nearly all different, changing one and reading the order takes under a quarter of the time of a fresh sort, and changing a hundred takes under half. Among 10,000 random boxes, bringing a hundred forward takes under a quarter.

## Other rules
- Equal items aren't pulled together in the order.
- An item is always `:equal` to itself, even if the comparison wouldn't say so, as with a NaN.
- A checked sort takes the items in the input's order, and compares each with the earlier ones from the first on. That decides which answer it names, which may not be the one that `sort` would.
- An added item stands as the first of its kind does, even if that one was sorted without its kind. Items that are already in the result aren't made alike afterwards.
- Once the items that were equal or alike to an item have all been removed, a new one can be either.
- A list of the wrong length panics even when nothing is added or removed.
- An item that's removed and added back is a new item, and is compared afresh.
