# Notes

## Open questions
None.

## Rules that must always hold
These hold of a changed result as they do of a fresh one, and the input is then the current list. Where they ask for a consistent comparison, whatever is said to be alike has to be true too.

1. Every item appears exactly once in the order, once in the layers and once in the chains.
2. With a consistent comparison, no item comes before one that is less than it, in the order or with urgent items brought forward. In the order, each place goes to the earliest item that's free to take it, so `[big, other, small]` becomes `[other, small, big]`.
3. Across a sort and every successful change, no pair is compared twice, either way round. Except in a checked sort, no pair is compared if the earlier answers settle it. A result agrees with every answer that was given about its items.
4. With a consistent comparison, whatever is inferred is what the comparison would have said.
5. Every chain ascends, the items of the incomparable set are mutually incomparable, and there are as many chains as items in that set.
6. An item's layer is the first one above everything less than it, and its neighbors are exactly the items with nothing in between.
7. No comparison, however wrong, makes the package panic or hang. A contradiction that's seen is a failure, and one in a skipped pair goes unnoticed.
8. Repeating the same few items, as equal ones or as ones that are said to be alike, only adds time to a call in proportion to the repeats, and to the positions that it returns.
9. With a consistent comparison, after any additions and removals, the order, layers, neighbors and standing of every pair are exactly those of a fresh sort of the current list. The chains and the incomparable set may differ from a fresh sort's, but are as many.
10. Adding only compares pairs with a new item. Sorting part of a list and adding the rest takes no more comparisons than sorting it whole.
11. An addition that fails leaves every answer of the result as it was. None of its items is added, and its answers are forgotten.
12. Removing makes no comparisons, and what was learned through a removed item stays known. A removed item is never given to the comparison again.
13. The caller's list never slips out of step with the positions unnoticed: a list of the wrong length panics.
14. Time, memory and comparisons follow the items that are there now, and not how many have come and gone. Among 10,000 random boxes that are nearly all different, changing one and reading the order takes under a quarter of the time of a fresh sort, and changing a hundred takes under half.
15. With urgent items brought forward, the list has every item exactly once. Each named item comes as early as rule 2 and the places of the more urgent ones allow, so whatever is less than it comes forward too. The items that aren't brought forward follow, in the order's sequence.
16. Bringing items forward makes no comparisons, changes no answer of the result, and remembers nothing. Among 10,000 random boxes, bringing a hundred forward takes under a quarter of the time of a fresh sort.
17. A checked sort that succeeds has asked about every pair exactly once, agrees with every answer, and gives the ordinary sort's result. It stops at the first answer that the earlier ones rule out, and names it.
18. Adding from the caller's own list never loses an item. If it succeeds they're all in the sorted list, and after any failure they're all still in the caller's, in the order given.
19. Truly saying that items are alike changes no order, layer, neighbor or standing, nor the number of chains, and alike items never share a chain. That holds through additions, removals and urgent orders. 40,500 boxes of 27 sizes take under a million comparisons, and with their chains, under a tenth of the time that they take without saying it.

## Other rules
- Equal items keep the input's order, but aren't pulled together in the order. An urgent item passes those equal to it, unless they're more urgent.
- Equal items share a layer, a chain and their neighbors, and aren't each other's neighbors. Only the first of them can be in the incomparable set.
- An item is always `:equal` to itself, even if the comparison wouldn't say so, as with a NaN. That's never asked.
- The comparison's first argument is always the item that's later in the input.
- A checked sort takes the items in the input's order, and compares each with the earlier ones from the first on. That decides which answer it names, which may not be the one that `sort` would.
- An added item stands as the first of its kind does, even if that one was sorted without its kind. Items that are already in the result aren't made alike afterwards.
- Once the items that were equal or alike to an item have all been removed, a new one can be either.
- Asking about a position that isn't an item's, removing one or naming one as urgent is the caller's mistake, and panics.
- Adding or removing nothing changes nothing, though a list of the wrong length still panics.
- An item that's removed and added back is a new item, and is compared afresh.
- A position that's named as urgent twice counts once, where it's first named. Naming nothing gives the order as it is.
- An urgent item that's less than a more urgent one comes before it, and as early as it can there.
- The unnamed items that come forward for an urgent one keep the order's sequence, except where another urgent item needs some of them sooner.
