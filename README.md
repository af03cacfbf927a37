# poset

Sorts items that can't all be compared, such as boxes that fit inside one another or sets that contain one another. An ordinary sort quietly scrambles those. You pass the items and a comparison that answers `:less`, `:greater`, `:equal` or `:incomparable`, and get an order, layers, each item's neighbors, the fewest chains and a largest set of mutually incomparable items. You can then bring urgent items forward, and add and remove items, without sorting again.

Add this folder to your project with `stet add DIR local/poset`, and then:

```stet
import local/poset { Comparison }

// One positive number is less than another if it divides it.
fn by_divisibility(a: Int, b: Int) -> Comparison { Comparison.of(b % a == 0, a % b == 0) }

fn main() {
  var numbers: List<Int> = [12, 2, 9, 3, 4, 6]
  var sorted = poset.sort(numbers, by_divisibility)

  // Results are positions in `numbers`.
  Console.print("{sorted.order.map(at => numbers[at])}")          // [2, 3, 9, 4, 6, 12]
  Console.print("{sorted.just_below(0).map(at => numbers[at])}")  // [4, 6]

  // The 6, at position 5, is urgent. It still has to follow the 2 and the 3.
  Console.print("{sorted.order_with_urgent([5]).map(at => numbers[at])}")  // [2, 3, 6, 9, 4, 12]

  cover = sorted.cover()
  for chain in cover.chains { Console.print("{chain.map(at => numbers[at])}") }
  // [2, 4], then [3, 6, 12], then [9]
  Console.print("{cover.incomparable.map(at => numbers[at])}")  // [4, 6, 9]

  // These calls change `numbers` too, so that it stays in step with the positions.
  sorted.add(edit numbers, [18, 1], by_divisibility)
  Console.print("{sorted.order.map(at => numbers[at])}")  // [1, 2, 3, 9, 4, 6, 12, 18]

  // The 4 and the 6 are at positions 4 and 5.
  sorted.remove(edit numbers, [4, 5])
  Console.print("{numbers}")                                      // [12, 2, 9, 3, 18, 1]
  Console.print("{sorted.just_below(0).map(at => numbers[at])}")  // [2, 3]
}
```

demo/main.stet is a longer example, which packs boxes.

| Call | What it gives |
|-|-|
| `poset.sort(items, compare)` | A `Poset`. Only this and `add` make comparisons. |
| `Comparison.of(is_at_most, is_at_least)` | A comparison's answer, from a test such as "fits inside" tried both ways. |
| `order` | Every item, with none before one that's less than it. Each place goes to the earliest item of the input that can have it. |
| `order_with_urgent(urgent)` | The order, with the items at these positions as early as they can be, the most urgent first. |
| `layers()` | The items with nothing less than them, then those with only these below, and so on. |
| `just_above(item)`, `just_below(item)` | The greater or lesser items with nothing in between. |
| `cover()` | The fewest ascending `chains` that hold everything, and as many mutually `incomparable` items. |
| `compare(a, b)` | How two items stand, whether that was asked or inferred. |
| `size()` | The number of items. |
| `add(edit items, added, compare)` | Puts the `added` items, one or several, at the end of `items` and into the result. |
| `remove(edit items, positions)` | Takes the items at these positions, one or several, out of `items` and the result. |

A comparison is *consistent* if it always answers, swapping its arguments swaps less with greater, and whenever a is at most b and b is at most c, a is at most c. It may fail, and `sort` then fails with that failure. If an answer contradicts earlier ones, `sort` fails with `Inconsistent`. It can't notice a contradiction in a pair that it skipped, so it isn't a way to check a comparison.

## Bringing urgent items forward
`order_with_urgent` takes positions, most urgent first, and returns a new list of every position. It compares nothing, leaves the result as it is and remembers nothing.

- Still no item comes before one that's less than it. So whatever is less than an urgent item comes forward with it, even a less urgent one.
- Each named item comes as early as it can without delaying a more urgent one. In the example, naming the 12 and then the 6 gives 2, 3, 6, 4, 12, 9.
- The items that aren't brought forward follow, as they are in `order`. Unnamed items that do come forward keep that sequence too, except where an urgent item needs some of them sooner.
- Naming an item doesn't name those equal to it, so it passes them.
- A position that's named twice counts where it's first named. One that isn't an item's panics.

## Adding and removing
Give each call the list that the result is for, and give `add` the comparison that it was sorted by. A list of the wrong length panics, but a list that you've rearranged or edited yourself can't be noticed. Afterwards every call speaks of the current list, and a copy of the result from before still answers for the list as it was.

- `add` only compares pairs with a new item. It asks just what a fresh sort of the lengthened list would ask about those items, however many others have come and gone.
- `add` fails as `sort` does, naming positions in the lengthened list. The result and the list are then as they were, and that call's answers are forgotten.
- `remove` compares nothing, and what was learned through a removed item stays known. The positions are all as they are before the call, in any order, and one that's named twice counts once. One that isn't an item's panics. The remaining items close up.

## Cost
Comparisons are skipped whenever the earlier answers settle them. These are for 10,000 items, which have about 50 million pairs, from bench/main.stet:

| Items | Comparisons | `sort` | `cover()` |
|-|-:|-:|-:|
| A total order | 119,040 | 0.8 s | under 0.1 s |
| Random rectangles | 708,977 | 1.0 s | 0.3 s |
| Random boxes | 1,540,116 | 1.2 s | 0.1 s |
| Only 27 different boxes | 78,256 | under 0.1 s | under 0.1 s |
| Two wide layers | 28,369,928 | 3.1 s | under 0.1 s |
| All incomparable | 49,995,000 | 0.7 s | under 0.1 s |

Items are placed one at a time, so the count also depends on the input's order. A binary tree of 10,000 items takes about 430,000 comparisons from the root down, 2.4 million if it's shuffled, and 44 million from the leaves up.

It keeps a table of every two different items, so it suits up to some tens of thousands of those. Memory grows with their square, to about 40 MB for 10,000 and 700 MB for 40,000. Time grows with their square too, and nearer their cube if most pairs have to be compared: two wide layers of 40,000 items take about three minutes.

Equal items share a row of that table, so there can be millions of them. `sort` then takes time in proportion to all the items times the different ones: a million items of 1,000 kinds take about 4 s. Asking for an item's neighbors takes time for each different item, and for each neighbor that it lists.

Bringing 100 of those 10,000 items forward takes about 1 to 3 ms, and naming all of them under 0.5 s. The time is in proportion to all the items times the different ones that are named. Among a million items of 1,000 kinds, naming 100 takes about 0.6 s, and naming a million about 13 s.

A change to those 10,000 items takes this much, with `order` brought up to date:

| Items | Add one | Add 100 | Remove one | Remove 100 |
|-|-:|-:|-:|-:|
| A total order | 14 comparisons, 0.23 s | 1,340 comparisons, 0.25 s | 0.20 s | 0.22 s |
| Random rectangles | 91 comparisons, 0.18 s | 8,760 comparisons, 0.22 s | 0.19 s | 0.19 s |
| Random boxes | 184 comparisons, 0.12 s | 20,554 comparisons, 0.16 s | 0.13 s | 0.14 s |
| Two wide layers | 5,015 comparisons, 0.08 s | 569,201 comparisons, 0.20 s | 0.12 s | 0.13 s |
| All incomparable | 10,000 comparisons, under 0.01 s | 1,004,950 comparisons, 0.02 s | 0.06 s | 0.06 s |

Most of that time goes on working out `order` again for all of the items, so make several changes in one call where you can. Among 100 boxes, adding one and removing one takes about 0.05 ms and 35 comparisons, even after 100,000 such rounds. A change builds a new table before it drops the old one, so it needs two to three times the memory of a sort: up to about 100 MB for 10,000 boxes, and 1.2 GB for 40,000.

## What's proved
With a consistent comparison that depends only on its two items:
- `sort` doesn't fail, and `compare` gives that comparison's answer for every two items, including those that were skipped.
- No item comes before one that the comparison calls less.
- `add` doesn't fail, and after any additions and removals, `compare` still gives that comparison's answer for every two items of the current list.
- The order, the layers and the neighbors are then exactly those of a fresh sort of that list, and the chains and the incomparable items are as many.

With any comparison, about a change:
- An addition that succeeds puts the items at the end of the list, in the order given. The earlier items stand to one another as they did.
- An addition that fails leaves the result and the list exactly as they were, and so does adding or removing nothing.
- A removal leaves just the items whose positions weren't named, in their sequence, and they stand to one another as they did. It never returns if a position isn't an item's.

With any comparison, about what's asked:
- No pair is compared twice, either way round. The first argument is always the later item of the input, so no item is compared with itself. In `add` it's always a new item, so no pair from an earlier call comes up again.
- No pair is compared that the earlier answers settle: each pair that's asked about could still stand in more than one way. For `add`, what's proved counts that call's answers and how the items already in the list stand. Answers about removed items are only covered by tests.
- If `sort` or `add` succeeds, the comparison never failed, and the result agrees with every answer that it gave.

With any comparison, about the result, changed or not. Here "less" and "equal" are what the result's `compare` says:
- The order has every item once, and each place goes to the earliest item with nothing less than it left to place.
- With urgent items brought forward, the list has every item once, and none before one that's less than it. Within that rule, each named item is as early as it can be without moving a more urgent one. The unnamed items then pick their places in the same way, in the order's sequence.
- In that list, the items that are neither named nor less than a named one come last, in the order's sequence. Naming nothing gives the order. The call never returns if a position isn't an item's.
- The layers have every item once. None is empty, and each is in the input's order. Whatever is less than an item is in a lower layer, and above the first layer, each item has something less in the layer just below.
- An item's neighbors are exactly those with nothing in between.
- The chains have every item once, and each ascends. The incomparable items are mutually incomparable, and are one from each chain, in the chains' order. No other chains are fewer, and no other such set is larger.
- Equal items share a layer, a chain and their neighbors, and aren't each other's neighbors. They keep the input's order, in the order and in their chain, and only the first of them can be in the incomparable set.

`order_with_urgent` can't compare anything or change the result, and the compiler sees to that: it isn't given the comparison, a result doesn't keep one, and it only reads the result.

And nothing panics or hangs: not `sort` or `add`, whatever the comparison answers and whenever it fails, nor any other call on the result. That's so long as the positions are items' and the list has the right length.

### Where the proofs stop
- That your comparison is consistent is up to you. If it isn't, `sort` and `add` may still succeed, and put an item before one that your comparison calls less. One that only knows a job's direct prerequisites usually isn't consistent, and nor is one that calls close numbers equal.
- `sort`, `add` and `remove` are proved for the item types and comparisons that this project passes them, and not for yours. One of those comparisons looks up its answers and failures in a table that can hold anything (proved.stet), and that's the one for which they're proved not to panic or hang. No pair is asked twice, so such a table can stand in for any comparison, even one that keeps state or asks a person. That last step is reasoning, and the prover doesn't check it.
- Your comparison can still panic or hang by itself, and memory can run out. So could the stack, though the one recursion halves a list at each level.
- That a call ends says nothing of how long it takes.
- The rules about what's asked are proved of one private function, `ask`, which is proved to be the only way to the comparison. That each of its answers is the comparison's own, for those two items in that order, is only proved for a `sort` or an `add` that succeeds.
- Changes are proved one call at a time, and each call leaves what the next one needs. proved.stet joins them up for a sort, a removal and an addition in a row. You have to pass the same comparison each time, and the list as the last call left it.
- The claims of Stet's `bitset` package and standard library are assumed.

`stet add` still reports 62 unproved guards, 3 calls of `panic` and 5 loops that may not terminate, since it doesn't look at claims. Two of the panics are for a position that isn't an item's, in `remove` and `order_with_urgent`. The claims rule out the rest, and the guards stay in the program as checks. Run `stet prove deps` in your project to prove this package's claims again there. test/importer_claims.sh shows how your own claims can rely on them.

## What's only tested
- That `sort` and `add` fail with `Inconsistent` just when an answer contradicts the earlier ones, and name that answer. Every question is checked against a plain model, for up to 80 items.
- That `add` asks nothing that's settled even when the answers about removed items are counted too. The same model checks that.
- That `sort` and `add` stop at the comparison's first failure, and fail with it.
- That `add` asks just what a fresh sort would ask about the new items. So sorting part of a list and adding the rest takes the same comparisons as sorting it whole.
- That among 10,000 boxes, changing one takes under a quarter of a sort's time, and changing 100 under half. And that time, memory and comparisons don't creep up over 100,000 rounds of adding and removing (test/churn.stet).
- That among 10,000 boxes, bringing 100 forward takes under a quarter of a sort's time (test/churn.stet).
- How few comparisons it takes, beyond asking nothing that's settled. There are limits for a few shapes of order, and for 5,000 boxes.
- That repeats stay cheap. Three million items of up to four kinds have a limit on their time, even when all of them are named as urgent.
- That asking about a position past the last item panics, and so does a list of the wrong length. That's checked at run time on every call.
- That another project can add the package, get the output that the example above shows, and prove claims that rest on the package's.
