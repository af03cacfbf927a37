# poset

Sorts items that can't all be compared, such as boxes that fit inside one another or sets that contain one another. An ordinary sort quietly scrambles those. You pass the items and a comparison that answers `:less`, `:greater`, `:equal` or `:incomparable`, and get an order, layers, each item's neighbors, the fewest chains and a largest set of mutually incomparable items. You can then bring urgent items forward, and add and remove items, without sorting again.

Add this folder to your project with `stet add DIR local/poset`, and then:

```stet
import local/poset { Comparison }

// One positive number is less than another if it divides it.
fn by_divisibility(a: Int, b: Int) -> Comparison { Comparison.of(b % a == 0, a % b == 0) }

fn main() {
  var numbers: List<Int> = [12, 2, 9, 3, 4, 6]
  var sorted = poset.sort(numbers, by_divisibility)

  // Results are positions in `numbers`.
  Console.print("{sorted.order.map(at => numbers[at])}")          // [2, 3, 9, 4, 6, 12]
  Console.print("{sorted.just_below(0).map(at => numbers[at])}")  // [4, 6]

  // The 6, at position 5, is urgent. It still has to follow the 2 and the 3.
  Console.print("{sorted.order_with_urgent([5]).map(at => numbers[at])}")  // [2, 3, 6, 9, 4, 12]

  cover = sorted.cover()
  for chain in cover.chains { Console.print("{chain.map(at => numbers[at])}") }
  // [2, 4], then [3, 6, 12], then [9]
  Console.print("{cover.incomparable.map(at => numbers[at])}")  // [4, 6, 9]

  // These calls change `numbers` too, so that it stays in step with the positions.
  sorted.add(edit numbers, [18, 1], by_divisibility)
  Console.print("{sorted.order.map(at => numbers[at])}")  // [1, 2, 3, 9, 4, 6, 12, 18]

  // The 4 and the 6 are at positions 4 and 5.
  sorted.remove(edit numbers, [4, 5])
  Console.print("{numbers}")                                      // [12, 2, 9, 3, 18, 1]
  Console.print("{sorted.just_below(0).map(at => numbers[at])}")  // [2, 3]
}
```

demo/main.stet is a longer example, which packs boxes.

| Call | What it gives |
|-|-|
| `poset.sort(items, compare)` | A `Poset`. Only sorting and adding make comparisons. |
| `poset.sort_checked(items, compare)` | The same, but it compares every pair, and so refuses any inconsistent answers. |
| `poset.sort_alike(items, compare, kind_of)` | The same as `sort`, given that items of one kind are alike, such as boxes of one size. |
| `Comparison.of(is_at_most, is_at_least)` | A comparison's answer, from a test such as "fits inside" tried both ways. |
| `order` | Every item, with none before one that's less than it. Each place goes to the earliest item of the input that can have it. |
| `order_with_urgent(urgent)` | The order, with the items at these positions as early as they can be, the most urgent first. |
| `layers()` | The items with nothing less than them, then those with only these below, and so on. |
| `just_above(item)`, `just_below(item)` | The greater or lesser items with nothing in between. |
| `cover()` | The fewest ascending `chains` that hold everything, and as many mutually `incomparable` items. |
| `compare(a, b)` | How two items stand, whether that was asked or inferred. |
| `size()` | The number of items. |
| `add(edit items, added, compare)` | Puts the `added` items, one or several, at the end of `items` and into the result. |
| `add_from(edit items, edit waiting, compare)` | The same, but if it fails, the items are still in `waiting`. |
| `add_alike_from(edit items, edit waiting, compare, kind_of)` | The same as `add_from`, given that items of one kind are alike. |
| `remove(edit items, positions)` | Takes the items at these positions, one or several, out of `items` and the result. |

A comparison is *consistent* if it always answers, swapping its arguments swaps less with greater, and whenever a is at most b and b is at most c, a is at most c. It may fail, and `sort` then fails with that failure. If an answer contradicts earlier ones, `sort` fails with `Inconsistent`. It can't notice a contradiction in a pair that it skipped, so use `sort_checked` if you aren't sure of your comparison.

A result can't be saved. A restart repeats the comparisons, unless you've kept the answers yourself and your comparison looks them up.

## Checking a comparison
```stet
import local/poset { Comparison }

// This isn't consistent: 10 is equal to 11, and 11 to 12, but 10 is less than 12.
fn roughly(a: Int, b: Int) -> Comparison { Comparison.of(a <= b + 1, a >= b - 1) }

fn main() {
  sorted = poset.sort_checked([10, 11, 12], roughly) catch wrong {
    Console.print("{[wrong.first, wrong.second].list()}")  // [2, 1]
    return
  }

  Console.print("{sorted.order}")
}
```

`sort_checked` compares every pair exactly once, later item first, even those that are settled. If one consistent order gives all those answers, the result is that of `sort`. Otherwise it stops at the first answer that the earlier ones rule out, and fails with `Inconsistent`, which names that answer. Your comparison's own failure is passed on.

- It catches a comparison that only knows a job's direct prerequisites, where `sort` may put a job before one that it needs. It doesn't mend one: call a job less than all that need it, however indirectly.
- The answer that it names is the one that showed the contradiction. The mistake may be in an earlier one.
- It only checks these items, and each pair one way round. Later additions skip what's settled, as always.
- It can't be told what's alike.

## Saying that items are alike
Items are *alike* if they stand the same way to every other item, but are incomparable with one another. Boxes of one size are, since neither holds the other. Don't call them equal, which would pack them in one chain. But `sort` compares them all with one another, so give each item a *kind*:

```stet
import local/poset { Comparison }

// One cube fits in another if its side is smaller.
fn by_fit(a: Int, b: Int) -> Comparison { Comparison.of(a < b, b < a) }

fn main() {
  // Cubes with the same side are alike.
  var sides: List<Int> = [2, 1, 2, 1, 3, 2]
  var sorted = poset.sort_alike(sides, by_fit, side => side)
  for chain in sorted.cover().chains { Console.print("{chain.map(at => sides[at])}") }
  // [1, 2], then [1, 2], then [2, 3]

  var waiting: List<Int> = [1, 1]
  sorted.add_alike_from(edit sides, edit waiting, by_fit, side => side)
  Console.print("{sorted.order}")  // [1, 3, 6, 7, 0, 2, 5, 4]
}
```

A kind is any value that can be copied and be a Map's key, such as a tuple of a box's sides. Only the first item of each kind is compared. The order, the layers, the neighbors and every pair's standing are just what they are without the kinds, and the chains are as many. Alike items never share a chain. That holds through additions, removals and urgent orders.

- It's taken on trust. If you give one kind to items that aren't alike, the later ones stand as the first does, and you can get a wrong result with no warning.
- Alike items have to stay alike, so nothing that's added later may tell them apart. Give every call the same `kind_of`.
- For an item that isn't alike to any, `kind_of` may return `none`. Do that for equal items, since no item can be both equal to one and alike to another. Saying both fails with `Inconsistent`, where sharing a kind counts as the answer `:incomparable`.
- `add` and `add_from` work on such a result too. But they aren't told the new items' kinds, so each costs as much as a different item.

## Bringing urgent items forward
`order_with_urgent` takes positions, most urgent first, and returns a new list of every position. It compares nothing, leaves the result as it is and remembers nothing.

- Still no item comes before one that's less than it. So whatever is less than an urgent item comes forward with it, even a less urgent one.
- Each named item comes as early as it can without delaying a more urgent one. In the first example, naming the 12 and then the 6 gives 2, 3, 6, 4, 12, 9.
- The items that aren't brought forward follow, as they are in `order`. Unnamed items that do come forward keep that sequence too, except where an urgent item needs some of them sooner.
- Naming an item doesn't name those equal to it, so it passes them.
- A position that's named twice counts where it's first named. One that isn't an item's panics.

## Adding and removing
Give each call the list that the result is for, and give `add` the comparison that it was sorted by. A list of the wrong length panics, but a list that you've rearranged or edited yourself can't be noticed. Afterwards every call speaks of the current list, and a copy of the result from before still answers for the list as it was.

- `add` only compares pairs with a new item. It asks just what a fresh sort of the lengthened list would ask about those items, however many others have come and gone.
- `add` fails as `sort` does, naming positions in the lengthened list. The result and the list are then as they were, and that call's answers are forgotten. The items that it was given are dropped.
- `add_from` is for items that you can't copy. It takes them from a list of yours, which is empty if it succeeds, and exactly as it was after any failure, so you can try again. It costs what `add` does.
- `remove` compares nothing, and what was learned through a removed item stays known. The positions are all as they are before the call, in any order, and one that's named twice counts once. One that isn't an item's panics. The remaining items close up.

```stet
import local/poset { Comparison }

unique type Parcel { number: Int }
data Unweighed {}

fn by_number(a: Parcel, b: Parcel) -> Comparison {
  if a.number == 7 { fail Unweighed {} }
  Comparison.of(a.number <= b.number, a.number >= b.number)
}

fn main() {
  var parcels: List<Parcel> = [Parcel { number: 2 }]
  var sorted = poset.sort(parcels, by_number)

  var waiting: List<Parcel> = [Parcel { number: 4 }, Parcel { number: 7 }]
  sorted.add_from(edit parcels, edit waiting, by_number) catch _ {
    Console.print("{waiting.map(parcel => parcel.number)}")  // [4, 7]
  }
}
```

## Cost
Comparisons are skipped whenever the earlier answers settle them. These are for 10,000 items, which have about 50 million pairs, from bench/main.stet:

| Items | Comparisons | `sort` | `cover()` |
|-|-:|-:|-:|
| A total order | 119,040 | 0.8 s | under 0.1 s |
| Random rectangles | 708,977 | 1.0 s | 0.3 s |
| Random boxes | 1,540,116 | 1.2 s | 0.1 s |
| Only 27 different boxes, with those of one size called equal | 78,256 | under 0.1 s | under 0.1 s |
| Two wide layers | 28,369,928 | 3.1 s | under 0.1 s |
| All incomparable | 49,995,000 | 0.7 s | under 0.1 s |

Items are placed one at a time, so the count also depends on the input's order. A binary tree of 10,000 items takes about 430,000 comparisons from the root down, 2.4 million if it's shuffled, and 44 million from the leaves up. Even input that's already in order can have every pair compared. A main line with a dead end at each step, 10,000 items in all, takes 49,995,000 comparisons, and 12.7 million reversed.

Repeats are only cheap if they're called equal, or said to be alike. Where boxes of one size are incomparable, `sort` takes 750 million comparisons and over two minutes for 40,500 boxes of 27 sizes. `sort_alike` takes 349 comparisons, and about 10 ms with `cover()`. Two million of those boxes take under a second.

`sort_checked` always compares every pair, even of equal items. That's 49,995,000 comparisons for any row of the table, in 0.5 to 2 s. Its time is nearer the cube of the items if each answer settles few of those still to come: a total order that's already sorted takes about 6 s for 10,000 items, and 50 s for 20,000.

It keeps a table of every two different items, so it suits up to some tens of thousands of those. Memory grows with their square, to about 40 MB for 10,000 and 700 MB for 40,000. Time grows with their square too, and nearer their cube if most pairs have to be compared: two wide layers of 40,000 items take about three minutes.

Equal items share a row of that table, and so do those that are said to be alike, so there can be millions of them. Sorting then takes time in proportion to all the items times the different ones: a million items of 1,000 kinds take up to about 4 s. If they're alike, `cover()` takes about 2 s more, and `add_alike_from` works out the kind of every item again. Asking for an item's neighbors takes time for each different item, and for each neighbor that it lists.

Bringing 100 of those 10,000 items forward takes about 1 to 3 ms, and naming all of them under 0.5 s. The time is in proportion to all the items times the different ones that are named. Among a million items of 1,000 kinds, naming 100 takes about 0.6 s, and naming a million about 13 s.

A change to those 10,000 items takes this much, with `order` brought up to date:

| Items | Add one | Add 100 | Remove one | Remove 100 |
|-|-:|-:|-:|-:|
| A total order | 14 comparisons, 0.23 s | 1,340 comparisons, 0.25 s | 0.20 s | 0.22 s |
| Random rectangles | 91 comparisons, 0.18 s | 8,760 comparisons, 0.22 s | 0.19 s | 0.19 s |
| Random boxes | 184 comparisons, 0.12 s | 20,554 comparisons, 0.16 s | 0.13 s | 0.14 s |
| Two wide layers | 5,015 comparisons, 0.08 s | 569,201 comparisons, 0.20 s | 0.12 s | 0.13 s |
| All incomparable | 10,000 comparisons, under 0.01 s | 1,004,950 comparisons, 0.02 s | 0.06 s | 0.06 s |

Among boxes that are nearly all different, changing one takes under a quarter of a sort's time. That rule isn't for boxes of a few sizes: with sides from 1 to 3, it takes about a third.

Most of a change's time goes on working out `order` again for all of the items, so make several changes in one call where you can. Among 100 boxes, adding one and removing one takes about 0.05 ms and 35 comparisons, even after 100,000 such rounds. A change builds a new table before it drops the old one, so it needs two to three times the memory of a sort: up to about 100 MB for 10,000 boxes, and 1.2 GB for 40,000.

## What's proved
With a consistent comparison that depends only on its two items:
- `sort` and `sort_checked` don't fail, and `compare` gives that comparison's answer for every two items, including those that were skipped.
- No item comes before one that the comparison calls less.
- `add` doesn't fail, and after any additions and removals, `compare` still gives that comparison's answer for every two items of the current list.
- The order, the layers and the neighbors are then exactly those of a fresh sort of that list, and the chains and the incomparable items are as many.
- All of that holds of `sort_alike` and `add_alike_from` too, if items of one kind really are alike, and a kind depends only on its item. So saying it changes no order, layer, neighbor, standing or number of chains, and alike items never share a chain. It holds of `add` on their result so long as no new item tells alike ones apart.

With any comparison, about a checked sort that succeeds:
- It has compared every pair exactly once, later item first, and agrees with every answer.
- No item comes before one that those answers call less.

With any comparison, about a change:
- An addition that succeeds puts the items at the end of the list, in the order given. The earlier items stand to one another as they did.
- An addition that fails leaves the result and the list exactly as they were, and so does adding or removing nothing.
- However `add_from` or `add_alike_from` ends, each item is in the list or still waiting, and none is repeated or out of sequence. After a failure, the waiting items are exactly as they were.
- A removal leaves just the items whose positions weren't named, in their sequence, and they stand to one another as they did. It never returns if a position isn't an item's.

With any comparison, about what's asked (`add` only calls `add_from`, so these hold of both):
- No pair is compared twice, either way round. The first argument is always the later item of the input, so no item is compared with itself. In an addition it's always a new item, so no pair from an earlier call comes up again.
- `sort` and `add` compare no pair that the earlier answers settle: each pair that's asked about could still stand in more than one way. For `add`, what's proved counts that call's answers and how the items already in the list stand. Answers about removed items are only covered by tests.
- If a sort or an addition of any kind succeeds, the comparison never failed, and the result agrees with every answer that it gave.

With any comparison, about the result, changed or not. Here "less" and "equal" are what the result's `compare` says:
- The order has every item once, and each place goes to the earliest item with nothing less than it left to place.
- With urgent items brought forward, the list has every item once, and none before one that's less than it. Within that rule, each named item is as early as it can be without moving a more urgent one. The unnamed items then pick their places in the same way, in the order's sequence.
- In that list, the items that are neither named nor less than a named one come last, in the order's sequence. Naming nothing gives the order. The call never returns if a position isn't an item's.
- The layers have every item once. None is empty, and each is in the input's order. Whatever is less than an item is in a lower layer, and above the first layer, each item has something less in the layer just below.
- An item's neighbors are exactly those with nothing in between.
- The chains have every item once, and each ascends. The incomparable items are mutually incomparable, and are one from each chain, in the chains' order. No other chains are fewer, and no other such set is larger.
- Equal items share a layer, a chain and their neighbors, and aren't each other's neighbors. They keep the input's order, in the order and in their chain, and only the first of them can be in the incomparable set.

`order_with_urgent` can't compare anything or change the result, and the compiler sees to that: it isn't given the comparison, a result doesn't keep one, and it only reads the result.

And nothing panics or hangs: no sort or addition, whatever the kinds are, whatever the comparison answers and whenever it fails, nor any other call on the result. That's so long as the positions are items' and the list has the right length.

### Where the proofs stop
- That your comparison is consistent is up to you. If it isn't, `sort` and `add` may still succeed, and put an item before one that your comparison calls less. One that only knows a job's direct prerequisites usually isn't consistent, and nor is one that calls close numbers equal. `sort_checked` is the way to find out.
- That items of one kind are alike is up to you too.
- Sorting, adding and removing are proved for the item types, comparisons and kinds that this project passes them, and not for yours. One of those comparisons looks up its answers and failures in a table that can hold anything (proved.stet), and that's the one for which they're proved not to panic or hang. No pair is asked twice, so such a table can stand in for any comparison, even one that keeps state or asks a person. That last step is reasoning, and the prover doesn't check it.
- Your comparison or `kind_of` can still panic or hang by itself, and memory can run out. So could the stack, though the one recursion halves a list at each level.
- That a call ends says nothing of how long it takes.
- The rules about what's asked are proved of one private function, `ask`, which is proved to be the only way to the comparison. That each of its answers is the comparison's own, for those two items in that order, is only proved for a sort or an addition that succeeds.
- Changes are proved one call at a time, and each call leaves what the next one needs. proved.stet joins them up for a sort, a removal and an addition in a row, with kinds and without. You have to pass the same comparison each time, and the list as the last call left it.
- The claims of Stet's `bitset` package and standard library are assumed.

`stet add` still reports 88 unproved guards, 3 calls of `panic` and 5 loops that may not terminate, since it doesn't look at claims. Two of the panics are for a position that isn't an item's, in `remove` and `order_with_urgent`. The claims rule out the rest, and the guards stay in the program as checks. Run `stet prove deps` in your project to prove this package's claims again there. test/importer_claims.sh shows how your own claims can rely on them.

## What's only tested
- That `sort` and `add` fail with `Inconsistent` just when an answer contradicts the earlier ones, and name that answer. Every question is checked against a plain model, for up to 80 items.
- That `add` asks nothing that's settled even when the answers about removed items are counted too. The same model checks that.
- That `sort_checked` stops at the first answer that the earlier ones rule out, and names it. The same model checks every table of answers about four items, and drawn ones about up to 70. That its chains are the very ones that `sort` picks is only tested too.
- That sorts and additions stop at the comparison's first failure, and fail with it.
- That an item costs no comparison if there's an earlier one of its kind, and that the others cost just what they would without it. That urgent orders are the same with kinds as without. And that an item that's called both equal and alike gives `Inconsistent`.
- That 40,500 boxes of 27 sizes take under a million comparisons, and under a second with their chains (test/alike.stet).
- That `add` asks just what a fresh sort would ask about the new items. So sorting part of a list and adding the rest takes the same comparisons as sorting it whole.
- That among 10,000 boxes that are nearly all different, changing one takes under a quarter of a sort's time, and changing 100 under half. And that time, memory and comparisons don't creep up over 100,000 rounds of adding and removing (test/churn.stet).
- That among 10,000 boxes, bringing 100 forward takes under a quarter of a sort's time (test/churn.stet).
- How few comparisons it takes, beyond asking nothing that's settled. There are limits for a few shapes of order, and for 5,000 boxes.
- That repeats stay cheap if they're called equal or said to be alike. Three million equal items of up to four kinds have a limit on their time, even when all of them are named as urgent, and so do two million alike boxes.
- That asking about a position past the last item panics, and so does a list of the wrong length. That's checked at run time on every call.
- That another project can add the package, get the output that the examples above show, and prove claims that rest on the package's.
