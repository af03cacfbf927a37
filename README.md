# poset

This package sorts items that can't all be compared, such as boxes that fit inside one another or sets that contain one another. An ordinary sort quietly scrambles those. You pass the items and a comparison that answers `:less`, `:greater`, `:equal` or `:incomparable`. You get an order, layers, each item's neighbors, the fewest chains and a largest set of mutually incomparable items. You can then bring urgent items forward, and add and remove items, without sorting again.

## A first program
Add this folder to your project with `stet add DIR local/poset`, put this in src/main.stet, and run `stet run src/main.stet`. The comments show what it prints. demo/main.stet is a longer example, which packs boxes.

```stet
import local/poset { Comparison }

// One positive number is less than another if it divides it.
fn by_divisibility(a: Int, b: Int) -> Comparison { Comparison.of(b % a == 0, a % b == 0) }

fn main() {
  var numbers: List<Int> = [12, 2, 9, 3, 4, 6]
  var sorted = poset.sort(numbers, by_divisibility)

  // Results are positions in `numbers`.
  Console.print("{sorted.order.map(at => numbers[at])}")          // [2, 3, 9, 4, 6, 12]
  Console.print("{sorted.just_below(0).map(at => numbers[at])}")  // [4, 6]

  // The 6, at position 5, is urgent. It still has to follow the 2 and the 3.
  Console.print("{sorted.order_with_urgent([5]).map(at => numbers[at])}")  // [2, 3, 6, 9, 4, 12]

  cover = sorted.cover()
  for chain in cover.chains { Console.print("{chain.map(at => numbers[at])}") }
  // [2, 4], then [3, 6, 12], then [9]
  Console.print("{cover.incomparable.map(at => numbers[at])}")  // [4, 6, 9]

  // These calls change `numbers` too, so that it stays in step with the positions.
  sorted.add(edit numbers, [18, 1], by_divisibility)
  Console.print("{sorted.order.map(at => numbers[at])}")  // [1, 2, 3, 9, 4, 6, 12, 18]

  // The 4 and the 6 are at positions 4 and 5.
  sorted.remove(edit numbers, [4, 5])
  Console.print("{numbers}")                                      // [12, 2, 9, 3, 18, 1]
  Console.print("{sorted.just_below(0).map(at => numbers[at])}")  // [2, 3]
}
```

## Which call is for you
| To sort | Use it when |
|-|-|
| `poset.sort(items, compare)` | You trust your comparison. It skips every pair that the earlier answers settle. |
| `poset.sort_checked(items, compare)` | You aren't sure that your comparison is consistent. It compares every pair. |
| `poset.sort_alike(items, compare, kind_of)` | Many items are copies that can't hold one another, such as boxes of one size. |

| To add | Use it when |
|-|-|
| `add(edit items, added, compare)` | You don't need the new items back if it fails. |
| `add_from(edit items, edit waiting, compare)` | You do need them back, as when they can't be copied. |
| `add_alike_from(edit items, edit waiting, compare, kind_of)` | You sorted with `sort_alike`. It gives them back too. |

Each sort returns a `Poset`, which names items by their positions in your list. Only sorting and adding make comparisons.

| To read or shrink a result | What you get |
|-|-|
| `order` | It has every item, with none before one that's less than it. Each place goes to the earliest item of the input that can have it. |
| `order_with_urgent(urgent)` | It's the order, with the items at these positions as early as they can be. |
| `layers()` | The first layer has the items with nothing less than them, the next has those with only these below, and so on. |
| `just_above(item)`, `just_below(item)` | These are the greater or lesser items with nothing in between. |
| `cover()` | It has the fewest ascending `chains` that hold everything, and as many mutually `incomparable` items. |
| `compare(a, b)` | It says how two items stand, whether that was asked or inferred. |
| `size()` | It counts the items. |
| `remove(edit items, positions)` | It takes the items at these positions out of your list and the result. |

Any of these panics if it's given a position that isn't an item's.

A result can't be saved. A restart repeats the comparisons, unless you've kept the answers yourself and your comparison looks them up.

## Your comparison
`Comparison.of(is_at_most, is_at_least)` makes an answer from a test such as "fits inside", tried both ways. A comparison is *consistent* if it always answers, swapping its arguments swaps less with greater, and whenever a is at most b and b is at most c, a is at most c.

If your comparison fails, the sort or addition stops and fails with that failure. If an answer contradicts the earlier ones, it fails with `Inconsistent`, which names that answer. The mistake may be in an earlier one.

**A contradiction in a skipped pair goes unnoticed,** and an item may then come before one that your comparison calls less. Two easy mistakes are to call close numbers equal, and to know only a job's direct prerequisites. A job has to be less than all that need it, however indirectly. `sort_checked` finds such mistakes, though it doesn't mend them:

```stet
import local/poset { Comparison }

// This isn't consistent: 10 is equal to 11, and 11 to 12, but 10 is less than 12.
fn roughly(a: Int, b: Int) -> Comparison { Comparison.of(a <= b + 1, a >= b - 1) }

fn main() {
  sorted = poset.sort_checked([10, 11, 12], roughly) catch wrong {
    Console.print("{[wrong.first, wrong.second].list()}")  // [2, 1]
    return
  }

  Console.print("{sorted.order}")
}
```

If one consistent order gives all the answers, its result is that of `sort`. It only checks these items, and each pair one way round. Later additions skip what's settled, as always, and it can't be told what's alike.

## Saying that items are alike
Items are *alike* if they stand the same way to every other item, but are incomparable with one another. Boxes of one size are, since neither holds the other. Don't call them equal, which would pack them in one chain. `sort` would compare them all with one another, so give each item a *kind*, and only the first of each kind is compared:

```stet
import local/poset { Comparison }

// One cube fits in another if its side is smaller.
fn by_fit(a: Int, b: Int) -> Comparison { Comparison.of(a < b, b < a) }

fn main() {
  // Cubes with the same side are alike.
  var sides: List<Int> = [2, 1, 2, 1, 3, 2]
  var sorted = poset.sort_alike(sides, by_fit, side => side)
  for chain in sorted.cover().chains { Console.print("{chain.map(at => sides[at])}") }
  // [1, 2], then [1, 2], then [2, 3]

  var waiting: List<Int> = [1, 1]
  sorted.add_alike_from(edit sides, edit waiting, by_fit, side => side)
  Console.print("{sorted.order}")  // [1, 3, 6, 7, 0, 2, 5, 4]
}
```

A kind is any value that can be copied and be a Map's key, such as a tuple of a box's sides.

- Kinds are taken on trust. If you give one kind to items that aren't alike, the later ones stand as the first does, and you can get a wrong result with no warning.
- Alike items have to stay alike, so nothing that's added later may tell them apart. Give every call the same `kind_of`.
- For an item that isn't alike to any, `kind_of` may return `none`. Do that for equal items, since no item can be both equal to one and alike to another. Saying both fails with `Inconsistent`, where sharing a kind counts as the answer `:incomparable`.
- `add` and `add_from` work on such a result too. But they aren't told the new items' kinds, so each costs as much as a different item.

## Bringing urgent items forward
`order_with_urgent` takes positions, most urgent first, and returns a new list of every position. It leaves the result as it is, and remembers nothing.

- Whatever is less than an urgent item comes forward with it, even a less urgent one.
- Each named item comes as early as it can without delaying a more urgent one. In the first example, naming the 12 and then the 6 gives 2, 3, 6, 4, 12, 9.
- The items that aren't brought forward follow, as they are in `order`. Unnamed items that do come forward keep that sequence too, except where an urgent item needs some of them sooner.
- Naming an item doesn't name those equal to it, so it passes them.
- A position that's named twice counts where it's first named.

## Adding and removing
Give each call the list that the result is for, and give an addition the comparison that it was sorted by. A list of the wrong length panics, but **a list that you've rearranged or edited yourself can't be noticed.** Afterwards every call speaks of the current list, and a copy of the result from before still answers for the list as it was.

A removal takes positions as they are before the call, in any order, and one that's named twice counts once. The remaining items close up, and what was learned through a removed item stays known.

An addition puts the new items at the end of the list. If it fails, the result and the list are as they were, that call's answers are forgotten, and any `Inconsistent` names positions in the lengthened list. `add` then drops the items that it was given. The other two leave them in `waiting`, which they only empty if they succeed:

```stet
import local/poset { Comparison }

unique type Parcel { number: Int }
data Unweighed {}

fn by_number(a: Parcel, b: Parcel) -> Comparison {
  if a.number == 7 { fail Unweighed {} }
  Comparison.of(a.number <= b.number, a.number >= b.number)
}

fn main() {
  var parcels: List<Parcel> = [Parcel { number: 2 }]
  var sorted = poset.sort(parcels, by_number)

  var waiting: List<Parcel> = [Parcel { number: 4 }, Parcel { number: 7 }]
  sorted.add_from(edit parcels, edit waiting, by_number) catch _ {
    Console.print("{waiting.map(parcel => parcel.number)}")  // [4, 7]
  }
}
```

## Cost
These figures are from bench/main.stet, for 10,000 items, which have about 50 million pairs.

| Items | Comparisons | `sort` | `cover()` |
|-|-:|-:|-:|
| A total order | 119,040 | 0.8 s | under 0.1 s |
| Random rectangles | 708,977 | 1.0 s | 0.3 s |
| Random boxes | 1,540,116 | 1.2 s | 0.1 s |
| Boxes of 27 sizes, with those of one size called equal | 78,256 | under 0.1 s | under 0.1 s |
| Two wide layers | 28,369,928 | 3.1 s | under 0.1 s |
| All incomparable | 49,995,000 | 0.7 s | under 0.1 s |

**The package suits up to some tens of thousands of different items,** since it keeps a table of every two. Memory grows with their square, to about 40 MB for 10,000 and 700 MB for 40,000. Time grows with their square too, and nearer their cube if most pairs have to be compared: two wide layers of 40,000 items take about three minutes.

**The input's order matters.** A binary tree of 10,000 items takes about 430,000 comparisons from the root down, 2.4 million if it's shuffled, and 44 million from the leaves up. Even input that's already in order can have every pair compared. A main line with a dead end at each step does, and takes 12.7 million comparisons when its 10,000 items are reversed.

**Repeats are only cheap if they're called equal, or said to be alike.** There can then be millions, since they share a row of the table. Where boxes of one size are incomparable, `sort` takes 750 million comparisons and over two minutes for 40,500 boxes of 27 sizes. `sort_alike` takes 349 comparisons, and about 10 ms with `cover()`, or under a second for two million boxes. Sorting takes time in proportion to all the items times the different ones, which is up to about 4 s for a million repeats of 1,000 items. If they're alike, `cover()` takes about 2 s more, and `add_alike_from` works out the kind of every item again.

**A checked sort compares every pair, even of equal items.** That takes 0.5 to 2 s for any row of the table. Its time is nearer the cube of the items if each answer settles few of those still to come: a total order that's already sorted takes about 6 s for 10,000 items, and 50 s for 20,000.

**Neighbors and urgent orders are worked out on each call.** An item's neighbors take time for each different item, and for each neighbor that's listed. An urgent order takes time in proportion to all the items times the different ones that are named. Naming 100 of the 10,000 items takes about 1 to 3 ms, and naming them all under 0.5 s. Among a million repeats of 1,000 items, naming 100 takes about 0.6 s, and naming them all about 13 s.

**Make several changes in one call where you can,** since most of a change's time goes on working out `order` again. A change also builds a new table before it drops the old one, so it needs two to three times the memory of a sort: up to about 100 MB for 10,000 boxes, and 1.2 GB for 40,000. A change to the 10,000 items takes this much:

| Items | Add one | Add 100 | Remove one | Remove 100 |
|-|-:|-:|-:|-:|
| A total order | 14 comparisons, 0.23 s | 1,340 comparisons, 0.25 s | 0.20 s | 0.22 s |
| Random rectangles | 91 comparisons, 0.18 s | 8,760 comparisons, 0.22 s | 0.19 s | 0.19 s |
| Random boxes | 184 comparisons, 0.12 s | 20,554 comparisons, 0.16 s | 0.13 s | 0.14 s |
| Two wide layers | 5,015 comparisons, 0.08 s | 569,201 comparisons, 0.20 s | 0.12 s | 0.13 s |
| All incomparable | 10,000 comparisons, under 0.01 s | 1,004,950 comparisons, 0.02 s | 0.06 s | 0.06 s |

Among boxes of only a few sizes, changing one takes a larger share of a sort's time: about a third, with sides from 1 to 3. Among 100 boxes, adding one and removing one takes about 0.05 ms and 35 comparisons.

## What's proved
Suppose that your comparison is consistent and depends only on its two items, and that any kinds depend only on their items and keep to the rules above. Then:
- No sort or addition fails. After any changes, `compare` gives your comparison's answer for every two items, including those that were skipped.
- No item comes before one that your comparison calls less.
- The order, the layers and the neighbors are exactly those of a fresh `sort` of the current list, and the chains and the incomparable items are as many. Alike items never share a chain.

The rest holds with any comparison. This is proved of what every sort and addition asks:
- No pair is compared twice, either way round. The first argument is always the later item of the input, and in an addition it's always a new one.
- Except in `sort_checked`, no pair is compared that the earlier answers settle. For an addition, that counts its own answers and how the items already in the list stand.
- If it succeeds, the comparison never failed, and the result agrees with every answer. If `sort_checked` succeeds, it has compared every pair, and no item comes before one that those answers call less.

This is proved of a change:
- An addition that succeeds puts the items at the end of the list, in the order given. One that fails leaves the result, the list and any waiting items exactly as they were.
- A removal leaves just the items whose positions weren't named, in their sequence.
- The items that were there before, and remain, stand to one another as they did. Adding or removing nothing changes nothing.

This is proved of a result, changed or not, where "less" and "equal" are what its `compare` says:
- The order, the layers, the neighbors and the cover are as the table above describes them. The order, the layers and the chains each have every item once.
- No layer is empty, and each is in the input's order.
- The incomparable items are one from each chain, in the chains' order. No other chains are fewer, and no other such set is larger.
- Equal items share a layer, a chain and their neighbors, and aren't each other's neighbors. They keep the input's order, in the order and in their chain, and only the first of them can be in the incomparable set.
- An urgent order has every item once, and none before one that's less than it. Within that rule, each named item is as early as it can be without moving a more urgent one, and the others then pick their places in the order's sequence. Those that aren't brought forward come last, and naming nothing gives the order.

No call panics or hangs, whatever the kinds are and whatever the comparison answers, so long as the positions are items' and the list has the right length. `remove` and `order_with_urgent` never return if a position isn't an item's. The compiler sees to it that neither compares anything, and that `order_with_urgent` only reads the result.

### Where the proofs stop
- Sorting, adding and removing are proved for the item types, comparisons and kinds that this project passes them, and not for yours. One of those comparisons looks up its answers and failures in a table that can hold anything (proved.stet), and that's the one for which they're proved not to panic or hang. No pair is asked twice, so such a table can stand in for any comparison, even one that keeps state or asks a person. That last step is reasoning, and the prover doesn't check it.
- Your comparison or `kind_of` can still panic or hang by itself, and memory can run out. So could the stack, though the one recursion halves a list at each level.
- That a call ends says nothing of how long it takes.
- The rules about what's asked are proved of one internal function, `ask`, which is proved to be the only way to the comparison. That each of its answers is the comparison's own, for those two items in that order, is only proved for a call that succeeds.
- Changes are proved one call at a time, and each call leaves what the next one needs. proved.stet joins them up for a sort, a removal and an addition in a row, with kinds and without. The exception is `add_from`, and `add` which only calls it, on a result with kinds. Its answers are proved right, but adding again after it is only tested.
- The claims of Stet's `bitset` package and standard library are assumed.

`stet add` still reports 88 unproved guards, 3 calls of `panic` and 5 loops that may not terminate, since it doesn't look at claims. Two of the panics are for a position that isn't an item's. The claims rule out the rest, and the guards stay in the program as checks.

Run `stet prove deps` in your project to prove this package's claims again there. For your own claims, terms.stet says which terms to use, and test/importer_claims.sh has examples.

## What's only tested
- A sort or an addition fails with `Inconsistent` at the first answer that contradicts the earlier ones, and at no other. A plain model checks each question, for up to 80 items. For `sort_checked` that's up to 70, and every table of answers about four. With kinds, it's only tested that calling an item both equal and alike fails.
- A sort or an addition stops at the comparison's first failure, and fails with it.
- An addition asks nothing that's settled, even when the answers about removed items are counted too. It asks just what a fresh sort would ask about the new items, so sorting part of a list and adding the rest takes the same comparisons as sorting it whole.
- `sort_checked` picks the very chains that `sort` does.
- An item costs no comparison if there's an earlier one of its kind, and the others cost just what they would without it. Urgent orders are the same with kinds as without.
- The comparisons have limits for a few shapes of order, and for 5,000 boxes. 40,500 alike boxes of 27 sizes take under a million, and under a second with their chains.
- Three million items that are each equal to one of up to four have a limit on their time, even when all of them are named as urgent. So do two million alike boxes.
- Among 10,000 boxes that are nearly all different, changing one or bringing 100 forward takes under a quarter of a sort's time, and changing 100 takes under half. Time, memory and comparisons don't creep up over 100,000 rounds of adding and removing.
- Asking about a position past the last item panics, and so does a list of the wrong length. That's checked on every call.
- Another project can add the package, get the output that the examples above show, and prove claims that rest on the package's.
