# poset

Sorts items that can't all be compared, such as boxes that fit inside one another or sets that contain one another. An ordinary sort quietly scrambles those. You pass the items and a comparison that answers `:less`, `:greater`, `:equal` or `:incomparable`, and get an order, layers, each item's neighbors, the fewest chains and a largest set of mutually incomparable items.

Add this folder to your project with `stet add DIR local/poset`, and then:

```stet
import local/poset { Comparison }

// One positive number is less than another if it divides it.
fn by_divisibility(a: Int, b: Int) -> Comparison { Comparison.of(b % a == 0, a % b == 0) }

fn main() {
  numbers = [12, 2, 9, 3, 4, 6]
  sorted = poset.sort(numbers, by_divisibility)

  // Results are positions in `numbers`.
  Console.print("{sorted.order.map(at => numbers[at])}")          // [2, 3, 9, 4, 6, 12]
  Console.print("{sorted.just_below(0).map(at => numbers[at])}")  // [4, 6]

  cover = sorted.cover()
  for chain in cover.chains { Console.print("{chain.map(at => numbers[at])}") }
  // [2, 4], then [3, 6, 12], then [9]
  Console.print("{cover.incomparable.map(at => numbers[at])}")  // [4, 6, 9]
}
```

demo/main.stet is a longer example, which packs boxes.

| Call | What it gives |
|-|-|
| `poset.sort(items, compare)` | A `Poset`. It makes all the comparisons, and the calls below make none. |
| `Comparison.of(is_at_most, is_at_least)` | A comparison's answer, from a test such as "fits inside" tried both ways. |
| `order` | Every item, with none before one that's less than it. Each place goes to the earliest item of the input that can have it. |
| `layers()` | The items with nothing less than them, then those with only these below, and so on. |
| `just_above(item)`, `just_below(item)` | The greater or lesser items with nothing in between. |
| `cover()` | The fewest ascending `chains` that hold everything, and as many mutually `incomparable` items. |
| `compare(a, b)` | How two items stand, whether that was asked or inferred. |
| `size()` | The number of items. |

A comparison is *consistent* if it always answers, swapping its arguments swaps less with greater, and whenever a is at most b and b is at most c, a is at most c. It may fail, and `sort` then fails with that failure. If an answer contradicts earlier ones, `sort` fails with `Inconsistent`. It can't notice a contradiction in a pair that it skipped, so it isn't a way to check a comparison.

## Cost
Comparisons are skipped whenever the earlier answers settle them. These are for 10,000 items, which have about 50 million pairs, from bench/main.stet:

| Items | Comparisons | `sort` | `cover()` |
|-|-:|-:|-:|
| A total order | 119,040 | 0.8 s | under 0.1 s |
| Random rectangles | 708,977 | 1.0 s | 0.3 s |
| Random boxes | 1,540,116 | 1.2 s | 0.1 s |
| Only 27 different boxes | 78,256 | under 0.1 s | under 0.1 s |
| Two wide layers | 28,369,928 | 3.1 s | under 0.1 s |
| All incomparable | 49,995,000 | 0.7 s | under 0.1 s |

Items are placed one at a time, so the count also depends on the input's order. A binary tree of 10,000 items takes about 430,000 comparisons from the root down, 2.4 million if it's shuffled, and 44 million from the leaves up.

It keeps a table of every two different items, so it suits up to some tens of thousands of those. Memory grows with their square, to about 40 MB for 10,000 and 700 MB for 40,000. Time grows with their square too, and nearer their cube if most pairs have to be compared: two wide layers of 40,000 items take about three minutes.

Equal items share a row of that table, so there can be millions of them. `sort` then takes time in proportion to all the items times the different ones: a million items of 1,000 kinds take about 4 s. Asking for an item's neighbors takes time for each different item, and for each neighbor that it lists.

## What's proved
With a consistent comparison that depends only on its two items:
- `sort` doesn't fail, and `compare` gives that comparison's answer for every two items, including those that were skipped.
- No item comes before one that the comparison calls less.

With any comparison, about what's asked:
- No pair is compared twice, either way round. The first argument is always the later item of the input, so no item is compared with itself.
- No pair is compared that the earlier answers settle. Before each question, there are two consistent orders that give every answer so far and differ on that pair.
- If `sort` returns a result, the comparison never failed, and the result agrees with every answer that it gave.

With any comparison, about the result, where "less" and "equal" are what its `compare` says:
- The order has every item once, and each place goes to the earliest item with nothing less than it left to place.
- The layers have every item once. None is empty, and each is in the input's order. Whatever is less than an item is in a lower layer, and above the first layer, each item has something less in the layer just below.
- An item's neighbors are exactly those with nothing in between.
- The chains have every item once, and each ascends. The incomparable items are mutually incomparable, and are one from each chain, in the chains' order. No other chains are fewer, and no other such set is larger.
- Equal items share a layer, a chain and their neighbors, and aren't each other's neighbors. They keep the input's order, in the order and in their chain, and only the first of them can be in the incomparable set.

And nothing panics or hangs: not `sort`, whatever the comparison answers and whenever it fails, nor any call on the result that's given an item's position.

### Where the proofs stop
- `sort` is generic, so its proofs are checked for the comparisons that this project passes it. One of those is an arbitrary table of answers and failures (proved.stet), and that's the one for which it's proved not to panic or hang. No pair is asked twice, so any comparison's answers fit such a table.
- Your comparison can still panic or hang by itself, and memory can run out. So could the stack, though the one recursion halves a list at each level.
- That a call ends says nothing of how long it takes.
- The claims about what's asked are on one private function, `ask`. A rule in proved.stet shows that the comparison is only called there, once for each call, and `sort` claims that each answer from there is the comparison's own, for those two items in that order. That last claim is about the calls of `sort` that return a result.
- The claims of Stet's `bitset` package and standard library are assumed.

`stet add` still reports 45 unproved guards and 4 loops that may not terminate, since it doesn't look at claims. Those are the ones that the claims rule out, and the guards stay in the program as checks. `stet prove deps` proves all of the claims in your project, and test/importer_claims.sh shows how to rely on them in your own.

## What's only tested
- That `sort` fails with `Inconsistent` just when an answer contradicts the earlier ones, and names that answer. Every question is checked against a plain model, for up to 80 items.
- That `sort` stops at the comparison's first failure, and fails with it.
- How few comparisons it takes, beyond asking nothing that's settled. There are limits for a few shapes of order, and for 5,000 boxes.
- That repeats stay cheap. Three million items of up to four kinds have a limit on their time.
- That a position past the last item panics. That's checked at run time on every call.
- That another project can add the package, get the output that the example above shows, and prove claims that rest on the package's.
