# Reviews

## 2027-01-09, at 4d4347a
No bug found.

### What was tried
All from a separate project that added the package.
- 36,000 random additions and removals, on lists of up to 974 items with many ties, and 5,407 of the additions made to fail partway. After each, `compare`, `order`, `layers`, `cover`, some neighbors and some urgent orders were checked against plain models. Each addition that succeeded asked just what a fresh sort would, and never a pair twice.
- 13 shapes of 8,000 to 10,000 items, such as grids, fences, intervals, divisors and full layers, each as given, reversed and shuffled. No call took over 5 s. Also 40,000 boxes, a million items of 1,000 kinds with all named as urgent, and one position named three million times. The costs are in line with README.md's.
- Texts, borrowed strings, `unique` items and NaNs. A comparison that prints, and one that sorts. Adding a list to itself, removing everything, and asking a copy from before. Positions and lists that should panic, which did.
- README.md's example as a release, an importer's proof with a comparison that has effects, and an importer that's built as a C library.

### Gaps, for the owner to decide
None breaks a rule, but each could hurt a user.
1. **A comparison that only knows direct prerequisites can give a wrong work list, with no warning.** Sort the jobs docs, build, test, fetch, where build and docs need fetch, and test needs build. Call one job less than another just if the other needs it directly. The order is build, test, fetch, docs, so build comes before fetch. That comparison isn't consistent, since it doesn't put fetch below test, but it's an easy one to write for a list of jobs. Of 3,000 random sets of five jobs, 1,227 failed with `Inconsistent`, and 87 came back with a job before one that it needs. A tolerance does the same: if numbers within 1 are equal, 10, 11, 12, 9 sorts to 10, 11, 9, 12. Should there be a way to check a comparison, or to sort by direct prerequisites?
2. **A list that the caller has rearranged gives wrong answers, with no warning.** Sort 4, 2 by divisibility, put the list itself in ascending order, and add 8. The order reads 4, 2, 8. README.md says that this can't be noticed.
3. **An addition that fails drops the items that it was given.** That only matters for `unique` items, of which the caller can't keep a copy. Add two, with a comparison that fails on the second, and neither is in the list or comes back with the failure. README.md doesn't say so.
4. **Two ordinary ways of calling it are costly,** as README.md warns. Adding 3,000 boxes one at a time took 10 s, and sorting them at once took 0.1 s. A binary tree of 10,000 items took 44 million comparisons from the leaves up, and 425,000 from the root down.

## 2027-01-09, a second review, at 76d70a3
No bug found. This one looked where the first didn't, and left "What's proved" alone.

### What was tried
All from a separate project that added the package.
- Every sequence of answers that a comparison can give about six items. The 209,527 consistent ones each gave the right standings, the 222,396 contradictions were each reported at the right answer, and no settled pair was asked.
- Every order of five items with every list of different urgent ones (2.3 million), against a search of all valid orders. Every order of six items with every subset removed and added back (13 million), against a fresh sort.
- The quarter and the half of rules 14 and 16 in NOTES.md, on 10,000 boxes with sides from 1 to 3 up to 1 to 2^30. They were random, ascending or descending, and compared with `<=` or, for sides up to 1,000, with the demo's `<`. See gaps 5 and 8.
- Nine shapes of 10,000 items meant to slow the chains or the search, such as zigzags, crowns, staircases and combs, and 200,000 items of 10,000 kinds. Each was given three ways, and then cut to 100 items and changed 1,000 times. No sort took over 14 s, no `cover()` over 0.4 s, and the large start left no cost behind.
- A comparison that waits and runs out of time during `add`, and one with two types of failure. Tasks that add to one shared result, or read one at once. A result's own lists as the positions to remove.
- `stet prove deps`, `stet publish`, and an importer's claims about texts. All passed, but `publish` says that importers will have to prove the claims again, since some `proved require` lines in chains.stet and urgency.stet use the proofs folder. An importer can prove that `names[at]` is safe for each `at` in `order` by `claim never panics`, but `must only panic explicitly` leaves that guard unproved.

JavaScript and Wasm builds weren't tried.

### More gaps, for the owner to decide
Gaps 1 to 4 are still open.

5. **Many boxes of a few sizes take minutes under the demo's comparison.** Sort 40,000 random boxes with sides from 1 to 3, using `by_fit` from demo/main.stet. That took 732 million comparisons and 162 s, and 10,000 took 46 million and 3 s. README.md's row for "Only 27 different boxes" says 78,256 and under 0.1 s, but that's for a comparison that calls boxes of one size equal, and the demo's calls them incomparable. Calling them equal takes 8 ms, but then they share a chain, so there are 19 boxes to carry where the right answer is 28,296. README.md does warn of minutes when most pairs have to be compared. Should there be a way to say that items are alike, but can't hold one another?
6. **A result can't be saved.** A record that holds a `Poset` can't be `Json` or `Bytes`, and only `sort` makes one. So after a restart every comparison is made again, unless the caller has kept the answers. That matters where a comparison is a measurement or a person's judgment, which is what adding was asked for. README.md doesn't say so.
7. **Input that's already in order can have every pair compared.** Take the numbers from 0 to 9,999, where an even number is less than every larger number, and no odd one is less than anything. That's a main line with a dead end at each step, like a history of versions. Sorting it asked about all 49,995,000 pairs, even among the 5,000 that form one chain. Reversed, it took 12.7 million. No pair was settled when it was asked, so no rule is broken. But README.md's tree suggests that starting from the root is the cheap way, and here it's the dear one.
8. **With few different boxes, changing one takes over a quarter of a sort's time.** Among 10,000 random boxes with sides from 1 to 3 or 1 to 5, it took 27% to 45%. Those sorts take under 10 ms, so this is unlikely to hurt. With sides up to 10, 20 or 30 it took as much as 34%, and from 50 on at most 21%. Does "random boxes" in rule 14 mean boxes that are nearly all different?

## What became of the gaps
`sort_checked` answers gap 1, `add_from` gap 3 and `sort_alike` gap 5. Gaps 2, 4, 6, 7 and 8 remain as limits, which README.md gives.
