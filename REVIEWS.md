# Reviews

## 2027-01-09, at 4d4347a
No bug found.

### What was tried
All from a separate project that added the package.
- 36,000 random additions and removals, on lists of up to 974 items with many ties, and 5,407 of the additions made to fail partway. After each, `compare`, `order`, `layers`, `cover`, some neighbors and some urgent orders were checked against plain models. Each addition that succeeded asked just what a fresh sort would, and never a pair twice.
- 13 shapes of 8,000 to 10,000 items, such as grids, fences, intervals, divisors and full layers, each as given, reversed and shuffled. No call took over 5 s. Also 40,000 boxes, a million items of 1,000 kinds with all named as urgent, and one position named three million times. The costs are in line with README.md's.
- Texts, borrowed strings, `unique` items and NaNs. A comparison that prints, and one that sorts. Adding a list to itself, removing everything, and asking a copy from before. Positions and lists that should panic, which did.
- README.md's example as a release, an importer's proof with a comparison that has effects, and an importer that's built as a C library.

### Gaps, for the owner to decide
None breaks a rule, but each could hurt a user.
1. **A comparison that only knows direct prerequisites can give a wrong work list, with no warning.** Sort the jobs docs, build, test, fetch, where build and docs need fetch, and test needs build. Call one job less than another just if the other needs it directly. The order is build, test, fetch, docs, so build comes before fetch. That comparison isn't consistent, since it doesn't put fetch below test, but it's an easy one to write for a list of jobs. Of 3,000 random sets of five jobs, 1,227 failed with `Inconsistent`, and 87 came back with a job before one that it needs. A tolerance does the same: if numbers within 1 are equal, 10, 11, 12, 9 sorts to 10, 11, 9, 12. Should there be a way to check a comparison, or to sort by direct prerequisites?
2. **A list that the caller has rearranged gives wrong answers, with no warning.** Sort 4, 2 by divisibility, put the list itself in ascending order, and add 8. The order reads 4, 2, 8. README.md says that this can't be noticed.
3. **An addition that fails drops the items that it was given.** That only matters for `unique` items, of which the caller can't keep a copy. Add two, with a comparison that fails on the second, and neither is in the list or comes back with the failure. README.md doesn't say so.
4. **Two ordinary ways of calling it are costly,** as README.md warns. Adding 3,000 boxes one at a time took 10 s, and sorting them at once took 0.1 s. A binary tree of 10,000 items took 44 million comparisons from the leaves up, and 425,000 from the root down.
