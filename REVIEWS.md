# Reviews

## 2027-01-08, at 538c466
No bug found.

### What I tried
All of it went through a built program in a separate project, which added the package as a user would.
- 20,000 random shelves, with three orders in turn from each, against an independent model in unbounded numbers. They had ties, repeated sizes, empty lines, mixed stock, low limits, and sizes, prices and allowances up to the largest Int. Every packing, shelf left, quote and refusal agreed.
- 24,000 random sets, sums, intersections and scalings, with every query, against another such model. They included sets that only just fit or don't, and totals at both ends of an Int. All agreed.
- Orders and sets at the default limits, a million lines, a million redundant sizes, and thousands of tied lines. No order took a second, and time and memory were near README.md's figures.
- README.md's three examples pass. A caller can't forge or edit a shelf or a set.

### For the owner to decide
README.md or NOTES.md allows each of these, so none counts as a bug, but each could hurt a user.
1. **A quoted total can be refused when it's ordered.** With one pack of 1 at 1, and one of 3,000,000 at 5, an order of 5 is quoted 3,000,000 for 5. Ordering that from the same shelf fails with `:too_much_work`. With unlimited packs of 2 at the largest Int, an order of 3 is quoted 4, which fails with `:cost_too_large`. Should a quote say that it can't be packed as it stands?
2. **Easy orders can be refused for their work.** Unlimited sizes of 250, 500 and 1,000 pack 10^9 at once, but with a stock of 5 on the last, that order is refused. So is an order of 3 from unlimited packs of 1, if the shelf also has one pack of 5,000,000. A higher `max_work` is the way round, at a cost in memory. Should such shelves be cheap too?
3. **`gaps_between` can take all the memory.** For sizes of 6, 9 and 20, `gaps_between(1, Int.max_value())` gives the 22 gaps at once. For 6 and 9, the same call had taken 2.5 GB when I stopped it after 3 s. A caller who passes on a user's sizes gets no refusal. Should it have a limit, as the calls that make sets do?
4. **Small sizes can take minutes within the default limit.** Intersecting [2000, 2001] with [2002, 2003] took 149 s. `Totals.of` took 33 s for all the sizes from 100,000 to 199,999. Should the default limit bound a set's time, as it does an order's?
