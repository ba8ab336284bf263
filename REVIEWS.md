# Reviews

## 2027-01-08, at 538c466
No bug found.

### What I tried
All of it went through a built program in a separate project, which added the package as a user would.
- 20,000 random shelves, with three orders in turn from each, against an independent model in unbounded numbers. They had ties, repeated sizes, empty lines, mixed stock, low limits, and sizes, prices and allowances up to the largest Int. Every packing, shelf left, quote and refusal agreed.
- 24,000 random sets, sums, intersections and scalings, with every query, against another such model. They included sets that only just fit or don't, and totals at both ends of an Int. All agreed.
- Orders and sets at the default limits, a million lines, a million redundant sizes, and thousands of tied lines. No order took a second, and time and memory were near README.md's figures.
- README.md's three examples pass. A caller can't forge or edit a shelf or a set.

### For the owner to decide
README.md or NOTES.md allows each of these, so none counts as a bug, but each could hurt a user.
1. **A quoted total can be refused when it's ordered.** With one pack of 1 at 1, and one of 3,000,000 at 5, an order of 5 is quoted 3,000,000 for 5. Ordering that from the same shelf fails with `:too_much_work`. With unlimited packs of 2 at the largest Int, an order of 3 is quoted 4, which fails with `:cost_too_large`. Should a quote say that it can't be packed as it stands?
2. **Easy orders can be refused for their work.** Unlimited sizes of 250, 500 and 1,000 pack 10^9 at once, but with a stock of 5 on the last, that order is refused. So is an order of 3 from unlimited packs of 1, if the shelf also has one pack of 5,000,000. A higher `max_work` is the way round, at a cost in memory. Should such shelves be cheap too?
3. **`gaps_between` can take all the memory.** For sizes of 6, 9 and 20, `gaps_between(1, Int.max_value())` gives the 22 gaps at once. For 6 and 9, the same call had taken 2.5 GB when I stopped it after 3 s. A caller who passes on a user's sizes gets no refusal. Should it have a limit, as the calls that make sets do?
4. **Small sizes can take minutes within the default limit.** Intersecting [2000, 2001] with [2002, 2003] took 149 s. `Totals.of` took 33 s for all the sizes from 100,000 to 199,999. Should the default limit bound a set's time, as it does an order's?

## 2027-01-08, at e874b8c
No bug found. The code is the same as in the review above, so I looked where that one didn't.

### What I tried
All of it went through callers in separate projects, which added the package as a user would.
- 15,757 sums, intersections and scalings in chains, each fed by earlier results, against a model in bits. Essential sizes, gaps and comparisons agreed, and each result equaled the set made afresh from its sizes.
- 300 shelves sold down to nothing, in 8,162 orders, taking up a quote whenever nothing qualified. Every packing, quote and stock left agreed with an independent model. So did 1,000 tasks that asked one shelf.
- The sorts that the proofs take on trust: shelves of 15 to 300,000 mostly tied lines, with sizes of up to 60 bits. Those of up to 2,049 lines came sorted, reversed or shuffled. Ties and picks were always in the right order.
- Orders on both sides of the point where a vast order's packs are set aside, for two neighboring sizes up to 2,235 and 2,236, of equal or nearly equal value. All matched a formula.
- 54,000 calls with numbers near 2^31, 2^53 and 2^63, in native, `--dev`, JavaScript and WebAssembly builds. All four printed the same.
- Times for 300,000 multiples of 2^32, lopsided intersections, five million lines of one pack each, and a set of 167,833 essential sizes combined with itself. They were in line with README.md.
- `stet release` passes on a copy, and so does `stet prove deps` in a project that adds the package.

### For the owner to decide
README.md or NOTES.md allows each of these, so none counts as a bug.
1. **With `no_limit`, an intersection can hang where you'd expect it to run out of memory.** Intersecting [10,000,000, 10,000,001] with [9,999,998, 9,999,999] is refused in 0.1 s by default, and in 9 s at a limit of 10^9. With `no_limit`, I stopped it after 120 s. Its smallest total is about 3.3 × 10^13, so at that rate it would search for over three days, for a table that can't fit. Should it give up sooner, or should README.md's warning about raising the limit name this too?
2. **`gaps_between` can take minutes even when its answer is small.** For [10,000,000, 10,000,001], `gaps_between(10^14 - 10^9, Int.max_value())` took 9 s to list 4,950 gaps. From 10^14 - 10^10, it took 94 s for 499,500. Someone who wants a set's last gaps would meet this. Should its time go by the gaps that it finds, and not by the range?
3. **A quote and the price that's paid are written differently in JSON.** With packs of 6 at 4,000, `json.encode` gives the string `"4000"` for the `below_cost` of an order of 7, and the number `4000` for the `cost` of an order of 6. A JavaScript client that adds postage to the quote would join two strings. A quote has no `with_commas` either. Both come with the i128 in NOTES.md's open question, so that choice affects ordinary prices too. Is it worth it?

The ticket at 6e0e680 already answers questions 3 and 4 of the review above: `gaps_between` stays as it is, and sets with very many essential sizes may be slow. The first may settle my question 2 as well.
