# Notes

## Open questions about the spec
- **What does it mean to add two sets?** We take every sum of a total from each, which is the same as pooling their packs. Scaling multiplies every total, and so every pack size.
- **Which packing is wanted when there are several?** The spec asks for any. We take as many of the largest essential size as we can, then of the next, and so on. That isn't always the fewest packs, and it never uses a redundant size, so sizes of 1, 5, 10 and 25 pack 100 as a hundred ones. To use every size, a set would have to remember the sizes that it was given.
- **Should `max_remainders` have a default?** It has none, so sizes in the billions can stop the caller's program for lack of memory. That includes some that should get `:too_large`, such as 1,000,000,000,000 with 1,999,999,999,989, 1,999,999,999,995 and 1,999,999,999,997. A default would turn these into refusals, but would also refuse large sets that work today.
- **Is it acceptable for sets with very many essential sizes to be slow?** Every set lists them as it's made, so intersecting [2000, 2001] with [2002, 2003] takes minutes. Listing them only when asked would make that quick, but `essential_sizes` would become a call, and the first packing would pay instead. Adding a slightly smaller size to such a set is slow too.
- **Which reason should an intersection give if it's over the limit and its smallest size doesn't fit in an Int?** Both are true, and we give whichever we find first. The other calls always name the limit. Doing so here would take a search in wider numbers.

## Rules that must always hold
1. A total is called fillable exactly when some packs add up to it.
2. Every fillable total gets a packing, and it adds up to exactly the total that I asked for.
3. Sets with the same totals report the same essential sizes, and dropping the redundant sizes loses no total.
4. When my sizes share a factor, I'm told that the gaps never end, and what the factor is. Otherwise the largest gap can't be filled, and everything above it can.
5. The nearest totals can be filled, and nothing nearer can.
6. A sum, an intersection or a scaled set has just the totals that it should, and a comparison goes by the totals alone.
7. Numbers that are too large never get a wrong answer. They get a refusal, unless memory runs out first (see the question on `max_remainders`).
8. A set is only refused for a negative size or scale, for needing more than `max_remainders`, or for not fitting in an Int, and the refusal gives a true reason.
9. A set that needs more than `max_remainders` is refused before it's built. The set with no packs needs no work, so `max_remainders` never refuses to make it, add it or intersect with it.
