# Notes

## Open questions about the spec
- **What does it mean to add two sets?** We take every sum of a total from each, which is the same as pooling their packs. Scaling multiplies every total, and so every pack size.
- **Which packing is wanted when there are several?** The spec asks for any. We take as many of the largest essential size as we can, then of the next, and so on. That isn't always the fewest packs, and it never uses a redundant size.

## Rules that must always hold
1. A total is called fillable exactly when some packs add up to it.
2. Every fillable total gets a packing, and it adds up to exactly the total that I asked for.
3. Sets with the same totals report the same essential sizes, and dropping the redundant sizes loses no total.
4. When my sizes share a factor, I'm told that the gaps never end, and what the factor is. Otherwise the largest gap can't be filled, and everything above it can.
5. The nearest totals can be filled, and nothing nearer can.
6. A sum, an intersection or a scaled set has just the totals that it should, and a comparison goes by the totals alone.
7. Numbers that are too large get a refusal, and never a wrong answer.
8. A set is only refused for a negative size or scale, for needing more than `max_remainders`, or for not fitting in an Int, and the refusal gives a true reason.
9. A set that needs more than `max_remainders` is refused before it's built. The set with no packs needs no work, so `max_remainders` never refuses to make it, add it or intersect with it.
