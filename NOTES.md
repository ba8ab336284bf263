# Notes

## Open questions about the spec
None.

## Rules that must always hold
1. A total is called fillable exactly when some packs add up to it.
2. Every fillable total gets a packing, and it adds up to exactly the total that I asked for.
3. Sets with the same totals report the same essential sizes, and dropping the redundant sizes loses no total.
4. When my sizes share a factor, I'm told that the gaps never end, and what the factor is. Otherwise the largest gap can't be filled, and everything above it can.
5. The nearest totals can be filled, and nothing nearer can.
6. A sum, an intersection or a scaled set has just the totals that it should, and a comparison goes by the totals alone.
7. I get a set, whose answers are right whatever the limit, or else a refusal with a true reason: a negative size or scale, more remainders than `max_remainders`, or numbers that don't fit in an Int. A set that's over the limit is refused before it's built. The limit is 10,000,000 unless given, and only by raising it do I risk running out of memory. It never refuses to make the set with no packs, add it or intersect with it, and scaling adds no remainders.
8. Listing gaps gives just the gaps in my range, in order. It's refused only when there are some, and more than `max_gaps`, which is 10,000,000 unless given. The refusal names that limit, and comes before the list is built.
9. The time to list gaps goes by the set's remainders and the gaps listed, however wide the range, so by default it's seconds at most. A narrow range doesn't wait for all the remainders.
10. A packing from a shelf has the total and cost that it states, is never short or beyond my allowance, and never exceeds the stock. What's packed and what's left add up to what was there.
11. However the stock is mixed, an order that isn't refused gets the best qualifying packing, or the true nearest totals if nothing qualifies. The best has the lowest cost, then the smallest total, then the fewest packs, then the most packs from the line with the largest size, then from the next, and so on. Among lines of one size, the earlier comes first. Totals beyond the largest Int never count.
12. A shelf is only refused for a negative size, price or stock. An order is only refused for being negative, for a negative allowance, for work beyond the call's limit, or because its best packing's cost doesn't fit in an Int, in that order. The reason that I'm given is true.
13. An order whose work exceeds the limit is refused before memory is taken, and one within the default of 10,000,000 takes seconds at most, however large the stocks or the allowance. If any usable line is unlimited, an order's span is at most the square of the largest size, plus all that the limited lines hold. An order of 0, or of more than the whole shelf holds, is answered whatever the limit.
14. A figure that I'm quoted is the lowest cost at which the stock fills exactly that total. It's what I pay when that total is then packed, with no allowance, from the same shelf, and it's an Int, as a packing's cost is. I'm told that a total is too dear only when that cost doesn't fit, and I can tell that apart from there being no total above. The nearest totals and the other quote stand.

## Other rules
- What a whole shelf holds is counted exactly, even beyond the largest Int. So two packs of 2^62 hold more than any order, and the limit applies to every positive order from them.
