# Notes

## Open questions about the spec
None.

## Rules that must always hold
1. A total is called fillable exactly when some packs add up to it.
2. Every fillable total gets a packing, and it adds up to exactly the total that I asked for.
3. Sets with the same totals report the same essential sizes, and dropping the redundant sizes loses no total.
4. When my sizes share a factor, I'm told that the gaps never end, and what the factor is. Otherwise the largest gap can't be filled, and everything above it can.
5. The nearest totals can be filled, and nothing nearer can.
6. A sum, an intersection or a scaled set has just the totals that it should, and a comparison goes by the totals alone.
7. Numbers that are too large get a refusal, and never a wrong answer, from every call that makes a set with the default limit. If I raise the limit, I still never get a wrong answer, but I take on the risk of running out of memory.
8. A set is only refused for a negative size or scale, for needing more than `max_remainders`, or for not fitting in an Int, and the refusal gives a true reason.
9. A set that needs more than `max_remainders` is refused before it's built. The set with no packs needs no work, so `max_remainders` never refuses to make it, add it or intersect with it.
10. Unless I raise the limit, a call that makes a set either gives me the set or a refusal, and never builds one of more than 10,000,000 remainders. Scaling a set adds no remainders.
11. Every set that's within the limit and fits in an Int is made, and its answers don't depend on the limit.
12. A packing from a shelf has the total and cost that it states, is never short or beyond my allowance, and never exceeds the stock. What's packed and what's left add up to what was there.
13. No qualifying packing is better than the one I get. The best has the lowest cost, then the smallest total, then the fewest packs, then the most packs from the line with the largest size, then from the next, and so on. Among lines of one size, the earlier comes first.
14. I'm told that nothing qualifies only when that's so, with the true nearest totals. Totals beyond the largest Int never count.
15. A shelf is only refused for a negative size, price or stock. An order is only refused for being negative, for a negative allowance, for work beyond the call's limit, or because its best packing's cost doesn't fit in an Int, in that order.
16. An order whose work exceeds the limit is refused before memory is taken. An order of 0, or of more than the whole shelf holds, is answered whatever the limit.
17. An order within the default limit of 10,000,000 takes seconds at most, however large the stocks or the allowance.
18. A cost that I'm quoted is what I pay when that total is then packed, with no allowance, from the same shelf.
19. Nothing in stock fills exactly that total for less than I'm quoted.
20. Listing gaps gives just the gaps in my range, in order. It's refused only when there are some, and more than `max_gaps`, which is 10,000,000 unless given. The refusal names that limit, and comes before the list is built.
21. However the stock is mixed, I get the best packing or the true nearest totals, or a refusal with a true reason. If any usable line is unlimited, an order's span is at most the square of the largest size, plus all that the limited lines hold.
22. A figure that I'm quoted is that total's lowest cost, and is an Int, as a packing's cost is. I'm told that a total is too dear only when that cost doesn't fit, and I can tell that apart from there being no total above. The nearest totals and the other quote stand.
23. The time to list gaps goes by the set's remainders and the gaps listed, however wide the range, so by default it's seconds at most. A narrow range doesn't wait for all the remainders.

## Other rules
- When nothing qualifies, each nearest total is quoted at the cost of its own best packing, which may use the whole stock. A total of 0 costs 0, and with no total above there's no cost above.
- A quote needs no more work than its order. Packing the quoted total is an order of its own, which its limit may refuse.
- What a whole shelf holds is counted exactly, even beyond the largest Int. So two packs of 2^62 hold more than any order, and the limit applies to every positive order from them.
