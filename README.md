# totals
This Stet package works out which orders can be filled from packs of fixed sizes, and how. With boxes of 6, 9 and 20, an order of 44 can be filled exactly, but one of 43 never can. You import the package into your own program, and ask either a set or a shelf.

- **Use a set, `Totals`, when only the sizes matter.** It holds every total that they can fill, given as many packs as you like. It tells you whether a total can be filled, which totals never can (its gaps), and which sizes you could drop. Sets can be added, intersected, scaled and compared.
- **Use a `Shelf` when you want the best packing for an order,** or when prices or stock matter. It finds the cheapest packing that's in stock, and breaks ties by the smallest total and then the fewest packs. If the order can't be filled, it quotes the nearest totals that can.

The answers, and the reasons for a refusal, are proved right for every input, so long as memory lasts and the standard library works as it says. The wording of messages is only tested, as is whether the largest inputs fit in memory. [What's proved](#whats-proved) and [What's only tested](#whats-only-tested) have the details. Very large sets, lists of gaps and orders are refused unless you ask for them, as [Limits](#limits) explains.

## Getting started
To see a bakery answer its customers from a set, run the demo from this folder:

```sh
stet run demo/main.stet
```

To write a program of your own, start in this folder, make a project beside it, and add the package:

```sh
package="$PWD"
stet new ../bakery tool empty
cd ../bakery
stet add "$package" local/totals
```

Replace that project's src/main.stet with this:

```stet
import local/totals { Line, Shelf, Totals }

fn main() {
  boxes = Totals.of([6, 9, 20])
  Console.print("The boxes leave {boxes.gaps()}.")

  shelf = Shelf.of([
    Line { size: 6, price: 400 },
    Line { size: 9, price: 550, stock: 2 },
    Line { size: 20, price: 1000, stock: 2 },
  ])
  for order in [43, 44] {
    match shelf.pack(order) {
      :packed(shipment) => {
        packs = shipment.picks.map(pick => "{pick.count} x {pick.size}").join(" + ")
        Console.print("An order of {order} gets {packs}, for {shipment.cost}.")
      }
      :nothing_qualifies(nearest) =>
        Console.print("An order of {order} can't be filled, but {nearest.below} can.")
    }
  }
}
```

Then run `stet run`, which prints:

```text
The boxes leave 22 gaps, ending at 43.
An order of 43 can't be filled, but 42 can.
An order of 44 gets 1 x 20 + 2 x 9 + 1 x 6, for 2500.
```

The other examples on this page are tests. To run one, save it in that project as src/example.tests, and run `stet test`.

## Sets
A set treats all the fillable totals as one value. (Mathematicians call it a numerical monoid, and its largest gap the Frobenius number.) A size is essential unless smaller packs add up to it.

```stet
import local/totals { FiniteGaps, Packs, Totals }

test "boxes of 6, 9 and 20" {
  boxes = Totals.of([6, 9, 12, 20])
  expect boxes.has(44) and not boxes.has(43)
  expect boxes.at_most(43) == 42 and boxes.at_least(43) == 44
  expect boxes.packing(49) == [Packs { size: 20, count: 2 }, Packs { size: 9, count: 1 }]
  expect boxes.essential_sizes == [6, 9, 20]
  expect totals.redundant_sizes([6, 9, 12, 20]) == [12]
  expect boxes.gaps() == :finite(FiniteGaps { largest: 43, count: 22 })

  small = Totals.of([6, 9])
  expect small.gaps() == :endless(3)
  expect small.plus(Totals.of([20])) == boxes and boxes.has_all(small)
  expect small == Totals.of([2, 3]).scaled(3)
  expect small.intersection(Totals.of([4])) == Totals.of([12])
}
```

A set is stored as the smallest total for each remainder of its smallest size. Below, m is the number of remainders, which is the smallest size divided by any factor that the sizes share, and k is the number of essential sizes.

| Call | What it gives | Time |
|-|-|-|
| `Totals.of(sizes)` | The totals that these sizes can fill | m × k |
| `has(total)` | Whether a total can be filled | constant |
| `at_most(total)`, `at_least(total)` | The nearest fillable total on that side, or none if no Int is one | the distance, at most m |
| `packing(total)` | How many packs of each size to use, largest size first, or none | k × log total |
| `essential_sizes` | The sizes that can't be spared, in ascending order | a field |
| `totals.redundant_sizes(sizes)` | The sizes that can be dropped, including repeats and 0 | m × k |
| `gaps()` | `:finite` with the largest gap and their count, `:endless` with the shared factor, `:no_gaps` or `:no_packs` | m |
| `gaps_between(low, high, max_gaps = default_limit)` | The gaps in a range that includes both ends, in ascending order | the gaps listed, plus m or the range's width, whichever is less |
| `a.plus(b)` | Every sum of a total from each, which pools their packs | at most m × k |
| `a.intersection(b)` | The totals that both have | m × (k + log total), for the result's m and k |
| `a.scaled(n)` | Every total multiplied by n | m |
| `a == b`, `a.has_all(b)` | Whether they have the same totals, or a has all of b's | m, and k |

A packing uses only essential sizes, and takes as many of the largest as it can. That isn't always the fewest packs: with sizes of 1, 5, 10 and 25, only 1 is essential, so 100 is packed as a hundred ones. For the best packing, use a shelf.

## Shelves
A shelf is a list of lines. Each has a pack size, a price per pack (0 unless given) and a stock of packs (unlimited unless given). Sizes can repeat. A line is usable unless its size or stock is 0.

```stet
import local/totals { Line, Nearest, Pick, Shelf, Totals }

test "a day's orders" {
  shelf = Shelf.of([
    Line { size: 6, price: 400 },
    Line { size: 9, price: 550, stock: 2 },
    Line { size: 20, price: 1000, stock: 2 },
  ])

  // Shipping 2 extra is cheaper than filling 18 exactly.
  expect shelf.pack(18) is :packed(exact) and exact.cost == 1100
  expect shelf.pack(18, allowance: 2) is :packed(over) and over.cost == 1000

  // Nothing fills 43, so we're told the nearest totals and their costs. The larger is cheaper.
  :nothing_qualifies(nearest) = shelf.pack(43) else panic("43 can't be filled")
  expect nearest.below == 42 and nearest.below_cost == 2700
  expect nearest.above == 44 and nearest.above_cost == 2500

  :packed(first) = shelf.pack(58) else panic("58 is in stock")
  expect first.picks == [Pick { place: 2, size: 20, count: 2 }, Pick { place: 1, size: 9, count: 2 }]
  expect first.total == 58 and first.cost == 3100

  // Packing doesn't change a shelf, so take the next order from the one that's left.
  expect first.left.pack(20)
    == :nothing_qualifies(Nearest { below: 18, below_cost: 1200, above: 24, above_cost: 1600 })
  expect first.left.totals() == Totals.of([6])
}
```

| Call | What it gives |
|-|-|
| `Shelf.of(lines)` | A shelf |
| `lines` | Its lines, in order |
| `totals()` | The set of its usable sizes, ignoring quantities. It takes `max_remainders`, and is refused as `Totals.of` is |
| `pack(order, allowance = 0, max_work = default_limit)` | An `Answer`: `:packed` with a `Shipment`, or `:nothing_qualifies` with the `Nearest` totals and their costs |

A packing qualifies if it's within every line's stock, and its total is from the order to the order plus the allowance. Pass `Int.max_value()` to allow any extra. Totals beyond that never count. The best packing has:
1. the lowest cost;
2. then the smallest total;
3. then the fewest packs;
4. then the most packs from the line with the largest size, then from the next, and so on. Among lines of one size, the earlier comes first.

A `Shipment` has a `Pick` for each line that it uses, in that order, whose `place` counts from 0. It also has the `total`, the `cost` and the shelf that's `left`, where every line keeps its place and unlimited stock stays unlimited.

`Nearest` has the nearest total `below` the order that the stock can fill, which may be 0, and the nearest `above`, or none. `below_cost` and `above_cost` are the costs of the best packings of exactly those totals. They're alternatives, so each may use the whole stock, and nothing is taken from the shelf.

A quote is an `Int?`, whose figure is an Int just as a shipment's `cost` is. If a total's cost doesn't fit in an Int, it's too dear to pack: its quote is none, and `is_below_too_dear()` or `is_above_too_dear()` is true. It's still the nearest total, and the other quote stands. With no total above, `above` and `above_cost` are both none, and `is_above_too_dear()` is false.

A quote adds nothing to an order's work, and never gets it refused. Packing a quoted total is an order of its own, and can be refused for its work.

Refusals are a `ShelfProblem`. `Shelf.of` fails with `:negative_size`, `:negative_price` or `:negative_stock`, checked in that order, for the first line at fault. `pack` fails with the first of these that applies:
- `:negative_order`, or else `:negative_allowance`.
- `:too_much_work`, if the order's work is more than `max_work` (see Limits). An order of 0, or of more than the whole shelf holds, is answered whatever the limit.
- `:cost_too_large`, if the best packing's cost doesn't fit in an Int.

## Limits
Three limits keep a call from taking all your memory: `max_remainders` for a set, `max_gaps` for a list of gaps, and `max_work` for an order. Each is 10,000,000 unless you pass another number, or `totals.no_limit`.

### Making a set
A call that makes a set can fail with a `Problem`: a negative size or scale, `:too_many_remainders` if the set needs more than `max_remainders`, or `:too_large` if an essential size or the smallest total for some remainder doesn't fit in an Int.

`of`, `redundant_sizes`, `plus` and `intersection` take `max_remainders`, which defaults to `totals.default_limit`, or 10,000,000. Exactly that many are allowed, and a set that needs more is refused before anything is built. An intersection first tries up to that many totals, to find its smallest. The limit belongs to the call, and a set doesn't remember it. `scaled` has none, and nor does any query but `gaps_between`.

### A set's memory
A set takes 8 bytes for each remainder and for each essential size. At the default limit, that's 80 MB if it has few essential sizes, and 160 MB if it has one for every remainder. Making it takes more for a while. With few essential sizes, `of` and `plus` take 90 MB, and `intersection` takes 330 MB. With ten million, `plus` takes 570 MB. Those figures leave out the sets that you pass in, and the copies that `of` and `redundant_sizes` make of your list of sizes.

To make a larger set, pass a higher limit, or `totals.no_limit`, to each call that needs it:

```stet
import local/totals { Totals }

test "a larger set has to be asked for" {
  sizes = [10_000_001, 10_000_002]
  expect Totals.of(sizes) fails :too_many_remainders(10_000_000)
  expect Totals.of(sizes, max_remainders: 20_000_000).has(20_000_003)
}
```

**If you raise the limit, you take on the risk.** A set that doesn't fit in memory stops your program, with no `Problem` to catch. So can one that's `:too_large`, if it has billions of remainders, because it sometimes takes the table to find that out.

With a raised limit, an intersection may also search for a very long time before it answers, because it tries up to that many totals to find its smallest. That of [10_000_000, 10_000_001] and [9_999_998, 9_999_999] is refused in 0.1 s by default, and in 9 s at a limit of 10^9. With `no_limit`, it would search for days.

### A set's time
Five sizes of about a million take about 10 ms. Three of a hundred million need a limit of at least the smallest of them, and take 3 s and 900 MB.

Sets with very many essential sizes are slow, even within the default limit. An intersection can be far larger than its parts: that of [1000, 1001] and [1002, 1003] has 335,000 remainders and 167,833 essential sizes, and takes 7 s to make. With sizes twice as large, it takes minutes. Both are within the default, but that of [10_000, 10_001] and [10_002, 10_003] needs a limit of 33,350,000. A sum builds on the set with the smallest size, so adding a larger size to the first of those intersections takes 2 s, but adding one just below its smallest takes minutes.

If the sizes come from someone you don't trust, pass a lower limit. Since k is at most m, that limits the time, but only to the square of the limit: sizes that are chosen to be slow take 0.2 s at a limit of 10,000, and 20 s at 100,000. At that rate, the default allows days.

### Lists of gaps
A set with two remainders can have more gaps than fit in memory. So `gaps_between` takes `max_gaps`, which defaults to 10,000,000, and exactly that many are allowed. A range with more is refused before its list is built, with a `GapsProblem` that names the limit. The range's width doesn't count, and one with no gaps is never refused.

```stet
import local/totals { Totals }

test "endless gaps can't all be listed" {
  expect Totals.of([6, 9, 20]).gaps_between(1, Int.max_value()).size == 22
  expect Totals.of([6, 9]).gaps_between(1, Int.max_value()) fails :too_many_gaps(10_000_000)
  expect Totals.of([6, 9]).gaps_between(1, 12, max_gaps: 8) fails :too_many_gaps(8)
}
```

Each gap takes 8 bytes, so a list at the default limit takes 80 MB. For a set of 10,000,000 remainders, listing its last ten million gaps takes 0.3 s, and a refusal takes 0.1 s. If you raise `max_gaps`, you take on the risk of running out of memory, as you do for a set.

### Orders from a shelf
To find an order's work, take only the usable lines, and count in units of the greatest factor that their sizes share, rounding the order up. The span is the order plus the largest size. If any of those lines is unlimited, it's at most the square of the largest size, plus all that the limited lines hold, so vast orders stay cheap. The work is the span times the number of those lines.

Time and memory go by the work and the number of lines, however large the stocks or the allowance. These orders are just at the default `max_work` of 10,000,000. The figures are for a whole built program, including its shelf.

| Shelf | Order | Time | Memory |
|-|-|-|-|
| A thousand sizes, with one pack of each | 9,000 | 0.1 s | 80 MB |
| Ten unlimited sizes, from 991 to 1,000 | 10^18 + 1 | 0.3 s | 110 MB |
| Unlimited sizes of 1 and 2,000,000 | 3,000,000 | 0.2 s | 200 MB |
| Unlimited packs of 1, and 2,499,998 packs of 2 | 10^9 | 0.3 s | 240 MB |
| One line of size 1, with a vast stock | 9,999,999 | 0.3 s | 320 MB |
| Ten million unlimited lines of size 1 | 10^9 | 1.5 s | 900 MB |

If you raise `max_work`, you take on the risk of running out of memory, as you do for a set.

## What's proved
Every call ends, and none overflows or panics. That and all the rules below assume that memory doesn't run out.

### A set's answers
These hold for every set, and every total that fits in an Int. proofs/terms/fillable.stet defines what it means for sizes to fill a total.
- A total is called fillable exactly when some packs add up to it.
- Every fillable total gets a packing that adds up to exactly that total, and no other total gets one.
- A packing uses only essential sizes, and lists each that it uses once, largest first, with a positive count. It takes as many of the largest as it can, then of the next, and so on.
- The nearest totals can be filled, and nothing nearer can.
- Sets with the same totals report the same essential sizes, however they were made. Those sizes fill every total in the set.
- Dropping the redundant sizes leaves just one of each essential size. The redundant sizes come in the order that you gave them.
- If the sizes share a factor, the gaps are reported as endless, with the greatest such factor. If a largest gap is reported, it can't be filled, everything above it can, and the count of gaps is right.
- `gaps_between` lists just the gaps in its range, in order. It's refused exactly when there are some, and more than `max_gaps`, which is 10,000,000 if you leave it out. The refusal names the limit, and comes before the list is started. Counting the gaps allocates nothing.
- However wide its range, `gaps_between` counts under at most m remainders. To list the gaps, it tries at most m totals, plus three for each gap. For a range that's narrower than m, its width takes m's place.
- A sum, an intersection or a scaled set has just the totals that it should, and `==` and `has_all` go by the totals alone.

### When a set is refused
proofs/terms/set_needs.stet defines, from the sizes alone, how many remainders a set needs and whether it fits in an Int.
- A set is made exactly when no size or scale is negative, it's within `max_remainders`, and it fits. That covers `of`, `redundant_sizes`, `plus`, `intersection` and `scaled`, which has no limit. Whatever the limit, you can make the set with no packs, add it or intersect with it.
- A refusal names the first of those reasons that applies, with the size, scale or limit at fault. The exception is an intersection that's over the limit and whose smallest size doesn't fit, which may give either reason.
- So `of` accepts any sizes that aren't negative, if the smallest positive one is within the limit, and its product with the largest fits in an Int.
- If you leave out `max_remainders`, then `of`, `redundant_sizes`, `plus` and `intersection` use 10,000,000. `no_limit` never refuses a set that a lower limit allows.
- A call never returns a set of more than `max_remainders` remainders, with two exceptions: the set with no packs always has one, and adding it returns the other set as it is. Scaling a set adds no remainders.
- `of`, `redundant_sizes`, `plus` and `intersection` refuse a set that's over the limit before they allocate its table. By then, an intersection has tried at most `max_remainders` totals.

### Shelves and orders
These hold for every shelf, order, allowance and limit. proofs/terms/packings.stet defines which packings qualify and which is better, and proofs/terms/order_needs.stet defines an order's work. The proofs take the standard library's sort on trust.
- A shelf is refused exactly when a line has a negative number, naming the first. Otherwise it has the lines that it was given. Its set has just the totals of its usable sizes, and is refused for the same reasons as any set.
- A packing from a shelf has the total and cost that it states, is never short or beyond the allowance, and never exceeds the stock. It lists each line that it uses once, largest size first, with its true size and a positive count.
- What's packed and what's left add up to what was there. Every line keeps its place, size and price, and unlimited stock stays unlimited.
- No qualifying packing is better than the one you get, going by the four rules under Shelves, in order.
- You're told that nothing qualifies only when that's so. The stock can fill the nearest totals, and nothing between them. If no total is given above, the stock fills no larger total that fits in an Int.
- If a nearest total is quoted a figure, something in stock fills it at that cost, and nothing fills exactly that total for less. It has no figure, and is called too dear, exactly when its lowest cost doesn't fit in an Int. With no total above, there's no figure above, and nothing above is called too dear.
- Packing a quoted total from the same shelf, with no allowance, costs just what was quoted, and can only be refused for its work. A total that's too dear is always refused, for its cost or its work.
- An order is refused exactly for the reasons under Shelves, in that order, with the number or limit at fault.
- An order that's over the limit is refused before the search's tables are allocated. Counting its work allocates nothing.

## What's only tested
- The wording of messages, and that a quote goes into JSON as a cost does.
- That a shelf's `totals()` uses a limit of 10,000,000 if you give none.
- That nothing else takes a table's worth of memory before the limit refuses.
- That a set of 10,000,000 remainders fits in memory. test/largest.stet makes one with each call that has a limit.
- That a list of 10,000,000 gaps fits in memory. test/largest_gaps.stet lists that many of a small set, and nearly that many of a large one.
- That an order at the default limit fits in memory. test/largest_order.stet packs each one in the table above, and gets quotes for two that can't be filled.
- That with `no_limit`, vast sizes which don't fit are refused before memory is taken for them, if there are two with any sums of them, if they rise in equal steps, or if they're close together. Others may not be.

The tests also compare the package with slow models in model.tests and shelf_model.tests, and with known formulas for large sets. The times in the table of calls aren't proved, and the times and memory under Limits were measured by hand.

## Working on the package
To check a change, run `stet prove --thorough`, and then `stet test --thorough --scripts`. Together they take about two minutes.

| Files | What they hold |
|-|-|
| totals.stet | This is what users import. It has a set's calls, and names the shelf's types. |
| table.stet, table/ | These store a set. The folder builds one, finds its gaps and intersects two. |
| vast_sizes.stet | This refuses sizes that plainly don't fit, before a table is built. |
| shelf.stet, line.stet, nearest.stet | These have a shelf's calls, its lines and its quotes. |
| search.stet, plan.stet, scores.stet, units.stet | These search for the best packing. |
| bulk.stet | This sets most of a vast order aside, so that only the rest is searched. |
| proofs/terms/ | These define the terms that the claims use, so read them first to judge what's proved. |
| proofs/laws/ | These are the claims about several calls, which proved.stet gathers. |
| The rest of proofs/ | Each file has the lemmas for the code of the same name, and trades.stet has more for bulk.stet. The prover saves its long searches in found/. |
| *.tests, test/ | Each module's tests are beside it. The scripts in test/ run the largest inputs. |
