# Notes

## Open questions
- Should a plain Lorentzian in more than five dimensions be as safe as a product, at the cost of speed? The ticket asks both for that safety and that heavy runs get no slower. There the product's test takes 20 to over 1,000 times the evaluations, and the peak holds little of the integral. So I kept the speed, and README.md gives the misses, which were under two tolerances.

## Rules that always hold
These hold for plain terms and for products, alone or mixed, on any number of threads, with an absolute tolerance, a relative one or both.

1. No part of my domain is skipped or counted twice: waiting and in-progress regions cover it exactly once, with whole-number fractions as their boundaries.
2. A region's error counts until both of its halves are returned.
3. I'm told of success only when the total estimated error that's printed meets my tolerance, with no region still being worked on. With `--relative`, that's the fraction times the size of the total that's printed, or `--tolerance` if that's larger.
4. A peak isn't lost because the samples missed it, whether it's a plain term's, one factor's or appears only in a product.
5. Effort goes to the terms that add the most error to my weighted sum.
6. The evaluations that I'm told of are the ones that were spent, and never more than my budget.
7. A term isn't taken as accurate just because its two rules agree on its first estimate.
8. A product that diverges is refused, and one that converges is never called divergent, beyond README.md's 1e-12, in whatever order I write its factors and axes.
9. Every term that I wrote is counted as I wrote it, or the input is refused.
10. A smooth product doesn't stall because its numbers are round, or because of how I numbered its axes.

## Other rules
- Errors add up by their size, so those of terms with opposite signs don't cancel.
- A region waits while its error is far below the worst one that can still be halved. It qualifies at half of that error, and never at a quarter.
- Regions whose errors are within a quarter of each other may be halved in either order.
- A region stops being halved when its error and the change from its parent are only rounding, or its halves would be too narrow for doubles. Its error still counts.
- A peak that's narrower than about 1e-13 of its distance from 0 can't be halved finely enough. Its error stays a bound on its whole value, so even a loose tolerance may be out of reach.
- Underflow counts as rounding: a region's error is at least 2e-308 times its term's weight and domain's volume. With `--relative` it's also at least the smallest double, 5e-324, unless the weight is 0. So a total that has lost its digits by underflow isn't a success.
- If such regions alone exceed the tolerance, the run goes on until they hold half of the error, and then gives up. With `--relative`, they have to exceed the tolerance of the largest total that the other regions' errors allow.
- A total of 0 meets a relative tolerance only with an error of 0, as when every weight is 0.
- A run gives up when it has used 70% of the memory. That's the machine's, the container's, or what `STET_MEMORY` says, as in `STET_MEMORY=2G`.
- A term is refused if it diverges, if its bounds aren't in rising order, if a sample overflows or a cosine's angle is beyond 9e15, or if a region's value or error comes to more than 1e290. If that happens after some halvings, the other terms' results aren't printed either.
- A term is also refused if its weight, multiplied by each width in turn, ever leaves a double's normal range. A weight of 0 is allowed.
- Zero is allowed however it's written, as in `0e-400`. A number that's too small is refused even in a term whose weight is 0.
- A budget is refused if it doesn't cover one estimate of each term. That comes before any term is sampled.
- There's no budget unless I ask for one.
- One evaluation is the whole term at one of a rule's points. Work that the vector code discards isn't counted.
- A faster build needn't print the same digits, even with one thread.
- Empty brackets, and an axis that's repeated, not whole or out of range, are refused with the word "axis". A ninth factor, or a missing one, is refused with the word "factor". An axis is written as an integer, so `[1.0]` is refused too.
- A peak that's narrow along one axis doesn't force fine halving along the others.
- A product isn't refused because the bound on a wide region's value is over 1e290. That region's error counts as 1e290 while it can still be halved.
- Along axes that have never been halved, a product's rules aren't trusted for agreeing. Its error is at least what its factors' steepness there makes likely.
- What a factor loses by underflow counts in the error, however large the others are. A cosine's angle beyond 9e15 refuses a product, however small the others are.
- A product has one row in the table, with each factor's brackets as written, and ` * ` between factors.
