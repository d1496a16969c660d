# Notes

## Rules that always hold
These hold for every kind of term and tolerance, on any number of threads.

1. No part of my domain is skipped or counted twice: waiting and in-progress regions cover it exactly once, with whole-number fractions as their boundaries.
2. A region's error counts until both of its halves are returned.
3. I'm told of success only when the total estimated error that's printed meets my tolerance, with no region still being worked on. With `--relative`, that's the fraction times the size of the total that's printed, or `--tolerance` if that's larger.
4. A peak isn't lost because the samples missed it, whether it's a plain term's, one factor's or appears only in a product.
5. Effort goes to the terms that add the most error to my weighted sum.
6. The evaluations that I'm told of are the ones that were spent, and never more than my budget. Each is the whole term at one of a rule's points, and work that the vector code discards isn't counted.
7. A term isn't taken as accurate just because its two rules agree on its first estimate. Nor is a product along the axes that have never been halved: its error is at least what its factors' steepness there makes likely.
8. A product that diverges is refused, and one that converges is never called divergent, beyond README.md's 1e-12, in whatever order I write its factors and axes.
9. Every term that I wrote is counted as I wrote it, or the input is refused.
10. A smooth product doesn't stall because its numbers are round, or because of how I numbered its axes.

## Other rules
### Errors and halving
- Errors add up by their size, so those of terms with opposite signs don't cancel.
- A region waits while its error is far below the worst one that can still be halved. It qualifies at half of that error, and never at a quarter. Regions whose errors are within a quarter of each other may be halved in either order.
- A peak that's narrow along one axis doesn't force fine halving along the others.
- A region stops being halved when its error and the change from its parent are only rounding, or its halves would be too narrow for doubles, and its error still counts. So a peak that's narrower than about 1e-13 of its distance from 0 keeps a bound on its whole value as its error, and even a loose tolerance may be out of reach.
- Underflow counts as rounding: a region's error is at least 2e-308 times its term's weight and domain's volume, and includes what a factor loses, however large the others are. With `--relative` it's also at least the smallest double, 5e-324, unless the weight is 0. So a total that has lost its digits by underflow isn't a success.

### Giving up
- If the regions that have stopped being halved exceed the tolerance by themselves, the run goes on until they hold half of the error, and then gives up. With `--relative`, they have to exceed the tolerance of the largest total that the other regions' errors allow.
- A run gives up when it has used 70% of the memory. That's the machine's, the container's, or what `STET_MEMORY` says, as in `STET_MEMORY=2G`.
- A budget that doesn't cover an estimate of each term is refused before any term is sampled.

### Refused terms
- A term is refused as out of range if a sample overflows, if a cosine's angle is beyond 9e15 (however small the other factors are), or if a region's value or error comes to more than 1e290. The exception is the bound on a product's value in a wide region, which counts as 1e290 while the region can still be halved.
- A term is refused if its bounds aren't in rising order, or if its weight isn't 0 and, multiplied by each width in turn, ever leaves a double's normal range.
- Zero is allowed however it's written, as in `0e-400`. A number that's too small is refused even in a term whose weight is 0.
- Empty brackets, and an axis that's repeated, out of range or not written as an integer (`[1.0]`), are refused with the word "axis". A ninth factor, or a missing one, is refused with the word "factor".

### Output
- A product has one row in the table, with each factor's brackets as written, and ` * ` between factors.
- A faster build needn't print the same digits, even with one thread.
