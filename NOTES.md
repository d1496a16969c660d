# Notes

## Open questions
- Should a term whose samples overflow after some halvings be refused? Here it is, and the other terms' results are lost with it, as for `1 power(-1.99) 0..1e-3 0..1e-3` with `-t 1e-6`. The run could instead stop halving there, and print its best answer with exit code 1.
- Is it acceptable that about one success in a thousand is outside the tolerance? The spec asks only that the estimated error meets it. A larger margin would make that rarer, and every run slower.
- Should a peak be resolved however far it is from the lower bound? Here `1 gaussian(0, 1) -1e20..1e20` gives up, with an error that covers the peak. Meeting it would take fractions of more than 52 bits, or splitting the domain at the peak.
- Does a faster build have to print the same digits with one thread? Here it needn't. Once a term has had 32 regions halved, its arithmetic is regrouped and regions with nearly the same error are taken in any order. So the total may differ far inside the tolerance, and a term's error and evaluations by a few percent or more, as they do between runs on several threads.
- What is one evaluation? Here it's one of a rule's points, even where several points share their arithmetic. A point counts once, though the vector code also works on a row's spare lanes, and on a region that it then leaves to the plain code. Should that discarded work count against the budget?
- Is the tolerance absolute or relative? It's absolute here, since terms may cancel to a sum near 0.
- How many dimensions has an integral? Here it has 1 to 16, over a box with finite bounds.
- Should a run have a default budget? The spec gives none, so there's only one if she asks for it.

## Rules that always hold
1. No part of my domain is skipped or counted twice: waiting and in-progress regions cover it exactly once, with whole-number fractions as their boundaries.
2. A region's error counts until both of its halves are returned.
3. I'm told of success only when the total estimated error that's printed meets my tolerance, with no region still being worked on.
4. A sharp peak isn't reported as nothing because the samples missed it.
5. Effort goes to the terms that add the most error to my weighted sum.
6. The evaluations that I'm told of are the ones that were spent, and never more than my budget.
7. A term isn't taken as accurate just because its two rules agree on its first estimate.

## Other rules
- Errors add up by their size, so those of terms with opposite signs don't cancel.
- A region waits while its error is far below the worst one that can still be halved. It qualifies at half of that error, and never at a quarter.
- Regions whose errors are within a quarter of each other may be halved in either order.
- A region stops being halved when its error and the change from its parent are only rounding, or its halves would be too narrow for doubles. Its error still counts.
- Underflow counts as rounding: a region's error is at least 2e-308 times its term's weight and domain's volume.
- If such regions alone exceed the tolerance, the run goes on until they hold half of the error, and then gives up.
- A run gives up when it has used 70% of the memory. That's the machine's, the container's, or what `STET_MEMORY` says, as in `STET_MEMORY=2G`.
- A term is refused if it diverges, if its bounds aren't in rising order, if a sample overflows or a cosine's angle is beyond 9e15, or if a region's value or error comes to more than 1e290.
- A term is also refused if its weight, multiplied by each width in turn, ever leaves a double's normal range. A weight of 0 is allowed.
- A budget is refused if it doesn't cover one estimate of each term. That comes before any term is sampled.
