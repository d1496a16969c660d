# integrate

`integrate` works out a weighted sum of many integrals, to a tolerance that you choose, on all of a machine's cores. It's meant for sums like a particle physicist's, where some terms are smooth and others have sharp peaks. It keeps halving the regions with the largest estimated error, so the effort goes to the terms that need it.

## Running it
Write one term on each line of a file: a weight, a function, and the bounds for each dimension. examples/spectrum.txt has seven, such as this one:

    -2e5 gaussian(0.3, 1e-3) 0..1 0..1

Then build the program, and give it the file and the error that you'll allow in the sum:

    stet build -o tmp/integrate
    tmp/integrate examples/spectrum.txt --tolerance 1e-9 --threads 1

It prints a row for each term, and then the total:

    line    weight  function                               contribution     error  evaluations
       2       120  breit_wigner(91.19, 2.495)   1.6424169816596819e+00  6.81e-14         1155
       3       0.3  breit_wigner(125.1, 0.004)   1.8834293590009963e+00  1.65e-11         2175
       4   -200000  gaussian(0.3, 1e-3)         -1.2566370614359452e+00  5.78e-11       228327
       5        50  lorentzian(0.5, 0.02)        1.4575385732491167e-01  7.27e-10      4655871
       6         4  exponential(-2)              1.3974328857659557e-01  1.98e-10      2085915
       7      -0.5  power(-0.5)                 -9.9999999999999933e-01  1.49e-13         4845
       8  0.000001  log()                       -1.1370564081967013e-07  4.84e-13         2261

    total        1.5547063114206001
    error        9.999841881411131e-10
    evaluations  6980549
    status       tolerance met

A term's contribution and error both include its weight. With several threads, the last digits and the evaluations vary a little from run to run.

### Options and exit codes
The terms are read from standard input if you name no file. One of `-t` and `-r` is required. With both, the tolerance is the larger of the two.

| Option | Meaning |
|-|-|
| `-t`, `--tolerance ERROR` | The absolute error to allow in the sum. |
| `-r`, `--relative FRACTION` | The error to allow as a part of the sum, above 0 and below 1. |
| `-j`, `--threads N` | The number of workers, from 1 to 256. The default is one for each core. |
| `--max-evaluations N` | A budget: give up rather than evaluate the terms more than N times. The default is no budget. |

The program exits with 0 if the tolerance was met. If the budget, the memory or double precision ran out first, it prints its best answer and the reason, and exits with 1. It exits with 2 if it refuses the input, and with 3 if its output was lost.

## Writing terms
Each line has a weight, a function or a product of functions, and `LOW..HIGH` for each of 1 to 16 dimensions. A `#` begins a comment, and a line ends in LF, CR LF or a lone CR. Below, s is the sum of the coordinates, and r is the distance from the point (C, C, …).

| Function | Value |
|-|-|
| `gaussian(C, W)` | exp(−r² / 2W²) |
| `lorentzian(C, W)` | 1 / (1 + r² / W²) |
| `breit_wigner(M, W)` | 1 / ((s − M²)² + M²W²) |
| `exponential(K)` | exp(K s) |
| `cosine(K)` | cos(K s) |
| `power(P)` | s to the power P, with no bound below 0 |
| `log()` | ln s, with no bound below 0 |

Each number is rounded to the nearest double. A weight, parameter or bound that isn't 0, but is below about 2.2e-308 in size, would lose its digits, and is refused as too small. Bounds are finite, but a large number can stand in for infinity, within the limits below.

### Products
A term can multiply up to eight factors with `*`. Each is a function, which may be followed by its axes in square brackets:

    5 breit_wigner(91.19, 2.495)[1] * power(-1)[1] * gaussian(0, 0.3)[2, 3] 100..1e6 -1..1 -1..1

This page calls a term *plain* if it's one function of all its axes, and any other a *product*.

- Axes are numbered from 1, in the order of the bounds, and listed in any order. A factor without brackets has them all. Its s and r use only its own axes.
- Factors may share axes, and the term is constant along an axis that none uses. Only the axes of a power or a log need bounds of 0 or more.
- A term is refused as diverging if, for some k axes whose LOW is 0, the exponents of the powers that use no other axes add up to −k or less. A sum of several counts if it's within 1e-12 of that. So `power(-1.5) * power(1) 0..1` is accepted, and comes to 2.
- One evaluation is the whole product at one point.
- A factor may be too small or too large for a double if the others make up for it. A Lorentzian or a resonance (`breit_wigner`) that underflows is the exception, and what it loses is in the error. A resonance that overflows refuses the term.

## A relative tolerance
With `--relative`, the tolerance is FRACTION times the absolute value of the total. So `-r 1e-6` asks for about six digits, whatever your units are:

    echo '1e-9 breit_wigner(91.19, 2.495)[1] * power(2)[2] 6400..10000 0..1' | tmp/integrate -r 1e-6 -j 1

    line  weight  function                                               contribution     error  evaluations
       1    1e-9  breit_wigner(91.19, 2.495)[1] * power(2)[2]  4.2327779505534506e-12  4.12e-18         1955

    total        4.2327779505534506e-12
    error        4.1186741444583875e-18
    evaluations  1955
    status       tolerance met

It applies to the whole weighted sum. A term that adds little may get few digits of its own, and terms that nearly cancel need many more.

A sum that's really 0 has no digits to find, so the run goes on until precision, the budget or the memory runs out, and exits with 1. The exception is one whose weights are all 0. If yours may be 0, add a `-t` that's small enough not to matter, as in `-r 1e-6 -t 1e-12`.

## Limits
- **A tight tolerance in five or more dimensions can take minutes and gigabytes.** Set a budget there.
- **A LOW that's far from a peak costs digits.** Coordinates are measured from LOW, so a large HIGH costs none. `gaussian(0, 1)` over `-1e10..1e10` can't meet a tolerance below about 1e-5, and says so.
- **A tiny LOW in place of 0 can stall a product of poles.** Four factors of `power(-0.5)`, each on its own axis, take 0.1 s at `-r 1e-2` over `0..1`. Over `1e-100..1` they run for minutes and fill the memory. Write 0 if the integral converges there.
- **A HIGH of 1e20 can be slow or refused.** `exponential(-1)` in five dimensions at `-r 1e-8` takes 20 times as long over `0..1e20` as over `0..32`, and six times the memory. `cosine(1) * exponential(-1) 0..1e20` is refused as out of range, while `0..1e15` works. Choose a HIGH that's not far beyond where the function has died away.
- **Extreme bounds can be refused, though the integral is small.** `exponential(-1) 0..1e300` is 1, and `power(-1) 1e-300..1` is 690.8, but both are refused as out of range. They work with 1e200 and 1e-200.
- **A strong pole can be refused,** though it converges. `power(-1.98) 0..0.001 0..0.001` overflows as its regions close in on 0. The run then exits with 2, and prints no results for the other terms either.

## How far to trust the error
**The error is an estimate and not a bound,** though it's usually too large. A *miss* is a success whose total is further from the true value than the tolerance allows. In up to five dimensions, about one success in ten thousand misses for plain terms, and one in three thousand for products. The worst miss that was seen is 2.8 tolerances for a plain term and 10 for a product, so leave that much room if it matters.

A plain Lorentzian in more than five dimensions misses more often, though not by much. If you add `* exponential(0)` to make it a product, it's safer, but takes from 20 to over 1,000 times the evaluations.

These are the measured misses, from runs of single terms whose values are known:

| Terms | Dimensions | Trial | Successes | Misses | The worst, in tolerances |
|-|-|-|-:|-:|-:|
| Plain terms with round parameters, on the unit cube | 1 to 5 | A | 18,950 | 5 | 1.9 |
| Random plain terms | 1 to 5 | A | 97,582 | 11 | 1.9 |
| Random plain terms | 1 to 5 | B | 47,149 | 3 | 1.2 |
| Random plain terms | 1 to 5 | one-off | 488,549 | 40 | 2.8 |
| Random products | 1 to 5 | A | 24,748 | 10 | 3.5 |
| Random products | 1 to 5 | B | 9,443 | 2 | 1.8 |
| Random products | 1 to 5 | one-off | 247,426 | 87 | 10 |
| Plain peaks in wide boxes | 1 to 5 | C | 37,340 | 1 | 1.2 |
| The same peaks, as products with 1 | 1 to 5 | C | 37,293 | 2 | 1.3 |
| Plain Lorentzians in wide boxes | 6 to 8 | one-off | 17,191 | 16 | at most 1.6 |
| Plain Lorentzians in wide boxes | 10 | one-off | 4,253 | 55 | at most 1.6 |
| Lorentzians in wide boxes, as products with 1 | over 5 | one-off | 3,430 | 0 | |

You can repeat the lettered trials, which run on one thread:
- Trial A is `stet run test/survey.stet`. It tries `-t` from 1e-2 to 1e-6 with a budget of 300,000, in boxes that are at most 1.5 wide.
- Trial B is `stet run test/relative_survey.stet`. It does the same with `-r` from 0.5 to 1e-6.
- Trial C is `stet run test/peak_survey.stet`. It tries `-r` from 0.1 to 1e-4, over sides of up to about 200. Its peaks are falling powers, and Gaussians, Lorentzians and resonances with a W from 0.1 to 2.5.

### How the error is estimated
A region's error is the gap between two integration rules, which can agree by accident. So halves are also compared with their parent, and each one's error is at least a quarter of the change that they made to its value. Nothing limits the miss if the two rules and the parent all agree by accident.

A term's first estimate has no parent. **Until a term has been halved, its error is at least the distance from its estimated mean to its furthest sample,** times its volume and the size of its weight. So a term is halved unless it's too small or too flat to matter. Only `power(P)` with a whole P from 0 to 7 is spared, since it's integrated exactly. This costs an easy term two more estimates, and a heavy run next to nothing.

Samples can miss much of a peak, and a product can have one where none of its factors does. So in a region that's wide beside a plain term's peak, or beside any factor's features, the error is a bound on the whole value there, and the region is halved along the axis where it's too wide. A run that stops at that stage may print an error that's far too large, up to 1e290.

## Speed
These times are all from one machine, a four-core AMD EPYC with AVX-512. `tmp/integrate examples/heavy.txt -t 1e-6` adds up 60 plain terms in one to five dimensions. `tmp/integrate examples/products.txt -t 1e-9` adds up seven products in one to four.

| Input | Run | Evaluations | Time | Memory |
|-|-|-:|-:|-:|
| heavy.txt | Four cores | 2 billion | 0.22 s | 240 MB |
| heavy.txt | One core | 2 billion | 0.75 s | 235 MB |
| heavy.txt | Four cores, built with `--no-avx512` | 2 billion | 0.35 s | 240 MB |
| heavy.txt | Four cores, with the vector code taken out | 2 billion | 5.6 s | 1,870 MB |
| products.txt | Four cores | 84 million | 0.81 s | 145 MB |
| products.txt | One core | 84 million | 2.9 s | 140 MB |

- Products are slower, because the vector code doesn't take them. A Gaussian in four dimensions takes about the same evaluations when it's written as two factors, and 30 times as long. One factor that lists all the axes is as fast as it is without brackets.
- A peak in many dimensions has to be halved until its regions are narrow beside it, however loose the tolerance is. `gaussian(0, 1)` over `-5..5` in ten dimensions takes 37 billion evaluations and 0.5 s at `-r 0.1`.
- With `--relative` the workers also keep an exact running total, so heavy.txt takes about 20% longer for the same error. Products take no longer.
- Workers take regions in batches of up to about 4,000. They spend under 2% of their time in calls to the coordinator, including waits for its lock, and under 1% on trading.

## How it works
Each thread is a *worker*, which halves the worst regions in its own heap, and trades urgent ones with its neighbors through their mailboxes. A *coordinator* keeps account of every region's error, and decides when the run is over.

A worker halves a term's first 32 regions one at a time, by the *scalar code*. After that it packs them into *piles*, whose errors are within a quarter of each other, and halves its worst piles by the *vector code*, 16 regions at once. That uses the same rule at the same points, but shares the arithmetic among them, and each point still counts as one evaluation. A region's value and error are the scalar code's to within rounding, and the error is then rounded up by less than one part in four million.

The scalar code still takes every product, every term in one dimension, any region that's outside the range of the vector code or beside a peak as narrow as rounding, and any that's too narrow to pack. That's a side of less than 2⁻¹⁹ of the domain's in five dimensions, or about 2⁻⁴¹ in two.

| Files in src/ | What they hold |
|-|-|
| main, goal | The command, and the tolerances and budget that it was given |
| term, factor, integrand | The input, a product's factors, and the built-in functions |
| divergence | Whether a term's integral is finite |
| cell, geometry | Boundaries as whole numbers over powers of two, and as doubles |
| region | A cell's value and error, and whether halving can still help |
| sampler | The scalar code that measures and halves a region |
| rule | The Gauss–Kronrod rule for one dimension, and Genz–Malik for more |
| product_rule | The same rules for a product, whose factors are multiplied by adding their logarithms |
| finding | The policies that turn a rule's estimate into a region's error |
| steepness | Whether samples can see a term's shape |
| blind_spots | A bound on a plain term's error if they didn't |
| ceiling, bell | A bound on a product's value if they didn't |
| rounding, floats | The error that rounding alone may cause, and small helpers for doubles |
| packing, pile | Regions in 16 or 24 bytes, in piles of one term and nearly one error |
| rows, series | Arithmetic on 16 numbers at once |
| pile_sampler, row_rule and its parts | The vector code, which does the sampler's work on 16 regions at once |
| worker, region_heap, pile_heap, lot | One thread's regions, which need no lock |
| trading | Mailboxes between neighbors in a ring |
| receipt, census | What a worker's batch changed |
| ledger, tally, error_sum, value_sum | The coordinator's exact account |
| solver | The threads around the coordinator |
| summary, moment, report | The result, and the checks before it's printed |
| proofs/ | Lemmas for packing and worker |

## What's proved
The proofs are about the bookkeeping. **They don't say that the total is close to the true integral,** since every error is an estimate. Nor do they say that a run ends, or that it passes the checks in the next section.

Below, the *ledger* is the coordinator's account of errors and evaluations. A worker takes a *batch* of regions from it, halves them and hands the batch in. `stet prove` checks the proofs.

**No part of a domain is skipped or counted twice.**
- A term's first region is its whole domain, and no region reaches outside it.
- A region's two halves hold each of its points exactly once.
- A worker never loses or doubles a region as it stores, halves and trades them. A mailbox hands over just what was put in it.
- Packing a region into a pile keeps its place, its value and the axis to halve it on.
- A region is measured on the box that its own fractions give within your bounds.

Those are proved for one worker at a time. Dealing out the first regions and gathering them all at the end are checked on every run. Turning fractions into doubles, and sampling the box, are only tested.

**A region's error counts until both halves are back.**
- The ledger starts with the error of each first region, and after that only a hand-in changes which errors count.
- A hand-in covers every region of its batch. It swaps their errors for those of their halves.
- One worker's turn at the ledger never changes another's batch.

Regions in piles are swapped in *groups* with nearly the same error. There it's proved that two halves are counted for each region, but not that a group's error is its regions'. Nor is it proved that packing keeps an error, or that the ledger adds errors up correctly. Instead, every run checks the ledger's sum against the regions' own errors.

**Success means that the estimated error meets your tolerance.**
- The ledger declares success only when no region is being worked on, and its total error is at most your `-t`, or at most your FRACTION times the size of its total.
- So `--relative` alone never passes a total that's smaller than its own error.
- Only a hand-in changes the ledger's total.
- The command exits with 0 only after the solver has reported success.

That the ledger's error is the one that's printed is checked on every run, and with `--relative` so is its total.

**Your budget is never exceeded.**
- The ledger's count of evaluations stays within `--max-evaluations`. It includes the first estimates, and every batch that's finished or in progress.
- Nothing is sampled unless the budget covers one estimate of each term.

That the count is the number of points that were really sampled is only tested.

**The ledger doesn't hold a run back.**
- It declares success at any hand-in that meets the tolerance and leaves no region being worked on.
- It gives a worker at least one region, if the worker's worst is urgent, the run still needs it and the budget covers it. It gives out no more regions than the worker has urgent ones.

These two take the ledger's word for whether the tolerance is met, what's urgent and what's still needed. Those judgments are only tested. So it isn't proved that effort goes to the largest errors, or that a run which gives up couldn't have succeeded.

## What's checked on every run
- A batch is handed in only with two halves for each of its regions. It may take off no more error than was checked out, and each group's error must fit its number of regions, to within a factor of two.
- The samplers count the points of the halves that they make, and a batch's count must be just what the ledger granted. A term's own evaluations are worked out from its number of regions.
- Before anything is printed, the volumes of each term's regions must add up to exactly its domain, and their weighted middles must balance at the domain's. That notices any one region that's lost, doubled or moved along an axis, though two slips could cancel.
- The regions' errors and evaluations must also add up to exactly the ledger's, and with `--relative` so must their values. So a success that's printed comes with an error that meets the tolerance for the total that's printed, and the total evaluations are the ones that the samplers counted.

## What's only tested
All of the numerical work is only tested, including finding sharp peaks, and so are parsing and printing. Results are compared with known integrals. Some have bounds 1e30 widths from a peak, and some underflow before they're weighted. `stet test --scripts` runs the tests, which also cover these rules:

- The vector code gives the scalar code's values, errors and axes to within rounding, and its count of evaluations. That's tried on random regions of every function in 2 to 16 dimensions, with bounds of many scales that may be below 0 or far from it.
- Heaps give up their worst regions first, and keep their values and errors. The ledger's error is that of all the regions after every turn, and with `--relative` so is its total.
- Runs end, with the threads in many simulated orders, and take about as many evaluations as the textbook algorithm, which always halves the one worst region.
- A relative tolerance takes about the evaluations of the absolute one that it comes to. It isn't given up while the total may still grow to meet it, and isn't met by a total that has underflowed.
- A sampler's count is the number of the rules' points, and effort follows the weights.
- The error of a term's first estimate covers its true miss, on random plain terms and products in one to five dimensions.
- A product is refused as diverging just when the rule above says so, in any order of its factors and axes. It's compared with a model that tries every choice of axes.
- A product's peaks are found, whether they're one factor's or only the product's, without fine halving along other axes. What its factors lose by underflow is in its error.
- A plain term's peak in a wide box misses no more often than test/peak_survey.stet allows a product's to.
- Round numbers, and the order of its axes, don't add much to a product's work. That's tried on random products of logs, whole powers and smooth factors.
- Every term is read, with its line's number, under any mixture of line ends. A tiny number keeps its digits or is refused.
