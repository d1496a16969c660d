# integrate

Adds up many weighted integrals on all cores. Each thread keeps halving the regions with the largest estimated error in its own heap, and passes urgent ones to its neighbors, until the error of the whole sum meets your tolerance.

    stet build -o tmp/integrate
    tmp/integrate examples/spectrum.txt --tolerance 1e-9 --threads 1

    line    weight  function                               contribution     error  evaluations
       2       120  breit_wigner(91.19, 2.495)   1.6424169816596819e+00  6.81e-14         1155
       3       0.3  breit_wigner(125.1, 0.004)   1.8834293590009963e+00  1.65e-11         2175
       4   -200000  gaussian(0.3, 1e-3)         -1.2566370614359452e+00  5.78e-11       228327
       5        50  lorentzian(0.5, 0.02)        1.4575385732491167e-01  7.27e-10      4655871
       6         4  exponential(-2)              1.3974328857659557e-01  1.98e-10      2085915
       7      -0.5  power(-0.5)                 -9.9999999999999933e-01  1.49e-13         4845
       8  0.000001  log()                       -1.1370564081967013e-07  4.84e-13         2261

    total        1.5547063114206001
    error        9.999841881411131e-10
    evaluations  6980549
    status       tolerance met

A term's contribution and error both include its weight. With several threads, the last digits and the evaluations vary a little from run to run.

## Input
Each line of the file, or of standard input, has a weight, a function or a product of functions, and `LOW..HIGH` for each of 1 to 16 dimensions. A `#` begins a comment, and a line ends in LF, CR LF or a lone CR. Below, s is the sum of the coordinates, and r is the distance from the point (C, C, …).

| Function | Value |
|-|-|
| `gaussian(C, W)` | exp(−r² / 2W²) |
| `lorentzian(C, W)` | 1 / (1 + r² / W²) |
| `breit_wigner(M, W)` | 1 / ((s − M²)² + M²W²) |
| `exponential(K)` | exp(K s) |
| `cosine(K)` | cos(K s) |
| `power(P)` | s to the power P, with no bound below 0 |
| `log()` | ln s, with no bound below 0 |

| Option | |
|-|-|
| `-t`, `--tolerance ERROR` | The absolute error to allow in the sum. |
| `-r`, `--relative FRACTION` | The error to allow as a part of the sum, above 0 and below 1. |
| `-j`, `--threads N` | The number of workers. The default is one for each core. |
| `--max-evaluations N` | Give up rather than evaluate the functions more than N times. |

One of `-t` and `-r` is required. With both, the tolerance is the larger of the two.

It exits with 0 if the tolerance was met. If the budget, the memory or double precision ran out first, it prints its best answer and the reason, and exits with 1. Bad input gives 2, and lost output 3.

A tight tolerance in five or more dimensions can take minutes and gigabytes, so set a budget there.

Each number is rounded to the nearest double. A weight, parameter or bound that isn't 0, but is below about 2.2e-308 in size, would lose its digits, and is refused as too small.

Bounds are finite, and a large number can stand in for infinity. Coordinates are measured from LOW, so a large HIGH costs no digits, but a LOW that's far from a peak does. `gaussian(0, 1)` over `-1e10..1e10` can't meet a tolerance below 1e-5, and says so.

### Limits
- **A tiny LOW in place of 0 can stall a product of poles.** Four factors of `power(-0.5)`, each on its own axis, take 0.1 s at `-r 1e-2` over `0..1`. Over `1e-100..1` they run for minutes and fill the memory. Write 0 if the integral converges there.
- **A HIGH of 1e20 can be slow or refused.** `exponential(-1)` in five dimensions at `-r 1e-8` takes 20 times as long over `0..1e20` as over `0..32`, and six times the memory. `cosine(1) * exponential(-1) 0..1e20` is refused as out of range, while `0..1e15` works. Choose a HIGH that's not far beyond where the function has died away.
- **A strong pole can be refused,** though it converges. `power(-1.98) 0..0.001 0..0.001` overflows as its regions close in on 0. The run then exits with 2, and prints no results for the other terms either.

### A relative tolerance
With `--relative`, the tolerance is FRACTION times the absolute value of the total. So `-r 1e-6` asks for about six digits, whatever your units are:

    echo '1e-9 breit_wigner(91.19, 2.495)[1] * power(2)[2] 6400..10000 0..1' | tmp/integrate -r 1e-6 -j 1

    line  weight  function                                               contribution     error  evaluations
       1    1e-9  breit_wigner(91.19, 2.495)[1] * power(2)[2]  4.2327779505534506e-12  4.12e-18         1955

    total        4.2327779505534506e-12
    error        4.1186741444583875e-18
    evaluations  1955
    status       tolerance met

It applies to the whole weighted sum. A term that adds little may get few digits of its own, and terms that nearly cancel need many more.

A sum that's really 0 has no digits to find, so the run goes on until precision, the budget or the memory runs out, and exits with 1. The exception is one whose weights are all 0. If yours may be 0, add a `-t` that's small enough not to matter, as in `-r 1e-6 -t 1e-12`.

### Products
A term can multiply up to eight factors with `*`. Each is a function, which may be followed by its axes in square brackets:

    5 breit_wigner(91.19, 2.495)[1] * power(-1)[1] * gaussian(0, 0.3)[2, 3] 100..1e6 -1..1 -1..1

- Axes are numbered from 1, in the order of the bounds, and listed in any order. A factor without brackets has them all. Its s and r use only its own axes.
- Factors may share axes, and the term is constant along an axis that none uses. Only the axes of a power or a log need bounds of 0 or more.
- A term is refused as diverging if, for some k axes whose LOW is 0, the exponents of the powers that use no other axes add up to −k or less. A sum of several counts if it's within 1e-12 of that. So `power(-1.5) * power(1) 0..1` is accepted, and comes to 2.
- One evaluation is the whole product at one point.
- A factor may be too small or too large for a double if the others make up for it. A Lorentzian or a resonance that underflows is the exception, and what it loses is in the error. A resonance that overflows refuses the term.

## How far to trust the error
A region's error is the gap between two rules, which can agree by accident. So halves are also compared with their parent, and each one's error is at least a quarter of the change that they made to its value. A term's first estimate has no parent, and follows this rule:

**Until a term has been halved, its error is at least the distance from its estimated mean to its furthest sample,** times its volume and the size of its weight.

So a term is halved unless it's too small or too flat to matter. Only `power(P)` with a whole P from 0 to 7 is spared, since it's integrated exactly. This costs an easy term two more estimates, and a heavy run next to nothing.

Samples can miss much of a peak, and a product can have one where none of its factors does. So in a region that's wide beside a plain term's peak, or beside any factor's features, the error is a bound on the whole value there, and the region is halved along the axis where it's too wide. A run that stops at that stage may print an error that's far too large, up to 1e290.

The error is still an estimate and not a bound, though it's usually too large. `stet run test/survey.stet` compares single terms with their known values, in one to five dimensions, at tolerances from 1e-2 to 1e-6, on one thread and with a budget of 300,000:

| Terms | Successes | Outside the tolerance | The worst, in tolerances |
|-|-:|-:|-:|
| Round parameters on the unit cube | 18,950 | 5 | 1.9 |
| Random parameters and boxes | 97,582 | 11 | 1.9 |
| Random products | 24,748 | 10 | 3.5 |

Relative tolerances miss about as often. `stet run test/relative_survey.stet` tries fractions from 0.5 to 1e-6. There 3 of 47,149 successes miss on random terms, the worst by 1.2 times, and 2 of 9,443 on products, the worst by 1.8.

Those boxes are at most 1.5 wide. `stet run test/peak_survey.stet` tries **peaks in wide boxes:** Gaussians, Lorentzians and resonances with a W from 0.1 to 2.5, and falling powers, over sides of up to about 200 in one to five dimensions, at `-r` from 0.1 to 1e-4:

| Peaks in wide boxes | Successes | Outside the tolerance | The worst, in tolerances |
|-|-:|-:|-:|
| As plain terms | 37,340 | 1 | 1.2 |
| The same, as products with 1 | 37,293 | 2 | 1.3 |

A plain Lorentzian in more than five dimensions misses more often, though not by much. In a one-off trial in wide boxes, 16 of 17,191 successes missed in six to eight dimensions, and 55 of 4,253 in ten, the worst by 1.6 times. As a product, with `* exponential(0)` added, none of 3,430 missed, for about 20 times the evaluations.

So in up to five dimensions, about one success in ten thousand misses for plain terms, and one in three thousand for products. In a one-off trial on more random ones, 40 of 488,549 missed for plain terms, the worst by 2.8 times, and 87 of 247,426 for products, the worst by 10 times. Leave that much room in your tolerance if it matters. Nothing limits the miss if the two rules and the parent all agree by accident.

## How it works
| File in src/ | |
|-|-|
| term, factor, integrand | The input, a product's factors, and the built-in functions |
| divergence | Whether a term's integral is finite |
| cell | Boundaries, as whole numbers over powers of two |
| rule | The Gauss–Kronrod rule for one dimension, and Genz–Malik for more |
| blind_spots | A bound on the error when the samples have missed a peak |
| product_rule | The same rules for a product, whose factors are multiplied by adding their logarithms |
| steepness | Whether samples can see a plain term's peak, or a product's shape |
| ceiling, bell | A bound on a product's value if they can't |
| region | A cell's value and error, and whether halving can still help |
| packing, pile | Regions in 16 or 24 bytes, in piles of one term and nearly one error |
| rows, series | Arithmetic on 16 numbers at once |
| row_rule and its parts, pile_sampler | The work of rule, blind_spots and region, on 16 regions at once |
| worker, region_heap, pile_heap, lot | One thread's regions, which need no lock |
| trading | Mailboxes between neighbors in a ring |
| ledger, error_sum, value_sum, census, solver | The coordinator's exact account, and the threads around it |
| summary, moment, report | The result, and the checks before it's printed |
| proofs/ | Lemmas for packing and worker |

A worker halves a term's first 32 regions one at a time, by the plain code. After that it keeps them in piles, whose errors are within a quarter of each other, and halves its worst piles with vector instructions. Those use the same rule at the same points, but gather the arithmetic: the 93 samples of a Gaussian in five dimensions, for instance, are added up as products of a few factors for each axis. Each point still counts as one evaluation. A region's value and error are the plain code's to within rounding, and the error is then rounded up by less than one part in four million.

The plain code still takes every product, every term in one dimension, any region that's outside the range of the vector code or beside a peak as narrow as rounding, and any that's too narrow to pack. That's a side of less than 2⁻¹⁹ of the domain's in five dimensions, or about 2⁻⁴¹ in two.

## Speed
`tmp/integrate examples/heavy.txt -t 1e-6` adds up 60 terms in one to five dimensions, in two billion evaluations:

| | Time | Memory |
|-|-:|-:|
| Four cores with AVX-512 | 0.41 s | 240 MB |
| Four cores with AVX2 | 0.58 s | 240 MB |
| One core with AVX-512 | 1.5 s | 235 MB |
| Four cores, with the plain code alone | 9.7 s | 1,870 MB |

Workers check regions out and hand them in by batches of up to about 4,000. They spend under 2% of their time in calls to the coordinator, including waits for its lock, and under 1% on trading.

A peak in many dimensions has to be halved until its regions are narrow beside it, however loose the tolerance is. `gaussian(0, 1)` over `-5..5` in ten dimensions takes 37 billion evaluations and 0.5 s at `-r 0.1`.

With `--relative` they also keep an exact running total, so heavy.txt takes 20 to 40% longer for the same error. Products take no longer. Without it, no total is kept until the end.

Products don't go into piles, so they're slower. `tmp/integrate examples/products.txt -t 1e-9` adds up seven in one to four dimensions, in 84 million evaluations. These times are from a faster machine with AVX-512, so heavy.txt is shown again beside them:

| | products.txt | heavy.txt |
|-|-:|-:|
| Four cores | 0.61 s | 0.16 s |
| One core | 2.2 s | 0.56 s |
| Evaluations a second, on one core | 38 million | 3,500 million |
| Memory | 140 MB | 240 MB |

A Gaussian in four dimensions takes about the same evaluations when it's written as two factors, and 30 times as long. One factor that lists all the axes is as fast as it is without brackets.

## What's proved
The proofs are about the bookkeeping. **They don't say that the total is close to the true integral,** since every error is an estimate. Nor do they say that a run ends, or that it passes the checks in the next section.

Below, the *ledger* is the coordinator's account of errors and evaluations. A worker takes a *batch* of regions from it, halves them and hands the batch in.

**No part of a domain is skipped or counted twice.**
- A term's first region is its whole domain, and no region reaches outside it.
- A region's two halves hold each of its points exactly once.
- A worker never loses or doubles a region as it stores, halves and trades them. A mailbox hands over just what was put in it.
- Packing a region into a pile keeps its place, its value and the axis to halve it on.
- A region is measured on the box that its own fractions give within your bounds.

Those are proved for one worker at a time. Dealing out the first regions and gathering them all at the end are checked on every run. Turning fractions into doubles, and sampling the box, are only tested.

**A region's error counts until both halves are back.**
- The ledger starts with the error of each first region, and after that only a hand-in changes which errors count.
- A hand-in covers every region of its batch. It swaps their errors for those of their halves.
- One worker's turn at the ledger never changes another's batch.

Regions in piles are swapped in *groups* with nearly the same error. There it's proved that two halves are counted for each region, but not that a group's error is its regions'. Nor is it proved that packing keeps an error, or that the ledger adds errors up correctly. Instead, every run checks the ledger's sum against the regions' own errors.

**Success means that the estimated error meets your tolerance.**
- The ledger declares success only when no region is being worked on, and its total error is at most your `-t`, or at most your FRACTION times the size of its total.
- So `--relative` alone never passes a total that's smaller than its own error.
- Only a hand-in changes the ledger's total.
- The command exits with 0 only after the solver has reported success.

That the ledger's error is the one that's printed is checked on every run, and with `--relative` so is its total.

**Your budget is never exceeded.**
- The ledger's count of evaluations stays within `--max-evaluations`. It includes the first estimates, and every batch that's finished or in progress.
- Nothing is sampled unless the budget covers one estimate of each term.

That the count is the number of points that were really sampled is only tested.

**The ledger doesn't hold a run back.**
- It declares success at any hand-in that meets the tolerance and leaves no region being worked on.
- It gives a worker at least one region, if the worker's worst is urgent, the run still needs it and the budget covers it. It gives out no more regions than the worker has urgent ones.

These two take the ledger's word for whether the tolerance is met, what's urgent and what's still needed. Those judgments are only tested. So it isn't proved that effort goes to the largest errors, or that a run which gives up couldn't have succeeded.

## What's checked on every run
- A batch is handed in only with two halves for each of its regions. It may take off no more error than was checked out, and each group's error must fit its number of regions, to within a factor of two.
- The samplers count the points of the halves that they make, and a batch's count must be just what the ledger granted. A term's own evaluations are worked out from its number of regions.
- Before anything is printed, the volumes of each term's regions must add up to exactly its domain, and their weighted middles must balance at the domain's. That notices any one region that's lost, doubled or moved along an axis, though two slips could cancel.
- The regions' errors and evaluations must also add up to exactly the ledger's, and with `--relative` so must their values. So a success that's printed comes with an error that meets the tolerance for the total that's printed, and the total evaluations are the ones that the samplers counted.

## What's only tested
- That halving in a pile gives the plain code's values, errors and axes to within rounding, and its count of evaluations. That's on random regions of every function in 2 to 16 dimensions, with bounds of many scales that may be below 0 or far from it.
- That heaps give up their worst regions first, and keep their values and errors, and that the ledger's error is that of all the regions after every turn. With `--relative`, so is its total.
- That runs end, with the threads in many simulated orders, and take about as many evaluations as the textbook algorithm.
- That a relative tolerance takes about the evaluations of the absolute one that it comes to, isn't given up while the total may still grow to meet it, and isn't met by a total that has underflowed.
- That a sampler's count is the number of the rules' points, and that effort follows the weights.
- That the error of a term's first estimate covers its true miss, on random terms and products in one to five dimensions.
- That a product is refused as diverging just when the rule above says so, in any order of its factors and axes. It's compared with a model that tries every choice of axes.
- That a product's peaks are found, whether they're one factor's or only the product's, without fine halving along other axes, and that what its factors lose by underflow is in its error.
- That a plain term's peak in a wide box misses no more often than the survey above allows a product's to.
- That round numbers, and the order of its axes, don't add much to a product's work. That's on drawn products of logs, whole powers and smooth factors.
- That every term is read, with its line's number, under any mixture of line ends, and that a tiny number keeps its digits or is refused.
- Parsing, printing and all of the numerical work, including finding sharp peaks. Results are compared with known integrals, some with bounds 1e30 widths from a peak, and some that underflow before they're weighted.
