# Reviews

## 2027-01-08, at 2fa6139
Three bugs, and four known gaps for the owner to decide on. Times are on four cores, with `STET_MEMORY=8G`.

### What I tried
- 40,000 random terms and separable products with `-r`, in 1 to 9 dimensions and with bounds up to 1e12, against exact values from mpmath. Then a closer search among Gaussians and resonances with round parameters.
- 54,000 products that share axes, half of them with numbers scaled by 1e±20 to 1e±250, each at loose tolerances against a tight run.
- 5,000 sums on 1 to 256 threads, with small budgets and unreachable tolerances. None panicked, hung, went over its budget, or had a status that disagreed with its printed error.
- 300,000 terms, 16 dimensions, low memory, a full disk, CR LF, a byte order mark, odd numbers and options, and the output piped back in. Nothing was wrong there.

### Bug 1: "tolerance met" on a resonance that's 16% off, when 0.1% was asked for
    echo '1 breit_wigner(0.7, 0.5) 0..20 0..11' | tmp/main -r 1e-3

- **Right:** 6.9425242, which is the integral of min(s, 11, 31 − s) / ((s − 0.49)² + 0.35²) from 0 to 31. The program agrees at `-r 1e-10`.
- **Seen:** total 5.8397054, error 0.0048, "tolerance met" and exit code 0. That's 189 tolerances out. It's the same on one thread or four, and with `-t 5e-3`. `-r 1e-2` gives 5.8397 too, so tightening the tolerance seems to confirm it.
- **Others:** `1 breit_wigner(1.4, 1) 0..40 0..22` at `-r 1e-3` misses by 217 tolerances. `1 breit_wigner(1.2, 0.8) 0..15 0..15` at `-r 1e-2` gives 4.872 for 6.146. `1 gaussian(1.3, 0.8) 0..20 0..20` at `-r 0.1` gives 1.787 for 3.613.
- **Why it counts:** README.md allows that nothing limits an accidental miss. But it gives a rate of one in a thousand, and advises leaving room for 14 times. I made 151,128 runs of `breit_wigner(M, W) 0..A 0..B`, with M from 0.2 to 2 and W from 0.1 to 1.5 in tenths, whole A and B up to 40, and `-r` of 1e-2, 1e-3 and 1e-4. Of those, 1,139 missed, and 137 by more than 14 times. With `* power(0)` added, which multiplies by 1, none of the same runs missed.

### Bug 2: an easy product of logs fills the memory and never converges
    echo '1 exponential(-1)[1] * log()[2] * log()[3] * log()[4] 0..1 0..2 0..2 0..2' | tmp/main -r 1e-2

- **Right:** (1 − 1/e)(2 ln 2 − 2)³ = −0.146110, at once. With the axes renumbered so that the exponential's is last, it takes 91,485 evaluations and 0.06 s.
- **Seen:** 5.2 billion evaluations in 44 s, then "memory ran low" and exit code 1, with a total of −0.0582 and an error of 0.0582. Without `STET_MEMORY` its limit is 70% of the machine's memory.
- **In three dimensions:** `1 power(-3)[1] * log()[2] * log()[3] 1e6..1e7 0..2 0..2` at `-r 1e-3` ends the same way after 31 s, with an error as large as its total. It's 1.86434e-13, and takes 0.06 s with the power's axis last.
- **With `-t`:** `1 log()[1] * log()[2] * log()[3] * log()[4] 0..2 0..2 0..2 0..2` at `-t 1e-2` ends the same way after 44 s, with 0.0566 for (2 ln 2 − 2)⁴ = 0.141854. Over `0..2.001` it takes 0.07 s.

### Bug 3: three factors of `power(2)` take hundreds of times the work of `power(2.01)`
    echo '1 power(2)[1] * power(2)[2] * power(2)[3] * gaussian(0, 1)[4, 5, 6, 7] 0..1 0..1 0..1 -3..3 -3..3 -3..3 -3..3' | tmp/main -r 1e-4

- **Right:** 1.446437, in well under a second. With 2.01 for each exponent, which is no smoother, it takes 26 million evaluations and 0.15 s.
- **Seen:** the right total, after 14.4 billion evaluations and 56 s on all four cores.
- **It grows with the dimensions:** the same three powers times `exponential(-1)[4, 5, 6, 7, 8, 9, 10]`, over `0..1` on every axis, take 12.3 billion evaluations and 32 s at only `-r 1e-3`. With 2.01 they take 3.5 million and 0.07 s.

### Known gaps, for the owner to decide
README.md or NOTES.md names each of these. None gives a false success.

1. **A damped wave up to 1e20 is refused.** `1 cosine(1) * exponential(-1) 0..1e20` is 0.5, but exits with 2 as "out of double precision's range". NOTES.md has that rule, while README.md says that a HIGH of 1e20 does no harm. `0..1e15` works, and the message doesn't suggest it.
2. **A large number can't stand in for minus infinity.** `1 gaussian(0, 1) -1e20..1e20` at `-t 1e-3` prints a total of 0 for 2.5066, with an error of 2e7, and exits with 1. `1 exponential(1) -1e20..0` gives 0 for 1.
3. **With `-r` alone, a sum that's really 0 fills the memory.** `1 cosine(6.283185307179586) 0..1 0..1 0..1 0..1` at `-r 1e-3` reaches its limit in 4 s. There's no budget by default, which could hurt on a shared machine.
4. **A small value can be refused as out of range.** `1 exponential(-1) 0..1e300` is 1, and `1 power(-1) 1e-300..1` is 690.8, but both exit with 2. NOTES.md refuses a term if any region's error passes 1e290.
