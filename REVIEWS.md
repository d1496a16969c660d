# Reviews

## 2027-01-08, at 2fa6139
Three bugs, and four known gaps for the owner to decide on. Times are on four cores, with `STET_MEMORY=8G`.

### What I tried
- 40,000 random terms and separable products with `-r`, in 1 to 9 dimensions and with bounds up to 1e12, against exact values from mpmath. Then a closer search among Gaussians and resonances with round parameters.
- 54,000 products that share axes, half of them with numbers scaled by 1e±20 to 1e±250, each at loose tolerances against a tight run.
- 5,000 sums on 1 to 256 threads, with small budgets and unreachable tolerances. None panicked, hung, went over its budget, or had a status that disagreed with its printed error.
- 300,000 terms, 16 dimensions, low memory, a full disk, CR LF, a byte order mark, odd numbers and options, and the output piped back in. Nothing was wrong there.

### Bug 1: "tolerance met" on a resonance that's 16% off, when 0.1% was asked for
    echo '1 breit_wigner(0.7, 0.5) 0..20 0..11' | tmp/main -r 1e-3

- **Right:** 6.9425242, which is the integral of min(s, 11, 31 − s) / ((s − 0.49)² + 0.35²) from 0 to 31. The program agrees at `-r 1e-10`.
- **Seen:** total 5.8397054, error 0.0048, "tolerance met" and exit code 0. That's 189 tolerances out. It's the same on one thread or four, and with `-t 5e-3`. `-r 1e-2` gives 5.8397 too, so tightening the tolerance seems to confirm it.
- **Others:** `1 breit_wigner(1.4, 1) 0..40 0..22` at `-r 1e-3` misses by 217 tolerances. `1 breit_wigner(1.2, 0.8) 0..15 0..15` at `-r 1e-2` gives 4.872 for 6.146. `1 gaussian(1.3, 0.8) 0..20 0..20` at `-r 0.1` gives 1.787 for 3.613.
- **Why it counts:** README.md allows that nothing limits an accidental miss. But it gives a rate of one in a thousand, and advises leaving room for 14 times. I made 151,128 runs of `breit_wigner(M, W) 0..A 0..B`, with M from 0.2 to 2 and W from 0.1 to 1.5 in tenths, whole A and B up to 40, and `-r` of 1e-2, 1e-3 and 1e-4. Of those, 1,139 missed, and 137 by more than 14 times. With `* power(0)` added, which multiplies by 1, none of the same runs missed.

### Bug 2: an easy product of logs fills the memory and never converges
    echo '1 exponential(-1)[1] * log()[2] * log()[3] * log()[4] 0..1 0..2 0..2 0..2' | tmp/main -r 1e-2

- **Right:** (1 − 1/e)(2 ln 2 − 2)³ = −0.146110, at once. With the axes renumbered so that the exponential's is last, it takes 91,485 evaluations and 0.06 s.
- **Seen:** 5.2 billion evaluations in 44 s, then "memory ran low" and exit code 1, with a total of −0.0582 and an error of 0.0582. Without `STET_MEMORY` its limit is 70% of the machine's memory.
- **In three dimensions:** `1 power(-3)[1] * log()[2] * log()[3] 1e6..1e7 0..2 0..2` at `-r 1e-3` ends the same way after 31 s, with an error as large as its total. It's 1.86434e-13, and takes 0.06 s with the power's axis last.
- **With `-t`:** `1 log()[1] * log()[2] * log()[3] * log()[4] 0..2 0..2 0..2 0..2` at `-t 1e-2` ends the same way after 44 s, with 0.0566 for (2 ln 2 − 2)⁴ = 0.141854. Over `0..2.001` it takes 0.07 s.

### Bug 3: three factors of `power(2)` take hundreds of times the work of `power(2.01)`
    echo '1 power(2)[1] * power(2)[2] * power(2)[3] * gaussian(0, 1)[4, 5, 6, 7] 0..1 0..1 0..1 -3..3 -3..3 -3..3 -3..3' | tmp/main -r 1e-4

- **Right:** 1.446437, in well under a second. With 2.01 for each exponent, which is no smoother, it takes 26 million evaluations and 0.15 s.
- **Seen:** the right total, after 14.4 billion evaluations and 56 s on all four cores.
- **It grows with the dimensions:** the same three powers times `exponential(-1)[4, 5, 6, 7, 8, 9, 10]`, over `0..1` on every axis, take 12.3 billion evaluations and 32 s at only `-r 1e-3`. With 2.01 they take 3.5 million and 0.07 s.

### Known gaps, for the owner to decide
README.md or NOTES.md names each of these. None gives a false success.

1. **A damped wave up to 1e20 is refused.** `1 cosine(1) * exponential(-1) 0..1e20` is 0.5, but exits with 2 as "out of double precision's range". NOTES.md has that rule, while README.md says that a HIGH of 1e20 does no harm. `0..1e15` works, and the message doesn't suggest it.
2. **A large number can't stand in for minus infinity.** `1 gaussian(0, 1) -1e20..1e20` at `-t 1e-3` prints a total of 0 for 2.5066, with an error of 2e7, and exits with 1. `1 exponential(1) -1e20..0` gives 0 for 1.
3. **With `-r` alone, a sum that's really 0 fills the memory.** `1 cosine(6.283185307179586) 0..1 0..1 0..1 0..1` at `-r 1e-3` reaches its limit in 4 s. There's no budget by default, which could hurt on a shared machine.
4. **A small value can be refused as out of range.** `1 exponential(-1) 0..1e300` is 1, and `1 power(-1) 1e-300..1` is 690.8, but both exit with 2. NOTES.md refuses a term if any region's error passes 1e290.

## 2027-01-09, at f57c626
Three more bugs, and two more gaps for the owner to decide on. The code hasn't changed since the review above, so its bugs and gaps are still open, and the numbers go on from there. Times are on four cores with 24 GB, and the default memory limit unless one is given.

### What I tried
- The ticket's "same answer and speed as today": 5,000 runs with `-t` on one thread, against a build of a49fdb2. The output and exit code were the same each time. heavy.txt and products.txt took the same time to within about 5%, on 1 to 256 threads.
- 28,000 plain terms with round parameters, of all seven functions in 1 to 16 dimensions, against exact values. Of 120,409 successes, 81 missed, and none of those in one dimension. Only resonances missed by more than four times, as in bug 1. The worst was 31 times, for `1 breit_wigner(2.7, 2.2) -1..99 -1..0 -1..99` at `-r 1e-2`.
- 16,000 products that share axes, against a separate quadrature and not the program's own tight runs. Of 66,837 successes, 13 missed, the worst by 2.7 times, which agrees with README.md.
- 8,000 sums of 1 to 30 terms on 1 to 7 threads, at tolerances down to 1e-15, with the total and each row against exact values. One success missed, by 1.03 times. The worst row was a resonance whose error was 31 times too small.
- Poles at or just above 0, and a HIGH of 1e20, in up to 15 dimensions. Bugs 4 and 5 came from these.
- Input through a link, a named pipe or a closed stream, a folder, UTF-16, Latin-1 in a comment, and odd spellings of a term. Bug 6 and gap 6 came from these.

### Bug 4: a tiny cutoff in place of 0 makes an easy product run for minutes, and then fail
    echo '1 power(-0.5)[1] * power(-0.5)[2] * power(-0.5)[3] * power(-0.5)[4] 1e-100..1 1e-100..1 1e-100..1 1e-100..1' | tmp/main -r 1e-2

- **Right:** (2 − 2e-50)⁴ = 16, at once. Over `0..1`, which has the poles themselves in it, that takes 7.8 million evaluations and 0.08 s. A tiny LOW is a common way to keep off a pole.
- **Seen:** 14.8 billion evaluations in 145 s, then "memory ran low" and exit code 1, with an error of 15,747 on a total of 16.
- **Milder cutoffs:** `1e-50..1` takes 18 s. Five such factors take 1.6 s over `0..1`, 10 s over `1e-12..1` and 46 s over `1e-20..1`. Over `1e-30..1` I stopped them after 170 s.
- **In two dimensions:** `1 power(-0.5)[1] * power(-0.5)[2] 1e-300..1 1e-300..1` at `-r 1e-2` exits with 1 and "double precision can't reach it". It's 4, and over `0..1` it succeeds in 11,645 evaluations. Three such factors end the same way, with an error of 1.6e149 on a total of 8.

### Bug 5: a HIGH of 1e20, which "does no harm", makes a plain term 20 to 150 times slower
    echo "1 exponential(-1) $(printf '0..1e20 %.0s' $(seq 11))" | tmp/main -r 1e-2

- **Right:** 1, in about a second. Over `0..32`, which is the same integral to 12 digits, it takes 158 billion evaluations and 0.8 s.
- **Seen:** the right total, after 191 billion evaluations and 120 s. With `STET_MEMORY=8G`, which is enough for `0..32`, it ends after 67 s with "memory ran low" and exit code 1. `0..1000` ends that way too.
- **In fewer dimensions:** five at `-r 1e-9` take 31 s against 1.4 s, and fail with 8 GB. `gaussian(0, 1)` in seven at `-r 1e-7` takes 19 s, against 0.9 s over `0..8`.
- **Why it counts:** README.md tells users to let a large number stand in for infinity, and says that 1e20 does no harm. "How it works" does say that narrow regions take the plain code, but nothing links that to the choice of HIGH.

### Bug 6: a weight that's too small for a double becomes 0, and gives "tolerance met"
    echo '1e-330 exponential(1) 0..690' | tmp/main -r 1e-3

- **Right:** 4.6046e-31, which is 1e-330 (e⁶⁹⁰ − 1), or else a refusal. NOTES.md refuses a weight that leaves a double's normal range, and says that a total which has lost its digits by underflow isn't a success. A weight of `1e-300` gives 0.46046, and `1e-320` is refused.
- **Seen:** a total of 0, an error of 0, "tolerance met" and exit code 0. The only sign is that the table shows the weight as 0.
- **With a wider domain:** `1e-320 power(2) 0..1e20` at `-r 1e-9` isn't refused. It gives 3.333296e-261 for 3.333333e-261 with "tolerance met", which is 11,000 tolerances out.
- Few users will have such a weight, so this comes last.

### More gaps, for the owner to decide
5. **A strong pole on a small domain is refused, and the other terms' results go with it.** `1 power(-2.95) 0..0.001 0..0.001 0..0.001` is 7.2661, but exits with 2 as "out of double precision's range", even at `-r 0.1`. Over `0..1` it succeeds at `-r 1e-2`. `1 power(-1.98) 0..0.001 0..0.001`, which is 43.817, is refused too. NOTES.md has the rule: a sample that overflows after some halvings refuses the term, and nothing is printed.
6. **A bare CR doesn't end a comment.** `printf '1 power(2) 0..1 # a\r1 power(3) 0..1\r' | tmp/main -r 1e-3` gives 1/3 for 7/12, with exit code 0 and one row in the table. It takes a file with the old Mac line ends, and a comment after its first term.
