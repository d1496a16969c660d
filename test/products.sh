#!/bin/sh
# Runs products on real threads: among plain terms, the largest that's allowed, and whole powers.
set -e
. "$(dirname "$0")/check_total.sh"

awk 'BEGIN {
  pi = atan2(0, -1)
  for (i = 1; i <= 12; i++) {
    printf "1e5 gaussian(0.%d, 1e-5)[2] * exponential(-%d)[3, 1] 0..1 0..1 0..1\n", 10 + 7 * i, i
    sum += sqrt(2 * pi) * ((1 - exp(-i)) / i) ^ 2
    printf "-1 power(3) * exponential(-%d) 0..1e20\n", i
    sum -= 6 / i ^ 4
    printf "0.1 power(-0.5)[1] * cosine(%d)[2] 0..1 0..1 -1..1\n", i
    sum += 0.4 * sin(i) / i
    printf "-1e4 gaussian(0.%d, %de-4) 0..1 0..1\n", 20 + 5 * i, i
    sum -= 1e4 * 2 * pi * (i * 1e-4) ^ 2
  }
  printf "%.17g\n", sum > "exact"
}' > terms

for threads in 1 2 4 7 256; do
  "$PROGRAM" terms --tolerance 1e-7 --threads "$threads" > out
  check_total -t 1e-7 "with $threads threads"
done

# Eight factors in 16 dimensions, one of them a narrow peak.
awk 'BEGIN {
  printf "1e6 gaussian(0.3, 1e-6)[16]"
  for (i = 1; i <= 7; i++) printf " * exponential(-0.2)[%d, %d]", 2 * i, 2 * i - 1
  for (i = 1; i <= 16; i++) printf " 0..1"
  printf "\n"
  printf "%.17g\n", sqrt(2 * atan2(0, -1)) * ((1 - exp(-0.2)) / 0.2) ^ 14 > "exact"
}' > terms

"$PROGRAM" terms --tolerance 1e-4 > out
check_total -t 1e-4 "in 16 dimensions"

# The rules are exact for each of these powers, but not for the three together.
echo 1.4464373 > exact
echo '1 power(2)[1] * power(2)[2] * power(2)[3] * gaussian(0, 1)[4, 5, 6, 7]' \
  '0..1 0..1 0..1 -3..3 -3..3 -3..3 -3..3' > terms
"$PROGRAM" terms --relative 1e-4 --max-evaluations 100000000 > out || { cat out; exit 1; }
check_total -t 1.4465e-4 "with whole powers"
