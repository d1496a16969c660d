#!/bin/sh
# Runs the built program on real threads, and compares its total with the exact sum.
set -e
. "$(dirname "$0")/check_total.sh"

# 48 terms: narrow peaks in one and two dimensions, smooth terms in three, and singular ones.
awk 'BEGIN {
  pi = atan2(0, -1)
  for (i = 1; i <= 12; i++) {
    printf "%d lorentzian(0.%d, 1e-5) 0..1\n", 1000 * i, 10 + 7 * i
    center = (10 + 7 * i) / 100
    sum += 1000 * i * 1e-5 * (atan2(1 - center, 1e-5) + atan2(center, 1e-5))
    printf "-1e4 gaussian(0.%d, %de-4) 0..1 0..1\n", 20 + 5 * i, i
    sum -= 1e4 * 2 * pi * (i * 1e-4) ^ 2
    printf "2 exponential(-%d) 0..1 0..1 0..1\n", i
    sum += 2 * ((1 - exp(-i)) / i) ^ 3
    printf "0.1 power(-0.5) 0..%d\n", i
    sum += 0.2 * sqrt(i)
  }
  printf "%.17g\n", sum > "exact"
}' > terms

for threads in 1 2 4 7 256; do
  "$PROGRAM" terms --tolerance 1e-8 --threads "$threads" > out
  check_total -t 1e-8 "with $threads threads"
done
