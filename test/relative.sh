#!/bin/sh
# Runs relative tolerances on real threads: plain terms and products in tiny and huge units, and
# then the load that the program is tuned on.
set -e
. "$(dirname "$0")/check_total.sh"

for unit in 1e-200 -1e200; do
  awk -v unit="$unit" 'BEGIN {
    pi = atan2(0, -1)
    for (i = 1; i <= 12; i++) {
      printf "%g gaussian(0.%d, 1e-5)[2] * exponential(-%d)[1] 0..1 0..1\n", 1e5 * unit, 10 + 7 * i, i
      sum += sqrt(2 * pi) * (1 - exp(-i)) / i
      printf "%g gaussian(0.%d, %de-4) 0..1 0..1\n", -1e4 * unit, 20 + 5 * i, i
      sum -= 1e4 * 2 * pi * (i * 1e-4) ^ 2
      printf "%g exponential(-%d) 0..1 0..1 0..1\n", 2 * unit, i
      sum += 2 * ((1 - exp(-i)) / i) ^ 3
      printf "%g power(-0.5) 0..%d\n", -0.1 * unit, i
      sum -= 0.2 * sqrt(i)
    }
    printf "%.17g\n", sum * unit > "exact"
  }' > terms

  for threads in 1 2 4 7 256; do
    "$PROGRAM" terms --relative 1e-9 --threads "$threads" > out
    check_total -r 1e-9 "with $threads threads"
  done
done

# This fraction comes to heavy.sh's tolerance, so it should take the same evaluations.
echo 2649.49362066981 > exact
"$PROGRAM" "$(dirname "$0")/../examples/heavy.txt" --relative 3.774e-10 > out
check_total -r 3.774e-10 "for heavy.txt"
awk '$1 == "evaluations" { exit !(1.95e9 < $2 && $2 < 2e9) }' out || { cat out; exit 1; }
