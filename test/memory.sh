#!/bin/sh
# A tolerance that would take more memory than there is still gets the best answer so far.
set -e

# The budget only keeps this test from filling the machine if it's going to fail.
code=0
echo '1 exponential(-9) 0..1 0..1 0..1 0..1' \
  | STET_MEMORY=100M "$PROGRAM" -t 1e-30 -j 4 --max-evaluations 4000000000 > out || code=$?
cat out
[ "$code" = 1 ]
grep -q 'NOT met: memory ran low' out
grep -q '^total  *0\.0001523405' out
