#!/bin/sh
# Runs the load that the program is tuned on. The expected total is from a run with a tenth of the
# tolerance, and halving the worst region each time takes 1.962 billion evaluations.
set -e

"$PROGRAM" "$(dirname "$0")/../examples/heavy.txt" --tolerance 1e-6 > out
awk '
  $1 == "total" { miss = $2 - 2649.49362066981 }
  $1 == "error" { error = $2 + 0 }
  $1 == "evaluations" { spent = $2 + 0 }
  END { exit !(error <= 1e-6 && -1e-8 < miss && miss < 1e-8 && 1.95e9 < spent && spent < 2e9) }
' out || { cat out; exit 1; }
