# Scripts share this by sourcing it. It has no #! line, so it isn't run as a test.
#
# check_total -t ERROR|-r FRACTION WHICH_RUN fails unless the error in the file `out` is above 0,
# meets that tolerance, and covers the distance from its total to the one in the file `exact`.
check_total() {
  awk -v exact="$(cat exact)" -v kind="$1" -v tolerance="$2" '
    $1 == "total" { miss = $2 - exact; size = $2 < 0 ? -$2 : $2 }
    $1 == "error" { error = $2 + 0 }
    END {
      allowed = kind == "-r" ? tolerance * size : tolerance + 0
      exit !(0 < error && error <= allowed && -error <= miss && miss <= error)
    }
  ' out || { echo "$3, expected $(cat exact), but got:"; cat out; exit 1; }
}
