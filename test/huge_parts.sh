#!/bin/sh
# However a file's size is made up, the time to read it mustn't grow much faster than that size.
set -eu

# Expects that exit code, well before a reader that takes quadratic time could finish.
expect_exit() {
  code=0
  timeout 20 "$PROGRAM" find "$2" "$3" -o model.ply > report 2>&1 || code=$?
  test "$code" = "$1" || { echo "$2 with $3 exited with $code, and not $1"; exit 1; }
}

printf '9 9 0\n-9 9 0\n-9 -9 0\n9 -9 0\n' > rim
size=200000

# Turns lines of x and y into an OBJ file of one face.
one_face() {
  awk '{ print "v", $0, 1 } END { printf "f"; for (i = 1; i <= NR; i++) printf " %d", i; print "" }'
}

# A fan from any corner along the bottom of this U only folds at its very end.
{
  awk -v n=$size 'BEGIN { for (i = 0; i < n; i++) print 3 * i / n, 0 }'
  printf '3 0\n3 3\n2 3\n2 1\n1 1\n1 3\n0 3\n'
} | one_face > u.obj
expect_exit 2 u.obj rim
