#!/bin/sh
# However a file's size is made up, the time to read it mustn't grow much faster than that size.
set -eu

# Expects that exit code, well before a reader that takes quadratic time could finish.
expect_exit() {
  code=0
  timeout 20 "$PROGRAM" find "$2" "$3" -o model.ply > report 2>&1 || code=$?
  test "$code" = "$1" || { echo "$2 with $3 exited with $code, and not $1"; exit 1; }
}

printf '0 0 0.9\n1 0 0.9\n0 1 0.9\n' > rim
size=200000

# Turns lines of x and y into an OBJ file of one face.
one_face() {
  awk '{ print "v", $0, 1 } END { printf "f"; for (i = 1; i <= NR; i++) printf " %d", i; print "" }'
}

# A fan from any corner along the bottom of this U only folds at its very end.
{
  awk -v n=$size 'BEGIN { for (i = 0; i < n; i++) print 3 * i / n, 0 }'
  printf '3 0\n3 3\n2 3\n2 1\n1 1\n1 3\n0 3\n'
} | one_face > u.obj
expect_exit 2 u.obj rim

circle() {
  awk -v n=$size 'BEGIN {
    for (i = 0; i < n; i++) printf "%.7f %.7f\n", 5 * cos(6.283185 * i / n), 5 * sin(6.283185 * i / n)
  }'
}

circle | one_face > disk.obj
expect_exit 0 disk.obj rim

repeated() { awk -v n=$size -v text="$1" 'BEGIN { for (i = 0; i < n; i++) printf "%s", text }'; }
facet='facet\nouter\nvertex 0 0 1\nvertex 1 0 1\nvertex 0 1 1\nendloop\nendfacet\n'

repeated "solid\n${facet}endsolid\n" > solids.stl
expect_exit 0 solids.stl rim

{ printf solid; repeated ' facet name'; printf "\n${facet}endsolid\n"; } > name.stl
expect_exit 0 name.stl rim

{
  printf 'ply\nformat ascii 1.0\nelement vertex 3\n'
  printf 'property float %s\n' x y z
  printf 'element face 1\nproperty list uchar int vertex_indices\n'
  repeated 'element other 0\n'
  repeated 'property float other\n'
  printf 'end_header\n0 0 1\n1 0 1\n0 1 1\n3 0 1 2\n'
} > header.ply
expect_exit 0 header.ply rim

circle | awk '{ printf "%.7f %.7f 0.9\n", 0.3 + $1 / 20, 0.3 + $2 / 20 }' > long_rim
expect_exit 0 name.stl long_rim
