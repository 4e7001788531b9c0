#!/bin/sh
# Text files are read on all cores by vector code, unless they're unusual. A built program has to
# give the same answers either way, and on one core too.
set -eu

# A rippled wall of 80,000 triangles, with a hollow in it.
awk 'function point(i, j,   a, r) {
    i %= 200
    a = 6.283185307 * i / 200
    r = 4 - j / 400 + 0.004 * sin(37 * i + 11 * j * j) - 0.3 * exp(-((i - 60) ^ 2 + (j - 90) ^ 2) / 400)
    return sprintf("%.6f %e %.9g", r * cos(a), r * sin(a), j / 40 + 0.5 * cos(2 * a))
  }
  function triangle(i1, j1, i2, j2, i3, j3) {
    print "f", j1 * 200 + i1 % 200 + 1, j2 * 200 + i2 % 200 + 1, j3 * 200 + i3 % 200 + 1 > "a.obj"
    printf "facet normal 0 0 0\n outer loop\n  vertex %s\n  vertex %s\n  vertex %s\n endloop\nendfacet\n",
      point(i1, j1), point(i2, j2), point(i3, j3) > "a.stl"
  }
  BEGIN {
    for (j = 0; j <= 200; j++) for (i = 0; i < 200; i++) print "v", point(i, j) > "a.obj"
    for (i = 0; i < 200; i++) print point(i, 40) > "rim"
    print "solid wall" > "a.stl"
    for (j = 0; j < 200; j++) for (i = 0; i < 200; i++) {
      triangle(i, j, i + 1, j, i + 1, j + 1)
      triangle(i, j, i + 1, j + 1, i, j + 1)
    }
    print "endsolid wall" > "a.stl"
  }'

# A comment in an STL file, or one on an OBJ file's face, leaves the file to the plain reader.
{ cat a.stl; echo '# the end'; } > plain.stl
sed '$s/$/ # the end/' a.obj > plain.obj

"$PROGRAM" find plain.stl rim -o expected.ply > expected.txt
grep -q '^Below the rim  *gray  *16,000 ' expected.txt
for mesh in a.stl a.obj plain.obj; do
  for cores in 1 4; do
    STET_CORES=$cores "$PROGRAM" find $mesh rim -o found.ply > found.txt
    cmp expected.txt found.txt
    cmp expected.ply found.ply
  done
done

# A pipe can be read only once.
mkfifo pipe.stl
cat a.stl > pipe.stl &
"$PROGRAM" find pipe.stl rim -o found.ply > found.txt
cmp expected.ply found.ply
