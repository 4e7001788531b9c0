#!/bin/sh
# Runs the README's example with the built program, $PROGRAM, in an empty folder.
set -eu

"$PROGRAM" sample -o demo
"$PROGRAM" find demo/tooth.stl demo/rim.pts -o demo/seated.ply --axis 0,0,1 > report
grep -q '^Overhang  *red  *[1-9]' report
test "$(head -n 1 demo/seated.ply)" = ply

# A link to an input is still that input.
ln -s demo/tooth.stl link.ply
code=0
"$PROGRAM" find demo/tooth.stl demo/rim.pts -o link.ply 2> error || code=$?
test "$code" = 2
grep -q 'is one of the inputs' error
