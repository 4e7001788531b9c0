#!/bin/sh
# Surveys a tooth of a million triangles, which is more than a scan of one tooth has. The built
# program's vector code has to find what it finds on a coarse mesh of the same tooth.
set -eu

"$PROGRAM" sample -o coarse
"$PROGRAM" sample -o fine --detail 720
"$PROGRAM" find coarse/tooth.stl coarse/rim.pts -o coarse.ply > coarse.txt
"$PROGRAM" find fine/tooth.stl fine/rim.pts -o fine.ply > fine.txt

# The two directions are within 0.2 degrees, whose cosine is 0.999994.
awk -F '[ ,]+' '
  $1 == "Direction" && NR == FNR { x = $2; y = $3; z = $4 }
  $1 == "Direction" && NR != FNR { cosine = x * $2 + y * $3 + z * $4 }
  END { exit !(cosine > 0.999994) }
' coarse.txt fine.txt

# The classes add up to the mesh. Each triangle takes 50 bytes of an STL file.
triangles=$(( ($(wc -c < fine/tooth.stl) - 84) / 50 ))
classed=$(tail -n 6 fine.txt | tr -d , | awk '{ sum += $(NF - 1) } END { print sum }')
test "$triangles" -gt 1000000
test "$classed" -eq "$triangles"

# The model is the same mesh, so surveying it again changes nothing.
"$PROGRAM" find fine.ply fine/rim.pts -o again.ply > again.txt
cmp fine.txt again.txt
cmp fine.ply again.ply

# A preferred direction far outside the cone has the overhang that it has as the axis, and changes
# nothing else.
"$PROGRAM" find fine.ply fine/rim.pts -o again.ply --axis 1,0,1 --max-tilt 0 > again.txt
overhang=$(awk 'NR == 3 { print $2 }' again.txt)
"$PROGRAM" find fine.ply fine/rim.pts -o again.ply --prefer 1,0,1 > again.txt
test "$(sed -n 6p again.txt)" = "Preferred   not taken, overhang $overhang mm²·°"
test "$(sed 5,6d again.txt)" = "$(sed 5d fine.txt)"
cmp fine.ply again.ply

# One wild vertex mustn't make each point of the rim try every triangle. This one is in the base.
printf '\000\000\000\377' | dd of=fine/tooth.stl bs=1 seek=104 conv=notrunc 2> /dev/null
awk '/ / { for (i = 0; i < 50; i++) print }' fine/rim.pts > dense.pts
timeout 20 "$PROGRAM" find fine/tooth.stl dense.pts -o wild.ply > wild.txt
test "$(head -n 5 wild.txt)" = "$(head -n 5 fine.txt)"

# That vertex is gray, so it changes no depth either. The hollow is as deep as on the coarse mesh.
"$PROGRAM" find fine.ply fine/rim.pts -o deep.ply --allowance 0.01 > deep.txt
"$PROGRAM" find fine/tooth.stl fine/rim.pts -o wild.ply --allowance 0.01 > wild.txt
"$PROGRAM" find coarse/tooth.stl coarse/rim.pts -o coarse.ply --allowance 0.01 > coarse.txt
test "$(head -n 5 deep.txt)" = "$(head -n 5 fine.txt)"
test "$(grep -v gray wild.txt)" = "$(grep -v gray deep.txt)"
test "$(grep Deepest deep.txt)" = "$(grep Deepest coarse.txt)"
test "$(tail -n 1 deep.txt)" = "Verdict     block out"
