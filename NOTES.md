# Notes

## Open questions
None.

## Rules that must always hold
1. The direction that I get is never tilted further than I permitted.
2. No direction that was tried has less overhang than the one that I get.
3. Nothing gray changes the direction that I get, or a depth.
4. Every other triangle gets exactly one class, and a surface that would catch the crown is never shown as safe. An overhang is always red or pink.
5. The SIMD angles agree with a plain version within 0.001°.
6. A file that breaks its format is refused and never half read, and my input files are never overwritten.
7. Where the rim parts the surface, an overhang on the crown's side, clear of the rim, is never gray. Where it doesn't, I'm told.
8. With `--allowance`, a judged triangle that's deeper than it, by over 0.004 mm, is always red or purple and in exactly one undercut, and I'm never told `seats`.
9. `--allowance` never changes the report's first five lines, or the line about `--prefer`.
10. I'm told `taken` just if my direction was chosen, and then every figure, color and depth is for that direction.
11. Naming a direction never leaves me with more overhang than I'd have had without it.
12. A rim whose ends are over 1 mm apart, and over twice its longest other step, never gets an answer.
13. Where the crown's side is found, a hole that's clear of the rim never gets a right tooth refused as inside out, or an inside-out one accepted.
14. A root, socket or joined neighbor is never judged in place of the tooth without my being told, within the limits that README.md gives.

## Other rules
- Triangles are joined where they share an edge, with its ends at equal coordinates, however many share it. 0 and -0 are equal.
- A triangle that the rim crosses isn't split, and goes by the side of its center. One whose center is within 0.1 mm of the rim may go either way.
- A side is gum, and never the crown's, if it spreads outside the rim's outline by a tenth of what that encloses lower than the rim, or by a fifth that's higher and flatter than 45°. One that's four fifths closed is only gum if a fifth is lower.
- A side has a top if what's higher than the rim and within its outline comes to a tenth of what that encloses, where area counts for less the further it is from the rim's middle. It also has to have less such area outside the outline than within, or be four fifths closed.
- A side is hidden if other surface is over it across a tenth of the outline. What's more than 1 mm over the rim's highest point hides nothing.
- A socket's mouth is never the crown's side. Where the rim is laid on several pieces, that's a side that isn't four fifths closed, if its piece has another that's hidden across over twice what it covers itself, plus a tenth of the outline.
- The crown's side is the one with the most top, but a closed stump on a piece that's nearest to the rim comes first, and then a side that isn't hidden.
- If no side has a top, the crown's is the only one that isn't hidden or gum, and is a hollow or a rising wall. A hollow that faces inward only counts if its own piece goes on under or around it, and a wall only if no loose piece has a top. With two such sides or none, the rim counts as not parting the surface.
- So it does if the side that's found faces inward and one that faces outward could be the tooth too, or if it's an open band that hides under a quarter of a hollow on another piece.
- The rim is laid on each piece that's nowhere over 0.25 mm further from it than the nearest surface is. If there's none, as with a tooth in two halves, it counts as not parting the surface.
- Such a piece that isn't the crown's is all gray if it's within 0.25 mm of each of the rim's points. But it goes by height if its area is under a tenth of what the rim encloses, or it has walls that face outward, aren't a mouth, and either have a top or stand on nothing lower than the rim.
- Where the rim runs along an edge at which the surface branches, it parts every branch, and only the one with the top is the crown's.
- By height, a triangle is below the rim if its center is lower than the nearest point of the rim, measured along the normal of the rim's loop. One that's level with it, within 0.001 mm, is above it if it faces up, and otherwise below.
- `find` warns if it judged surface that, seen from above, is more than twice the rim's radius from the rim's middle. Height doesn't count.
- The best of the directions tried is enough, though one that wasn't tried may have less overhang. A trial may pass over triangles that can't change its result.
- A lean under -0.01° is an overhang, one up to the taper limit is a good wall, one up to 45° has too much taper, and the rest is top or shoulder. A lean from -0.01° to 0° still counts in the total overhang.
- A triangle with no area has a class of its own, and doesn't affect the choice.
- Without `--allowance`, only a triangle's own lean is judged, so a good wall in the shadow of an overhang stays blue.
- Depths are measured in steps of 1/65,536 mm, so two that differ only by a mesh file's rounding are nearly always equal. The classes, the order of undercuts and the model all use that one number.
- Red and purple triangles that share an edge are in one undercut, whatever else shares it. A shared corner or a black triangle between them doesn't join them.
- The count of undercuts has commas, as the other counts do.
- Of directions with equal overhang, the one whose worst lean is greatest wins, and then the one tried first. But a preferred one that's permitted wins any tie.
- A preferred direction that's tilted too far is `not taken`, with its true overhang and exit 0, and isn't refused.
- A preferred direction on the edge of the permitted tilt is permitted. Its angle is allowed 0.000000000001° for the rounding of the arithmetic.
- If rounding to six decimals would take the direction past the permitted tilt, the vector in the report and the model's header is moved 0.00005° toward the axis first. Under a permitted tilt of 0.00005°, it may be that far from the axis. The colors use the direction before it's rounded.
- The order of a triangle's corners says which way it faces. Stored normals are ignored, and a mesh that's inside out above the rim is refused, as is one with no surface there. If everything went by height, either refusal says so.
- The warning about flipped triangles counts an edge only if it has just two triangles, which are both judged and have an area.
- A rim is refused if it has under 3 points, encloses almost nothing for its length (as shuffled points do), or is over 60° from square to the axis. So is one that, seen from above, meets itself and makes a second loop of over 1% of its area.
- The distance between a rim's ends is allowed 0.00001 mm for rounding, so that one that's exactly at its limit passes. It's checked before the rim's shape.
- A rim's distance is measured to the triangles that have an area. Of points that are equally far, the message names the first.
- A face with more than 3 corners is split into a fan. Up to 256 evenly spaced corners are tried, and if the fan from each would fold over, the file is refused.
- An OBJ file is refused if it has a statement that isn't known to hold no surface, or anything but a weight or a color after a vertex. So is a PLY file with triangle strips, or a text one with a record that ends inside a line. A name or a comment runs to the end of its line, whatever it holds.
- An OBJ file records no length, so one that's cut short may pass for whole. So may a text PLY file that's cut inside its last number.
- A binary mesh file may be read more than once. If its size or modification time changes meanwhile, `find` starts again, and reads it whole.
- The model has the mesh's triangles in their order, each with three vertices of its own. It replaces an earlier model, but `sample` never replaces a file. If only rim.pts is in its way, `sample` fails after writing tooth.stl.
- The model can't be written to a pipe, or to any device but /dev/null.
