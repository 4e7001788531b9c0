# Notes

## Open questions
None.

## Rules that must always hold
1. The direction that I get is never tilted further than I permitted.
2. No direction that "Tried" counts has less overhang than the one that I get, and naming a direction never leaves me with more than I'd have had without it.
3. I'm told `taken` just if my direction was chosen. Every figure, color and depth is for the direction that I get, but "Tilt" and "with no tilt" go by the axis.
4. Nothing gray changes the direction or a depth, and `--allowance` never changes the report's lines before its table.
5. Every triangle gets exactly one class, and a judged surface that would catch the crown is never shown as safe. An overhang is always red or pink. A triangle that's deeper than `--allowance`, by over 0.004 mm, is always red or purple and in exactly one undercut, and then I'm never told `seats`.
6. Within the limits in README.md, an overhang on the crown's side is never gray, and a root, socket or joined neighbor is never judged in the tooth's place, without my being told. I'm always told if the rim doesn't part the surface.
7. Where the crown's side is found, a hole that's clear of the rim never gets a right tooth refused as inside out, or an inside-out one accepted.
8. The SIMD angles agree with a plain version within 0.001°.
9. A file that breaks its format is refused and never half read, and so is a rim whose ends are over 1 mm apart and over twice its longest other step.
10. My input files are never overwritten.

## Other rules
### Files
- A face with more than 3 corners is split into a fan. Up to 256 evenly spaced corners are tried, and if the fan from each would fold over, the file is refused.
- The order of a triangle's corners says which way it faces, and stored normals are ignored.
- An OBJ file is refused if it has a statement that isn't known to hold no surface, or anything but a weight or a color after a vertex. So is a PLY file with triangle strips, or a text one with a record that ends inside a line. A name or a comment runs to the end of its line, whatever it holds.
- An OBJ file records no length, so one that's cut short may pass for whole. So may a text PLY file that's cut inside its last number.
- A binary mesh file may be read more than once. If its size or modification time changes meanwhile, `find` starts again, and reads it whole.
- The model has the mesh's triangles in their order, each with three vertices of its own. With `--allowance`, each face has its depth as `quality`, which is 0 for gray and black.
- The model replaces an earlier one, and can't be written to a pipe, or to any device but /dev/null. If only rim.pts is in its way, `sample` fails after writing tooth.stl.

### The rim
- A rim is refused if it has under 3 points, encloses almost nothing for its length (as shuffled points do), or is over 60° from square to the axis. So is one that, seen from above, makes a second loop that's larger than a kink.
- The distance between a rim's ends is checked before its shape, even with `BEGIN` and `END`, and is allowed 0.00001 mm for rounding.
- A rim's distance from the mesh is measured to the triangles that have an area. Of points that are equally far, the message names the first.
- The rim is laid on the nearest surface of each piece that's nowhere over 0.25 mm further from it than the nearest of all. If there's none, as with a tooth in two halves, it doesn't part the surface.
- Any number of triangles may share an edge, and 0 and -0 are equal. Where the rim runs along an edge at which the surface branches, it parts every branch.
- Height is measured along the normal of the rim's loop. A center that's level with the rim, within 0.001 mm, counts as higher if its triangle faces up, and otherwise as lower.

### The crown's side
The shares here are of what the rim encloses, which is its *outline*. A mesh that was trimmed at the rim has just one side.
- A side is gum, and never the crown's, if it spreads outside the outline by a tenth lower than the rim, or by a fifth that's higher and flatter than 45°. One that's four fifths closed is only gum if a fifth is lower.
- A side has a top if it isn't gum, and what's higher than the rim and within the outline comes to a tenth, where area counts for less the further it is from the rim's middle. It also has to have less such area outside the outline than within, or be four fifths closed.
- A side is hidden if other surface is over it across a tenth of the outline. What's more than 1 mm over the rim's highest point hides nothing.
- A socket's mouth is never the crown's side. Where the rim is laid on several pieces, that's a side that isn't four fifths closed, if its piece has a side that's hidden across over twice what's seen of this one, plus a tenth.
- The crown's side is the one with the most top, but a closed stump on a piece that's nearest to the rim comes first, and then a side that isn't hidden.
- If no side has a top, the crown's is the only one that isn't hidden or gum, and is a hollow or a rising wall. A hollow that faces inward only counts if its own piece goes on under or around it, and a wall only if no loose piece has a top.
- The rim doesn't part the surface if there are two such sides or none. Nor does it if the side that's found faces inward and one that faces outward could be the tooth too, or if it's an open band that hides under a quarter of a hollow on another piece.
- Another piece that the rim is laid on isn't a socket or a root, and so goes by height, if its area is under a tenth. The same goes if it has walls that face outward, aren't a mouth, and either have a top or stand on nothing lower than the rim. No side is a mouth if just one has a top, and that's closed and faces outward.

### The direction and the classes
- A lean under -0.01° is an overhang, one up to the taper limit is a good wall, one up to 45° has too much taper, and the rest is top or shoulder. A lean from -0.01° to 0° still counts in the total overhang.
- Of directions with equal overhang, a permitted preferred one wins, then the one whose worst lean is greatest, and then the one tried first. Overhangs are compared before rounding.
- A preferred direction is scaled to a length of 1, so the last digits that are printed may differ from mine. It's permitted on the edge of the tilt, with 0.000000000001° for rounding.
- A preferred direction counts as one more trial, unless it's tilted too far and has less overhang than the one that I get. If its tilt is the only reason that it's `not taken`, a warning gives that tilt.
- If rounding to six decimals would take the direction past the permitted tilt, the vector in the report and the model's header is moved 0.00005° toward the axis first. The colors use the direction before it's rounded.

### Undercuts
- Depths are rounded to 1/65,536 mm, so two that differ only by a mesh file's rounding are nearly always equal. The classes, the order of undercuts and the model all use that one number.
- Red and purple triangles that share an edge are in one undercut, whatever else shares it. A shared corner or a black triangle between them doesn't join them.
- An undercut has the depth and the place of its deepest center, and the distance of its center that's nearest to the rim. Of equal depths, the triangle that's first in the mesh wins.
- The five deepest undercuts are listed, but all count toward the verdict, and their count has commas. "Deepest" covers every judged triangle.
- A hole is an edge of a judged triangle that no other shares, with its middle over 0.5 mm from the rim.

### Messages
- Without `--axis`, an answer comes with a reminder of the axis that was taken.
- A mesh with nothing to judge is refused. That refusal, and the one for a mesh that's inside out, say so if everything went by height.
- `find` warns if it judged surface that, seen from above, is more than twice the rim's radius from the rim's middle.
- The warning about flipped triangles counts an edge only if it has just two triangles, which are both judged.
