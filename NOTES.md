# Notes

## Open questions
- **Does "below the rim" mean lower than it, or outside the crown?** Here it means lower than the nearest point of the rim. So surface that's inside the rim but dips under it is gray, and an overhang there is reported as none: in a gutter behind the rim, a deep cavity, or the foot of a wall behind a steeply scalloped rim. A tall triangle that the rim crosses goes by its center too. The alternative is to cut the mesh along the rim and judge all of the crown's side, which needs a connected mesh with the rim lying on it.
- **Must a direction with no overhang be found whenever there is one?** The spec only asks for the best of those tried. Between two exactly parallel walls, refining can stop early: on a box with a 1 mm² upright facet, that facet was left red at 9 of 100 orientations, though a clear direction was permitted. The alternative is to search along such a valley too, which adds trials and changes some answers.
- **Should the rim have to lie on the mesh, and neighboring triangles have to face the same way?** Neither is checked. A rim that's too high hides the overhangs under it, and an overhang whose triangles alone are flipped is shown as a wall. Checking would need a tolerance for the rim, and would refuse some scans that are usable.
- **Must every trial measure every triangle afresh?** The spec says that it "measures the lean of every triangle". Here SIMD measures every triangle above the rim against a range of directions first, and a trial passes over those that can neither overhang nor be the worst wall anywhere in that range. The sweep's trials are measured by sines, and by angles only where they might win. The same directions are tried, and the answer is that of measuring everything, to the last bit.
- **What should be printed when the permitted tilt is under 0.00005°, as with `--max-tilt 0`?** The direction has six decimals, which can't spell most axes that closely. So there the printed vector may be up to 0.00005° from the axis. The colors use the direction before it's rounded.
- **May the mesh hold more than one tooth?** The spec says "a tooth mesh", and that every triangle that isn't below the rim gets a class. So gum or a neighboring tooth that stands higher than the rim counts as part of the tooth, and has to be trimmed off first. The command warns if it counted surface more than twice the rim's radius from the rim's middle.
- **What is the tilt measured from, and what are the limits?** The spec gives no numbers. The tilt is measured from an axis that the designer gives, +Z by default, and may be 15° by default. A wall tapers too much above 10° by default, which is 20° between opposite walls.
- **Does a deep overhang count for more than a shallow one?** It does here: the overhang of a direction is the sum of each overhanging triangle's angle times its area.

## Rules that must always hold
1. The direction that I get is never tilted further than I permitted.
2. No direction that was tried has less overhang than the one that I get.
3. Nothing below the rim changes the direction that I get.
4. Every other triangle gets exactly one class, and a surface that would catch the crown is never shown as safe.
5. The SIMD angles agree with a plain version within 0.001°.
6. A file that breaks its format is refused and never half read, and my input files are never overwritten.

## Other rules
- A triangle is below the rim if its center is lower than the nearest point of the rim, measured along the normal of the rim's loop. Triangles that the rim crosses aren't split.
- A triangle that's level with the rim, within 0.001 mm, is above it if it faces up, and otherwise below.
- A lean under -0.01° is an overhang, one up to the taper limit is a good wall, one up to 45° has too much taper, and the rest is top or shoulder. A lean from -0.01° to 0° still counts in the total overhang.
- A triangle with no area has a class of its own, and doesn't affect the choice.
- Only a triangle's own lean is judged. A good wall in the shadow of an overhang stays blue.
- Of directions with equal overhang, the one whose worst lean is greatest wins, and then the one tried first.
- If rounding to six decimals would take the direction past the permitted tilt, the vector in the report and the model's header is moved 0.00005° toward the axis first.
- The order of a triangle's corners says which way it faces. Stored normals are ignored, and a mesh that's inside out above the rim is refused, as is one with no surface there.
- A rim is refused if it has under 3 points, encloses almost nothing for its length (as shuffled points do), or is over 60° from square to the axis. So is one that, seen from above, meets itself and makes a second loop of over 1% of its area.
- A rim's distance is measured to the triangles that have an area. Of points that are equally far, the message names the first.
- A face with more than 3 corners is split into a fan. Up to 256 evenly spaced corners are tried, and if the fan from each would fold over, the file is refused.
- An OBJ file is refused if it has a statement that isn't known to hold no surface, or anything but a weight or a color after a vertex. So is a PLY file with triangle strips, or a text one with a record that ends inside a line. A name or a comment runs to the end of its line, whatever it holds.
- OBJ files and rim files without BEGIN and END record no length, so one that's cut short may pass for whole. So may a text PLY file that's cut inside its last number.
- A binary mesh file may be read more than once. If its size or modification time changes meanwhile, `find` starts again, and reads it whole.
- The model has the mesh's triangles in their order, each with three vertices of its own. It replaces an earlier model, but `sample` never replaces a file. If only rim.pts is in its way, `sample` fails after writing tooth.stl.
- The model can't be written to a pipe, or to any device but /dev/null.
