# crownseat

Finds a direction from which a dental crown can slide onto a prepared tooth, and colors the overhangs that would catch it.

    stet build -o tmp/crownseat
    tmp/crownseat sample -o tmp/demo
    tmp/crownseat find tmp/demo/tooth.stl tmp/demo/rim.pts -o tmp/demo/seated.ply

`sample` makes up a leaning molar, with a hollow in one wall and too much taper in another. `find` writes a PLY model, for any viewer that shows vertex colors, and prints:

    Direction   0.207763,-0.066900,0.975889
    Tilt        12.61° of 15° permitted
    Overhang    3.669 mm²·° (45.834 with no tilt)
    Least lean  -6.12°
    Tried       1,069 directions

    Class            Color    Triangles         mm²
    Overhang         red            390        1.95
    Good wall        blue        17,025       81.50
    Too much taper   yellow       8,677       39.99
    Top or shoulder  ivory       15,348       79.24
    No area          black            0        0.00
    Below the rim    gray         9,440      171.13

The direction points away from the tooth, so the crown goes on against it. A triangle's *lean* is its angle to that direction: 0° for a parallel wall, and negative for an overhang. The overhang is the sum of each such angle times its triangle's area. `find` sweeps the permitted directions and then refines the best, in about a thousand trials.

## Your own tooth
- **The mesh** is one tooth in millimeters, as .stl, .obj or .ply, text or binary. It may include gum and neighbors.
- **The rim** is a text file of `x y z` lines that go once around the tooth, in order. Commas, `#` comments and the `BEGIN` and `END` lines of a .pts file are allowed. Each point has to be within 0.25 mm of the mesh, or the rim is refused.
- **A rim that seems cut short is refused,** even with `BEGIN` and `END`. That's one whose last point is over 1 mm from its first, if that's also over twice the longest step between its other points. A smaller loss still passes, and is closed with a straight line. To close a rim yourself, repeat its first point at the end.

| Option | Default | |
|-|-|-|
| `--axis X,Y,Z` | `0,0,1` | The tooth's axis, from root to top. **For a tooth that points down, give `0,0,-1`,** or its root is surveyed instead. Without this option, `find` reminds you on standard error. |
| `--max-tilt DEGREES` | 15 | How far the direction may be from the axis, from 0 to 90 |
| `--max-taper DEGREES` | 10 | How far a wall may lean inward before it's yellow, from 0 to 45 |
| `--allowance MM` | none | The depth that the crown's cement gap forgives, from 0.01 to 1. With it, `find` measures the undercuts. |
| `--prefer X,Y,Z` | none | A direction to take if it's as good as the one that's found. It's written as `--axis` is. |

It exits with 0 if it wrote the model, even with overhangs, undercuts or a preferred direction that wasn't taken, with 2 for a bad option or input, and with 3 if it couldn't write.

## A direction that you prefer
The two ends of a bridge have to go on along the same line, so give the first tooth's direction to the second with `--prefer`. The search runs as usual, and then your direction is one more trial. If its overhang, before rounding, is no greater than the best one's, it's taken, even with a worse least lean. One of these follows "Tried", where the figure is your direction's overhang:

    Preferred   taken
    Preferred   not taken, overhang 123.758 mm²·°

The rest of the report, the model and any depths are for the direction that you get. "Tilt" and "with no tilt" still go by the axis.

- **It's never taken if it's tilted further than `--max-tilt` permits.** If that's the only reason, a warning gives its tilt. If it also has less overhang than the direction that you get, "Tried" doesn't count it.
- **It's scaled to a length of 1,** so the last digits that are printed may differ from yours.
- **A tooth with some overhang in every direction will seldom take it,** even if it's that tooth's own direction rounded to six decimals. To survey along one direction whatever its overhang, give it as `--axis`, with `--max-tilt 0`.

## What's judged
All that the crown covers is judged, however low. The rest is gray, however high, and the report calls it "below the rim".

- **The rim parts the surface that it lies on,** along edges or across triangles. Where it's off the surface, it counts as lying on the nearest. The side with the tooth's top is the crown's, and a mesh that was trimmed at the rim has only that side. A triangle goes by its center, and within 0.1 mm of the rim it may go either way. So may a few at the border of a hole that the rim crosses.
- **The top is what's over the rim's outline,** whether it's a stump or a hollow. A side that spreads out around the rim is gum, and has no top, however tall its neighbors are.
- **A rim may have a kink,** where it crosses itself in a loop of up to 1% of its area. Each crossing changes sides, so the inside of a kink on the crown's side is gray, with no warning.
- **Triangles are joined where they share an edge,** with its ends at exactly equal coordinates.
- **A die's socket is gray, and so is a root behind a seam.** If the rim is within 0.25 mm of two unjoined pieces all the way around, it belongs to the one with the tooth's top, whichever is nearer. Where the other is a socket or a root, it's gray however high, with the gum and neighbors that are joined to it.
- **Any other loose piece goes by height,** such as a second scan of the tooth, or a socket that's further from the rim: it's gray where it's lower than the nearest point of the rim. So trim off a neighbor that isn't joined to the tooth's gum.
- **If the rim doesn't part the surface, everything goes by height,** and an overhang in a gutter or a deep cavity is gray. That happens where a neighbor is fused to the tooth, no triangles are joined, the rim strays onto other surface, or two sides could equally be the crown's, as with a hollow tooth in gum that only rises steeply from the rim. Holes elsewhere only cause it if they take most of the top.

**A root, gum or neighbor that faces outward is never judged in the tooth's place,** if the axis points the right way. At worst the mesh is refused as inside out, or goes by height with the warning. But these can still be judged with no warning:
- The root or gum of an inside-out mesh, if it could pass for a tooth. A root does if the tooth neither covers a tenth of it nor rises from it as a wall, and so may a narrow band of gum, or a socket's mouth, that rises from the rim of a hollow or flat tooth.
- A socket, if what stands in it covers under a tenth of the rim's outline, up to 1 mm over the rim's highest point, and is too far from the rim to have it.
- The groove and the root beyond a rim that's nearer to gum than to the tooth, if the two are joined.

`find` warns on standard error if everything went by height, and if judged triangles are flipped against their neighbors, since a flipped overhang is shown as a wall. It can't tell that a whole loose piece is flipped. If it refuses a mesh in which everything went by height, the refusal says so.

A mesh is refused as inside out if the crown's side faces inward. That's told from its edges along the rim, so holes elsewhere don't matter. But if everything went by height, much of that side is flipped against the rest, or it faces outward but loose pieces over the rim outweigh it, it's guessed from all that's judged, and a large hole can mislead that.

## Undercuts
With `--allowance`, `find` also measures depths, along the direction that it would have chosen anyway. A point is *open* if the line from it along that direction meets no judged surface, and gray and black triangles cast no shadow. A triangle's *depth* is the straight distance from its center to the nearest open point.

An overhang that's no deeper than the allowance is pink ("Slight overhang"), and a deeper one stays red. Any other triangle that's deeper is purple ("In shadow"). Each face of the model has its depth as `quality`, which is 0 for gray and black. With `--allowance 0.03`, the sample's report ends:

    Deepest     0.06 mm
    Undercuts   1
      0.06 mm deep, 0.56 mm², 2.91 mm from the rim, at 2.56,-3.10,2.31
    Verdict     block out

Red and purple triangles that are joined by edges make one undercut. It has the depth and the place of its deepest center, and the distance of the center that's nearest to the rim. The five deepest are listed, and of equal depths, the triangle that's first in the mesh wins. "Deepest" covers every judged triangle.

| Verdict | When |
|-|-|
| `seats` | There's no undercut. |
| `undercut at the rim` | Any undercut, listed or not, is 0.5 mm or less from the rim. Blocking it out would leave the margin open. |
| `block out` | All the undercuts are further from it. |

A hole can make depths too small. So the verdict ends in `(unsure)` if a judged triangle has an edge that no other shares, with its middle over 0.5 mm from the rim, or if everything went by height.

- **A repeated triangle can hide a hole.** An edge that's shared with a triangle's copy, or with a triangle of no area, doesn't count as a hole, even at the border of one.
- **Depths are right within 0.004 mm.** They're worked out from the triangles themselves, with no grid, and rounded to 1/65,536 mm.
- **Only centers are measured,** so on a coarse mesh an undercut's deepest corner is deeper than the report says.
- **A crack under 0.00001 mm wide counts as closed,** and so does any strip of surface that looks that narrow along the direction. It would take hundreds of those side by side to make a depth too great by the tolerance. A wider crack may be a way out, like any hole.
- **Noise has a depth too.** On a nearly parallel wall, it reaches about five times the noise's standard deviation, so 0.005 mm of noise needs an allowance of 0.03. It can also leave small undercuts around the border of a real one, and each is counted.

## Speed
On four cores, a tooth of 150,000 to 500,000 triangles takes about 80 ms and 25 MB, of which 50 ms and 11 MB go to finding the crown's side. A million triangles take about 0.2 s and 52 MB, and eight million 2.5 s and 340 MB. Triangles in random order take half as long again. Unjoined ones take up to three times the time and six times the memory. A die in its socket takes about half as long again as a tooth of that size. These figures are for made-up teeth: `bench/make_batch.py` writes 50 of them, and `bench/time_batch.py` times programs on them and compares their output.

With `--allowance`, those teeth take 0.7 s and 140 MB on average, and at most 1.5 s and 250 MB. A million triangles take 2.2 s and 480 MB, and eight million 16 s and 3.5 GB. With 500,000 triangles that are all judged and have 0.005 mm of noise, it takes 2 s and up to 400 MB, or 3 s if the walls are parallel, and 5 s if those have four times the noise. The slowest that was tried, at 7 s, was hollow, with half of its surface about 1 mm deep.

`--prefer` adds no time that shows. If its direction isn't permitted, it takes up to a fifth more time and memory.

STL files, little-endian PLY files of triangles and OBJ files of triangles are usually read on all cores. Anything else, such as a text PLY file, a file with quads or a pipe, is read whole on one core, and takes two or three times as long.

## What's proved
The rules below are proved for each run of `find` that gives an answer, supposing that every read of the mesh gives the same triangles. They all rest on four jobs that are only tested:

- Reading the files and the options.
- Deciding which triangles are gray, which includes finding the crown's side and which way is up. Any part of the mesh can affect that, even one that's below the rim. *Judged* here just means that a triangle has an area and wasn't made gray.
- The formulas for a lean, an area, a tilt and a depth. The rules are about the numbers that those give.
- Printing the report and writing the model.

The rules are:

- **Nothing gray changes the direction.** With the same options, two meshes that differ only in their gray triangles get exactly the same direction and the same trials (`Survey.new`, `nothing_gray_matters`).
- **When everything goes by height, a triangle that's under the whole rim is gray, and one that's over it isn't.** That's for a center that clears the rim's lowest or highest point by over 0.001 mm (`Sides.new`, `Sieve.is_lower`). Finding those points, and the answer between them, is only tested.
- **Each triangle has exactly one class.** A judged one gets the class of its own lean along the chosen direction, by your taper limit, and of its depth if you gave an allowance. A lean under -0.01° is always red or pink (`Survey.class_of`, `Survey.judge`). Each piece of the model's file counts its triangles once, in their classes (`Model.piece`). Adding up the pieces is only tested.
- **A judged triangle is red or purple just if its depth is over your allowance,** and the verdict is `seats` just if no depth is (`nothing_deep_looks_safe`, `Seating.new`, `find_in`).
- **The allowance changes neither the direction nor the trials** (`find_in`, `Survey.add_depths`).
- **The chosen direction's overhang is the sum over every judged triangle.** The search rules out harmless triangles to save time, and that doesn't change the sum at all (`Search`, `overhang_of`).
- **No direction that "Tried" counts has less overhang than the chosen one** (`Search`, `no_trial_has_less_overhang`). Some lose on a quick estimate, and it's only tested that an estimate is never too high. So is which directions are tried. One that wasn't tried may have less overhang, and so may a preferred one that's tilted too far.
- **The first sweep of the permitted directions never rules out the worst wall,** for any of them (`Survey.new`, `ruled_out_is_harmless`). That refining doesn't either is only tested, and so is "Least lean".
- **The chosen tilt is within the permitted one** (`Search`). That the vector really has that tilt isn't proved, so the printed vector is checked on every run, as below.
- **A preferred direction is taken just if its tilt is permitted and its overhang is no greater than the search's best.** Then it's exactly the chosen direction, and otherwise the search's is (`choose_direction`). The classes are for the chosen direction, and the code that measures depths is given it too (`Survey.class_of`, `find_in`). That the depths follow it is only tested.
- **Naming a permitted direction never leaves more overhang than a run without it has** (`preferring_adds_no_overhang`). One that isn't permitted is never taken, but it's only tested that you then get the same direction as without it.
- **`find` changes files only by saving the model,** and only after the system has said that its path is neither input (`find`).

## What's checked as it runs
If one of these fails, that's a bug, and `find` stops with a panic and no answer.
- The printed vector is read back from its text, and is within the permitted tilt, or within 0.00005° of the axis. It's proved that no report is printed without this check.
- Each direction that's tried is in the range for which triangles were ruled out, and no normal is longer than a unit vector. The proofs about ruling out rest on both.

## What's only tested
Besides the parts that are named above:
- SIMD angles agree with a plain version within 0.001°, on generated triangles and at every tenth of a degree. test/angles.py checks the built program too, to 0.001° from -90° to 45°. Above that, the output only shows an angle to two decimals.
- Which triangles are on the crown's side, which are loose, and whether the rim parts the surface, on generated teeth whose sides are known, with sockets, seams, neighbors and sloping rims.
- Depths agree with a plain search among triangles that cross, with the known depths of generated teeth however they're turned, and, within the noise, with those of two noisy scans of 500,000 triangles (test/depths.py). Nothing gray changes one.
- Each red or purple triangle is in exactly one undercut, as a plain version finds them, with its figures and in its order.
- Choosing between `block out` and `undercut at the rim`, and finding the holes that make a verdict unsure.
- The rim's distance from the mesh, the count of flipped edges, and printing the warnings and the line about `--axis`.
- The SIMD code finds the same triangles lower than the rim as a plain version does.
- How well refining does, and which of two directions with equal overhang wins in the search.
- Refusing a rim that's out of order or cut short, or a mesh that's inside out, with or without holes.
- Reading each format, where the fast readers give what the plain ones do, and refusing damaged files.
- The model has each triangle once, in its class's color, and the rest of the report is right.
- A crash or a failing disk leaves the old model or the whole new one, and `sample` never replaces a file.
