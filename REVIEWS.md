# Reviews
Bugs 1 to 4 have since been fixed, a rim that's cut short is refused, and the question about `--prefer` is settled.

## 2027-01-08, at 48eea2d
Two bugs were found. The shapes below are outlines of (radius, height) points in mm, turned around Z. This writes the bugs' inputs:

```python
import math

def ring(r, z):
    return ["%.6f %.6f %.6f\n" % (r * math.cos(i * math.tau / 64), r * math.sin(i * math.tau / 64), z)
            for i in range(64)]

def write_mesh(name, *outlines):
    with open(name, "w") as file:
        for outline in outlines:
            rings = [ring(r, z) for r, z in outline]
            for a, b in zip(rings, rings[1:]):
                for i in range(64):
                    for corners in (a[i - 1], a[i], b[i]), (a[i - 1], b[i], b[i - 1]):
                        if len({tuple(map(float, c.split())) for c in corners}) == 3:
                            file.write("v %sv %sv %sf -3 -2 -1\n" % corners)

stump = [(0, -6), (3, -6), (5, 0), (4, 0), (3.7, 3)]
cavity = [(2, 3), (1.8, 0), (2.3, -3), (0, -3)]
socket = [(0, -9), (8, -9), (8, -1), (5.1, 0), (3.1, -6.1), (0, -6.1)]
write_mesh("alone.obj", stump + cavity)
write_mesh("in_socket.obj", stump + cavity, socket)
write_mesh("clean_in_socket.obj", stump + [(0, 3)], socket)

wide = [(0, -8), (4, -8), (5, 0), (4.8, 1), (3.4, 1), (3.7, -3)]
write_mesh("floor.obj", wide + [(0, -3)])
write_mesh("no_floor.obj", wide)
write_mesh("no_floor_flipped.obj", wide[::-1])

for radius in 5, 5.04, 5.06:
    open(f"{radius}.pts", "w").writelines(ring(radius, 0))
```

### Bug 1: a tooth in a loose socket has its undercut made gray, and the socket is judged, with no warning
**Input.** `find in_socket.obj 5.06.pts -o out.ply --axis 0,0,1`. The tooth has an undercut cavity, and stands in gum that isn't joined to it, as a removable die does, with a gap of 0.1 mm. No part of the gum is higher than the rim. The rim is 0.06 mm from the tooth, well within the 0.25 mm allowed, and 0.04 mm from the gum.

**Right answer.** An overhang of 369.670 mm²·° with 128 red triangles, as with alone.obj and the same rim, or with this mesh and 5.04.pts. README.md says that the side with the tooth's top is the crown's, and that all of it is judged, however low. At the least, rule 7 of NOTES.md asks for a warning.

**What it did.** It printed `Overhang    0.000` and `Least lean  3.81°`, with a different direction, exit 0 and nothing on standard error. The cavity's undercut is gray, and 195 mm² of the socket under the root is judged. That breaks rule 7, and the spec's "Triangles below the rim never affect the choice".

It also fails a good tooth. With `--allowance 0.05`, clean_in_socket.obj should get `seats`, as it does with 5.04.pts. With 5.06.pts it gets `block out`, with no `(unsure)`, for an undercut 3.03 mm deep at a height of -6.10.

### Bug 2: with a wide cavity's floor missing, a right mesh is refused as inside out, and an inside-out one is accepted
**Input.** `find no_floor.obj 5.pts -o out.ply --axis 0,0,1`, and then the same with no_floor_flipped.obj. It's a low stump, 10 mm across, with an undercut cavity about 7 mm across whose floor the scan missed.

**Right answer.** The first faces outward everywhere, so it should get what floor.obj gets: an overhang of 382.604 mm²·°, with the cavity's wall red. The second should be refused, since NOTES.md says that a mesh that's inside out above the rim is.

**What it did.** The first exits with 2: "the triangles above the rim face into the tooth, so flip the mesh's normals". The second, which is what following that advice gives, exits with 0 and no warning. Over half of the undercut wall is then blue or yellow, and the stump's top is red. That breaks rule 4.

### Known gaps that could hurt, for the owner to decide
README.md or NOTES.md names each of these. All were run with `--allowance 0.05`, unless it says otherwise.
- **A rim file that's cut short can get `seats`, with no warning.** The outline (0,-4) (4,-4) (5,0) (4,0) (3.5,2) (3.9,3) (3.5,5) (0,5), finely meshed, has an undercut 0.59 mm deep. With the first 40 of its rim's 200 points, just 3.56 mm² of shoulder is judged, and it `seats`. Of 14 teeth from bench/, 5 silently changed to `undercut at the rim` when the rim lost its last tenth. Should a rim whose ends are far apart get a warning?
- **On a coarse mesh, measuring only centers changes the verdict.** With `--max-tilt 0` and one row of triangles for a wall from (4,0) to (4.07,3), it `seats`, where a fine mesh gets `block out`. A wall that flares straight from the rim, from (5,0) to (5.3,3), gets `block out`, "1.00 mm from the rim", where a fine mesh gets `undercut at the rim`.
- **A kink in the rim can hide an undercut.** A loop of 0.7 by 1 mm around a pit 0.13 mm deep turned `block out` into `seats`, with no warning.
- **A loose part of the tooth can hide its overhang.** A cavity that a crack cut off just under the rim's height went from an overhang of 303.126 to 0.000. The verdict is `seats (unsure)`, and there's no warning, so without `--allowance` nothing shows. A loose band of undercut that's flipped also gave 0.000 in silence.
- **Hairline cracks hide depth.** Moving each corner of the first tooth above by about 0.0001 mm took its 0.59 mm to 0.11. With an allowance of 0.2, that's `seats (unsure)`.
- **A mesh that's in its file twice loses `(unsure)`,** even with its whole undercut missing. The owner has accepted this one.
- **A preferred direction that's as good but too tilted** is `not taken`, with a clear warning. It's still the open question in NOTES.md.

Also, NOTES.md promises a warning for judged surface over twice the rim's radius from its middle, but that only holds sideways. An opposing tooth from 7 to 14 mm over a rim of radius 5 was judged in silence, and tilted a clean tooth by 15°.

### Tried, with nothing else found
- The overhang, least lean, classes and depths of 63 models agreed with a separate program, within the error of the grid that it used for depths.
- 660 made-up teeth with holes, ragged trims, seams, repeated, flipped and empty triangles, and shaky rims. No triangle over 0.2 mm from the rim was seen on the wrong side. Two with loose scraps at the rim went by height, with the warning.
- 150 runs of `--prefer` on the teeth from bench/. Each model was the same as without the option, or if it was taken, as along that direction.
- 30,000 damaged, cut or distorted files in five formats, with random axes, tilts and preferred directions. None panicked or was slow.
- A mesh replaced or rewritten during a run, links to the inputs as `--out`, pipes, odd names and numbers, and the model as its own input.
- Parallel walls, hollow teeth, two loops in one rim file, a rim of 100,000 points, a tooth 20 m from the origin, and eight million triangles, which took 10 s with `--allowance` and `--prefer`.

## 2027-01-08, at 52ac11b
This review looked where the first didn't, above all at joined neighbors and sloping rims. It found two more bugs, and the code hasn't changed, so bugs 1 and 2 are still open. This writes the new inputs. The rim slopes down by 17° toward an upright neighbor, which is 7 mm tall, is joined to the gum, and neither touches the tooth nor leans over it.

```python
import math

def ring(r, z, lift=0):
    for i in range(64):
        x, y = r * math.cos(i * math.tau / 64), r * math.sin(i * math.tau / 64)
        yield "%.6f %.6f %.6f\n" % (x, y, z - 0.3 * x + (lift if min(i, 64 - i) <= 6 else 0))

def write_mesh(name, *outlines):
    with open(name, "w") as file:
        for outline in outlines:
            rings = [list(ring(*point)) for point in outline]
            for a, b in zip(rings, rings[1:]):
                for i in range(64):
                    for corners in (a[i - 1], a[i], b[i]), (a[i - 1], b[i], b[i - 1]):
                        if len({tuple(map(float, c.split())) for c in corners}) == 3:
                            file.write("v %sv %sv %sf -3 -2 -1\n" % corners)

for name, lift in ("alone", 0), ("neighbor", 7):
    gum = [(10, -1), (9.5, -1, lift), (5.7, -1, lift), (5.5, -1)]
    write_mesh(f"hollow_{name}.obj", gum + [(5.1, -1), (5, 0), (2, -0.3), (2.4, -3), (0, -3)])
    write_mesh(f"seam_{name}.obj", gum + [(4.7, -1), (5, 0)], [(4.98, 0.01), (4, 0.2), (3.5, 4), (0, 4)])

open("sloped.pts", "w").writelines(ring(5, 0))
```

### Bug 3: beside a neighbor, a hollow tooth is all gray and the gum is judged, with no warning
**Input.** `find hollow_neighbor.obj sloped.pts -o out.ply --axis 0,0,1 --allowance 0.05`. The tooth is cut off at the rim, with a dished face and an undercut cavity. The mesh is one piece with no flaws, and the rim runs exactly along its edges.

**Right answer.** An overhang of 302.423 mm²·°, a depth of 0.51 mm and `block out`, as with hollow_alone.obj, which only lacks the neighbor. README.md says that all that the crown covers is judged, however low, and that the rest is gray, however high. At the least, rule 7 asks for a warning.

**What it did.** It printed `Overhang    0.000` and `seats (unsure)`, with a different direction, exit 0 and nothing on standard error. Without `--allowance`, the report gives no doubt at all. All 320 triangles that the crown covers are gray, and all 640 of the root, gum and neighbor are judged. That follows the letter of NOTES.md's line on finding the top, but breaks rules 4 and 7, and the spec's "Triangles below the rim never affect the choice".

It also happened in one of the 200 arches below, with a level rim and a leaning neighbor, where the only warning was about far surface. Another arch with a hollow tooth was refused as inside out, though it faces outward.

### Bug 4: beside a neighbor, a stump that isn't joined to its root has the root judged, with no warning
**Input.** The same command with seam_neighbor.obj. A clean stump, 4 mm tall, is parted from its root by a seam of 0.02 mm at the rim. The rim lies on the root's edge.

**Right answer.** No overhang and a gray root, as with seam_alone.obj, which `seats`. By README.md the root is gray either way: as the side without the tooth's top, or as a loose piece that's lower than the rim.

**What it did.** No triangle at all is gray, and the root is red. It printed an overhang of 518.845, a direction tilted by 4.00° in place of 0.29°, and `undercut at the rim (unsure)`, with exit 0 and nothing on standard error.

### More gaps that could hurt, for the owner to decide
Each was run with `--allowance 0.05`.
- **A hole within 0.5 mm of the rim gets a sure `seats`.** A dent just above the rim is 0.16 mm deep, and gets `undercut at the rim`. If the scan missed the dent, it `seats`, with no `(unsure)` or warning.
- **A mesh in inches or meters gets a sure `seats`.** That's the first review's tooth with an undercut of 0.59 mm, scaled along with its rim. Should a rim that's far too small for a tooth get a warning?
- **The least overhang can cost a verdict.** A wall from (4,0) to (4.04,3) is 0.04 mm deep along the axis, and `seats` there. The search tilts by 0.76° to lower the overhang from 57.797 to 57.794, which doubles the depth and gets `block out`. `--prefer 0,0,1` isn't taken.
- **A neighbor that isn't fused can make everything go by height,** though README.md doesn't list that cause. Bug 3's tooth does so with a level rim, and so did two stumps 1 mm tall with sloping rims. There's a warning, but the cavity is gray, and it `seats (unsure)`.
- **A rim that's nearer to joined gum than to the tooth has the root judged in silence.** In a groove 0.1 mm wide between them, a rim 0.04 mm from a clean tooth gets `seats`. At 0.06 mm it gets a sure `undercut at the rim`.
- **Other teeth can bring on bug 2's refusal.** A right tooth is refused as inside out under an open scan of the opposing tooth, or beside a loose neighbor that's flipped. Flipping the first, as advised, is accepted in silence.
- **A double-sided mesh gets no warning.** With a flipped copy of each triangle, a clean tooth is tilted by 13° and gets a sure `undercut at the rim`.
- **Long, thin triangles make depths slow.** With 3,600 around a tooth and one row to each wall, it takes about 1 s. With 20,000 around, or 240,000 in all, it takes 15 to 40 s, where README.md's slowest is 7 s.

### Tried, with nothing else found
- 200 made-up arches with gum and two neighbors, meshed on a grid, with up to about 1.6 million triangles and known sides. Besides the two under bug 3, 30 went by height with the warning. At least 20 of those had a touching neighbor or a tunnel in the mesh.
- 3,000 coarse, blocky teeth, with rims through corners, along edges and across large triangles. No center over 0.1 mm from the rim was on the wrong side.
- 3,000 leaning teeth with as little as 0.02° of taper one way. The search always found a direction with no overhang.
- 500 teeth with ledges and parallel walls kept their depths within 0.004 mm when turned and moved. Spikes, two overlaid scans and a large loose dome each took under 3 s.
- 1,000 valid spellings of one mesh, with either byte order, doubles, CRLF, many solids, and names that look like keywords. Each gave the same report and model.
- Saving when killed, over a file size limit, through dangling and looping links, with closed or full standard streams, on one core, and from eight runs at once. No model was left damaged.
