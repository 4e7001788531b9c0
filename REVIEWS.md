# Reviews

## 2027-01-08, at 48eea2d
Two bugs were found. The shapes below are outlines of (radius, height) points in mm, turned around Z. This writes the bugs' inputs:

```python
import math

def ring(r, z):
    return ["%.6f %.6f %.6f\n" % (r * math.cos(i * math.tau / 64), r * math.sin(i * math.tau / 64), z)
            for i in range(64)]

def write_mesh(name, *outlines):
    with open(name, "w") as file:
        for outline in outlines:
            rings = [ring(r, z) for r, z in outline]
            for a, b in zip(rings, rings[1:]):
                for i in range(64):
                    for corners in (a[i - 1], a[i], b[i]), (a[i - 1], b[i], b[i - 1]):
                        if len({tuple(map(float, c.split())) for c in corners}) == 3:
                            file.write("v %sv %sv %sf -3 -2 -1\n" % corners)

stump = [(0, -6), (3, -6), (5, 0), (4, 0), (3.7, 3)]
cavity = [(2, 3), (1.8, 0), (2.3, -3), (0, -3)]
socket = [(0, -9), (8, -9), (8, -1), (5.1, 0), (3.1, -6.1), (0, -6.1)]
write_mesh("alone.obj", stump + cavity)
write_mesh("in_socket.obj", stump + cavity, socket)
write_mesh("clean_in_socket.obj", stump + [(0, 3)], socket)

wide = [(0, -8), (4, -8), (5, 0), (4.8, 1), (3.4, 1), (3.7, -3)]
write_mesh("floor.obj", wide + [(0, -3)])
write_mesh("no_floor.obj", wide)
write_mesh("no_floor_flipped.obj", wide[::-1])

for radius in 5, 5.04, 5.06:
    open(f"{radius}.pts", "w").writelines(ring(radius, 0))
```

### Bug 1: a tooth in a loose socket has its undercut made gray, and the socket is judged, with no warning
**Input.** `find in_socket.obj 5.06.pts -o out.ply --axis 0,0,1`. The tooth has an undercut cavity, and stands in gum that isn't joined to it, as a removable die does, with a gap of 0.1 mm. No part of the gum is higher than the rim. The rim is 0.06 mm from the tooth, well within the 0.25 mm allowed, and 0.04 mm from the gum.

**Right answer.** An overhang of 369.670 mm²·° with 128 red triangles, as with alone.obj and the same rim, or with this mesh and 5.04.pts. README.md says that the side with the tooth's top is the crown's, and that all of it is judged, however low. At the least, rule 7 of NOTES.md asks for a warning.

**What it did.** It printed `Overhang    0.000` and `Least lean  3.81°`, with a different direction, exit 0 and nothing on standard error. The cavity's undercut is gray, and 195 mm² of the socket under the root is judged. That breaks rule 7, and the spec's "Triangles below the rim never affect the choice".

It also fails a good tooth. With `--allowance 0.05`, clean_in_socket.obj should get `seats`, as it does with 5.04.pts. With 5.06.pts it gets `block out`, with no `(unsure)`, for an undercut 3.03 mm deep at a height of -6.10.

### Bug 2: with a wide cavity's floor missing, a right mesh is refused as inside out, and an inside-out one is accepted
**Input.** `find no_floor.obj 5.pts -o out.ply --axis 0,0,1`, and then the same with no_floor_flipped.obj. It's a low stump, 10 mm across, with an undercut cavity about 7 mm across whose floor the scan missed.

**Right answer.** The first faces outward everywhere, so it should get what floor.obj gets: an overhang of 382.604 mm²·°, with the cavity's wall red. The second should be refused, since NOTES.md says that a mesh that's inside out above the rim is.

**What it did.** The first exits with 2: "the triangles above the rim face into the tooth, so flip the mesh's normals". The second, which is what following that advice gives, exits with 0 and no warning. Over half of the undercut wall is then blue or yellow, and the stump's top is red. That breaks rule 4.

### Known gaps that could hurt, for the owner to decide
README.md or NOTES.md names each of these. All were run with `--allowance 0.05`, unless it says otherwise.
- **A rim file that's cut short can get `seats`, with no warning.** The outline (0,-4) (4,-4) (5,0) (4,0) (3.5,2) (3.9,3) (3.5,5) (0,5), finely meshed, has an undercut 0.59 mm deep. With the first 40 of its rim's 200 points, just 3.56 mm² of shoulder is judged, and it `seats`. Of 14 teeth from bench/, 5 silently changed to `undercut at the rim` when the rim lost its last tenth. Should a rim whose ends are far apart get a warning?
- **On a coarse mesh, measuring only centers changes the verdict.** With `--max-tilt 0` and one row of triangles for a wall from (4,0) to (4.07,3), it `seats`, where a fine mesh gets `block out`. A wall that flares straight from the rim, from (5,0) to (5.3,3), gets `block out`, "1.00 mm from the rim", where a fine mesh gets `undercut at the rim`.
- **A kink in the rim can hide an undercut.** A loop of 0.7 by 1 mm around a pit 0.13 mm deep turned `block out` into `seats`, with no warning.
- **A loose part of the tooth can hide its overhang.** A cavity that a crack cut off just under the rim's height went from an overhang of 303.126 to 0.000. The verdict is `seats (unsure)`, and there's no warning, so without `--allowance` nothing shows. A loose band of undercut that's flipped also gave 0.000 in silence.
- **Hairline cracks hide depth.** Moving each corner of the first tooth above by about 0.0001 mm took its 0.59 mm to 0.11. With an allowance of 0.2, that's `seats (unsure)`.
- **A mesh that's in its file twice loses `(unsure)`,** even with its whole undercut missing. The owner has accepted this one.
- **A preferred direction that's as good but too tilted** is `not taken`, with a clear warning. It's still the open question in NOTES.md.

Also, NOTES.md promises a warning for judged surface over twice the rim's radius from its middle, but that only holds sideways. An opposing tooth from 7 to 14 mm over a rim of radius 5 was judged in silence, and tilted a clean tooth by 15°.

### Tried, with nothing else found
- The overhang, least lean, classes and depths of 63 models agreed with a separate program, within the error of the grid that it used for depths.
- 660 made-up teeth with holes, ragged trims, seams, repeated, flipped and empty triangles, and shaky rims. No triangle over 0.2 mm from the rim was seen on the wrong side. Two with loose scraps at the rim went by height, with the warning.
- 150 runs of `--prefer` on the teeth from bench/. Each model was the same as without the option, or if it was taken, as along that direction.
- 30,000 damaged, cut or distorted files in five formats, with random axes, tilts and preferred directions. None panicked or was slow.
- A mesh replaced or rewritten during a run, links to the inputs as `--out`, pipes, odd names and numbers, and the model as its own input.
- Parallel walls, hollow teeth, two loops in one rim file, a rim of 100,000 points, a tooth 20 m from the origin, and eight million triangles, which took 10 s with `--allowance` and `--prefer`.
