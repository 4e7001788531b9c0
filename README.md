# crownseat

Finds a direction from which a dental crown can slide onto a prepared tooth, and colors the overhangs that would catch it.

    stet build -o tmp/crownseat
    tmp/crownseat sample -o tmp/demo
    tmp/crownseat find tmp/demo/tooth.stl tmp/demo/rim.pts -o tmp/demo/seated.ply

`sample` makes up a leaning molar, with a hollow in one wall and too much taper in another. `find` writes a PLY model, for any viewer that shows vertex colors, and prints:

    Direction   0.207763,-0.066900,0.975889
    Tilt        12.61° of 15° permitted
    Overhang    3.669 mm²·° (45.834 with no tilt)
    Least lean  -6.12°
    Tried       1,069 directions

    Class            Color    Triangles         mm²
    Overhang         red            390        1.95
    Good wall        blue        17,025       81.50
    Too much taper   yellow       8,677       39.99
    Top or shoulder  ivory       15,348       79.24
    No area          black            0        0.00
    Below the rim    gray         9,440      171.13

The direction points away from the tooth, so the crown goes on against it. A triangle's *lean* is its angle to that direction: 0° for a parallel wall, and negative for an overhang. The overhang is the sum of each such angle times its triangle's area. `find` sweeps the permitted directions and then refines the best, in about a thousand trials.

## Your own tooth
- **The mesh** is one tooth in millimeters, as .stl, .obj or .ply, text or binary. Trim off neighbors and gum that stand above the rim.
- **The rim** is a text file of `x y z` lines that go around the tooth in order. Commas, `#` comments and the `BEGIN` and `END` lines of a .pts file are allowed.

| Option | Default | |
|-|-|-|
| `--axis X,Y,Z` | `0,0,1` | The tooth's axis, from root to top. **For a tooth that points down, give `0,0,-1`,** or its root is surveyed instead. |
| `--max-tilt DEGREES` | 15 | How far the direction may be from the axis, from 0 to 90 |
| `--max-taper DEGREES` | 10 | How far a wall may lean inward before it's yellow, from 0 to 45 |

It exits with 0 if it wrote the model, even with overhangs, with 2 for a bad option or input, and with 3 if it couldn't write.

## Speed
On four cores, a tooth of 150,000 to 500,000 triangles takes about 25 ms and 13 MB, and a third of that time is the disk's. A million triangles take about a tenth of a second. These figures are for made-up teeth: `bench/make_batch.py` writes 50 of them, and `bench/time_batch.py` times programs on them and compares their output.

STL files, little-endian PLY files of triangles and OBJ files of triangles are usually read on all cores. Anything else, such as a text PLY file, a file with quads or a pipe, is read whole on one core, and takes two or three times as long.

## What's proved
- The chosen tilt is within the permitted one. Turning that tilt into the printed vector is only tested.
- No trial is recorded with less overhang than the chosen one. A trial of the sweep that clearly loses is recorded with a low estimate. That the chosen one's figure is right, and that no other's is too high, is only tested, and so is how well refining does. A direction that wasn't tried may be better.
- A triangle is classed "below the rim" just if it was marked so. Any other that has an area gets the class of its lean's range, and a lean under -0.01° is always an overhang. Marking the triangles, and pairing each with its own mark, area and lean, is only tested.

## What's only tested
- Nothing below the rim affects the direction, and the SIMD code finds the same triangles below it as a plain version does.
- The model has each triangle once, in the color of one class.
- SIMD angles agree with a plain version within 0.001°, on generated triangles and at every tenth of a degree.
- Passing over the triangles that can't overhang or be the worst wall changes no bit of a trial's result.
- Reading each format, where the fast readers give what the plain ones do, refusing damaged files, and the contents of the report.
- An input is never overwritten, and a crash or a failing disk leaves the old model or the whole new one.
