# crownseat

A dental crown slides onto its tooth along one straight line, and any surface that leans the wrong way can stop it. You give crownseat a mesh of the prepared tooth and the *rim*, which is the line where the crown will end. It finds the direction with the least overhang of those that it tries, and writes a model in which the overhangs are colored.

## Try it
These commands build the program, make up a flawed molar, and survey it:

    stet build -o tmp/crownseat
    tmp/crownseat sample -o tmp/demo
    tmp/crownseat find tmp/demo/tooth.stl tmp/demo/rim.pts -o tmp/demo/seated.ply --axis 0,0,1

You can open tmp/demo/seated.ply in any viewer that shows vertex colors. `find` also prints this report:

    Direction   0.207763,-0.066900,0.975889
    Tilt        12.61° of 15° permitted
    Overhang    3.669 mm²·° (45.834 with no tilt)
    Least lean  -6.12°
    Tried       1,069 directions

    Class            Color    Triangles         mm²
    Overhang         red            390        1.95
    Good wall        blue        17,025       81.50
    Too much taper   yellow       8,677       39.99
    Top or shoulder  ivory       15,348       79.24
    No area          black            0        0.00
    Below the rim    gray         9,440      171.13

The direction points away from the tooth, so the crown goes on against it. A triangle's *lean* is its angle to that direction, which is 0° for a parallel wall and negative for an overhang. The report's overhang is the sum of each such angle times its triangle's area.

All that the crown covers is *judged*, however low it is, unless it has no area. The rest is *gray*, however high it is, though the report calls it "below the rim".

## Survey your own tooth
The mesh is one tooth in millimeters, as a text or binary .stl, .obj or .ply file, and it may include gum and neighbors. The rim is a text file of `x y z` lines that go once around the tooth, in order, each within 0.25 mm of the mesh. It may have commas, `#` comments, and the `BEGIN` and `END` lines of a .pts file.

| Option | Default | Meaning |
|-|-|-|
| `--axis X,Y,Z` | `0,0,1` | This is the tooth's axis, from root to top. **For a tooth that points down, give `0,0,-1`,** or its root is surveyed instead. |
| `--max-tilt DEGREES` | 15 | The direction may be this far from the axis, from 0 to 90. |
| `--max-taper DEGREES` | 10 | A wall that leans inward more than this is yellow. It's from 0 to 45. |
| `--allowance MM` | none | The crown's cement gap forgives this depth, from 0.01 to 1. |
| `--prefer X,Y,Z` | none | This direction is taken if it's as good as the one that's found. |

`find` exits with 0 if it wrote the model, whatever it found, with 2 for a bad option or input, and with 3 if it couldn't write. Read its warnings, which go to standard error.

### Will the crown seat?
With `--allowance`, `find` also measures depths along the chosen direction. A point is *open* if the line from it along that direction meets no judged surface, and a triangle's *depth* is the distance from its center to the nearest open point.

An overhang that's no deeper than the allowance is pink, and a deeper one stays red. Any other triangle that's deeper is purple. Red and purple triangles that share edges make one *undercut*. With `--allowance 0.03`, the sample's report ends like this:

    Deepest     0.06 mm
    Undercuts   1
      0.06 mm deep, 0.56 mm², 2.91 mm from the rim, at 2.56,-3.10,2.31
    Verdict     block out

The verdict is `seats` if there's no undercut. It's `undercut at the rim` if any is 0.5 mm or less from the rim, where blocking it out would leave a gap, and otherwise it's `block out`. It ends in `(unsure)` if the judged surface has a hole, or if everything went by height, as described under Limits.

### Two teeth of a bridge
Both ends of a bridge go on along one line, so give the first tooth's direction to the second with `--prefer`. It's taken if its tilt is permitted and it has no more overhang than the best that the search finds. The report then says `Preferred   taken`, or else gives that direction's overhang.

## What's proved
These rules are proved for each run of `find` that gives an answer, supposing that every read of the mesh gives the same triangles. They rest on the first four jobs under "What's only tested".

- **Nothing gray changes the direction.** With the same options, two meshes that differ only in their gray triangles get the same direction and the same trials (`Survey.new`, `nothing_gray_matters`).
- **Each triangle has exactly one class.** A judged one gets the class of its own lean along the chosen direction, and of its depth if you gave an allowance. A lean under -0.01° is always red or pink (`Survey.class_of`, `Survey.judge`). Each piece of the model's file counts its triangles once, in their classes (`Model.piece`).
- **The chosen direction's overhang is the sum over every judged triangle,** though the search skips harmless ones (`Search`, `overhang_of`). Its first sweep never skips the worst wall (`ruled_out_is_harmless`).
- **No direction that "Tried" counts has less overhang than the chosen one** (`no_trial_has_less_overhang`). Some lose on a quick estimate, and it's only tested that an estimate is never too high.
- **The chosen tilt is within the permitted one** (`Search`). That the printed vector has such a tilt is checked on every run, as below.
- **With an allowance, a judged triangle is red or purple just if it's deeper,** and the verdict is `seats` just if none is (`nothing_deep_looks_safe`, `Seating.new`). The allowance changes neither the direction nor the trials, and the code that measures depths is given the chosen direction (`find_in`).
- **A preferred direction is taken just if its tilt is permitted and its overhang is no greater than the search's best** (`choose_direction`). Naming a permitted one never leaves more overhang (`preferring_adds_no_overhang`).
- **When everything goes by height, a triangle is gray if its center is lower than the whole rim, and isn't if it's higher,** by over 0.001 mm (`Sides.new`, `Sieve.is_lower`).
- **`find` changes files only by saving the model,** and only after the system has said that its path is neither input (`find`).

Two more rules are checked on every run, and `find` panics with no answer if one fails. The printed vector is read back, and has to be within the permitted tilt or within 0.00005° of the axis. Each direction that's tried has to be in the range for which triangles were skipped, with no normal longer than a unit vector.

## What's only tested
Tests check each of these, but no proof covers them.

- The files and the options are read correctly. The fast readers agree with the plain ones, and damaged files are refused.
- The right triangles are made gray, on made-up teeth with sockets, seams, neighbors and sloping rims. Any part of the mesh can affect that, even a gray one. The same goes for finding the rim's up and its highest and lowest points, and for going by height between those, where SIMD code is compared with a plain version.
- The formulas for a lean, an area, a tilt and a depth are right. SIMD angles agree with a plain version within 0.001°. Depths agree with a plain search and with those of known shapes, and nothing gray changes one.
- The report, its totals and the warnings are right, and the model has each triangle once, in its color.
- The search tries good directions, breaks ties as it should, and finds the true least lean while it refines. A preferred direction that's too tilted changes nothing else.
- Each red or purple triangle is in one undercut, with the right figures. The choice between the two bad verdicts is right, and so is `(unsure)`.
- A bad rim or an inside-out mesh is refused.
- A crash or a failing disk leaves the old model or the whole new one, and `sample` never replaces a file.

## Limits
### The direction
- A direction that wasn't tried may have less overhang, and so may a preferred one that's tilted too far.
- The least overhang isn't the least depth. A tilt of 0.76° took one tooth from 0.04 mm to 0.08, and from `seats` to `block out`.
- A tooth with some overhang in every direction will seldom take a preferred one, even its own rounded to six decimals. To force a direction, give it as `--axis`, with `--max-tilt 0`.

### The rim
- A rim is refused as cut short if its ends are over 1 mm apart, and over twice its longest other step. A smaller loss passes, and is closed with a straight line. To close a rim yourself, repeat its first point at the end.
- A triangle goes by its center, and within 0.1 mm of the rim it may go either way. So may a few at the border of a hole that the rim crosses.
- A rim may cross itself in a loop of up to 1% of its area. The inside of such a kink on the crown's side is gray, with no warning.

### What's judged
The rim parts the surface that it lies on, and the side with the tooth's top is the crown's. Triangles are joined only where they share an edge with exactly equal ends. A die's socket or a root behind a seam is gray, with all that's joined to it, if it's within 0.25 mm of the whole rim.

- Any other loose piece *goes by height*, which means that it's gray just where it's lower than the nearest point of the rim. So trim off any neighbor that isn't joined to the tooth's gum.
- The warning about far surface only looks sideways, so a loose opposing tooth is judged in silence.
- If the rim doesn't part the surface, everything goes by height, with a warning, and an overhang in a gutter or a deep cavity is gray. That happens if a neighbor is fused to the tooth, no triangles are joined, the rim strays onto other surface, or holes take most of the top. It also happens if two sides could be the crown's, as with a hollow tooth in gum that only rises steeply.

If the axis is right, a root, gum or joined neighbor that faces outward isn't judged in the tooth's place without a warning. There are three exceptions:
- The root or gum of an inside-out mesh can pass for a tooth. A root does if the tooth neither covers a tenth of it nor rises from it as a wall. So may narrow gum, or a socket's mouth, that rises from the rim of a hollow or flat tooth.
- A socket is judged if what stands in it is too far from the rim, and covers under a tenth of the rim's outline, up to 1 mm over the rim's highest point.
- If the rim is nearer to joined gum than to the tooth, the groove and the root beyond it are judged.

### Flipped triangles
- A flipped overhang is shown as a wall. `find` warns if judged triangles are flipped against their neighbors, but it can't tell that a whole loose piece is flipped.
- A mesh with a flipped copy of each triangle gets no warning.
- An inside-out mesh is refused. That's only guessed if everything went by height, if much of the crown's side is flipped against the rest, or if that side faces outward under larger loose pieces. A large hole can mislead the guess.

### Depths
- Without `--allowance`, a good wall in the shadow of an overhang stays blue.
- Depths are right within 0.004 mm, but only centers are measured. On a coarse mesh, an undercut's deepest corner is deeper than the report says.
- A mesh in inches or meters can get a sure `seats`. So can an undercut that's lost in a hole within 0.5 mm of the rim.
- A hole can make depths too small, and an edge that's shared with a triangle's copy, or with a triangle of no area, doesn't count as a hole.
- A crack under 0.00001 mm wide counts as closed, and so does a strip of surface that looks that narrow along the direction. Hundreds of those side by side could make a depth too great. A wider crack may be a way out, like any hole.
- Noise on a nearly parallel wall has a depth of about five times its standard deviation, so 0.005 mm of noise needs an allowance of 0.03. It can also leave small undercuts around a real one, and each is counted.

### Speed
These figures are for made-up teeth on four cores. bench/make_batch.py writes 50 of them, and bench/time_batch.py times programs on them.

| Triangles | Without `--allowance` | With it |
|-|-|-|
| 150,000 to 500,000 | 80 ms, 25 MB | 0.7 s and 140 MB, and at most 1.5 s and 250 MB |
| 1 million | 0.2 s, 52 MB | 2.2 s, 480 MB |
| 8 million | 2.5 s, 340 MB | 16 s, 3.5 GB |

- Triangles in random order, or a die in its socket, take half as long again. Unjoined triangles take up to three times the time and six times the memory.
- A text PLY file, a file with quads or a pipe is read on one core, as is anything else unusual, and takes two or three times as long.
- A preferred direction that isn't permitted takes up to a fifth more time and memory.
- The depths of 500,000 noisy triangles take 2 to 5 s and up to 400 MB, and those of a hollow tooth took 7 s.
- Long, thin triangles make depths slow: 240,000 of them, with 20,000 around the tooth, took 24 s.

## Working on it
Start at `find_in` in src/main.stet. It calls sides.stet to choose what's gray, survey.stet to find the direction, depths.stet and undercuts.stet for the verdict, and output.stet for the report and the model. NOTES.md has the finer rules.

A module's tests are beside it. The tests of the whole command are in src/command/, by subject, and src/main.tests has their helpers. To check a change, run `stet prove --thorough` and `stet test --thorough --scripts`.
