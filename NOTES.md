# Notes

## Open questions
- **May the mesh hold more than one tooth?** The spec says "a tooth mesh", and that every triangle that isn't below the rim gets a class. So gum or a neighboring tooth that stands higher than the rim counts as part of the tooth, and has to be trimmed off first.
- **What is the tilt measured from, and what are the limits?** The spec gives no numbers. The tilt is measured from an axis that the designer gives, +Z by default, and may be 15° by default. A wall tapers too much above 10° by default, which is 20° between opposite walls.
- **Does a deep overhang count for more than a shallow one?** It does here: the overhang of a direction is the sum of each overhanging triangle's angle times its area.

## Rules that must always hold
1. The direction that I get is never tilted further than I permitted.
2. No direction that was tried has less overhang than the one that I get.
3. Nothing below the rim changes the direction that I get.
4. Every other triangle gets exactly one class, and a surface that would catch the crown is never shown as safe.
5. The SIMD angles agree with a plain version within 0.001°.
6. A damaged file is refused and never half read, and my input files are never overwritten.
