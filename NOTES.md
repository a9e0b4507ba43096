# Notes

## Rules that must always hold
1. When I stack the listed parts, every real surface is where I designed it, to the micrometer, however many rings come before it, and whichever way a taper is turned. A run never builds on a catalog whose lists don't restack to their positions.
2. No real surface is lost, and no reference surface becomes a part or moves one. No line of an accepted design is swallowed by another row, and none of its curved surfaces is left out of its parts without a warning.
3. Two lenses share a part number only if their glass, dimensions and tolerances match, one way round or the other, and a lens that matches one in the catalog never gets a new number. A rim's tolerance counts whichever row it's on, and a flat's radius tolerance doesn't count.
4. A design whose surfaces intersect never reaches the workshop, and doesn't hold up the others.
5. Every catalog that the program has saved still opens, a part number never changes its meaning, and a crash or a second run at the same time loses nothing from the catalog.
6. Every part in the catalog can be made at its nominal sizes, and has the tolerances that were designed. I'm warned of a lens or ring of which its lower limit leaves nothing.
7. No ring's end covers any of its face's aperture, and no ring reaches into glass.

## Other rules

### Designs
- A design is withheld if it has an unknown column, a cell that can't be read, no glass, glass or liquid that never ends, a face wider than its sphere, or a length of over a kilometer.
- A line break in a cell is an LF or a CR. It counts in the header and in an empty row too.
- No tolerance is different from a tolerance of 0. A tolerance that could be misread, such as `+0.05` alone, withholds the design.
- Glass names are compared without regard to ASCII case, and are written in capitals. Nothing else is taken as equivalent, so `N-BK7` with another kind of hyphen is another glass.
- A material is a number if it's ASCII digits with at most one point or comma, and perhaps a sign and an exponent. So `-20`, `.5` and `1,000` are indexes, while `1E1`, `1E` and `1,5.2` are glasses. In any other column, a comma is never a point.
- A reference surface's radius and diameter tolerances count for nothing. Its aperture may be 0 or `inf`, but not negative. A cemented surface's has to be in range like any real surface's, though no ring rests there.
- A distance to or from a reference surface may be negative, as long as the real surfaces are in order. A stop is in the air gap that its row is in, wherever its distances put it. Its aperture is compared with the bore as it's kept, and its `diameter` gets no warning.
- A lens is as wide as its wider face, with nothing added for mounting. The narrower face has a flat around it, which counts for edge thickness, rings and intersections.
- Lenses that are meant to rest on each other at the rim count as intersecting, like any surfaces that are closer than a micrometer.

### Rings
- A ring has square-cut ends, and each rests where it first meets its face. There's no least size but a micrometer, so a ring may be 0.029 long with a wall of 0.156.
- A bore is a diameter less two walls. The usual wall is a twentieth of that diameter, and one that clears an aperture is at most half their difference. Both are rounded down to the micrometer. The 90% in the warning about light is the face's diameter less two usual walls.
- Each bore of a wide ring is worked out from the lens that it touches, with the usual wall or one that clears that face's aperture, and neither wall is ever halved. If the bores are equal, it's an ordinary spacer, and shares a number with any that matches.
- A wide ring is only tried between lenses that differ in diameter. It fits if it has a length, both walls are a micrometer or more, and it reaches into no lens of the design. With the lenses where they were designed, it has to miss each one that it doesn't rest on by a micrometer along the axis.
- Where a straight ring of the usual wall can't fit between nested faces, the wall is halved until one does. Only then is it thinned to clear both apertures, so an aperture that it clears anyway changes nothing. If no wall of a micrometer or more is left, the design is withheld, and the message names `aperture` if one of those leaves none.
- Each ring makes up for the rounding of those before it, so two equal gaps may get rings that differ by a micrometer, with different numbers.

### The catalog
- Part numbers come from one sequence, in the order that parts are first seen, which also decides a group's front. Parts are never removed.
- No new lens matches a saved one that gives one rim two different tolerances. Two cemented flats mate whatever radius tolerances their entries have, so a new group may join a saved lens that has one to a lens that doesn't.
- An empty file counts as damaged, and so does one with fields that this program doesn't write. One list that no longer restacks makes the whole catalog damaged, even in a run that would replace that list. It has to be restored, or the list or its parts mended by hand.
- The hand edits that can't be noticed are trusted. They include a shorter or wider ring with positions to match, even if the parts then intersect, and deleting the last part when no list uses it, whose number is then given out again.
