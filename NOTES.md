# Notes

## Rules that must always hold
1. When I stack the listed parts, every real surface is where I designed it, to the micrometer, however many spacers come before it, and whichever way a taper is turned.
2. No real surface is lost, and no reference surface becomes a part or moves one. No line of an accepted design is swallowed by another row, and none of its curved surfaces is left out of its parts without a warning.
3. Two lenses share a part number only if their glass, dimensions and tolerances match, one way round or the other, apart from a radius tolerance on a flat. Lenses whose rims have different tolerances never share one.
4. The same lens never gets a new number, whether it's used backward, in another design, with its rim's tolerance on another row, or with a radius tolerance on a flat.
5. A design whose surfaces intersect never reaches the workshop, and doesn't hold up the others.
6. Every catalog that the program has saved still opens, a part number never changes its meaning, and a crash or a second run at the same time loses nothing from the catalog.
7. Every part in the catalog can be made at its nominal sizes, and has the tolerances that were designed. I'm warned of a lens or ring of which its lower limit leaves nothing.
8. A run never builds on a catalog whose lists don't restack to their positions.
9. No ring's end covers any of its face's aperture, and no ring reaches into glass.

## Other rules
- A surface with the same glass on both sides isn't a cemented joint, so the glass around it is one lens. A reference surface's radius and diameter tolerances count for nothing.
- A diameter is the size of the glass, and not the clear aperture. Nothing is added for mounting.
- An aperture of `inf` withholds the design on a real surface. A cemented surface's aperture has to be in range, though no ring rests there. A reference surface's is read like a diameter, so it may be 0 or `inf`, but not negative.
- Surfaces closer than a micrometer count as intersecting. That includes lenses that are meant to rest on each other at the rim.
- A lens is as wide as its wider face. The narrower face has a flat around it, which counts for edge thickness, rings and intersections.
- A saved lens that gives one rim two different tolerances keeps its entry, and no new lens gets its number.
- A saved group keeps the lenses that it names, even where one of them also has a lower number.
- Two cemented flats mate whatever radius tolerances their entries have, so a new group may join a saved lens that has one to a lens that doesn't.
- Lens dimensions and tolerances are kept to the nearest ninth decimal, and then compared exactly. Positions, edges, rings and the checks on a design go by what's kept. Ring lengths and edge thicknesses are rounded to the micrometer.
- A ring has square-cut ends, and each rests where it first meets its face. A bore is a diameter less two walls. The usual wall is a twentieth of that diameter, and one that clears an aperture is at most half their difference. Both are rounded down to the micrometer.
- A wide ring is tried first where the two lenses differ in diameter, and the wider one's aperture there is over 95% of the narrower one's diameter. It's as wide as the wider lens, and its hole is a straight cone. Each end's bore is worked out from the lens that it touches, with the usual wall or one that clears that face's aperture, and is never halved.
- A wide ring fits if it has a length, both walls are a micrometer or more, and it reaches into no lens of the design. With the lenses where they were designed, it has to miss each one that it doesn't rest on by a micrometer along the axis.
- Any other gap gets a straight ring, as wide as the smaller of the two lenses. Between lenses of very different sizes it may block light. The run warns of that only if the face has no aperture, and the whole ring is inside 90% of the face's diameter.
- A stop is in the air gap that its row is in, wherever its distances put it. Its aperture is compared with the bore as it's kept, and its `diameter` gets no warning.
- Each ring makes up for the rounding of those before it, so two equal gaps may get rings that differ by a micrometer, with different numbers.
- Where a straight ring of the usual wall can't fit between nested faces, the wall is halved until one does. Only then is it thinned to clear both apertures, so an aperture that it clears anyway changes nothing. If no wall of a micrometer or more is left, the design is withheld, and the message names `aperture` if one of those leaves none.
- A wide ring with equal bores is an ordinary spacer, and shares a number with any that matches.
- A ring's length tolerance is that of its air gap. Where reference surfaces split a distance, the tolerances that are given add up.
- There's no least size but a micrometer, so a ring may be 0.029 long with a wall of 0.156.
- No tolerance is different from a tolerance of 0. A tolerance that could be misread, such as `+0.05` alone, withholds the design.
- Glass names are compared without regard to ASCII case, and are written in capitals. Nothing else is taken as equivalent, so `N-BK7` with another kind of hyphen is another glass.
- A material is a number if it's ASCII digits with at most one point or comma, and perhaps a sign and an exponent. So `-20`, `.5` and `1,000` are indexes, while `1E1`, `1E` and `1,5.2` are glasses. In any other column, a comma is never a point.
- A distance to or from a reference surface may be negative, as long as the real surfaces are in order.
- A number with over 40 decimals, or a size over 1,000,000 and under 1e10, withholds the design, even on a reference surface, as a radius of `1e-41` does. So does any tolerance over 1,000,000. These limits go by the number as it's written, so 1000000.0000000001 and 9999999999.9999999999 are both refused.
- A radius, diameter, aperture or distance of size 1e10 or more means `inf`, whatever its sign, and however many digits it or its exponent has.
- A line break in a cell is an LF or a CR. It counts in the header and in an empty row too.
- A design is also withheld if it has an unknown column, a cell that can't be read, no glass, glass or liquid that never ends, a face wider than its sphere, or a length of over a kilometer.
- Part numbers come from one sequence, in the order that parts are first seen, which also decides a part's front. Parts are never removed.
- A withheld revision leaves the design's earlier list in the catalog, and the run says so.
- Two designs with the same name in one run are a mistake on the command line. In separate runs, `a/lens.csv` and `b/lens.csv` replace each other's list, with a warning.
- A missing catalog is created. An empty file, or one with fields that this program doesn't write, counts as damaged.
- One saved list that no longer restacks makes the whole catalog damaged, even in a run that would replace that list. It has to be restored, or the list or its parts mended by hand.
- A hand edit that leaves the catalog agreeing with itself is trusted. That includes a shorter or wider ring with positions to match, even if the parts then intersect, and deleting the last part when no list uses it, whose number is then given out again.
