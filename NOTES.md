# Notes

## Open questions
SPEC.md is silent on these. Each says what the program does until the owner decides.

- **Which file formats do the designers and the production system use?** Designs are CSV, and the catalog is one JSON file.
- **Is a surface with the same glass on both sides a cemented joint?** It's taken as a reference surface, so the glass around it is one lens.
- **Is a diameter the clear aperture or the size of the glass?** The size of the glass. Nothing is added for mounting.
- **What shape is a spacer ring?** It has square-cut ends, the outer diameter of the smaller of the two lenses that it touches, and a bore of 90% of that. Rings are not stepped to center lenses of different sizes.
- **Are surfaces that only touch intersecting?** Yes: anything closer than a micrometer is withheld. That includes lenses that are meant to rest on each other at the rim.
- **Does an uneven radius tolerance go by the signed radius?** No, by its size: `+0.1/-0` allows a flatter surface, whichever way it curves.

## Rules that must always hold
1. When I stack the listed parts, every real surface is where I designed it, to the micrometer, however many spacers come before it.
2. No real surface is lost, and no reference surface becomes a part or moves one.
3. Two lenses share a part number only if their glass, dimensions and tolerances match, one way round or the other.
4. The same lens never gets a second number, whether it's used backward or in another design.
5. A design whose surfaces intersect never reaches the workshop, and doesn't hold up the others.
6. A part number never changes its meaning, and a crash or a second run at the same time loses nothing from the catalog.
