# lensparts

An optical designer describes an instrument as a list of surfaces, but a workshop makes parts. lensparts reads designs from CSV files, and works out the lenses, the cemented groups and the rings that hold them apart. It saves them in one JSON catalog for the workshop's production system, with an assembly list for each design. A lens keeps its part number when it's used again, whether backward or in another design. A design that can't be made, such as one whose surfaces intersect, is *withheld*, which means that it stays out of the catalog.

## A first run
Run `stet build` in this folder, which writes the program to tmp/main. The first example is a cemented doublet, a stop and a single lens. It has a row for each surface, and its lengths are millimeters:

    $ cat examples/objective.csv
    radius,diameter,distance,material,radius_tol,diameter_tol,distance_tol,note
    inf,,inf,,,,,object
    60,25,4,N-BK7,0.1,+0/-0.05,0.05,
    -45,25,2.5,SF5,,,,
    -130,25,3,air,,,0.02,
    inf,12,7,air,,,,stop
    30,24,3,F2,,,,
    inf,24,50,air,,,,
    inf,,,,,,,image

Give the program a catalog and one or more designs. It creates the catalog if that's missing, and prints each design's assembly list:

    $ tmp/main --catalog tmp/parts.json examples/objective.csv
    objective
    position  part      description
           0  G-0003    cemented group
                L-0001  N-BK7, convex 60 / convex 45, diameter 25, center 4, edge 0.913
                L-0002  SF5, concave 45 / convex 130, diameter 25, center 2.5, edge 3.669
              S-0004    spacer ring, diameter 24, bore 21.6, length 12.461
        16.5  L-0005    F2, convex 30 / flat, diameter 24, center 3, edge 0.495

The parts are listed in the order that light meets them. The rows for the object, the stop and the image have no glass on either side, so they make no part.

| In the table | What it means |
|-|-|
| `position` | This is the distance along the axis from the first surface of glass to the front of a lens or a group. |
| `L` | The part is a lens. The table gives its glass, the shape and radius of each face, its diameter, and its thickness at the center and at the edge. Its tolerances are only in the catalog. |
| `G` | The part is a group of lenses that are cemented together. They're listed below it, and have their own numbers too. |
| `S` | The part is a spacer, which is a ring with a straight hole. Its bore is the diameter of that hole. |
| `T` | The part is a taper, which is a ring with a different bore at each end. Only a design with [clear apertures](#clear-apertures) gets one. |
| `reversed` | The part goes in backward, compared with its entry in the catalog. The description is of the part as it's used here. |

Later runs add to the same catalog. The second example has the same single lens, and then the doublet turned around, so the only new part is its ring:

    $ cat examples/relay.csv
    radius,diameter,distance,material,radius_tol,diameter_tol,distance_tol,note
    30,24,3,F2,,,,
    inf,24,5,air,,,,
    130,25,2.5,SF5,,,,"the objective's doublet, backward"
    45,25,4,N-BK7,,,0.05,
    -60,25,,air,0.1,+0/-0.05,,

    $ tmp/main --catalog tmp/parts.json examples/relay.csv
    relay
    position  part               description
           0  L-0005             F2, convex 30 / flat, diameter 24, center 3, edge 0.495
              S-0006             spacer ring, diameter 24, bore 21.6, length 5.449
           8  G-0003 reversed    cemented group
                L-0002 reversed  SF5, convex 130 / concave 45, diameter 25, center 2.5, edge 3.669
                L-0001 reversed  N-BK7, convex 45 / convex 60, diameter 25, center 4, edge 0.913

A design is named after its file, without the folder or the extension, and replaces any earlier list of that name. The exit code says how the run went:

| Exit code | Meaning |
|-|-|
| 0 | Every design is in the catalog. |
| 1 | Some were withheld, for the reasons on standard error. The others are in the catalog. |
| 2 | The command line is wrong, two of its designs have the same name, or a design's file can't be read. Nothing was changed. |
| 3 | The catalog is damaged, or couldn't be saved. |
| 101, 141 | The tables couldn't be printed, as on a full disk or a closed pipe. The catalog is saved, and all warnings are given, before they are. |

## Writing a design
A design is a CSV file with a header, and a row for each surface in the order that light meets them. It needs the first four of these columns, and may have them in any order. Lengths are millimeters.

| Column | What it holds |
|-|-|
| `radius` | The radius of the surface's sphere, which is positive if its center is behind the surface. `inf` or `0` is flat. |
| `diameter` | The size of the polished face. A reference surface needs none. |
| `distance` | The distance to the next surface, along the axis. Before the first real surface, and from the last one on, it may be blank or `inf`. |
| `material` | The glass behind the surface. Blank, `air` and `vacuum` mean none. A name needs a letter or a digit, and can't hold invisible characters. |
| `aperture` | Optional. The diameter that must stay uncovered, above 0 and at most the row's `diameter`. Blank means none. |
| `radius_tol`, `diameter_tol`, `distance_tol` | Optional. Write `0.05` for ±0.05, or both limits, as in `+0/-0.05`. |
| `surface`, `note` | Optional, and not read. |

A surface is *real* if the material changes there. One with the same material on both sides, such as a stop or the image, is a *reference surface*, and is dropped. Where one glass meets another, the lenses are cemented.

A line break in any cell withholds the design, so don't use `"` as a ditto mark: CSV takes it to open a cell that runs on to the next one.

## Warnings
Warnings go to standard error, before the first table. They change neither the parts nor the exit code. These four are about an accepted design, and each names a line of its file:

- **`curved surface dropped`** is given for each reference surface whose radius isn't flat to 9 decimals, even a curved image. Check the `material` cells there, since one that's left blank or filled down too far can lose a lens. A lost flat gets no warning, since it looks just like a stop.
- **`may cover some of this aperture`** is given for a reference surface in an air gap, such as a stop, whose aperture is wider than the bore of that gap's ring, or than a taper's narrower bore. The warning gives the bore. An equal, blank or infinite aperture gets no warning. Apertures on the faces can open the ring: where both faces are wider than the stop's aperture, give them that aperture too.
- **`may block light`** is given for a face that has no aperture, if the whole ring that rests on it is inside 90% of the face's diameter. That happens between lenses of very different sizes, since a straight ring is only as wide as the smaller one. Give the face an aperture, and the ring has to leave that much open.
- **`the lower limit ... leaves nothing`** is given for each lens or ring that its tolerance could take away. A lens's lower thickness limit is added to its center and to its edge, as the catalog gives them. A ring's lower length limit is added to its length and to its designed air gap on the axis. If a result is 0 or less, the warning says which, and names the line of the real surface where that distance starts. Radius and diameter tolerances play no part in this, so a part with no warning may still be impossible at their limits.

Two more are about a design whose name is in the catalog already:

- **`its earlier assembly list was replaced`** is given if the new list is different, even if the old one came from a file in another folder.
- **`its earlier assembly list is still in the catalog`** is given if the new design was withheld.

## The fine points of a design
A first design seldom needs these. NOTES.md has the rules that are rarer still.

### Materials
A material withholds the design if it's a number under 10, which is an index, or is `n/a`, `none`, `oil`, `cement` or `mirror`, in any case. An index may have any number of digits, an exponent, or a comma for its point, as in `1.0E+000` or `1,0`. There's no list of stocked glasses: any other name is taken for a glass, whether it's a code such as `517642` or `517.642`, or a misspelling.

### Tolerances
An uneven `radius_tol` goes by the radius's size, and not its sign: `+0.1/-0` allows a flatter surface, whichever way it curves. On a radius of -50, it allows -50 to -50.1. On a flat face, cemented or not, a `radius_tol` counts for nothing, though one that can't be read still withholds the design.

A lens whose faces have the same diameter has one rim. Give its `diameter_tol` on either of its rows, or the same on both. Two different ones withhold the design. One on a cemented row counts for both lenses and passes no further, so cemented lenses may differ in it. A lens with faces of different diameters has a tolerance for each.

A `distance_tol` becomes the tolerance of a lens's thickness, or of the length of the ring in that air gap.

### Numbers
A design program's export can be used as it comes, with numbers such as `22.013590000000001` or `-4.3576044000000002E+002`.

| A number with | As a radius, diameter, aperture or distance | As a tolerance |
|-|-|-|
| a size up to 1,000,000, and at most 40 decimals | is kept to 9 decimals | is kept to 9 decimals |
| a size up to 1,000,000, and more decimals | withholds the design | withholds the design |
| a size over 1,000,000 and under 1e10 | withholds the design | withholds the design |
| a size of 1e10 or more, with either sign | means `inf` | withholds the design |

Decimals are counted as if the number had no exponent and no trailing zeros, so `1e-41` has too many. These limits go by the number as it's written, so 1000000.0000000001 is too large, and they apply on a reference surface too. A number that's refused is reported with its line and column.

What's kept is the nearest ninth decimal, and a half goes up in size, whatever the sign. So `22.013590000000001` and `22.013589999999997` both give a radius of 22.01359, with no warning. A radius that isn't 0 but would be kept as 0, such as `1e-12`, withholds the design on a real surface, and is flat on a reference surface. Where reference surfaces split a thickness or an air gap, its pieces and their tolerances are added up exactly, and the sums are kept. Positions, edges, rings and the checks on a design go by what's kept, and lenses match only if that's exactly the same. Edge thicknesses and ring lengths are rounded to the micrometer.

### Clear apertures
Give a face an `aperture`, and the ring that rests on it leaves that diameter open. The third example is a Cooke triplet:

    $ cat examples/cooke.csv
    radius,diameter,aperture,distance,material
    22.01359,19,18,3.258956,SK16
    -435.76044,19,17.5,6.007551,
    -22.21328,10,9,0.999975,F2
    20.29192,10,9,4.750409,
    79.6836,15,13,2.952076,SK16
    -18.39533,15,14,42.20778,

Without the column, its first ring has a bore of 9, on a face that passes light across 17.5. With it:

    $ tmp/main --catalog tmp/cooke.json examples/cooke.csv
    cooke
     position  part    description
            0  L-0001  SK16, convex 22.01359 / convex 435.76044, diameter 19, center 3.258956, edge 1
               T-0002  tapered ring, diameter 19, bore 17.5 / 9, length 5.525
     9.266507  L-0003  F2, concave 22.21328 / concave 20.29192, diameter 10, center 0.999975, edge 2.196
               T-0004  tapered ring, diameter 15, bore 9 / 13.5, length 4.412
    15.016891  L-0005  SK16, convex 79.6836 / convex 18.39533, diameter 15, center 2.952076, edge 1

Where the wider lens's aperture is over 95% of the narrower lens's diameter, the gap gets a ring as wide as the wider lens, with a bore to suit each, if one fits without reaching into any glass. The table gives a taper's bores in the order that light meets them. Any other gap gets a straight ring as wide as the smaller lens, with its wall thinned to clear both apertures. If that leaves no wall, the design is withheld. NOTES.md has the exact rules.

An aperture isn't saved, and never changes a lens's or a group's number. On a reference surface it changes no ring either, though it may get a [warning](#warnings).

## The catalog
It's a JSON object with two lists. Lengths are millimeters with 9 decimals, and one that needs more is damage. A tolerance, if there is one, is an object with `upper` and `lower`.

- Each of the `parts` has a `number` and a `kind`.
  - A `lens` has `glass`, `diameter`, `center_thickness`, `center_thickness_tolerance`, `edge_thickness`, `front` and `back`. Each face has a `shape` (`convex`, `concave` or `flat`), `radius`, `diameter`, `radius_tolerance` and `diameter_tolerance`.
  - A `group` lists its `lenses` from front to back, each with `part` and `reversed`.
  - A `spacer` has `diameter`, `bore`, `length` and `length_tolerance`.
  - A `taper` has `diameter`, `front_bore`, `back_bore`, `length` and `length_tolerance`. Its hole is a straight cone. Like a lens, it has the front that it was first seen with, and is `reversed` where it's used backward.
- Each of the `assemblies` has a `design` and its `items` from front to back, each with `part` and `reversed`. A lens or a group also has the designed `position` of its first vertex, measured from the first real surface.

A new lens gives its rim's tolerance on both faces, and has no radius tolerance on a flat. An older entry may give the rim's on just one face, or have one on a flat, and matches as if it were written the new way. So an older catalog may have one lens or group under several numbers. They all stay as they are, and new lists and new groups use the lowest.

## What's proved
A rule that's proved holds for every input, and `stet prove` checks that it does.

The proofs start from a design's surfaces once they've been read from CSV, and end at the text of the JSON that's saved. Below, "designed" means after rounding to the picometer, which is the ninth decimal. The depth of a curve is taken to the picometer too.

Only nominal sizes are covered. Tolerances are carried along, but it isn't proved that parts at their limits still fit or can be made.

**Keeping 9 decimals**
- Rounding gives the nearest picometer, and a half goes up in size, whatever the sign.
- A real surface is flat only if its radius was read as 0 or infinite, and never by rounding.
- Each thickness and air gap is the exact sum of the distances that it spans, rounded once. So rounding moves a surface by at most half a picometer for each real surface before it.

**From surfaces to parts**
- No real surface is lost or changed, and no reference surface becomes part of a lens.
- Each curved surface of an accepted design is either one that its lenses are made from, or has a warning in the design's list of them. No warning comes after the first table. Their wording, and that the list is printed, are only tested.
- Each lens has the glass, thickness and faces of the two surfaces that it comes from, with their tolerances. Its edge thickness is the distance between them at its rim.
- A lens's thickness tolerance and a ring's length tolerance are the exact sum of those given for the distances that they span, rounded once, and are absent only if none was given.
- In an accepted design, each real surface is behind all the earlier ones, at every diameter where both have glass. A design is only said to intersect if two of its surfaces come within a micrometer, at the lines and the diameter that are reported.
- Every lens has a center and an edge, no rim has two different tolerances, and cemented faces mate.
- Every ring has a length of whole micrometers, and a wall and a hole at each end. It's no wider than the wider lens that it touches, and each bore is smaller than its own lens. If neither face has an aperture, it's straight and as wide as the smaller lens.
- No ring's end covers any of its face's aperture.
- No ring reaches into either of the faces that it rests on, and one that's no wider than the smaller of those lenses reaches into no other glass either. A wide ring is checked against the design's other lenses, but finding where its ends lie for that check is only tested.

The rules on intersecting surfaces and on rings take the lenses to be where they were designed. Stacking may move each by half a micrometer. To allow for that, surfaces are kept a micrometer apart, and so is a wide ring from the lenses that it doesn't rest on. That margin is only tested.

**In the catalog**
- A design's list has its parts and no others, in order, and the designed position of each lens or group.
- Taking those parts from the catalog, turning them as the list says and stacking them by their own dimensions puts every real surface within half a micrometer of its designed position, however many rings there are, and whichever way a taper is turned. Adding other designs doesn't change that.
- Two lenses get the same entry only if their glass, thickness, faces and tolerances match, one way round or the other. A face's tolerances turn around with it, a single rim's counts the same on either face or on both, and a flat's radius tolerance doesn't count.
- A part that's in the catalog already gets no new number, either way round, whichever row has its rim's tolerance, and whatever radius tolerance its flats have. If it has several, the lowest is found. No two entries have one number.

**In the file**
- The JSON that's saved has exactly the catalog's parts and lists: each dimension and tolerance, each edge thickness to the nearest micrometer, the lenses and directions that a group names, and each item's number, direction and position.
- What a run saves is what the file held, with that run's lists put in. Every earlier part keeps its number and its meaning, and no other design's list changes.

## What's checked on every run
A catalog that's read is refused as damaged unless:
- its numbers are in sequence, its glasses are in capitals with no space around them, no entry is there twice, the parts that it refers to exist, and its edge thicknesses fit their curves;
- no lens has a glass that's empty, `AIR` or `VACUUM`, or a face of diameter 0;
- its lenses have a center and an edge, its cemented faces mate, and each ring has a length of whole micrometers, a wall and a hole at each end, and two different bores if it's a taper;
- each list has a ring between each lens or group and the next, no wider than the wider of the two and with each bore smaller than its lens, and restacks to the positions that it gives.

It's proved that every catalog that's used passes the last two of those checks, and that the parts and lists which this program makes pass them too.

The checks can't notice an edit that leaves the file agreeing with itself, such as another glass or tolerance, or the only lens of a design turned around. Nor do they look again for intersecting surfaces, beyond each lens's own center and edge, or for a ring that reaches into glass or covers an aperture.

That each lens of a group has an entry of its own is checked as the file is written.

## What's only tested
- Reading designs from CSV, giving each glass one spelling, telling an index from a glass, saving each design under its file's name, the printed tables and warnings, and the exit codes.
- Reading a number's digits, its limits, taking 1e10 for infinity, and that each diameter and aperture, and each tolerance of a radius or a diameter, is rounded as it's read. Generated numbers are compared with exact arithmetic, and generated exports with the same designs as they'd be typed.
- Which gaps get a wide ring, that one is used whenever it fits, and how thick each wall is.
- Which stops and which lower limits get a warning, and that no other surface is said to be dropped. Generated designs are compared with their saved parts. The warning about blocked light is tested on examples alone.
- That a new entry gives its rim's tolerance on both faces and has no radius tolerance on a flat, and that new lists and groups name the lowest numbers that were found.
- That sound designs are accepted, and that a catalog which this program saved is read again.
- The whole way from CSV to JSON. Generated designs, with tolerances, are restacked from the JSON by separate floating-point geometry, which also says which ones should be withheld. For designs with apertures, it says which ring each gap should get, and looks for collisions among the stacked parts.
- That a crash, a power cut or a second run at the same time loses nothing from the catalog.
- Size: 2,000 designs with 21,000 different lenses take about a second. The time for one design grows with the square of its surfaces, and 20,000 of them took 15 seconds, or 17 with a taper in every gap.

## Finding your way in the code
A design goes through these modules in src/, which main.stet calls:

1. design.stet reads its rows, and real.stet keeps the real surfaces.
2. stack.stet checks that they don't intersect (clearance.stet), forms the lenses and groups (element.stet), and fits a ring (ring.stet) in each air gap (air_gap.stet). warning.stet then finds the warnings.
3. catalog.stet gives the parts their numbers (register.stet) and makes the list (assembly.stet), and catalog_file.stet reads and writes the JSON.
4. report.stet lays out the table.

Each claim is beside the code that it's about, and a module's own tests are in its .tests file. src/main.tests and src/scenes/ run the whole command, with a file for each subject. src/models/ compares the program with separate models, with a file for each rule. The scripts in test/ run the built program. To check everything, run `stet prove --thorough`, and then `stet test --thorough --scripts`.
