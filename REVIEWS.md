# Reviews

## 2027-01-09, at 0c8a21c
**No bug found.**

### What I tried
- 24,000 generated designs, half of them the others reversed, with 40-decimal numbers, ties, `1e10`, split distances, groups, hemispheres, apertures and tolerances. I compared verdicts, lenses, positions and rings with a separate model. It differed on four, each with a cone that grazes its face, where the model's sampling was too coarse and the program was right. Reversed lenses kept their numbers, and second runs changed no byte.
- About 90 spellings of numbers and tolerances, at each limit and with huge exponents. CSV with a byte-order mark, CRs, repeated columns, short rows, stray quotes, or its content twice. Odd file names.
- 3,600 single edits to a catalog, 400 cuts of one, and one doubled. None caused a panic, a refused catalog was left alone, and the edits that passed were of the kinds that README.md says can't be noticed.
- 60 runs at once, half through a symbolic link, and 128 runs killed part way. Nothing was lost. A design as its own catalog, a pipe as the catalog, the program piped into itself, and a full output.
- 20,000 surfaces took 10 s. A group of 5,000 lenses and a number of ten million digits took under a second.

### For the owner to decide
Each of these follows README.md or NOTES.md, but could hurt. The worst are first. A row is `radius,diameter,distance,material`.

1. **An index with an exponent is taken for a glass.** The rows `50,20,5,BK7`, `-50,20,5,1.0000000000000000E+000`, `50,20,5,F2` and `1e10,20,1e10,` give a cemented triplet whose middle lens fills the air gap, with exit code 0 and no warning. With `1.0` there, the design is withheld. That matters more now that exports, which write numbers this way, are used as they come. `#N/A`, `NaN`, `null`, `STOP` and `water` become lenses too. Should they withhold the design?
2. **A design that's cut short after a lens is accepted.** The first five lines of examples/objective.csv give just the doublet, with exit code 0, although they end at a stop with a distance of 7. The only sign would be the usual warning that an earlier list was replaced.
3. **A number can get a second meaning.** Delete the last lens and its design's list by hand, and the next new lens gets that number. Likewise, a mistyped `--catalog` starts again at L-0001, and a catalog with a second hard link splits into two. None of these gives a warning.
4. **Parts that fail within their tolerances get no warning,** except for a lens's or ring's own lower length limit. `13,10,1.01,F2` and `inf,10,,` with a `radius_tol` of 0.5 has no edge at a radius of 12.5. In `inf,30,5,F2`, `40,30,1,`, `inf,10,2,F2`, `inf,10,3,`, `-40,30,5,F2` and `inf,30,,` the wide lenses' rims are 0.162 apart, so a `distance_tol` of 0.2 on the fourth row lets them collide.
5. **A ring may be too thin to make.** An aperture of 19.998 between lenses of diameter 20 gives a ring 7.02 long with a wall of 0.001, and no warning. Should there be a least wall?
6. **A ring may block light with no warning.** Between lenses of diameter 20 and 18 with no `aperture`, the bore is 16.2, which is 81% of the wider face.
7. **One glass can get two numbers that look alike.** The same lens in `N-BK7`, pasted with a non-breaking hyphen, gets a new number.

### What's called proved
README.md said that no ring is proved to reach into any lens. But the claim takes the places of a ring's ends from the functions that it checks. In a scratch copy, I moved the front end by a millimeter in `clearance.front_end`. Every claim was still proved, and only a test failed. README.md now says which part of that rule is proved.

## 2027-01-09, at 706c5a0
**No bug found.** This review looked where the one above didn't.

### What I tried
- One catalog, passed through builds of five earlier commits and then this one, with 3,000 designs. Every entry stayed as it was, and running all of the designs again added no part. 31 lists were replaced, each only because a symmetric lens with its rim's tolerance on one face no longer needs turning. Old catalogs with materials that are now refused still open.
- 12,000 more designs with apertures, from 0.024 to 200,000 across, with deep, nested and stepped faces. They gave the same catalog, tables and warnings as before the last ticket.
- The 7,068 designs that were accepted, restacked from the JSON by separate geometry. Every surface was in place, no ring's end covered an aperture, and sampling found no collision, even between two rings. Both kinds of warning matched the rules.
- The catalog as another program might rewrite it, with sorted, repeated or missing keys, exponents, nulls or deep nesting. Each was read rightly, or refused and left alone.
- A catalog replaced or deleted during a run, a run paused for 70 s while another waited, a save that ran out of room, a closed or full standard error, and file names that aren't UTF-8. The program lost nothing.
- 60,000 designs in one run took 3 s and 940 MB. Their catalog of 205 MB was read and saved again in under 2 s.

Two oddities seem too small to count as bugs:
- Of 7,500 designs, 40 were accepted one way round and withheld the other. Each hung on a ring 0.001 long, which the rounding of earlier rings can take away.
- The warning about light can come just outside the 90% that NOTES.md gives. A ring of diameter 22.8695 gets it on a face of 25.41, of which 90% is 22.869.

### For the owner to decide
These are in addition to the seven above. Each follows README.md or NOTES.md, but could hurt. The worst are first. A row is `radius,diameter,distance,material`, and there's no warning unless one is mentioned.

1. **One wrong material cell loses a lens.** Blank the `F2` in examples/cooke.csv, and the triplet comes out as two lenses and a ring 12.132 long, with exit code 0. A glass that's filled down too far does the like: `50,20,5,F2`, `-50,20,10,F2`, `50,20,5,F2` and `-50,20,,` give one lens 20 thick. Should dropping a curved surface give a warning?
2. **A ring can become the stop.** A stop with a diameter and an aperture of 19.5, between lenses of diameter 20, sits inside a ring of bore 18. That covers 15% of its area. Should a stop's aperture count, or give a warning?
3. **A short taper hides the aperture that it leaves open.** `inf,40,5,F2`, `inf,40,0.1,`, `inf,10,2,F2` and `inf,10,,` with an aperture of 37 on the second row give a taper whose bore goes from 37 to 9 within 0.1. Giving the aperture also turns off the warning about light.
4. **The catalog doesn't show that a list is out of date.** After a withheld revision, the file is byte for byte the same. Only standard error and the exit code say so, and the production system sees neither. Also, `q/lens.csv` replaces the list of an unrelated `p/lens.csv` with exit code 0, and the warning comes once that list is gone.
5. **A radius tolerance on a flat gives a lens a second number.** `50,20,5,F2` and `inf,20,,` get one number with a `radius_tol` of 0.1 on both rows, and another with it on the first alone. The flat is saved with ±0.1 and no radius. Should it count for nothing there?
6. **Diameters that differ slightly get past the check on a rim.** A `diameter_tol` of `+0.1/+0.05` on one face and `+0/-0.05` on the other withholds a lens of diameter 20. With faces of 20.0004 and 20, it's accepted as a stepped lens.
7. **The table can show two different lenses alike.** It gives no tolerances, so the two lenses in 5 differ only in number. Nor does it give a narrower face's diameter.
8. **A tolerance can leave out its nominal size.** A lens 5 thick with `+0.2/+0.1` is stacked as if it were 5, so every one that's made to its limits moves what's behind it by 0.1 or more.
