# Reviews

## 2027-01-09, at 0c8a21c
**No bug found.**

### What I tried
- 24,000 generated designs, half of them the others reversed, with 40-decimal numbers, ties, `1e10`, split distances, groups, hemispheres, apertures and tolerances. I compared verdicts, lenses, positions and rings with a separate model. It differed on four, each with a cone that grazes its face, where the model's sampling was too coarse and the program was right. Reversed lenses kept their numbers, and second runs changed no byte.
- About 90 spellings of numbers and tolerances, at each limit and with huge exponents. CSV with a byte-order mark, CRs, repeated columns, short rows, stray quotes, or its content twice. Odd file names.
- 3,600 single edits to a catalog, 400 cuts of one, and one doubled. None caused a panic, a refused catalog was left alone, and the edits that passed were of the kinds that README.md says can't be noticed.
- 60 runs at once, half through a symbolic link, and 128 runs killed part way. Nothing was lost. A design as its own catalog, a pipe as the catalog, the program piped into itself, and a full output.
- 20,000 surfaces took 10 s. A group of 5,000 lenses and a number of ten million digits took under a second.

### For the owner to decide
Each of these follows README.md or NOTES.md, but could hurt. The worst are first. A row is `radius,diameter,distance,material`.

1. **An index with an exponent is taken for a glass.** The rows `50,20,5,BK7`, `-50,20,5,1.0000000000000000E+000`, `50,20,5,F2` and `1e10,20,1e10,` give a cemented triplet whose middle lens fills the air gap, with exit code 0 and no warning. With `1.0` there, the design is withheld. That matters more now that exports, which write numbers this way, are used as they come. `#N/A`, `NaN`, `null`, `STOP` and `water` become lenses too. Should they withhold the design?
2. **A design that's cut short after a lens is accepted.** The first five lines of examples/objective.csv give just the doublet, with exit code 0, although they end at a stop with a distance of 7. The only sign would be the usual warning that an earlier list was replaced.
3. **A number can get a second meaning.** Delete the last lens and its design's list by hand, and the next new lens gets that number. Likewise, a mistyped `--catalog` starts again at L-0001, and a catalog with a second hard link splits into two. None of these gives a warning.
4. **Parts that fail within their tolerances get no warning,** except for a lens's or ring's own lower length limit. `13,10,1.01,F2` and `inf,10,,` with a `radius_tol` of 0.5 has no edge at a radius of 12.5. In `inf,30,5,F2`, `40,30,1,`, `inf,10,2,F2`, `inf,10,3,`, `-40,30,5,F2` and `inf,30,,` the wide lenses' rims are 0.162 apart, so a `distance_tol` of 0.2 on the fourth row lets them collide.
5. **A ring may be too thin to make.** An aperture of 19.998 between lenses of diameter 20 gives a ring 7.02 long with a wall of 0.001, and no warning. Should there be a least wall?
6. **A ring may block light with no warning.** Between lenses of diameter 20 and 18 with no `aperture`, the bore is 16.2, which is 81% of the wider face.
7. **One glass can get two numbers that look alike.** The same lens in `N-BK7`, pasted with a non-breaking hyphen, gets a new number.

### What's called proved
README.md said that no ring is proved to reach into any lens. But the claim takes the places of a ring's ends from the functions that it checks. In a scratch copy, I moved the front end by a millimeter in `clearance.front_end`. Every claim was still proved, and only a test failed. README.md now says which part of that rule is proved.
