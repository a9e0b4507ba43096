// Which stops get the warning that a ring may cover them.
import ../catalog { Catalog }
import ../samples { stack_of, warnings_for }
import ./close_lenses { draw_design }
import ./designs { rows_of }
import ./rings { check_rings }

// A reference surface's aperture, and how much wider it is than a bore, if it's near one.
table Opening | cell: Str? | excess: F64 {
  blank       | ""         | 0.0
  infinite    | "inf"      | 0.0
  exported    | "1e10"     | 0.0
  narrower    | none       | -1e-9
  equal       | none       | 0.0
  noisy       | none       | 4e-10
  wider       | none       | 1e-9
}

type Openings = List<Opening> where it.size <= 3

test "a stop is warned of just when it's in a ring's gap, and wider than a bore" (
  seed: u32,
  openings: Openings,
) {
  design = draw_design(seed)
  var parts = Catalog()
  tubes = check_rings(edit parts, design) else return

  // Stops go in front of the lenses and behind every surface. Their distances put them anywhere.
  var rows: List<Text> = ["0,,inf,,,,,99"], wanted = List<Text>(), gap = 0
  for i, row in rows_of(design) {
    rows.push(row)
    behind = design[i].cap.behind
    tube = if behind == "AIR" { tubes.get(gap) } else { none }
    bore = tube.map(around => min(around.front_bore, around.back_bore))
    for opening in openings {
      aperture = opening.cell else ((bore else 99.0) + opening.excess).to_fixed(10)
      rows.push("0,,-30,{behind}")
      rows.push("0,99,30,{behind},,,,{aperture}")
      if opening is :wider and bore is some(narrowest) {
        wanted.push("line {rows.size + 1}: a ring of bore {narrowest}")
      }
    }

    if tube is not none { gap += 1 }
  }

  with_stops = rows.map(row => row[..])
  expect stack_of(with_stops).rings == stack_of(rows_of(design).map(row => row[..])).rings
  expect warnings_for(with_stops).filter(warning => warning.contains("may cover"))
    == wanted.map(start => "{start} may cover some of this aperture")
}
