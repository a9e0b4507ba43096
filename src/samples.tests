// Helpers for the tests that start from a design's text.
import ./catalog_text {
  SavedFace, SavedLens, catalog_json, item_json, lens_json, list_json, taper_json,
}
import ./design
import ./real { RealSurface }
import ./stack { Stack }
import ./warning

// Makes a design from rows of radius, diameter, distance and material. A row may go on to give the
// tolerances of the first three, and then an aperture. The first row is line 2.
pub fn design_text(rows: [Str]) -> Text {
  var text = "radius,diameter,distance,material,radius_tol,diameter_tol,distance_tol,aperture\n"
  for row in rows { text.add("{row}{",".repeat(7 - row.count(","))}\n") }
  text
}

pub fn real_surfaces(rows: [Str]) -> List<RealSurface> {
  real.find(design.parse(design_text(rows)))
}

pub fn stack_of(rows: [Str]) -> Stack { stack.build(real_surfaces(rows)) }

pub fn warnings_for(rows: [Str]) -> List<Text> {
  warning.find_all(design.parse(design_text(rows)), stack_of(rows))
}

// A cemented doublet, a stop and a single lens.
pub const objective: List<Str> = [
  "inf,,inf,",
  "60,25,4,N-BK7,0.1,+0/-0.05,0.05",
  "-45,25,2.5,SF5",
  "-130,25,3,,,,0.02",
  "inf,12,7,",
  "30,24,3,F2",
  "inf,24,50,",
  "inf,,,",
]

// The objective's doublet turned around, behind its single lens.
pub const relay: List<Str> = [
  "30,24,3,F2",
  "inf,24,5,",
  "130,25,2.5,SF5",
  "45,25,4,N-BK7,,,0.05",
  "-60,25,,,0.1,+0/-0.05",
]

// A Cooke triplet with apertures, whose columns are in an order of their own.
pub const cooke: Str = embed "../examples/cooke.csv"

// The lens of the rows "50,25,5,BK7" and "inf,25,,", as it's saved.
pub const plano_convex = SavedLens {
  glass: "BK7",
  center: 5.0,
  edge: 3.412,
  front: SavedFace { radius: 50, diameter: 25 },
  back: SavedFace { radius: 0, diameter: 25 },
}

// A saved catalog with a taper between a lens of diameter 40 and one of 20.
pub const tapered_catalog: Text = catalog_json(
  [
    lens_json("L-0001", SavedLens {
      glass: "BK7",
      center: 8.0,
      edge: 2.919,
      front: SavedFace { radius: 80, diameter: 40 },
      back: SavedFace { radius: 80, diameter: 40 },
    }),
    taper_json("T-0002", diameter: 40.0, bores: (37.0, 18.0), length: 15.453),
    lens_json("L-0003", SavedLens {
      glass: "F2",
      center: 2.0,
      edge: 3.716,
      front: SavedFace { radius: -30, diameter: 20 },
      back: SavedFace { radius: 0, diameter: 20 },
    }),
  ],
  [
    list_json("forward", [
      item_json("L-0001", position: 0.0),
      item_json("T-0002"),
      item_json("L-0003", position: 23.0),
    ]),
  ],
)

// A design that has the parts of `tapered_catalog`, from back to front.
pub const tapered_backward: List<Str> = [
  "inf,20,2,F2", "30,20,15,,,,,16", "80,40,8,BK7,,,,37", "-80,40,,,,,,30",
]
