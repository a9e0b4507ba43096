// Helpers for the tests that start from a design's text.
import ./design
import ./real { RealSurface }
import ./report
import ./stack { Stack }

// Makes a design from rows of radius, diameter, distance and material. A row may go on to give the
// tolerances of the first three, and then an aperture. The first row is line 2.
pub fn design_text(rows: [Str]) -> Text {
  var text = "radius,diameter,distance,material,radius_tol,diameter_tol,distance_tol,aperture\n"
  for row in rows { text.add("{row}{",".repeat(7 - row.count(","))}\n") }
  text
}

pub fn real_surfaces(rows: [Str]) -> List<RealSurface> {
  real.find(design.parse(design_text(rows)))
}

pub fn stack_of(rows: [Str]) -> Stack { stack.build(real_surfaces(rows)) }

pub fn cautions_for(rows: [Str]) -> List<Text> {
  report.cautions(design.parse(design_text(rows)), stack_of(rows))
}

// A cemented doublet, a stop and a single lens.
pub const objective: List<Str> = [
  "inf,,inf,",
  "60,25,4,N-BK7,0.1,+0/-0.05,0.05",
  "-45,25,2.5,SF5",
  "-130,25,3,,,,0.02",
  "inf,12,7,",
  "30,24,3,F2",
  "inf,24,50,",
  "inf,,,",
]

// The objective's doublet turned around, behind its single lens.
pub const relay: List<Str> = [
  "30,24,3,F2",
  "inf,24,5,",
  "130,25,2.5,SF5",
  "45,25,4,N-BK7,,,0.05",
  "-60,25,,,0.1,+0/-0.05",
]

// A Cooke triplet with apertures, whose columns are in an order of their own.
pub const cooke: Str = embed "../examples/cooke.csv"

// A saved catalog with a taper between a lens of diameter 40 and one of 20.
pub const tapered_catalog = `{"parts":[`
  + `{"kind":"lens","number":"L-0001","glass":"BK7","diameter":40.000000000,`
  + `"center_thickness":8.000000000,"edge_thickness":2.919000000,`
  + `"front":{"shape":"convex","radius":80.000000000,"diameter":40.000000000},`
  + `"back":{"shape":"convex","radius":80.000000000,"diameter":40.000000000}},`
  + `{"kind":"taper","number":"T-0002","diameter":40.000000000,`
  + `"front_bore":37.000000000,"back_bore":18.000000000,"length":15.453000000},`
  + `{"kind":"lens","number":"L-0003","glass":"F2","diameter":20.000000000,`
  + `"center_thickness":2.000000000,"edge_thickness":3.716000000,`
  + `"front":{"shape":"concave","radius":30.000000000,"diameter":20.000000000},`
  + `"back":{"shape":"flat","diameter":20.000000000}}],`
  + `"assemblies":[{"design":"forward","items":[`
  + `{"part":"L-0001","reversed":false,"position":0.000000000},`
  + `{"part":"T-0002","reversed":false},`
  + `{"part":"L-0003","reversed":false,"position":23.000000000}]}]}`
