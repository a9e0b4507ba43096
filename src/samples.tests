// Helpers for the tests that start from a design's text.
import ./design
import ./real { RealSurface }

// Makes a design from rows of radius, diameter, distance and material. A row may go on to give the
// tolerances of the first three. The first row is line 2.
pub fn design_text(rows: [Str]) -> Text {
  var text = "radius,diameter,distance,material,radius_tol,diameter_tol,distance_tol\n"
  for row in rows { text.add("{row}{",".repeat(6 - row.count(","))}\n") }
  text
}

pub fn real_surfaces(rows: [Str]) -> List<RealSurface> {
  real.find(design.parse(design_text(rows)))
}
