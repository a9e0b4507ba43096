// What the designer is warned of in a design that's accepted.
import ./air_gap { AirGap }
import ./design { Surface }
import ./element { Placed }
import ./length
import ./real { RealSurface }
import ./ring { Ring }
import ./stack { Stack }
import ./tolerance { Tolerance }

// The warnings for a design that was built from these rows, in the order that they're printed.
pub fn find_all(rows: [Surface], design: Stack) -> List<Text> {
  claim warns_of_lost_curves(result, rows, design)

  dropped_warnings(rows, design)
    + stop_warnings(rows, design)
    + light_warnings(design)
    + limit_warnings(design)
}

// No curved surface is left out of the parts without a warning.
spec fn warns_of_lost_curves(said: [Text], rows: [Surface], design: Stack) -> Bool {
  every index, row in rows {
    row.radius.kept() == 0
      or design.surfaces.any(real => real.index == index)
      or said.has(dropped_warning(row.line))
  }
}

// A curve on a reference surface may be all that's left of a lens with a wrong material cell.
fn dropped_warnings(rows: [Surface], design: Stack) -> List<Text> {
  claim warns_of_lost_curves(result, rows, design)

  made = Set.of(design.surfaces.map(real => real.index))
  var found = List<Text>()
  for index, row in rows {
    if row.radius.kept() != 0 and not made.has(index) { found.push(dropped_warning(row.line)) }
  }

  found
}

fn dropped_warning(line: Int) -> Text {
  "line {line}: curved surface dropped, since it has the same material on both sides"
}

// One for each reference surface whose aperture is wider than the ring in its air gap. An
// infinite aperture sets no size, so it gets none.
fn stop_warnings(rows: [Surface], design: Stack) -> List<Text> {
  var found = List<Text>()
  for index, ring in design.rings {
    gap = design.gap(index)
    bore = min(ring.front_bore, ring.back_bore)
    for row in rows[gap.front.index + 1..gap.back.index] {
      if row.aperture is :finite(open) and open > bore {
        found.push(
          "line {row.line}: a ring of bore {length.text(bore)} may cover some of this aperture"
        )
      }
    }
  }

  found
}

// One for each face that has no aperture, and whose ring rests well inside it.
fn light_warnings(design: Stack) -> List<Text> {
  var found = List<Text>()
  for index, ring in design.rings {
    gap = design.gap(index)
    for surface in [gap.front, gap.back] {
      if surface.aperture is none and ring.is_inside(surface.curve) {
        found.push(
          "line {surface.line}: a ring of diameter {length.text(ring.diameter)} rests well inside "
            + "this surface, and may block light"
        )
      }
    }
  }

  found
}

// One for each lens or ring of which its lower limit leaves nothing, from front to back.
fn limit_warnings(design: Stack) -> List<Text> {
  var found = lens_limit_warnings(design.elements[0], design.surfaces)
  for index, ring in design.rings {
    if ring_limit_warning(ring, design.gap(index)) is some(message) { found.push(message) }
    found.append(lens_limit_warnings(design.elements[index + 1], design.surfaces))
  }

  found
}

fn lens_limit_warnings(placed: Placed, surfaces: [RealSurface]) -> List<Text> {
  var found = List<Text>()
  for k, lens in placed.element.lenses {
    line = surfaces[placed.first + k].line
    sizes = [("center", Int(lens.thickness)), ("edge", lens.listed_edge_thickness())]
    if limit_warning(line, "lens", sizes, lens.thickness_tolerance) is some(message) {
      found.push(message)
    }
  }

  found
}

fn ring_limit_warning(ring: Ring, gap: AirGap) -> Text? {
  sizes = [("length", Int(ring.length)), ("air gap", gap.distance())]
  limit_warning(gap.front.line, "ring", sizes, ring.length_tolerance)
}

// Names each of a part's sizes that its lower limit takes away. Returns none if it leaves them all.
fn limit_warning(line: Int, kind: Str, sizes: [(Str, Int)], tolerance: Tolerance?) -> Text? {
  lower = (try tolerance).lower
  lost = sizes
    .filter(((_, size)) => size + lower <= 0)
    .map(((name, size)) => "{name} ({length.text(size)})")
  if lost.is_empty() { return none }
  "line {line}: the lower limit of {length.text(lower)} leaves nothing of the {kind}'s {lost.join(" or ")}"
}
