// A lens as the workshop makes it, which has no position or direction in a design.
import ./curve { Curve }
import ./glass { Glass }
import ./length { Extent }
import ./tolerance { Tolerance }

// The curve is seen from outside the glass, so a positive radius is convex on either side of a
// lens.
pub data Face { curve: Curve, radius_tolerance: Tolerance?, diameter_tolerance: Tolerance? }

pub data Lens {
  glass: Glass,
  front: Face,
  back: Face,
  thickness: Extent,  // On the axis.
  thickness_tolerance: Tolerance?,
}

pub fn Lens.reversed(self) -> Lens { Lens { ..self, front: @back, back: @front } }

pub fn Lens.diameter(self) -> Extent {
  claim result == @front.curve.diameter or result == @back.curve.diameter
  claim result >= @front.curve.diameter and result >= @back.curve.diameter

  max(@front.curve.diameter, @back.curve.diameter)
}

pub fn Lens.edge_thickness(self) -> Int {
  @thickness - @front.curve.sag(@diameter()) - @back.curve.sag(@diameter())
}

// As the catalog and the tables give it.
pub fn Lens.listed_edge_thickness(self) -> Int { length.to_whole_micrometers(@edge_thickness()) }

pub fn Lens.can_be_made(self) -> Bool { @thickness > 0 and @edge_thickness() > 0 }

fn Lens.has_one_rim(self) -> Bool { @front.curve.diameter == @back.curve.diameter }

// The faces give one rim two different tolerances.
pub fn Lens.has_rim_conflict(self) -> Bool {
  @has_one_rim()
    and @front.diameter_tolerance is some(front)
    and @back.diameter_tolerance is some(back)
    and front != back
}

// A flat has no radius, so a tolerance of one counts for nothing.
fn Face.normalized(self) -> Face {
  if @curve.radius == 0 { Face { ..self, radius_tolerance: none } } else { self }
}

// The same lens with no radius tolerance on a flat, and with its rim's tolerance on both faces,
// whichever of them it was given on. A saved lens may have a conflict, which it keeps, so that it's
// never taken for a lens that has none.
pub fn Lens.normalized(self) -> Lens {
  var front = @front.normalized(), back = @back.normalized()
  if @has_one_rim() {
    front.diameter_tolerance = @front.diameter_tolerance else @back.diameter_tolerance
    back.diameter_tolerance = @back.diameter_tolerance else @front.diameter_tolerance
  }

  Lens { ..self, front, back }
}

// The two faces are one surface, seen from either side, so they can be cemented. Each lens is edged
// by itself, so their diameter tolerances may differ.
pub fn Face.mates_with(self, other: Face) -> Bool {
  other.curve == @curve.reversed()
    and other.normalized().radius_tolerance == @normalized().radius_tolerance
}
