// A lens as the workshop makes it, which has no position or direction in a design.
import ./curve { Curve }
import ./glass { Glass }
import ./length { Extent }
import ./tolerance { Tolerance }

// The curve is seen from outside the glass, so a positive radius is convex on either side of a
// lens.
pub data Face { curve: Curve, radius_tolerance: Tolerance?, diameter_tolerance: Tolerance? }

pub data Lens {
  glass: Glass,
  front: Face,
  back: Face,
  thickness: Extent,  // On the axis.
  thickness_tolerance: Tolerance?,
}

pub fn Lens.reversed(self) -> Lens { Lens { ..self, front: @back, back: @front } }

pub fn Lens.diameter(self) -> Extent {
  claim result == @front.curve.diameter or result == @back.curve.diameter
  claim result >= @front.curve.diameter and result >= @back.curve.diameter

  max(@front.curve.diameter, @back.curve.diameter)
}

pub fn Lens.edge_thickness(self) -> Int {
  @thickness - @front.curve.sag(@diameter()) - @back.curve.sag(@diameter())
}

pub fn Lens.can_be_made(self) -> Bool { @thickness > 0 and @edge_thickness() > 0 }

// The two faces are one surface, seen from either side, so they can be cemented.
pub fn Face.mates_with(self, other: Face) -> Bool {
  other == Face { ..self, curve: @curve.reversed() }
}
