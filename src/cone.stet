// Finds whether a convex face bulges through the wall of a ring's conical hole.
import ./curve { Curve }
import ./length { Extent }

// A hole whose mouth rests on a face, and which narrows to its throat, `length` away.
pub data Cone { mouth: Extent, throat: Extent, length: Extent } where throat < mouth

// True if the wall stays out of the glass, which it touches only at its mouth.
pub fn Cone.clears(self, face: Curve) -> Bool {
  require face.radius > 0

  // Beyond its rim the face is flat, and the wall only moves away from it.
  var inner = @throat, outer = min(@mouth, face.diameter)
  if inner >= outer or @is_steeper(face, outer) { return true }

  // The wall is nearest to the sphere where the two are parallel, or else at the throat.
  while outer - inner > 1 {
    middle = (inner + outer) / 2
    if @is_steeper(face, middle) { inner = middle } else { outer = middle }
  }

  @misses(face, inner) and @misses(face, outer)
}

// At this diameter, the wall slopes along the axis at least as much as the sphere does.
fn Cone.is_steeper(self, face: Curve, diameter: Extent) -> Bool {
  to_center = face.radius - face.sag(diameter) + 1  // This is rounded up.
  i128(diameter) * (@mouth - @throat) <= 4 * i128(to_center) * @length
}

// At this diameter, the wall is farther from the plane of the mouth than the glass is.
fn Cone.misses(self, face: Curve, diameter: Extent) -> Bool {
  bulge = face.sag(@mouth) - face.sag(diameter) + 1  // This is rounded up.
  i128(bulge) * (@mouth - @throat) <= i128(@length) * (@mouth - diameter)
}
