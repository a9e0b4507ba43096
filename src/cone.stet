// Finds whether a convex face bulges through the wall of a ring's conical hole.
import ./curve { Curve }
import ./length { Extent }

// A hole whose mouth rests on a face, and which narrows to its throat, `length` away.
pub data Cone { mouth: Extent, throat: Extent, length: Extent } where throat < mouth

// If the circle of this diameter, this far from the mouth, is in the wall, it isn't in the glass.
pub spec fn Cone.is_clear_at(self, face: Curve, diameter: Extent, along: Int) -> Bool {
  if @throat <= diameter <= @mouth and along * (@mouth - @throat) >= @length * (@mouth - diameter) {
    face.sag(@mouth) - face.sag(diameter) <= along
  }
}

// True if the wall stays out of the glass, which it touches only at its mouth.
pub fn Cone.clears(self, face: Curve) -> Bool {
  require face.radius > 0
  claim if result {
    every diameter: Extent {
      every along: Int { @is_clear_at(face, diameter, along) }
    }
  }

  // Beyond its rim the face is flat, and the wall only moves away from it.
  var inner = @throat, outer = min(@mouth, face.diameter)
  if inner >= outer or @is_steeper(face, outer) {
    prove every diameter: Extent {
      every along: Int { @is_clear_at(face, diameter, along) }
    } by {
      if diameter <= outer and inner < outer { clear_beside(self, face, outer, diameter, along) }
    }

    return true
  }

  // The wall is nearest to the sphere where the two are parallel, or else at the throat.
  while outer - inner > 1 {
    invariant @throat <= inner < outer <= min(@mouth, face.diameter)
    invariant (inner == @throat or @is_steeper(face, inner)) and not @is_steeper(face, outer)

    middle = (inner + outer) / 2
    if @is_steeper(face, middle) { inner = middle } else { outer = middle }
  }

  if not (@misses(face, inner) and @misses(face, outer)) { return false }

  // The wall leaves the sphere inward from `inner`, and outward from `outer`.
  prove every diameter: Extent {
    every along: Int { @is_clear_at(face, diameter, along) }
  } by {
    // Each diameter is cleared by whichever of the two is on its side.
    if @throat <= diameter <= min(@mouth, face.diameter) {
      clear_beside(self, face, if diameter <= inner { inner } else { outer }, diameter, along)
    }
  }

  true
}

// At this diameter, the wall slopes along the axis at least as much as the sphere does.
fn Cone.is_steeper(self, face: Curve, diameter: Extent) -> Bool {
  to_center = face.radius - face.sag(diameter) + 1  // This is rounded up.
  i128(diameter) * (@mouth - @throat) <= 4 * i128(to_center) * @length
}

// At this diameter, the wall is farther from the plane of the mouth than the glass is.
fn Cone.misses(self, face: Curve, diameter: Extent) -> Bool {
  bulge = face.sag(@mouth) - face.sag(diameter) + 1  // This is rounded up.
  i128(bulge) * (@mouth - @throat) <= i128(@length) * (@mouth - diameter)
}

// A wall that's clear at one diameter stays clear on the side where it leaves the sphere's tangent.
proof fn clear_beside(hole: Cone, face: Curve, known: Extent, diameter: Extent, along: Int) {
  require face.radius > 0, known <= min(hole.mouth, face.diameter), diameter <= face.diameter
  require known == min(hole.mouth, face.diameter) or hole.misses(face, known)
  require diameter == known or (diameter < known) == hole.is_steeper(face, known)
  claim hole.is_clear_at(face, diameter, along)

  spec taper = hole.mouth - hole.throat
  spec height = face.radius - face.sag(diameter)
  spec known_height = face.radius - face.sag(known) + 1
  curve.sag_is_on_the_sphere(face, known)
  curve.sag_is_on_the_sphere(face, diameter)
  below_the_tangent(height, diameter, known_height, known)
  below_the_wall(height - known_height, diameter - known, known_height, known, taper, hole.length)
}

// A point that's inside a circle is on the inner side of each of its tangents.
proof fn below_the_tangent(height: Int, diameter: Int, known_height: Int, known: Int) {
  require 4 * height * height + diameter * diameter
    < 4 * known_height * known_height + known * known
  claim 4 * known_height * (height - known_height) + known * (diameter - known) < 0
}

// And so it's on the inner side of a wall that slopes away from that tangent.
proof fn below_the_wall(rise: Int, run: Int, height: Int, diameter: Int, taper: Int, length: Int) {
  require height > 0, taper > 0, 4 * height * rise + diameter * run < 0
  require run == 0 or (run < 0) == (diameter * taper <= 4 * height * length)
  claim rise * taper + length * run < 0
}
