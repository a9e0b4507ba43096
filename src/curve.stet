// The shape of one polished surface.
import ./length { Extent, Length, kilometer }

// A cap of a sphere, or a flat if the radius is 0. A positive radius puts the center of the sphere
// behind the vertex. If the glass is wider than the cap, it goes on as a flat from the cap's rim.
pub data Curve { radius: Length, diameter: Extent } where fits_on_sphere(radius, diameter)

// A cap can be at most a hemisphere.
pub fn fits_on_sphere(radius: Length, diameter: Extent) -> Bool {
  radius == 0 or diameter <= 2 * radius.abs()
}

// The same curve, seen from its other side.
pub fn Curve.reversed(self) -> Curve { Curve { ..self, radius: -@radius } }

// How far the surface lies behind its vertex, on the circle of this diameter.
pub fn Curve.sag(self, diameter: Extent) -> Length {
  if @radius == 0 { return 0 }
  depth = @radius.abs() - distance_to_center(@radius.abs(), min(diameter, @diameter))
  if @radius > 0 { depth } else { -depth }
}

// How far the plane of a circle on a sphere is from the sphere's center, rounded down.
fn distance_to_center(radius: Extent, diameter: Extent) -> Extent {
  require diameter <= 2 * radius

  // Pythagoras, times 4 so that the diameter needn't be halved.
  claim 4 * result * result + diameter * diameter <= 4 * radius * radius
  claim 4 * (result + 1) * (result + 1) + diameter * diameter > 4 * radius * radius
  claim result <= radius

  square = (4 * i128(radius) * radius - i128(diameter) * diameter) / 4

  // A float gets within a picometer or two, and the loops make that exact.
  var root = F64(square).sqrt().to_int_clamped(0, radius)
  while i128(root) * root > square { root -= 1 }
  while i128(root + 1) * (root + 1) <= square { root += 1 }
  root
}
