// The shape of one polished surface.
import ./length { Extent, Length, kilometer }

// A cap of a sphere, or a flat if the radius is 0. A positive radius puts the center of the sphere
// behind the vertex. If the glass is wider than the cap, it goes on as a flat from the cap's rim.
pub data Curve { radius: Length, diameter: Extent }
  where diameter > 0 and fits_on_sphere(radius, diameter)

// A cap can be at most a hemisphere.
pub fn fits_on_sphere(radius: Length, diameter: Extent) -> Bool {
  radius == 0 or diameter <= 2 * radius.abs()
}

// The same curve, seen from its other side.
pub fn Curve.reversed(self) -> Curve { Curve { ..self, radius: -@radius } }

// How far the surface lies behind its vertex, on the circle of this diameter.
pub fn Curve.sag(self, diameter: Extent) -> Length {
  if @radius == 0 { return 0 }
  depth = @radius.abs() - distance_to_center(@radius.abs(), min(diameter, @diameter))
  if @radius > 0 { depth } else { -depth }
}

// How far the plane of a circle on a sphere is from the sphere's center, rounded down.
fn distance_to_center(radius: Extent, diameter: Extent) -> Extent {
  require diameter <= 2 * radius

  // Pythagoras, times 4 so that the diameter needn't be halved.
  claim 4 * result * result + diameter * diameter <= 4 * radius * radius
  claim 4 * (result + 1) * (result + 1) + diameter * diameter > 4 * radius * radius
  claim result <= radius

  square = (4 * i128(radius) * radius - i128(diameter) * diameter) / 4

  // A float gets within a picometer or two, and the loops make that exact.
  var root = F64(square).sqrt().to_int_clamped(0, radius)
  while i128(root) * root > square { root -= 1 }
  while i128(root + 1) * (root + 1) <= square { root += 1 }
  root
}

// How much farther apart two curves are at this diameter than on the axis.
pub fn widening(front: Curve, back: Curve, diameter: Extent) -> Int {
  back.sag(diameter) - front.sag(diameter)
}

// The sag is that of the sphere, to within a picometer.
pub proof fn sag_is_on_the_sphere(curve: Curve, diameter: Extent) {
  require curve.radius != 0, diameter <= curve.diameter

  spec to_center = (curve.radius - curve.sag(diameter)) * curve.radius.sign()
  claim to_center >= 0
  claim 4 * to_center * to_center + diameter * diameter <= 4 * curve.radius * curve.radius
  claim 4 * (to_center + 1) * (to_center + 1) + diameter * diameter
    > 4 * curve.radius * curve.radius
}

// A flat has no sag, and beyond its rim every curve goes on as a flat.
pub proof fn sag_is_level_off_the_sphere(curve: Curve, diameter: Extent) {
  claim if curve.radius == 0 { curve.sag(diameter) == 0 }
  claim if diameter > curve.diameter { curve.sag(diameter) == curve.sag(curve.diameter) }
}

// Up to `limit`, the gap between two curves is least on the axis or at one of their rims, give or
// take a picometer of rounding.
pub proof fn gap_is_least_at_axis_or_rim(
  front: Curve,
  back: Curve,
  diameter: Extent,
  limit: Extent,
) {
  require diameter <= limit

  spec inner_rim = min(min(front.diameter, back.diameter), limit)
  spec outer_rim = min(max(front.diameter, back.diameter), limit)
  claim widening(front, back, diameter) >= -1
    or widening(front, back, diameter) >= widening(front, back, inner_rim) - 1
    or widening(front, back, diameter) >= widening(front, back, outer_rim) - 1

  if diameter <= inner_rim {
    gap_is_least_at_an_end(front, back, diameter, inner_rim)
  } else {
    // Here one of the two is flat.
    wider_is_deeper(front, inner_rim, diameter)
    wider_is_deeper(back, inner_rim, diameter)
    wider_is_deeper(front, min(diameter, outer_rim), outer_rim)
    wider_is_deeper(back, min(diameter, outer_rim), outer_rim)
  }
}

// Where both are spheres, the gap only grows or only shrinks.
proof fn gap_is_least_at_an_end(front: Curve, back: Curve, inner: Extent, outer: Extent) {
  require inner <= outer <= min(front.diameter, back.diameter)
  claim widening(front, back, inner) >= min(0, widening(front, back, outer)) - 1

  wider_is_deeper(front, inner, outer)
  wider_is_deeper(back, inner, outer)
  if front.radius != 0 and back.radius != 0 {
    spec tight = min(front.radius.abs(), back.radius.abs())
    spec loose = max(front.radius.abs(), back.radius.abs())
    tighter_falls_faster(tight, loose, 0, inner)
    tighter_falls_faster(tight, loose, inner, outer)
    prove distance_to_center(tight, 0) == tight and distance_to_center(loose, 0) == loose
  }
}

pub proof fn wider_is_deeper(curve: Curve, inner: Extent, outer: Extent) {
  require inner <= outer
  claim if curve.radius >= 0 { 0 <= curve.sag(inner) <= curve.sag(outer) }
  claim if curve.radius <= 0 { 0 >= curve.sag(inner) >= curve.sag(outer) }
}

proof fn tighter_falls_faster(tight: Extent, loose: Extent, inner: Extent, outer: Extent) {
  require tight <= loose, inner <= outer <= 2 * tight

  spec loose_inner = distance_to_center(loose, inner)
  spec loose_outer = distance_to_center(loose, outer)
  spec tight_inner = distance_to_center(tight, inner)
  spec tight_outer = distance_to_center(tight, outer)
  claim loose_inner - loose_outer <= tight_inner - tight_outer + 1

  prove tight_outer <= loose_outer  // A circle is nearer to the center of a tighter sphere,
  prove tight_outer <= tight_inner  // and so is a wider circle.

  // Both spheres lose the same amount from these distances' squares, and the tighter one's
  // distances are smaller.
  squares_spread(tight_outer, tight_inner + 1, loose_outer + 1, loose_inner)
}

// A range that's at least as long, and starts no lower, spans at least as much once it's squared.
proof fn squares_spread(low: Int, high: Int, other_low: Int, other_high: Int) {
  claim if 0 <= low <= high and low <= other_low and high - low <= other_high - other_low {
    high * high - low * low <= other_high * other_high - other_low * other_low
  }
}
