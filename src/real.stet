// Drops a design's reference surfaces, and works out where the real ones are.
import ./curve { Curve }
import ./design { Aperture, Material, Surface }
import ./length { Extent, Length }
import ./precise { grains_per_picometer, is_nearest }
import ./problem { Problem }
import ./tolerance { PreciseTolerance, Tolerance }

pub data RealSurface {
  index: Size,  // Its place among all of the design's surfaces.
  line: Int,
  position: Length,  // From the vertex of the first real surface to this one's.
  curve: Curve,
  aperture: Extent?,  // The diameter that has to stay uncovered.
  material: Material,
  radius_tolerance: Tolerance?,
  diameter_tolerance: Tolerance?,
  approach_tolerance: Tolerance?,  // Of the distance from the real surface before this one.
}

// A surface is real if the material changes there. A design starts in air.
spec fn is_real(surfaces: [Surface], index: Int) -> Bool {
  0 <= index < surfaces.size
    and surfaces[index].material != if index == 0 { :air } else { surfaces[index - 1].material }
}

// These totals are exact, and are in grains.
spec fn total_distance(surfaces: [Surface]) -> Int {
  surfaces.sum(surface => surface.distance?.in_grains() else 0)
}

spec fn total_upper(surfaces: [Surface]) -> Int {
  surfaces.sum(surface => surface.distance_tolerance?.upper.in_grains() else 0)
}

spec fn total_lower(surfaces: [Surface]) -> Int {
  surfaces.sum(surface => surface.distance_tolerance?.lower.in_grains() else 0)
}

// The tolerance is the worst case of those that were given for these distances, if any were, to the
// nearest picometer.
spec fn is_total_tolerance(total: Tolerance?, surfaces: [Surface]) -> Bool {
  (total is none) == (every surface in surfaces { surface.distance_tolerance is none })
    and is_nearest(total?.upper else 0, total_upper(surfaces))
    and is_nearest(total?.lower else 0, total_lower(surfaces))
}

// Every distance between two real surfaces was given. `back` is as far on as their sum, to the
// nearest picometer, and has the tolerance of them all.
spec fn is_reached_as_designed(front: RealSurface, back: RealSurface, surfaces: [Surface]) -> Bool {
  if not (front.index < back.index < surfaces.size) { return false }
  between = surfaces[front.index..back.index]
  is_nearest(back.position - front.position, total_distance(between))
    and is_total_tolerance(back.approach_tolerance, between)
    and every surface in between { surface.distance is not none }
}

// The surface is where the distances from the first real one put it, give or take half a picometer
// for each of the thicknesses and air gaps that were kept on the way.
spec fn is_near_exact_position(
  real: RealSurface,
  surfaces: [Surface],
  first: Size,
  gaps: Int,
) -> Bool {
  if not (first <= real.index < surfaces.size) { return false }
  error = real.position * grains_per_picometer - total_distance(surfaces[first..real.index])
  -gaps * grains_per_picometer <= 2 * error <= gaps * grains_per_picometer
}

spec fn is_as_designed(real: RealSurface, surfaces: [Surface]) -> Bool {
  if real.index >= surfaces.size { return false }
  surface = surfaces[real.index]
  is_nearest(real.curve.radius, surface.radius.in_grains())
    and (real.curve.radius == 0) == (surface.radius.in_grains() == 0)
    and real.curve.diameter == surface.diameter
    and has_aperture(real, surface.aperture)
    and real.material == surface.material
    and real.radius_tolerance == surface.radius_tolerance
    and real.diameter_tolerance == surface.diameter_tolerance
}

spec fn has_aperture(real: RealSurface, designed: Aperture) -> Bool {
  match designed {
    :blank => real.aperture is none
    :infinite => false
    :finite(open) => real.aperture == open and 0 < open <= real.curve.diameter
  }
}

pub fn find(surfaces: [Surface]) -> List<RealSurface> {
  // All of the real surfaces are kept, in order, and no others.
  claim if succeeds {
    result.map(real => real.index) == range_list(0, surfaces.size).filter(i => is_real(surfaces, i))
  }

  claim if succeeds {
    every real in result { is_as_designed(real, surfaces) }
  }

  claim if succeeds {
    every i, real in result { is_near_exact_position(real, surfaces, result[0].index, i) }
  }

  claim if succeeds {
    every i in 1..result.size { is_reached_as_designed(result[i - 1], result[i], surfaces) }
  }

  var found = List<RealSurface>()
  for index, surface in surfaces {
    in_front = if index == 0 { Material.air } else { surfaces[index - 1].material }
    if surface.material == in_front { continue }
    var position: Length = 0, approach: Tolerance? = none
    if found.last() is some(previous) {
      between = surfaces[previous.index..index]
      position = advance(previous.position, between)
      approach = total_tolerance(between)
    }

    found.push(RealSurface {
      index,
      line: surface.line,
      position,
      curve: curve_of(surface),
      aperture: aperture_of(surface),
      material: surface.material,
      radius_tolerance: surface.radius_tolerance,
      diameter_tolerance: surface.diameter_tolerance,
      approach_tolerance: approach,
    })
  }

  last = found.last() else fail Problem.no_lenses
  if last.material is not :air { fail Problem.ends_in_glass(last.line) }
  found
}

fn curve_of(surface: Surface) -> Curve {
  diameter = surface.diameter else fail Problem.no_diameter(surface.line)
  if diameter == 0 { fail Problem.no_diameter(surface.line) }
  radius = radius_of(surface)
  if not curve.fits_on_sphere(radius, diameter) { fail Problem.wider_than_sphere(surface.line) }
  Curve { radius, diameter }
}

// A radius of 0 stands for a flat, which is the opposite of one that's too small to keep.
fn radius_of(surface: Surface) -> Length {
  radius = surface.radius.kept()
  if radius != 0 or surface.radius == precise.zero { return radius }
  fail Problem.bad_cell(
    surface.line,
    "radius",
    "0 or inf for a flat, and not so small that it rounds to 0 at 9 decimals",
  )
}

fn aperture_of(surface: Surface) -> Extent? {
  match surface.aperture {
    :blank => none
    :finite(open) if surface.diameter is some(diameter) and 0 < open <= diameter => open
    :finite(_) | :infinite => fail Problem.bad_cell(
      surface.line,
      "aperture",
      "blank, or above 0 and at most the diameter, at 9 decimals",
    )
  }
}

// A distance may be negative, as it is when a designer steps back to a pupil. Only the sum is
// rounded, so that a reference surface moves nothing.
fn advance(start: Length, surfaces: [Surface]) -> Length {
  claim if succeeds { is_nearest(result - start, total_distance(surfaces)) }
  claim if succeeds {
    every surface in surfaces { surface.distance is not none }
  }

  var position = start, total = precise.zero
  for at, surface in surfaces {
    invariant total.in_grains() == total_distance(surfaces[..at])

    distance = surface.distance else fail Problem.no_distance(surface.line)
    total = total.plus(distance)
    position = Length.of(start + total.kept()) else fail Problem.too_long(surface.line)
  }

  position
}

// Adds up the distance tolerances that were given. Returns none if there aren't any.
fn total_tolerance(surfaces: [Surface]) -> Tolerance? {
  claim if succeeds { is_total_tolerance(result, surfaces) }

  var total: PreciseTolerance? = none
  for at, surface in surfaces {
    invariant (total?.upper.in_grains() else 0) == total_upper(surfaces[..at])
    invariant (total?.lower.in_grains() else 0) == total_lower(surfaces[..at])

    given = surface.distance_tolerance else continue
    so_far = total else PreciseTolerance { upper: precise.zero, lower: precise.zero }
    total = so_far.plus(given) else fail Problem.too_long(surface.line)
  }

  total?.kept()
}
