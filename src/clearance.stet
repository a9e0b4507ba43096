// Finds surfaces that intersect. Every pair is compared, and not just neighbors, since two wide
// lenses can meet around a narrow one that's between them.
import ./length { Extent, micrometer }
import ./problem { Problem }
import ./real { RealSurface }
import ./curve

// Surfaces that are closer than this count as touching.
const least_gap = micrometer

// How far `back` is behind `front`, on the circle of this diameter.
fn gap(front: RealSurface, back: RealSurface, diameter: Extent) -> Int {
  back.position - front.position + curve.widening(front.curve, back.curve, diameter)
}

// The diameter of the glass at a surface. A lens is as wide as the wider of its faces, and a
// cemented surface belongs to two lenses.
fn glass_diameter(surfaces: [RealSurface], index: Size) -> Extent {
  require index < surfaces.size

  var widest = surfaces[index].curve.diameter
  if index > 0 and surfaces[index - 1].material is :glass(_) {
    widest = max(widest, surfaces[index - 1].curve.diameter)
  }

  if index + 1 < surfaces.size and surfaces[index].material is :glass(_) {
    widest = max(widest, surfaces[index + 1].curve.diameter)
  }

  widest
}

spec fn are_apart(front: RealSurface, back: RealSurface, limit: Extent) -> Bool {
  every diameter: Extent {
    if diameter <= limit {
      front.position + front.curve.sag(diameter) < back.position + back.curve.sag(diameter)
    }
  }
}

// Returns a diameter, up to `limit`, at which the surfaces touch or have crossed. The gap between
// two spheres on one axis only grows or only shrinks, so it's least on the axis or at a rim.
fn contact(front: RealSurface, back: RealSurface, limit: Extent) -> Extent? {
  claim if result is some(found) { found <= limit and gap(front, back, found) < least_gap }
  claim if result is none { are_apart(front, back, limit) } by {
    prove every diameter: Extent {
      if diameter <= limit and result is none { gap(front, back, diameter) > 0 }
    } by {
      curve.gap_is_least_at_axis_or_rim(front.curve, back.curve, diameter, limit)
    }
  }

  if gap(front, back, 0) < least_gap { return 0 }
  inner_rim = min(min(front.curve.diameter, back.curve.diameter), limit)
  if gap(front, back, inner_rim) < least_gap { return inner_rim }
  outer_rim = min(max(front.curve.diameter, back.curve.diameter), limit)
  if gap(front, back, outer_rim) < least_gap { return outer_rim }
  none
}

// Each surface is behind all the earlier ones, wherever both have glass.
pub spec fn is_clear(surfaces: [RealSurface]) -> Bool {
  every back in 0..surfaces.size {
    every front in 0..back {
      are_apart(
        surfaces[front],
        surfaces[back],
        min(glass_diameter(surfaces, front), glass_diameter(surfaces, back)),
      )
    }
  }
}

// Fails if any two of the surfaces intersect.
pub fn check(surfaces: [RealSurface]) {
  claim if succeeds { is_clear(surfaces) }

  for back in 0..surfaces.size {
    // Going backward reports the nearest pair.
    for front in reverse 0..back {
      limit = min(glass_diameter(surfaces, front), glass_diameter(surfaces, back))
      if contact(surfaces[front], surfaces[back], limit) is some(diameter) {
        fail Problem.intersecting(surfaces[front].line, surfaces[back].line, diameter)
      }
    }
  }
}
