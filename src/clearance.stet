// Finds surfaces that intersect. Every pair is compared, and not just neighbors, since two wide
// lenses can meet around a narrow one that's between them. So can a lens and a wide ring.
import ./length { Extent, micrometer }
import ./problem { Problem }
import ./real { RealSurface }
import ./ring { Ring }
import ./curve

// Surfaces that are closer than this count as touching.
const least_gap = micrometer

// How far `back` is behind `front`, on the circle of this diameter.
fn gap(front: RealSurface, back: RealSurface, diameter: Extent) -> Int {
  back.position - front.position + curve.widening(front.curve, back.curve, diameter)
}

// There's a lens behind this surface, and one of its faces reaches out to this diameter.
spec fn lens_reaches(surfaces: [RealSurface], front: Int, diameter: Int) -> Bool {
  0 <= front < surfaces.size - 1
    and surfaces[front].material != :air
    and (diameter <= surfaces[front].curve.diameter
      or diameter <= surfaces[front + 1].curve.diameter)
}

// At this diameter the surface is either polished, or is the flat around a face of a wider lens.
pub spec fn has_glass(surfaces: [RealSurface], index: Int, diameter: Int) -> Bool {
  0 <= index < surfaces.size
    and (diameter <= surfaces[index].curve.diameter
      or lens_reaches(surfaces, index - 1, diameter)
      or lens_reaches(surfaces, index, diameter))
}

// The diameter of the glass at a surface. A lens is as wide as the wider of its faces, and a
// cemented surface belongs to two lenses.
fn glass_diameter(surfaces: [RealSurface], index: Size) -> Extent {
  require index < surfaces.size
  claim every diameter: Extent { has_glass(surfaces, index, diameter) == (diameter <= result) }

  var widest = surfaces[index].curve.diameter
  if index > 0 and surfaces[index - 1].material is :glass(_) {
    widest = max(widest, surfaces[index - 1].curve.diameter)
  }

  if index + 1 < surfaces.size and surfaces[index].material is :glass(_) {
    widest = max(widest, surfaces[index + 1].curve.diameter)
  }

  widest
}

// Where the surface is along the axis, on the circle of this diameter.
pub spec fn level(surface: RealSurface, diameter: Extent) -> Int {
  surface.position + surface.curve.sag(diameter)
}

spec fn are_apart(front: RealSurface, back: RealSurface, limit: Extent) -> Bool {
  every diameter: Extent {
    if diameter <= limit { level(front, diameter) < level(back, diameter) }
  }
}

// Returns a diameter, up to `limit`, at which the surfaces touch or have crossed. The gap between
// two spheres on one axis only grows or only shrinks, so it's least on the axis or at a rim.
fn contact(front: RealSurface, back: RealSurface, limit: Extent) -> Extent? {
  claim if result is some(found) { found <= limit and gap(front, back, found) < least_gap }
  claim if result is none { are_apart(front, back, limit) } by {
    prove every diameter: Extent {
      if diameter <= limit and result is none { gap(front, back, diameter) > 0 }
    } by {
      curve.gap_is_least_at_axis_or_rim(front.curve, back.curve, diameter, limit)
    }
  }

  if gap(front, back, 0) < least_gap { return 0 }
  inner_rim = min(min(front.curve.diameter, back.curve.diameter), limit)
  if gap(front, back, inner_rim) < least_gap { return inner_rim }
  outer_rim = min(max(front.curve.diameter, back.curve.diameter), limit)
  if gap(front, back, outer_rim) < least_gap { return outer_rim }
  none
}

// Each surface is behind all the earlier ones, wherever both have glass.
pub spec fn is_clear(surfaces: [RealSurface]) -> Bool {
  every back in 0..surfaces.size {
    every front in 0..back { is_behind(surfaces, front, back) }
  }
}

spec fn is_behind(surfaces: [RealSurface], front: Int, back: Int) -> Bool {
  0 <= front < back < surfaces.size and every diameter: Extent {
    if has_glass(surfaces, front, diameter) and has_glass(surfaces, back, diameter) {
      level(surfaces[front], diameter) < level(surfaces[back], diameter)
    }
  }
}

// The surfaces on these lines both have glass at this diameter, and less than a micrometer between
// them.
spec fn meet(surfaces: [RealSurface], front_line: Int, back_line: Int, diameter: Int) -> Bool {
  0 <= diameter <= length.kilometer and any back in 0..surfaces.size {
    any front in 0..back {
      surfaces[front].line == front_line
        and surfaces[back].line == back_line
        and has_glass(surfaces, front, diameter)
        and has_glass(surfaces, back, diameter)
        and level(surfaces[back], diameter) - level(surfaces[front], diameter) < micrometer
    }
  }
}

// Fails if any two of the surfaces intersect.
pub fn check(surfaces: [RealSurface]) {
  claim if succeeds { is_clear(surfaces) }
  claim succeeds
    or (fails Problem.intersecting(front_line, back_line, diameter)
      and meet(surfaces, front_line, back_line, diameter))

  for back in 0..surfaces.size {
    invariant every done in 0..back {
      every front in 0..done { is_behind(surfaces, front, done) }
    }

    // Going backward reports the nearest pair.
    for front in reverse 0..back {
      limit = min(glass_diameter(surfaces, front), glass_diameter(surfaces, back))
      if contact(surfaces[front], surfaces[back], limit) is some(diameter) {
        fail Problem.intersecting(surfaces[front].line, surfaces[back].line, diameter)
      }
    }
  }
}

// Where the front end of a ring is, if it rests on this surface.
fn front_end(spacer: Ring, face: RealSurface) -> Int {
  face.position + max(face.curve.sag(spacer.front_bore), face.curve.sag(spacer.diameter))
}

fn back_end(spacer: Ring, face: RealSurface) -> Int {
  face.position + min(face.curve.sag(spacer.back_bore), face.curve.sag(spacer.diameter))
}

// True if a ring in front of the surface `behind` misses the lenses that it doesn't rest on. Those
// that it does rest on keep the others away, so only an end that overhangs its lens can be met.
pub fn has_room(surfaces: [RealSurface], behind: Size, spacer: Ring) -> Bool {
  require 0 < behind < surfaces.size

  start = front_end(spacer, surfaces[behind - 1])
  end = back_end(spacer, surfaces[behind])
  for index, surface in surfaces {
    face = if index < behind { behind - 1 } else { behind }
    reach = min(glass_diameter(surfaces, index), spacer.diameter)
    if reach <= glass_diameter(surfaces, face) { continue }
    rim = surface.position + surface.curve.sag(reach)
    if (if index < behind { start - rim } else { rim - end }) < least_gap { return false }
  }

  true
}
