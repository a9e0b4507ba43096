// Finds surfaces that intersect. Every pair is compared, and not just neighbors, since two wide
// lenses can meet around a narrow one that's between them. So can a lens and a wide ring.
import ./length { Extent, micrometer }
import ./problem { Problem }
import ./real { RealSurface }
import ./ring { Ring }
import ./curve

// Surfaces that are closer than this count as touching.
const least_gap = micrometer

// How far `back` is behind `front`, on the circle of this diameter.
fn gap(front: RealSurface, back: RealSurface, diameter: Extent) -> Int {
  back.position - front.position + curve.widening(front.curve, back.curve, diameter)
}

// There's a lens behind this surface, and one of its faces reaches out to this diameter.
spec fn lens_reaches(surfaces: [RealSurface], front: Int, diameter: Int) -> Bool {
  0 <= front < surfaces.size - 1
    and surfaces[front].material != :air
    and (diameter <= surfaces[front].curve.diameter
      or diameter <= surfaces[front + 1].curve.diameter)
}

// At this diameter the surface is either polished, or is the flat around a face of a wider lens.
pub spec fn has_glass(surfaces: [RealSurface], index: Int, diameter: Int) -> Bool {
  0 <= index < surfaces.size
    and (diameter <= surfaces[index].curve.diameter
      or lens_reaches(surfaces, index - 1, diameter)
      or lens_reaches(surfaces, index, diameter))
}

// The diameter of the glass at a surface. A lens is as wide as the wider of its faces, and a
// cemented surface belongs to two lenses.
fn glass_diameter(surfaces: [RealSurface], index: Size) -> Extent {
  require index < surfaces.size
  claim every diameter: Extent { has_glass(surfaces, index, diameter) == (diameter <= result) }

  var widest = surfaces[index].curve.diameter
  if index > 0 and surfaces[index - 1].material is :glass(_) {
    widest = max(widest, surfaces[index - 1].curve.diameter)
  }

  if index + 1 < surfaces.size and surfaces[index].material is :glass(_) {
    widest = max(widest, surfaces[index + 1].curve.diameter)
  }

  widest
}

// Where the surface is along the axis, on the circle of this diameter.
pub spec fn level(surface: RealSurface, diameter: Extent) -> Int {
  surface.position + surface.curve.sag(diameter)
}

spec fn are_apart(front: RealSurface, back: RealSurface, limit: Extent) -> Bool {
  every diameter: Extent {
    if diameter <= limit { level(front, diameter) < level(back, diameter) }
  }
}

// Returns a diameter, up to `limit`, at which the surfaces touch or have crossed. The gap between
// two spheres on one axis only grows or only shrinks, so it's least on the axis or at a rim.
fn contact(front: RealSurface, back: RealSurface, limit: Extent) -> Extent? {
  claim if result is some(found) { found <= limit and gap(front, back, found) < least_gap }
  claim if result is none { are_apart(front, back, limit) } by {
    prove every diameter: Extent {
      if diameter <= limit and result is none { gap(front, back, diameter) > 0 }
    } by {
      curve.gap_is_least_at_axis_or_rim(front.curve, back.curve, diameter, limit)
    }
  }

  if gap(front, back, 0) < least_gap { return 0 }
  inner_rim = min(min(front.curve.diameter, back.curve.diameter), limit)
  if gap(front, back, inner_rim) < least_gap { return inner_rim }
  outer_rim = min(max(front.curve.diameter, back.curve.diameter), limit)
  if gap(front, back, outer_rim) < least_gap { return outer_rim }
  none
}

// Each surface is behind all the earlier ones, wherever both have glass.
pub spec fn is_clear(surfaces: [RealSurface]) -> Bool {
  every back in 0..surfaces.size {
    every front in 0..back { is_behind(surfaces, front, back) }
  }
}

spec fn is_behind(surfaces: [RealSurface], front: Int, back: Int) -> Bool {
  0 <= front < back < surfaces.size and every diameter: Extent {
    if has_glass(surfaces, front, diameter) and has_glass(surfaces, back, diameter) {
      level(surfaces[front], diameter) < level(surfaces[back], diameter)
    }
  }
}

// The surfaces on these lines both have glass at this diameter, and less than a micrometer between
// them.
spec fn meet(surfaces: [RealSurface], front_line: Int, back_line: Int, diameter: Int) -> Bool {
  0 <= diameter <= length.kilometer and any back in 0..surfaces.size {
    any front in 0..back {
      surfaces[front].line == front_line
        and surfaces[back].line == back_line
        and has_glass(surfaces, front, diameter)
        and has_glass(surfaces, back, diameter)
        and level(surfaces[back], diameter) - level(surfaces[front], diameter) < micrometer
    }
  }
}

// Fails if any two of the surfaces intersect.
pub fn check(surfaces: [RealSurface]) {
  claim if succeeds { is_clear(surfaces) }
  claim succeeds
    or (fails Problem.intersecting(front_line, back_line, diameter)
      and meet(surfaces, front_line, back_line, diameter))

  for back in 0..surfaces.size {
    invariant every done in 0..back {
      every front in 0..done { is_behind(surfaces, front, done) }
    }

    // Going backward reports the nearest pair.
    for front in reverse 0..back {
      limit = min(glass_diameter(surfaces, front), glass_diameter(surfaces, back))
      if contact(surfaces[front], surfaces[back], limit) is some(diameter) {
        fail Problem.intersecting(surfaces[front].line, surfaces[back].line, diameter)
      }
    }
  }
}

// Where the front end of a ring is, if it rests on this surface.
fn front_end(ring: Ring, face: RealSurface) -> Int {
  face.position + max(face.curve.sag(ring.front_bore), face.curve.sag(ring.diameter))
}

fn back_end(ring: Ring, face: RealSurface) -> Int {
  face.position + min(face.curve.sag(ring.back_bore), face.curve.sag(ring.diameter))
}

// True if a ring in front of the surface `behind` misses the lenses that it doesn't rest on. Those
// that it does rest on keep the others away, so only an end that overhangs its lens can be met.
pub fn has_room(surfaces: [RealSurface], behind: Size, ring: Ring) -> Bool {
  require 0 < behind < surfaces.size
  claim result == every index in 0..surfaces.size { misses(surfaces, behind, ring, index) }

  for index in 0..surfaces.size {
    if not misses(surfaces, behind, ring, index) { return false }
  }

  true
}

fn misses(surfaces: [RealSurface], behind: Size, ring: Ring, index: Size) -> Bool {
  require 0 < behind < surfaces.size, index < surfaces.size

  face = if index < behind { behind - 1 } else { behind }
  reach = min(glass_diameter(surfaces, index), ring.diameter)
  if reach <= glass_diameter(surfaces, face) { return true }
  rim = surfaces[index].position + surfaces[index].curve.sag(reach)
  room = if index < behind {
    front_end(ring, surfaces[face]) - rim
  } else {
    rim - back_end(ring, surfaces[face])
  }

  room >= least_gap
}

// With each end on its face, all of the ring is behind every earlier surface, and in front of every
// later one, wherever those have glass.
pub spec fn is_in_air(surfaces: [RealSurface], behind: Int, ring: Ring) -> Bool {
  every index in 0..surfaces.size {
    every diameter: Extent {
      every along: Int {
        is_on_its_side(surfaces, behind, ring, index, diameter, along)
      }
    }
  }
}

spec fn is_on_its_side(
  surfaces: [RealSurface],
  behind: Int,
  ring: Ring,
  index: Int,
  diameter: Extent,
  along: Int,
) -> Bool {
  if not (0 < behind < surfaces.size) { return false }
  if not (ring.fills(diameter, along) and has_glass(surfaces, index, diameter)) { return true }
  if index < behind {
    level(surfaces[index], diameter) <= front_end(ring, surfaces[behind - 1]) + along
  } else {
    back_end(ring, surfaces[behind]) - (ring.length - along) <= level(surfaces[index], diameter)
  }
}

pub proof fn a_ring_with_room_is_in_air(surfaces: [RealSurface], behind: Size, ring: Ring) {
  require 0 < behind < surfaces.size, is_clear(surfaces), ring.can_be_made()
  require ring.stays_out_of(surfaces[behind - 1].curve.reversed())
  require ring.reversed().stays_out_of(surfaces[behind].curve)
  require has_room(surfaces, behind, ring)
    or (has_glass(surfaces, behind - 1, ring.diameter)
      and has_glass(surfaces, behind, ring.diameter))
  claim is_in_air(surfaces, behind, ring)

  prove every index in 0..surfaces.size {
    every diameter: Extent {
      every along: Int {
        is_on_its_side(surfaces, behind, ring, index, diameter, along)
      }
    }
  } by {
    if index < behind {
      earlier_glass_stays_in_front(surfaces, behind, ring, index, diameter, along)
    } else {
      later_glass_stays_behind(surfaces, behind, ring, index, diameter, along)
    }
  }
}

proof fn earlier_glass_stays_in_front(
  surfaces: [RealSurface],
  behind: Size,
  ring: Ring,
  index: Size,
  diameter: Extent,
  along: Int,
) {
  require index < behind < surfaces.size, is_clear(surfaces), ring.can_be_made()
  require ring.stays_out_of(surfaces[behind - 1].curve.reversed())
  require misses(surfaces, behind, ring, index)
  claim is_on_its_side(surfaces, behind, ring, index, diameter, along)

  spec width = glass_diameter(surfaces, behind - 1)
  spec reach = min(glass_diameter(surfaces, index), ring.diameter)
  if ring.fills(diameter, along) and has_glass(surfaces, index, diameter) {
    if diameter <= width {
      prove level(surfaces[index], diameter) <= level(surfaces[behind - 1], diameter)
    } else {
      prove level(surfaces[index], width) <= level(surfaces[behind - 1], width)
      curve.wider_is_deeper(surfaces[index].curve, width, diameter)
      curve.wider_is_deeper(surfaces[index].curve, diameter, reach)
    }
  }
}

proof fn later_glass_stays_behind(
  surfaces: [RealSurface],
  behind: Size,
  ring: Ring,
  index: Size,
  diameter: Extent,
  along: Int,
) {
  require 0 < behind <= index < surfaces.size, is_clear(surfaces), ring.can_be_made()
  require ring.reversed().stays_out_of(surfaces[behind].curve)
  require misses(surfaces, behind, ring, index)
  claim is_on_its_side(surfaces, behind, ring, index, diameter, along)

  spec width = glass_diameter(surfaces, behind)
  spec reach = min(glass_diameter(surfaces, index), ring.diameter)
  if ring.fills(diameter, along) and has_glass(surfaces, index, diameter) {
    if diameter <= width {
      prove ring.reversed().fills(diameter, ring.length - along)
      prove level(surfaces[index], diameter) >= level(surfaces[behind], diameter)
    } else {
      prove level(surfaces[index], width) >= level(surfaces[behind], width)
      curve.wider_is_deeper(surfaces[index].curve, width, diameter)
      curve.wider_is_deeper(surfaces[index].curve, diameter, reach)
    }
  }
}
