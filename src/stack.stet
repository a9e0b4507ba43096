// Turns a design's real surfaces into elements, with a ring between each one and the next.
import ./air_gap { AirGap }
import ./clearance
import ./element { Placed }
import ./length { micrometer }
import ./lens { Lens }
import ./problem { Problem }
import ./real { RealSurface }
import ./ring { Ring }

// Only `build` makes one, so a design can't get to the catalog without its checks.
pub type Stack {
  pub readonly surfaces: List<RealSurface>,
  pub readonly elements: List<Placed>,
  pub readonly rings: List<Ring>,
}
  claim @surfaces.size > 0 and @surfaces[0].position == 0
  claim clearance.is_clear(@surfaces)
  claim element.covers(@elements, @surfaces)
  claim @elements.size == @rings.size + 1
  claim every placed in @elements { placed.element.can_be_made() }
  claim every placed in @elements { has_no_rim_conflict(placed) }
  claim every i, ring in @rings { suits(ring, @elements[i], @elements[i + 1], @surfaces) }

  // Restacking puts every surface of every element where it was designed.
  claim every i, placed in @elements {
    every k in 0..=placed.element.lenses.size {
      rounds_to_designed_position(
        restacked(@elements, @rings[..i]) + depth(placed.element.lenses[..k]),
        @surfaces,
        placed.first + k,
      )
    }
  }

// The gap that the ring with this index spans.
pub fn Stack.gap(self, index: Size) -> AirGap {
  require index < @rings.size

  air_gap.between(@elements[index], @elements[index + 1], @surfaces)
}

// The ring can be made to go between these elements, leaves their apertures open, stays out of all
// glass, and has the tolerance of the gap that it keeps. Only an aperture makes it a wide one.
pub spec fn suits(ring: Ring, front: Placed, back: Placed, surfaces: [RealSurface]) -> Bool {
  if not (0 < back.first < surfaces.size) { return false }
  (front_lens, back_lens) = (front.element.last_lens(), back.element.first_lens())
  (front_open, back_open) = (surfaces[back.first - 1].aperture, surfaces[back.first].aperture)
  ring.goes_between(front_lens, back_lens)
    and ring.leaves_open(front_open, back_open)
    and clearance.is_in_air(surfaces, back.first, ring)
    and ring.length_tolerance == surfaces[back.first].approach_tolerance
    and (ring.is_straight_between(front_lens, back_lens) or front_open != none or back_open != none)
}

// Stacks the parts from the front, going by their own dimensions alone. Returns where that puts the
// front vertex of the element that's behind the last of these rings.
pub spec fn restacked(elements: [Placed], rings: [Ring]) -> Int {
  count = rings.size
  if count == 0 or count >= elements.size { return 0 }
  front = elements[count - 1].element
  back = elements[count].element
  restacked(elements, rings[..count - 1])
    + depth(front.lenses)
    + rings[count - 1].air_gap(front.lenses[front.lenses.size - 1], back.lenses[0])
}

pub spec fn depth(lenses: [Lens]) -> Int { lenses.sum(lens => Int(lens.thickness)) }

// The position rounds to that of the real surface with this index.
pub spec fn rounds_to_designed_position(
  position: Int,
  surfaces: [RealSurface],
  index: Int,
) -> Bool {
  0 <= index < surfaces.size
    and -micrometer / 2
      < position - (surfaces[index].position - surfaces[0].position)
      <= micrometer / 2
}

pub fn build(take surfaces: List<RealSurface>) -> Stack {
  require surfaces.size > 0 and surfaces[surfaces.size - 1].material is :air
  require surfaces[0].position == 0
  claim if succeeds { result.surfaces == old surfaces }

  clearance.check(surfaces)
  elements = element.form(surfaces)
  rings = fit_rings(elements, surfaces)
  for placed in elements { check_rims(placed, surfaces) }
  prove every placed in elements { placed.element.can_be_made() } by {
    clear_glass_can_be_made(placed, surfaces)
  }

  Stack { surfaces, elements, rings }
}

spec fn has_no_rim_conflict(placed: Placed) -> Bool {
  every lens in placed.element.lenses { not lens.has_rim_conflict() }
}

fn check_rims(placed: Placed, surfaces: [RealSurface]) {
  claim succeeds == has_no_rim_conflict(placed)

  for k, lens in placed.element.lenses {
    if lens.has_rim_conflict() {
      front = placed.first + k
      fail Problem.rim_conflict(surfaces[front].line, surfaces[front + 1].line)
    }
  }
}

// A ring is a whole number of micrometers long, so it moves what's behind it by a fraction of one.
// The next ring makes up for that. If each were rounded by itself, the errors would add up.
fn fit_rings(elements: [Placed], surfaces: [RealSurface]) -> List<Ring> {
  proved require elements.size > 0 and element.covers(elements, surfaces)
  proved require clearance.is_clear(surfaces)
  claim if succeeds {
    result.size == elements.size - 1 and every i, placed in elements {
      rounds_to_designed_position(restacked(elements, result[..i]), surfaces, placed.first)
    }
  }

  claim if succeeds {
    every i, ring in result { suits(ring, elements[i], elements[i + 1], surfaces) }
  }

  var rings = List<Ring>(), drift = 0
  for i in 1..elements.size {
    invariant rings.size == i - 1 and -micrometer / 2 < drift <= micrometer / 2
    invariant restacked(elements, rings)
      == surfaces[elements[i - 1].first].position - surfaces[0].position + drift

    gap = air_gap.between(elements[i - 1], elements[i], surfaces)
    wanted = gap.distance() - drift
    ring = fit_ring(gap, wanted, surfaces)
    drift = ring.air_gap(gap.front_lens, gap.back_lens) - wanted
    rings.push(ring)
    proof thicknesses_add_up(elements[i - 1], surfaces)
  }

  rings
}

// A wide ring if it's called for and fits, or else a straight one.
fn fit_ring(gap: AirGap, distance: Int, surfaces: [RealSurface]) -> Ring {
  proved require gap.is_in(surfaces) and clearance.is_clear(surfaces)
  claim if succeeds {
    result.fits(gap, distance) and clearance.is_in_air(surfaces, gap.behind, result)
  }

  if ring.calls_for_a_wide_ring(gap)
      and ring.fit_wide(gap, distance) is some(wide)
      and clearance.has_room(surfaces, gap.behind, wide) {
    proof clearance.a_ring_with_room_is_in_air(surfaces, gap.behind, wide)
    return wide
  }

  if not ring.leaves_a_wall(gap) { fail Problem.no_wall(gap.front.line, gap.back.line) }
  straight =
    ring.fit_straight(gap, distance) else fail Problem.no_ring(gap.front.line, gap.back.line)

  // It overhangs neither lens, so it always has room.
  proof clearance.a_ring_with_room_is_in_air(surfaces, gap.behind, straight)
  straight
}

proof fn thicknesses_add_up(placed: Placed, surfaces: [RealSurface]) {
  require element.is_made_from(placed, surfaces)
  claim every k in 0..=placed.element.lenses.size {
    depth(placed.element.lenses[..k])
      == surfaces[placed.first + k].position - surfaces[placed.first].position
  }
}

// A lens's edge thickness is the distance between its two surfaces at its rim.
pub proof fn edges_are_as_designed(placed: Placed, surfaces: [RealSurface]) {
  require element.is_made_from(placed, surfaces)
  claim every k, lens in placed.element.lenses {
    lens.edge_thickness()
      == clearance.level(surfaces[placed.first + k + 1], lens.diameter())
        - clearance.level(surfaces[placed.first + k], lens.diameter())
  }
}

proof fn clear_glass_can_be_made(placed: Placed, surfaces: [RealSurface]) {
  require element.is_made_from(placed, surfaces), clearance.is_clear(surfaces)
  claim placed.element.can_be_made()

  edges_are_as_designed(placed, surfaces)  // So a gap at the rim is an edge.
  prove every k, lens in placed.element.lenses { lens.can_be_made() } by {
    spec front = placed.first + k
    prove lens.thickness == surfaces[front + 1].position - surfaces[front].position
    prove surfaces[front].curve.sag(0) == 0 and surfaces[front + 1].curve.sag(0) == 0
    prove clearance.has_glass(surfaces, front, lens.diameter())
      and clearance.has_glass(surfaces, front + 1, lens.diameter())
    prove clearance.level(surfaces[front], 0) < clearance.level(surfaces[front + 1], 0)
    prove clearance.level(surfaces[front], lens.diameter())
      < clearance.level(surfaces[front + 1], lens.diameter())
  }
}
