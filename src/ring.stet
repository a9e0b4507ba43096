// A ring is a tube with square-cut ends, which holds two lenses apart. The catalog calls it a
// spacer if it has one bore, and a taper if it has two.
import ./air_gap { AirGap }
import ./cone { Cone }
import ./curve { Curve }
import ./length { Extent, Length, kilometer, micrometer }
import ./lens { Lens }
import ./tolerance { Tolerance }

// The outside is a cylinder, and the hole is a straight cone from one bore to the other.
pub data Ring {
  diameter: Extent,
  front_bore: Extent,
  back_bore: Extent,
  length: Extent,
  length_tolerance: Tolerance?,
}

pub fn Ring.is_tapered(self) -> Bool { @front_bore != @back_bore }

pub fn Ring.reversed(self) -> Ring {
  Ring { ..self, front_bore: @back_bore, back_bore: @front_bore }
}

// How far the ring's end goes past the vertex of a face that it rests on. It stops where it first
// meets the glass, which is at its bore on a convex face, and at its outer edge on a concave one.
fn seat(face: Curve, diameter: Extent, bore: Extent) -> Length {
  if face.radius > 0 { face.sag(bore) } else { face.sag(diameter) }
}

// The circle of this diameter, this far behind the front end, is in the ring's material.
pub spec fn Ring.fills(self, diameter: Extent, along: Int) -> Bool {
  0 <= along <= @length
    and diameter <= @diameter
    and diameter * @length >= @front_bore * (@length - along) + @back_bore * along
}

// With its front end on this face, no part of the ring is inside the glass.
pub spec fn Ring.stays_out_of(self, face: Curve) -> Bool {
  every diameter: Extent {
    every along: Int {
      if @fills(diameter, along) {
        min(face.sag(@front_bore), face.sag(@diameter)) - along <= face.sag(diameter)
      }
    }
  }
}

// The distance between the vertices of two lenses that rest on this ring.
pub fn Ring.air_gap(self, front: Lens, back: Lens) -> Int {
  claim if @front_bore <= @diameter and @back_bore <= @diameter {
    result
      == @length
        - min(front.back.curve.sag(@front_bore), front.back.curve.sag(@diameter))
        - min(back.front.curve.sag(@back_bore), back.front.curve.sag(@diameter))
  } by {
    curve.wider_is_deeper(front.back.curve, @front_bore, @diameter)
    curve.wider_is_deeper(back.front.curve, @back_bore, @diameter)
  }

  @length
    - seat(front.back.curve, @diameter, @front_bore)
    - seat(back.front.curve, @diameter, @back_bore)
}

// A wall of a twentieth of the diameter leaves the usual clear aperture of 90%.
fn usual_wall(diameter: Extent) -> Extent { diameter / 20 / micrometer * micrometer }

// True if the ring lies wholly inside the face's usual clear aperture, where it may block light.
pub fn Ring.is_inside(self, face: Curve) -> Bool {
  @diameter < face.diameter - 2 * usual_wall(face.diameter)
}

// The wall, or a thinner one of whole micrometers that clears the aperture. It's 0 or less if none
// does.
fn thinned(wall: Int, diameter: Extent, aperture: Extent?) -> Int {
  open = aperture else return wall
  min(wall, (diameter - open).floor_div(2 * micrometer) * micrometer)
}

// The wall of a straight ring, thinned to clear both of the gap's apertures.
fn thinned_for_both(wall: Int, gap: AirGap) -> Int {
  diameter = gap.smaller_diameter()
  min(thinned(wall, diameter, gap.front.aperture), thinned(wall, diameter, gap.back.aperture))
}

// True if a straight ring in this gap can clear both apertures, and still have a wall.
pub fn leaves_a_wall(gap: AirGap) -> Bool { thinned_for_both(micrometer, gap) > 0 }

// What a fitted ring promises. It holds the gap's vertices this far apart, to the nearest
// micrometer, and has the gap's tolerance. It can be made to go between the two lenses, leaves
// their apertures open, and reaches into neither face.
pub spec fn Ring.fits(self, gap: AirGap, distance: Int) -> Bool {
  -micrometer / 2 < @air_gap(gap.front_lens, gap.back_lens) - distance <= micrometer / 2
    and @length_tolerance == gap.back.approach_tolerance
    and @goes_between(gap.front_lens, gap.back_lens)
    and @leaves_open(gap.front.aperture, gap.back.aperture)
    and @stays_out_of(gap.front_lens.back.curve)
    and @reversed().stays_out_of(gap.back_lens.front.curve)
}

// Returns a ring that's as wide as the smaller lens, and has one bore.
pub fn fit_straight(gap: AirGap, distance: Int) -> Ring? {
  require -3 * kilometer <= distance <= 3 * kilometer
  claim if result is some(ring) { ring.fits(gap, distance) } by {
    // A straight hole narrows from neither end.
    if result is some(ring) {
      a_widening_hole_stays_out(ring, gap.front_lens.back.curve)
      a_widening_hole_stays_out(ring.reversed(), gap.back_lens.front.curve)
    }
  }

  claim if result is some(ring) { ring.is_straight_between(gap.front_lens, gap.back_lens) }

  var wall = usual_wall(gap.smaller_diameter())
  while wall > 0 {
    if tube(gap, wall).cut(gap, distance) is not none {
      // Thinning comes after halving, so an aperture that's cleared anyway changes no ring.
      clear = thinned_for_both(wall, gap)
      if clear <= 0 { return none }
      return tube(gap, clear).cut(gap, distance)
    }

    // Where a convex face nests closely in a concave one, only a thinner wall fits between them.
    wall = wall / 2 / micrometer * micrometer
  }

  none
}

// True if the lenses differ in diameter, and the wider one's aperture is over 95% of the narrower.
pub fn calls_for_a_wide_ring(gap: AirGap) -> Bool {
  (front, back) = (gap.front_lens.diameter(), gap.back_lens.diameter())
  if front == back { return false }
  aperture = if front > back { gap.front.aperture } else { gap.back.aperture }
  aperture is some(open) and 100 * open > 95 * gap.smaller_diameter()
}

// Returns a ring that's as wide as the wider lens, and has a bore to suit each. It stays out of
// these two faces, but may reach into a lens beyond the narrower one.
pub fn fit_wide(gap: AirGap, distance: Int) -> Ring? {
  require -3 * kilometer <= distance <= 3 * kilometer
  claim if result is some(ring) { ring.fits(gap, distance) }

  blank = Ring {
    diameter: max(gap.front_lens.diameter(), gap.back_lens.diameter()),
    front_bore: try own_bore(gap.front_lens.diameter(), gap.front.aperture),
    back_bore: try own_bore(gap.back_lens.diameter(), gap.back.aperture),
    length: 0,
    length_tolerance: gap.tolerance(),
  }

  ring = try blank.cut(gap, distance)
  if ring.clears(gap.front_lens.back.curve) and ring.reversed().clears(gap.back_lens.front.curve) {
    ring
  } else {
    none
  }
}

// The bore of a wide ring's end, on a lens of this diameter. Returns none if it leaves no wall.
fn own_bore(diameter: Extent, aperture: Extent?) -> Extent? {
  wall = thinned(usual_wall(diameter), diameter, aperture)
  if wall > 0 { diameter - 2 * wall } else { none }
}

// True if the ring stays out of the face that its front end rests on. Only a convex face enters the
// hole, and only a hole that narrows can meet it.
fn Ring.clears(self, face: Curve) -> Bool {
  proved require @can_be_made()
  claim if result { @stays_out_of(face) }

  if face.radius <= 0 or @front_bore <= @back_bore {
    proof a_widening_hole_stays_out(self, face)
    return true
  }

  hole = Cone { mouth: @front_bore, throat: @back_bore, length: @length }
  if not hole.clears(face) { return false }
  prove every diameter: Extent {
    every along: Int {
      if @fills(diameter, along) { face.sag(@front_bore) - along <= face.sag(diameter) }
    }
  } by {
    if diameter >= @front_bore { curve.wider_is_deeper(face, @front_bore, diameter) }
  }

  true
}

proof fn a_widening_hole_stays_out(ring: Ring, face: Curve) {
  require ring.can_be_made(), face.radius <= 0 or ring.front_bore <= ring.back_bore
  claim ring.stays_out_of(face)

  prove every diameter: Extent {
    every along: Int {
      if ring.fills(diameter, along) {
        min(face.sag(ring.front_bore), face.sag(ring.diameter)) <= face.sag(diameter)
      }
    }
  } by {
    curve.wider_is_deeper(face, diameter, ring.diameter)
    if face.radius > 0 { curve.wider_is_deeper(face, ring.front_bore, diameter) }
  }
}

// A straight ring for the gap, which has yet to be cut to length.
fn tube(gap: AirGap, wall: Extent) -> Ring {
  diameter = gap.smaller_diameter()
  bore = diameter - 2 * wall
  Ring { diameter, front_bore: bore, back_bore: bore, length: 0, length_tolerance: gap.tolerance() }
}

// The same ring, at the whole number of micrometers that comes nearest to holding the gap's
// vertices this far apart. Returns none if that leaves it no length.
fn Ring.cut(self, gap: AirGap, distance: Int) -> Ring? {
  require -3 * kilometer <= distance <= 3 * kilometer

  whole = length.to_whole_micrometers(@length + distance - @air_gap(gap.front_lens, gap.back_lens))
  if whole > 0 { Ring { ..self, length: try Extent.of(whole) } } else { none }
}

// The ring has one bore, and is as wide as the smaller lens.
pub spec fn Ring.is_straight_between(self, front: Lens, back: Lens) -> Bool {
  @front_bore == @back_bore and @diameter == min(front.diameter(), back.diameter())
}

// Neither end covers any of its face's aperture.
pub spec fn Ring.leaves_open(self, front_aperture: Extent?, back_aperture: Extent?) -> Bool {
  @front_bore >= (front_aperture else 0) and @back_bore >= (back_aperture else 0)
}

// The ring has a length of whole micrometers, and a wall and a hole at each end.
pub fn Ring.can_be_made(self) -> Bool {
  @length > 0
    and @length % micrometer == 0
    and 0 < @front_bore < @diameter
    and 0 < @back_bore < @diameter
}

// The ring can be made, is no wider than the wider lens, and neither lens falls into it.
pub fn Ring.goes_between(self, front: Lens, back: Lens) -> Bool {
  @can_be_made()
    and @diameter <= max(front.diameter(), back.diameter())
    and @front_bore < front.diameter()
    and @back_bore < back.diameter()
}
