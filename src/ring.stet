// A spacer ring: a tube with square-cut ends, which holds two lenses apart.
import ./curve { Curve }
import ./length { Extent, Length, kilometer, micrometer }
import ./lens { Lens }
import ./tolerance { Tolerance }

pub data Ring { diameter: Extent, bore: Extent, length: Extent, length_tolerance: Tolerance? }

// How far the ring's end goes past the vertex of a face that it rests on. It stops where it first
// meets the glass, which is at its bore on a convex face, and at its outer edge on a concave one.
fn seat(face: Curve, diameter: Extent, bore: Extent) -> Length {
  if face.radius > 0 { face.sag(bore) } else { face.sag(diameter) }
}

// No part of a ring's end is inside the glass.
pub proof fn ring_rests_on_the_glass(face: Curve, ring: Ring, diameter: Extent) {
  require ring.bore <= diameter <= ring.diameter
  claim seat(face, ring.diameter, ring.bore) <= face.sag(diameter)

  curve.wider_is_deeper(face, ring.bore, diameter)      // For a convex face.
  curve.wider_is_deeper(face, diameter, ring.diameter)  // For a concave one.
}

// The distance between the vertices of two lenses that rest on this ring.
pub fn Ring.air_gap(self, front: Lens, back: Lens) -> Int {
  claim if @bore <= @diameter {
    result
      == @length
        - min(front.back.curve.sag(@bore), front.back.curve.sag(@diameter))
        - min(back.front.curve.sag(@bore), back.front.curve.sag(@diameter))
  } by {
    curve.wider_is_deeper(front.back.curve, @bore, @diameter)
    curve.wider_is_deeper(back.front.curve, @bore, @diameter)
  }

  @length - seat(front.back.curve, @diameter, @bore) - seat(back.front.curve, @diameter, @bore)
}

// A wall of a twentieth of the diameter leaves the usual clear aperture of 90%.
fn usual_wall(diameter: Extent) -> Extent { diameter / 20 / micrometer * micrometer }

// True if the ring lies wholly inside the face's usual clear aperture, where it may block light.
pub fn Ring.is_inside(self, face: Curve) -> Bool {
  @diameter < face.diameter - 2 * usual_wall(face.diameter)
}

// Returns the ring, a whole number of micrometers long, that comes nearest to making this air gap.
pub fn fit(front: Lens, back: Lens, air_gap: Int, length_tolerance: Tolerance?) -> Ring? {
  require -3 * kilometer <= air_gap <= 3 * kilometer
  claim if result is some(ring) {
    -micrometer / 2 < ring.air_gap(front, back) - air_gap <= micrometer / 2
  }

  claim if result is some(ring) { ring.goes_between(front, back) }
  claim if result is some(ring) { ring.length_tolerance == length_tolerance }

  diameter = min(front.diameter(), back.diameter())
  var wall = usual_wall(diameter)
  while wall > 0 {
    bore = diameter - 2 * wall
    seats = seat(front.back.curve, diameter, bore) + seat(back.front.curve, diameter, bore)
    whole = length.to_whole_micrometers(air_gap + seats)
    if whole > 0 {
      return Ring { diameter, bore, length: try Extent.of(whole), length_tolerance }
    }

    // Where a convex face nests closely in a concave one, only a thinner wall fits between them.
    wall = wall / 2 / micrometer * micrometer
  }

  none
}

// The ring has a length of whole micrometers, a wall and a hole.
pub fn Ring.can_be_made(self) -> Bool {
  @length > 0 and @length % micrometer == 0 and 0 < @bore < @diameter
}

// The ring can be made, and is no wider than either lens.
pub fn Ring.goes_between(self, front: Lens, back: Lens) -> Bool {
  @can_be_made() and @diameter <= min(front.diameter(), back.diameter())
}
