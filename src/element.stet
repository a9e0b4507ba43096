// Forms lenses from real surfaces. An element is the glass between two air gaps: a single lens or a
// cemented group.
import ./curve { Curve }
import ./lens { Face, Lens }
import ./real { RealSurface }

pub data Element { lenses: List<Lens> } where lenses.size > 0

pub fn Element.first_lens(self) -> read Lens { @lenses[0] }
pub fn Element.last_lens(self) -> read Lens { @lenses[@lenses.size - 1] }

pub fn Element.reversed(self) -> Element {
  claim result.lenses.size == @lenses.size
  claim every i, lens in @lenses { result.lenses[@lenses.size - 1 - i] == lens.reversed() }

  Element { lenses: @lenses.reversed().map(lens => lens.reversed()) }
}

pub fn Element.can_be_made(self) -> Bool {
  (@lenses.all(lens => lens.can_be_made()))
    and every k in 1..@lenses.size { @lenses[k - 1].back.mates_with(@lenses[k].front) }
}

// An element in a design. `first` is the index of its front surface among the real ones.
pub data Placed { element: Element, first: Size }

// The index of the real surface that comes after the element.
pub spec fn end_of(placed: Placed) -> Int { placed.first + placed.element.lenses.size + 1 }

// Each lens is the glass between two of the surfaces, and there's air behind the last.
pub spec fn is_made_from(placed: Placed, surfaces: [RealSurface]) -> Bool {
  end_of(placed) <= surfaces.size
    and surfaces[end_of(placed) - 1].material is :air
    and every k, lens in placed.element.lenses {
      fills(lens, surfaces[placed.first + k], surfaces[placed.first + k + 1])
    }
}

pub spec fn fills(lens: Lens, front: RealSurface, back: RealSurface) -> Bool {
  front.material == :glass(lens.glass)
    and lens.thickness == back.position - front.position
    and lens.thickness_tolerance == back.approach_tolerance
    and is_face_of(lens.front, front, 1)
    and is_face_of(lens.back, back, -1)
}

spec fn is_face_of(face: Face, surface: RealSurface, direction: Int) -> Bool {
  face.curve.radius == direction * surface.curve.radius
    and face.curve.diameter == surface.curve.diameter
    and face.radius_tolerance == surface.radius_tolerance
    and face.diameter_tolerance == surface.diameter_tolerance
}

// The elements use each surface once, in order.
pub spec fn covers(elements: [Placed], surfaces: [RealSurface]) -> Bool {
  follow_on(elements, surfaces.size) and every placed in elements { is_made_from(placed, surfaces) }
}

spec fn follow_on(elements: [Placed], end: Int) -> Bool {
  if elements.size == 0 { return end == 0 }
  elements[0].first == 0
    and end_of(elements[elements.size - 1]) == end
    and every i in 1..elements.size { elements[i].first == end_of(elements[i - 1]) }
}

// The surfaces have to be in order along the axis, which `clearance.check` makes sure of.
pub fn form(surfaces: [RealSurface]) -> List<Placed> {
  require surfaces.size > 0 and surfaces[surfaces.size - 1].material is :air
  claim covers(result, surfaces)

  var elements = List<Placed>(), first: Size = 0
  for index, surface in surfaces {
    invariant first <= index and follow_on(elements, first)

    if surface.material is :air {
      elements.push(place(surfaces, first, index))
      first = index + 1
    }
  }

  elements
}

fn place(surfaces: [RealSurface], first: Size, last: Size) -> Placed {
  require first < last < surfaces.size, surfaces[last].material is :air
  claim result.first == first and end_of(result) == last + 1 and is_made_from(result, surfaces)

  lenses =
    List.filled_by(last - first, k => lens_between(surfaces[first + k], surfaces[first + k + 1]))
  Placed { element: Element { lenses }, first }
}

fn lens_between(front: RealSurface, back: RealSurface) -> Lens {
  claim fills(result, front, back)

  :glass(glass) = front.material else panic("air ends an element")
  Lens {
    glass,
    front: face(front, front.curve),
    back: face(back, back.curve.reversed()),
    thickness: back.position - front.position,
    thickness_tolerance: back.approach_tolerance,
  }
}

fn face(surface: RealSurface, curve: Curve) -> Face {
  Face {
    curve,
    radius_tolerance: surface.radius_tolerance,
    diameter_tolerance: surface.diameter_tolerance,
  }
}
