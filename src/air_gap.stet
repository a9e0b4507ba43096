// The air between one element and the next, which a ring spans.
import ./element { Placed }
import ./length { Extent }
import ./lens { Lens }
import ./real { RealSurface }
import ./tolerance { Tolerance }

// The two surfaces that a ring rests on, and the lenses that they belong to.
pub data AirGap {
  front: read RealSurface,
  back: read RealSurface,
  front_lens: read Lens,
  back_lens: read Lens,
  behind: Size,  // The index of `back` among the real surfaces.
}

// The gap's surfaces are neighbors in this design, and each lens is the glass beyond its surface.
pub spec fn AirGap.is_in(self, surfaces: [RealSurface]) -> Bool {
  2 <= @behind < surfaces.size - 1
    and @front == surfaces[@behind - 1]
    and @back == surfaces[@behind]
    and element.fills(@front_lens, surfaces[@behind - 2], @front)
    and element.fills(@back_lens, @back, surfaces[@behind + 1])
}

// The gap between two elements that follow one another, and were formed from these surfaces.
pub fn between(before: Placed, after: Placed, surfaces: [RealSurface]) -> AirGap {
  AirGap {
    front: surfaces[after.first - 1],
    back: surfaces[after.first],
    front_lens: before.element.last_lens(),
    back_lens: after.element.first_lens(),
    behind: after.first,
  }
}

// The designed distance from one vertex to the other.
pub fn AirGap.distance(self) -> Int { @back.position - @front.position }

pub fn AirGap.tolerance(self) -> Tolerance? { @back.approach_tolerance }

pub fn AirGap.smaller_diameter(self) -> Extent {
  min(@front_lens.diameter(), @back_lens.diameter())
}
