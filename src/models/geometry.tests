// Surfaces and rings in floats, for the models in this folder. Each model checks the way from a
// design's text to the catalog's JSON or to the warnings, and its expected answers use none of the
// program's code. Floats are millimeters.
import ../catalog_text { Limits }

// What the catalog keeps of a real surface. The radius is positive if its center is behind it.
pub data Cap {
  position: F64,
  radius: F64,
  diameter: F64,
  behind: Text,
  radius_limits: Limits?,
  distance_limits: Limits? = none,  // Of the distance to the next one, if there is one.
  face_limits: (Limits?, Limits?) = (none, none),  // Of the diameters of the lens behind it.
}

pub fn Cap.depth(self, diameter: F64) -> F64 {
  if @radius == 0.0 { return 0.0 }
  @radius * (1.0 - (min(diameter, @diameter) / 2.0 / @radius).asin().cos())
}

// The same instrument, described from its other end.
pub fn turned_around(caps: [Cap]) -> List<Cap> {
  end = caps[caps.size - 1].position
  List
    .filled_by(caps.size, i => Cap {
      ..caps[i],
      position: end - caps[i].position,
      radius: -caps[i].radius,
      behind: if i == 0 { "AIR" } else { caps[i - 1].behind },
      distance_limits: if i == 0 { none } else { caps[i - 1].distance_limits },
      face_limits: if i == 0 {
        (none, none)
      } else {
        (caps[i - 1].face_limits.1, caps[i - 1].face_limits.0)
      },
    })
    .reversed()
}

// Walks along the axis at each diameter, and looks for surfaces that are less than a micrometer
// apart.
pub fn collides(caps: [Cap]) -> Bool {
  for step in 0..=48 {
    diameter = F64(step) / 2.0
    var reached = -F64.infinity(), last = 0
    for i in 1..caps.size {
      (front, back) = (caps[i - 1], caps[i])
      if front.behind == "AIR" or diameter > max(front.diameter, back.diameter) { continue }
      start = front.position + front.depth(diameter)
      end = back.position + back.depth(diameter)
      if (last != i - 1 and start < reached + 0.001) or end < start + 0.001 { return true }
      reached = end
      last = i
    }
  }

  false
}

// A ring in its place, from `start` to `end` along the axis.
pub data Tube { outside: F64, front_bore: F64, back_bore: F64, start: F64 = 0.0, end: F64 = 0.0 }
