// Which ring each air gap gets, and that no ring covers an aperture or collides with anything.
import json
import ../catalog { Catalog }
import ../catalog_file
import ./close_lenses { draw_design }
import ./designs { Designed, caps_of, record, rows_of, written_backward }
import ./geometry { Cap, Tube }
import ./workshop { expect_same, pushed_together }

// How far the ring reaches into any lens, along the axis. It's 0 if the ring stays out.
fn Tube.intrusion(self, caps: [Cap]) -> F64 {
  // The steps are shortest near the bores, where a cone may only just dip into the glass.
  narrowest = min(@front_bore, @back_bore)
  var diameters = [@outside] + caps.map(cap => cap.diameter), deepest = 0.0
  for step in 0..=100 {
    part = (F64(step) / 100.0).powi(3)
    diameters.push(@front_bore + part * (@back_bore - @front_bore))
    diameters.push(@back_bore + part * (@front_bore - @back_bore))
    diameters.push(narrowest + F64(step) / 100.0 * (@outside - narrowest))
  }

  for diameter in diameters.filter(one => narrowest <= one <= @outside) {
    on_cone = @start + (@end - @start) * (diameter - @front_bore) / (@back_bore - @front_bore)
    start = if diameter < @front_bore { on_cone } else { @start }
    end = if diameter < @back_bore { on_cone } else { @end }
    for i in 1..caps.size {
      (front, back) = (caps[i - 1], caps[i])
      if front.behind == "AIR" or diameter > max(front.diameter, back.diameter) { continue }
      deepest = max(
        deepest,
        min(
          end - front.position - front.depth(diameter),
          back.position + back.depth(diameter) - start,
        ),
      )
    }
  }

  deepest
}

// Wherever the two are level, as they may be on either side of a meniscus, the other is in the
// hole.
fn Tube.passes_around(self, other: Tube) -> Bool {
  (start, end) = (max(@start, other.start), min(@end, other.end))
  start > end
    or [start, end].all(
      at => @front_bore + (@back_bore - @front_bore) * (at - @start) / (@end - @start)
        > other.outside
    )
}

// The ring with its ends on these faces.
fn Tube.between(self, front: Cap, back: Cap) -> Tube {
  Tube {
    ..self,
    start: front.position + max(front.depth(@front_bore), front.depth(@outside)),
    end: back.position + min(back.depth(@back_bore), back.depth(@outside)),
  }
}

// Walls are in whole micrometers.
fn wall_of(millimeters: F64) -> F64 { (millimeters * 1000.0 + 1e-6).floor() }
fn bore_of(diameter: F64, wall: F64) -> F64 { diameter - wall / 500.0 }

fn Designed.wall_that_clears(self, diameter: F64) -> F64 {
  wall_of((diameter - (@aperture else 0.0)) / 2.0)
}

// The ring that the rules give for the gap in front of this surface, if there is one.
fn wanted_ring(design: [Designed], behind: Int) -> Tube? {
  caps = caps_of(design)
  (front, back) = (design[behind - 1], design[behind])
  front_width = max(caps[behind - 2].diameter, front.cap.diameter)
  back_width = max(back.cap.diameter, caps[behind + 1].diameter)
  (narrow, wide) = (min(front_width, back_width), max(front_width, back_width))
  wider_face = if front_width > back_width { front } else { back }
  if narrow != wide and (wider_face.aperture else 0.0) > 0.95 * narrow + 1e-9 {
    front_wall = min(wall_of(front_width / 20.0), front.wall_that_clears(front_width))
    back_wall = min(wall_of(back_width / 20.0), back.wall_that_clears(back_width))
    tube = Tube {
      outside: wide,
      front_bore: bore_of(front_width, front_wall),
      back_bore: bore_of(back_width, back_wall),
    }.between(front.cap, back.cap)

    if min(front_wall, back_wall) >= 1.0
        and tube.end > tube.start
        and tube.intrusion(caps) < 1e-12 {
      return tube
    }
  }

  var wall = wall_of(narrow / 20.0)
  while straight(narrow, wall).between(front.cap, back.cap) is Tube { start, end, .. }
      and end <= start {
    wall = (wall / 2.0).floor()
  }

  wall = min(wall, min(front.wall_that_clears(narrow), back.wall_that_clears(narrow)))
  if wall >= 1.0 { straight(narrow, wall) } else { none }
}

fn straight(outside: F64, wall: F64) -> Tube {
  Tube { outside, front_bore: bore_of(outside, wall), back_bore: bore_of(outside, wall) }
}

fn Tube.widths(self) -> Text {
  [@outside, @front_bore, @back_bore].map(width => width.to_fixed(6)).join(" ")
}

// A ring's length is rounded, and a miss by under a micrometer may count as a hit. So this tries
// the surfaces a micrometer closer together and farther apart, which almost always gives the same
// ring.
fn allowed_rings(design: [Designed], behind: Int) -> List<Text> {
  [-0.001, 0.001].map(shift => {
    var moved = copy design
    for i in 0..moved.size { moved[i].cap.position += shift * F64(i) }
    wanted_ring(moved, behind)?.widths() else "none"
  })
}

// Checks a design's rings, and returns them. Returns none if the design is withheld.
pub fn check_rings(edit parts: Catalog, design: [Designed]) -> List<Tube>? {
  caps = caps_of(design)
  gaps = List.filled_by(caps.size - 1, i => i + 1).filter(i => caps[i - 1].behind == "AIR")
  wanted = gaps.map(behind => allowed_rings(design, behind))
  record(edit parts, "", rows_of(design)) catch problem {
    :no_wall(front_line, back_line) = problem else panic("{problem.message()}")
    gap = gaps.find(front_line - 1) else panic("line {front_line} doesn't start a gap")
    expect back_line == front_line + 1 and wanted[gap].has("none")
    expect wanted[..gap].all(rings => rings != ["none", "none"])
    return none
  }

  (built, tubes) = pushed_together(json.parse(catalog_file.encode(parts)).root(), 0)
  expect_same(built, caps)
  expect tubes.size == gaps.size
  for gap, tube in tubes { expect wanted[gap].has(tube.widths()) }

  // Whatever the rules say, the parts as they're stacked leave the apertures open, and don't
  // collide.
  for gap, tube in tubes {
    expect tube.front_bore > (design[gaps[gap] - 1].aperture else 0.0) - 1e-9
    expect tube.back_bore > (design[gaps[gap]].aperture else 0.0) - 1e-9
    expect tube.intrusion(built) < 1e-8
    expect tubes[..gap].all(other => tube.passes_around(other) or other.passes_around(tube))
  }

  tubes
}

test "each gap gets the ring that its apertures call for, and no ring reaches into glass" (
  seed: u32,
) {
  design = draw_design(seed)
  var parts = Catalog()
  tubes = check_rings(edit parts, design) else return
  optics = parts.register.parts.count(part => part is :optic(_))
  count = parts.register.parts.size

  // A lone ring has no rounding to make up for, so it's the same part when it's used backward.
  parts = catalog_file.decode(catalog_file.encode(parts))
  expect check_rings(edit parts, written_backward(design)) is not none
  expect tubes.size > 1 or parts.register.parts.size == count

  _ = check_rings(edit parts, design.map(surface => Designed { ..surface, aperture: none }))
  expect parts.register.parts.count(part => part is :optic(_)) == optics
}
