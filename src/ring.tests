import ./length { millimeter }
import ./lens { Face }
import ./real { RealSurface }

// A lens with the same curve on both sides, which is convex if the radius is positive.
fn lens(radius: Int, diameter: Int) -> Lens {
  curve = Curve { radius: radius * millimeter, diameter: diameter * millimeter }
  face = Face { curve, radius_tolerance: none, diameter_tolerance: none }
  Lens {
    glass: "F2",
    front: face,
    back: face,
    thickness: 9 * millimeter,
    thickness_tolerance: none,
  }
}

// A surface with this curve and aperture. Fitting a ring goes by nothing else that's here.
fn surface(curve: Curve, aperture: Extent?) -> RealSurface {
  RealSurface {
    index: 0,
    line: 0,
    position: 0,
    curve,
    aperture,
    material: :air,
    radius_tolerance: none,
    diameter_tolerance: none,
    approach_tolerance: none,
  }
}

data Apertures { front: Extent? = none, back: Extent? = none }

fn fitted(
  front_lens: Lens,
  back_lens: Lens,
  gap_micrometers: Int,
  open: Apertures = Apertures {},
) -> Text {
  front = surface(front_lens.back.curve.reversed(), open.front)
  back = surface(back_lens.front.curve, open.back)
  gap = AirGap { front, back, front_lens, back_lens, behind: 2 }
  ring = fit_straight(gap, gap_micrometers * micrometer) else return "none"
  expect not ring.is_tapered()
  [ring.diameter, ring.front_bore, ring.length].map(size => length.text(size)).join(" ")
}

// Between flats, the ring is as long as the gap, and it's as wide as the smaller lens.
expect fitted(lens(0, 20), lens(0, 30), 5_000) == "20 18 5"

// A radius of 15 is 3 deep at the bore of 18, and one of 26 is 2 deep at the outer edge of 20.
expect fitted(lens(15, 20), lens(0, 20), 5_000) == "20 18 8"
expect fitted(lens(0, 20), lens(-26, 20), 5_000) == "20 18 3"
expect fitted(lens(-26, 20), lens(15, 20), 5_000) == "20 18 6"

// 5 + 2 * (50 - sqrt(50^2 - 9^2)) is 6.63334.
expect fitted(lens(50, 20), lens(50, 20), 5_000) == "20 18 6.633"

test "the wall is halved until it fits between nested faces" {
  expect fitted(lens(26, 20), lens(-26, 20), 500) == "20 18 0.107"
  expect fitted(lens(26, 20), lens(-26, 20), 150) == "20 19.5 0.047"
  expect fitted(lens(11, 20), lens(-11, 20), 1) == "none"
}

test "the wall is thinned to clear either aperture, and the length follows" {
  (micrometers, wanted) = each(
    (18_000, "20 18 6.633"),
    (18_001, "20 18.002 6.634"),
    (19_998, "20 19.998 7.02"),
    (19_999, "none"),
  )
  aperture = micrometers * micrometer
  open = each(Apertures { front: aperture }, Apertures { front: millimeter, back: aperture })
  expect fitted(lens(50, 20), lens(50, 20), 5_000, open) == wanted
}

test "a wall that was halved is only thinned if it still covers an aperture" {
  (micrometers, wanted) = each((18_400, "20 19.5 0.047"), (19_600, "20 19.6 0.068"))
  open = Apertures { back: micrometers * micrometer }
  expect fitted(lens(26, 20), lens(-26, 20), 150, open) == wanted
}
