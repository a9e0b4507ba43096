import random
import ./length { micrometer, millimeter }

// The length is in micrometers, and the rest are in millimeters.
fn is_clear(radius: Int, diameter: Int, mouth: Int, throat: Int, length: Int) -> Bool {
  Cone {
    mouth: mouth * millimeter,
    throat: throat * millimeter,
    length: length * micrometer,
  }.clears(Curve { radius: radius * millimeter, diameter: diameter * millimeter })
}

// A radius of 25 is 5 deep at a diameter of 30, where its slope is 3 in 4. It's 1 deep at 14.
test "a wall that rests on the sphere has to be as steep as the sphere is there" {
  expect is_clear(25, 40, 30, 14, 6_000)
  expect not is_clear(25, 40, 30, 14, 5_999)
}

// It's 18 deep at a rim of 48, and its tangent at 40, with a slope of 4 in 3, meets the flat at 52.
test "a wall that rests on the flat has to miss the sphere where they're parallel" {
  expect is_clear(25, 48, 52, 4, 32_001)
  expect not is_clear(25, 48, 52, 4, 31_999)
}

test "a shallow wall that rests on the flat has to miss the sphere at its throat" {
  expect is_clear(25, 30, 90, 14, 4_001)
  expect not is_clear(25, 30, 90, 14, 3_999)
}

expect is_clear(25, 30, 90, 30, 1)  // The whole sphere is inside the throat.

test "the largest sizes don't overflow" {
  expect is_clear(1_000_000, 1_000_000, 1_000_000, 0, 1_000_000_000)
  expect not is_clear(500_000, 1_000_000, 1_000_000, 0, 1_000_000_000)
}

test "a wall is clear unless a walk along it meets the glass" (seed: u32) {
  var rng = random.new(seed)
  radius = 10 + rng.below(30)
  diameter = 1 + rng.below(2 * radius)
  throat = rng.below(diameter + 2)
  mouth = throat + 1 + rng.below(40)
  length = 1 + rng.below(20_000)

  // The steps are shortest near the mouth, where a wall may only just dip into the glass.
  var least = F64.infinity()
  for step in 1..=2_000 {
    part = (F64(step) / 2_000.0).powi(2)
    at = F64(mouth) - part * F64(mouth - throat)
    bulge = height(radius, diameter, at) - height(radius, diameter, F64(mouth))
    least = min(least, part * F64(length) / 1000.0 - bulge)
  }

  if least.abs() > 1e-12 {
    expect is_clear(radius, diameter, mouth, throat, length) == (least > 0.0)
  }
}

// How far the face is from the sphere's center along the axis, in millimeters.
fn height(radius: Int, diameter: Int, at: F64) -> F64 {
  (F64(radius * radius) - (min(at, F64(diameter)) / 2.0).powi(2)).sqrt()
}
