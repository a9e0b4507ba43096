import ./length { millimeter }

fn curve(radius: Int, diameter: Int) -> Curve {
  Curve { radius: radius * millimeter, diameter: diameter * millimeter }
}

// These use the right triangles 3, 4, 5 and 5, 12, 13.
expect curve(5, 8).sag(6 * millimeter) == millimeter
expect curve(-13, 24).sag(24 * millimeter) == -8 * millimeter
expect curve(5, 8).sag(0) == 0
expect curve(0, 8).sag(8 * millimeter) == 0

test "a hemisphere is as deep as its radius" {
  expect curve(5, 10).sag(10 * millimeter) == 5 * millimeter
  expect not fits_on_sphere(-5 * millimeter, 10 * millimeter + 1)
}

test "the glass is flat beyond the rim" { expect curve(5, 6).sag(20 * millimeter) == millimeter }

test "the largest curve is still exact" {
  expect curve(1_000_000, 1_000_000).sag(kilometer) == 133_974_596_215_562
}

test "reversing a curve negates its sag" (any_curve: Curve, diameter: Extent) {
  expect any_curve.reversed().sag(diameter) == -any_curve.sag(diameter)
}
