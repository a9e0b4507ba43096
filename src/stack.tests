import ./samples { stack_of }
import ./tolerance { Tolerance }

fn ring_lengths(rows: [Str]) -> Text {
  stack_of(rows).rings.map(spacer => length.text(spacer.length)).join(" ")
}

expect ring_lengths(["50,20,4,F2", "-50,20,,"]) == ""

test "each ring makes up for the rounding of those before it" {
  // By itself, each of these rings would be 6.63334 long.
  lens: List<Str> = ["50,20,4,F2", "-50,20,5,"]
  expect ring_lengths([lens, lens, lens, lens, lens].flat_map(rows => rows))
    == "6.633 6.634 6.633 6.633"
}

test "a ring spans the reference surfaces in its gap, and takes on their tolerances" {
  built = stack_of(["0,20,4,F2", "0,20,2,,,,0.01", "0,5,3,,,,0.02", "0,20,4,F2", "0,20,,"])
  expect built.rings.size == 1
  expect built.rings[0].length == 5_000 * micrometer
  expect built.rings[0].length_tolerance
    == Tolerance { upper: 30 * micrometer, lower: -30 * micrometer }
}

test "a design that can't be stacked is refused" {
  expect stack_of(["0,20,-4,F2", "0,20,,"]) fails Problem.intersecting(2, 3, 0)
  expect stack_of([
    "0,20,9,F2", "-11,20,0.001,", "-11,20,4,F2", "-11,20,,",
  ]) fails Problem.no_spacer(3, 4)
}

test "an aperture is only blamed if it leaves no wall" {
  expect stack_of([
    "0,20,9,F2", "-11,20,0.001,,,,,19.998", "-11,20,4,F2", "-11,20,,",
  ]) fails Problem.no_spacer(3, 4)
  expect stack_of([
    "0,20,9,F2", "-11,20,0.001,,,,,19.999", "-11,20,4,F2", "-11,20,,",
  ]) fails Problem.no_wall(3, 4)
}
