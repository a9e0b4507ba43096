import ./samples { stack_of }
import ./tolerance { Tolerance }

fn ring_lengths(rows: [Str]) -> Text {
  stack_of(rows).rings.map(ring => length.text(ring.length)).join(" ")
}

expect ring_lengths(["50,20,4,F2", "-50,20,,"]) == ""

test "each ring makes up for the rounding of those before it" {
  // By itself, each of these rings would be 6.63334 long.
  lens: List<Str> = ["50,20,4,F2", "-50,20,5,"]
  expect ring_lengths([lens, lens, lens, lens, lens].flat_map(rows => rows))
    == "6.633 6.634 6.633 6.633"
}

test "a ring spans the reference surfaces in its gap, and takes on their tolerances" {
  built = stack_of(["0,20,4,F2", "0,20,2,,,,0.01", "0,5,3,,,,0.02", "0,20,4,F2", "0,20,,"])
  expect built.rings.size == 1
  expect built.rings[0].length == 5_000 * micrometer
  expect built.rings[0].length_tolerance
    == Tolerance { upper: 30 * micrometer, lower: -30 * micrometer }
}

test "a design that can't be stacked is refused" {
  expect stack_of(["0,20,-4,F2", "0,20,,"]) fails Problem.intersecting(2, 3, 0)
  expect stack_of(["0,20,9,F2", "-11,20,0.001,", "-11,20,4,F2", "-11,20,,"]) fails Problem.no_ring(
    3,
    4,
  )
}

test "an aperture is only blamed if it leaves no wall" {
  expect stack_of([
    "0,20,9,F2", "-11,20,0.001,,,,,19.998", "-11,20,4,F2", "-11,20,,",
  ]) fails Problem.no_ring(3, 4)
  expect stack_of([
    "0,20,9,F2", "-11,20,0.001,,,,,19.999", "-11,20,4,F2", "-11,20,,",
  ]) fails Problem.no_wall(3, 4)
}

// Each ring's diameter and bores.
fn ring_widths(rows: [Str]) -> Text {
  stack_of(rows).rings
    .flat_map(
      ring => [ring.diameter, ring.front_bore, ring.back_bore].map(size => length.text(size))
    )
    .join(" ")
}

test "a wide ring goes by the diameter of each lens that it touches, and not of its face or group" {
  expect ring_widths(["0,30,4,F2", "0,20,5,,,,,19.5", "0,10,4,F2", "0,20,4,K7", "0,50,,"])
    == "30 27 18"
}

test "a wide ring needs a wall at each end" {
  expect ring_widths(["0,30,4,F2", "0,30,5,,,,,29.998", "0,20,4,F2,,,,19.998", "0,20,,"])
    == "30 29.998 19.998"
  (wide, narrow) = each(("29.999", "19.998"), ("29.998", "19.999"))
  expect stack_of([
    "0,30,4,F2",
    "0,30,5,,,,,{wide}",
    "0,20,4,F2,,,,{narrow}",
    "0,20,,",
  ]) fails Problem.no_wall(3, 4)
}

// Between these nested faces, the wide ring has no length.
test "a wide ring's walls are never halved" {
  expect ring_widths(["0,24,9,F2", "-13,24,0.5,", "-13,24,4,F2,,,,23", "0,25,,"]).starts_with("24 ")
}

// A radius of 13 is 8 deep at a diameter of 24, so the hollow's rim is level with a gap of 6.
test "a wide ring has to miss a lens beyond the narrow one by a micrometer, on either side" {
  (gap, wanted) = each(("6.001", "24 9 21.6"), ("6.000999999", "10 9.6 9.6"), ("5", "10 9.6 9.6"))
  expect ring_widths([
    "0,24,3,F2",
    "13,24,{gap},",
    "0,10,2,F2",
    "0,10,20,",
    "0,24,3,F2,,,,9.6",
    "0,24,,",
  ]) == "10 9 9 {wanted}"
  expect ring_widths([
    "0,24,3,F2",
    "0,24,20,,,,,9.6",
    "0,10,2,F2",
    "0,10,{gap},",
    "-13,24,3,F2",
    "0,24,,",
  ]) == "{wanted.replace("9 21.6", "21.6 9")} 10 9 9"
}

test "a hollow lens may surround a wide ring" {
  expect ring_widths(["0,24,3,F2", "13,24,1,", "0,8,1,F2", "0,8,20,", "0,10,3,F2,,,,8", "0,10,,"])
    == "8 7.2 7.2 10 7.2 9"
}
