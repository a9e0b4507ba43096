import ./length { micrometer }
import ./samples { real_surfaces }

fn lines_and_positions(rows: [Str]) -> Text {
  real_surfaces(rows).map(real => "{real.line}@{length.text(real.position)}").join(" ")
}

test "the object, the stop and the image are dropped, and their distances are kept" {
  expect lines_and_positions([
    "inf,,inf,",
    "50,20,4,F2",
    "-50,20,3,",
    "inf,8,2.5,",
    "50,20,4,F2",
    "inf,20,90,",
    "inf,,,",
  ]) == "3@0 4@4 6@9.5 7@13.5"
}

test "a reference surface inside the glass doesn't split the lens" {
  expect lines_and_positions(["50,20,1,F2", "3,99,3,f2", "-50,20,,"]) == "2@0 4@4"
}

test "a reference surface may be out of order" {
  expect lines_and_positions(["0,9,4,F2", "0,9,-30,", "0,,32,", "0,9,4,F2", "0,9,,"])
    == "2@0 3@4 5@6 6@10"
}

test "a split distance is added up before it's kept" {
  third = "0.33333333333333331"
  expect lines_and_positions(["0,9,{third},F2", "0,,{third},F2", "0,,{third},F2", "0,9,,"])
    == "2@0 5@1"
  expect lines_and_positions(["0,9,1.0000000004{"9".repeat(30)},F2", "0,,1e-40,F2", "0,9,,"])
    == "2@0 4@1.000000001"
  expect lines_and_positions(["0,9,-1.0000000005,F2", "0,,4.000000001,F2", "0,9,,"])
    == "2@0 4@3.000000001"
}

test "a position is the sum of the thicknesses and air gaps that are kept" {
  expect lines_and_positions([
    "0,9,1.0000000004,F2", "0,9,1.0000000004,", "0,9,1.0000000004,F2", "0,9,,",
  ]) == "2@0 3@1 4@2 5@3"
}

test "a gap's pieces may add up to over a kilometer, so long as no position is that far" {
  expect lines_and_positions([
    "0,9,9e5,F2", "0,9,-1e6,", "0,,-8e5,", "0,,1e6,", "0,,800001,", "0,9,1,F2", "0,9,,",
  ]) == "2@0 3@900000 7@900001 8@900002"
}

test "the tolerances of a split distance add up" {
  found = real_surfaces(["0,9,1,F2,,,0.01", "0,,1,F2", "0,,1,F2,,,+0/-0.02", "0,9,,"])
  expect found[1].approach_tolerance
    == Tolerance { upper: 10 * micrometer, lower: -30 * micrometer }
}

test "the tolerances of a split distance are added up before they're kept" {
  third = "0.033333333333333333"
  found = real_surfaces(["0,9,1,F2,,,{third}", "0,,1,F2,,,{third}", "0,,1,F2,,,{third}", "0,9,,"])
  expect found[1].approach_tolerance
    == Tolerance { upper: 100 * micrometer, lower: -100 * micrometer }
}

test "a design that can't be made is refused" {
  expect real_surfaces([]) fails Problem.no_lenses
  expect real_surfaces(["50,20,4,air"]) fails Problem.no_lenses
  expect real_surfaces(["50,20,4,F2", "0,20,,F2"]) fails Problem.ends_in_glass(2)
  expect real_surfaces(["50,20,inf,F2", "0,20,,"]) fails Problem.no_distance(2)
  expect real_surfaces([
    "50,20,4,F2",
    each("0,,,", "0,0,,", "0,4e-10,,", "0,1e10,,"),
  ]) fails Problem.no_diameter(3)
  expect real_surfaces(["-9.999,20,4,F2", "0,20,,"]) fails Problem.wider_than_sphere(2)
  expect real_surfaces(["0,9,1e6,F2", "0,9,1,SF2", "0,9,,"]) fails Problem.too_long(3)
  expect real_surfaces(["0,9,1,F2,,,1e6", "0,,1,F2,,,1", "0,9,,"]) fails Problem.too_long(3)
}

fn apertures(rows: [Str]) -> Text {
  real_surfaces(rows).map(real => real.aperture.map(open => length.text(open)) else "-").join(" ")
}

test "an aperture may be anything above 0, up to its own row's diameter" {
  expect apertures(["0,25,4,F2,,,,25", "0,20,2,K7,,,,0.000000001", "0,20,,,,,, "])
    == "25 0.000000001 -"
}

test "any other aperture on a real surface withholds the design" {
  aperture = each("0", "-1", "20.000000001", "25", "inf", "-Infinity", "1e10", "4e-10", "wide")
  behind = each("", "K7")
  expect real_surfaces([
    "0,25,4,F2",
    "0,20,2,{behind},,,,{aperture}",
    "0,20,,",
  ]) fails Problem.bad_cell(3, "aperture", _)
}

test "a reference surface's aperture is read like its diameter, and passes to no face" {
  expect apertures(["0,9,1,F2", "0,5,1,F2,,,,{each("0", "40", "inf", "1e10")}", "0,9,,"]) == "- -"
  expect real_surfaces([
    "0,9,1,F2",
    "0,5,1,F2,,,,{each("-1", "1e9", "wide")}",
    "0,9,,",
  ]) fails Problem.bad_cell(3, "aperture", _)
}

type TinyExponent = Int where -40 <= it <= -10

test "a real surface is flat only if its radius is written as 0, and a reference surface may be tiny" (
  digit: u8,
  exponent: TinyExponent,
) {
  radius = "{each("", "-")}{digit % 5}e{exponent}"
  var rows: List<Text> = ["0,20,5,F2", "0,20,1,K7", "0,,4,K7", "0,20,9,", "0,,,"]
  flats = real_surfaces(rows.map(row => row[..]))
  (at, is_reference) = each((0, false), (1, false), (2, true), (3, false), (4, true))
  rows[at] = radius + rows[at][1..]
  changed = rows.map(row => row[..])
  if digit % 5 == 0 or is_reference {
    expect real_surfaces(changed) == flats
  } else {
    expect real_surfaces(changed) fails Problem.bad_cell(line, "radius", _) and line == at + 2
  }
}

test "a true 0 is flat, however it's written" {
  zero = each("0", "-0", "+.0", "0e-99", "0E+999", "0.{"0".repeat(99)}")
  expect real_surfaces(["{zero},20,5,F2", "0,20,,"])[0].curve.radius == 0
}

test "no small radius is taken for a flat, on either side of the least that's kept" {
  radius =
    each("", "-") + each("1e-400", "1e-41", "1e-40", "4.{"9".repeat(30)}e-10", "5e-10", "1e-9")
  _ = real_surfaces(["0,20,5,F2", "{radius},20,,"]) catch problem {
    expect problem.message().starts_with("line 3: ") and problem.message().contains("radius")
    return
  }

  panic("it was accepted")
}
