import ./length { micrometer, millimeter }
import ./samples { real_surfaces }

fn elements(rows: [Str]) -> List<Element> {
  form(real_surfaces(rows)).map(placed => placed.element)
}

fn only_lens(rows: [Str]) -> Lens { elements(rows)[0].lenses[0] }

test "glass that meets glass is cemented, and air starts a new element" {
  formed = elements(["60,25,4,K7", "-45,25,2.5,SF5", "-130,25,9,", "0,25,3,F2", "0,25,,"])
  expect formed.map(element => element.lenses.map(lens => lens.glass).join("+")) == ["K7+SF5", "F2"]
  expect formed[0].lenses.map(lens => Int(lens.thickness))
    == [4_000 * micrometer, 2_500 * micrometer]

  // The cemented surface is convex on one lens, and concave on the other.
  expect formed[0].first_lens().back.curve.radius == 45 * millimeter
  expect formed[0].last_lens().front.curve.radius == -45 * millimeter
}

// A radius of 13 is 1 deep at a diameter of 10, and 8 deep at 24.
test "the edge thickness follows from the curves" {
  expect only_lens(["13,10,5,F2", "-13,10,,"]).edge_thickness() == 3 * millimeter
  expect only_lens(["-13,10,5,F2", "13,10,,"]).edge_thickness() == 7 * millimeter
  expect only_lens(["13,10,5,F2", "13,10,,"]).edge_thickness() == 5 * millimeter
}

test "the smaller face of a lens has a flat around it" {
  meniscus = only_lens(["13,24,9,F2", "13,10,,"])
  expect meniscus.diameter() == 24 * millimeter
  expect meniscus.edge_thickness() == 2 * millimeter
}

test "a group that's designed backward is the same group, reversed" {
  forward = elements(["60,25,4,K7,0.1,,0.02", "-45,24,2.5,SF5,,+0/-0.1", "0,23,,"])
  backward = elements(["0,23,2.5,SF5", "45,24,4,K7,,+0/-0.1,0.02", "-60,25,,,0.1"])
  expect backward[0] == forward[0].reversed()
  expect backward[0] != forward[0]
}
