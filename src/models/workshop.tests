// Stacks a list's parts as the workshop would, going by the catalog's JSON alone.
import json
import ../catalog_text { Limits }
import ./geometry { Cap, Tube, turned_around }

pub fn restacked(file: json.Node, assembly: Int) -> List<Cap> { pushed_together(file, assembly).0 }

// Pushes the parts of an assembly together until they touch. It doesn't read their positions.
pub fn pushed_together(file: json.Node, assembly: Int) -> (List<Cap>, List<Tube>) {
  var caps = List<Cap>(), tubes = List<Tube>(), ring_end = 0.0, bore = 0.0, outside = 0.0
  for item in file.at("assemblies").item(assembly).at("items").items() {
    number = item.at("part").text()
    part = part_named(file, number)
    if part.at("kind").text() is "spacer" | "taper" {
      (front_bore, back_bore) = bores_of(part, item.at("reversed").bool())
      bore = back_bore
      outside = part.at("diameter").float()
      edit last = caps[caps.size - 1]
      last.distance_limits = limits_of(part.at("length_tolerance"))
      start = last.position + max(last.depth(front_bore), last.depth(outside))
      ring_end = start + part.at("length").float()
      tubes.push(Tube { outside, front_bore, back_bore, start, end: ring_end })
    } else {
      next = part_caps(file, number, item.at("reversed").bool())
      start = ring_end - min(next[0].depth(bore), next[0].depth(outside))
      expect (item.at("position").float() - start).abs() < 0.000_500_1
      for cap in next { caps.push(Cap { ..cap, position: start + cap.position }) }
    }
  }

  (caps, tubes)
}

// The surfaces of a lens or a group, with the first at 0.
fn part_caps(file: json.Node, number: Str, is_reversed: Bool) -> List<Cap> {
  part = part_named(file, number)
  var caps = List<Cap>()
  if part.at("kind").text() == "lens" {
    thickness = part.at("center_thickness").float()
    caps.push(cap_of(part.at("front"), 1.0, 0.0, part.at("glass").text()))
    caps.push(cap_of(part.at("back"), -1.0, thickness, "AIR"))
    caps[0].distance_limits = limits_of(part.at("center_thickness_tolerance"))
    caps[0].face_limits = (
      limits_of(part.at("front").at("diameter_tolerance")),
      limits_of(part.at("back").at("diameter_tolerance")),
    )
    rim = part.at("diameter").float()
    edge = thickness + caps[1].depth(rim) - caps[0].depth(rim)
    expect (part.at("edge_thickness").float() - edge).abs() < 0.000_500_001
  } else {
    for member in part.at("lenses").items() {
      start = caps.pop()?.position else 0.0
      for cap in part_caps(file, member.at("part").text(), member.at("reversed").bool()) {
        caps.push(Cap { ..cap, position: start + cap.position })
      }
    }
  }

  if is_reversed { turned_around(caps) } else { caps }
}

// A face as a cap, where `direction` is 1 if the light enters the glass there and -1 if it leaves.
fn cap_of(face: json.Node, direction: F64, position: F64, behind: Str) -> Cap {
  size = face.at("radius").opt_float() else 0.0
  radius = direction * if face.at("shape").text() == "concave" { -size } else { size }
  Cap {
    position,
    radius,
    diameter: face.at("diameter").float(),
    behind,
    radius_limits: limits_of(face.at("radius_tolerance")),
  }
}

fn bores_of(part: json.Node, is_reversed: Bool) -> (F64, F64) {
  if part.at("bore").opt_float() is some(bore) { return (bore, bore) }
  (front, back) = (part.at("front_bore").float(), part.at("back_bore").float())
  expect front != back and part.at("number").text().starts_with("T-")
  if is_reversed { (back, front) } else { (front, back) }
}

fn limits_of(tolerance: json.Node) -> Limits? {
  upper = try tolerance.at("upper").opt_float()
  lower = tolerance.at("lower").float()
  (try (upper * 1000.0).round().to_int(), try (lower * 1000.0).round().to_int())
}

pub fn part_named(file: json.Node, number: Str) -> json.Node {
  for part in file.at("parts").items() {
    if part.at("number").text() == number { return part }
  }

  panic("{number} isn't in the catalog")
}

pub fn expect_same(built: [Cap], wanted: [Cap]) {
  expect built.size == wanted.size
  for i, cap in built {
    expect (cap.position - wanted[i].position).abs() < 0.000_500_1
    expect Cap { ..cap, position: wanted[i].position } == wanted[i]
  }
}
