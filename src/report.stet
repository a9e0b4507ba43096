// What the person who runs the command is shown of a design.
import unicode
import ./assembly { Item }
import ./curve { Curve }
import ./design { Surface }
import ./length
import ./lens { Lens }
import ./register { Register, Use }
import ./ring { Ring }
import ./stack { Stack }
import ./tolerance { Tolerance }

pub fn assembly(known: Register, items: [Item]) -> Text {
  var rows = List<List<Text>>()
  for item in items {
    position = item.position.map(at => length.text(at)) else ""
    number = label(known, item.use)
    match known.get(item.use) {
      :optic(optic) if optic.lenses.size == 1 =>
        rows.push([position, number, describe_lens(optic.first_lens())])
      :optic(optic) => {
        rows.push([position, number, "cemented group"])
        for member in optic.lenses {
          rows.push(["", "  {label(known, known.find_member(member))}", describe_lens(member)])
        }
      }
      :ring(ring) => rows.push([position, number, describe_ring(ring)])
    }
  }

  header: List<Text> = ["position", "part", "description"]
  unicode.format_table([header] + rows, [:right])
}

// What the designer should look at in a design that was accepted, and was built from these rows.
pub fn cautions(rows: [Surface], design: Stack) -> List<Text> {
  claim warns_of_lost_curves(result, rows, design)

  dropped_cautions(rows, design)
    + stop_cautions(rows, design)
    + light_cautions(design)
    + limit_cautions(design)
}

// No curved surface is left out of the parts without a warning.
spec fn warns_of_lost_curves(said: [Text], rows: [Surface], design: Stack) -> Bool {
  every index, row in rows {
    row.radius.kept() == 0
      or design.surfaces.any(real => real.index == index)
      or said.has(dropped_caution(row.line))
  }
}

// A curve on a reference surface may be all that's left of a lens with a wrong material cell.
fn dropped_cautions(rows: [Surface], design: Stack) -> List<Text> {
  claim warns_of_lost_curves(result, rows, design)

  made = Set.of(design.surfaces.map(real => real.index))
  var found = List<Text>()
  for index, row in rows {
    if row.radius.kept() != 0 and not made.has(index) { found.push(dropped_caution(row.line)) }
  }

  found
}

fn dropped_caution(line: Int) -> Text {
  "line {line}: curved surface dropped, since it has the same material on both sides"
}

// One for each reference surface whose aperture is wider than the ring in its air gap.
fn stop_cautions(rows: [Surface], design: Stack) -> List<Text> {
  var found = List<Text>()
  for index, ring in design.rings {
    behind = design.elements[index + 1].first
    bore = min(ring.front_bore, ring.back_bore)
    for row in rows[design.surfaces[behind - 1].index + 1..design.surfaces[behind].index] {
      if row.aperture is some(open) and open > bore {
        found.push(
          "line {row.line}: a ring of bore {length.text(bore)} may cover some of this aperture"
        )
      }
    }
  }

  found
}

fn light_cautions(design: Stack) -> List<Text> {
  var found = List<Text>()
  for index, ring in design.rings {
    behind = design.elements[index + 1].first
    for surface in design.surfaces[behind - 1..behind + 1] {
      if surface.aperture is none and ring.is_inside(surface.curve) {
        found.push(
          "line {surface.line}: a ring of diameter {length.text(ring.diameter)} rests well inside "
            + "this surface, and may block light"
        )
      }
    }
  }

  found
}

// One for each lens or ring of which its lower limit leaves nothing, from front to back.
fn limit_cautions(design: Stack) -> List<Text> {
  var found = List<Text?>()
  for index, placed in design.elements {
    for k, single in placed.element.lenses {
      line = design.surfaces[placed.first + k].line
      sizes = [("center", Int(single.thickness)), ("edge", single.listed_edge_thickness())]
      found.push(limit_caution(line, "lens", sizes, single.thickness_tolerance))
    }

    ring = design.rings.get(index) else break
    behind = design.elements[index + 1].first
    (front, back) = (design.surfaces[behind - 1], design.surfaces[behind])
    sizes = [("length", Int(ring.length)), ("air gap", back.position - front.position)]
    found.push(limit_caution(front.line, "ring", sizes, ring.length_tolerance))
  }

  found.filter_map(caution => caution)
}

fn limit_caution(line: Int, kind: Str, sizes: [(Str, Int)], tolerance: Tolerance?) -> Text? {
  lower = (try tolerance).lower
  lost = sizes
    .filter(((_, size)) => size + lower <= 0)
    .map(((name, size)) => "{name} ({length.text(size)})")
  if lost.is_empty() { return none }
  "line {line}: the lower limit of {length.text(lower)} leaves nothing of the {kind}'s {lost.join(" or ")}"
}

fn label(known: Register, use: Use) -> Text {
  known.number(use.index) + if use.is_reversed { " reversed" } else { "" }
}

// The faces are in the order that the light meets them.
fn describe_lens(single: Lens) -> Text {
  "{single.glass}, {describe_face(single.front.curve)} / {describe_face(single.back.curve)}"
    + ", diameter {length.text(single.diameter())}"
    + ", center {length.text(single.thickness)}, edge {length.text(single.listed_edge_thickness())}"
}

fn describe_face(face: Curve) -> Text {
  if face.radius == 0 { return "flat" }
  "{if face.radius > 0 { "convex" } else { "concave" }} {length.text(face.radius.abs())}"
}

// A taper's bores are in the order that the light meets them.
fn describe_ring(ring: Ring) -> Text {
  (kind, bores) = if ring.is_tapered() {
    ("tapered", "{length.text(ring.front_bore)} / {length.text(ring.back_bore)}")
  } else {
    ("spacer", length.text(ring.front_bore))
  }

  "{kind} ring, diameter {length.text(ring.diameter)}, bore {bores}"
    + ", length {length.text(ring.length)}"
}
