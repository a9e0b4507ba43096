// The table that's printed for each design's assembly list.
import unicode
import ./assembly { Item }
import ./curve { Curve }
import ./length
import ./lens { Lens }
import ./register { Register, Use }
import ./ring { Ring }

pub fn assembly(known: Register, items: [Item]) -> Text {
  var rows = List<List<Text>>()
  for item in items {
    position = item.position.map(at => length.text(at)) else ""
    number = label(known, item.use)
    match known.get(item.use) {
      :optic(optic) if optic.lenses.size == 1 =>
        rows.push([position, number, describe_lens(optic.first_lens())])
      :optic(optic) => {
        rows.push([position, number, "cemented group"])
        for member in optic.lenses {
          rows.push(["", "  {label(known, known.find_member(member))}", describe_lens(member)])
        }
      }
      :ring(ring) => rows.push([position, number, describe_ring(ring)])
    }
  }

  header: List<Text> = ["position", "part", "description"]
  unicode.format_table([header] + rows, [:right])
}

fn label(known: Register, use: Use) -> Text {
  known.number(use.index) + if use.is_reversed { " reversed" } else { "" }
}

// The faces are in the order that the light meets them.
fn describe_lens(single: Lens) -> Text {
  "{single.glass}, {describe_face(single.front.curve)} / {describe_face(single.back.curve)}"
    + ", diameter {length.text(single.diameter())}"
    + ", center {length.text(single.thickness)}, edge {length.text(single.listed_edge_thickness())}"
}

fn describe_face(face: Curve) -> Text {
  if face.radius == 0 { return "flat" }
  "{if face.radius > 0 { "convex" } else { "concave" }} {length.text(face.radius.abs())}"
}

// A taper's bores are in the order that the light meets them.
fn describe_ring(ring: Ring) -> Text {
  (kind, bores) = if ring.is_tapered() {
    ("tapered", "{length.text(ring.front_bore)} / {length.text(ring.back_bore)}")
  } else {
    ("spacer", length.text(ring.front_bore))
  }

  "{kind} ring, diameter {length.text(ring.diameter)}, bore {bores}"
    + ", length {length.text(ring.length)}"
}
