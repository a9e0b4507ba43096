// Which lenses and rings get the warning about a lower limit.
import json
import ../catalog { Catalog }
import ../catalog_file
import ../samples { warnings_for }
import ./designs { caps_of, record, rows_of }
import ./generated_rows { Row, Rows, completed, designed }
import ./geometry { collides }
import ./workshop { part_named }

// The edge thickness or the length that the catalog gives for each of these lenses and rings.
fn outer_sizes(file: json.Node, references: json.Node) -> List<F64> {
  var sizes = List<F64>()
  for reference in references.items() {
    part = part_named(file, reference.at("part").text())
    match part.at("kind").text() {
      "lens" => sizes.push(part.at("edge_thickness").float())
      "spacer" => sizes.push(part.at("length").float())
      else => {
        members = outer_sizes(file, part.at("lenses"))
        sizes.append(if reference.at("reversed").bool() { members.reversed() } else { members })
      }
    }
  }

  sizes
}

// A lower limit that takes away the size on the axis or the outer one, and leaves a few
// micrometers.
data Cut { is_on_axis: Bool, left: Leftover }
type Leftover = Int where -1 <= it <= 1
type Cuts = List<Cut?> where it.size > 0

test "each lens or ring is warned of once, if its lower limit leaves nothing" (
  rows: Rows,
  cuts: Cuts,
) {
  var design = designed(completed(rows).map(row => Row { ..row, width_allowance: :blank }))
  caps = caps_of(design)
  if collides(caps) { return }
  var parts = Catalog()
  record(edit parts, "nominal", rows_of(design))
  file = json.parse(catalog_file.encode(parts))
  outer = outer_sizes(file.root(), file.root().at("assemblies").item(0).at("items"))

  var wanted = List<Text>()
  for i, outer_size in outer {
    design[i].cap.distance_limits = none
    cut = cuts[i % cuts.size] else continue
    on_axis = caps[i + 1].position - caps[i].position
    size = if cut.is_on_axis { on_axis } else { outer_size }
    lower = cut.left - ((size * 1000.0).round().to_int() else panic("it's small"))
    design[i].cap.distance_limits = (1, lower)
    sizes = if caps[i].behind == "AIR" {
      [("length", outer_size), ("air gap", on_axis)]
    } else {
      [("center", on_axis), ("edge", outer_size)]
    }

    lost = sizes.filter(((_, nominal)) => nominal + F64(lower) / 1000.0 < 0.000_000_01)
    if not lost.is_empty() {
      wanted.push("line {i + 2}: {lost.map(((name, _)) => name).join(", ")}")
    }
  }

  said = warnings_for(rows_of(design).map(row => row[..]))
    .filter(warning => warning.contains("lower limit"))
    .map(warning => {
      named = ["center", "edge", "length", "air gap"].filter(name => warning.contains(name))
      "{warning.cut(':').0}: {named.join(", ")}"
    })

  expect said == wanted
}
