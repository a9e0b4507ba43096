// Which rows get the warning that a curved surface was dropped.
import json
import ../catalog { Catalog }
import ../catalog_file
import ../samples { warnings_for }
import ./designs { record }
import ./generated_rows { Distance, Row, Rows, completed }
import ./workshop { restacked }

// The rows of a design that's never withheld, which goes on in air behind its last lens.
fn spread_out(rows: [Row], images: [Row]) -> List<Row> {
  (completed(rows) + images.map(row => Row { ..row, medium: :air })).map(row => Row {
    ..row,
    distance: :long,
    width_allowance: :blank,
  })
}

test "each curve of a design is either in its parts or warned of, and never both" (
  rows: Rows,
  images: Rows,
) {
  all_rows = spread_out(rows, images)
  texts = all_rows.map(row => row.text())
  var parts = Catalog()
  record(edit parts, "", texts)
  built = restacked(json.parse(catalog_file.encode(parts)).root(), 0)

  // The rows are evenly spaced, and the first with glass is at 0.
  first = all_rows.find_where(row => row.medium != :air) else panic("it has glass")
  var wanted = List<Text>()
  for i, row in all_rows {
    position = F64(i - first) * Distance.long.value
    is_made = built.any(
      cap => (cap.position - position).abs() < 0.001 and cap.radius == row.signed_radius()
    )
    if row.radius != :flat and not is_made { wanted.push("line {i + 2}") }
  }

  said = warnings_for(texts.map(row => row[..]))
    .filter(warning => warning.contains("curved surface dropped"))
  expect said.map(warning => "{warning.cut(':').0}") == wanted
}
