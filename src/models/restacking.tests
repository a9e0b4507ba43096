// A design's parts restack to its surfaces and tolerances, whichever way round it's written.
import json
import ../catalog { Catalog }
import ../catalog_file
import ../problem { Problem }
import ./designs { Allowance, caps_of, record, rim_limits, rows_of, written_backward }
import ./generated_rows { Row, Rows, Width, completed, designed }
import ./geometry { Cap, collides }
import ./workshop { expect_same, restacked }

fn check_design(rows: [Row]) {
  design = designed(rows)
  var parts = Catalog()
  forward = rows.map(row => row.text())
  if collides(caps_of(design)) {
    expect record(edit parts, "forward", forward) fails Problem.intersecting(..)
    return
  }

  if any i in 1..design.size { rim_limits(design[i - 1], design[i]).size > 1 } {
    expect record(edit parts, "forward", forward) fails Problem.rim_conflict(..)
    return
  }

  record(edit parts, "forward", forward)
  optics = parts.register.parts.count(part => part is :optic(_))

  // A second run adds the same design, written backward, which needs no new glass.
  parts = catalog_file.decode(catalog_file.encode(parts))
  backward = written_backward(design)
  record(edit parts, "backward", rows_of(backward))
  expect parts.register.parts.count(part => part is :optic(_)) == optics

  file = json.parse(catalog_file.encode(parts))
  expect_same(restacked(file.root(), 0), caps_of(design))
  expect_same(restacked(file.root(), 1), caps_of(backward))
}

test "a design restacks as designed, unless its glass or its tolerances collide" (rows: Rows) {
  check_design(completed(rows))
}

test "rounding doesn't add up along 60 lenses" {
  front = Row { radius: :loose, is_negative: false, width: :wide, distance: :odd, medium: :flint }
  back = Row { ..front, is_negative: true, distance: :medium, medium: :air }
  rows = List.filled_by(120, i => if i % 2 == 0 { front } else { back })
  expect not collides(caps_of(designed(rows)))
  check_design(rows)
}

// Every face that can be made from one curve and the tolerances.
fn faces() -> List<Row> {
  face = Row { radius: :loose, is_negative: false, width: :wide, distance: :long, medium: :crown }
  Allowance.all.flat_map(radius_allowance => Allowance.all.map(width_allowance => Row {
    ..face,
    radius_allowance,
    width_allowance,
  }))
}

test "lenses that differ only in their tolerances share a number only with their own reverse" {
  // Each face has 4 tolerances of its radius, and each lens has 4 of its thickness. Like faces make
  // 10 pairs, with 4 tolerances of the rim. Faces that differ in size have 4 each.
  (width, count) = each((Width.wide, 10 * 4 * 4), (Width.medium, 16 * 16 * 4))
  var parts = Catalog(), wanted = List<List<Cap>>()
  for front in faces() {
    for back in faces() {
      for distance_allowance in Allowance.all {
        rows = [
          Row { ..front, distance_allowance },
          Row { ..back, is_negative: true, width, medium: :air },
        ]
        design = designed(rows)
        if rim_limits(design[0], design[1]).size > 1 {
          expect record(edit parts, "", rows.map(row => row.text())) fails Problem.rim_conflict(
            2,
            3,
          )
          continue
        }

        record(edit parts, "{wanted.size}", rows.map(row => row.text()))
        wanted.push(caps_of(design))
      }
    }
  }

  file = json.parse(catalog_file.encode(parts))
  expect file.root().at("parts").items().count() == count
  for index, caps in wanted { expect_same(restacked(file.root(), index), caps) }
}
