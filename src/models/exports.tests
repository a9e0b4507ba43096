// The noise in a design program's numbers changes nothing in the catalog.
import ../catalog { Catalog }
import ../catalog_file
import ./designs { record }
import ./generated_rows { Row, Rows, completed }

// A number as a design program writes it, with all the noise of its float.
fn exported(number: F64) -> Text { "{(number / 100.0).to_fixed(36)}E+002" }

// The row as it's exported, and then three reference surfaces that step there and back again. The
// steps are in the 18th decimal.
fn Row.exported(self, first_step: u32, second_step: u32) -> List<Text> {
  radius = if @radius is :flat { "1e10" } else { exported(@signed_radius()) }
  tolerances = [@radius_allowance, @width_allowance, @distance_allowance].map(allowance => {
    (upper, lower) = allowance.limits else return ""
    "{exported(F64(upper) / 1000.0)}/{exported(F64(lower) / 1000.0)}"
  })

  steps: List<Int> = [first_step, second_step, -(Int(first_step) + second_step)]
  [
    "{radius},{exported(@width.value)},{exported(@distance.value)},{@medium.name},{tolerances.join(",")}",
  ] + steps.map(step => "-1E+018,1e10,{step}e-18,{@medium.name}")
}

// The catalog that these rows make, or none if they're withheld.
fn catalog_of(rows: [Text]) -> Text? {
  var parts = Catalog()
  record(edit parts, "", rows) catch _ { return none }
  catalog_file.encode(parts)
}

test "an export gets the catalog of the design as it was typed" (
  rows: Rows,
  first_step: u32,
  second_step: u32,
) {
  all_rows = completed(rows)
  expect catalog_of(all_rows.flat_map(row => row.exported(first_step, second_step)))
    == catalog_of(all_rows.map(row => row.text()))
}
