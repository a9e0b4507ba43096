// Reads a design as its designer wrote it: a CSV file with a row for each surface.
import csv
import unicode
import ./glass { Glass }
import ./length { Extent }
import ./precise { Precise }
import ./problem { Problem }
import ./tolerance { PreciseTolerance, Tolerance }

pub type Material = air | glass(Glass)

// An infinite aperture isn't the same as a blank one, since only a reference surface may have it.
pub type Aperture = blank | infinite | finite(Extent)

// A distance and its tolerance have all of their decimals, since it may be only a piece of a
// thickness or an air gap. So does a radius, since a tiny one isn't a flat.
pub data Surface {
  line: Int,
  radius: Precise,     // This is 0 for a flat.
  diameter: Extent?,   // A reference surface doesn't need one.
  distance: Precise?,  // Nor does a surface outside the lenses, such as an object at infinity.
  material: Material,  // What's behind the surface.
  radius_tolerance: Tolerance? = none,
  diameter_tolerance: Tolerance? = none,
  distance_tolerance: PreciseTolerance? = none,
  aperture: Aperture = :blank,
}

table Column   | is_required: Bool {
  radius       | true
  diameter     | true
  distance     | true
  material     | true
  radius_tol   | false
  diameter_tol | false
  distance_tol | false
  aperture     | false
  surface      | false  // This and the note are for people, and aren't read.
  note         | false
}

const number_limits = "millimeters up to 1000000 with at most 40 decimals"

pub fn parse(contents: [u8]) -> List<Surface> {
  text = contents.utf8() else fail Problem.not_text
  if find_line_break(text) is some(line) { fail Problem.line_break(line) }
  read_rows(text) catch csv.ParseError(e) { fail Problem.bad_csv(e.line, "{e.kind.message()}") }
}

// Returns the first line of the first row that has a line break in a cell. CSV allows that, but a
// stray quote, such as a ditto mark, would then hide every row up to the next one.
fn find_line_break(text: Str) -> Int? {
  var reader = csv.reader(text, ',')
  loop {
    // A mistake on a later line than its row's first comes after a break. `read_rows` reports
    // others.
    has_row = reader.next() catch e {
      return if e.line > reader.line { reader.line } else { none }
    }

    if not has_row { return none }
    if reader.row.any(cell => cell.has('\n') or cell.has('\r')) { return reader.line }
  }
}

fn read_rows(text: Str) -> List<Surface> {
  var reader = csv.named_reader(text, ','), surfaces = List<Surface>()
  reader.rename_columns(name => unicode.trim(name).lower_ascii())
  check_columns(reader.names)
  while reader.next() {
    // A spreadsheet writes an empty row as a line of commas.
    if not reader.row.all(cell => cell.is_blank()) { surfaces.push(read_surface(reader)) }
  }

  surfaces
}

fn check_columns(names: [Text]) {
  for column in Column.all {
    if column.is_required and not names.has(column.name) {
      fail Problem.missing_column(column.name)
    }
  }

  // Skipping a column could lose a tolerance, and so give two different lenses one number.
  for name in names {
    if Column.from_name(name) is none { fail Problem.unknown_column(name) }
  }
}

fn read_surface(row: csv.Reader) -> Surface {
  Surface {
    line: row.line,
    radius: read_length(row, :radius) else precise.zero,
    diameter: read_extent(row, :diameter),
    distance: read_length(row, :distance),
    material: read_material(row),
    radius_tolerance: read_tolerance(row, :radius_tol)?.kept(),
    diameter_tolerance: read_tolerance(row, :diameter_tol)?.kept(),
    distance_tolerance: read_tolerance(row, :distance_tol),
    aperture: read_aperture(row),
  }
}

// An optional column that the file leaves out is blank in every row.
fn cell(row: csv.Reader, column: Column) -> Str { unicode.trim(row.get(column.name) else "") }

fn bad_cell(row: csv.Reader, column: Column, expected: Str) -> Problem {
  :bad_cell(row.line, column.name, expected)
}

// Returns none for infinity, or for a length that's left blank. A radius can't be left blank, since
// a forgotten one would make a flat.
fn read_length(row: csv.Reader, column: Column) -> Precise? {
  text = cell(row, column).lower_ascii()
  if text.trim_prefix("-") is "inf" | "infinity" { return none }
  if text.is_empty() and column is not :radius { return none }
  if precise.parse(text) is some(number) { return number }
  if precise.means_infinity(text) { return none }
  fail bad_cell(row, column, "inf, a size of 1e10 or more for inf, or {number_limits}")
}

// Reads a length that can't be negative: a diameter or an aperture.
fn read_extent(row: csv.Reader, column: Column) -> Extent? {
  Extent.of(try read_length(row, column)?.kept()) else fail bad_cell(row, column, "positive")
}

fn read_aperture(row: csv.Reader) -> Aperture {
  if cell(row, :aperture).is_empty() { return :blank }
  if read_extent(row, :aperture) is some(open) { :finite(open) } else { :infinite }
}

fn read_material(row: csv.Reader) -> Material {
  name = glass.spelling(cell(row, :material))
  match name {
    _ if glass.means_air(name) => :air
    "MIRROR" => fail Problem.mirror(row.line)
    "N/A" | "NONE" | "OIL" | "CEMENT" =>
      fail bad_cell(row, :material, "a glass, or blank for air, and not {name}")
    _ if is_index(name) =>
      fail bad_cell(row, :material, "a glass, or blank for air, and not an index")
    _ if is_legible(name) => :glass(name)
    else => fail bad_cell(
      row,
      :material,
      "blank, or a name with a letter or digit and no invisible characters",
    )
  }
}

// A number under 10, which may have a comma for its point.
fn is_index(name: Str) -> Bool { precise.is_under_ten(name.replace(",", ".")) }

// A dash may have been meant as air, and a name with a hidden character looks like another.
fn is_legible(name: Str) -> Bool {
  name.chars.any(c => unicode.is_letter(c) or unicode.is_digit(c))
    and name.chars.all(c => unicode.is_printable(c) and not unicode.is_default_ignorable(c))
}

fn read_tolerance(row: csv.Reader, column: Column) -> PreciseTolerance? {
  text = cell(row, column)
  if text.is_empty() { return none }
  tolerance.parse(text)
    else fail bad_cell(row, column, "written like 0.05 or +0/-0.05, in {number_limits}")
}
