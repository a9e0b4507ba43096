// Lengths are whole picometers. That's the catalog's ninth decimal, and it makes the rounding of a
// curve's depth far too small to matter beside a micrometer.

pub const micrometer = 1_000_000
pub const millimeter = 1_000 * micrometer

// Nothing that a workshop makes comes near a kilometer, and an Int has room for sums of those.
pub const kilometer = 1_000_000 * millimeter

pub type Length = Int where -kilometer <= it <= kilometer
pub type Extent = Int where 0 <= it <= kilometer

// Nine places of a millimeter, so its units are picometers.
pub type Millimeters = Decimal(9)

// Writes a length in millimeters, with no more places than it needs.
pub fn text(length: Int) -> Text { Millimeters.units(length).text().without_trailing_zeros() }

// Rounds to the nearest whole micrometer. A half goes up.
pub fn to_whole_micrometers(length: Int) -> Int {
  require -1_000 * kilometer <= length <= 1_000 * kilometer
  claim result % micrometer == 0
  claim -micrometer / 2 < result - length <= micrometer / 2

  (length + micrometer / 2).floor_div(micrometer) * micrometer
}
