// How far a dimension may be from its nominal size.
import ./length { Length }
import ./precise

pub data Tolerance { upper: Length, lower: Length } where lower <= upper

// Reads an even tolerance, such as 0.05 or ±0.05, or both limits, such as +0/-0.05.
pub fn parse(text: Str) -> Tolerance? {
  (first, second) = text.cut('/')
  if second is some(lower_text) {
    upper = try precise.parse(first.trim())?.kept()
    lower = try precise.parse(lower_text.trim())?.kept()

    // A positive lower limit needs its sign, since 0.1/0.05 could mean +0.05 or -0.05.
    if lower > 0 and not lower_text.trim().starts_with("+") { return none }
    return if lower <= upper { Tolerance { upper, lower } } else { none }
  }

  // A lone +0.05 may have been meant as +0.05/-0.
  size_text = first.trim_prefix("±")
  if size_text.starts_with("+") or size_text.starts_with("-") { return none }
  size = try precise.parse(size_text)?.kept()
  Tolerance { upper: size, lower: -size }
}

// The worst case of two distances end to end. Returns none if that's out of range.
pub fn Tolerance.plus(self, other: Tolerance) -> Tolerance? {
  Tolerance {
    upper: try Length.of(@upper + other.upper),
    lower: try Length.of(@lower + other.lower),
  }
}
