// How far a dimension may be from its nominal size.
import ./length { Length }
import ./precise { Precise }

pub data Tolerance { upper: Length, lower: Length } where lower <= upper

// A tolerance with all of the decimals that its design gives it.
pub data PreciseTolerance { upper: Precise, lower: Precise } where lower <= upper

// Reads an even tolerance, such as 0.05 or ±0.05, or both limits, such as +0/-0.05.
pub fn parse(text: Str) -> PreciseTolerance? {
  (first, second) = text.cut('/')
  if second is some(lower_text) {
    upper = try precise.parse(first.trim())
    lower = try precise.parse(lower_text.trim())

    // A positive lower limit needs its sign, since 0.1/0.05 could mean +0.05 or -0.05.
    if lower.kept() > 0 and not lower_text.trim().starts_with("+") { return none }
    if lower.kept() > upper.kept() { return none }

    // Limits that are kept the same may come in either order.
    return PreciseTolerance { upper: max(upper, lower), lower: min(upper, lower) }
  }

  // A lone +0.05 may have been meant as +0.05/-0.
  size_text = first.trim_prefix("±")
  if size_text.starts_with("+") or size_text.starts_with("-") { return none }
  size = try precise.parse(size_text)
  PreciseTolerance { upper: size, lower: size.negated() }
}

pub fn PreciseTolerance.kept(self) -> Tolerance {
  Tolerance { upper: @upper.kept(), lower: @lower.kept() }
}

// The worst case of two distances end to end. Returns none if that's out of range.
pub fn PreciseTolerance.plus(self, other: PreciseTolerance) -> PreciseTolerance? {
  (upper, lower) = (@upper.plus(other.upper), @lower.plus(other.lower))
  if Length.of(upper.kept()) is none or Length.of(lower.kept()) is none { return none }
  PreciseTolerance { upper, lower }
}
