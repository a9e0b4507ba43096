// A number of millimeters just as a design gives it, before it's kept to the catalog's 9 decimals.
import ./length { Length, Millimeters, kilometer }

const max_decimals = 40
const kept_decimals = 9

// A grain is a unit in the 40th decimal of a millimeter.
pub const grains_per_picometer: i128 = 10_000_000_000_000_000_000_000_000_000_000

// A kilometer has too many grains for any integer. So this is the picometers, rounded down, and the
// grains that are left over.
pub data Precise { picometers: Int, grains: i128 = 0 } where 0 <= grains < grains_per_picometer
pub Precise is Ordered

pub const zero = Precise { picometers: 0 }

pub spec fn Precise.in_grains(self) -> Int { @picometers * grains_per_picometer + @grains }

// No whole number of picometers is nearer to these grains. Of two that are as near, it's the one
// that's farther from 0.
pub spec fn is_nearest(picometers: Int, grains: Int) -> Bool {
  twice_error = 2 * (picometers * grains_per_picometer - grains)
  if grains >= 0 {
    -grains_per_picometer < twice_error <= grains_per_picometer
  } else {
    -grains_per_picometer <= twice_error < grains_per_picometer
  }
}

// Rounds to the nearest picometer. A half goes up in size, since a radius changes its sign when its
// lens is turned around.
pub fn Precise.kept(self) -> Int {
  claim is_nearest(result, @in_grains())

  half = grains_per_picometer / 2
  if @grains > half or (@grains == half and @picometers >= 0) {
    @picometers + 1
  } else {
    @picometers
  }
}

pub fn Precise.plus(self, other: Precise) -> Precise {
  claim result.in_grains() == @in_grains() + other.in_grains()

  picometers = @picometers + other.picometers
  grains = @grains + other.grains
  if grains < grains_per_picometer { return Precise { picometers, grains } }
  Precise { picometers: picometers + 1, grains: grains - grains_per_picometer }
}

pub fn Precise.negated(self) -> Precise {
  claim result.in_grains() == -@in_grains()

  if @grains == 0 { return Precise { picometers: -@picometers } }
  Precise { picometers: -@picometers - 1, grains: grains_per_picometer - @grains }
}

// A lens that's used backward, or a tolerance that's written out as two limits, keeps its sizes.
pub proof fn a_sign_never_changes_a_kept_size(number: Precise) {
  require -kilometer <= number.picometers <= kilometer
  claim number.negated().kept() == -number.kept()
}

// Reads a number of millimeters. Returns none if it's over a kilometer, or has over 40 decimals.
pub fn parse(text: Str) -> Precise? {
  // This is quicker, but reads only 9 decimals.
  short = Millimeters.read(text) else return parse_by_digits(text)
  Precise { picometers: try Length.of(short.units) }
}

fn parse_by_digits(text: Str) -> Precise? {
  number = try read_digits(text)
  if number.point > "1000000".size or number.digits.size - number.point > max_decimals {
    return none
  }

  size = Precise {
    picometers: Int(number.part(0, number.point + kept_decimals)),
    grains: number.part(number.point + kept_decimals, number.point + max_decimals),
  }

  if size > Precise { picometers: kilometer } { return none }
  if number.is_negative { size.negated() } else { size }
}

// Design programs write infinity as a number whose size is 1e10 or more.
pub fn means_infinity(text: Str) -> Bool {
  read_digits(text) is some(number) and number.point >= "10000000000".size
}

// True of a number under 10, however many digits it has.
pub fn is_under_ten(text: Str) -> Bool {
  read_digits(text) is some(number) and (number.is_negative or number.point < "10".size)
}

// A number's digits, with no zero at either end, and how many of them come before its point. So
// 120 has "12" and 3, and 0.005 has "5" and -2.
data Digits { is_negative: Bool, digits: Text, point: Int }

// Reads a decimal number of any length, such as 12.5, .5 or -4.35E+002.
fn read_digits(text: Str) -> Digits? {
  lower_case = text.lower_ascii()
  (mantissa, exponent_text) = lower_case.cut('e')
  exponent = try read_exponent(exponent_text else "0")
  (is_negative, unsigned) = split_sign(mantissa)
  (whole, fraction) = unsigned.cut('.')
  written = "{whole}{fraction else ""}"
  if written.is_empty() or not written.bytes.all(byte => byte.is_digit()) { return none }

  digits = written.trim_chars("0")
  point = if digits.is_empty() { 0 } else { whole.size - written.skip(0, "0") + exponent }
  Digits { is_negative, digits, point }
}

// One that's too large for a Size is read as the largest, which no run of zeros could make up for.
fn read_exponent(text: Str) -> Int? {
  (is_negative, digits) = split_sign(text)
  size = try digits.parse_size_clamped()
  if is_negative { -size } else { size }
}

// Returns whether there's a minus sign, and what follows any sign.
fn split_sign(text: Str) -> (Bool, Str) {
  if text.strip_prefix("-") is some(rest) { (true, rest) } else { (false, text.trim_prefix("+")) }
}

// The whole number that these places make. Those beyond either end of the digits hold zeros.
fn Digits.part(self, start: Int, end: Int) -> i128 {
  var value: i128 = 0
  for at in start..end { value = value * 10 + i128((@digits.get(at) else '0') - '0') }
  value
}
