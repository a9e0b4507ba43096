import big
import ./length { micrometer, millimeter }

fn kept(text: Str) -> Int? { parse(text)?.kept() }

expect kept("12.5") == 12_500 * micrometer
expect kept("-0.000000001") == -1
expect kept("1e6") == kilometer
expect kept("22.013590000000001") == 22_013_590_000
expect kept("22.013589999999997") == 22_013_590_000
expect kept("-4.3576044000000002E+002") == -435_760_440_000
expect kept("3.5527136788005009E-015") == 0
expect kept("999999.9999999999") == kilometer

test "a half goes up in size, and anything less goes down" {
  (sign, direction) = each(("", 1), ("+", 1), ("-", -1))
  expect kept("{sign}30.0000000005") == direction * (30 * millimeter + 1)
  expect kept("{sign}5e-10") == direction
  expect kept("{sign}30.0000000004{"9".repeat(30)}") == direction * 30 * millimeter
}

test "decimals are counted with no exponent and no trailing zeros" {
  zeros = "0".repeat(39)
  expect parse(each("0.{zeros}1", "0.{zeros}1000", "1e-40", "100e-42", "0.{zeros}001e2"))
    == Precise { picometers: 0, grains: 1 }
  expect parse(each("0.{zeros}01", "3.{zeros}01", "1e-41", "1.1e-40", "1e-{"9".repeat(30)}"))
    is none
  expect parse(each("0.{zeros}000", "-0", "0e-41", "0e{"9".repeat(30)}")) == zero
}

test "a size over a kilometer is refused, by however little" {
  size = each("1000000.001", "1000000.{"0".repeat(39)}1", "1e7", "9999999999", "1e10", "1e300")
  expect parse(each("", "-") + size) is none
}

test "a size of 1e10 or more means infinity, however it's written" {
  size = each(
    "1e10",
    "10000000000",
    "1.0000000000000000E+010",
    ".01e0012",
    "1e300",
    "1e{"9".repeat(30)}",
    "9".repeat(400),
    "10000000000.{"3".repeat(41)}",
  )
  expect means_infinity(each("", "+", "-") + size)
}

test "no smaller size means infinity" {
  size =
    each("9999999999.{"9".repeat(40)}", "00000000001", "0.1e10", "0e10", "1e-10", "10000000000e-1")
  expect not means_infinity(each("", "+", "-") + size)
}

test "what isn't a number is refused, and never means infinity" {
  text = each(
    "",
    "12,5",
    ".",
    "-",
    "e15",
    "1e",
    "1e+",
    "1e10.0",
    "1e10e1",
    "1e+-10",
    "+-1e10",
    "-+1e10",
    "1.2.3e10",
    "1 0",
    "1_0",
    "0x10",
    "1d10",
    "10000000000mm",
    "nan",
    "١",
  )
  expect parse(text) is none and not means_infinity(text)
}

test "a length reads back as it was written" (given: Length) {
  expect parse(length.text(given)) == Precise { picometers: given }
}

// `parse` tries `Millimeters.read` first, which is quicker. Only more decimals may get past it.
test "the quick and the long way of reading a number agree on every short text" {
  var texts: List<Text> = [""]
  for _ in 0..5 {
    texts = texts.flat_map(text => "+-.eE019".chars.map(c => "{text}{c}"))
    for text in texts {
      expect parse_by_digits(text) == parse(text)
      quick = Millimeters.read(text).map(number => Length.of(number.units)) else none
      if quick is some(picometers) {
        expect parse(text) == Precise { picometers }
      } else {
        expect parse(text) is none or parse(text)?.grains != 0
      }
    }
  }
}

type Digit = Int where 0 <= it <= 9
type Run = List<Digit> where it.size <= 42
type Exponent = Int where -45 <= it <= 12

fn power_of_ten(n: Int) -> big.Integer { big.Integer.from_int(10).pow(n) }

test "a number is read and kept as exact arithmetic says" (
  is_negative: Bool,
  whole: u16,
  fraction: Run,
  exponent: Exponent,
) {
  sign = if is_negative { "-" } else { "" }
  decimals = fraction.map(digit => "{digit}").join("")
  text = "{sign}{whole}.{decimals}E{exponent}"
  found = parse(text)
  expect parse_by_digits(text) == found

  // This counts in the 100th decimal.
  digits = big.Integer.parse_decimal("{sign}{whole}{decimals}") else panic("they're digits")
  exact = digits.mul(power_of_ten(100 + exponent - decimals.size))
  expect means_infinity(text) == (exact.abs().compare(power_of_ten(110)) >= 0)
  grains = exact.div_rounded(power_of_ten(60), :down) else panic("that isn't 0")
  if grains.mul(power_of_ten(60)) != exact or exact.abs().compare(power_of_ten(106)) > 0 {
    expect found is none
    return
  }

  number = found else panic("it's within the limits")
  expect big.Integer.from_int(number.picometers)
      .mul(power_of_ten(31))
      .add(big.Integer.from_i128(number.grains))
    == grains
  expect big.Integer.from_int(number.kept()) == exact.div_rounded(power_of_ten(91), :half_up)
}
